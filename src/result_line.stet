// Reads the numbers on one line of a text file of results.

spec fn begins_comment(line: [u8], at: Int) -> Bool {
  appears_at(line, "#", at) or appears_at(line, "//", at)
}

// The part of a line before its first comment.
spec fn content_of(line: [u8]) -> [u8] {
  line[..range_list(0, line.size).find_where(at => begins_comment(line, at)) else line.size]
}

spec fn digits_of(word: [u8]) -> [u8] {
  if word is ['0', 'x' | 'X', ..] { word[2..] } else { word }
}

spec fn is_number(word: [u8]) -> Bool {
  1 <= digits_of(word).size <= 4 and every byte in digits_of(word) { digit_of(byte) < 16 }
}

// At most two numbers, with only spaces and tabs around them, and perhaps a comment.
pub spec fn is_well_formed(line: [u8]) -> Bool {
  opaque
  content = content_of(line)
  content.word_list().size <= 2
    and (every word in content.word_list() { is_number(word) })
    and every byte in content { byte is not '\n' | '\r' | 0x0c }
}

pub spec fn values_on(line: [u8]) -> [Int] {
  opaque
  content_of(line).word_list().map(word => value_of_digits(digits_of(word), 16))
}

fn without_comment(line: [u8]) -> [u8] {
  claim result == content_of(line)

  for at, byte in line {
    if byte == '#' or (byte == '/' and line.get(at + 1) == '/') { return line[..at] }
  }

  line
}

fn parse_number(word: [u8]) -> u16? {
  claim (result is not none) == is_number(word)
  claim if result is some(number) { number == value_of_digits(digits_of(word), 16) }

  digits = if word.starts_with("0x") or word.starts_with("0X") { word[2..] } else { word }
  if digits.size > 4 { return none }
  u16.of(try digits.parse_digits(16))
}

// Returns none unless the line has at most two numbers, and nothing else but a comment.
pub fn numbers_on(line: [u8]) -> List<u16>? {
  claim (result is not none) == is_well_formed(line)
  claim if result is some(numbers) {
    numbers.size == values_on(line).size <= 2
      and every at, number in numbers { number == values_on(line)[at] }
  }

  content = without_comment(line)

  // `words` would also split at a form feed or a stray CR.
  if content.any(byte => byte.is_space() and byte != ' ' and byte != '\t') { return none }

  var numbers = List<u16>()
  for word in content.words() {
    if numbers.size == 2 { return none }
    numbers.push(try parse_number(word))
  }

  numbers
}
