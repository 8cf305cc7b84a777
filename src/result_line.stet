// Reads the numbers on one line of a text file of results.

fn without_comment(line: [u8]) -> [u8] {
  for at, byte in line {
    if byte == '#' or (byte == '/' and line.get(at + 1) == '/') { return line[..at] }
  }

  line
}

fn parse_number(word: [u8]) -> u16? {
  digits = if word.starts_with("0x") or word.starts_with("0X") { word[2..] } else { word }
  if digits.size > 4 { return none }
  u16.of(try digits.parse_digits(16))
}

// Returns none unless the line has at most two numbers, and nothing else but a comment.
pub fn numbers_on(line: [u8]) -> List<u16>? {
  content = without_comment(line)

  // `words` would also split at a form feed or a stray CR.
  if content.any(byte => byte.is_space() and byte != ' ' and byte != '\t') { return none }

  var numbers = List<u16>()
  for word in content.words() {
    if numbers.size == 2 { return none }
    numbers.push(try parse_number(word))
  }

  numbers
}
