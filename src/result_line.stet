// Reads the numbers on one line of a text file of results. A line keeps its line break, since that
// may be all that shows its last number to be whole.

part proofs/result_line

const form_feed: u8 = 0x0c

// What can be wrong with a line, whatever the other lines hold.
pub type Flaw = malformed | cut_off | cr_in_comment

// Only the caller knows which lines it takes, so `expected` says that, as in "expected RESULT".
pub fn Flaw.message(self, expected: Str) -> Text {
  match self {
    :malformed => "{expected}, each of one to four hex digits"
    :cut_off => "the last number may have been cut off, since it has fewer than four digits "
      + "and no space, tab or line break after it"
    :cr_in_comment => "its comment has a CR that no LF follows"
  }
}

pub spec fn lines_of(text: [u8]) -> List<List<u8>> {
  decreases text.size

  if text.is_empty() { return [] }
  end = min(text.find_or_end('\n') + 1, text.size)
  [text[..end]] + lines_of(text[end..])
}

// Takes the lines one at a time, since a list of them could be 16 times the size of the file.
pub fn cut_line(text: [u8]) -> ([u8], [u8]) {
  claim text.is_empty() or lines_of(text) == [result.0] + lines_of(result.1)

  end = if text.find('\n') is some(at) { at + 1 } else { text.size }
  (text[..end], text[end..])
}

spec fn begins_comment(line: [u8], at: Int) -> Bool {
  appears_at(line, "#", at) or appears_at(line, "//", at)
}

// The part of a line before its first comment.
spec fn content_of(line: [u8]) -> [u8] {
  line[..range_list(0, line.size).find_where(at => begins_comment(line, at)) else line.size]
}

spec fn digits_of(word: [u8]) -> [u8] {
  if word is ['0', 'x' | 'X', ..] { word[2..] } else { word }
}

spec fn is_number(word: [u8]) -> Bool {
  1 <= digits_of(word).size <= 4 and every byte in digits_of(word) { digit_of(byte) < 16 }
}

// Nothing tells a number that's short from one that was cut off, but a blank or line break after
// it.
spec fn ends_in_short_number(content: [u8]) -> Bool {
  content.last() is some(byte)
    and not byte.is_space()
    and content.word_list().last() is some(word)
    and digits_of(word).size < 4
}

// At most two whole numbers, with only spaces and tabs around them, and perhaps a comment. Even
// there, a CR is only allowed in the CRLF that ends the line.
pub spec fn is_well_formed(line: [u8]) -> Bool {
  opaque
  content = content_of(line)
  content.word_list().size <= 2
    and (every word in content.word_list() { is_number(word) })
    and not ends_in_short_number(content)
    and not content.has(0x0c)
    and every at, byte in line {
      byte != '\r' or (at == line.size - 2 and line[at + 1] == '\n')
    }
}

pub spec fn values_on(line: [u8]) -> [Int] {
  opaque
  content_of(line).word_list().map(word => value_of_digits(digits_of(word), 16))
}

fn without_comment(line: [u8]) -> [u8] {
  claim result == content_of(line)

  for at, byte in line {
    if byte == '#' or (byte == '/' and line.get(at + 1) == '/') { return line[..at] }
  }

  line
}

fn without_prefix(word: [u8]) -> [u8] {
  if word.starts_with("0x") or word.starts_with("0X") { word[2..] } else { word }
}

fn parse_number(word: [u8]) -> u16? {
  claim (result is not none) == is_number(word)
  claim if result is some(number) { number == value_of_digits(digits_of(word), 16) }

  digits = without_prefix(word)
  if digits.size > 4 { return none }
  u16.of(try digits.parse_digits(16))
}

fn parse_numbers(content: [u8]) -> List<u16>? {
  if content.has(form_feed) { return none }  // `words` would take it for a blank.
  var numbers = List<u16>()
  for word in content.words() {
    if numbers.size == 2 { return none }
    numbers.push(try parse_number(word))
  }

  numbers
}

fn may_be_cut_off(content: [u8]) -> Bool {
  claim result == ends_in_short_number(content)

  byte = content.last() else return false
  if byte.is_space() { return false }
  content.words().list().last() is some(word) and without_prefix(word).size < 4
}

// Finds the first CR that isn't part of the line's own CRLF.
fn find_stray_cr(line: [u8]) -> Int? { (line.strip_suffix("\r\n") else line).find('\r') }

// Fails unless the line has at most two whole numbers, and nothing else but a comment.
pub fn numbers_on(line: [u8]) -> List<u16> {
  claim succeeds == is_well_formed(line)
  claim if succeeds {
    result.size == values_on(line).size <= 2
      and every at, number in result { number == values_on(line)[at] }
  }

  content = without_comment(line)
  stray_cr = find_stray_cr(line)

  // A line with several flaws gets the message for the first one here, as NOTES.md says. So it's
  // only called cut off if it's otherwise a line of numbers, and its comment is judged last.
  if stray_cr is some(at) and at < content.size { fail Flaw.malformed }
  numbers = parse_numbers(content) else fail Flaw.malformed
  if may_be_cut_off(content) { fail Flaw.cut_off }

  // If lines end in CR alone, this comment holds all of those after it.
  if stray_cr is not none { fail Flaw.cr_in_comment }
  numbers
}
