// Reads the results that someone else's kernel wrote out.
import ./result_line { numbers_on }
import ./sweep { Results, pattern_count }

pub type LineProblem = malformed | has_input | lacks_input | repeated(u16) | one_too_many

pub type BadResults =
  | bad_line(number: Size, problem: LineProblem)
  | missing(count: Size, lowest: u16)
  | wrong_size(bytes: Size)
  | larger_than(bytes: Size)  // a raw file that wasn't read to its end

const raw_size = 2 * pattern_count

fn input_text(input: u16) -> Text { "0x{Int(input).hex(4)}" }

fn LineProblem.message(self) -> Text {
  match self {
    :malformed => "expected RESULT or INPUT RESULT, each of one to four hex digits"
    :has_input => "expected RESULT alone, as on the lines before it"
    :lacks_input => "expected INPUT RESULT, as on the lines before it"
    :repeated(input) => "input {input_text(input)} already has a result"
    :one_too_many => "there are more than 65,536 results"
  }
}

pub fn BadResults.message(self) -> Text {
  match self {
    :bad_line(number, problem) => "line {number}: {problem.message()}"
    :missing(1, lowest) => "1 input is missing, which is {input_text(lowest)}"
    :missing(count, lowest) =>
      "{count.with_commas()} inputs are missing, and the lowest is {input_text(lowest)}"
    :wrong_size(bytes) => "expected 131,072 bytes, but it has {bytes.with_commas()}"
    :larger_than(bytes) => "expected 131,072 bytes, but it has more than {bytes.with_commas()}"
  }
}

// Takes the lines one at a time, since a list of them could be 16 times the size of the file.
fn cut_line(text: [u8]) -> ([u8], [u8]) {
  (line, some(rest)) = text.cut('\n') else return (text, text[text.size..])
  (line.strip_suffix("\r") else line, rest)
}

// The results that the lines so far have given, indexed by input.
type Given { results: List<u16?>, count: Size = 0, has_inputs: Bool = false }
  where results.size == pattern_count

fn Given.add(edit self, line: [u8]) {
  numbers = numbers_on(line) else fail LineProblem.malformed
  returned = numbers.last() else return
  has_input = numbers.size == 2
  if @count > 0 and has_input != @has_inputs {
    fail if has_input { LineProblem.has_input } else { LineProblem.lacks_input }
  }

  input = if has_input { numbers[0] } else { u16.of(@count) else fail LineProblem.one_too_many }
  if @results[input] is not none { fail LineProblem.repeated(input) }
  @results[input] = returned
  @count += 1
  @has_inputs = has_input
}

pub fn parse_text(text: [u8]) -> Results {
  var given = Given { results: List.filled(pattern_count, none) }, rest = text, number = 0
  while not rest.is_empty() {
    (line, after) = cut_line(rest)
    number += 1
    given.add(line) catch problem { fail BadResults.bad_line(number, problem) }
    rest = after
  }

  if given.results.find_where(each => each is none) is some(lowest) {
    fail BadResults.missing(given.results.count(each => each is none), u16(lowest))
  }

  given.results.map(each => each else panic("none is missing"))
}

pub fn parse_raw(raw: [u8]) -> Results {
  if raw.size != raw_size { fail BadResults.wrong_size(raw.size) }
  List.filled_by(pattern_count, input => raw.le16(2 * input) else panic("the size was checked"))
}

pub fn parse(contents: [u8], is_raw: Bool) -> Results {
  if is_raw { parse_raw(contents) } else { parse_text(contents) }
}
