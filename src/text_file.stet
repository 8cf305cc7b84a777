// Reads the results that someone else's kernel wrote out as text.
import system
import ./result_line { Flaw, cut_line, is_well_formed, lines_of, numbers_on, values_on }
import ./sweep { Results, pattern_count }

part proofs/text_file

// A result, and the line that gave it. All of a file's entries share its name.
pub data Entry { returned: u16, source: Frozen<Text>, line: Size }

pub type LineProblem =
  | flawed(Flaw)
  | unexpected_input
  | lacks_input
  | repeated(u16)
  | one_too_many
  | not_a_pair  // in one of several files
  | disagrees(input: u16, returned: u16, earlier: Entry)

pub type BadResults =
  | bad_line(number: Size, problem: LineProblem)
  | missing(count: Size, lowest: u16)
  | in_no_file(count: Size, lowest: u16)

fn bits_text(bits: u16) -> Text { "0x{Int(bits).hex(4)}" }

fn LineProblem.message(self) -> Text {
  match self {
    :flawed(flaw) => flaw.message("expected RESULT or INPUT RESULT")
    :unexpected_input => "expected RESULT alone, as on the lines before it"
    :lacks_input => "expected INPUT RESULT, as on the lines before it"
    :repeated(input) => "input {bits_text(input)} already has a result"
    :one_too_many => "there are more than 65,536 results"
    :not_a_pair => "with several files, expected INPUT RESULT, each of one to four hex digits"
    :disagrees(input, returned, earlier) => "input {bits_text(input)} has {bits_text(returned)}, "
      + "but {bits_text(earlier.returned)} in {quoted_line(earlier.source.value)}, line {earlier.line}"
  }
}

pub fn BadResults.message(self) -> Text {
  match self {
    :bad_line(number, problem) => "line {number}: {problem.message()}"
    :missing(1, lowest) => "1 input is missing, which is {bits_text(lowest)}"
    :missing(count, lowest) =>
      "{count.with_commas()} inputs are missing, and the lowest is {bits_text(lowest)}"
    :in_no_file(1, lowest) => "1 input is in no file, which is {bits_text(lowest)}"
    :in_no_file(count, lowest) =>
      "{count.with_commas()} inputs are in no file, and the lowest is {bits_text(lowest)}"
  }
}

pub BadResults is Shown {
  fn text(self) -> LogLine { system.unquoted_line(@message()) }
}

spec fn has_result(line: [u8]) -> Bool { values_on(line).size > 0 }

// The input that a line is about: the one that it names, or else the next in order.
spec fn input_on(lines: [List<u8>], at: Int) -> Int {
  if not (0 <= at < lines.size) { return -1 }
  if values_on(lines[at]) is [input, _] { input } else { lines[..at].count(has_result) }
}

spec fn gives(lines: [List<u8>], at: Int, input: Int) -> Bool {
  0 <= at < lines.size and has_result(lines[at]) and input_on(lines, at) == input
}

spec fn is_given_before(lines: [List<u8>], end: Int, input: Int) -> Bool {
  any at in 0..end { gives(lines, at, input) }
}

spec fn is_bad(lines: [List<u8>], at: Int) -> Bool {
  if not (0 <= at < lines.size) { return false }
  if not is_well_formed(lines[at]) { return true }
  has_result(lines[at])
    and (input_on(lines, at) >= 65_536
      or is_given_before(lines, at, input_on(lines, at))
      or any earlier in 0..at {
        has_result(lines[earlier]) and values_on(lines[earlier]).size != values_on(lines[at]).size
      })
}

// The results that the lines so far have given, indexed by input.
type Given { results: List<u16?>, count: Size = 0, has_inputs: Bool = false }
  where results.size == pattern_count

fn Given.add(edit self, line: [u8]) {
  numbers = numbers_on(line) catch flaw { fail LineProblem.flawed(flaw) }
  returned = numbers.last() else return
  has_input = numbers.size == 2
  if @count > 0 and has_input != @has_inputs {
    fail if has_input { LineProblem.unexpected_input } else { LineProblem.lacks_input }
  }

  input = if has_input { numbers[0] } else { u16.of(@count) else fail LineProblem.one_too_many }
  if @results[input] is not none { fail LineProblem.repeated(input) }
  @results[input] = returned
  @count += 1
  @has_inputs = has_input
}

pub fn parse(text: [u8]) -> Results {
  claim never panics
  spec lines = lines_of(text)
  claim succeeds
    == ((every at in 0..lines.size { not is_bad(lines, at) })
      and every input in 0..65_536 { is_given_before(lines, lines.size, input) })

  // No result is guessed or given twice, and none is dropped or shifted.
  claim if succeeds {
    every input in 0..65_536 {
      any at in 0..lines.size {
        gives(lines, at, input)
          and every other in 0..lines.size { other == at or not gives(lines, other, input) }
      }
    }
  }

  claim if succeeds {
    every at, line in lines {
      if values_on(line).last() is some(returned) {
        result.get(input_on(lines, at)) is some(kept) and kept == returned
      }
    }
  }

  // A refusal gives the first bad line, or failing that, what's missing.
  claim succeeds or fails BadResults.bad_line(_, _) or fails BadResults.missing(_, _)
  claim if fails BadResults.bad_line(number, _) {
    is_bad(lines, number - 1) and every at in 0..number - 1 { not is_bad(lines, at) }
  }

  claim if fails BadResults.missing(count, lowest) {
    (every at in 0..lines.size { not is_bad(lines, at) })
      and count
        == range_list(0, 65_536).count(input => not is_given_before(lines, lines.size, input))
      and not is_given_before(lines, lines.size, lowest)
      and every input in 0..Int(lowest) { is_given_before(lines, lines.size, input) }
  }

  var given = Given { results: List.filled(pattern_count, none) }, rest = text, number = 0
  while not rest.is_empty() {
    invariant 0 <= number <= lines.size and lines_of(rest) == lines[number..]
    invariant given.count == lines[..number].count(has_result)

    // The lines so far are all good, which is why a line that's refused is the first bad one.
    invariant every at in 0..number { not is_bad(lines, at) }
    invariant every at in 0..number {
      if values_on(lines[at]).last() is some(returned) {
        given.count > 0
          and values_on(lines[at]).size == (if given.has_inputs { 2 } else { 1 })
          and 0 <= input_on(lines, at) < 65_536
          and given.results[input_on(lines, at)] is some(kept)
          and kept == returned
      }
    }

    invariant every input in 0..65_536 {
      (given.results[input] is not none) == is_given_before(lines, number, input)
    }

    (line, after) = cut_line(rest)
    number += 1
    given.add(line) catch problem { fail BadResults.bad_line(number, problem) }
    rest = after
  }

  if given.results.find_where(each => each is none) is some(lowest) {
    fail BadResults.missing(given.results.count(each => each is none), u16(lowest))
  }

  given.results.map(each => each else panic("none is missing"))
}
