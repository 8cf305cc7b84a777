// Reads a run's results from text, whether one file has them all or they're spread over several.
import bitset { BitSet }
import system
import ./result_line { Flaw, cut_line, is_well_formed, lines_of, numbers_on, values_on }
import ./sweep { Results, pattern_count }

part proofs/text_file

// One file is read just as several are, but for these columns. Several files have to name each
// result's input, and only they can clash, so only they pay for keeping each result's place.
pub table Spread | needs_pairs: Bool | keeps_places: Bool | expected_line: Str                          | gap_words: Str {
  one_file       | false             | false              | "expected RESULT or INPUT RESULT"           | "missing"
  several_files  | true              | true               | "with several files, expected INPUT RESULT" | "in no file"
}

// The line that gave a result. All of a file's places share its name.
pub data Place { source: Frozen<Text>, line: Size }

pub type LineProblem =
  | flawed(Flaw)
  | unexpected_input
  | lacks_input
  | repeated(u16)
  | one_too_many
  | disagrees(input: u16, returned: u16, earlier: u16, place: Place)

pub data BadLine { number: Size, problem: LineProblem, spread: Spread }

pub BadLine is Shown {
  fn text(self) -> LogLine {
    message = match @problem {
      :flawed(flaw) => flaw.message(@spread.expected_line)
      :unexpected_input => "expected RESULT alone, as on the lines before it"
      :lacks_input => "expected INPUT RESULT, as on the lines before it"
      :repeated(input) => "input {bits_text(input)} already has a result"
      :one_too_many => "there are more than 65,536 results"
      :disagrees(input, returned, earlier, place) =>
        "input {bits_text(input)} has {bits_text(returned)}, but {bits_text(earlier)} "
          + "in {quoted_line(place.source.value)}, line {place.line}"
    }

    system.unquoted_line("line {@number}: {message}")
  }
}

// The inputs that no line gave.
pub data Gaps { count: Size, lowest: u16, spread: Spread }

pub Gaps is Shown {
  fn text(self) -> LogLine {
    (words, lowest) = (@spread.gap_words, bits_text(@lowest))
    if @count == 1 {
      return system.unquoted_line("1 input is {words}, which is {lowest}")
    }

    system.unquoted_line("{@count.with_commas()} inputs are {words}, and the lowest is {lowest}")
  }
}

fn bits_text(bits: u16) -> Text { "0x{Int(bits).hex(4)}" }

spec fn has_result(line: [u8]) -> Bool { values_on(line).size > 0 }

// The input that a line is about: the one that it names, or else the next in order.
spec fn input_on(lines: [List<u8>], at: Int) -> Int {
  if not (0 <= at < lines.size) { return -1 }
  if values_on(lines[at]) is [input, _] { input } else { lines[..at].count(has_result) }
}

spec fn gives(lines: [List<u8>], at: Int, input: Int) -> Bool {
  0 <= at < lines.size and has_result(lines[at]) and input_on(lines, at) == input
}

spec fn is_given_before(lines: [List<u8>], end: Int, input: Int) -> Bool {
  any at in 0..end { gives(lines, at, input) }
}

pub spec fn is_given_in(lines: [List<u8>], input: Int) -> Bool {
  opaque
  is_given_before(lines, lines.size, input)
}

// A line is bad in its own file, whatever any other file holds.
spec fn is_bad(lines: [List<u8>], at: Int, spread: Spread) -> Bool {
  if not (0 <= at < lines.size) { return false }
  if not is_well_formed(lines[at]) { return true }
  has_result(lines[at])
    and ((spread is :several_files and values_on(lines[at]).size != 2)
      or input_on(lines, at) >= 65_536
      or is_given_before(lines, at, input_on(lines, at))
      or any earlier in 0..at {
        has_result(lines[earlier]) and values_on(lines[earlier]).size != values_on(lines[at]).size
      })
}

// A line is bad, or an earlier file gave its input another result.
spec fn is_refused(lines: [List<u8>], at: Int, spread: Spread, earlier: [u16?]) -> Bool {
  is_bad(lines, at, spread)
    or (0 <= at < lines.size
      and values_on(lines[at]).last() is some(returned)
      and earlier.get(input_on(lines, at)) is some(some(kept))
      and kept != returned)
}

// No line of a file is bad, and each of its results is the one that a run has for that input.
pub spec fn is_part_of(lines: [List<u8>], run: [u16], spread: Spread) -> Bool {
  opaque
  every at in 0..lines.size {
    not is_bad(lines, at, spread)
      and if values_on(lines[at]).last() is some(returned) {
        run.get(input_on(lines, at)) is some(kept) and kept == returned
      }
  }
}

// The results that the files so far have given, and where each was first given, indexed by input.
pub type Given {
  pub readonly spread: Spread,
  pub readonly results: List<u16?>,
  places: List<Place?>,
} where results.size == pattern_count
  claim @spread is :one_file
    or (@places.size == 65_536
      and every input in 0..65_536 { (@places[input] is none) == (@results[input] is none) })

pub fn Given.new(spread: Spread) -> Given {
  places = List.filled<Place?>(if spread.keeps_places { pattern_count } else { 0 }, none)
  Given { spread, results: List.filled(pattern_count, none), places }
}

// A run has each result that's been given so far.
pub spec fn Given.fit(self, run: [u16]) -> Bool {
  run.size == 65_536 and every input in 0..65_536 {
    if @results[input] is some(kept) { run[input] == kept }
  }
}

// What the lines so far have shown of the file that's being read.
type FileSoFar { inputs: BitSet = BitSet(), count: Size = 0, has_pairs: Bool = false }

// Returns the input that a line of one or two numbers is about, if it fits the lines before it.
fn FileSoFar.add(edit self, numbers: [u16]) -> u16 {
  is_pair = numbers.size == 2
  if @count > 0 and is_pair != @has_pairs {
    fail if is_pair { LineProblem.unexpected_input } else { LineProblem.lacks_input }
  }

  input = if is_pair { numbers[0] } else { u16.of(@count) else fail LineProblem.one_too_many }
  if not @inputs.add(input) { fail LineProblem.repeated(input) }
  @count += 1
  @has_pairs = is_pair
  input
}

fn Given.add_line(edit self, line: [u8], source: Frozen<Text>, number: Size, edit file: FileSoFar) {
  numbers = numbers_on(line) catch flaw { fail LineProblem.flawed(flaw) }
  returned = numbers.last() else return
  if @spread.needs_pairs and numbers.size != 2 { fail LineProblem.flawed(:malformed) }
  input = file.add(numbers)

  if @results[input] is some(earlier) {
    // Keeping either of two results could hide the kernel's worst error.
    if earlier != returned {
      place = @places[input] else panic("an earlier file gave it")
      fail LineProblem.disagrees(input, returned, earlier, place)
    }
  } else {
    @results[input] = returned
    if @spread.keeps_places { @places[input] = Place { source, line: number } }
  }
}

pub fn Given.add_file(edit self, source: Frozen<Text>, text: [u8]) {
  // A clash is shown with its place, so a Given that keeps none can't take a second file.
  proved require @spread is :several_files or every each in @results { each is none }

  claim never panics
  spec lines = lines_of(text)
  spec spread = (old @spread)
  spec earlier = (old @results)
  spec earlier_places = (old @places)
  claim @spread == spread
  claim succeeds == every at in 0..lines.size { not is_refused(lines, at, spread, earlier) }
  claim succeeds or (fails BadLine { spread: worded_for, .. } and worded_for == spread)
  claim if fails BadLine { number, .. } {
    is_refused(lines, number - 1, spread, earlier)
      and every at in 0..number - 1 { not is_refused(lines, at, spread, earlier) }
  }

  // No result is guessed, and none is dropped or replaced, from this file or an earlier one.
  claim if succeeds {
    every input in 0..65_536 {
      (@results[input] is not none) == (earlier[input] is not none or is_given_in(lines, input))
    }
  }

  claim every run: List<u16> {
    (succeeds and @fit(run)) == ((old self).fit(run) and is_part_of(lines, run, spread))
  }

  // An input's place stays that of the first file to give it, and a clash is shown with that one.
  claim if succeeds and spread is :several_files {
    every input in 0..65_536 {
      if earlier[input] is not none {
        @results[input] == earlier[input] and @places[input] == earlier_places[input]
      } else if @places[input] is some(place) {
        place.source == source and gives(lines, place.line - 1, input)
      }
    }
  }

  claim if fails BadLine { number, problem: :disagrees(input, _, kept, place), .. } {
    gives(lines, number - 1, input) and earlier[input] == kept and earlier_places[input] == place
  }

  // One of several logs that's cut off at any byte is refused, or gives only results that all of it
  // gave. For a file by itself, see `cutting_changes_no_result`.
  claim every log: List<u8>, run: List<u16> {
    if spread is :several_files
        and text.is_prefix_of(log)
        and is_part_of(lines_of(log), run, spread) {
      fails or is_part_of(lines, run, spread)
    }
  } by {
    if succeeds { a_start_is_a_part(log, text, run) }
  }

  var file = FileSoFar {}, rest = text, number = 0
  while not rest.is_empty() {
    invariant 0 <= number <= lines.size and lines_of(rest) == lines[number..]
    invariant @spread == spread and file.count == lines[..number].count(has_result)

    // The lines so far are all good, which is why a line that's refused is the first bad one.
    invariant every at in 0..number { not is_refused(lines, at, spread, earlier) }
    invariant every at in 0..number {
      if values_on(lines[at]).last() is some(returned) {
        file.count > 0
          and values_on(lines[at]).size == (if file.has_pairs { 2 } else { 1 })
          and 0 <= input_on(lines, at) < 65_536
          and @results[input_on(lines, at)] is some(kept)
          and kept == returned
      }
    }

    invariant every input in 0..65_536 {
      file.inputs.has(input) == is_given_before(lines, number, input)
    }

    invariant every input in 0..65_536 {
      if earlier[input] is not none or not is_given_before(lines, number, input) {
        @results[input] == earlier[input]
          and (spread is :one_file or @places[input] == earlier_places[input])
      } else {
        @results[input] is not none
          and (spread is :one_file
            or (@places[input] is some(place)
              and place.source == source
              and gives(lines, place.line - 1, input)))
      }
    }

    (line, after) = cut_line(rest)
    number += 1
    @add_line(line, source, number, edit file) catch problem {
      fail BadLine { number, problem, spread: @spread }
    }

    rest = after
  }
}

pub fn Given.finish(self) -> Results {
  claim never panics
  claim succeeds == every input in 0..65_536 { @results[input] is not none }
  claim if succeeds { @fit(result) }
  claim succeeds or (fails Gaps { spread, .. } and spread == @spread)
  claim if fails Gaps { count, lowest, .. } {
    count == range_list(0, 65_536).count(input => @results[input] is none)
      and @results[lowest] is none
      and every input in 0..Int(lowest) { @results[input] is not none }
  }

  if @results.find_where(each => each is none) is some(lowest) {
    fail Gaps { count: @results.count(each => each is none), lowest: u16(lowest), spread: @spread }
  }

  @results.map(each => each else panic("none is missing"))
}

// Reads a file that has the whole run.
pub fn parse(text: [u8]) -> Results {
  claim never panics
  spec lines = lines_of(text)
  claim succeeds
    == ((every at in 0..lines.size { not is_bad(lines, at, :one_file) })
      and every input in 0..65_536 { is_given_before(lines, lines.size, input) })

  // No result is guessed or given twice, and none is dropped or shifted.
  claim if succeeds {
    every input in 0..65_536 {
      any at in 0..lines.size {
        gives(lines, at, input)
          and every other in 0..lines.size { other == at or not gives(lines, other, input) }
      }
    }
  }

  claim if succeeds {
    every at, line in lines {
      if values_on(line).last() is some(returned) {
        result.get(input_on(lines, at)) is some(kept) and kept == returned
      }
    }
  }

  // A refusal gives the first bad line, or failing that, what's missing.
  claim succeeds or fails BadLine { spread: :one_file, .. } or fails Gaps { spread: :one_file, .. }
  claim if fails BadLine { number, .. } {
    is_bad(lines, number - 1, :one_file)
      and every at in 0..number - 1 { not is_bad(lines, at, :one_file) }
  }

  claim if fails Gaps { count, lowest, .. } {
    (every at in 0..lines.size { not is_bad(lines, at, :one_file) })
      and count
        == range_list(0, 65_536).count(input => not is_given_before(lines, lines.size, input))
      and not is_given_before(lines, lines.size, lowest)
      and every input in 0..Int(lowest) { is_given_before(lines, lines.size, input) }
  }

  // The claims on main's `run` go by these two calls, for one file as for several.
  claim fails == (Given.add_file failed _ or Given.finish failed _)

  var given = Given(:one_file)
  given.add_file(Frozen.of(""), text)  // No place is kept, so it needs no name.
  given.finish()
}
