// Joins the results of a run that was split over several text files.
import ./text_file { BadResults, Entry, LineProblem, parse }
import ./result_line { cut_line, is_well_formed, lines_of, numbers_on, values_on }
import ./sweep { Results, pattern_count }

spec fn names(lines: [List<u8>], at: Int, input: Int) -> Bool {
  0 <= at < lines.size and values_on(lines[at]) is [named, _] and named == input
}

spec fn is_named_before(lines: [List<u8>], end: Int, input: Int) -> Bool {
  any at in 0..end { names(lines, at, input) }
}

// A line is a pair or has no number, and it doesn't repeat an input of its own file.
spec fn is_good(lines: [List<u8>], at: Int) -> Bool {
  0 <= at < lines.size
    and is_well_formed(lines[at])
    and (values_on(lines[at]).is_empty()
      or (values_on(lines[at]) is [input, _] and not is_named_before(lines, at, input)))
}

spec fn is_bad(lines: [List<u8>], at: Int, earlier: [Entry?]) -> Bool {
  if not (0 <= at < lines.size) { return false }
  not is_good(lines, at)
    or (values_on(lines[at]) is [input, returned]
      and earlier.get(input) is some(some(kept))
      and kept.returned != returned)
}

pub spec fn has_input(lines: [List<u8>], input: Int) -> Bool {
  opaque
  is_named_before(lines, lines.size, input)
}

// Every line of a file is good, and each of its results is the one that a run has for that input.
pub spec fn is_part_of(lines: [List<u8>], run: [u16]) -> Bool {
  opaque
  every at in 0..lines.size {
    is_good(lines, at)
      and if values_on(lines[at]) is [input, returned] {
        run.get(input) is some(kept) and kept == returned
      }
  }
}

// The results that the files so far have given, indexed by input, each from the first to give it.
pub type Shards { pub readonly given: List<Entry?> } where given.size == pattern_count

pub fn Shards.new() -> Shards { Shards { given: List.filled(pattern_count, none) } }

// A run has each result that's been given so far.
pub spec fn Shards.fit(self, run: [u16]) -> Bool {
  run.size == 65_536 and every input in 0..65_536 {
    if @given[input] is some(kept) { run[input] == kept.returned }
  }
}

fn Shards.add_line(
  edit self,
  line: [u8],
  source: Frozen<Text>,
  number: Size,
  edit in_this_file: Set<u16>,
) {
  numbers = numbers_on(line) catch flaw {
    fail if flaw is :malformed { LineProblem.not_a_pair } else { LineProblem.flawed(flaw) }
  }

  if numbers.is_empty() { return }
  [input, returned] = numbers else fail LineProblem.not_a_pair
  if in_this_file.has(input) { fail LineProblem.repeated(input) }

  if @given[input] is some(earlier) {
    // Keeping either of two results could hide the kernel's worst error.
    if earlier.returned != returned { fail LineProblem.disagrees(input, returned, earlier) }
  } else {
    @given[input] = Entry { returned, source, line: number }
  }

  in_this_file.add(input)
}

pub fn Shards.add(edit self, source: Frozen<Text>, text: [u8]) {
  claim never panics
  spec lines = lines_of(text)
  spec earlier = (old @given)
  claim succeeds == every at in 0..lines.size { not is_bad(lines, at, earlier) }
  claim succeeds or fails BadResults.bad_line(_, _)
  claim if fails BadResults.bad_line(number, _) {
    is_bad(lines, number - 1, earlier)
      and every at in 0..number - 1 { not is_bad(lines, at, earlier) }
  }

  // No result is guessed, and none is dropped or replaced, from this file or an earlier one.
  claim if succeeds {
    every input in 0..65_536 {
      (@given[input] is not none) == (earlier[input] is not none or has_input(lines, input))
    }
  }

  claim every run: List<u16> {
    (succeeds and @fit(run)) == ((old self).fit(run) and is_part_of(lines, run))
  }

  // An input's entry stays that of the first file to give it, and a clash is shown with that one.
  claim if succeeds {
    every input in 0..65_536 {
      if earlier[input] is not none {
        @given[input] == earlier[input]
      } else if @given[input] is some(entry) {
        entry.source == source and names(lines, entry.line - 1, input)
      }
    }
  }

  claim if fails BadResults.bad_line(number, :disagrees(input, _, entry)) {
    names(lines, number - 1, input) and earlier[input] == entry
  }

  // A good log that's cut off at any byte is refused, or gives only results that all of it gave.
  claim every log: List<u8>, run: List<u16> {
    if text.is_prefix_of(log) and is_part_of(lines_of(log), run) { fails or is_part_of(lines, run) }
  } by {
    if succeeds { a_start_is_a_part(log, text, run) }
  }

  var in_this_file = Set<u16>(), rest = text, number = 0
  while not rest.is_empty() {
    invariant 0 <= number <= lines.size and lines_of(rest) == lines[number..]
    invariant every at in 0..number { not is_bad(lines, at, earlier) }
    invariant every at in 0..number {
      if values_on(lines[at]) is [input, returned] {
        0 <= input < 65_536 and @given[input] is some(kept) and kept.returned == returned
      }
    }

    invariant every input in 0..65_536 {
      in_this_file.has(u16(input)) == is_named_before(lines, number, input)
    }

    invariant every input in 0..65_536 {
      if earlier[input] is not none or not is_named_before(lines, number, input) {
        @given[input] == earlier[input]
      } else {
        @given[input] is some(entry)
          and entry.source == source
          and names(lines, entry.line - 1, input)
      }
    }

    (line, after) = cut_line(rest)
    number += 1
    @add_line(line, source, number, edit in_this_file) catch problem {
      fail BadResults.bad_line(number, problem)
    }

    rest = after
  }
}

pub fn Shards.results(self) -> Results {
  claim never panics
  claim succeeds == every input in 0..65_536 { @given[input] is not none }
  claim if succeeds { @fit(result) }
  claim succeeds or fails BadResults.in_no_file(_, _)
  claim if fails BadResults.in_no_file(count, lowest) {
    count == range_list(0, 65_536).count(input => @given[input] is none)
      and @given[lowest] is none
      and every input in 0..Int(lowest) { @given[input] is not none }
  }

  if @given.find_where(each => each is none) is some(lowest) {
    fail BadResults.in_no_file(@given.count(each => each is none), u16(lowest))
  }

  @given.map(each => each?.returned else panic("none is missing"))
}

proof fn a_start_is_a_part(log: [u8], start: [u8], run: [u16]) {
  spec kept = lines_of(start)

  require start.is_prefix_of(log), is_part_of(lines_of(log), run)
  require every at in 0..kept.size { is_good(kept, at) }

  claim is_part_of(kept, run)

  result_line.cutting_changes_no_number(log, start)
}

proof fn pieces_are_parts(pieces: [List<u8>], run: [u16]) {
  spec lines = pieces.flat_map(piece => lines_of(piece))

  require is_part_of(lines, run)

  claim every piece in pieces { is_part_of(lines_of(piece), run) }
  claim every input in 0..65_536 {
    if has_input(lines, input) {
      any piece in pieces { has_input(lines_of(piece), input) }
    }
  }

  if pieces.last() is some(last) {
    others = pieces[..pieces.size - 1]
    pieces_are_parts(others, run)
  }
}

// However a good file of pairs is split just after its line breaks, each piece is a part of its
// results, and the pieces have every input. `read_shards` claims that such files give those
// results.
pub proof fn splitting_keeps_the_results(whole: [u8], pieces: [List<u8>], run: Results) {
  require whole == pieces.flat_map(piece => piece), result_line.is_split_after_line_breaks(pieces)
  require every line in lines_of(whole) { values_on(line).size != 1 }
  require parse(whole) returns results and results == run

  claim every piece in pieces { is_part_of(lines_of(piece), run) }
  claim every input in 0..65_536 {
    any piece in pieces { has_input(lines_of(piece), input) }
  }

  result_line.splitting_keeps_the_lines(pieces)
  pieces_are_parts(pieces, run)
}
