// Joins the results of a run that was split over several text files.
import ./result_file { BadResults, LineProblem, cut_line }
import ./result_line { numbers_on }
import ./sweep { Results, pattern_count }

// The results that the files so far have given, indexed by input.
pub type Shards { pub readonly given: List<u16?> } where given.size == pattern_count

pub fn Shards.new() -> Shards { Shards { given: List.filled(pattern_count, none) } }

fn Shards.add_line(edit self, line: [u8], edit in_this_file: Set<u16>) {
  numbers = numbers_on(line) else fail LineProblem.not_a_pair
  if numbers.is_empty() { return }
  [input, returned] = numbers else fail LineProblem.not_a_pair
  if in_this_file.has(input) { fail LineProblem.repeated(input) }

  // Keeping either of two results could hide the kernel's worst error.
  if @given[input] is some(earlier) and earlier != returned {
    fail LineProblem.disagrees(input, returned, earlier)
  }

  @given[input] = returned
  in_this_file.add(input)
}

pub fn Shards.add(edit self, text: [u8]) {
  var in_this_file = Set<u16>(), rest = text, number = 0
  while not rest.is_empty() {
    (line, after) = cut_line(rest)
    number += 1
    @add_line(line, edit in_this_file) catch problem { fail BadResults.bad_line(number, problem) }
    rest = after
  }
}

pub fn Shards.results(self) -> Results {
  if @given.find_where(each => each is none) is some(lowest) {
    fail BadResults.in_no_file(@given.count(each => each is none), u16(lowest))
  }

  @given.map(each => each else panic("none is missing"))
}
