import random
import ./logs { Ending, Pair, headers, log_of, pair_lines, scrambled_results }
import ./text_file

const run = scrambled_results()

fn join(texts: [Text]) -> Results {
  var shards = Shards()
  for at, text in texts { shards.add(Frozen.of("part{at}"), text) }
  shards.results()
}

test "however a file is split between its lines, the parts give the results of the whole" {
  var lines = pair_lines(run), rng = random.new(1)
  rng.shuffle(edit lines)
  lines.insert(0, "# input result\r")  // This line ends in CRLF.
  parts = lines.chunks(each(1, 7, 20_000, 65_536)).map(part => log_of(part))
  expect join(parts) == text_file.parse(log_of(lines))
}

test "files may overlap, be empty and come in any order" {
  lines = pair_lines(run)
  (low, high) = (log_of(lines[..40_000]), lines[39_000..].join("\n"))
  texts: List<Text> =
    each([low, high], [high, "", low, "// idle"], [low, low, high, log_of(lines[9..10])])
  expect join(texts) == run
}

test "the first bad line is counted from the start of its own file" {
  (text, number, problem) = each(
    ("# shard 2\n1 3c00\n2 3c00\n1 3c00\nx", 4, LineProblem.repeated(1)),
    ("2 3c00\n\n2 3c01\n", 3, LineProblem.repeated(2)),
    ("3c00\n3c00\n", 1, LineProblem.not_a_pair),
    ("2 3c00\r\n3\n", 2, LineProblem.not_a_pair),
    ("2 3c00\r\n3", 2, LineProblem.flawed(:cut_off)),
    ("1 3c0", 1, LineProblem.flawed(:cut_off)),
    ("2 3 4\n", 1, LineProblem.not_a_pair),
    ("2 3c00\r", 1, LineProblem.not_a_pair),
    ("\u{feff}2 3c00\n", 1, LineProblem.not_a_pair),
  )
  expect join(["0 3c00\n1 3c00\n", text]) fails BadResults.bad_line(n, p)
    and n == number
    and p == problem
}

fn on_first_line(returned: u16) -> Entry { Entry { returned, source: Frozen.of("part0"), line: 1 } }

test "two results for one input are refused, even two zeros or two NaNs" {
  (first, second) = each((0x3c00, 0x3c01), (0x7e, 0x7e00), (0, 0x8000), (0x7e00, 0x7e01))
  texts = ["5 {first.hex(1)}\n", "6 0\n", "4 0\n5 {second.hex(1)}\nx"]
  expect join(texts) fails BadResults.bad_line(2, problem)
    and problem == :disagrees(5, u16(second), on_first_line(u16(first)))
}

test "a file after a whole run is still looked at" {
  expect join([log_of(pair_lines(run)), "0 2\n"]) fails BadResults.bad_line(1, problem)
    and problem == :disagrees(0, 2, on_first_line(1))
}

test "an overlap can't make up for an input that's in no file" {
  lines = pair_lines(run)
  expect join(["", "# 1"]) fails :in_no_file(65_536, 0)
  texts = [log_of(lines[..9]), log_of(lines[8..9]), log_of(lines[10..])]
  expect join(texts) fails :in_no_file(1, 9)
}

expect BadResults.in_no_file(1, 9).message() == "1 input is in no file, which is 0x0009"

test "a log that's cut off is refused, or gives only its own results" (a: Pair, b: Pair) {
  if a.input.value == b.input.value { return }
  for ending in ["\n", "\r\n"] {
    log = a.text() + ending + b.text() + ending
    var whole = Shards()
    whole.add(Frozen.of("log"), log)
    for size in 0..=log.size {
      for header in headers {
        var cut = Shards()
        cut.add(Frozen.of("log"), log[..size] + header) catch _ { continue }
        for input, given in cut.given {
          if given is not none { expect given == whole.given[input] }
        }
      }
    }
  }
}

// A line without a pair is a comment.
test "however a log's lines end, it's refused or no result is lost" (lines: List<(Pair?, Ending)>) {
  var log = "", written = Map<u16, u16>(), has_lone_cr = false
  for (line, ending) in lines {
    if line is some(pair) {
      if written.has(pair.input.value) { continue }
      written[pair.input.value] = pair.returned.value
    }

    log.add((line?.text() else "# shard") + ending.text)
    if ending is :cr { has_lone_cr = true }
  }

  var shards = Shards()
  shards.add(Frozen.of("log"), log) catch _ {
    expect has_lone_cr
    expect text_file.parse(log) fails :bad_line(_, _)
    return
  }

  for input, returned in written { expect shards.given[input]?.returned == returned }
  expect text_file.parse(log) fails BadResults.missing(count, _) and count == 65_536 - written.size
}
