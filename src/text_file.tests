import random
import sim
import ./logs { Ending, Pair, headers, log_of, pair_lines, result_lines, scrambled_results }

const run = scrambled_results()

fn join(texts: [Text]) -> Results {
  var given = Given(:several_files)
  for at, text in texts { given.add_file(Frozen.of("part{at}"), text) }
  given.finish()
}

fn first_line() -> Place { Place { source: Frozen.of("part0"), line: 1 } }

// One file

test "results are read in order, with either line ending, which the last may lack" {
  ending = each("\n", "\r\n", "\n\n# 1\r\n\r\n")
  expect parse(result_lines(run).join(ending) + each("", ending)) == run
}

test "pairs are read in any order" {
  var lines = pair_lines(run), rng = random.new(1)
  rng.shuffle(edit lines)
  expect parse("# one\n\n" + lines.join("\n")) == run
}

test "the first bad line is given, counting every line, ahead of any missing input" {
  (text, number, problem) = each(
    ("# input result\n0001 3c00\n\n0x0000 0x3c00\n1 3c00\nxxxx\n", 5, LineProblem.repeated(1)),
    ("\r\n# 1 2\n1\n1 2\nx", 4, LineProblem.unexpected_input),
    ("// 1\n0 2\n1\nx", 3, LineProblem.lacks_input),
    ("0 1\n0 1", 2, LineProblem.flawed(:cut_off)),
    ("0 1\n1", 2, LineProblem.flawed(:cut_off)),
    ("1 2 3\n", 1, LineProblem.flawed(:malformed)),
    ("1\n2\r\r\n", 2, LineProblem.flawed(:malformed)),
    ("1\n2\r", 2, LineProblem.flawed(:malformed)),
    ("\u{feff}# 1\n", 1, LineProblem.flawed(:malformed)),
  )
  expect parse(text) fails BadLine { number: n, problem: p, spread: :one_file }
    and n == number
    and p == problem
}

test "a line after a whole file is still looked at" {
  results = result_lines(run).join("\n")
  expect parse(results + "\n\n0\n") fails BadLine { number: 65_538, problem: :one_too_many, .. }
  expect parse(results + "\ndone") fails BadLine {
    number: 65_537,
    problem: :flawed(:malformed),
    ..,
  }

  expect parse(pair_lines(run).join("\n") + "\n0 1\n") fails BadLine {
    number: 65_537,
    problem: :repeated(0),
    ..,
  }
}

test "a repeat can't make up for a missing input" {
  var lines = pair_lines(run)
  lines[0xffff] = lines[7]
  expect parse(lines.join("\n")) fails BadLine { number: 65_536, problem: :repeated(7), .. }
}

test "missing inputs are counted, and the lowest is given" {
  expect parse(each("", "\n", "# 1")) fails Gaps { count: 65_536, lowest: 0, spread: :one_file }
  expect parse("3 3c00\n0 3c00\n1 3c00\nffff 7e00\n") fails Gaps {
    count: 65_532,
    lowest: 2,
    spread: :one_file,
  }

  expect parse(result_lines(run)[1..].join("\n")) fails Gaps {
    count: 1,
    lowest: 0xffff,
    spread: :one_file,
  }

  expect parse(pair_lines(run)[1..].join("\n")) fails Gaps {
    count: 1,
    lowest: 0,
    spread: :one_file,
  }
}

expect "{Gaps { count: 1, lowest: 0x7c01, spread: :one_file }}"
  == "1 input is missing, which is 0x7c01"

expect "{BadLine { number: 65_537, problem: :one_too_many, spread: :one_file }}"
  == "line 65537: there are more than 65,536 results"

// Several files

test "however a file is split between its lines, the parts give the results of the whole" {
  var lines = pair_lines(run), rng = random.new(1)
  rng.shuffle(edit lines)
  lines.insert(0, "# input result\r")  // This line ends in CRLF.
  parts = lines.chunks(each(1, 7, 20_000, 65_536)).map(part => log_of(part))
  expect join(parts) == parse(log_of(lines))
}

test "files may overlap, be empty and come in any order" {
  lines = pair_lines(run)
  (low, high) = (log_of(lines[..40_000]), lines[39_000..].join("\n"))
  texts: List<Text> =
    each([low, high], [high, "", low, "// idle"], [low, low, high, log_of(lines[9..10])])
  expect join(texts) == run
}

test "the first bad line is counted from the start of its own file" {
  (text, number, problem) = each(
    ("# shard 2\n1 3c00\n2 3c00\n1 3c00\nx", 4, LineProblem.repeated(1)),
    ("2 3c00\n\n2 3c01\n", 3, LineProblem.repeated(2)),
    ("3c00\n3c00\n", 1, LineProblem.flawed(:malformed)),
    ("2 3c00\r\n3\n", 2, LineProblem.flawed(:malformed)),
    ("2 3c00\r\n3", 2, LineProblem.flawed(:cut_off)),
    ("1 3c0", 1, LineProblem.flawed(:cut_off)),
    ("2 3 4\n", 1, LineProblem.flawed(:malformed)),
    ("2 3c00\r", 1, LineProblem.flawed(:malformed)),
    ("\u{feff}2 3c00\n", 1, LineProblem.flawed(:malformed)),
  )
  expect join(["0 3c00\n1 3c00\n", text]) fails BadLine {
    number: n,
    problem: p,
    spread: :several_files,
  }
    and n == number
    and p == problem
}

test "two results for one input are refused, even two zeros or two NaNs" {
  (first, second) = each((0x3c00, 0x3c01), (0x7e, 0x7e00), (0, 0x8000), (0x7e00, 0x7e01))
  texts = ["5 {first.hex(1)}\n", "6 0\n", "4 0\n5 {second.hex(1)}\nx"]
  expect join(texts) fails BadLine { number: 2, problem, .. }
    and problem == :disagrees(5, u16(second), u16(first), first_line())
}

test "a file after a whole run is still looked at" {
  expect join([log_of(pair_lines(run)), "0 2\n"]) fails BadLine { number: 1, problem, .. }
    and problem == :disagrees(0, 2, 1, first_line())
}

test "an overlap can't make up for an input that's in no file" {
  lines = pair_lines(run)
  expect join(["", "# 1"]) fails Gaps { count: 65_536, lowest: 0, spread: :several_files }
  texts = [log_of(lines[..9]), log_of(lines[8..9]), log_of(lines[10..])]
  expect join(texts) fails Gaps { count: 1, lowest: 9, spread: :several_files }
}

expect "{Gaps { count: 1, lowest: 9, spread: :several_files }}"
  == "1 input is in no file, which is 0x0009"

// Damaged logs

test "a file that's cut off in its last line is refused, or gives the same results" (last: Pair) {
  set_time_limit(120s)
  var lines = pair_lines(run)
  _ = lines.swap_remove(last.input.value)
  start = lines.join("\n") + "\n"
  log = start + last.text() + "\r\n"
  whole = parse(log)
  size = log.size - Sim.below(last.text().size + 3)
  cut = parse(log[..size] + headers[Sim.below(headers.size)]) catch _ { return }
  expect cut == whole
}

test "a log that's cut off is refused, or gives only its own results" (a: Pair, b: Pair) {
  if a.input.value == b.input.value { return }
  for ending in ["\n", "\r\n"] {
    log = a.text() + ending + b.text() + ending
    var whole = Given(:several_files)
    whole.add_file(Frozen.of("log"), log)
    for size in 0..=log.size {
      for header in headers {
        var cut = Given(:several_files)
        cut.add_file(Frozen.of("log"), log[..size] + header) catch _ { continue }
        for input, returned in cut.results {
          if returned is none { continue }
          expect returned == whole.results[input] and cut.places[input] == whole.places[input]
        }
      }
    }
  }
}

// A line without a pair is a comment.
test "however a log's lines end, it's refused or no result is lost" (lines: List<(Pair?, Ending)>) {
  var log = "", written = Map<u16, u16>(), has_lone_cr = false
  for (line, ending) in lines {
    if line is some(pair) {
      if written.has(pair.input.value) { continue }
      written[pair.input.value] = pair.returned.value
    }

    log.add((line?.text() else "# shard") + ending.text)
    if ending is :cr { has_lone_cr = true }
  }

  var given = Given(:several_files)
  given.add_file(Frozen.of("log"), log) catch _ {
    expect has_lone_cr
    expect parse(log) fails BadLine { .. }
    return
  }

  for input, returned in written { expect given.results[input] == returned }
  expect parse(log) fails Gaps { count, .. } and count == 65_536 - written.size
}
