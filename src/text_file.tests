import random
import sim
import ./logs { Pair, headers, pair_lines, result_lines, scrambled_results }

const run = scrambled_results()

test "results are read in order, with either line ending, which the last may lack" {
  ending = each("\n", "\r\n", "\n\n# 1\r\n\r\n")
  expect parse(result_lines(run).join(ending) + each("", ending)) == run
}

test "pairs are read in any order" {
  var lines = pair_lines(run), rng = random.new(1)
  rng.shuffle(edit lines)
  expect parse("# one\n\n" + lines.join("\n")) == run
}

test "the first bad line is given, counting every line, ahead of any missing input" {
  (text, number, problem) = each(
    ("# input result\n0001 3c00\n\n0x0000 0x3c00\n1 3c00\nxxxx\n", 5, LineProblem.repeated(1)),
    ("\r\n# 1 2\n1\n1 2\nx", 4, LineProblem.unexpected_input),
    ("// 1\n0 2\n1\nx", 3, LineProblem.lacks_input),
    ("0 1\n0 1", 2, LineProblem.flawed(:cut_off)),
    ("0 1\n1", 2, LineProblem.flawed(:cut_off)),
    ("1 2 3\n", 1, LineProblem.flawed(:malformed)),
    ("1\n2\r\r\n", 2, LineProblem.flawed(:malformed)),
    ("1\n2\r", 2, LineProblem.flawed(:malformed)),
    ("\u{feff}# 1\n", 1, LineProblem.flawed(:malformed)),
  )
  expect parse(text) fails BadResults.bad_line(n, p) and n == number and p == problem
}

test "a line after a whole file is still looked at" {
  results = result_lines(run).join("\n")
  expect parse(results + "\n\n0\n") fails :bad_line(65_538, :one_too_many)
  expect parse(results + "\ndone") fails :bad_line(65_537, :flawed(:malformed))
  expect parse(pair_lines(run).join("\n") + "\n0 1\n") fails :bad_line(65_537, :repeated(0))
}

test "a repeat can't make up for a missing input" {
  var lines = pair_lines(run)
  lines[0xffff] = lines[7]
  expect parse(lines.join("\n")) fails :bad_line(65_536, :repeated(7))
}

test "missing inputs are counted, and the lowest is given" {
  expect parse(each("", "\n", "# 1")) fails :missing(65_536, 0)
  expect parse("3 3c00\n0 3c00\n1 3c00\nffff 7e00\n") fails :missing(65_532, 2)
  expect parse(result_lines(run)[1..].join("\n")) fails :missing(1, 0xffff)
  expect parse(pair_lines(run)[1..].join("\n")) fails :missing(1, 0)
}

expect BadResults.missing(1, 0x7c01).message() == "1 input is missing, which is 0x7c01"

expect BadResults.bad_line(65_537, :one_too_many).message()
  == "line 65537: there are more than 65,536 results"

test "a file that's cut off in its last line is refused, or gives the same results" (last: Pair) {
  set_time_limit(120s)
  var lines = pair_lines(run)
  _ = lines.swap_remove(last.input.value)
  start = lines.join("\n") + "\n"
  log = start + last.text() + "\r\n"
  whole = parse(log)
  size = log.size - Sim.below(last.text().size + 3)
  cut = parse(log[..size] + headers[Sim.below(headers.size)]) catch _ { return }
  expect cut == whole
}
