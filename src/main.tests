// These tests run the real main on a simulated machine.
import half { F16 }
import server/scenarios { CommandResult, read_file, run_command, write_file }
import ./logs { constant_results, log_of, pair_lines, raw_bytes, result_lines, right_answers }

fn with_tool(scene: fn()) { scenarios.run(main, autostart: false, scene) }

test "list prints a line for each kernel" with scenarios {
  with_tool(() => {
    listed = run_command("list")
    expect listed.exit_code == 0
    expect listed.stdout.lines().size == Kernel.all.size
    expect listed.stdout.contains(
      "rsqrt-half      a square root and a division, in half precision\n"
    )
  })
}

test "check prints the worst error, and then each section" with scenarios {
  stdout = """
    rsqrt-half: rsqrt on all 65,536 inputs

    Worst error: 1 ulp, in subnormals
      input      0x0011 (0.000001013279)
      returned   0x63c2 (993)
      expected   0x63c3 (993.5)
      reference  993.4259201488198

    normal: 30,720 inputs, worst 1 ulp
      input 0x0401 (0.00006109476), returned 0x5800 (128), expected 0x57ff (127.9375)
                  0 ulp  22,560  ##############################
                  1 ulp   8,160  ###########

    zeros: 2 inputs, all correct
                  0 ulp       2  ########################################

    subnormals: 1,023 inputs, worst 1 ulp
      input 0x0011 (0.000001013279), returned 0x63c2 (993), expected 0x63c3 (993.5)
                  0 ulp     781  ###############################
                  1 ulp     242  ##########

    infinities: 2 inputs, all correct
                  0 ulp       2  ########################################

    nans: 33,789 inputs, all correct
                  0 ulp  33,789  ########################################

    overflow: 0 inputs

    """
  with_tool(() => {
    expect run_command("check rsqrt-half") == CommandResult { stdout }
  })
}

test "check shows a lost NaN, a negative zero and a perfect kernel as such" with scenarios {
  with_tool(() => {
    careless = run_command("check rsqrt-bits").stdout
    expect careless.contains("Worst error: NaN mismatch, in nans\n")
    expect careless.contains("zeros: 2 inputs, worst 38,988 ulp\n  input 0x8000 (-0), ")
    expect careless.contains("  32,768-65,535 ulp       1  #")
    expect run_command("check rsqrt-single").stdout.contains("Every result is correctly rounded.")
  })
}

test "--help prints the usage of the command that it follows" with scenarios {
  stdout = """
    usage: ulpcheck check [options] KERNEL
    run a kernel, and print its report
      --save FILE   also save the report as JSON, with every result
      --limit LIST  exit 1 if an error is over these ulp, as in normal=1,nans=any,0
      -h, --help

    """
  with_tool(() => {
    expect run_command("check --help") == CommandResult { stdout }
  })
}

test "an unknown kernel is refused" with scenarios {
  with_tool(() => {
    refused = run_command("check cosine")
    expect refused.exit_code == 2
    expect refused.stderr.starts_with("ulpcheck: KERNEL has to be one of exp-single, ")
  })
}

test "--save keeps every result, and prints the same report" with scenarios {
  with_tool(() => {
    expect run_command("check exp-half --save a.json") == run_command("check exp-half")
    expect read_file("a.json") == Sweep.of(:exp_half).encode()
  })
}

test "--save replaces an earlier report whole or not at all, whatever fails" with scenarios {
  set_time_limit(120s)
  with_tool(() => {
    write_file("a.json", Sweep.of(:rsqrt_single).encode())
    scenarios.check_all_or_nothing("check rsqrt-half --save a.json")
  })
}

test "two checks that save to one file leave one whole report" with scenarios {
  set_time_limit(120s)
  with_tool(() => {
    scenarios.check_concurrent("check rsqrt-half --save a.json", "check rsqrt-bits --save a.json")
  })
}

test "a report that can't be saved is an error" with scenarios {
  with_tool(() => {
    expect run_command("check exp-half --save nowhere/a.json") == CommandResult {
      exit_code: 2,
      stderr: "ulpcheck: \"nowhere/a.json\": no such file or folder\n",
    }
  })
}

// Saves rsqrt-single's perfect results as good.json, and the same with two faults as bad.json.
fn write_good_and_bad() {
  var sweep = Sweep.of(:rsqrt_single)
  write_file("good.json", sweep.encode())
  sweep.kernel = "patched"
  sweep.results[0x4400] = 0x3803
  sweep.results[0x7c00] = 0x7e00
  write_file("bad.json", sweep.encode())
}

test "compare lists the inputs that got worse, worst first, and exits with 1" with scenarios {
  stdout = """
    rsqrt: from rsqrt-single to patched

    section     worst before     worst now  better  worse
    normal             0 ulp         3 ulp       0      1
    zeros              0 ulp         0 ulp       0      0
    subnormals         0 ulp         0 ulp       0      0
    infinities         0 ulp  NaN mismatch       0      1
    nans               0 ulp         0 ulp       0      0
    overflow               -             -       0      0

    Regression: 2 inputs got worse.
      0 ulp -> NaN mismatch: input 0x7c00 (Infinity), returned 0x7e00 (NaN), expected 0x0000 (0)
      0 ulp -> 3 ulp: input 0x4400 (4), returned 0x3803 (0.50146484), expected 0x3800 (0.5)

    """
  with_tool(() => {
    write_good_and_bad()
    expect run_command("compare good.json bad.json") == CommandResult { exit_code: 1, stdout }
  })
}

test "compare lists the ten largest errors, even if their inputs come last" with scenarios {
  (broken, ending) = each(
    (10, ""),
    (11, "  and 1 more, with no larger errors\n"),
    (25, "  and 15 more, with no larger errors\n"),
  )
  with_tool(() => {
    var sweep = Sweep.of(:rsqrt_single)
    write_file("good.json", sweep.encode())
    for steps in 1..=broken { sweep.results[0x4000 + steps] += u16(steps) }
    write_file("bad.json", sweep.encode())

    stdout = run_command("compare good.json bad.json").stdout
    listed = stdout.lines().filter(line => line.contains(" -> ")).map(line => "{line.cut(':').0}")
    expect listed == List.filled_by(10, rank => "  0 ulp -> {broken - rank} ulp")
    expect stdout.ends_with(")\n{ending}")
  })
}

test "compare exits with 0 if inputs only got better" with scenarios {
  with_tool(() => {
    write_good_and_bad()
    mended = run_command("compare bad.json good.json")
    expect mended.exit_code == 0
    expect mended.stdout.contains("normal             3 ulp      0 ulp       1      0\n")
    expect mended.stdout.ends_with("\nNo regression: no input got worse.\n")
  })
}

fn refusal(message: Str) -> CommandResult {
  CommandResult { exit_code: 2, stderr: "ulpcheck: {message}\n" }
}

test "compare exits with 2 if it can't compare" with scenarios {
  with_tool(() => {
    write_good_and_bad()
    write_file("exp.json", Sweep.of(:exp_half).encode())
    write_file("short.json", `{"kernel":"k","function":"rsqrt","results":[1]}`)
    expect run_command("compare good.json exp.json")
      == refusal("can't compare a report on rsqrt with one on exp")
    expect run_command("compare good.json short.json")
      == refusal(`"short.json" isn't a saved report: "results": must have 65,536 entries`)
    expect run_command("compare gone.json good.json")
      == refusal(`"gone.json": no such file or folder`)
  })
}

test "a kernel's name in a file can't control the terminal" with scenarios {
  with_tool(() => {
    write_file("odd.json", Sweep { ..Sweep.of(:exp_half), kernel: "a\u{1b}[2J\nb" }.encode())
    heading = run_command("compare odd.json odd.json").stdout.lines()[0]
    expect heading.ends_with("b") and not heading.has(0x1b)
  })
}

test "check within its limits adds them to the report, and exits with 0" with scenarios {
  verdict = """

    Limits
      normal: at most 10 ulp, 0 over
      zeros: at most 10 ulp, 0 over
      subnormals: no limit
      infinities: at most 10 ulp, 0 over
      nans: at most 10 ulp, 0 over
      overflow: at most 10 ulp, 0 over
    Within the limits.

    """
  with_tool(() => {
    stdout = run_command("check exp-half").stdout + verdict
    expect run_command("check exp-half --limit subnormals=any,10") == CommandResult { stdout }
  })
}

test "check over its limits exits with 1, and still saves just the results" with scenarios {
  verdict = """

    Limits
      normal: at most 1 ulp, 2,753 over
      zeros: at most 0 ulp, 0 over
      subnormals: at most 715 ulp, 1 over
      infinities: at most 0 ulp, 0 over
      nans: at most 0 ulp, 0 over
      overflow: at most 0 ulp, 0 over
    Over the limits: 2,754 inputs.

    """
  with_tool(() => {
    stdout = run_command("check exp-half").stdout + verdict
    expect run_command("check exp-half --limit normal=1,subnormals=715 --save a.json")
      == CommandResult { exit_code: 1, stdout }
    expect read_file("a.json") == Sweep.of(:exp_half).encode()
  })
}

test "bad limits exit with 2, with no report printed or saved" with scenarios {
  (limits, message) = each(
    ("normal=10,any,normal=1", "--limit names normal twice"),
    ("1,2", "--limit has two items without a section"),
    ("''", "--limit has an empty item"),
    ("nan=1", `--limit: "nan=1" doesn't name a section of the report`),
    ("65536", "--limit: 65536 needs a whole number from 0 to 65535, or any"),
    ("any --limit any", "--limit: was given twice (see --help)"),
  )
  with_tool(() => {
    expect run_command("check exp-half --save a.json --limit {limits}") == refusal(message)
    expect read_file("a.json") is none
  })
}

test "of two --save options, the last counts" with scenarios {
  with_tool(() => {
    expect run_command("check exp-half --save a.json --save b.json").exit_code == 0
    expect read_file("a.json") is none and read_file("b.json") is not none
  })
}

test "measure reports on a file, holds it to limits, and saves what compare takes" with scenarios {
  stdout = """
    mine.txt: sigmoid on all 65,536 inputs

    Worst error: 3 ulp, in normal
      input      0x3c00 (1)
      returned   0x39dc (0.7324219)
      expected   0x39d9 (0.73095703)
      reference  0.7310585786300049

    normal: 48,347 inputs, worst 3 ulp
      input 0x3c00 (1), returned 0x39dc (0.7324219), expected 0x39d9 (0.73095703)
                  0 ulp  48,346  ########################################
                2-3 ulp       1  #

    zeros: 12,204 inputs, all correct
                  0 ulp  12,204  ########################################

    subnormals: 2,937 inputs, all correct
                  0 ulp   2,937  ########################################

    infinities: 2 inputs, worst 1 ulp
      input 0xfc00 (-Infinity), returned 0x8000 (-0), expected 0x0000 (0)
                  0 ulp       1  ####################
                  1 ulp       1  ####################

    nans: 2,046 inputs, all correct
                  0 ulp   2,046  ########################################

    overflow: 0 inputs

    Limits
      normal: at most 3 ulp, 0 over
      zeros: at most 0 ulp, 0 over
      subnormals: at most 0 ulp, 0 over
      infinities: at most 0 ulp, 1 over
      nans: at most 0 ulp, 0 over
      overflow: at most 0 ulp, 0 over
    Over the limits: 1 input.

    """
  compared = """
    sigmoid: from mine.txt to mine.txt

    section     worst before  worst now  better  worse
    normal             3 ulp      3 ulp       0      0
    zeros              0 ulp      0 ulp       0      0
    subnormals         0 ulp      0 ulp       0      0
    infinities         1 ulp      1 ulp       0      0
    nans               0 ulp      0 ulp       0      0
    overflow               -          -       0      0

    No regression: no input got worse.

    """
  var results = right_answers(:sigmoid)
  results[0x3c00] = 0x39dc
  results[0xfc00] = 0x8000
  start = "# my sigmoid\n\n0x3800\r\n\t3800  // the least subnormal\n0X3800 # again\n\n"
  with_tool(() => {
    write_file("mine.txt", start + result_lines(results[3..]).join("\n"))
    expect run_command("measure sigmoid mine.txt --limit normal=3 --save mine.json")
      == CommandResult { exit_code: 1, stdout }
    expect run_command("compare mine.json mine.json") == CommandResult { stdout: compared }
  })
}

test "a kernel's results get check's report and saved file, however they arrive" with scenarios {
  sweep = Sweep.of(:exp_half)
  (flag, contents) = each(
    ("", result_lines(sweep.results).join("\n").into_bytes()),
    ("", log_of(pair_lines(sweep.results).reversed()).into_bytes()),
    ("--raw", raw_bytes(sweep.results)),
  )
  with_tool(() => {
    checked = run_command("check exp-half")
    write_file("exp-half", contents)
    expect run_command("measure exp exp-half {flag} --save a.json") == checked
    expect run_command("measure exp - {flag} --name exp-half --save b.json", input: contents)
      == checked
    expect read_file("a.json") == sweep.encode() and read_file("b.json") == sweep.encode()
  })
}

test "a kernel is named as typed, but its name can't control the terminal" with scenarios {
  (arguments, saved, printed) = each(
    ("./r.txt", "./r.txt", "./r.txt"),
    ("-", "stdin", "stdin"),
    ("r.txt --name 'a\u{1b}[2J\nb'", "a\u{1b}[2J\nb", "a\u{fffd}[2J\u{fffd}b"),
  )
  input = "0\n".repeat(65_536)
  with_tool(() => {
    write_file("r.txt", input)
    stdout = run_command("measure rsqrt {arguments} --save a.json", input: input).stdout
    expect stdout.starts_with("{printed}: rsqrt on all 65,536 inputs\n")
    expect Sweep.decode(read_file("a.json") else "").kernel == saved
  })
}

test "a bad file of results exits with 2, with no report printed or saved" with scenarios {
  (contents, message) = each(
    (
      "# input result\n0001 3c00\n\n0x0000 0x3c00\n1 3c00\nxxxx\n",
      "line 5: input 0x0001 already has a result",
    ),
    ("3 3c00\n0 3c00\n1 3c00\nffff 7e00\n", "65,532 inputs are missing, and the lowest is 0x0002"),
  )
  with_tool(() => {
    write_file("pairs.txt", contents)
    write_file("a.json", "earlier")
    expect run_command("measure exp pairs.txt --save a.json") == refusal(`"pairs.txt": ` + message)
    expect run_command("measure exp - --limit any --save a.json", input: contents)
      == refusal(`"stdin": ` + message)
    expect read_file("a.json") == "earlier"
  })
}

test "measure refuses bad limits before it reads, and a missing file" with scenarios {
  with_tool(() => {
    expect run_command("measure exp gone.txt --limit 1,") == refusal("--limit has an empty item")
    expect run_command("measure exp gone.txt --limit 1 --limit=1")
      == refusal("--limit: was given twice (see --help)")
    expect run_command("measure exp gone.txt") == refusal(`"gone.txt": no such file or folder`)
  })
}

test "raw results come from standard input, and no number allows a NaN mismatch" with scenarios {
  stdout = """
    flat: sigmoid on all 65,536 inputs

    Worst error: NaN mismatch, in nans
      input      0x7c01 (NaN)
      returned   0x3830 (0.5234375)
      expected   0x7e00 (NaN)
      reference  NaN

    normal: 48,347 inputs, worst 13,359 ulp
      input 0xc8da (-9.703125), returned 0x3830 (0.5234375), expected 0x0401 (0.00006109476)
                  0 ulp      32  #
                  1 ulp      64  #
                2-3 ulp     129  #
                4-7 ulp     256  #
               8-15 ulp     513  #
              16-31 ulp   1,272  ##
              32-63 ulp  17,895  ###############
             64-127 ulp   3,010  ###
            128-255 ulp   2,275  ##
            256-511 ulp   2,273  ##
          512-1,023 ulp  17,375  ###############
        1,024-2,047 ulp     877  #
        2,048-4,095 ulp     819  #
        4,096-8,191 ulp     875  #
       8,192-16,383 ulp     682  #

    zeros: 12,204 inputs, worst 14,384 ulp
      input 0xcc56 (-17.34375), returned 0x3830 (0.5234375), expected 0x0000 (0)
              32-63 ulp       2  #
       8,192-16,383 ulp  12,202  ########################################

    subnormals: 2,937 inputs, worst 14,383 ulp
      input 0xcc0f (-16.234375), returned 0x3830 (0.5234375), expected 0x0001 (5.9604645e-8)
              32-63 ulp   2,046  ############################
       8,192-16,383 ulp     891  #############

    infinities: 2 inputs, worst 14,384 ulp
      input 0xfc00 (-Infinity), returned 0x3830 (0.5234375), expected 0x0000 (0)
          512-1,023 ulp       1  ####################
       8,192-16,383 ulp       1  ####################

    nans: 2,046 inputs, worst NaN mismatch
      input 0x7c01 (NaN), returned 0x3830 (0.5234375), expected 0x7e00 (NaN)
           NaN mismatch   2,046  ########################################

    overflow: 0 inputs

    Limits
      normal: at most 65,535 ulp, 0 over
      zeros: at most 65,535 ulp, 0 over
      subnormals: at most 65,535 ulp, 0 over
      infinities: at most 65,535 ulp, 0 over
      nans: at most 65,535 ulp, 2,046 over
      overflow: at most 65,535 ulp, 0 over
    Over the limits: 2,046 inputs.

    """
  with_tool(() => {
    expect run_command(
      "measure sigmoid - --raw --name flat --limit 65535",
      input: raw_bytes(constant_results(0x3830)),
    ) == CommandResult { exit_code: 1, stdout }
  })
}

test "a raw file of the wrong size is refused with both sizes" with scenarios {
  with_tool(() => {
    write_file("r.bin", concat([raw_bytes(constant_results(0x3830)), "\n"]))
    expect run_command("measure exp r.bin --raw --save a.json")
      == refusal(`"r.bin": expected 131,072 bytes, but it has 131,073`)
    expect read_file("a.json") is none

    write_file("r.bin", "3c00\n")
    expect run_command("measure exp r.bin --raw")
      == refusal(`"r.bin": expected 131,072 bytes, but it has 5`)
  })
}

// A line for each input of an exp that's 1 ulp off for two of them, and keeps a NaN's payload.
fn exp_lines() -> List<Text> {
  var results = right_answers(:exp)
  for input in [0x1f79, 0x25cf] { results[input] += 1 }
  for input, edit returned in results {
    if F16.from_bits(u16(input)).to_f32().is_nan() { returned = u16(input) | 0x200 }
  }

  pair_lines(results, width: 1)
}

// Writes that run as four shards that overlap, beside one that had nothing to do.
fn write_shards() {
  lines = exp_lines()
  write_file("part1.txt", "# shard 1\n" + lines[..0x4001].join("\n"))
  write_file("part2.txt", log_of(lines[0x4000..0x8001].reversed()))
  write_file("part3.txt", log_of(lines[0x7ff0..0xfffe]))
  write_file("part4.txt", "0xFFFD 0xFFFD\r\n0xFFFE 0xFFFE\r\n0xFFFF 0xFFFF\r\n")
  write_file("idle.txt", "// no inputs were left\n")
}

const all_parts = "part1.txt part2.txt part3.txt part4.txt"

const shards_report = """
  : exp on all 65,536 inputs

  Worst error: 1 ulp, in normal
    input      0x1f79 (0.007297516)
    returned   0x3c08 (1.0078125)
    expected   0x3c07 (1.0068359)
    reference  1.007324207626408

  normal: 35,431 inputs, worst 1 ulp
    input 0x1f79 (0.007297516), returned 0x3c08 (1.0078125), expected 0x3c07 (1.0068359)
                0 ulp  35,429  ########################################
                1 ulp       2  #

  zeros: 12,204 inputs, all correct
                0 ulp  12,204  ########################################

  subnormals: 2,937 inputs, all correct
                0 ulp   2,937  ########################################

  infinities: 2 inputs, all correct
                0 ulp       2  ########################################

  nans: 2,046 inputs, all correct
                0 ulp   2,046  ########################################

  overflow: 12,916 inputs, all correct
                0 ulp  12,916  ########################################

  """

test "several files get one report, and save what the whole run would" with scenarios {
  verdict = """

    Limits
      normal: at most 1 ulp, 0 over
      zeros: at most 0 ulp, 0 over
      subnormals: at most 0 ulp, 0 over
      infinities: at most 0 ulp, 0 over
      nans: at most 0 ulp, 0 over
      overflow: at most 0 ulp, 0 over
    Within the limits.

    """
  with_tool(() => {
    write_shards()
    expect run_command("measure exp {all_parts} --limit normal=1 --save run.json")
      == CommandResult { stdout: "part1.txt and 3 more" + shards_report + verdict }

    whole = log_of(exp_lines())
    _ = run_command("measure exp - --name 'part1.txt and 3 more' --save whole.json", input: whole)
    expect read_file("run.json") is some(saved) and read_file("whole.json") == saved
  })
}

test "one file may be standard input, and an overlap is over its limit only once" with scenarios {
  verdict = """

    Limits
      normal: at most 0 ulp, 2 over
      zeros: at most 0 ulp, 0 over
      subnormals: at most 0 ulp, 0 over
      infinities: at most 0 ulp, 0 over
      nans: at most 0 ulp, 0 over
      overflow: at most 0 ulp, 0 over
    Over the limits: 2 inputs.

    """
  with_tool(() => {
    write_shards()
    expect run_command(
      "measure exp - part3.txt idle.txt part1.txt part2.txt --limit 0",
      input: "ffff ffff\nfffe fffe\n1f79 3c08\n",
    ) == CommandResult { exit_code: 1, stdout: "stdin and 4 more" + shards_report + verdict }
  })
}

test "a file may be given twice, and --name is the whole name" with scenarios {
  with_tool(() => {
    write_shards()
    expect run_command(
      "measure exp part2.txt part1.txt part2.txt part4.txt part3.txt --name rtl_exp"
    ) == CommandResult { stdout: "rtl_exp" + shards_report }
  })
}

test "files that don't make one run exit with 2, with no report printed or saved" with scenarios {
  (arguments, message) = each(
    ("part1.txt part3.txt part4.txt", "16,367 inputs are in no file, and the lowest is 0x4001"),
    ("{all_parts} part5.txt", `"part5.txt": no such file or folder`),
    (
      "{all_parts} - --limit any",
      `"stdin": line 1: input 0x1f79 has 0x3c07, but 0x3c08 in "part1.txt", line 8059`,
    ),
    (
      "- {all_parts} --limit any",
      `"part1.txt": line 8059: input 0x1f79 has 0x3c08, but 0x3c07 in "stdin", line 1`,
    ),
  )
  with_tool(() => {
    write_shards()
    write_file("a.json", "earlier")
    expect run_command("measure exp {arguments} --save a.json", input: "1f79 3c07\n")
      == refusal(message)
    expect read_file("a.json") == "earlier"
  })
}

test "the first file that's bad or can't be read is the one that's named" with scenarios {
  not_a_pair = "with several files, expected INPUT RESULT, each of one to four hex digits"
  (arguments, message) = each(
    ("a.txt b.txt", `"b.txt": line 4: input 0x0001 already has a result`),
    ("a.txt column.txt", `"column.txt": line 1: ` + not_a_pair),
    ("column.txt b.txt gone.txt", `"column.txt": line 1: ` + not_a_pair),
    ("a.txt gone.txt b.txt", `"gone.txt": no such file or folder`),
  )
  with_tool(() => {
    write_file("a.txt", "0 3c00\n1 3c00\n")
    write_file("b.txt", "# shard 2\n1 3c00\n2 3c00\n1 3c00\n")
    write_file("column.txt", "3c00\n3c00\n")
    expect run_command("measure exp {arguments}") == refusal(message)
  })
}

test "no file, a second - and --raw with several are refused before any is read" with scenarios {
  (arguments, message) = each(
    ("", "too few arguments for FUNCTION FILE...: expected at least 2"),
    ("{all_parts} - -", "only one FILE may be -"),
    ("- gone.txt -", "only one FILE may be -"),
    ("gone.txt - --raw", "--raw takes only one FILE"),
  )
  with_tool(() => {
    write_shards()
    expect run_command("measure exp {arguments}") == refusal("{message} (see --help)")
  })
}

test "--save may replace a file that's being measured" with scenarios {
  others = each("", "idle.txt")
  with_tool(() => {
    write_file("r.txt", log_of(exp_lines()))
    write_file("idle.txt", "")
    expect run_command("measure exp r.txt {others} --name k --save r.txt")
      == CommandResult { stdout: "k" + shards_report }
    expect Sweep.decode(read_file("r.txt") else "").results[0x1f79] == 0x3c08
  })
}

const cut_off = "the last number may have been cut off, since it has fewer than four digits "
  + "and no space, tab or line break after it"

test "a shard that died inside its last number can't pass a kernel that should fail"
    with scenarios {
  lines = exp_lines()
  start = log_of(lines[..0xd000])
  with_tool(() => {
    write_file("b.txt", log_of(lines[0xd001..]))
    write_file("a.txt", start + "d000 0005")
    expect run_command("measure exp a.txt b.txt --limit 1").exit_code == 1

    write_file("a.txt", start + "d000 000")
    expect run_command("measure exp a.txt b.txt --limit 1 --save a.json")
      == refusal(`"a.txt": line 53249: ` + cut_off)
    expect read_file("a.json") is none
  })
}

test "a short number at the end of a file, or against a comment, is refused" with scenarios {
  (arguments, message) = each(
    ("a.txt b.txt --limit 0", `"a.txt": line 2: `),
    ("-", `"stdin": line 65536: `),
    ("joined.txt", `"joined.txt": line 2: `),
  )
  with_tool(() => {
    write_file("a.txt", "cfff 0000\nd000 000")
    write_file("b.txt", "d001 0000\n")
    write_file("joined.txt", "3ffe 4760\n3fff 47# shard 2\n4000 4764\n")
    expect run_command("measure exp {arguments}", input: "0\n".repeat(65_535) + "0x7e0")
      == refusal(message + cut_off)
  })
}

test "a number is whole if it has four digits, or a blank or line break after it" with scenarios {
  start = "3800#four digits\n0 # short, but whole\r\n0x0\t// so is this\n0\r\n"
  command = "measure sigmoid - --name mostly-zero"
  var results = constant_results(0)
  results[0x0000] = 0x3800
  results[0xffff] = 0x7e00
  with_tool(() => {
    stdout = run_command("{command} --raw", input: raw_bytes(results)).stdout
    expect run_command(command, input: start + "0\n".repeat(65_531) + "7e00")
      == CommandResult { stdout }

    for (name, text) in [("a", "0 0 "), ("b", "1 0x3c00"), ("c", "2 0\t// no line break")] {
      write_file("{name}.txt", text)
    }

    write_file("d.txt", "3 0\r\n# done")
    expect run_command("measure exp a.txt b.txt c.txt d.txt")
      == refusal("65,532 inputs are in no file, and the lowest is 0x0004")
  })
}

test "a shard whose lines end in CR alone is refused, even after a comment" with scenarios {
  message = `"cr.txt": line 1: its comment has a CR that no LF follows`
  with_tool(() => {
    write_shards()
    write_file("a.txt", "# shard 1\r\nbc00 35e3\r\n")
    write_file("cr.txt", "# shard 2\rbc00 7e00\r")
    files = each(all_parts, "a.txt", "")
    expect run_command("measure exp {files} cr.txt --limit 1 --save a.json") == refusal(message)
    expect read_file("a.json") is none
  })
}

test "two files that disagree are both named, with their lines" with scenarios {
  (arguments, message) = each(
    (
      "a.txt b.txt c.txt d.txt",
      `"d.txt": line 2: input 0x0199 has 0x3c00, but 0x0003 in "b.txt", line 4`,
    ),
    ("- nan.txt", `"nan.txt": line 1: input 0x7e00 has 0x7e01, but 0x7e00 in "stdin", line 2`),
    ("nan.txt -", `"stdin": line 2: input 0x7e00 has 0x7e00, but 0x7e01 in "nan.txt", line 1`),
    (
      "'a\"\n\\' -",
      `"stdin": line 1: input 0x0000 has 0x3c00, but 0x0001 in "a\x22\x0a\x5c", line 1`,
    ),
  )
  with_tool(() => {
    write_file("a.txt", "0197 3c00\n")
    write_file("b.txt", "# shard 2\n\n0198 3c00\n0199 3\n")
    write_file("c.txt", "0199 0003\n")
    write_file("d.txt", "0198 3c00\n0199 3c00\n")
    write_file("nan.txt", "7e00 7e01\n")
    write_file("a\"\n\\", "0 1\n")
    expect run_command("measure exp {arguments}", input: "0 3c00\n7e00 7e00\n") == refusal(message)
  })
}

// There are so few inputs and results that files often overlap, and often disagree.
type Few = Int where 0 <= it <= 2
type DrawnFiles = List<List<(Few, Few)>> where 2 <= it.size <= 5

data Written { file: Text, line: Int, input: Int, returned: Int }

fn first_clash(written: [Written]) -> Text? {
  for later in written {
    first = written.first_where(other => other.input == later.input) else panic("it's there itself")
    if first.returned != later.returned {
      return "\"{later.file}\": line {later.line}: input 0x000{later.input} has 0x000{later.returned}, "
        + "but 0x000{first.returned} in \"{first.file}\", line {first.line}"
    }
  }

  none
}

test "a clash names the input's first line" (files: DrawnFiles, piped: Few) with scenarios {
  with_tool(() => {
    var written = List<Written>(), arguments = "", stdin = ""
    for index, pairs in files {
      file = if index == piped { "stdin" } else { "part{index}" }
      var text = ""
      for at, (input, returned) in pairs {
        if written.any(other => other.file == file and other.input == input) {
          text.add("# A file can't repeat {input}.\n")
        } else {
          text.add("{input} {returned}\n")
          written.push(Written { file, line: at + 1, input, returned })
        }
      }

      if index == piped { stdin = text } else { write_file("part{index}", text) }
      arguments.add(if index == piped { " -" } else { " {file}" })
    }

    ran = run_command("measure exp" + arguments, input: stdin)
    if first_clash(written) is some(message) {
      expect ran == refusal(message)
    } else {
      expect ran.stderr.contains("inputs are in no file")
    }
  })
}

test "whatever is over 16 MiB is refused with its name and the bound" with scenarios {
  // A file that's really named so isn't standard input.
  (argument, name) = each(("-", "stdin"), ("'standard input'", "standard input"))
  over = "it's over 16 MiB"
  (command, reason) = each(
    ("measure exp FILE --save a.json", over),
    ("measure exp FILE idle.txt --save a.json", over),
    ("measure exp idle.txt FILE --save a.json", over),
    (
      "measure exp FILE --raw --save a.json",
      "expected 131,072 bytes, but it has more than 16,777,216",
    ),
    ("compare FILE good.json", over),
    ("compare good.json FILE", over),
  )
  if command.starts_with("compare") and argument == "-" { return }  // It takes only files.
  large = " ".repeat(16 * 1024 * 1024 + 1)
  with_tool(() => {
    write_good_and_bad()
    write_file("idle.txt", "")
    write_file("standard input", large)
    expect run_command(command.replace("FILE", argument), input: large)
      == refusal("\"{name}\": {reason}")
    expect read_file("a.json") is none
  })
}

// The right answers for exp, but for one.
fn exp_but_for(input: u16, returned: u16) -> Sweep {
  var results = right_answers(:exp)
  results[input] = returned
  Sweep { kernel: "mine", function: :exp, results }
}

test "a limit lets through what README.md warns of" with scenarios {
  (input, returned, limit, exit_code) = each(
    (0x498b, 0x7c00, "normal=10", 0),  // Infinity for 65,248
    (0x498b, 0x7c00, "normal=8", 1),
    (0x0001, 0, "subnormals=any", 0),  // 0 for 1
    (0x0001, 0, "subnormals=1023", 1),
    (0xc8db, 0, "subnormals=1023", 0),  // 0 for the largest subnormal answer
  )
  raw = raw_bytes(exp_but_for(u16(input), u16(returned)).results)
  with_tool(() => {
    expect run_command("measure exp - --raw --limit {limit}", input: raw).exit_code == exit_code
  })
}

test "compare goes only by an error's size" with scenarios {
  (input, earlier, later) = each((0xcd00, 0x0001, 0x8001), (0x498b, 0x7bee, 0x7c00))
  with_tool(() => {
    write_file("a.json", exp_but_for(u16(input), u16(earlier)).encode())
    write_file("b.json", exp_but_for(u16(input), u16(later)).encode())
    expect run_command("compare a.json b.json").exit_code == 0
  })
}

test "compare lists ten of the inputs that got worse, though thousands got better" with scenarios {
  stdout = """
    rsqrt: from rsqrt-half to patched

    section     worst before     worst now  better  worse
    normal             1 ulp        11 ulp   8,156     10
    zeros              0 ulp         1 ulp       0      1
    subnormals         1 ulp         0 ulp     242      0
    infinities         0 ulp  NaN mismatch       0      1
    nans               0 ulp         0 ulp       0      0
    overflow               -             -       0      0

    Regression: 12 inputs got worse.
      0 ulp -> NaN mismatch: input 0x7c00 (Infinity), returned 0x7e00 (NaN), expected 0x0000 (0)
      0 ulp -> 11 ulp: input 0x400a (2.0195313), returned 0x39ac (0.7089844), expected 0x39a1 (0.7036133)
      1 ulp -> 10 ulp: input 0x4009 (2.0175781), returned 0x39ac (0.7089844), expected 0x39a2 (0.70410156)
      1 ulp -> 9 ulp: input 0x4008 (2.015625), returned 0x39ac (0.7089844), expected 0x39a3 (0.70458984)
      0 ulp -> 8 ulp: input 0x4007 (2.0136719), returned 0x39ab (0.7084961), expected 0x39a3 (0.70458984)
      0 ulp -> 7 ulp: input 0x4006 (2.0117188), returned 0x39ab (0.7084961), expected 0x39a4 (0.7050781)
      1 ulp -> 6 ulp: input 0x4005 (2.0097656), returned 0x39ab (0.7084961), expected 0x39a5 (0.7055664)
      0 ulp -> 5 ulp: input 0x4004 (2.0078125), returned 0x39aa (0.7080078), expected 0x39a5 (0.7055664)
      0 ulp -> 4 ulp: input 0x4003 (2.0058594), returned 0x39aa (0.7080078), expected 0x39a6 (0.7060547)
      1 ulp -> 3 ulp: input 0x4002 (2.0039063), returned 0x39aa (0.7080078), expected 0x39a7 (0.70654297)
      and 2 more, with no larger errors

    """
  var patched = Sweep { ..Sweep.of(:rsqrt_single), kernel: "patched" }
  patched.results[0x0000] = 0x7bff
  patched.results[0x7c00] = 0x7e00
  for step in 1..=10 { patched.results[0x4000 + step] += u16(step + 1) }
  with_tool(() => {
    write_file("after.json", patched.encode())
    expect run_command("check rsqrt-half --save before.json") == run_command("check rsqrt-half")
    expect run_command("compare before.json after.json") == CommandResult { exit_code: 1, stdout }
  })
}

test "measure's help doesn't say that --limit can be repeated" with scenarios {
  stdout = """
    usage: ulpcheck measure [options] FUNCTION FILE...
    print the report for your own kernel's results; one FILE may be -
      --name NAME   the kernel's name, if it isn't FILE
      --raw         FILE is 131,072 bytes, low byte first, and not lines of hex
      --save FILE   also save the report as JSON, with every result
      --limit LIST  exit 1 if an error is over these ulp, as in normal=1,nans=any,0
      -h, --help

    """
  with_tool(() => {
    expect run_command("measure --help") == CommandResult { stdout }
  })
}

test "a single file is refused in words of its own" with scenarios {
  (contents, message) = each(
    ("# results\n3c00\n0001 3c00\n", "line 3: expected RESULT alone, as on the lines before it"),
    ("0000 3c00\n3c00\n", "line 2: expected INPUT RESULT, as on the lines before it"),
    ("0 3c00 1\n", "line 1: expected RESULT or INPUT RESULT, each of one to four hex digits"),
    ("0000 3c00\n0000 3c", "line 2: " + cut_off),
    ("0\n".repeat(65_535), "1 input is missing, which is 0xffff"),
  )
  with_tool(() => {
    write_file("r.txt", contents)
    expect run_command("measure exp r.txt") == refusal(`"r.txt": ` + message)
    expect run_command("measure exp -", input: contents) == refusal(`"stdin": ` + message)
  })
}

test "an input that two files give is counted once among those that are given" with scenarios {
  with_tool(() => {
    write_file("a.txt", "0 3c00\n1 3c00\n")
    write_file("b.txt", "1 3c00\n3 3c00\n")
    expect run_command("measure exp a.txt b.txt")
      == refusal("65,533 inputs are in no file, and the lowest is 0x0002")
  })
}
