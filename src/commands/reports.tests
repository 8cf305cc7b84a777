// What a report shows, and how it names a kernel.
import server/scenarios { CommandResult, read_file, run_command, write_file }
import ../logs { log_of, pair_lines, raw_bytes, result_lines }
import ../main { with_tool }
import ../sweep { Sweep }

test "check prints the worst error, and then each section" with scenarios {
  stdout = """
    rsqrt-half: rsqrt on all 65,536 inputs

    Worst error: 1 ulp, in subnormals
      input      0x0011 (0.000001013279)
      returned   0x63c2 (993)
      expected   0x63c3 (993.5)
      reference  993.4259201488198

    normal: 30,720 inputs, worst 1 ulp
      input 0x0401 (0.00006109476), returned 0x5800 (128), expected 0x57ff (127.9375)
                  0 ulp  22,560  ##############################
                  1 ulp   8,160  ###########

    zeros: 2 inputs, all correct
                  0 ulp       2  ########################################

    subnormals: 1,023 inputs, worst 1 ulp
      input 0x0011 (0.000001013279), returned 0x63c2 (993), expected 0x63c3 (993.5)
                  0 ulp     781  ###############################
                  1 ulp     242  ##########

    infinities: 2 inputs, all correct
                  0 ulp       2  ########################################

    nans: 33,789 inputs, all correct
                  0 ulp  33,789  ########################################

    overflow: 0 inputs

    """
  with_tool(() => {
    expect run_command("check rsqrt-half") == CommandResult { stdout }
  })
}

test "check shows a lost NaN, a negative zero and a perfect kernel as such" with scenarios {
  with_tool(() => {
    careless = run_command("check rsqrt-bits").stdout
    expect careless.contains("Worst error: NaN mismatch, in nans\n")
    expect careless.contains("zeros: 2 inputs, worst 38,988 ulp\n  input 0x8000 (-0), ")
    expect careless.contains("  32,768-65,535 ulp       1  #")
    expect run_command("check rsqrt-single").stdout.contains("Every result is correctly rounded.")
  })
}

test "a kernel's results get check's report and saved file, however they arrive" with scenarios {
  sweep = Sweep.of(:exp_half)
  (flag, contents) = each(
    ("", result_lines(sweep.results).join("\n").into_bytes()),
    ("", log_of(pair_lines(sweep.results).reversed()).into_bytes()),
    ("--raw", raw_bytes(sweep.results)),
  )
  with_tool(() => {
    checked = run_command("check exp-half")
    write_file("exp-half", contents)
    expect run_command("measure exp exp-half {flag} --save a.json") == checked
    expect run_command("measure exp - {flag} --name exp-half --save b.json", input: contents)
      == checked
    expect read_file("a.json") == sweep.encode() and read_file("b.json") == sweep.encode()
  })
}

test "a kernel is named as typed, but its name can't control the terminal" with scenarios {
  (arguments, saved, printed) = each(
    ("./r.txt", "./r.txt", "./r.txt"),
    ("-", "stdin", "stdin"),
    ("r.txt --name 'a\u{1b}[2J\nb'", "a\u{1b}[2J\nb", "a\u{fffd}[2J\u{fffd}b"),
  )
  input = "0\n".repeat(65_536)
  with_tool(() => {
    write_file("r.txt", input)
    stdout = run_command("measure rsqrt {arguments} --save a.json", input: input).stdout
    expect stdout.starts_with("{printed}: rsqrt on all 65,536 inputs\n")
    expect Sweep.decode(read_file("a.json") else "").kernel == saved
  })
}

test "a kernel's name in a file can't control the terminal" with scenarios {
  with_tool(() => {
    write_file("odd.json", Sweep { ..Sweep.of(:exp_half), kernel: "a\u{1b}[2J\nb" }.encode())
    heading = run_command("compare odd.json odd.json").stdout.lines()[0]
    expect heading.ends_with("b") and not heading.has(0x1b)
  })
}
