// The verdict that --limit gives, and the limits that are refused.
import server/scenarios { CommandResult, read_file, run_command }
import ../logs { constant_results, raw_bytes }
import ../main { refusal, with_tool }
import ../sweep { Sweep }
import ./samples { exp_but_for }

test "check within its limits adds them to the report, and exits with 0" with scenarios {
  verdict = """

    Limits
      normal: at most 10 ulp, 0 over
      zeros: at most 10 ulp, 0 over
      subnormals: no limit
      infinities: at most 10 ulp, 0 over
      nans: at most 10 ulp, 0 over
      overflow: at most 10 ulp, 0 over
    Within the limits.

    """
  with_tool(() => {
    stdout = run_command("check exp-half").stdout + verdict
    expect run_command("check exp-half --limit subnormals=any,10") == CommandResult { stdout }
  })
}

test "check over its limits exits with 1, and still saves just the results" with scenarios {
  verdict = """

    Limits
      normal: at most 1 ulp, 2,753 over
      zeros: at most 0 ulp, 0 over
      subnormals: at most 715 ulp, 1 over
      infinities: at most 0 ulp, 0 over
      nans: at most 0 ulp, 0 over
      overflow: at most 0 ulp, 0 over
    Over the limits: 2,754 inputs.

    """
  with_tool(() => {
    stdout = run_command("check exp-half").stdout + verdict
    expect run_command("check exp-half --limit normal=1,subnormals=715 --save a.json")
      == CommandResult { exit_code: 1, stdout }
    expect read_file("a.json") == Sweep.of(:exp_half).encode()
  })
}

test "raw results come from standard input, and no number allows a NaN mismatch" with scenarios {
  stdout = """
    flat: sigmoid on all 65,536 inputs

    Worst error: NaN mismatch, in nans
      input      0x7c01 (NaN)
      returned   0x3830 (0.5234375)
      expected   0x7e00 (NaN)
      reference  NaN

    normal: 48,347 inputs, worst 13,359 ulp
      input 0xc8da (-9.703125), returned 0x3830 (0.5234375), expected 0x0401 (0.00006109476)
                  0 ulp      32  #
                  1 ulp      64  #
                2-3 ulp     129  #
                4-7 ulp     256  #
               8-15 ulp     513  #
              16-31 ulp   1,272  ##
              32-63 ulp  17,895  ###############
             64-127 ulp   3,010  ###
            128-255 ulp   2,275  ##
            256-511 ulp   2,273  ##
          512-1,023 ulp  17,375  ###############
        1,024-2,047 ulp     877  #
        2,048-4,095 ulp     819  #
        4,096-8,191 ulp     875  #
       8,192-16,383 ulp     682  #

    zeros: 12,204 inputs, worst 14,384 ulp
      input 0xcc56 (-17.34375), returned 0x3830 (0.5234375), expected 0x0000 (0)
              32-63 ulp       2  #
       8,192-16,383 ulp  12,202  ########################################

    subnormals: 2,937 inputs, worst 14,383 ulp
      input 0xcc0f (-16.234375), returned 0x3830 (0.5234375), expected 0x0001 (5.9604645e-8)
              32-63 ulp   2,046  ############################
       8,192-16,383 ulp     891  #############

    infinities: 2 inputs, worst 14,384 ulp
      input 0xfc00 (-Infinity), returned 0x3830 (0.5234375), expected 0x0000 (0)
          512-1,023 ulp       1  ####################
       8,192-16,383 ulp       1  ####################

    nans: 2,046 inputs, worst NaN mismatch
      input 0x7c01 (NaN), returned 0x3830 (0.5234375), expected 0x7e00 (NaN)
           NaN mismatch   2,046  ########################################

    overflow: 0 inputs

    Limits
      normal: at most 65,535 ulp, 0 over
      zeros: at most 65,535 ulp, 0 over
      subnormals: at most 65,535 ulp, 0 over
      infinities: at most 65,535 ulp, 0 over
      nans: at most 65,535 ulp, 2,046 over
      overflow: at most 65,535 ulp, 0 over
    Over the limits: 2,046 inputs.

    """
  with_tool(() => {
    expect run_command(
      "measure sigmoid - --raw --name flat --limit 65535",
      input: raw_bytes(constant_results(0x3830)),
    ) == CommandResult { exit_code: 1, stdout }
  })
}

test "a limit lets through what README.md warns of" with scenarios {
  (input, returned, limit, exit_code) = each(
    (0x498b, 0x7c00, "normal=10", 0),  // Infinity for 65,248
    (0x498b, 0x7c00, "normal=8", 1),
    (0x0001, 0, "subnormals=any", 0),  // 0 for 1
    (0x0001, 0, "subnormals=1023", 1),
    (0xc8db, 0, "subnormals=1023", 0),  // 0 for the largest subnormal answer
  )
  raw = raw_bytes(exp_but_for(u16(input), u16(returned)).results)
  with_tool(() => {
    expect run_command("measure exp - --raw --limit {limit}", input: raw).exit_code == exit_code
  })
}

test "bad limits exit with 2, with no report printed or saved" with scenarios {
  (limits, message) = each(
    ("normal=10,any,normal=1", "--limit names normal twice"),
    ("1,2", "--limit has two items without a section"),
    ("''", "--limit has an empty item"),
    ("nan=1", `--limit: "nan=1" doesn't name a section of the report`),
    ("65536", "--limit: 65536 needs a whole number from 0 to 65535, or any"),
    ("any --limit any", "--limit: was given twice (see --help)"),
  )
  with_tool(() => {
    expect run_command("check exp-half --save a.json --limit {limits}") == refusal(message)
    expect read_file("a.json") is none
  })
}

test "measure refuses bad limits before it reads, and a missing file" with scenarios {
  with_tool(() => {
    expect run_command("measure exp gone.txt --limit 1,") == refusal("--limit has an empty item")
    expect run_command("measure exp gone.txt --limit 1 --limit=1")
      == refusal("--limit: was given twice (see --help)")
    expect run_command("measure exp gone.txt") == refusal(`"gone.txt": no such file or folder`)
  })
}
