// Measuring a single file, of text or of raw results.
import server/scenarios { CommandResult, read_file, run_command, write_file }
import ../logs { constant_results, raw_bytes, result_lines, right_answers }
import ../main { refusal, with_tool }

test "measure reports on a file, holds it to limits, and saves what compare takes" with scenarios {
  stdout = """
    mine.txt: sigmoid on all 65,536 inputs

    Worst error: 3 ulp, in normal
      input      0x3c00 (1)
      returned   0x39dc (0.7324219)
      expected   0x39d9 (0.73095703)
      reference  0.7310585786300049

    normal: 48,347 inputs, worst 3 ulp
      input 0x3c00 (1), returned 0x39dc (0.7324219), expected 0x39d9 (0.73095703)
                  0 ulp  48,346  ########################################
                2-3 ulp       1  #

    zeros: 12,204 inputs, all correct
                  0 ulp  12,204  ########################################

    subnormals: 2,937 inputs, all correct
                  0 ulp   2,937  ########################################

    infinities: 2 inputs, worst 1 ulp
      input 0xfc00 (-Infinity), returned 0x8000 (-0), expected 0x0000 (0)
                  0 ulp       1  ####################
                  1 ulp       1  ####################

    nans: 2,046 inputs, all correct
                  0 ulp   2,046  ########################################

    overflow: 0 inputs

    Limits
      normal: at most 3 ulp, 0 over
      zeros: at most 0 ulp, 0 over
      subnormals: at most 0 ulp, 0 over
      infinities: at most 0 ulp, 1 over
      nans: at most 0 ulp, 0 over
      overflow: at most 0 ulp, 0 over
    Over the limits: 1 input.

    """
  compared = """
    sigmoid: from mine.txt to mine.txt

    section     worst before  worst now  better  worse
    normal             3 ulp      3 ulp       0      0
    zeros              0 ulp      0 ulp       0      0
    subnormals         0 ulp      0 ulp       0      0
    infinities         1 ulp      1 ulp       0      0
    nans               0 ulp      0 ulp       0      0
    overflow               -          -       0      0

    No regression: no input got worse.

    """
  var results = right_answers(:sigmoid)
  results[0x3c00] = 0x39dc
  results[0xfc00] = 0x8000
  start = "# my sigmoid\n\n0x3800\r\n\t3800  // the least subnormal\n0X3800 # again\n\n"
  with_tool(() => {
    write_file("mine.txt", start + result_lines(results[3..]).join("\n"))
    expect run_command("measure sigmoid mine.txt --limit normal=3 --save mine.json")
      == CommandResult { exit_code: 1, stdout }
    expect run_command("compare mine.json mine.json") == CommandResult { stdout: compared }
  })
}

test "a bad file of results exits with 2, with no report printed or saved" with scenarios {
  (contents, message) = each(
    (
      "# input result\n0001 3c00\n\n0x0000 0x3c00\n1 3c00\nxxxx\n",
      "line 5: input 0x0001 already has a result",
    ),
    ("3 3c00\n0 3c00\n1 3c00\nffff 7e00\n", "65,532 inputs are missing, and the lowest is 0x0002"),
  )
  with_tool(() => {
    write_file("pairs.txt", contents)
    write_file("a.json", "earlier")
    expect run_command("measure exp pairs.txt --save a.json") == refusal(`"pairs.txt": ` + message)
    expect run_command("measure exp - --limit any --save a.json", input: contents)
      == refusal(`"stdin": ` + message)
    expect read_file("a.json") == "earlier"
  })
}

test "a single file is refused in words of its own" with scenarios {
  (contents, message) = each(
    ("# results\n3c00\n0001 3c00\n", "line 3: expected RESULT alone, as on the lines before it"),
    ("0000 3c00\n3c00\n", "line 2: expected INPUT RESULT, as on the lines before it"),
    ("0 3c00 1\n", "line 1: expected RESULT or INPUT RESULT, each of one to four hex digits"),
    ("0\n".repeat(65_535), "1 input is missing, which is 0xffff"),
  )
  with_tool(() => {
    write_file("r.txt", contents)
    expect run_command("measure exp r.txt") == refusal(`"r.txt": ` + message)
    expect run_command("measure exp -", input: contents) == refusal(`"stdin": ` + message)
  })
}

test "a raw file of the wrong size is refused with both sizes" with scenarios {
  with_tool(() => {
    write_file("r.bin", concat([raw_bytes(constant_results(0x3830)), "\n"]))
    expect run_command("measure exp r.bin --raw --save a.json")
      == refusal(`"r.bin": expected 131,072 bytes, but it has 131,073`)
    expect read_file("a.json") is none

    write_file("r.bin", "3c00\n")
    expect run_command("measure exp r.bin --raw")
      == refusal(`"r.bin": expected 131,072 bytes, but it has 5`)
  })
}
