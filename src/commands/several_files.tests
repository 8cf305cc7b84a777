// Measuring a run that was split over several files.
import server/scenarios { CommandResult, read_file, run_command, write_file }
import ../logs { log_of }
import ../main { refusal, with_tool }
import ./samples { all_parts, exp_lines, shards_report, write_shards }

test "several files get one report, and save what the whole run would" with scenarios {
  verdict = """

    Limits
      normal: at most 1 ulp, 0 over
      zeros: at most 0 ulp, 0 over
      subnormals: at most 0 ulp, 0 over
      infinities: at most 0 ulp, 0 over
      nans: at most 0 ulp, 0 over
      overflow: at most 0 ulp, 0 over
    Within the limits.

    """
  with_tool(() => {
    write_shards()
    expect run_command("measure exp {all_parts} --limit normal=1 --save run.json")
      == CommandResult { stdout: "part1.txt and 3 more" + shards_report + verdict }

    whole = log_of(exp_lines())
    _ = run_command("measure exp - --name 'part1.txt and 3 more' --save whole.json", input: whole)
    expect read_file("run.json") is some(saved) and read_file("whole.json") == saved
  })
}

test "one file may be standard input, and an overlap is over its limit only once" with scenarios {
  verdict = """

    Limits
      normal: at most 0 ulp, 2 over
      zeros: at most 0 ulp, 0 over
      subnormals: at most 0 ulp, 0 over
      infinities: at most 0 ulp, 0 over
      nans: at most 0 ulp, 0 over
      overflow: at most 0 ulp, 0 over
    Over the limits: 2 inputs.

    """
  with_tool(() => {
    write_shards()
    expect run_command(
      "measure exp - part3.txt idle.txt part1.txt part2.txt --limit 0",
      input: "ffff ffff\nfffe fffe\n1f79 3c08\n",
    ) == CommandResult { exit_code: 1, stdout: "stdin and 4 more" + shards_report + verdict }
  })
}

test "a file may be given twice, and --name is the whole name" with scenarios {
  with_tool(() => {
    write_shards()
    expect run_command(
      "measure exp part2.txt part1.txt part2.txt part4.txt part3.txt --name rtl_exp"
    ) == CommandResult { stdout: "rtl_exp" + shards_report }
  })
}

test "files that don't make one run exit with 2, with no report printed or saved" with scenarios {
  (arguments, message) = each(
    ("part1.txt part3.txt part4.txt", "16,367 inputs are in no file, and the lowest is 0x4001"),
    ("{all_parts} part5.txt", `"part5.txt": no such file or folder`),
    (
      "{all_parts} - --limit any",
      `"stdin": line 1: input 0x1f79 has 0x3c07, but 0x3c08 in "part1.txt", line 8059`,
    ),
    (
      "- {all_parts} --limit any",
      `"part1.txt": line 8059: input 0x1f79 has 0x3c08, but 0x3c07 in "stdin", line 1`,
    ),
  )
  with_tool(() => {
    write_shards()
    write_file("a.json", "earlier")
    expect run_command("measure exp {arguments} --save a.json", input: "1f79 3c07\n")
      == refusal(message)
    expect read_file("a.json") == "earlier"
  })
}

test "an input that two files give is counted once among those that are given" with scenarios {
  with_tool(() => {
    write_file("a.txt", "0 3c00\n1 3c00\n")
    write_file("b.txt", "1 3c00\n3 3c00\n")
    expect run_command("measure exp a.txt b.txt")
      == refusal("65,533 inputs are in no file, and the lowest is 0x0002")
  })
}

test "the first file that's bad or can't be read is the one that's named" with scenarios {
  not_a_pair = "with several files, expected INPUT RESULT, each of one to four hex digits"
  (arguments, message) = each(
    ("a.txt b.txt", `"b.txt": line 4: input 0x0001 already has a result`),
    ("a.txt column.txt", `"column.txt": line 1: ` + not_a_pair),
    ("column.txt b.txt gone.txt", `"column.txt": line 1: ` + not_a_pair),
    ("a.txt gone.txt b.txt", `"gone.txt": no such file or folder`),
  )
  with_tool(() => {
    write_file("a.txt", "0 3c00\n1 3c00\n")
    write_file("b.txt", "# shard 2\n1 3c00\n2 3c00\n1 3c00\n")
    write_file("column.txt", "3c00\n3c00\n")
    expect run_command("measure exp {arguments}") == refusal(message)
  })
}
