// These tests, and those in commands/, run the real main on a simulated machine. The ones here are
// about the command line itself.
import server/scenarios { CommandResult, read_file, run_command }
import ./commands/samples { all_parts, write_shards }

pub fn with_tool(scene: fn()) { scenarios.run(main, autostart: false, scene) }

pub fn refusal(message: Str) -> CommandResult {
  CommandResult { exit_code: 2, stderr: "ulpcheck: {message}\n" }
}

test "list prints a line for each kernel" with scenarios {
  with_tool(() => {
    listed = run_command("list")
    expect listed.exit_code == 0
    expect listed.stdout.lines().size == Kernel.all.size
    expect listed.stdout.contains(
      "rsqrt-half      a square root and a division, in half precision\n"
    )
  })
}

test "--help prints the usage of the command that it follows" with scenarios {
  stdout = """
    usage: ulpcheck check [options] KERNEL
    run a kernel, and print its report
      --save FILE   also save the report as JSON, with every result
      --limit LIST  exit 1 if an error is over these ulp, as in normal=1,nans=any,0
      -h, --help

    """
  with_tool(() => {
    expect run_command("check --help") == CommandResult { stdout }
  })
}

test "measure's help doesn't say that --limit can be repeated" with scenarios {
  stdout = """
    usage: ulpcheck measure [options] FUNCTION FILE...
    print the report for your own kernel's results; one FILE may be -
      --name NAME   the kernel's name, if it isn't FILE
      --raw         FILE is 131,072 bytes, low byte first, and not lines of hex
      --save FILE   also save the report as JSON, with every result
      --limit LIST  exit 1 if an error is over these ulp, as in normal=1,nans=any,0
      -h, --help

    """
  with_tool(() => {
    expect run_command("measure --help") == CommandResult { stdout }
  })
}

test "an unknown kernel is refused" with scenarios {
  with_tool(() => {
    refused = run_command("check cosine")
    expect refused.exit_code == 2
    expect refused.stderr.starts_with("ulpcheck: KERNEL has to be one of exp-single, ")
  })
}

test "of two --save options, the last counts" with scenarios {
  with_tool(() => {
    expect run_command("check exp-half --save a.json --save b.json").exit_code == 0
    expect read_file("a.json") is none and read_file("b.json") is not none
  })
}

test "no file, a second - and --raw with several are refused before any is read" with scenarios {
  (arguments, message) = each(
    ("", "too few arguments for FUNCTION FILE...: expected at least 2"),
    ("{all_parts} - -", "only one FILE may be -"),
    ("- gone.txt -", "only one FILE may be -"),
    ("gone.txt - --raw", "--raw takes only one FILE"),
  )
  with_tool(() => {
    write_shards()
    expect run_command("measure exp {arguments}") == refusal("{message} (see --help)")
  })
}
