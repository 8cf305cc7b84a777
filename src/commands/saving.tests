// What --save writes, and what it leaves when it fails.
import server/scenarios { CommandResult, read_file, run_command, write_file }
import ../logs { log_of }
import ../main { with_tool }
import ../sweep { Sweep }
import ./samples { exp_lines, shards_report }

test "--save keeps every result, and prints the same report" with scenarios {
  with_tool(() => {
    expect run_command("check exp-half --save a.json") == run_command("check exp-half")
    expect read_file("a.json") == Sweep.of(:exp_half).encode()
  })
}

test "--save replaces an earlier report whole or not at all, whatever fails" with scenarios {
  set_time_limit(120s)
  with_tool(() => {
    write_file("a.json", Sweep.of(:rsqrt_single).encode())
    scenarios.check_all_or_nothing("check rsqrt-half --save a.json")
  })
}

test "two checks that save to one file leave one whole report" with scenarios {
  set_time_limit(120s)
  with_tool(() => {
    scenarios.check_concurrent("check rsqrt-half --save a.json", "check rsqrt-bits --save a.json")
  })
}

test "a report that can't be saved is an error" with scenarios {
  with_tool(() => {
    expect run_command("check exp-half --save nowhere/a.json") == CommandResult {
      exit_code: 2,
      stderr: "ulpcheck: \"nowhere/a.json\": no such file or folder\n",
    }
  })
}

test "--save may replace a file that's being measured" with scenarios {
  others = each("", "idle.txt")
  with_tool(() => {
    write_file("r.txt", log_of(exp_lines()))
    write_file("idle.txt", "")
    expect run_command("measure exp r.txt {others} --name k --save r.txt")
      == CommandResult { stdout: "k" + shards_report }
    expect Sweep.decode(read_file("r.txt") else "").results[0x1f79] == 0x3c08
  })
}
