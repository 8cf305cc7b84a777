// Logs that were cut off, or whose lines end in CR alone.
import server/scenarios { CommandResult, read_file, run_command, write_file }
import ../logs { constant_results, log_of, raw_bytes }
import ../main { refusal, with_tool }
import ./samples { all_parts, exp_lines, write_shards }

const cut_off = "the last number may have been cut off, since it has fewer than four digits "
  + "and no space, tab or line break after it"

test "a shard that died inside its last number can't pass a kernel that should fail"
    with scenarios {
  lines = exp_lines()
  start = log_of(lines[..0xd000])
  with_tool(() => {
    write_file("b.txt", log_of(lines[0xd001..]))
    write_file("a.txt", start + "d000 0005")
    expect run_command("measure exp a.txt b.txt --limit 1").exit_code == 1

    write_file("a.txt", start + "d000 000")
    expect run_command("measure exp a.txt b.txt --limit 1 --save a.json")
      == refusal(`"a.txt": line 53249: ` + cut_off)
    expect read_file("a.json") is none
  })
}

test "a short number at the end of a file, or against a comment, is refused" with scenarios {
  (arguments, message) = each(
    ("a.txt b.txt --limit 0", `"a.txt": line 2: `),
    ("-", `"stdin": line 65536: `),
    ("joined.txt", `"joined.txt": line 2: `),
  )
  with_tool(() => {
    write_file("a.txt", "cfff 0000\nd000 000")
    write_file("b.txt", "d001 0000\n")
    write_file("joined.txt", "3ffe 4760\n3fff 47# shard 2\n4000 4764\n")
    expect run_command("measure exp {arguments}", input: "0\n".repeat(65_535) + "0x7e0")
      == refusal(message + cut_off)
  })
}

test "a line that's cut off is refused as such, even if it repeats an input" with scenarios {
  contents = "0000 3c00\n0000 3c"
  with_tool(() => {
    write_file("again.txt", contents)
    expect run_command("measure exp again.txt") == refusal(`"again.txt": line 2: ` + cut_off)
    expect run_command("measure exp -", input: contents) == refusal(`"stdin": line 2: ` + cut_off)
  })
}

test "a number is whole if it has four digits, or a blank or line break after it" with scenarios {
  start = "3800#four digits\n0 # short, but whole\r\n0x0\t// so is this\n0\r\n"
  command = "measure sigmoid - --name mostly-zero"
  var results = constant_results(0)
  results[0x0000] = 0x3800
  results[0xffff] = 0x7e00
  with_tool(() => {
    stdout = run_command("{command} --raw", input: raw_bytes(results)).stdout
    expect run_command(command, input: start + "0\n".repeat(65_531) + "7e00")
      == CommandResult { stdout }

    for (name, text) in [("a", "0 0 "), ("b", "1 0x3c00"), ("c", "2 0\t// no line break")] {
      write_file("{name}.txt", text)
    }

    write_file("d.txt", "3 0\r\n# done")
    expect run_command("measure exp a.txt b.txt c.txt d.txt")
      == refusal("65,532 inputs are in no file, and the lowest is 0x0004")
  })
}

test "a shard whose lines end in CR alone is refused, even after a comment" with scenarios {
  message = `"cr.txt": line 1: its comment has a CR that no LF follows`
  with_tool(() => {
    write_shards()
    write_file("a.txt", "# shard 1\r\nbc00 35e3\r\n")
    write_file("cr.txt", "# shard 2\rbc00 7e00\r")
    files = each(all_parts, "a.txt", "")
    expect run_command("measure exp {files} cr.txt --limit 1 --save a.json") == refusal(message)
    expect read_file("a.json") is none
  })
}
