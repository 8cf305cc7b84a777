// Two files that give one input different results.
import server/scenarios { run_command, write_file }
import ../main { refusal, with_tool }

// There are so few inputs and results that files often overlap, and often disagree.
type Few = Int where 0 <= it <= 2
type DrawnFiles = List<List<(Few, Few)>> where 2 <= it.size <= 5

data Written { file: Text, line: Int, input: Int, returned: Int }

fn first_clash(written: [Written]) -> Text? {
  for later in written {
    first = written.first_where(other => other.input == later.input) else panic("it's there itself")
    if first.returned != later.returned {
      return "\"{later.file}\": line {later.line}: input 0x000{later.input} has 0x000{later.returned}, "
        + "but 0x000{first.returned} in \"{first.file}\", line {first.line}"
    }
  }

  none
}

test "two files that disagree are both named, with their lines" with scenarios {
  (arguments, message) = each(
    (
      "a.txt b.txt c.txt d.txt",
      `"d.txt": line 2: input 0x0199 has 0x3c00, but 0x0003 in "b.txt", line 4`,
    ),
    ("- nan.txt", `"nan.txt": line 1: input 0x7e00 has 0x7e01, but 0x7e00 in "stdin", line 2`),
    ("nan.txt -", `"stdin": line 2: input 0x7e00 has 0x7e00, but 0x7e01 in "nan.txt", line 1`),
    (
      "'a\"\n\\' -",
      `"stdin": line 1: input 0x0000 has 0x3c00, but 0x0001 in "a\x22\x0a\x5c", line 1`,
    ),
  )
  with_tool(() => {
    write_file("a.txt", "0197 3c00\n")
    write_file("b.txt", "# shard 2\n\n0198 3c00\n0199 3\n")
    write_file("c.txt", "0199 0003\n")
    write_file("d.txt", "0198 3c00\n0199 3c00\n")
    write_file("nan.txt", "7e00 7e01\n")
    write_file("a\"\n\\", "0 1\n")
    expect run_command("measure exp {arguments}", input: "0 3c00\n7e00 7e00\n") == refusal(message)
  })
}

test "a clash names the input's first line" (files: DrawnFiles, piped: Few) with scenarios {
  with_tool(() => {
    var written = List<Written>(), arguments = "", stdin = ""
    for index, pairs in files {
      file = if index == piped { "stdin" } else { "part{index}" }
      var text = ""
      for at, (input, returned) in pairs {
        if written.any(other => other.file == file and other.input == input) {
          text.add("# A file can't repeat {input}.\n")
        } else {
          text.add("{input} {returned}\n")
          written.push(Written { file, line: at + 1, input, returned })
        }
      }

      if index == piped { stdin = text } else { write_file("part{index}", text) }
      arguments.add(if index == piped { " -" } else { " {file}" })
    }

    ran = run_command("measure exp" + arguments, input: stdin)
    if first_clash(written) is some(message) {
      expect ran == refusal(message)
    } else {
      expect ran.stderr.contains("inputs are in no file")
    }
  })
}
