// The bound on what's read. test/run.sh tries it on real files and pipes.
import server/scenarios { read_file, run_command, write_file }
import ../main { refusal, with_tool }
import ./samples { write_good_and_bad }

test "whatever is over 16 MiB is refused with its name and the bound" with scenarios {
  // A file that's really named so isn't standard input.
  (argument, name) = each(("-", "stdin"), ("'standard input'", "standard input"))
  over = "it's over 16 MiB"
  (command, reason) = each(
    ("measure exp FILE --save a.json", over),
    ("measure exp FILE idle.txt --save a.json", over),
    ("measure exp idle.txt FILE --save a.json", over),
    (
      "measure exp FILE --raw --save a.json",
      "expected 131,072 bytes, but it has more than 16,777,216",
    ),
    ("compare FILE good.json", over),
    ("compare good.json FILE", over),
  )
  if command.starts_with("compare") and argument == "-" { return }  // It takes only files.
  large = " ".repeat(16 * 1024 * 1024 + 1)
  with_tool(() => {
    write_good_and_bad()
    write_file("idle.txt", "")
    write_file("standard input", large)
    expect run_command(command.replace("FILE", argument), input: large)
      == refusal("\"{name}\": {reason}")
    expect read_file("a.json") is none
  })
}

test "a raw file that's too large is named as typed, as for any other wrong size" with scenarios {
  with_tool(() => {
    write_file("r.bin", " ".repeat(16 * 1024 * 1024 + 1))
    expect run_command("measure exp ././r.bin --raw")
      == refusal(`"././r.bin": expected 131,072 bytes, but it has more than 16,777,216`)
  })
}
