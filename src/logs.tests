// Good logs of pairs, written in every way that's allowed, for the tests that damage them.

type Width = Int where 1 <= it <= 4

pub data Number { value: u16, width: Width, has_prefix: Bool }

fn Number.text(self) -> Text {
  (if @has_prefix { "0x" } else { "" }) + Int(@value).hex(@width)
}

table Tail | text: Str {
  nothing  | ""
  blank    | "\t"
  hash     | " # 1"
  slashes  | " // 1 2"
}

pub data Pair { input: Number, returned: Number, tail: Tail }

pub fn Pair.text(self) -> Text { "{@input.text()} {@returned.text()}{@tail.text}" }

// What `cat` may put after a log that was cut off.
pub const headers: List<Text> = ["", "# shard 2\n", "// shard 2\n"]

// What may end a line where a log was written, whether or not it's allowed here.
pub table Ending | text: Str {
  lf             | "\n"
  cr_lf          | "\r\n"
  cr             | "\r"
}
