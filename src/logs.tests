// Results for tests, and the ways that a kernel's log can hold them.
import half { F16 }
import ./reference { Function }

// What a perfect kernel would return, indexed by input.
pub fn right_answers(function: Function) -> List<u16> {
  List.filled_by(65_536, bits => function.correctly_rounded(F16.from_bits(u16(bits))).bits())
}

// Each input has a different result, and never itself, so any shift or swap shows.
pub fn scrambled_results() -> List<u16> {
  List.filled_by(65_536, input => u16.wrap(input * 40_503 + 1))
}

// The results of a kernel that returns the same bits for every input.
pub fn constant_results(returned: u16) -> List<u16> { List.filled(65_536, returned) }

// The fewest digits that a number is written with.
type Width = Int where 1 <= it <= 4

// `RESULT` for each input, in order, without line breaks.
pub fn result_lines(results: [u16]) -> List<Text> { results.map(each => Int(each).hex(1)) }

// `INPUT RESULT` for each input, in order, without line breaks.
pub fn pair_lines(results: [u16], width: Width = 4) -> List<Text> {
  List.filled_by(results.size, input => "{input.hex(width)} {Int(results[input]).hex(width)}")
}

// Ends every line with an LF, including the last.
pub fn log_of(lines: [Text]) -> Text { lines.map(line => line + "\n").join("") }

// What `--raw` reads: each result in order, low byte first.
pub fn raw_bytes(results: [u16]) -> List<u8> {
  results.flat_map(each => [u8(each % 256), u8(each / 256)])
}

// The rest are for generated tests, which write a good log in every way that's allowed, and then
// damage it.

pub data Number { value: u16, width: Width, has_prefix: Bool }

fn Number.text(self) -> Text {
  (if @has_prefix { "0x" } else { "" }) + Int(@value).hex(@width)
}

table Tail | text: Str {
  nothing  | ""
  blank    | "\t"
  hash     | " # 1"
  slashes  | " // 1 2"
}

pub data Pair { input: Number, returned: Number, tail: Tail }

pub fn Pair.text(self) -> Text { "{@input.text()} {@returned.text()}{@tail.text}" }

// What `cat` may put after a log that was cut off.
pub const headers: List<Text> = ["", "# shard 2\n", "// shard 2\n"]

// What may end a line where a log was written, whether or not it's allowed here.
pub table Ending | text: Str {
  lf             | "\n"
  cr_lf          | "\r\n"
  cr             | "\r"
}
