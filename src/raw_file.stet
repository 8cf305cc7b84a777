// Reads a run's results from a file that has just their bytes.
import system
import ./sweep { Results, pattern_count }

const raw_size = 2 * pattern_count

pub type WrongSize =
  | exactly(bytes: Size)
  | more_than(bytes: Size)  // a file that wasn't read to its end

pub WrongSize is Shown {
  fn text(self) -> LogLine {
    found = match self {
      :exactly(bytes) => bytes.with_commas()
      :more_than(bytes) => "more than {bytes.with_commas()}"
    }

    system.unquoted_line("expected {raw_size.with_commas()} bytes, but it has {found}")
  }
}

pub fn parse(raw: [u8]) -> Results {
  claim never panics
  claim if raw.size != 131_072 {
    fails WrongSize.exactly(size) and size == raw.size
  } else {
    succeeds
      and every input, returned in result { returned == raw[2 * input] + 256 * raw[2 * input + 1] }
  }

  if raw.size != raw_size { fail WrongSize.exactly(raw.size) }
  List.filled_by(pattern_count, input => raw.le16(2 * input) else panic("the size was checked"))
}
