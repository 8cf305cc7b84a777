// The option --limit, which may be given only once.
//
// Of a repeated option cli keeps the last, so a second --limit would silently replace the first.
// Its `reject_repeats` would apply to every option. So --limit is declared as a list, which cli
// fills with each use, and the rest of this file hides that from the user and from the commands.
import ./limits { Limits }

pub type LimitOption = List<Text> where it.size <= 1, "was given twice"

// Returns none if the option wasn't given.
pub fn parse_limits(option: LimitOption) -> Limits? {
  claim if succeeds { (result is none) == option.is_empty() }
  claim if succeeds {
    every list in option { result == Limits.parse(list) }
  }

  if option is [list] { Limits.parse(list) } else { none }
}

// cli's help says that any list can be repeated. No other option is a list.
pub fn corrected_help(line: Str) -> Str { line.trim_suffix(" (can be repeated)") }
