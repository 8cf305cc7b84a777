// The command line. This is the only module that reads, writes or prints.
import cli
import io
import json
import unicode
import ./comparison { Comparison }
import ./kernels { Kernel }
import ./render
import ./sweep { Sweep }

// Runs a half-float kernel on all 65,536 inputs, and reports its errors in units in the last place.
type Command =
  | list                                         // list the built-in kernels
  | check(kernel: Kernel, CheckOptions)          // run a kernel, and print its report
  | compare(earlier: cli.File, later: cli.File)  // compare saved reports; exit 1 on a regression

data CheckOptions {
  save: cli.File?,  // also save the report as JSON, with every result
}

Command is cli.Cli
CheckOptions is cli.Cli { save as "--save FILE" }

const exit_regression: u8 = 1
const exit_trouble: u8 = 2

data NotAReport { path: Path, reason: json.Error }

NotAReport is Shown {
  fn text(self) -> LogLine { "{@path} isn't a saved report: {@reason}" }
}

fn list_kernels() {
  rows: List<List<Text>> = Kernel.all.map(kernel => [kernel.title(), "{kernel.description}"])
  io.write_stdout(unicode.format_table(rows, []))
}

// It saves first, so that a closed pipe can't cost the user the file.
fn check_kernel(kernel: Kernel, save_to: Path?) {
  sweep = Sweep.of(kernel)
  if save_to is some(path) { io.save(path, sweep.encode()) }
  io.write_stdout(render.report_text(sweep))
}

fn load(path: Path) -> Sweep {
  saved = io.read(path)
  Sweep.decode(saved) catch reason { fail NotAReport { path, reason } }
}

fn compare_reports(earlier: Sweep, later: Sweep) -> u8 {
  comparison = Comparison.of(earlier, later)
  io.write_stdout(render.comparison_text(earlier, later, comparison))
  if comparison.is_regression() { exit_regression } else { 0 }
}

fn run(command: Command) -> u8 {
  match command {
    :list => list_kernels()
    :check(kernel, options) => check_kernel(kernel, options.save?.path())
    :compare(earlier, later) => return compare_reports(load(earlier.path()), load(later.path()))
  }

  0
}

fn main() -> u8 {
  command = cli.read<Command>("ulpcheck") catch e { return cli.report(e) }
  run(command) catch e { io.report(exit_trouble, "ulpcheck: {e}") }
}
