// The command line. This is the only module that writes or prints, and only reading.stet reads.
import cli
import io
import unicode
import ./comparison { Comparison, has_regression }
import ./kernels { Kernel }
import ./limit_option { LimitOption, corrected_help, parse_limits }
import ./limits { Limits }
import ./raw_file
import ./reading { Files, load, read_sweep }
import ./reference { Function }
import ./render
import ./sweep { Sweep }
import ./text_file { Given }

// Runs a half-float kernel on all 65,536 inputs, and reports its errors in units in the last place.
type Command =
  | list                                  // list the built-in kernels
  | check(kernel: Kernel, ReportOptions)  // run a kernel, and print its report
  // print the report for your own kernel's results; one FILE may be -
  | measure(function: Function, MeasureOptions, ReportOptions)
  | compare(earlier: cli.File, later: cli.File)  // compare saved reports; exit 1 on a regression

data MeasureOptions {
  files: Files,
  name: Text?,  // the kernel's name, if it isn't FILE
  raw: Bool,    // FILE is 131,072 bytes, low byte first, and not lines of hex
}
  where not raw or files.size == 1, "--raw takes only one FILE",
    files.count(file => file.path() is none) <= 1, "only one FILE may be -"

data ReportOptions {
  save: cli.File?,     // also save the report as JSON, with every result
  limit: LimitOption,  // exit 1 if an error is over these ulp, as in normal=1,nans=any,0
}

Command is cli.Cli
MeasureOptions is cli.Cli { files as "FILE", name as "--name NAME" }
ReportOptions is cli.Cli { save as "--save FILE", limit as "--limit LIST" }

const exit_regression: u8 = 1
const exit_over_limits: u8 = 1
const exit_trouble: u8 = 2

fn print_help(lines: [LogLine]) {
  io.write_stdout(lines.map(line => corrected_help(line.unquoted()) + "\n").join(""))
}

fn list_kernels() {
  rows: List<List<Text>> = Kernel.all.map(kernel => [kernel.title(), "{kernel.description}"])
  io.write_stdout(unicode.format_table(rows, []))
}

// What's printed for a sweep, and the exit code that goes with it.
spec fn is_verdict(sweep: Sweep, limits: Limits?, printed: [u8]?, code: u8) -> Bool {
  opaque
  if limits is some(held) {
    printed == render.report_text(sweep) + render.limits_text(sweep, held)
      and code == if held.are_broken_by(sweep) { 1 } else { 0 }
  } else {
    printed == render.report_text(sweep) and code == 0
  }
}

fn report_on(sweep: Sweep, save_to: Path?, limits: Limits?) -> u8 {
  claim if succeeds { is_verdict(sweep, limits, io.printed(), result) }

  // What's saved is the sweep that was reported on, in the file that was named.
  claim before io.save(path, saved, _) { save_to == path and saved == sweep.encode() }
  claim if succeeds and save_to is not none { io.save returned _ }
  claim never uses files except [io.save]

  // It saves first, so that a closed pipe can't cost the user the file.
  claim before io.write_stdout(_) { save_to is none or io.save returned _ }

  if save_to is some(path) { io.save(path, sweep.encode()) }
  held = limits else {
    io.write_stdout(render.report_text(sweep))
    return 0
  }

  io.write_stdout(render.report_text(sweep) + render.limits_text(sweep, held))
  if held.count_over(sweep.measurements()) > 0 { exit_over_limits } else { 0 }
}

fn compare_reports(earlier: Sweep, later: Sweep) -> u8 {
  claim never panics
  claim if succeeds {
    result == if has_regression(earlier, later) { 1 } else { 0 }
  }

  claim if succeeds {
    io.printed() == render.comparison_text(earlier, later, Comparison.of(earlier, later))
  }

  // Two reports on one function get a verdict, unless it can't be printed.
  claim fails == (earlier.function != later.function or io.write_stdout failed _)

  comparison = Comparison.of(earlier, later)
  io.write_stdout(render.comparison_text(earlier, later, comparison))
  if comparison.is_regression() { exit_regression } else { 0 }
}

fn run(command: Command) -> u8 {
  claim if succeeds {
    match command {
      :list => result == 0
      :check(kernel, options) => parse_limits(options.limit) returns limits
        and is_verdict(Sweep.of(kernel), limits, io.printed(), result)
        and report_on(Sweep.of(kernel), options.save?.path(), limits) returned _
      :measure(function, input, options) => any read_sweep(
        asked, files, is_raw, name,
      ) returned sweep {
        asked == function
          and identical(files, input.files)
          and is_raw == input.raw
          and name == input.name
          and parse_limits(options.limit) returns limits
          and is_verdict(sweep, limits, io.printed(), result)
          and report_on(sweep, options.save?.path(), limits) returned _
      }
      :compare(first, second) => any load(first_path) returned earlier {
        any load(second_path) returned later {
          first_path == first.path()
            and second_path == second.path()
            and result == (if has_regression(earlier, later) { 1 } else { 0 })
            and io.printed()
              == render.comparison_text(earlier, later, Comparison.of(earlier, later))
        }
      }
    }
  }

  // Whatever it's given to read, it holds no more of it than README.md says.
  claim every io.read(_, _) returned contents { contents.size <= 16 * 1024 * 1024 }
  claim every io.read_stdin(_) returned contents { contents.size <= 16 * 1024 * 1024 }
  claim never uses files except [io.read, report_on]
  claim never uses Stdin except [io.read_stdin]

  // The library's words for a failed read leave out the bound, and have another name for stdin.
  claim if io.read failed _ or io.read_stdin failed _ { never fails io.Error }

  // It gives up only for one of these reasons, and never goes on after one.
  claim fails
    == (Limits.parse failed _
      or io.read failed _
      or io.read_stdin failed _
      or raw_file.parse failed _
      or Given.add_file failed _
      or Given.finish failed _
      or Sweep.decode failed _
      or Comparison.of failed _
      or io.save failed _
      or io.write_stdout failed _)

  // A command whose limits or input are refused saves nothing and prints nothing.
  claim if Limits.parse failed _
      or io.read failed _
      or io.read_stdin failed _
      or raw_file.parse failed _
      or Given.add_file failed _
      or Given.finish failed _ {
    io.save never called and io.write_stdout never called
  }

  claim report_on.calls.size <= 1

  match command {
    :list => {
      list_kernels()
      0
    }
    :check(kernel, options) => {
      limits = parse_limits(options.limit)
      report_on(Sweep.of(kernel), options.save?.path(), limits)
    }
    :measure(function, input, options) => {
      limits = parse_limits(options.limit)
      sweep = read_sweep(function, input.files, input.raw, input.name)
      report_on(sweep, options.save?.path(), limits)
    }
    :compare(first, second) => {
      (earlier, later) = (load(first.path()), load(second.path()))
      code = compare_reports(earlier, later)

      // These steps keep the proof quick.
      prove code == if has_regression(earlier, later) { 1 } else { 0 }
      prove io.printed() == render.comparison_text(earlier, later, Comparison.of(earlier, later))
      code
    }
  }
}

fn main() -> u8 {
  // The command that was asked for is run once, and nothing else prints or chooses the exit code.
  claim before run(ran) {
    any cli.read<Command>(_, _, _, _, _) returned asked { identical(ran, asked) }
  }

  claim after cli.read<Command>(_, _, _, _, _) returned _ { run called }
  claim run.calls.size <= 1
  claim every run(_) returned code { result == code }
  claim if run failed _ { result == 2 }
  claim never uses Stdout except [run, print_help, cli.read, cli.report, io.report]
  claim never uses Exit except [cli.read]
  claim never uses files except [run]
  claim never uses Stdin except [run]
  claim before print_help(_) { cli.read<Command> failed _ }

  // A command line that's refused can't pass for a success, or for a regression.
  claim cli.read<Command> called
  claim every cli.read<Command>(_, _, _, _, _) failed stop { stop.reason is :help or result == 2 }

  // Lost output is trouble. Of the ways to print, only `write_stdout` says that it was lost.
  claim if io.write_stdout failed _ { result == 2 }
  claim Console.print never called and Console.line never called and Stdout.write never called

  command = cli.read<Command>("ulpcheck", prints_help: false) catch stop {
    if stop.reason is not :help { return cli.report(stop) }
    print_help(stop.help) catch e { return io.report(exit_trouble, "ulpcheck: {e}") }
    return 0
  }

  run(command) catch e { io.report(exit_trouble, "ulpcheck: {e}") }
}
