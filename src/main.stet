// The command line. This is the only module that reads, writes or prints.
import cli
import io
import json
import unicode
import ./comparison { Comparison, has_regression }
import ./kernels { Kernel }
import ./limits { Limits }
import ./raw_file { WrongSize }
import ./reference { Function }
import ./render
import ./text_file { Gaps, Given, is_given_in, is_part_of }
import ./result_line { lines_of }
import ./sweep { Results, Sweep }

// Runs a half-float kernel on all 65,536 inputs, and reports its errors in units in the last place.
type Command =
  | list                                  // list the built-in kernels
  | check(kernel: Kernel, ReportOptions)  // run a kernel, and print its report
  // print the report for your own kernel's results; one FILE may be -
  | measure(function: Function, MeasureOptions, ReportOptions)
  | compare(earlier: cli.File, later: cli.File)  // compare saved reports; exit 1 on a regression

data MeasureOptions {
  files: Files,
  name: Text?,  // the kernel's name, if it isn't FILE
  raw: Bool,    // FILE is 131,072 bytes, low byte first, and not lines of hex
}
  where not raw or files.size == 1, "--raw takes only one FILE",
    files.count(file => file.path() is none) <= 1, "only one FILE may be -"

type Files = List<cli.FileOrDash> where it.size > 0

data ReportOptions {
  save: cli.File?,    // also save the report as JSON, with every result
  limit: LimitLists,  // exit 1 if an error is over these ulp, as in normal=1,nans=any,0
}

// A list, since otherwise a second --limit would silently replace the first.
type LimitLists = List<Text> where it.size <= 1, "was given twice"

Command is cli.Cli
MeasureOptions is cli.Cli { files as "FILE", name as "--name NAME" }
ReportOptions is cli.Cli { save as "--save FILE", limit as "--limit LIST" }

const exit_regression: u8 = 1
const exit_over_limits: u8 = 1
const exit_trouble: u8 = 2

// A saved report or a file of results is under 1 MB. This leaves room for padding and comments.
const max_file_bytes = 16 * 1024 * 1024

const stdin_name = "stdin"

data Unreadable { cause: io.Error }

Unreadable is Shown {
  fn text(self) -> LogLine {
    if @cause.reason is :too_large { "{@cause.path}: it's over 16 MiB" } else { "{@cause}" }
  }
}

data NotAReport { path: Path, reason: json.Error }

NotAReport is Shown {
  fn text(self) -> LogLine { "{@path} isn't a saved report: {@reason}" }
}

data NotResults { source: Text, reason: LogLine }

NotResults is Shown {
  fn text(self) -> LogLine { "{@source}: {@reason}" }
}

fn print_help(lines: [LogLine]) {
  // cli says this of every list, and --limit is only a list so that a repeat can be refused.
  untrue = " (can be repeated)"
  io.write_stdout(lines.map(line => line.unquoted().trim_suffix(untrue) + "\n").join(""))
}

fn list_kernels() {
  rows: List<List<Text>> = Kernel.all.map(kernel => [kernel.title(), "{kernel.description}"])
  io.write_stdout(unicode.format_table(rows, []))
}

fn parse_limits(lists: LimitLists) -> Limits? {
  claim if succeeds { (result is none) == lists.is_empty() }
  claim if succeeds {
    every list in lists { result == Limits.parse(list) }
  }

  if lists is [list] { Limits.parse(list) } else { none }
}

// What's printed for a sweep, and the exit code that goes with it.
spec fn is_verdict(sweep: Sweep, limits: Limits?, printed: [u8]?, code: u8) -> Bool {
  opaque
  if limits is some(held) {
    printed == render.report_text(sweep) + render.limits_text(sweep, held)
      and code == if held.are_broken_by(sweep) { 1 } else { 0 }
  } else {
    printed == render.report_text(sweep) and code == 0
  }
}

fn report_on(sweep: Sweep, save_to: Path?, limits: Limits?) -> u8 {
  claim if succeeds { is_verdict(sweep, limits, io.printed(), result) }

  // What's saved is the sweep that was reported on, in the file that was named.
  claim before io.save(path, saved, _) { save_to == path and saved == sweep.encode() }
  claim if succeeds and save_to is not none { io.save returned _ }
  claim never uses files except [io.save]

  // It saves first, so that a closed pipe can't cost the user the file.
  claim before io.write_stdout(_) { save_to is none or io.save returned _ }

  if save_to is some(path) { io.save(path, sweep.encode()) }
  held = limits else {
    io.write_stdout(render.report_text(sweep))
    return 0
  }

  io.write_stdout(render.report_text(sweep) + render.limits_text(sweep, held))
  if held.count_over(sweep.measurements()) > 0 { exit_over_limits } else { 0 }
}

// Reads standard input if there's no path.
fn read_input(path: Path?) -> List<u8> {
  claim if succeeds {
    match path {
      some(file) => any io.read(from, _) returned contents { from == file and contents == result }
      none => any io.read_stdin(_) returned contents { contents == result }
    }
  }

  if path is some(file) {
    return io.read(file, max_bytes: max_file_bytes) catch cause { fail Unreadable { cause } }
  }

  io.read_stdin(max_bytes: max_file_bytes) catch cause {
    fail Unreadable { cause: io.Error { ..cause, path: stdin_name } }
  }
}

fn source_name(file: cli.FileOrDash) -> Text {
  if file.path() is none { stdin_name } else { file.text() }
}

fn kernel_name(files: Files) -> Text {
  first = source_name(files[0])
  if files.size == 1 { first } else { "{first} and {(files.size - 1).with_commas()} more" }
}

fn read_results(file: cli.FileOrDash, is_raw: Bool) -> Results {
  claim if succeeds {
    any read_input(path) returned contents {
      path == file.path()
        and result == if is_raw { raw_file.parse(contents) } else { text_file.parse(contents) }
    }
  }

  source = source_name(file)
  contents = read_input(file.path()) catch e {
    if is_raw and e.cause.reason is :too_large {
      fail NotResults { source, reason: "{WrongSize.more_than(max_file_bytes)}" }
    }

    fail e
  }

  if is_raw {
    raw_file.parse(contents) catch e { fail NotResults { source, reason: "{e}" } }
  } else {
    text_file.parse(contents) catch e { fail NotResults { source, reason: "{e}" } }
  }
}

spec fn is_in_some_file(input: Int) -> Bool {
  any read_input(_) returned contents { is_given_in(lines_of(contents), input) }
}

spec fn are_parts_of(run: [u16]) -> Bool {
  every read_input(_) returned contents { is_part_of(lines_of(contents), run, :several_files) }
}

// Holds one file in memory at a time, and stops at the first that's bad or can't be read.
fn read_shards(files: [cli.FileOrDash]) -> Results {
  // Each file is read once, in the order given.
  claim before read_input(path) {
    files.get(read_input.calls.size) is some(file) and path == file.path()
  }

  claim if succeeds or fails Gaps(_) { read_input.calls.size == files.size }
  claim before read_input(_) { not read_input failed _ and not Given.add_file failed _ }

  // No result is dropped, so two that disagree are refused, and none is guessed.
  claim if succeeds { are_parts_of(result) }

  claim if succeeds {
    every input in 0..65_536 { is_in_some_file(input) }
  }

  // Parts that cover a run give that run, however they overlap and in whatever order they come.
  claim every run: Results {
    if are_parts_of(run) and every input in 0..65_536 { is_in_some_file(input) } {
      fails Unreadable or (succeeds and result == run)
    }
  }

  claim if fails Gaps { count, lowest, .. } {
    count == range_list(0, 65_536).count(input => not is_in_some_file(input))
      and not is_in_some_file(lowest)
      and every input in 0..Int(lowest) { is_in_some_file(input) }
  }

  // The claims on `run` need these, since its proof doesn't follow the loop.
  claim every io.read(_, _) returned contents { contents.size <= 16 * 1024 * 1024 }
  claim every io.read_stdin(_) returned contents { contents.size <= 16 * 1024 * 1024 }
  claim (fails Unreadable) == (io.read failed _ or io.read_stdin failed _)
  claim fails
    == (io.read failed _
      or io.read_stdin failed _
      or Given.add_file failed _
      or Given.finish failed _)

  var given = Given(:several_files)
  for at, file in files {
    invariant read_input.calls.size == at and given.spread is :several_files
    invariant every input in 0..65_536 {
      (given.results[input] is not none) == is_in_some_file(input)
    }

    invariant every run: Results { given.fit(run) == are_parts_of(run) }
    invariant every io.read(_, _) returned contents { contents.size <= 16 * 1024 * 1024 }
    invariant every io.read_stdin(_) returned contents { contents.size <= 16 * 1024 * 1024 }
    invariant not io.read failed _ and not io.read_stdin failed _

    source = source_name(file)
    contents = read_input(file.path())
    given.add_file(Frozen.of(source), contents) catch e {
      fail NotResults { source, reason: "{e}" }
    }
  }

  given.finish()
}

fn read_sweep(function: Function, input: MeasureOptions) -> Sweep {
  claim if succeeds {
    result.function == function
      and if input.files is [file] {
        result.kernel == (input.name else source_name(file))
          and any read_results(from, is_raw) returned results {
            identical(from, file) and is_raw == input.raw and results == result.results
          }
      } else {
        result.kernel == (input.name else kernel_name(input.files))
          and any read_shards(from) returned results {
            identical(from, input.files) and results == result.results
          }
      }
  }

  kernel = input.name else kernel_name(input.files)
  results = if input.files is [file] {
    read_results(file, input.raw)
  } else {
    read_shards(input.files)
  }

  Sweep { kernel, function, results }
}

fn load(path: Path) -> Sweep {
  claim never panics
  claim if succeeds {
    any io.read(from, _) returned contents { from == path and Sweep.decode(contents) == result }
  }

  saved = read_input(path)
  Sweep.decode(saved) catch reason { fail NotAReport { path, reason } }
}

fn compare_reports(earlier: Sweep, later: Sweep) -> u8 {
  claim never panics
  claim if succeeds {
    result == if has_regression(earlier, later) { 1 } else { 0 }
  }

  claim if succeeds {
    io.printed() == render.comparison_text(earlier, later, Comparison.of(earlier, later))
  }

  // Two reports on one function get a verdict, unless it can't be printed.
  claim fails == (earlier.function != later.function or io.write_stdout failed _)

  comparison = Comparison.of(earlier, later)
  io.write_stdout(render.comparison_text(earlier, later, comparison))
  if comparison.is_regression() { exit_regression } else { 0 }
}

fn run(command: Command) -> u8 {
  claim if succeeds {
    match command {
      :list => result == 0
      :check(kernel, options) => parse_limits(options.limit) returns limits
        and is_verdict(Sweep.of(kernel), limits, io.printed(), result)
        and report_on(Sweep.of(kernel), options.save?.path(), limits) returned _
      :measure(function, input, options) => any read_sweep(asked, from) returned sweep {
        asked == function
          and identical(from, input)
          and parse_limits(options.limit) returns limits
          and is_verdict(sweep, limits, io.printed(), result)
          and report_on(sweep, options.save?.path(), limits) returned _
      }
      :compare(first, second) => any load(first_path) returned earlier {
        any load(second_path) returned later {
          first_path == first.path()
            and second_path == second.path()
            and result == (if has_regression(earlier, later) { 1 } else { 0 })
            and io.printed()
              == render.comparison_text(earlier, later, Comparison.of(earlier, later))
        }
      }
    }
  }

  // Whatever it's given to read, it holds no more of it than README.md says.
  claim every io.read(_, _) returned contents { contents.size <= 16 * 1024 * 1024 }
  claim every io.read_stdin(_) returned contents { contents.size <= 16 * 1024 * 1024 }
  claim never uses files except [io.read, report_on]
  claim never uses Stdin except [io.read_stdin]

  // The library's words for a failed read leave out the bound, and have another name for stdin.
  claim if io.read failed _ or io.read_stdin failed _ { never fails io.Error }

  // It gives up only for one of these reasons, and never goes on after one.
  claim fails
    == (Limits.parse failed _
      or io.read failed _
      or io.read_stdin failed _
      or raw_file.parse failed _
      or Given.add_file failed _
      or Given.finish failed _
      or Sweep.decode failed _
      or Comparison.of failed _
      or io.save failed _
      or io.write_stdout failed _)

  // A command whose limits or input are refused saves nothing and prints nothing.
  claim if Limits.parse failed _
      or io.read failed _
      or io.read_stdin failed _
      or raw_file.parse failed _
      or Given.add_file failed _
      or Given.finish failed _ {
    io.save never called and io.write_stdout never called
  }

  claim report_on.calls.size <= 1

  match command {
    :list => {
      list_kernels()
      0
    }
    :check(kernel, options) => {
      limits = parse_limits(options.limit)
      report_on(Sweep.of(kernel), options.save?.path(), limits)
    }
    :measure(function, input, options) => {
      limits = parse_limits(options.limit)
      report_on(read_sweep(function, input), options.save?.path(), limits)
    }
    :compare(first, second) => {
      (earlier, later) = (load(first.path()), load(second.path()))
      code = compare_reports(earlier, later)

      // These steps keep the proof quick.
      prove code == if has_regression(earlier, later) { 1 } else { 0 }
      prove io.printed() == render.comparison_text(earlier, later, Comparison.of(earlier, later))
      code
    }
  }
}

fn main() -> u8 {
  // The command that was asked for is run once, and nothing else prints or chooses the exit code.
  claim before run(ran) {
    any cli.read<Command>(_, _, _, _, _) returned asked { identical(ran, asked) }
  }

  claim after cli.read<Command>(_, _, _, _, _) returned _ { run called }
  claim run.calls.size <= 1
  claim every run(_) returned code { result == code }
  claim if run failed _ { result == 2 }
  claim never uses Stdout except [run, print_help, cli.read, cli.report, io.report]
  claim never uses Exit except [cli.read]
  claim never uses files except [run]
  claim never uses Stdin except [run]
  claim before print_help(_) { cli.read<Command> failed _ }

  // A command line that's refused can't pass for a success, or for a regression.
  claim cli.read<Command> called
  claim every cli.read<Command>(_, _, _, _, _) failed stop { stop.reason is :help or result == 2 }

  // Lost output is trouble. Of the ways to print, only `write_stdout` says that it was lost.
  claim if io.write_stdout failed _ { result == 2 }
  claim Console.print never called and Console.line never called and Stdout.write never called

  command = cli.read<Command>("ulpcheck", prints_help: false) catch stop {
    if stop.reason is not :help { return cli.report(stop) }
    print_help(stop.help) catch e { return io.report(exit_trouble, "ulpcheck: {e}") }
    return 0
  }

  run(command) catch e { io.report(exit_trouble, "ulpcheck: {e}") }
}
