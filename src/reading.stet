// Reads the files that a command names, or standard input, and says which one was at fault.
import cli
import io
import json
import ./raw_file { WrongSize }
import ./reference { Function }
import ./result_line { lines_of }
import ./sweep { Results, Sweep }
import ./text_file { Gaps, Given, is_given_in, is_part_of }

pub type Files = List<cli.FileOrDash> where it.size > 0

// A saved report or a file of results is under 1 MB. This leaves room for padding and comments.
const max_file_mib = 16
const max_file_bytes = max_file_mib * 1024 * 1024

const stdin_name = "stdin"

// `raw_name` is set for raw results. If those are too large, it's told as any other wrong size is.
data Unreadable { cause: io.Error, raw_name: Text? }

Unreadable is Shown {
  fn text(self) -> LogLine {
    match (@cause.reason, @raw_name) {
      (:too_large, some(name)) => "{name}: {WrongSize.more_than(max_file_bytes)}"
      (:too_large, none) => "{@cause.path}: it's over {max_file_mib} MiB"
      else => "{@cause}"
    }
  }
}

data NotAReport { path: Path, reason: json.Error }

NotAReport is Shown {
  fn text(self) -> LogLine { "{@path} isn't a saved report: {@reason}" }
}

data NotResults { source: Text, reason: LogLine }

NotResults is Shown {
  fn text(self) -> LogLine { "{@source}: {@reason}" }
}

// Reads standard input if there's no path.
fn read_input(path: Path?, raw_name: Text? = none) -> List<u8> {
  claim if succeeds {
    match path {
      some(file) => any io.read(from, _) returned contents { from == file and contents == result }
      none => any io.read_stdin(_) returned contents { contents == result }
    }
  }

  if path is some(file) {
    return io.read(file, max_bytes: max_file_bytes) catch cause {
      fail Unreadable { cause, raw_name }
    }
  }

  io.read_stdin(max_bytes: max_file_bytes) catch cause {
    fail Unreadable { cause: io.Error { ..cause, path: stdin_name }, raw_name }
  }
}

fn source_name(file: cli.FileOrDash) -> Text {
  if file.path() is none { stdin_name } else { file.text() }
}

fn kernel_name(files: Files) -> Text {
  first = source_name(files[0])
  if files.size == 1 { first } else { "{first} and {(files.size - 1).with_commas()} more" }
}

fn read_results(file: cli.FileOrDash, is_raw: Bool) -> Results {
  claim if succeeds {
    any read_input(path, _) returned contents {
      path == file.path()
        and result == if is_raw { raw_file.parse(contents) } else { text_file.parse(contents) }
    }
  }

  source = source_name(file)
  if is_raw {
    contents = read_input(file.path(), raw_name: source)
    raw_file.parse(contents) catch e { fail NotResults { source, reason: "{e}" } }
  } else {
    contents = read_input(file.path())
    text_file.parse(contents) catch e { fail NotResults { source, reason: "{e}" } }
  }
}

spec fn is_in_some_file(input: Int) -> Bool {
  any read_input(_, _) returned contents { is_given_in(lines_of(contents), input) }
}

spec fn are_parts_of(run: [u16]) -> Bool {
  every read_input(_, _) returned contents { is_part_of(lines_of(contents), run, :several_files) }
}

// Holds one file in memory at a time, and stops at the first that's bad or can't be read.
fn read_shards(files: [cli.FileOrDash]) -> Results {
  // Each file is read once, in the order given.
  claim before read_input(path, _) {
    files.get(read_input.calls.size) is some(file) and path == file.path()
  }

  claim if succeeds or fails Gaps(_) { read_input.calls.size == files.size }
  claim before read_input(_, _) { not read_input failed _ and not Given.add_file failed _ }

  // No result is dropped, so two that disagree are refused, and none is guessed.
  claim if succeeds { are_parts_of(result) }

  claim if succeeds {
    every input in 0..65_536 { is_in_some_file(input) }
  }

  // Parts that cover a run give that run, however they overlap and in whatever order they come.
  claim every run: Results {
    if are_parts_of(run) and every input in 0..65_536 { is_in_some_file(input) } {
      fails Unreadable or (succeeds and result == run)
    }
  }

  claim if fails Gaps { count, lowest, spread } {
    spread is :several_files
      and count == range_list(0, 65_536).count(input => not is_in_some_file(input))
      and not is_in_some_file(lowest)
      and every input in 0..Int(lowest) { is_in_some_file(input) }
  }

  // The claims on `run` need these, since its proof doesn't follow the loop.
  claim every io.read(_, _) returned contents { contents.size <= 16 * 1024 * 1024 }
  claim every io.read_stdin(_) returned contents { contents.size <= 16 * 1024 * 1024 }
  claim (fails Unreadable) == (io.read failed _ or io.read_stdin failed _)
  claim fails
    == (io.read failed _
      or io.read_stdin failed _
      or Given.add_file failed _
      or Given.finish failed _)

  var given = Given(:several_files)
  for at, file in files {
    invariant read_input.calls.size == at and given.spread is :several_files
    invariant every input in 0..65_536 {
      (given.results[input] is not none) == is_in_some_file(input)
    }

    invariant every run: Results { given.fit(run) == are_parts_of(run) }

    source = source_name(file)
    contents = read_input(file.path())
    given.add_file(Frozen.of(source), contents) catch e {
      fail NotResults { source, reason: "{e}" }
    }
  }

  given.finish()
}

// Reads someone else's results. Unless the kernel has a name, it's named after its files.
pub fn read_sweep(function: Function, files: Files, is_raw: Bool, name: Text?) -> Sweep {
  claim if succeeds {
    result.function == function
      and if files is [file] {
        result.kernel == (name else source_name(file))
          and any read_results(from, as_raw) returned results {
            identical(from, file) and as_raw == is_raw and results == result.results
          }
      } else {
        result.kernel == (name else kernel_name(files)) and any read_shards(from) returned results {
          identical(from, files) and results == result.results
        }
      }
  }

  kernel = name else kernel_name(files)
  results = if files is [file] { read_results(file, is_raw) } else { read_shards(files) }
  Sweep { kernel, function, results }
}

// Reads a report that was saved.
pub fn load(path: Path) -> Sweep {
  claim never panics
  claim if succeeds {
    any io.read(from, _) returned contents { from == path and Sweep.decode(contents) == result }
  }

  saved = read_input(path)
  Sweep.decode(saved) catch reason { fail NotAReport { path, reason } }
}
