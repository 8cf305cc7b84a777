// What becomes of a file's results when it's cut off.
part of text_file

// A good file that's cut off at any byte is refused, or gives just what all of it gave.
pub proof fn cutting_changes_no_result(whole: [u8], size: Size, run: Results, cut_run: Results) {
  require size <= whole.size
  require parse(whole) returns results and results == run
  require parse(whole[..size]) returns results and results == cut_run

  claim cut_run == run

  (kept, lines) = (lines_of(whole[..size]), lines_of(whole))
  prove every at, line in lines { is_well_formed(line) } by { prove not is_bad(lines, at) }
  prove every at, line in kept { is_well_formed(line) } by { prove not is_bad(kept, at) }
  result_line.cutting_changes_no_number(whole, whole[..size])
  prove is_given_before(kept, kept.size, 0) and is_given_before(kept, kept.size, 1)

  // The last line can't have lost its result and kept its input, since it's like an earlier line.
  prove every at, line in kept {
    if has_result(line) { values_on(line) == values_on(lines[at]) }
  }

  prove every at, line in kept {
    if has_result(line) { input_on(kept, at) == input_on(lines, at) }
  }

  prove every input in 0..65_536 { cut_run[input] == run[input] } by {
    prove every at, line in kept {
      if gives(kept, at, input) { cut_run[input] == run[input] }
    } by {
      prove values_on(line) == values_on(lines[at])
    }
  }
}
