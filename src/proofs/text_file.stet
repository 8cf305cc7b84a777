// What becomes of a file's results when it's cut off or split.
part of text_file

// A good file that's cut off at any byte is refused, or gives just what all of it gave.
pub proof fn cutting_changes_no_result(whole: [u8], size: Size, run: Results, cut_run: Results) {
  require size <= whole.size
  require parse(whole) returns results and results == run
  require parse(whole[..size]) returns results and results == cut_run

  claim cut_run == run

  (kept, lines) = (lines_of(whole[..size]), lines_of(whole))
  prove every at, line in lines { is_well_formed(line) } by {
    prove not is_bad(lines, at, :one_file)
  }

  prove every at, line in kept { is_well_formed(line) } by { prove not is_bad(kept, at, :one_file) }
  result_line.cutting_changes_no_number(whole, whole[..size])
  prove is_given_before(kept, kept.size, 0) and is_given_before(kept, kept.size, 1)

  // The last line can't have lost its result and kept its input, since it's like an earlier line.
  prove every at, line in kept {
    if has_result(line) { values_on(line) == values_on(lines[at]) }
  }

  prove every at, line in kept {
    if has_result(line) { input_on(kept, at) == input_on(lines, at) }
  }

  prove every input in 0..65_536 { cut_run[input] == run[input] } by {
    prove every at, line in kept {
      if gives(kept, at, input) { cut_run[input] == run[input] }
    } by {
      prove values_on(line) == values_on(lines[at])
    }
  }
}

proof fn a_start_is_a_part(log: [u8], start: [u8], run: [u16]) {
  spec kept = lines_of(start)

  require start.is_prefix_of(log), is_part_of(lines_of(log), run, :several_files)
  require every at in 0..kept.size { not is_bad(kept, at, :several_files) }

  claim is_part_of(kept, run, :several_files)

  result_line.cutting_changes_no_number(log, start)
}

proof fn pieces_are_parts(pieces: [List<u8>], run: [u16]) {
  spec lines = pieces.flat_map(piece => lines_of(piece))

  require is_part_of(lines, run, :several_files)

  claim every piece in pieces { is_part_of(lines_of(piece), run, :several_files) }
  claim every input in 0..65_536 {
    if is_given_in(lines, input) {
      any piece in pieces { is_given_in(lines_of(piece), input) }
    }
  }

  if pieces.last() is some(last) {
    others = pieces[..pieces.size - 1]
    pieces_are_parts(others, run)
  }
}

// However a good file of pairs is split just after its line breaks, each piece is a part of its
// results, and the pieces have every input. `read_shards` claims that such files give those
// results.
pub proof fn splitting_keeps_the_results(whole: [u8], pieces: [List<u8>], run: Results) {
  require whole == pieces.flat_map(piece => piece), result_line.is_split_after_line_breaks(pieces)
  require every line in lines_of(whole) { values_on(line).size != 1 }
  require parse(whole) returns results and results == run

  claim every piece in pieces { is_part_of(lines_of(piece), run, :several_files) }
  claim every input in 0..65_536 {
    any piece in pieces { is_given_in(lines_of(piece), input) }
  }

  result_line.splitting_keeps_the_lines(pieces)
  pieces_are_parts(pieces, run)
}
