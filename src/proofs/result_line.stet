// What's left of a text's lines and numbers when it's cut off or split.
part of result_line

proof fn words_of_a_start(text: [u8], size: Int) {
  require 0 <= size <= text.size
  decreases text.size

  spec kept = text[..size].word_list()
  spec words = text.word_list()

  claim kept.size <= words.size
  claim every at, word in kept {
    word.is_prefix_of(words[at])
      and (word == words[at]
        or (at == kept.size - 1 and size > 0 and not text[size - 1].is_space()))
  }

  start = text.word_start(0)
  if start < size {
    end = text.word_end(start + 1)
    if end <= size { words_of_a_start(text[end..], size - end) }
  }
}

proof fn last_word_ends_the_text(text: [u8]) {
  require text.size > 0 and not text[text.size - 1].is_space()
  decreases text.size

  claim text.word_list().last() is some(word)
    and word.size > 0
    and word[word.size - 1] == text[text.size - 1]

  start = text.word_start(0)
  end = text.word_end(start + 1)
  if end < text.size { last_word_ends_the_text(text[end..]) }
}

// A cut between the slashes of `//` leaves one, which is no part of a number.
proof fn content_of_a_start(line: [u8], size: Int) {
  require 0 <= size <= line.size
  require every word in content_of(line[..size]).word_list() { is_number(word) }

  claim content_of(line[..size]).is_prefix_of(content_of(line))

  kept = content_of(line[..size])
  end = content_of(line).size
  if kept.size > end {
    prove begins_comment(line, end)
    last_word_ends_the_text(kept)
  }
}

proof fn cutting_a_line_changes_no_number(line: [u8], kept: [u8]) {
  require kept.is_prefix_of(line), is_well_formed(line), is_well_formed(kept)

  claim values_on(kept).is_prefix_of(values_on(line))

  content_of_a_start(line, kept.size)
  words_of_a_start(content_of(line), content_of(kept).size)
  words = content_of(line).word_list()
  prove every at, word in content_of(kept).word_list() { word == words[at] } by {
    prove is_number(words[at])

    // A word that may have been cut already has four digits, and no number has more.
    prove word == words[at] or digits_of(word).size == 4
  }
}

proof fn lines_of_a_start(text: [u8], size: Int) {
  require 0 <= size <= text.size
  decreases text.size

  spec kept = lines_of(text[..size])
  spec lines = lines_of(text)

  claim kept.size <= lines.size
  claim every at, line in kept {
    line.is_prefix_of(lines[at]) and (line == lines[at] or at == kept.size - 1)
  }

  if size > 0 {
    end = min(text.find_or_end('\n') + 1, text.size)
    if end <= size { lines_of_a_start(text[end..], size - end) }
  }
}

// Cutting a text off leaves the numbers of each line that's still well formed as they were, though
// the last line may lose some.
pub proof fn cutting_changes_no_number(text: [u8], start: [u8]) {
  require start.is_prefix_of(text)

  spec kept = lines_of(start)
  spec lines = lines_of(text)

  require every line in lines { is_well_formed(line) }
  require every line in kept { is_well_formed(line) }

  claim kept.size <= lines.size
  claim every at, line in kept {
    values_on(line).is_prefix_of(values_on(lines[at]))
      and (line == lines[at] or at == kept.size - 1)
  }

  lines_of_a_start(text, start.size)
  prove every at, line in kept { values_on(line).is_prefix_of(values_on(lines[at])) } by {
    cutting_a_line_changes_no_number(lines[at], line)
  }
}

proof fn lines_of_two(first: [u8], second: [u8]) {
  require first.is_empty() or first[first.size - 1] == '\n' or second.is_empty()
  decreases first.size

  claim lines_of(first + second) == lines_of(first) + lines_of(second)

  if not first.is_empty() and not second.is_empty() {
    end = first.find_or_end('\n') + 1
    prove (first + second).find_or_end('\n') == end - 1
    lines_of_two(first[end..], second)
  }
}

// Each piece is empty, ends in a line break, or has only empty ones after it.
pub spec fn is_split_after_line_breaks(pieces: [List<u8>]) -> Bool {
  every at, piece in pieces {
    piece.is_empty()
      or piece[piece.size - 1] == '\n'
      or pieces[at + 1..].flat_map(later => later).is_empty()
  }
}

pub proof fn splitting_keeps_the_lines(pieces: [List<u8>]) {
  require is_split_after_line_breaks(pieces)
  decreases pieces.size

  claim lines_of(pieces.flat_map(piece => piece)) == pieces.flat_map(piece => lines_of(piece))

  if pieces.first() is some(first) {
    splitting_keeps_the_lines(pieces[1..])
    lines_of_two(first, pieces[1..].flat_map(piece => piece))
  }
}
