test "every pattern is read, however it's spelled" {
  width = each(1, 4)
  for bits in 0..65_536 {
    digits = bits.hex(width)
    for word in [digits, digits.upper_ascii(), "0x" + digits, "0X" + digits.upper_ascii()] {
      expect numbers_on(word + "\n") == [u16(bits)]
    }
  }
}

test "blanks may surround numbers, and a comment may touch them" {
  line = each("1 3c00", " \t1\t \t3c00\t ", "1 3c00#2", "1 3c00//2", "0x1 0X3C00 // 2 # 3")
  expect numbers_on(line) == [1, 0x3c00]
}

test "a line with only blanks or a comment has no numbers" {
  expect numbers_on(each("", " \t", "#", "//", " # 1 // 2", "/// 1", "#\r\n")) == []
}

test "a CR in a comment is refused, unless an LF follows it" {
  start = each("#", "//", "1 3c00 # 2")
  expect numbers_on(start + each("\r", "\r1", "\r1\n", "\r\r\n", "\r \r\n")) fails :cr_in_comment
}

expect numbers_on(['1', ' ', '#', 0xff, 0]) == [1]

test "a word that isn't one to four hex digits is refused" {
  word = each(
    "0x",
    "x1",
    "00000",
    "10000",
    "0x00001",
    "0x0x1",
    "00x1",
    "-1",
    "+1",
    "1_0",
    "1.0",
    "1,",
    "g",
    "1h",
    "/",
    "1/",
    "/ /",
    "\u{feff}1",
    "１",
  )
  expect numbers_on(each("", "1 ") + word + each("", "\n")) fails :malformed
}

test "only spaces and tabs are blanks" {
  other = each("\r", "\u{b}", "\u{c}", "\u{0}", "\u{a0}")
  expect numbers_on(each(other, "1" + other, other + "1", "1" + other + "2")) fails :malformed
}

expect numbers_on("1 2 3") fails :malformed

test "a number of fewer than four digits needs a space, a tab or a line break after it" {
  start = each("", "3c00 ") + each("", "0x", "0X")
  digits = each("7", "07", "007")
  for after in [" ", "\t", "\n", "\r\n", " #", "\t//"] {
    expect numbers_on(start + digits + after).last() == 7
  }

  for after in ["", "#", "//", "# 1\n", "// 1\r\n"] {
    expect numbers_on(start + digits + after) fails :cut_off
    expect numbers_on(start + "0007" + after).last() == 7
  }
}

test "a line with several flaws is malformed first, then cut off, and has a bad comment last" {
  expect numbers_on(each("1\r2#\r", "1\u{c}2#\r", "x 2#\r", "1 2 3#\r", "1 0x#\r")) fails :malformed
  expect numbers_on("1 2#\r") fails :cut_off
  expect numbers_on("1 2 #\r") fails :cr_in_comment
}
