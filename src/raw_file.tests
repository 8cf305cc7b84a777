import ./logs { raw_bytes, scrambled_results }

test "a raw file has the results in order, low byte first" {
  expect parse(raw_bytes(scrambled_results())) == scrambled_results()
}

test "a raw file of any other size is refused" {
  size = each(0, 1, 65_536, 131_070, 131_071, 131_073, 131_074, 262_144)
  expect parse(List.filled(size, u8(0))) fails WrongSize.exactly(n) and n == size
}
