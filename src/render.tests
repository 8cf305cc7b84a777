// The claims stop at how a number is spelled, so these tests read the text back.

test "every half float is printed as its bits, and a value that reads back the same" {
  for bits in 0..65_536 {
    x = F16.from_bits(u16(bits))
    text = half_text(x)
    expect text.starts_with("0x") and text[6..8] == " (" and text.ends_with(")")
    expect text[2..6].parse_digits(16) == bits

    value = text[8..text.size - 1]
    if x.to_f32().is_nan() {
      expect value == "NaN"
    } else if not x.to_f32().is_finite() {
      expect value == if bits == 0x7c00 { "Infinity" } else { "-Infinity" }
    } else {
      expect value.to_f32().map(read => read.bits()) == x.to_f32().bits()
    }
  }
}

fn bounds_of(label: Str) -> (Int, Int)? {
  range = (try label.strip_suffix(" ulp")).replace(",", "")
  (low, high) = range.cut('-')
  (try low.to_int(), try (high else low).to_int())
}

test "every error is in the range of its own bucket's label, and of no other" {
  ranges = List.filled_by(
    nan_bucket,
    bucket => bounds_of(bucket_label(bucket)) else panic("a label is a range"),
  )
  for steps in 0..=63_488 {
    expect ranges.count(((low, high)) => low <= steps <= high) == 1
    (low, high) = ranges[report.bucket_of(:ulps(steps))]
    expect low <= steps <= high
  }
}
