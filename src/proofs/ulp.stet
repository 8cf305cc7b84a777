// Why subtracting two positions counts the half floats between them.
part of ulp

proof fn positions_follow_values(a: F16, b: F16) {
  claim (position(a) < position(b)) == (scaled_value(a) < scaled_value(b)) by bits
}

// How many whole numbers are in both of two ranges, which include their ends.
spec fn overlap(from: Int, to: Int, other_from: Int, other_to: Int) -> Int {
  max(min(to, other_to) - max(from, other_from) + 1, 0)
}

// The patterns run up from 0 to infinity, and then, from 0x8001, down to minus infinity.
proof fn steps_among_first(count: Int, low: F16, high: F16) {
  require 0 <= count <= 65_536, not is_nan(low), not is_nan(high)
  claim range_list(0, count).count(bits => is_step(bits, low, high))
    == overlap(position(low) + 1, position(high), 0, min(count - 1, 0x7c00))
      + overlap(position(low) + 1, position(high), max(0x8001 - count, -0x7c00), -1)

  if count > 0 {
    steps_among_first(count - 1, low, high)
    last = F16.from_bits(u16(count - 1))
    positions_follow_values(low, last)
    positions_follow_values(high, last)
  }
}
