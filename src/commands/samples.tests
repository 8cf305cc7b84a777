// Runs and files that the tests in this folder share.
import half { F16 }
import server/scenarios { write_file }
import ../logs { log_of, pair_lines, right_answers }
import ../sweep { Sweep }

// Saves rsqrt-single's perfect results as good.json, and the same with two faults as bad.json.
pub fn write_good_and_bad() {
  var sweep = Sweep.of(:rsqrt_single)
  write_file("good.json", sweep.encode())
  sweep.kernel = "patched"
  sweep.results[0x4400] = 0x3803
  sweep.results[0x7c00] = 0x7e00
  write_file("bad.json", sweep.encode())
}

// The right answers for exp, but for one.
pub fn exp_but_for(input: u16, returned: u16) -> Sweep {
  var results = right_answers(:exp)
  results[input] = returned
  Sweep { kernel: "mine", function: :exp, results }
}

// A line for each input of an exp that's 1 ulp off for two of them, and keeps a NaN's payload.
pub fn exp_lines() -> List<Text> {
  var results = right_answers(:exp)
  for input in [0x1f79, 0x25cf] { results[input] += 1 }
  for input, edit returned in results {
    if F16.from_bits(u16(input)).to_f32().is_nan() { returned = u16(input) | 0x200 }
  }

  pair_lines(results, width: 1)
}

// Writes that run as four shards that overlap, beside one that had nothing to do.
pub fn write_shards() {
  lines = exp_lines()
  write_file("part1.txt", "# shard 1\n" + lines[..0x4001].join("\n"))
  write_file("part2.txt", log_of(lines[0x4000..0x8001].reversed()))
  write_file("part3.txt", log_of(lines[0x7ff0..0xfffe]))
  write_file("part4.txt", "0xFFFD 0xFFFD\r\n0xFFFE 0xFFFE\r\n0xFFFF 0xFFFF\r\n")
  write_file("idle.txt", "// no inputs were left\n")
}

pub const all_parts = "part1.txt part2.txt part3.txt part4.txt"

// The report on that run, from just after the kernel's name.
pub const shards_report = """
  : exp on all 65,536 inputs

  Worst error: 1 ulp, in normal
    input      0x1f79 (0.007297516)
    returned   0x3c08 (1.0078125)
    expected   0x3c07 (1.0068359)
    reference  1.007324207626408

  normal: 35,431 inputs, worst 1 ulp
    input 0x1f79 (0.007297516), returned 0x3c08 (1.0078125), expected 0x3c07 (1.0068359)
                0 ulp  35,429  ########################################
                1 ulp       2  #

  zeros: 12,204 inputs, all correct
                0 ulp  12,204  ########################################

  subnormals: 2,937 inputs, all correct
                0 ulp   2,937  ########################################

  infinities: 2 inputs, all correct
                0 ulp       2  ########################################

  nans: 2,046 inputs, all correct
                0 ulp   2,046  ########################################

  overflow: 12,916 inputs, all correct
                0 ulp  12,916  ########################################

  """
