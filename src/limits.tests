// Each section's limit, in the report's order.
fn spelled(list: Str) -> Text {
  limits = Limits.parse(list)
  Section.all
    .map(section => if limits.on(section) is :at_most(most) { "{most}" } else { "any" })
    .join(" ")
}

test "a bare item covers the sections that aren't named, wherever it comes" {
  list = each("7,zeros=any,nans=0", "zeros=any,7,nans=0", "nans=0,zeros=any,7")
  expect spelled(list) == "7 any 7 7 0 7"
}

expect spelled("subnormals=65535") == "0 0 65535 0 0 0"
expect spelled("any,overflow=0") == "any any any any any 0"
expect spelled("overflow=6,nans=5,infinities=4,subnormals=3,zeros=2,normal=01,9") == "1 2 3 4 5 6"

test "a limit that isn't a whole number in range is refused" {
  number = each(
    "65536",
    "-1",
    "-0",
    "+1",
    "1.0",
    "1e3",
    "0x1",
    " 1",
    "1 ",
    "1_0",
    "ANY",
    "normal",
    "9".repeat(30),
  )
  expect Limits.parse(each("", "zeros=") + number) fails :bad_number(_)
}

test "a list with an empty item is refused" {
  expect Limits.parse(each("", ",", "1,", ",1", "1,,zeros=2")) fails :empty_item
}

test "an unknown section is refused" {
  expect Limits.parse(
    each("=1", "nan=1", "Normal=1", "1, zeros=2", "any=1")
  ) fails :unknown_section(_)
}

expect Limits.parse("normal=") fails :bad_number(_)
expect Limits.parse("normal=1=2") fails :bad_number(_)
expect Limits.parse("nans=1,any,nans=1") fails :repeated_section(:nans)
expect Limits.parse("0,zeros=1,0") fails :two_bare_items

test "an error at the limit is allowed, and a NaN mismatch only by any" {
  expect Limit.at_most(3).allows(:ulps(3)) and not Limit.at_most(3).allows(:ulps(4))
  expect not Limit.at_most(65_535).allows(:nan_mismatch)
  expect Limit.unlimited.allows(:nan_mismatch)
}

test "each input is held to its own section's limit" {
  measurements = Sweep.of(:exp_half).measurements()
  limits = Limits.parse("normal=1,subnormals=715")
  expect Section.all.map(section => limits.count_over_in(section, measurements))
    == [2753, 0, 1, 0, 0, 0]
  expect limits.count_over(measurements) == 2754
}

test "overflow=0 catches 65,504 in place of infinity, which a bare 1 lets through" {
  var sweep = Sweep.of(:exp_half)
  sweep.results[0x63d0] = 0x7bff  // exp(1000)
  expect Limits.parse("normal=any,subnormals=any,1").count_over(sweep.measurements()) == 0
  expect Limits.parse("any,overflow=0").count_over(sweep.measurements()) == 1
}
