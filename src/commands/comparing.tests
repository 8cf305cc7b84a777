// What `compare` counts as a regression, and what it prints.
import server/scenarios { CommandResult, run_command, write_file }
import ../main { refusal, with_tool }
import ../sweep { Sweep }
import ./samples { exp_but_for, write_good_and_bad }

test "compare lists the inputs that got worse, worst first, and exits with 1" with scenarios {
  stdout = """
    rsqrt: from rsqrt-single to patched

    section     worst before     worst now  better  worse
    normal             0 ulp         3 ulp       0      1
    zeros              0 ulp         0 ulp       0      0
    subnormals         0 ulp         0 ulp       0      0
    infinities         0 ulp  NaN mismatch       0      1
    nans               0 ulp         0 ulp       0      0
    overflow               -             -       0      0

    Regression: 2 inputs got worse.
      0 ulp -> NaN mismatch: input 0x7c00 (Infinity), returned 0x7e00 (NaN), expected 0x0000 (0)
      0 ulp -> 3 ulp: input 0x4400 (4), returned 0x3803 (0.50146484), expected 0x3800 (0.5)

    """
  with_tool(() => {
    write_good_and_bad()
    expect run_command("compare good.json bad.json") == CommandResult { exit_code: 1, stdout }
  })
}

test "compare lists the ten largest errors, even if their inputs come last" with scenarios {
  (broken, ending) = each(
    (10, ""),
    (11, "  and 1 more, with no larger errors\n"),
    (25, "  and 15 more, with no larger errors\n"),
  )
  with_tool(() => {
    var sweep = Sweep.of(:rsqrt_single)
    write_file("good.json", sweep.encode())
    for steps in 1..=broken { sweep.results[0x4000 + steps] += u16(steps) }
    write_file("bad.json", sweep.encode())

    stdout = run_command("compare good.json bad.json").stdout
    listed = stdout.lines().filter(line => line.contains(" -> ")).map(line => "{line.cut(':').0}")
    expect listed == List.filled_by(10, rank => "  0 ulp -> {broken - rank} ulp")
    expect stdout.ends_with(")\n{ending}")
  })
}

test "compare lists ten of the inputs that got worse, though thousands got better" with scenarios {
  stdout = """
    rsqrt: from rsqrt-half to patched

    section     worst before     worst now  better  worse
    normal             1 ulp        11 ulp   8,156     10
    zeros              0 ulp         1 ulp       0      1
    subnormals         1 ulp         0 ulp     242      0
    infinities         0 ulp  NaN mismatch       0      1
    nans               0 ulp         0 ulp       0      0
    overflow               -             -       0      0

    Regression: 12 inputs got worse.
      0 ulp -> NaN mismatch: input 0x7c00 (Infinity), returned 0x7e00 (NaN), expected 0x0000 (0)
      0 ulp -> 11 ulp: input 0x400a (2.0195313), returned 0x39ac (0.7089844), expected 0x39a1 (0.7036133)
      1 ulp -> 10 ulp: input 0x4009 (2.0175781), returned 0x39ac (0.7089844), expected 0x39a2 (0.70410156)
      1 ulp -> 9 ulp: input 0x4008 (2.015625), returned 0x39ac (0.7089844), expected 0x39a3 (0.70458984)
      0 ulp -> 8 ulp: input 0x4007 (2.0136719), returned 0x39ab (0.7084961), expected 0x39a3 (0.70458984)
      0 ulp -> 7 ulp: input 0x4006 (2.0117188), returned 0x39ab (0.7084961), expected 0x39a4 (0.7050781)
      1 ulp -> 6 ulp: input 0x4005 (2.0097656), returned 0x39ab (0.7084961), expected 0x39a5 (0.7055664)
      0 ulp -> 5 ulp: input 0x4004 (2.0078125), returned 0x39aa (0.7080078), expected 0x39a5 (0.7055664)
      0 ulp -> 4 ulp: input 0x4003 (2.0058594), returned 0x39aa (0.7080078), expected 0x39a6 (0.7060547)
      1 ulp -> 3 ulp: input 0x4002 (2.0039063), returned 0x39aa (0.7080078), expected 0x39a7 (0.70654297)
      and 2 more, with no larger errors

    """
  var patched = Sweep { ..Sweep.of(:rsqrt_single), kernel: "patched" }
  patched.results[0x0000] = 0x7bff
  patched.results[0x7c00] = 0x7e00
  for step in 1..=10 { patched.results[0x4000 + step] += u16(step + 1) }
  with_tool(() => {
    write_file("after.json", patched.encode())
    expect run_command("check rsqrt-half --save before.json") == run_command("check rsqrt-half")
    expect run_command("compare before.json after.json") == CommandResult { exit_code: 1, stdout }
  })
}

test "compare exits with 0 if inputs only got better" with scenarios {
  with_tool(() => {
    write_good_and_bad()
    mended = run_command("compare bad.json good.json")
    expect mended.exit_code == 0
    expect mended.stdout.contains("normal             3 ulp      0 ulp       1      0\n")
    expect mended.stdout.ends_with("\nNo regression: no input got worse.\n")
  })
}

test "compare goes only by an error's size" with scenarios {
  (input, earlier, later) = each((0xcd00, 0x0001, 0x8001), (0x498b, 0x7bee, 0x7c00))
  with_tool(() => {
    write_file("a.json", exp_but_for(u16(input), u16(earlier)).encode())
    write_file("b.json", exp_but_for(u16(input), u16(later)).encode())
    expect run_command("compare a.json b.json").exit_code == 0
  })
}

test "compare exits with 2 if it can't compare" with scenarios {
  with_tool(() => {
    write_good_and_bad()
    write_file("exp.json", Sweep.of(:exp_half).encode())
    write_file("short.json", `{"kernel":"k","function":"rsqrt","results":[1]}`)
    expect run_command("compare good.json exp.json")
      == refusal("can't compare a report on rsqrt with one on exp")
    expect run_command("compare good.json short.json")
      == refusal(`"short.json" isn't a saved report: "results": must have 65,536 entries`)
    expect run_command("compare gone.json good.json")
      == refusal(`"gone.json": no such file or folder`)
  })
}
