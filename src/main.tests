// These tests run the real main on a simulated machine.
import server/scenarios { CommandResult, read_file, run_command }

fn with_tool(scene: fn()) { scenarios.run(main, autostart: false, scene) }

test "list prints a line for each kernel" with scenarios {
  with_tool(() => {
    listed = run_command("list")
    expect listed.exit_code == 0
    expect listed.stdout.lines().size == Kernel.all.size
    expect listed.stdout.contains(
      "rsqrt-half      a square root and a division, in half precision\n"
    )
  })
}

test "check prints the worst error, and then each section" with scenarios {
  stdout = """
    rsqrt-half: rsqrt on all 65,536 inputs

    Worst error: 1 ulp, in subnormals
      input      0x0011 (0.000001013279)
      returned   0x63c2 (993)
      expected   0x63c3 (993.5)
      reference  993.4259201488198

    normal: 30,720 inputs, worst 1 ulp
      input 0x0401 (0.00006109476), returned 0x5800 (128), expected 0x57ff (127.9375)
                  0 ulp  22,560  ##############################
                  1 ulp   8,160  ###########

    zeros: 2 inputs, all correct
                  0 ulp       2  ########################################

    subnormals: 1,023 inputs, worst 1 ulp
      input 0x0011 (0.000001013279), returned 0x63c2 (993), expected 0x63c3 (993.5)
                  0 ulp     781  ###############################
                  1 ulp     242  ##########

    infinities: 2 inputs, all correct
                  0 ulp       2  ########################################

    nans: 33,789 inputs, all correct
                  0 ulp  33,789  ########################################

    overflow: 0 inputs

    """
  with_tool(() => {
    expect run_command("check rsqrt-half") == CommandResult { stdout }
  })
}

test "check shows a lost NaN, a negative zero and a perfect kernel as such" with scenarios {
  with_tool(() => {
    careless = run_command("check rsqrt-bits").stdout
    expect careless.contains("Worst error: NaN mismatch, in nans\n")
    expect careless.contains("zeros: 2 inputs, worst 38,988 ulp\n  input 0x8000 (-0), ")
    expect careless.contains("  32,768-65,535 ulp       1  #")
    expect run_command("check rsqrt-single").stdout.contains("Every result is correctly rounded.")
  })
}

test "an unknown kernel is refused" with scenarios {
  with_tool(() => {
    refused = run_command("check cosine")
    expect refused.exit_code == 2
    expect refused.stderr.starts_with("ulpcheck: KERNEL has to be one of exp-single, ")
  })
}

test "--save keeps every result, and prints the same report" with scenarios {
  with_tool(() => {
    expect run_command("check exp-half --save a.json") == run_command("check exp-half")
    expect read_file("a.json") == Sweep.of(:exp_half).encode()
  })
}

test "a report that can't be saved is an error" with scenarios {
  with_tool(() => {
    expect run_command("check exp-half --save nowhere/a.json") == CommandResult {
      exit_code: 2,
      stderr: "ulpcheck: \"nowhere/a.json\": no such file or folder\n",
    }
  })
}
