// These tests run the real main on a simulated machine.
import server/scenarios { CommandResult, run_command }

fn with_tool(scene: fn()) { scenarios.run(main, autostart: false, scene) }

test "list prints a line for each kernel" with scenarios {
  with_tool(() => {
    listed = run_command("list")
    expect listed.exit_code == 0
    expect listed.stdout.lines().size == Kernel.all.size
    expect listed.stdout.contains(
      "rsqrt_half      a square root and a division, in half precision\n"
    )
  })
}
