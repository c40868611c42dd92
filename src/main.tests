// These tests run the real main on a simulated machine.
import server/scenarios { CommandResult, run_command }

fn with_tool(scene: fn()) { scenarios.run(main, autostart: false, scene) }

test "the formula is shown as it was understood" with scenarios {
  with_tool(() => {
    expect run_command("'1/2 s + 1/s'").stdout.starts_with("Z(s) = (s^2 + 2) / (2s)\n")
  })
}

test "a mistake in the formula is pointed at" with scenarios {
  with_tool(() => {
    expect run_command("'s + x'") == CommandResult {
      exit_code: 2,
      stderr: "ladder: expected a number, s or (\n  s + x\n      ^\n",
    }

    expect run_command("").exit_code == 2
    expect run_command("--help").stdout.contains("usage")
  })
}

test "a formula that can't be built is explained, with exit code 1" with scenarios {
  with_tool(() => {
    refused = run_command("-2s")
    expect refused.exit_code == 1 and refused.stderr == ""
    expect refused.stdout.contains("quotient   -2s, so series coil L1 = -2 H")
  })
}
