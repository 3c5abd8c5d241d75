// These tests run the real main on a simulated machine.
import server/scenarios { CommandResult, run_command }

fn with_tool(scene: fn()) { scenarios.run(main, autostart: false, scene) }

fn refused(message: Str) -> CommandResult {
  CommandResult { exit_code: 2, stderr: "lens: {message}\n" }
}

test "the prescription is shown in both forms" with scenarios {
  with_tool(() => {
    expect run_command("--sphere -5.25 --cylinder +1.25 --axis 110").stdout
      == "Prescription: -4.00 -1.25 x 20 (or -5.25 +1.25 x 110)\n"
  })
}

test "a mistake in the prescription is refused" with scenarios {
  with_tool(() => {
    expect run_command("--sphere -1 --cylinder -1") == refused("--cylinder needs --axis")
    expect run_command("--sphere -1 --axis 90") == refused("--axis needs --cylinder")
    expect run_command("--sphere -40 --cylinder -0.25 --axis 90")
      == refused("no meridian may be stronger than 40 diopters")
    expect run_command("--sphere -1.3").stderr.contains("steps of 0.25")
    expect run_command("--sphere -1 --cylinder -1 --axis 181").exit_code == 2
  })
}
