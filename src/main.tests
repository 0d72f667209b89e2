// These tests run the real main on a simulated machine.
import server/scenarios { CommandResult, run_command }
import ./helpers { instrument, sample, tray_json }

fn with_tool(scene: fn()) {
  good = tray_json(60, [instrument("cu")], [sample("quartz", 10, [(3.343, 500.0)])])
  scenarios.run(main, autostart: false, files: [("tray", good.bytes), ("bad", "\{}".bytes)], scene)
}

test "a tray is read" with scenarios {
  with_tool(() => {
    expect run_command("tray") == CommandResult { stdout: "1 samples, 1 instruments\n" }
  })
}

test "a tray that's missing or wrong ends with 2" with scenarios {
  with_tool(() => {
    expect run_command("x")
      == CommandResult { exit_code: 2, stderr: "peaks: \"x\": no such file or folder\n" }
    expect run_command("bad")
      == CommandResult { exit_code: 2, stderr: "peaks: \"night_minutes\": is needed\n" }
  })
}
