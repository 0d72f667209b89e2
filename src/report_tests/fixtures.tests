// What this folder's tests share. They run the real main on small trays, and compare its report.
import server/scenarios { CommandResult, run_command }
import /src/helpers { Survey, instrument, looking_for, tray_json }
import /src/main

pub const in_tube = `, "holder": "tube"`
pub const dim = `, "brightness": 25, "change_seconds": 60`
pub const bright = `, "brightness": 250`

pub fn for_tubes(change_seconds: Int) -> Text {
  instrument("cap", more: ", \"holders\": [\"tube\"], \"change_seconds\": {change_seconds}")
}

pub fn quartz(limit: Int) -> Text { looking_for([("quartz", 3.343, limit)]) }

pub const whole_range = Survey { from: 10, to: 70 }

// Sets up a simulated machine on which the tray is in a file named "tray".
pub fn with_tray(tray: Str, scene: fn()) {
  scenarios.run(main.main, autostart: false, files: [("tray", tray.bytes)], scene)
}

pub fn expect_report(
  minutes: Int,
  instruments: [Text],
  samples: [Text],
  report: Str,
  survey: Survey = whole_range,
  command: Str = "tray --out out",
) {
  with_tray(tray_json(minutes, instruments, samples, survey), () => {
    expect run_command(command) == CommandResult { stdout: report }
  })
}
