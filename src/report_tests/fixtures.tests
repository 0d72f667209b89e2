// What this folder's tests share. They run the real main on small trays, and compare its report.
import server/scenarios { CommandResult, run_command }
import /src/helpers { Survey, instrument, looking_for, tray_json }
import /src/main

pub const in_tube = `, "holder": "tube"`
pub const dim = `, "brightness": 25, "change_seconds": 60`
pub const bright = `, "brightness": 250`

pub fn for_tubes(change_seconds: Int) -> Text {
  instrument("cap", more: ", \"holders\": [\"tube\"], \"change_seconds\": {change_seconds}")
}

pub fn quartz(limit: Int) -> Text { looking_for([("quartz", 3.343, limit)]) }

pub fn expect_result(minutes: Int, instruments: [Text], samples: [Text], expected: CommandResult) {
  tray = tray_json(minutes, instruments, samples, Survey { from: 10, to: 70 })
  scenarios.run(main.main, autostart: false, files: [("tray", tray.bytes)], () => {
    expect run_command("tray --out out") == expected
  })
}

pub fn expect_report(minutes: Int, instruments: [Text], samples: [Text], report: Str) {
  expect_result(minutes, instruments, samples, CommandResult { stdout: report })
}
