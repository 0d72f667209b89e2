// Runs the real main on small trays, and compares the whole report.
import server/scenarios { CommandResult, run_command }
import ./helpers { Survey, instrument, sample, tray_json }
import ./main

fn expect_report(minutes: Int, instruments: [Text], samples: [Text], report: Str) {
  tray = tray_json(minutes, instruments, samples, Survey { from: 10, to: 70 })
  scenarios.run(main.main, autostart: false, files: [("tray", tray.bytes)], () => {
    expect run_command("tray --out out") == CommandResult { stdout: report }
  })
}

const in_tube = `, "holder": "tube"`

fn weak() -> Text { sample("weak", 50, [(2.976, 300.0)]) }

// It gives no counts at all, so not even noise leaves a hint.
fn blank(name: Str, more: Str = "") -> Text {
  "\{\"name\": \"{name}\", \"clarity\": 10, \"powder\": \{\"background\": 0}{more}}"
}

fn for_tubes(change_seconds: Int) -> Text {
  instrument("cap", more: ", \"holders\": [\"tube\"], \"change_seconds\": {change_seconds}")
}

test "a request that waited for a survey which never fitted is told so" with scenarios {
  samples = [weak(), blank("tube1", in_tube), blank("tube2", in_tube)]
  expect_report(60, [instrument("cu"), for_tubes(1500)], samples, """
    sample  wavelength  peaks  hints  asked  weakest  scans  counting  request
    weak    1.5406          1      5     50      2.6      1   0:05:00  not met: held for other surveys
    tube1   1.5406          0      0     10        -      1   0:05:00  not met: no peaks found
    tube2   -               0      0     10        -      0   0:00:00  not met: survey unfinished

    instrument  wavelength  scans  aborted  changes  jammed     busy  state
    cu          1.5406          1        0        1       0  0:07:05  in service
    cap         1.5406          1        0        1       0  0:30:05  in service

    Requests met: 0 of 3. Night used: 0:30:05 of 1:00:00.

    """)
}

test "a request that used up the night is out of time" with scenarios {
  expect_report(8, [instrument("cu")], [weak()], """
    sample  wavelength  peaks  hints  asked  weakest  scans  counting  request
    weak    1.5406          1      2     50      3.0      5   0:05:34  not met: out of time

    instrument  wavelength  scans  aborted  changes  jammed     busy  state
    cu          1.5406          5        0        1       0  0:07:59  in service

    Requests met: 0 of 1. Night used: 0:07:59 of 0:08:00.

    """)
}
