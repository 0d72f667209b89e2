// Runs the real main on small trays, and compares the whole report.
import server/scenarios { CommandResult, run_command }
import ./helpers { Survey, instrument, sample, tray_json }
import ./main

fn expect_report(minutes: Int, instruments: [Text], samples: [Text], report: Str) {
  tray = tray_json(minutes, instruments, samples, Survey { from: 10, to: 70 })
  scenarios.run(main.main, autostart: false, files: [("tray", tray.bytes)], () => {
    expect run_command("tray --out out") == CommandResult { stdout: report }
  })
}

const in_tube = `, "holder": "tube"`
const dim = `, "brightness": 25, "change_seconds": 60`
const bright = `, "brightness": 250`

fn weak() -> Text { sample("weak", 50, [(2.976, 300.0)]) }

// It gives no counts at all, so not even noise leaves a hint.
fn blank(name: Str, more: Str = "") -> Text {
  "\{\"name\": \"{name}\", \"clarity\": 10, \"powder\": \{\"background\": 0}{more}}"
}

fn for_tubes(change_seconds: Int) -> Text {
  instrument("cap", more: ", \"holders\": [\"tube\"], \"change_seconds\": {change_seconds}")
}

test "a request that waited for a survey which never fitted is told so" with scenarios {
  samples = [weak(), blank("tube1", in_tube), blank("tube2", in_tube)]
  expect_report(60, [instrument("cu"), for_tubes(1500)], samples, """
    sample  wavelength  peaks  hints  asked  weakest  scans  counting  request
    weak    1.5406          1      5     50      2.6      1   0:05:00  not met: held for other surveys
    tube1   1.5406          0      0     10        -      1   0:05:00  not met: no peaks found
    tube2   -               0      0     10        -      0   0:00:00  not met: survey unfinished

    instrument  wavelength  scans  aborted  changes  jammed     busy  state
    cu          1.5406          1        0        1       0  0:07:05  in service
    cap         1.5406          1        0        1       0  0:30:05  in service

    Requests met: 0 of 3. Night used: 0:30:05 of 1:00:00.

    """)
}

test "a request that used up the night is out of time" with scenarios {
  expect_report(8, [instrument("cu")], [weak()], """
    sample  wavelength  peaks  hints  asked  weakest  scans  counting  request
    weak    1.5406          1      2     50      3.0      5   0:05:34  not met: out of time

    instrument  wavelength  scans  aborted  changes  jammed     busy  state
    cu          1.5406          5        0        1       0  0:07:59  in service

    Requests met: 0 of 1. Night used: 0:07:59 of 0:08:00.

    """)
}

test "a blank sample gets a second look on the brightest instrument" with scenarios {
  mid = instrument("mid", more: `, "change_seconds": 90`)
  instruments = [instrument("old", more: dim), mid, instrument("new", more: bright)]
  expect_report(14, instruments, [blank("blank")], """
    sample  wavelength  peaks  hints  asked  weakest  scans  counting  request
    blank   1.5406          0      0     10        -      2   0:10:00  not met: no peaks found

    instrument  wavelength  scans  aborted  changes  jammed     busy  state
    old         1.5406          1        0        1       0  0:06:05  in service
    mid         1.5406          0        0        0       0  0:00:00  in service
    new         1.5406          1        0        1       0  0:07:05  in service

    Requests met: 0 of 1. Night used: 0:13:10 of 0:14:00.

    """)
}

test "a second look that can't finish by morning isn't begun" with scenarios {
  instruments = [instrument("old", more: dim), instrument("new", more: bright)]
  expect_report(13, instruments, [blank("blank")], """
    sample  wavelength  peaks  hints  asked  weakest  scans  counting  request
    blank   1.5406          0      0     10        -      1   0:05:00  not met: no peaks found

    instrument  wavelength  scans  aborted  changes  jammed     busy  state
    old         1.5406          1        0        1       0  0:06:05  in service
    new         1.5406          0        0        0       0  0:00:00  in service

    Requests met: 0 of 1. Night used: 0:06:05 of 0:13:00.

    """)
}

test "a second look needs a brighter instrument that has the wavelength and takes the holder"
    with scenarios {
  instruments = [
    instrument("old", more: dim),
    instrument("twin", more: `, "brightness": 25`),
    instrument("cobalt", "1.789", bright),
    instrument("cap", more: bright + `, "holders": ["tube"]`),
  ]
  expect_report(480, instruments, [blank("blank")], """
    sample  wavelength  peaks  hints  asked  weakest  scans  counting  request
    blank   1.5406          0      0     10        -      1   0:05:00  not met: no peaks found

    instrument  wavelength  scans  aborted  changes  jammed     busy  state
    old         1.5406          1        0        1       0  0:06:05  in service
    twin        1.5406          0        0        0       0  0:00:00  in service
    cobalt      1.789           0        0        0       0  0:00:00  in service
    cap         1.5406          0        0        0       0  0:00:00  in service

    Requests met: 0 of 1. Night used: 0:06:05 of 8:00:00.

    """)
}

test "a second look waits for the last survey" with scenarios {
  instruments = [instrument("old", more: dim), instrument("new", more: bright), for_tubes(1200)]
  samples = [blank("blank"), blank("tube1", in_tube)]
  expect_report(480, instruments, samples, """
    sample  wavelength  peaks  hints  asked  weakest  scans  counting  request
    blank   1.5406          0      0     10        -      2   0:10:00  not met: no peaks found
    tube1   1.5406          0      0     10        -      1   0:05:00  not met: no peaks found

    instrument  wavelength  scans  aborted  changes  jammed     busy  state
    old         1.5406          1        0        1       0  0:06:05  in service
    new         1.5406          1        0        1       0  0:07:05  in service
    cap         1.5406          1        0        1       0  0:25:05  in service

    Requests met: 0 of 2. Night used: 0:32:10 of 8:00:00.

    """)
}

test "there's no second look if a survey never fits" with scenarios {
  instruments = [instrument("old", more: dim), instrument("new", more: bright), for_tubes(1200)]
  samples = [blank("blank"), blank("tube1", in_tube)]
  expect_report(20, instruments, samples, """
    sample  wavelength  peaks  hints  asked  weakest  scans  counting  request
    blank   1.5406          0      0     10        -      1   0:05:00  not met: no peaks found
    tube1   -               0      0     10        -      0   0:00:00  not met: survey unfinished

    instrument  wavelength  scans  aborted  changes  jammed     busy  state
    old         1.5406          1        0        1       0  0:06:05  in service
    new         1.5406          0        0        0       0  0:00:00  in service
    cap         1.5406          0        0        0       0  0:00:00  in service

    Requests met: 0 of 2. Night used: 0:06:05 of 0:20:00.

    """)
}
