// Reports of how a night's time was spent, and of nights that were too short.
import server/scenarios
import ./fixtures { expect_report, for_tubes, in_tube, quartz }
import /src/helpers { Survey, blank, instrument, sample }

fn weak() -> Text { sample("weak", 50, [(2.976, 300.0)]) }

test "a tray with no samples takes no time" with scenarios {
  expect_report(480, [instrument("cu")], [], """
    sample  wavelength  peaks  hints  asked  weakest  scans  counting  request

    instrument  wavelength  scans  aborted  changes  jammed     busy  state
    cu          1.5406          0        0        0       0  0:00:00  in service

    Requests met: 0 of 0. Night used: 0:00:00 of 8:00:00.

    """)
}

test "a survey takes a change, a setup and its counting, at any speed" with scenarios {
  machine = instrument("cu", more: `, "change_seconds": 30, "setup_seconds": 10`)
  survey = Survey { from: 20, to: 32, ms: 200 }
  command = "tray --out out --seed 7 --speed 3600"
  expect_report(
    480,
    [machine],
    [blank("glass", quartz(100))],
    """
      sample  wavelength  peaks  hints  asked  weakest  scans  counting  request
      glass   1.5406          0      0     10        -      1   0:02:00  met

      sample  target  angle  limit  result
      glass   quartz  26.64    100  absent

      instrument  wavelength  scans  aborted  changes  jammed     busy  state
      cu          1.5406          1        0        1       0  0:02:40  in service

      Requests met: 1 of 1. Night used: 0:02:40 of 8:00:00.

      """,
    survey,
    command,
  )
}

test "a survey may end just at morning" with scenarios {
  machine = instrument("cu", more: `, "setup_seconds": 9`)
  survey = Survey { from: 20, to: 21, ms: 1000 }
  expect_report(
    3,
    [machine],
    [blank("glass")],
    """
      sample  wavelength  peaks  hints  asked  weakest  scans  counting  request
      glass   1.5406          0      0     10        -      1   0:00:51  not met: no peaks found

      instrument  wavelength  scans  aborted  changes  jammed     busy  state
      cu          1.5406          1        0        1       0  0:03:00  in service

      Requests met: 0 of 1. Night used: 0:03:00 of 0:03:00.

      """,
    survey,
  )
}

test "a request that waited for a survey which never fitted is told so" with scenarios {
  samples = [weak(), blank("tube1", in_tube), blank("tube2", in_tube)]
  expect_report(60, [instrument("cu"), for_tubes(1500)], samples, """
    sample  wavelength  peaks  hints  asked  weakest  scans  counting  request
    weak    1.5406          1      5     50      2.6      1   0:05:00  not met: held for other surveys
    tube1   1.5406          0      0     10        -      1   0:05:00  not met: no peaks found
    tube2   -               0      0     10        -      0   0:00:00  not met: survey unfinished

    instrument  wavelength  scans  aborted  changes  jammed     busy  state
    cu          1.5406          1        0        1       0  0:07:05  in service
    cap         1.5406          1        0        1       0  0:30:05  in service

    Requests met: 0 of 3. Night used: 0:30:05 of 1:00:00.

    """)
}

test "a request that used up the night is out of time" with scenarios {
  expect_report(8, [instrument("cu")], [weak()], """
    sample  wavelength  peaks  hints  asked  weakest  scans  counting  request
    weak    1.5406          1      2     50      3.0      5   0:05:34  not met: out of time

    instrument  wavelength  scans  aborted  changes  jammed     busy  state
    cu          1.5406          5        0        1       0  0:07:59  in service

    Requests met: 0 of 1. Night used: 0:07:59 of 0:08:00.

    """)
}
