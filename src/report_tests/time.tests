// Reports of nights that were too short for a survey or a request.
import server/scenarios
import ./fixtures { expect_report, for_tubes, in_tube }
import /src/helpers { blank, instrument, sample }

fn weak() -> Text { sample("weak", 50, [(2.976, 300.0)]) }

test "a request that waited for a survey which never fitted is told so" with scenarios {
  samples = [weak(), blank("tube1", in_tube), blank("tube2", in_tube)]
  expect_report(60, [instrument("cu"), for_tubes(1500)], samples, """
    sample  wavelength  peaks  hints  asked  weakest  scans  counting  request
    weak    1.5406          1      5     50      2.6      1   0:05:00  not met: held for other surveys
    tube1   1.5406          0      0     10        -      1   0:05:00  not met: no peaks found
    tube2   -               0      0     10        -      0   0:00:00  not met: survey unfinished

    instrument  wavelength  scans  aborted  changes  jammed     busy  state
    cu          1.5406          1        0        1       0  0:07:05  in service
    cap         1.5406          1        0        1       0  0:30:05  in service

    Requests met: 0 of 3. Night used: 0:30:05 of 1:00:00.

    """)
}

test "a request that used up the night is out of time" with scenarios {
  expect_report(8, [instrument("cu")], [weak()], """
    sample  wavelength  peaks  hints  asked  weakest  scans  counting  request
    weak    1.5406          1      2     50      3.0      5   0:05:34  not met: out of time

    instrument  wavelength  scans  aborted  changes  jammed     busy  state
    cu          1.5406          5        0        1       0  0:07:59  in service

    Requests met: 0 of 1. Night used: 0:07:59 of 0:08:00.

    """)
}
