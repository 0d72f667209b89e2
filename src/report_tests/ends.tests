// Reports of lines that are too near an end of the range.
import server/scenarios
import ./fixtures { expect_report, quartz }
import /src/helpers { instrument, sample }

fn at_edge(spacing: F64, more: Str = "") -> Text {
  sample("edge", 30, [(spacing, 3000.0)], more, background: 0.0)
}

test "a line at 10.10° gives no peak" with scenarios {
  expect_report(480, [instrument("cu")], [at_edge(8.75092)], """
    sample  wavelength  peaks  hints  asked  weakest  scans  counting  request
    edge    1.5406          0      0     30        -      1   0:05:00  not met: no peaks found

    instrument  wavelength  scans  aborted  changes  jammed     busy  state
    cu          1.5406          1        0        1       0  0:07:05  in service

    Requests met: 0 of 1. Night used: 0:07:05 of 8:00:00.

    """)
}

test "a line at 69.90° gives no peak, and doesn't hold up a request" with scenarios {
  expect_report(480, [instrument("cu")], [at_edge(1.34465, quartz(100))], """
    sample  wavelength  peaks  hints  asked  weakest  scans  counting  request
    edge    1.5406          0      0     30        -      1   0:05:00  met

    sample  target  angle  limit  result
    edge    quartz  26.64    100  absent

    instrument  wavelength  scans  aborted  changes  jammed     busy  state
    cu          1.5406          1        0        1       0  0:07:05  in service

    Requests met: 1 of 1. Night used: 0:07:05 of 8:00:00.

    """)
}
