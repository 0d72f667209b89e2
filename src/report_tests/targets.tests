// Reports of samples that have targets.
import server/scenarios
import ./fixtures { expect_report, for_tubes, in_tube, quartz }
import /src/helpers { blank, instrument, looking_for, sample }

fn talc(wanted: [(Text, F64, Int)]) -> Text {
  sample("talc", 20, [(3.116, 10_000.0)], looking_for(wanted), background: 0.0)
}

test "targets are ruled in and out, even in a sample with no peak" with scenarios {
  samples = [
    talc([("tremolite", 2.705, 100), ("talc", 3.116, 500)]),
    blank("glass", looking_for([("quartz", 3.343, 100)])),
    blank("empty"),
  ]
  expect_report(480, [instrument("cu")], samples, """
    sample  wavelength  peaks  hints  asked  weakest  scans  counting  request
    talc    1.5406          1      0     20     61.9      1   0:05:00  met
    glass   1.5406          0      0     10        -      1   0:05:00  met
    empty   1.5406          0      0     10        -      1   0:05:00  not met: no peaks found

    sample  target     angle  limit  result
    talc    tremolite  33.09    100  absent
    talc    talc       28.62    500  present
    glass   quartz     26.64    100  absent

    instrument  wavelength  scans  aborted  changes  jammed     busy  state
    cu          1.5406          3        0        3       0  0:21:15  in service

    Requests met: 2 of 3. Night used: 0:21:15 of 8:00:00.

    """)
}

test "a peak hides the targets beside it, and they get no time" with scenarios {
  wanted: List<(Text, F64, Int)> = [
    ("near", 3.113, 1),
    ("beside", 3.106, 1),
    ("below", 3.143, 1_000_000),
    ("apart", 3.05, 1000),
  ]
  expect_report(480, [instrument("cu")], [talc(wanted)], """
    sample  wavelength  peaks  hints  asked  weakest  scans  counting  request
    talc    1.5406          1      0     20     61.9      1   0:05:00  not met: target hidden

    sample  target  angle    limit  result
    talc    near    28.65        1  present
    talc    beside  28.72        1  hidden
    talc    below   28.37  1000000  hidden
    talc    apart   29.26     1000  absent

    instrument  wavelength  scans  aborted  changes  jammed     busy  state
    cu          1.5406          1        0        1       0  0:07:05  in service

    Requests met: 0 of 1. Night used: 0:07:05 of 8:00:00.

    """)
}

test "an undecided target outweighs a hidden one" with scenarios {
  machine = instrument("cu", more: `, "change_seconds": 174`)
  expect_report(8, [machine], [talc([("beside", 3.106, 100), ("trace", 2.705, 1)])], """
    sample  wavelength  peaks  hints  asked  weakest  scans  counting  request
    talc    1.5406          1      0     20     61.9      1   0:05:00  not met: out of time

    sample  target  angle  limit  result
    talc    beside  28.72    100  hidden
    talc    trace   33.09      1  undecided

    instrument  wavelength  scans  aborted  changes  jammed     busy  state
    cu          1.5406          1        0        1       0  0:07:59  in service

    Requests met: 0 of 1. Night used: 0:07:59 of 0:08:00.

    """)
}

test "a target waits for the last survey, and is undecided without its own" with scenarios {
  quartz = looking_for([("quartz", 3.343, 100)])
  samples = [
    blank("glass", looking_for([("quartz", 3.343, 1)])),
    blank("tube", in_tube + quartz),
    blank("odd", `, "holder": "wafer"` + quartz),
  ]
  expect_report(60, [instrument("cu"), for_tubes(3500)], samples, """
    sample  wavelength  peaks  hints  asked  weakest  scans  counting  request
    glass   1.5406          0      0     10        -      1   0:05:00  not met: held for other surveys
    tube    -               0      0     10        -      0   0:00:00  not met: survey unfinished
    odd     -               0      0     10        -      0   0:00:00  not met: can't be loaded

    sample  target  angle  limit  result
    glass   quartz  26.64      1  undecided
    tube    quartz      -    100  undecided
    odd     quartz      -    100  undecided

    instrument  wavelength  scans  aborted  changes  jammed     busy  state
    cu          1.5406          1        0        1       0  0:07:05  in service
    cap         1.5406          0        0        0       0  0:00:00  in service

    Requests met: 0 of 3. Night used: 0:07:05 of 1:00:00.

    """)
}

test "a sample goes to an instrument that has all of its targets in range" with scenarios {
  instruments = [
    instrument("mo", "0.7107", `, "change_seconds": 30`),
    instrument("cu", more: `, "change_seconds": 60`),
    instrument("cobalt", "1.789"),
  ]
  glass = blank("glass", looking_for([("quartz", 3.343, 100), ("amphibole", 8.6, 100)]))
  expect_report(480, instruments, [glass], """
    sample  wavelength  peaks  hints  asked  weakest  scans  counting  request
    glass   1.789           0      0     10        -      1   0:05:00  met

    sample  target     angle  limit  result
    glass   quartz     31.04    100  absent
    glass   amphibole  11.94    100  absent

    instrument  wavelength  scans  aborted  changes  jammed     busy  state
    mo          0.7107          0        0        0       0  0:00:00  in service
    cu          1.5406          0        0        0       0  0:00:00  in service
    cobalt      1.789           1        0        1       0  0:07:05  in service

    Requests met: 1 of 1. Night used: 0:07:05 of 8:00:00.

    """)
}

test "a sample only goes to exactly the wavelength that it asks for" with scenarios {
  instruments = [instrument("cu"), instrument("co", "1.789", `, "change_seconds": 180`)]
  samples = [
    blank("rust", `, "wavelength": 1.789` + quartz(100)),
    blank("fussy", `, "wavelength": 1.540598`),
  ]
  expect_report(480, instruments, samples, """
    sample  wavelength  peaks  hints  asked  weakest  scans  counting  request
    rust    1.789           0      0     10        -      1   0:05:00  met
    fussy   -               0      0     10        -      0   0:00:00  not met: can't be loaded

    sample  target  angle  limit  result
    rust    quartz  31.04    100  absent

    instrument  wavelength  scans  aborted  changes  jammed     busy  state
    cu          1.5406          0        0        0       0  0:00:00  in service
    co          1.789           1        0        1       0  0:08:05  in service

    Requests met: 1 of 2. Night used: 0:08:05 of 8:00:00.

    """)
}
