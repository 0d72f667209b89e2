// Reports of trays that have urgent samples.
import server/scenarios
import ./fixtures { expect_report, in_tube, quartz }
import /src/helpers { blank, instrument, looking_for, urgent }

fn two_traces() -> Text { looking_for([("quartz", 3.343, 1), ("tremolite", 2.705, 1)]) }

test "an urgent sample is surveyed first" with scenarios {
  samples = [
    blank("glass", quartz(100)),
    blank("chalk", `, "urgent": false` + quartz(100)),
    blank("talc", urgent + quartz(100)),
  ]
  expect_report(15, [instrument("cu")], samples, """
    sample  wavelength  peaks  hints  asked  weakest  scans  counting  request
    glass   1.5406          0      0     10        -      1   0:05:00  met
    chalk   -               0      0     10        -      0   0:00:00  not met: survey unfinished
    talc    1.5406          0      0     10        -      1   0:05:00  met

    sample  target  angle  limit  result
    glass   quartz  26.64    100  absent
    chalk   quartz      -    100  undecided
    talc    quartz  26.64    100  absent

    instrument  wavelength  scans  aborted  changes  jammed     busy  state
    cu          1.5406          2        0        2       0  0:14:10  in service

    Requests met: 2 of 3. Night used: 0:14:10 of 0:15:00.
    Urgent requests met: 1 of 1.

    """)
}

test "an urgent sample has first pick of the instruments" with scenarios {
  instruments = [instrument("co", "1.789", `, "change_seconds": 150`), instrument("cu")]
  samples = [blank("glass", quartz(100)), blank("talc", urgent + quartz(100))]
  expect_report(480, instruments, samples, """
    sample  wavelength  peaks  hints  asked  weakest  scans  counting  request
    glass   1.789           0      0     10        -      1   0:05:00  met
    talc    1.5406          0      0     10        -      1   0:05:00  met

    sample  target  angle  limit  result
    glass   quartz  31.04    100  absent
    talc    quartz  26.64    100  absent

    instrument  wavelength  scans  aborted  changes  jammed     busy  state
    co          1.789           1        0        1       0  0:07:35  in service
    cu          1.5406          1        0        1       0  0:07:05  in service

    Requests met: 2 of 2. Night used: 0:07:35 of 8:00:00.
    Urgent requests met: 1 of 1.

    """)
}

test "an urgent sample has its second look first" with scenarios {
  instruments = [
    instrument("dim-flat", more: `, "brightness": 50`),
    instrument("dim-tube", more: `, "brightness": 50, "holders": ["tube"], "change_seconds": 130`),
    instrument("bright", more: `, "holders": ["flat", "tube"], "change_seconds": 200`),
  ]
  expect_report(16, instruments, [blank("glass"), blank("dust", urgent + in_tube)], """
    sample  wavelength  peaks  hints  asked  weakest  scans  counting  request
    glass   1.5406          0      0     10        -      1   0:05:00  not met: no peaks found
    dust    1.5406          0      0     10        -      2   0:10:00  not met: no peaks found

    instrument  wavelength  scans  aborted  changes  jammed     busy  state
    dim-flat    1.5406          1        0        1       0  0:07:05  in service
    dim-tube    1.5406          1        0        1       0  0:07:15  in service
    bright      1.5406          1        0        1       0  0:08:25  in service

    Requests met: 0 of 2. Night used: 0:15:40 of 0:16:00.
    Urgent requests met: 0 of 1.

    """)
}

test "of two urgent requests, the one that can be finished sooner goes first" with scenarios {
  samples = [blank("glass", urgent + two_traces()), blank("talc", urgent + quartz(10))]
  expect_report(20, [instrument("cu")], samples, """
    sample  wavelength  peaks  hints  asked  weakest  scans  counting  request
    glass   1.5406          0      0     10        -      3   0:08:23  not met: out of time
    talc    1.5406          0      0     10        -      2   0:05:11  met

    sample  target     angle  limit  result
    glass   quartz     26.64      1  absent
    glass   tremolite  33.09      1  undecided
    talc    quartz     26.64     10  absent

    instrument  wavelength  scans  aborted  changes  jammed     busy  state
    cu          1.5406          5        0        3       0  0:19:59  in service

    Requests met: 1 of 2. Night used: 0:19:59 of 0:20:00.
    Urgent requests met: 1 of 2.

    """)
}

test "an instrument that can do nothing for an urgent sample works on the others" with scenarios {
  slow = `, "brightness": 20, "holders": ["flat", "tube"], "change_seconds": 1000`
  samples = [
    blank("glass", two_traces()),
    blank("chalk", quartz(10)),
    blank("soil", quartz(10)),
    blank("talc", urgent + in_tube + two_traces()),
  ]
  expect_report(60, [instrument("quick"), instrument("slow", more: slow)], samples, """
    sample  wavelength  peaks  hints  asked  weakest  scans  counting  request
    glass   1.5406          0      0     10        -      3   0:09:52  met
    chalk   1.5406          0      0     10        -      2   0:05:11  met
    soil    1.5406          0      0     10        -      2   0:05:11  met
    talc    1.5406          0      0     10        -      3   0:25:00  met

    sample  target     angle  limit  result
    glass   quartz     26.64      1  absent
    glass   tremolite  33.09      1  absent
    chalk   quartz     26.64     10  absent
    soil    quartz     26.64     10  absent
    talc    quartz     26.64      1  absent
    talc    tremolite  33.09      1  absent

    instrument  wavelength  scans  aborted  changes  jammed     busy  state
    quick       1.5406          7        0        5       0  0:30:49  in service
    slow        1.5406          3        0        1       0  0:41:55  in service

    Requests met: 4 of 4. Night used: 0:41:55 of 1:00:00.
    Urgent requests met: 1 of 1.

    """)
}

test "an urgent sample that can't be loaded still counts as one" with scenarios {
  samples = [blank("glass", quartz(10)), blank("talc", urgent + in_tube + quartz(100))]
  expect_report(480, [instrument("cu")], samples, """
    sample  wavelength  peaks  hints  asked  weakest  scans  counting  request
    glass   1.5406          0      0     10        -      2   0:05:11  met
    talc    -               0      0     10        -      0   0:00:00  not met: can't be loaded

    sample  target  angle  limit  result
    glass   quartz  26.64     10  absent
    talc    quartz      -    100  undecided

    instrument  wavelength  scans  aborted  changes  jammed     busy  state
    cu          1.5406          2        0        1       0  0:07:21  in service

    Requests met: 1 of 2. Night used: 0:07:21 of 8:00:00.
    Urgent requests met: 0 of 1.

    """)
}

test "a sample whose urgent is false is an ordinary one" with scenarios {
  samples = [blank("glass", quartz(100)), blank("talc", `, "urgent": false` + quartz(100))]
  expect_report(8, [instrument("cu")], samples, """
    sample  wavelength  peaks  hints  asked  weakest  scans  counting  request
    glass   1.5406          0      0     10        -      1   0:05:00  met
    talc    -               0      0     10        -      0   0:00:00  not met: survey unfinished

    sample  target  angle  limit  result
    glass   quartz  26.64    100  absent
    talc    quartz      -    100  undecided

    instrument  wavelength  scans  aborted  changes  jammed     busy  state
    cu          1.5406          1        0        1       0  0:07:05  in service

    Requests met: 1 of 2. Night used: 0:07:05 of 0:08:00.

    """)
}
