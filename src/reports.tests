// Runs the real main on small trays, and compares the whole report.
import server/scenarios { CommandResult, run_command }
import ./helpers { Survey, blank, instrument, looking_for, sample, tray_json, urgent }
import ./main

fn expect_result(minutes: Int, instruments: [Text], samples: [Text], expected: CommandResult) {
  tray = tray_json(minutes, instruments, samples, Survey { from: 10, to: 70 })
  scenarios.run(main.main, autostart: false, files: [("tray", tray.bytes)], () => {
    expect run_command("tray --out out") == expected
  })
}

fn expect_report(minutes: Int, instruments: [Text], samples: [Text], report: Str) {
  expect_result(minutes, instruments, samples, CommandResult { stdout: report })
}

const in_tube = `, "holder": "tube"`
const dim = `, "brightness": 25, "change_seconds": 60`
const bright = `, "brightness": 250`

fn weak() -> Text { sample("weak", 50, [(2.976, 300.0)]) }

fn for_tubes(change_seconds: Int) -> Text {
  instrument("cap", more: ", \"holders\": [\"tube\"], \"change_seconds\": {change_seconds}")
}

test "a request that waited for a survey which never fitted is told so" with scenarios {
  samples = [weak(), blank("tube1", in_tube), blank("tube2", in_tube)]
  expect_report(60, [instrument("cu"), for_tubes(1500)], samples, """
    sample  wavelength  peaks  hints  asked  weakest  scans  counting  request
    weak    1.5406          1      5     50      2.6      1   0:05:00  not met: held for other surveys
    tube1   1.5406          0      0     10        -      1   0:05:00  not met: no peaks found
    tube2   -               0      0     10        -      0   0:00:00  not met: survey unfinished

    instrument  wavelength  scans  aborted  changes  jammed     busy  state
    cu          1.5406          1        0        1       0  0:07:05  in service
    cap         1.5406          1        0        1       0  0:30:05  in service

    Requests met: 0 of 3. Night used: 0:30:05 of 1:00:00.

    """)
}

test "a request that used up the night is out of time" with scenarios {
  expect_report(8, [instrument("cu")], [weak()], """
    sample  wavelength  peaks  hints  asked  weakest  scans  counting  request
    weak    1.5406          1      2     50      3.0      5   0:05:34  not met: out of time

    instrument  wavelength  scans  aborted  changes  jammed     busy  state
    cu          1.5406          5        0        1       0  0:07:59  in service

    Requests met: 0 of 1. Night used: 0:07:59 of 0:08:00.

    """)
}

test "a blank sample gets a second look on the brightest instrument" with scenarios {
  mid = instrument("mid", more: `, "change_seconds": 90`)
  instruments = [instrument("old", more: dim), mid, instrument("new", more: bright)]
  expect_report(14, instruments, [blank("blank")], """
    sample  wavelength  peaks  hints  asked  weakest  scans  counting  request
    blank   1.5406          0      0     10        -      2   0:10:00  not met: no peaks found

    instrument  wavelength  scans  aborted  changes  jammed     busy  state
    old         1.5406          1        0        1       0  0:06:05  in service
    mid         1.5406          0        0        0       0  0:00:00  in service
    new         1.5406          1        0        1       0  0:07:05  in service

    Requests met: 0 of 1. Night used: 0:13:10 of 0:14:00.

    """)
}

test "a second look that can't finish by morning isn't begun" with scenarios {
  instruments = [instrument("old", more: dim), instrument("new", more: bright)]
  expect_report(13, instruments, [blank("blank")], """
    sample  wavelength  peaks  hints  asked  weakest  scans  counting  request
    blank   1.5406          0      0     10        -      1   0:05:00  not met: no peaks found

    instrument  wavelength  scans  aborted  changes  jammed     busy  state
    old         1.5406          1        0        1       0  0:06:05  in service
    new         1.5406          0        0        0       0  0:00:00  in service

    Requests met: 0 of 1. Night used: 0:06:05 of 0:13:00.

    """)
}

test "a second look needs a brighter instrument that has the wavelength and takes the holder"
    with scenarios {
  instruments = [
    instrument("old", more: dim),
    instrument("twin", more: `, "brightness": 25`),
    instrument("cobalt", "1.789", bright),
    instrument("cap", more: bright + `, "holders": ["tube"]`),
  ]
  expect_report(480, instruments, [blank("blank")], """
    sample  wavelength  peaks  hints  asked  weakest  scans  counting  request
    blank   1.5406          0      0     10        -      1   0:05:00  not met: no peaks found

    instrument  wavelength  scans  aborted  changes  jammed     busy  state
    old         1.5406          1        0        1       0  0:06:05  in service
    twin        1.5406          0        0        0       0  0:00:00  in service
    cobalt      1.789           0        0        0       0  0:00:00  in service
    cap         1.5406          0        0        0       0  0:00:00  in service

    Requests met: 0 of 1. Night used: 0:06:05 of 8:00:00.

    """)
}

test "a second look waits for the last survey" with scenarios {
  instruments = [instrument("old", more: dim), instrument("new", more: bright), for_tubes(1200)]
  samples = [blank("blank"), blank("tube1", in_tube)]
  expect_report(480, instruments, samples, """
    sample  wavelength  peaks  hints  asked  weakest  scans  counting  request
    blank   1.5406          0      0     10        -      2   0:10:00  not met: no peaks found
    tube1   1.5406          0      0     10        -      1   0:05:00  not met: no peaks found

    instrument  wavelength  scans  aborted  changes  jammed     busy  state
    old         1.5406          1        0        1       0  0:06:05  in service
    new         1.5406          1        0        1       0  0:07:05  in service
    cap         1.5406          1        0        1       0  0:25:05  in service

    Requests met: 0 of 2. Night used: 0:32:10 of 8:00:00.

    """)
}

test "there's no second look if a survey never fits" with scenarios {
  instruments = [instrument("old", more: dim), instrument("new", more: bright), for_tubes(1200)]
  samples = [blank("blank"), blank("tube1", in_tube)]
  expect_report(20, instruments, samples, """
    sample  wavelength  peaks  hints  asked  weakest  scans  counting  request
    blank   1.5406          0      0     10        -      1   0:05:00  not met: no peaks found
    tube1   -               0      0     10        -      0   0:00:00  not met: survey unfinished

    instrument  wavelength  scans  aborted  changes  jammed     busy  state
    old         1.5406          1        0        1       0  0:06:05  in service
    new         1.5406          0        0        0       0  0:00:00  in service
    cap         1.5406          0        0        0       0  0:00:00  in service

    Requests met: 0 of 2. Night used: 0:06:05 of 0:20:00.

    """)
}

fn talc(wanted: [(Text, F64, Int)]) -> Text {
  sample("talc", 20, [(3.116, 10_000.0)], looking_for(wanted), background: 0.0)
}

test "targets are ruled in and out, even in a sample with no peak" with scenarios {
  samples = [
    talc([("tremolite", 2.705, 100), ("talc", 3.116, 500)]),
    blank("glass", looking_for([("quartz", 3.343, 100)])),
    blank("empty"),
  ]
  expect_report(480, [instrument("cu")], samples, """
    sample  wavelength  peaks  hints  asked  weakest  scans  counting  request
    talc    1.5406          1      0     20     61.9      1   0:05:00  met
    glass   1.5406          0      0     10        -      1   0:05:00  met
    empty   1.5406          0      0     10        -      1   0:05:00  not met: no peaks found

    sample  target     angle  limit  result
    talc    tremolite  33.09    100  absent
    talc    talc       28.62    500  present
    glass   quartz     26.64    100  absent

    instrument  wavelength  scans  aborted  changes  jammed     busy  state
    cu          1.5406          3        0        3       0  0:21:15  in service

    Requests met: 2 of 3. Night used: 0:21:15 of 8:00:00.

    """)
}

test "a peak hides the targets beside it, and they get no time" with scenarios {
  wanted: List<(Text, F64, Int)> = [
    ("near", 3.113, 1),
    ("beside", 3.106, 1),
    ("below", 3.143, 1_000_000),
    ("apart", 3.05, 1000),
  ]
  expect_report(480, [instrument("cu")], [talc(wanted)], """
    sample  wavelength  peaks  hints  asked  weakest  scans  counting  request
    talc    1.5406          1      0     20     61.9      1   0:05:00  not met: target hidden

    sample  target  angle    limit  result
    talc    near    28.65        1  present
    talc    beside  28.72        1  hidden
    talc    below   28.37  1000000  hidden
    talc    apart   29.26     1000  absent

    instrument  wavelength  scans  aborted  changes  jammed     busy  state
    cu          1.5406          1        0        1       0  0:07:05  in service

    Requests met: 0 of 1. Night used: 0:07:05 of 8:00:00.

    """)
}

test "an undecided target outweighs a hidden one" with scenarios {
  machine = instrument("cu", more: `, "change_seconds": 174`)
  expect_report(8, [machine], [talc([("beside", 3.106, 100), ("trace", 2.705, 1)])], """
    sample  wavelength  peaks  hints  asked  weakest  scans  counting  request
    talc    1.5406          1      0     20     61.9      1   0:05:00  not met: out of time

    sample  target  angle  limit  result
    talc    beside  28.72    100  hidden
    talc    trace   33.09      1  undecided

    instrument  wavelength  scans  aborted  changes  jammed     busy  state
    cu          1.5406          1        0        1       0  0:07:59  in service

    Requests met: 0 of 1. Night used: 0:07:59 of 0:08:00.

    """)
}

test "a target waits for the last survey, and is undecided without its own" with scenarios {
  quartz = looking_for([("quartz", 3.343, 100)])
  samples = [
    blank("glass", looking_for([("quartz", 3.343, 1)])),
    blank("tube", in_tube + quartz),
    blank("odd", `, "holder": "wafer"` + quartz),
  ]
  expect_report(60, [instrument("cu"), for_tubes(3500)], samples, """
    sample  wavelength  peaks  hints  asked  weakest  scans  counting  request
    glass   1.5406          0      0     10        -      1   0:05:00  not met: held for other surveys
    tube    -               0      0     10        -      0   0:00:00  not met: survey unfinished
    odd     -               0      0     10        -      0   0:00:00  not met: can't be loaded

    sample  target  angle  limit  result
    glass   quartz  26.64      1  undecided
    tube    quartz      -    100  undecided
    odd     quartz      -    100  undecided

    instrument  wavelength  scans  aborted  changes  jammed     busy  state
    cu          1.5406          1        0        1       0  0:07:05  in service
    cap         1.5406          0        0        0       0  0:00:00  in service

    Requests met: 0 of 3. Night used: 0:07:05 of 1:00:00.

    """)
}

test "a sample goes to an instrument that has all of its targets in range" with scenarios {
  instruments = [
    instrument("mo", "0.7107", `, "change_seconds": 30`),
    instrument("cu", more: `, "change_seconds": 60`),
    instrument("cobalt", "1.789"),
  ]
  glass = blank("glass", looking_for([("quartz", 3.343, 100), ("amphibole", 8.6, 100)]))
  expect_report(480, instruments, [glass], """
    sample  wavelength  peaks  hints  asked  weakest  scans  counting  request
    glass   1.789           0      0     10        -      1   0:05:00  met

    sample  target     angle  limit  result
    glass   quartz     31.04    100  absent
    glass   amphibole  11.94    100  absent

    instrument  wavelength  scans  aborted  changes  jammed     busy  state
    mo          0.7107          0        0        0       0  0:00:00  in service
    cu          1.5406          0        0        0       0  0:00:00  in service
    cobalt      1.789           1        0        1       0  0:07:05  in service

    Requests met: 1 of 1. Night used: 0:07:05 of 8:00:00.

    """)
}

test "a blank sample is owed its second look even if its targets are absent" with scenarios {
  instruments = [instrument("old", more: dim), instrument("new", more: bright)]
  expect_report(480, instruments, [blank("glass", looking_for([("quartz", 3.343, 1000)]))], """
    sample  wavelength  peaks  hints  asked  weakest  scans  counting  request
    glass   1.5406          0      0     10        -      2   0:10:00  met

    sample  target  angle  limit  result
    glass   quartz  26.64   1000  absent

    instrument  wavelength  scans  aborted  changes  jammed     busy  state
    old         1.5406          1        0        1       0  0:06:05  in service
    new         1.5406          1        0        1       0  0:07:05  in service

    Requests met: 1 of 1. Night used: 0:13:10 of 8:00:00.

    """)
}

test "a tray is refused if no instrument has all of a sample's targets in range" with scenarios {
  samples = [
    blank("glass"),
    blank("soapstone", looking_for([("talc", 9.35, 100), ("corundum", 1.374, 100)])),
  ]
  expect_result(480, [instrument("cu"), instrument("cobalt", "1.789")], samples, CommandResult {
    exit_code: 2,
    stderr: "peaks: no instrument that takes soapstone puts all of its targets at least 0.4° "
      + "inside the angles\n",
  })
}

test "a tray is refused if a sample has two targets of one name" with scenarios {
  glass = blank("glass", looking_for([("quartz", 3.343, 100), ("Quartz", 4.255, 100)]))
  expect_result(480, [instrument("cu")], [glass], CommandResult {
    exit_code: 2,
    stderr: "peaks: the name quartz is used twice\n",
  })
}

fn quartz(limit: Int) -> Text { looking_for([("quartz", 3.343, limit)]) }

test "an urgent sample that can't be loaded still counts as one" with scenarios {
  samples = [blank("glass", quartz(10)), blank("talc", urgent + in_tube + quartz(100))]
  expect_report(480, [instrument("cu")], samples, """
    sample  wavelength  peaks  hints  asked  weakest  scans  counting  request
    glass   1.5406          0      0     10        -      2   0:05:11  met
    talc    -               0      0     10        -      0   0:00:00  not met: can't be loaded

    sample  target  angle  limit  result
    glass   quartz  26.64     10  absent
    talc    quartz      -    100  undecided

    instrument  wavelength  scans  aborted  changes  jammed     busy  state
    cu          1.5406          2        0        1       0  0:07:21  in service

    Requests met: 1 of 2. Night used: 0:07:21 of 8:00:00.
    Urgent requests met: 0 of 1.

    """)
}

test "a sample whose urgent is false is an ordinary one" with scenarios {
  samples = [blank("glass", quartz(100)), blank("talc", `, "urgent": false` + quartz(100))]
  expect_report(8, [instrument("cu")], samples, """
    sample  wavelength  peaks  hints  asked  weakest  scans  counting  request
    glass   1.5406          0      0     10        -      1   0:05:00  met
    talc    -               0      0     10        -      0   0:00:00  not met: survey unfinished

    sample  target  angle  limit  result
    glass   quartz  26.64    100  absent
    talc    quartz      -    100  undecided

    instrument  wavelength  scans  aborted  changes  jammed     busy  state
    cu          1.5406          1        0        1       0  0:07:05  in service

    Requests met: 1 of 2. Night used: 0:07:05 of 0:08:00.

    """)
}

test "a tray is refused if urgent is neither true nor false" with scenarios {
  talc = blank("talc", `, "urgent": "yes"` + quartz(100))
  expect_result(480, [instrument("cu")], [talc], CommandResult {
    exit_code: 2,
    stderr: "peaks: \"samples[0].urgent\": must be true or false\n",
  })
}

fn two_traces() -> Text { looking_for([("quartz", 3.343, 1), ("tremolite", 2.705, 1)]) }

test "an urgent sample is surveyed first" with scenarios {
  samples = [
    blank("glass", quartz(100)),
    blank("chalk", `, "urgent": false` + quartz(100)),
    blank("talc", urgent + quartz(100)),
  ]
  expect_report(15, [instrument("cu")], samples, """
    sample  wavelength  peaks  hints  asked  weakest  scans  counting  request
    glass   1.5406          0      0     10        -      1   0:05:00  met
    chalk   -               0      0     10        -      0   0:00:00  not met: survey unfinished
    talc    1.5406          0      0     10        -      1   0:05:00  met

    sample  target  angle  limit  result
    glass   quartz  26.64    100  absent
    chalk   quartz      -    100  undecided
    talc    quartz  26.64    100  absent

    instrument  wavelength  scans  aborted  changes  jammed     busy  state
    cu          1.5406          2        0        2       0  0:14:10  in service

    Requests met: 2 of 3. Night used: 0:14:10 of 0:15:00.
    Urgent requests met: 1 of 1.

    """)
}

test "an urgent sample has first pick of the instruments" with scenarios {
  instruments = [instrument("co", "1.789", `, "change_seconds": 150`), instrument("cu")]
  samples = [blank("glass", quartz(100)), blank("talc", urgent + quartz(100))]
  expect_report(480, instruments, samples, """
    sample  wavelength  peaks  hints  asked  weakest  scans  counting  request
    glass   1.789           0      0     10        -      1   0:05:00  met
    talc    1.5406          0      0     10        -      1   0:05:00  met

    sample  target  angle  limit  result
    glass   quartz  31.04    100  absent
    talc    quartz  26.64    100  absent

    instrument  wavelength  scans  aborted  changes  jammed     busy  state
    co          1.789           1        0        1       0  0:07:35  in service
    cu          1.5406          1        0        1       0  0:07:05  in service

    Requests met: 2 of 2. Night used: 0:07:35 of 8:00:00.
    Urgent requests met: 1 of 1.

    """)
}

test "an urgent sample has its second look first" with scenarios {
  instruments = [
    instrument("dim-flat", more: `, "brightness": 50`),
    instrument("dim-tube", more: `, "brightness": 50, "holders": ["tube"], "change_seconds": 130`),
    instrument("bright", more: `, "holders": ["flat", "tube"], "change_seconds": 200`),
  ]
  expect_report(16, instruments, [blank("glass"), blank("dust", urgent + in_tube)], """
    sample  wavelength  peaks  hints  asked  weakest  scans  counting  request
    glass   1.5406          0      0     10        -      1   0:05:00  not met: no peaks found
    dust    1.5406          0      0     10        -      2   0:10:00  not met: no peaks found

    instrument  wavelength  scans  aborted  changes  jammed     busy  state
    dim-flat    1.5406          1        0        1       0  0:07:05  in service
    dim-tube    1.5406          1        0        1       0  0:07:15  in service
    bright      1.5406          1        0        1       0  0:08:25  in service

    Requests met: 0 of 2. Night used: 0:15:40 of 0:16:00.
    Urgent requests met: 0 of 1.

    """)
}

test "an instrument that can do nothing for an urgent sample works on the others" with scenarios {
  slow = `, "brightness": 20, "holders": ["flat", "tube"], "change_seconds": 1000`
  samples = [
    blank("glass", two_traces()),
    blank("chalk", quartz(10)),
    blank("soil", quartz(10)),
    blank("talc", urgent + in_tube + two_traces()),
  ]
  expect_report(60, [instrument("quick"), instrument("slow", more: slow)], samples, """
    sample  wavelength  peaks  hints  asked  weakest  scans  counting  request
    glass   1.5406          0      0     10        -      3   0:09:52  met
    chalk   1.5406          0      0     10        -      2   0:05:11  met
    soil    1.5406          0      0     10        -      2   0:05:11  met
    talc    1.5406          0      0     10        -      3   0:25:00  met

    sample  target     angle  limit  result
    glass   quartz     26.64      1  absent
    glass   tremolite  33.09      1  absent
    chalk   quartz     26.64     10  absent
    soil    quartz     26.64     10  absent
    talc    quartz     26.64      1  absent
    talc    tremolite  33.09      1  absent

    instrument  wavelength  scans  aborted  changes  jammed     busy  state
    quick       1.5406          7        0        5       0  0:30:49  in service
    slow        1.5406          3        0        1       0  0:41:55  in service

    Requests met: 4 of 4. Night used: 0:41:55 of 1:00:00.
    Urgent requests met: 1 of 1.

    """)
}

test "of two urgent requests, the one that can be finished sooner goes first" with scenarios {
  samples = [blank("glass", urgent + two_traces()), blank("talc", urgent + quartz(10))]
  expect_report(20, [instrument("cu")], samples, """
    sample  wavelength  peaks  hints  asked  weakest  scans  counting  request
    glass   1.5406          0      0     10        -      3   0:08:23  not met: out of time
    talc    1.5406          0      0     10        -      2   0:05:11  met

    sample  target     angle  limit  result
    glass   quartz     26.64      1  absent
    glass   tremolite  33.09      1  undecided
    talc    quartz     26.64     10  absent

    instrument  wavelength  scans  aborted  changes  jammed     busy  state
    cu          1.5406          5        0        3       0  0:19:59  in service

    Requests met: 1 of 2. Night used: 0:19:59 of 0:20:00.
    Urgent requests met: 1 of 2.

    """)
}

fn four_traces() -> Text {
  looking_for([
    ("quartz", 3.343, 1),
    ("tremolite", 2.705, 1),
    ("calcite", 3.035, 1),
    ("rutile", 2.487, 1),
  ])
}

fn new_and_old() -> List<Text> {
  [instrument("new", more: `, "brightness": 200`), instrument("old")]
}

test "a sample is rescanned while an urgent one keeps it from its second look" with scenarios {
  samples = [blank("rush", urgent + four_traces()), blank("talc", four_traces())]
  expect_report(18, new_and_old(), samples, """
    sample  wavelength  peaks  hints  asked  weakest  scans  counting  request
    rush    1.5406          0      0     10        -      5   0:09:40  met
    talc    1.5406          0      0     10        -      5   0:14:37  met

    sample  target     angle  limit  result
    rush    quartz     26.64      1  absent
    rush    tremolite  33.09      1  absent
    rush    calcite    29.41      1  absent
    rush    rutile     36.09      1  absent
    talc    quartz     26.64      1  absent
    talc    tremolite  33.09      1  absent
    talc    calcite    29.41      1  absent
    talc    rutile     36.09      1  absent

    instrument  wavelength  scans  aborted  changes  jammed     busy  state
    new         1.5406          5        0        1       0  0:12:05  in service
    old         1.5406          5        0        1       0  0:17:02  in service

    Requests met: 2 of 2. Night used: 0:17:02 of 0:18:00.
    Urgent requests met: 1 of 1.

    """)
}

test "a sample that was rescanned meanwhile still gets its second look" with scenarios {
  samples = [blank("rush", urgent + four_traces()), blank("talc", quartz(10))]
  expect_report(480, new_and_old(), samples, """
    sample  wavelength  peaks  hints  asked  weakest  scans  counting  request
    rush    1.5406          0      0     10        -      5   0:09:40  met
    talc    1.5406          0      0     10        -      3   0:10:11  met

    sample  target     angle  limit  result
    rush    quartz     26.64      1  absent
    rush    tremolite  33.09      1  absent
    rush    calcite    29.41      1  absent
    rush    rutile     36.09      1  absent
    talc    quartz     26.64     10  absent

    instrument  wavelength  scans  aborted  changes  jammed     busy  state
    new         1.5406          6        0        2       0  0:19:10  in service
    old         1.5406          2        0        1       0  0:07:21  in service

    Requests met: 2 of 2. Night used: 0:19:10 of 8:00:00.
    Urgent requests met: 1 of 1.

    """)
}

test "a sample waits for a second look that only ordinary samples hold up" with scenarios {
  samples = [blank("glass", quartz(100)), blank("talc", quartz(10)), blank("chalk", quartz(10))]
  expect_report(480, new_and_old() + [instrument("spare")], samples, """
    sample  wavelength  peaks  hints  asked  weakest  scans  counting  request
    glass   1.5406          0      0     10        -      1   0:05:00  met
    talc    1.5406          0      0     10        -      2   0:10:00  met
    chalk   1.5406          0      0     10        -      2   0:10:00  met

    sample  target  angle  limit  result
    glass   quartz  26.64    100  absent
    talc    quartz  26.64     10  absent
    chalk   quartz  26.64     10  absent

    instrument  wavelength  scans  aborted  changes  jammed     busy  state
    new         1.5406          3        0        3       0  0:21:15  in service
    old         1.5406          1        0        1       0  0:07:05  in service
    spare       1.5406          1        0        1       0  0:07:05  in service

    Requests met: 3 of 3. Night used: 0:21:15 of 8:00:00.

    """)
}

test "talc is met on the old instrument while rush has the new one all night" with scenarios {
  set_time_limit(120s)
  samples = [
    sample("rush", 1000, [(3.343, 200.0)], urgent, background: 150.0),
    sample("talc", 10, [], looking_for([("tremolite", 2.705, 20)]), background: 150.0),
  ]
  tray = tray_json(480, new_and_old(), samples, Survey { from: 20, to: 40 })
  scenarios.run(main.main, autostart: false, files: [("tray", tray.bytes)], () => {
    rows = run_command("tray --out out --seed 5").stdout.lines()
    expect rows[1].ends_with("  not met: out of time") and rows[2].ends_with("  met")
  })
}

fn at_edge(spacing: F64, more: Str = "") -> Text {
  sample("edge", 30, [(spacing, 3000.0)], more, background: 0.0)
}

test "a line at 10.10° gives no peak" with scenarios {
  expect_report(480, [instrument("cu")], [at_edge(8.75092)], """
    sample  wavelength  peaks  hints  asked  weakest  scans  counting  request
    edge    1.5406          0      0     30        -      1   0:05:00  not met: no peaks found

    instrument  wavelength  scans  aborted  changes  jammed     busy  state
    cu          1.5406          1        0        1       0  0:07:05  in service

    Requests met: 0 of 1. Night used: 0:07:05 of 8:00:00.

    """)
}

test "a line at 69.90° gives no peak, and doesn't hold up a request" with scenarios {
  expect_report(480, [instrument("cu")], [at_edge(1.34465, quartz(100))], """
    sample  wavelength  peaks  hints  asked  weakest  scans  counting  request
    edge    1.5406          0      0     30        -      1   0:05:00  met

    sample  target  angle  limit  result
    edge    quartz  26.64    100  absent

    instrument  wavelength  scans  aborted  changes  jammed     busy  state
    cu          1.5406          1        0        1       0  0:07:05  in service

    Requests met: 1 of 1. Night used: 0:07:05 of 8:00:00.

    """)
}

test "a sound instrument is chosen over a faulty one that's listed first" with scenarios {
  instruments = [instrument("faulty", more: `, "aborts_per_hour": 600`), instrument("sound")]
  expect_report(480, instruments, [blank("talc", quartz(10))], """
    sample  wavelength  peaks  hints  asked  weakest  scans  counting  request
    talc    1.5406          0      0     10        -      2   0:05:11  met

    sample  target  angle  limit  result
    talc    quartz  26.64     10  absent

    instrument  wavelength  scans  aborted  changes  jammed     busy  state
    faulty      1.5406          0        0        0       0  0:00:00  in service
    sound       1.5406          2        0        1       0  0:07:21  in service

    Requests met: 1 of 1. Night used: 0:07:21 of 8:00:00.

    """)
}

test "an instrument that seldom aborts is chosen if it's quicker all the same" with scenarios {
  instruments = [
    instrument("worn", more: `, "aborts_per_hour": 0.01`),
    instrument("sound", more: `, "change_seconds": 180`),
  ]
  expect_report(480, instruments, [blank("talc", quartz(10))], """
    sample  wavelength  peaks  hints  asked  weakest  scans  counting  request
    talc    1.5406          0      0     10        -      2   0:05:11  met

    sample  target  angle  limit  result
    talc    quartz  26.64     10  absent

    instrument  wavelength  scans  aborted  changes  jammed     busy  state
    worn        1.5406          2        0        1       0  0:07:21  in service
    sound       1.5406          0        0        0       0  0:00:00  in service

    Requests met: 1 of 1. Night used: 0:07:21 of 8:00:00.

    """)
}

test "rush is met in under two hours, wherever the faulty instrument is listed" with scenarios {
  set_time_limit(120s)
  (faulty, sound) = (instrument("faulty", more: `, "aborts_per_hour": 600`), instrument("sound"))
  rush = sample("rush", 200, [(3.343, 200.0)], urgent, background: 150.0)
  tray = tray_json(480, each([faulty, sound], [sound, faulty]), [rush], Survey { from: 10, to: 70 })
  scenarios.run(main.main, autostart: false, files: [("tray", tray.bytes)], () => {
    for seed in 1..=20 {
      report = run_command("tray --out out{seed} --seed {seed}").stdout
      expect report.contains("Requests met: 1 of 1. Night used: 1:")
    }
  })
}
