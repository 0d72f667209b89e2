// Reports of blank samples, which may be owed a second look.
import server/scenarios { run_command }
import ./fixtures { bright, dim, expect_report, for_tubes, in_tube, quartz, with_tray }
import /src/helpers { Survey, blank, instrument, looking_for, sample, tray_json, urgent }

fn four_traces() -> Text {
  looking_for([
    ("quartz", 3.343, 1),
    ("tremolite", 2.705, 1),
    ("calcite", 3.035, 1),
    ("rutile", 2.487, 1),
  ])
}

fn new_and_old() -> List<Text> {
  [instrument("new", more: `, "brightness": 200`), instrument("old")]
}

test "a blank sample gets a second look on the brightest instrument" with scenarios {
  mid = instrument("mid", more: `, "change_seconds": 90`)
  instruments = [instrument("old", more: dim), mid, instrument("new", more: bright)]
  expect_report(14, instruments, [blank("blank")], """
    sample  wavelength  peaks  hints  asked  weakest  scans  counting  request
    blank   1.5406          0      0     10        -      2   0:10:00  not met: no peaks found

    instrument  wavelength  scans  aborted  changes  jammed     busy  state
    old         1.5406          1        0        1       0  0:06:05  in service
    mid         1.5406          0        0        0       0  0:00:00  in service
    new         1.5406          1        0        1       0  0:07:05  in service

    Requests met: 0 of 1. Night used: 0:13:10 of 0:14:00.

    """)
}

test "a blank sample is owed its second look even if its targets are absent" with scenarios {
  instruments = [instrument("old", more: dim), instrument("new", more: bright)]
  expect_report(480, instruments, [blank("glass", looking_for([("quartz", 3.343, 1000)]))], """
    sample  wavelength  peaks  hints  asked  weakest  scans  counting  request
    glass   1.5406          0      0     10        -      2   0:10:00  met

    sample  target  angle  limit  result
    glass   quartz  26.64   1000  absent

    instrument  wavelength  scans  aborted  changes  jammed     busy  state
    old         1.5406          1        0        1       0  0:06:05  in service
    new         1.5406          1        0        1       0  0:07:05  in service

    Requests met: 1 of 1. Night used: 0:13:10 of 8:00:00.

    """)
}

test "a second look needs a brighter instrument that has the wavelength and takes the holder"
    with scenarios {
  instruments = [
    instrument("old", more: dim),
    instrument("twin", more: `, "brightness": 25`),
    instrument("cobalt", "1.789", bright),
    instrument("cap", more: bright + `, "holders": ["tube"]`),
  ]
  expect_report(480, instruments, [blank("blank")], """
    sample  wavelength  peaks  hints  asked  weakest  scans  counting  request
    blank   1.5406          0      0     10        -      1   0:05:00  not met: no peaks found

    instrument  wavelength  scans  aborted  changes  jammed     busy  state
    old         1.5406          1        0        1       0  0:06:05  in service
    twin        1.5406          0        0        0       0  0:00:00  in service
    cobalt      1.789           0        0        0       0  0:00:00  in service
    cap         1.5406          0        0        0       0  0:00:00  in service

    Requests met: 0 of 1. Night used: 0:06:05 of 8:00:00.

    """)
}

test "a second look that can't finish by morning isn't begun" with scenarios {
  instruments = [instrument("old", more: dim), instrument("new", more: bright)]
  expect_report(13, instruments, [blank("blank")], """
    sample  wavelength  peaks  hints  asked  weakest  scans  counting  request
    blank   1.5406          0      0     10        -      1   0:05:00  not met: no peaks found

    instrument  wavelength  scans  aborted  changes  jammed     busy  state
    old         1.5406          1        0        1       0  0:06:05  in service
    new         1.5406          0        0        0       0  0:00:00  in service

    Requests met: 0 of 1. Night used: 0:06:05 of 0:13:00.

    """)
}

test "a second look waits for the last survey" with scenarios {
  instruments = [instrument("old", more: dim), instrument("new", more: bright), for_tubes(1200)]
  samples = [blank("blank"), blank("tube1", in_tube)]
  expect_report(480, instruments, samples, """
    sample  wavelength  peaks  hints  asked  weakest  scans  counting  request
    blank   1.5406          0      0     10        -      2   0:10:00  not met: no peaks found
    tube1   1.5406          0      0     10        -      1   0:05:00  not met: no peaks found

    instrument  wavelength  scans  aborted  changes  jammed     busy  state
    old         1.5406          1        0        1       0  0:06:05  in service
    new         1.5406          1        0        1       0  0:07:05  in service
    cap         1.5406          1        0        1       0  0:25:05  in service

    Requests met: 0 of 2. Night used: 0:32:10 of 8:00:00.

    """)
}

test "there's no second look if a survey never fits" with scenarios {
  instruments = [instrument("old", more: dim), instrument("new", more: bright), for_tubes(1200)]
  samples = [blank("blank"), blank("tube1", in_tube)]
  expect_report(20, instruments, samples, """
    sample  wavelength  peaks  hints  asked  weakest  scans  counting  request
    blank   1.5406          0      0     10        -      1   0:05:00  not met: no peaks found
    tube1   -               0      0     10        -      0   0:00:00  not met: survey unfinished

    instrument  wavelength  scans  aborted  changes  jammed     busy  state
    old         1.5406          1        0        1       0  0:06:05  in service
    new         1.5406          0        0        0       0  0:00:00  in service
    cap         1.5406          0        0        0       0  0:00:00  in service

    Requests met: 0 of 2. Night used: 0:06:05 of 0:20:00.

    """)
}

test "a sample waits for a second look that only ordinary samples hold up" with scenarios {
  samples = [blank("glass", quartz(100)), blank("talc", quartz(10)), blank("chalk", quartz(10))]
  expect_report(480, new_and_old() + [instrument("spare")], samples, """
    sample  wavelength  peaks  hints  asked  weakest  scans  counting  request
    glass   1.5406          0      0     10        -      1   0:05:00  met
    talc    1.5406          0      0     10        -      2   0:10:00  met
    chalk   1.5406          0      0     10        -      2   0:10:00  met

    sample  target  angle  limit  result
    glass   quartz  26.64    100  absent
    talc    quartz  26.64     10  absent
    chalk   quartz  26.64     10  absent

    instrument  wavelength  scans  aborted  changes  jammed     busy  state
    new         1.5406          3        0        3       0  0:21:15  in service
    old         1.5406          1        0        1       0  0:07:05  in service
    spare       1.5406          1        0        1       0  0:07:05  in service

    Requests met: 3 of 3. Night used: 0:21:15 of 8:00:00.

    """)
}

test "a sample is rescanned while an urgent one keeps it from its second look" with scenarios {
  samples = [blank("rush", urgent + four_traces()), blank("talc", four_traces())]
  expect_report(18, new_and_old(), samples, """
    sample  wavelength  peaks  hints  asked  weakest  scans  counting  request
    rush    1.5406          0      0     10        -      5   0:09:40  met
    talc    1.5406          0      0     10        -      5   0:14:37  met

    sample  target     angle  limit  result
    rush    quartz     26.64      1  absent
    rush    tremolite  33.09      1  absent
    rush    calcite    29.41      1  absent
    rush    rutile     36.09      1  absent
    talc    quartz     26.64      1  absent
    talc    tremolite  33.09      1  absent
    talc    calcite    29.41      1  absent
    talc    rutile     36.09      1  absent

    instrument  wavelength  scans  aborted  changes  jammed     busy  state
    new         1.5406          5        0        1       0  0:12:05  in service
    old         1.5406          5        0        1       0  0:17:02  in service

    Requests met: 2 of 2. Night used: 0:17:02 of 0:18:00.
    Urgent requests met: 1 of 1.

    """)
}

test "a sample that was rescanned meanwhile still gets its second look" with scenarios {
  samples = [blank("rush", urgent + four_traces()), blank("talc", quartz(10))]
  expect_report(480, new_and_old(), samples, """
    sample  wavelength  peaks  hints  asked  weakest  scans  counting  request
    rush    1.5406          0      0     10        -      5   0:09:40  met
    talc    1.5406          0      0     10        -      3   0:10:11  met

    sample  target     angle  limit  result
    rush    quartz     26.64      1  absent
    rush    tremolite  33.09      1  absent
    rush    calcite    29.41      1  absent
    rush    rutile     36.09      1  absent
    talc    quartz     26.64     10  absent

    instrument  wavelength  scans  aborted  changes  jammed     busy  state
    new         1.5406          6        0        2       0  0:19:10  in service
    old         1.5406          2        0        1       0  0:07:21  in service

    Requests met: 2 of 2. Night used: 0:19:10 of 8:00:00.
    Urgent requests met: 1 of 1.

    """)
}

test "talc is met on the old instrument while rush has the new one all night" with scenarios {
  set_time_limit(120s)
  samples = [
    sample("rush", 1000, [(3.343, 200.0)], urgent, background: 150.0),
    sample("talc", 10, [], looking_for([("tremolite", 2.705, 20)]), background: 150.0),
  ]
  tray = tray_json(480, new_and_old(), samples, Survey { from: 20, to: 40 })
  with_tray(tray, () => {
    rows = run_command("tray --out out --seed 5").stdout.lines()
    expect rows[1].ends_with("  not met: out of time") and rows[2].ends_with("  met")
  })
}
