// Reports of nights with jams or faulty instruments.
import server/scenarios { run_command }
import ./fixtures { expect_report, quartz, whole_range, with_tray }
import /src/helpers { Survey, blank, instrument, sample, tray_json, urgent }

test "a sample that always jams is given up after three tries, and holds nobody up" with scenarios {
  samples = [blank("stuck", `, "jam_percent": 100`), blank("glass", quartz(100))]
  expect_report(480, [instrument("cu")], samples, """
    sample  wavelength  peaks  hints  asked  weakest  scans  counting  request
    stuck   -               0      0     10        -      0   0:00:00  not met: can't be loaded
    glass   1.5406          0      0     10        -      1   0:05:00  met

    sample  target  angle  limit  result
    glass   quartz  26.64    100  absent

    instrument  wavelength  scans  aborted  changes  jammed     busy  state
    cu          1.5406          1        0        4       3  0:13:05  in service

    Requests met: 1 of 2. Night used: 0:13:05 of 8:00:00.

    """)
}

test "an instrument is out of service after five scans that count nothing" with scenarios {
  broken = instrument("cu", more: `, "aborts_per_hour": 1000000`)
  survey = Survey { from: 20, to: 21, ms: 1000 }
  expect_report(
    480,
    [broken],
    [blank("glass")],
    """
      sample  wavelength  peaks  hints  asked  weakest  scans  counting  request
      glass   -               0      0     10        -      0   0:00:00  not met: can't be loaded

      instrument  wavelength  scans  aborted  changes  jammed     busy  state
      cu          1.5406          5        5        1       0  0:02:25  out of service

      Requests met: 0 of 1. Night used: 0:02:25 of 8:00:00.

      """,
    survey,
  )
}

test "a sound instrument is chosen over a faulty one that's listed first" with scenarios {
  instruments = [instrument("faulty", more: `, "aborts_per_hour": 600`), instrument("sound")]
  expect_report(480, instruments, [blank("talc", quartz(10))], """
    sample  wavelength  peaks  hints  asked  weakest  scans  counting  request
    talc    1.5406          0      0     10        -      2   0:05:11  met

    sample  target  angle  limit  result
    talc    quartz  26.64     10  absent

    instrument  wavelength  scans  aborted  changes  jammed     busy  state
    faulty      1.5406          0        0        0       0  0:00:00  in service
    sound       1.5406          2        0        1       0  0:07:21  in service

    Requests met: 1 of 1. Night used: 0:07:21 of 8:00:00.

    """)
}

test "an instrument that seldom aborts is chosen if it's quicker all the same" with scenarios {
  instruments = [
    instrument("worn", more: `, "aborts_per_hour": 0.01`),
    instrument("sound", more: `, "change_seconds": 180`),
  ]
  expect_report(480, instruments, [blank("talc", quartz(10))], """
    sample  wavelength  peaks  hints  asked  weakest  scans  counting  request
    talc    1.5406          0      0     10        -      2   0:05:11  met

    sample  target  angle  limit  result
    talc    quartz  26.64     10  absent

    instrument  wavelength  scans  aborted  changes  jammed     busy  state
    worn        1.5406          2        0        1       0  0:07:21  in service
    sound       1.5406          0        0        0       0  0:00:00  in service

    Requests met: 1 of 1. Night used: 0:07:21 of 8:00:00.

    """)
}

test "rush is met in under two hours, wherever the faulty instrument is listed" with scenarios {
  set_time_limit(120s)
  (faulty, sound) = (instrument("faulty", more: `, "aborts_per_hour": 600`), instrument("sound"))
  rush = sample("rush", 200, [(3.343, 200.0)], urgent, background: 150.0)
  tray = tray_json(480, each([faulty, sound], [sound, faulty]), [rush], whole_range)
  with_tray(tray, () => {
    for seed in 1..=20 {
      report = run_command("tray --out out{seed} --seed {seed}").stdout
      expect report.contains("Requests met: 1 of 1. Night used: 1:")
    }
  })
}
