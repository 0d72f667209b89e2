// Reports of nights with jams or faulty instruments.
import server/scenarios { run_command }
import ./fixtures { expect_report, quartz }
import /src/helpers { Survey, blank, instrument, sample, tray_json, urgent }
import /src/main

test "a sound instrument is chosen over a faulty one that's listed first" with scenarios {
  instruments = [instrument("faulty", more: `, "aborts_per_hour": 600`), instrument("sound")]
  expect_report(480, instruments, [blank("talc", quartz(10))], """
    sample  wavelength  peaks  hints  asked  weakest  scans  counting  request
    talc    1.5406          0      0     10        -      2   0:05:11  met

    sample  target  angle  limit  result
    talc    quartz  26.64     10  absent

    instrument  wavelength  scans  aborted  changes  jammed     busy  state
    faulty      1.5406          0        0        0       0  0:00:00  in service
    sound       1.5406          2        0        1       0  0:07:21  in service

    Requests met: 1 of 1. Night used: 0:07:21 of 8:00:00.

    """)
}

test "an instrument that seldom aborts is chosen if it's quicker all the same" with scenarios {
  instruments = [
    instrument("worn", more: `, "aborts_per_hour": 0.01`),
    instrument("sound", more: `, "change_seconds": 180`),
  ]
  expect_report(480, instruments, [blank("talc", quartz(10))], """
    sample  wavelength  peaks  hints  asked  weakest  scans  counting  request
    talc    1.5406          0      0     10        -      2   0:05:11  met

    sample  target  angle  limit  result
    talc    quartz  26.64     10  absent

    instrument  wavelength  scans  aborted  changes  jammed     busy  state
    worn        1.5406          2        0        1       0  0:07:21  in service
    sound       1.5406          0        0        0       0  0:00:00  in service

    Requests met: 1 of 1. Night used: 0:07:21 of 8:00:00.

    """)
}

test "rush is met in under two hours, wherever the faulty instrument is listed" with scenarios {
  set_time_limit(120s)
  (faulty, sound) = (instrument("faulty", more: `, "aborts_per_hour": 600`), instrument("sound"))
  rush = sample("rush", 200, [(3.343, 200.0)], urgent, background: 150.0)
  tray = tray_json(480, each([faulty, sound], [sound, faulty]), [rush], Survey { from: 10, to: 70 })
  scenarios.run(main.main, autostart: false, files: [("tray", tray.bytes)], () => {
    for seed in 1..=20 {
      report = run_command("tray --out out{seed} --seed {seed}").stdout
      expect report.contains("Requests met: 1 of 1. Night used: 1:")
    }
  })
}
