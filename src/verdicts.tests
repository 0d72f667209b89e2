import ./helpers { Survey, instrument, looking_for, play, sample, targets_at, tray_of }
import ./night { Night }

fn Night.assessment(self, at: Int) -> Assessment { assess(self, @samples[at], @tray.samples[at]) }

test "each way that a request can end" {
  quartz = [(3.343, 350.0)]
  night = play(
    tray_of(
      30,
      [instrument("cu")],
      [
        sample("easy", 20, quartz),
        sample("hopeless", 5000, quartz),
        sample("glass", 5, []),
        sample("stuck", 5, quartz, `, "jam_percent": 100`),
        sample("odd", 5, quartz, `, "holder": "tube"`),
      ],
    )
  )
  expect List.filled_by(5, at => night.assessment(at).verdict)
    == [:met, :out_of_time, :no_peaks, :not_loadable, :not_loadable]

  short = play(tray_of(1, [instrument("cu")], [sample("late", 5, quartz)]))
  expect short.assessment(0).verdict is :not_surveyed

  var stranded = copy night.samples[1]
  stranded.rule_out(0)
  expect assess(night, stranded, night.tray.samples[1]).verdict is :no_instrument
}

test "stopping the night only changes the verdict of a request that could have had more time" {
  quartz = [(3.343, 350.0)]
  tray = tray_of(
    30,
    [instrument("cu")],
    [
      sample("easy", 5, [(3.343, 9000.0)]),
      sample("hopeless", 5000, quartz),
      sample("odd", 5, quartz, `, "holder": "tube"`),
      sample("last", 5, quartz),
    ],
    Survey { from: 26, to: 27 },
  )
  night = play(tray, max_reports: 2)
  expect List.filled_by(4, at => night.assessment(at).verdict)
    == [:met, :stopped_early, :not_loadable, :not_surveyed]

  var stranded = copy night.samples[1]
  stranded.rule_out(0)
  expect assess(night, stranded, night.tray.samples[1]).verdict is :no_instrument
}

test "an instrument at another wavelength is no use to a sample that has been surveyed" {
  night = play(
    tray_of(
      10,
      [instrument("cu"), instrument("co", "1.789")],
      [sample("s", 5000, [(3.343, 350.0)])],
    )
  )
  var stranded = copy night.samples[0]
  stranded.rule_out(0)
  expect stranded.surveyed()?.wavelength == 1.5406 and stranded.loaders == [1]
  expect assess(night, stranded, night.tray.samples[0]).verdict is :no_instrument
}

// The faint peak's clarity in a survey is about 4.5, so noise hides it about one night in fifty.
test "over many nights, faint peaks are found, and noise is never called a peak" {
  set_time_limit(120s)
  tray = tray_of(600, [instrument("cu")], [sample("s", 12, [(4.255, 5000.0), (3.343, 140.0)])])
  var both_found = 0
  for seed in 0..100 {
    assessment = play(tray, seed).assessment(0)
    expect assessment.verdict is :met
    expect assessment.found.all(peak => (peak.step - 43).abs() <= 1 or (peak.step - 332).abs() <= 1)
    if assessment.found.size == 2 { both_found += 1 }
  }

  expect both_found >= 95
}

test "a faint peak is found as often if a dim instrument began the survey" {
  set_time_limit(120s)
  dim = instrument("dim", more: `, "brightness": 4, "aborts_per_hour": 40000, "change_seconds": 1`)
  slow = instrument("cu", more: `, "change_seconds": 7000`)  // Or it would be the quicker one.
  tray = tray_of(600, [dim, slow], [sample("s", 12, [(3.0, 5000.0), (3.343, 140.0)])])
  nights = List.filled_by(100, seed => play(tray, seed))
  expect nights.count(night => night.samples[0].patterns[0].bins[0].exposure == 400) > 70
  expect nights.count(night => night.assessment(0).found.size == 2) >= 95
}

test "a faint sample is found as often if there's a dim instrument beside the bright one" {
  set_time_limit(120s)
  bright = instrument("bright", more: `, "brightness": 250`)
  dim = instrument("dim", more: `, "brightness": 25, "change_seconds": 60`)
  faint = sample("s", 10, [(2.976, 100.0), (2.013, 60.0)], background: 150.0)
  instruments: List<Text> = each([bright], [bright, dim])
  tray = tray_of(480, instruments, [faint], Survey { from: 10, to: 70 })
  verdicts = List.filled_by(60, at => play(tray, at + 1).assessment(0).verdict)
  expect verdicts.count(verdict => verdict is :met) >= 58
}

test "the highest counts that a tray allows still add up" {
  set_time_limit(120s)
  lines = List.filled(10_000, (3.343, 1_000_000.0))
  night = play(
    tray_of(
      10_080,
      [instrument("cu", more: `, "brightness": 10000`)],
      [sample("s", Int.max_value(), lines)],
      Survey { from: 26, to: 27, ms: 3_600_000 },
    )
  )
  expect night.assessment(0).verdict is :out_of_time
  expect night.samples[0].patterns[0].bins[32].counts > 10.pow(16)
}

// The sample has one tall line, at 26.64°. Each target is an angle and a limit.
fn with_targets(clarity: Int, wanted: [(F64, Int)]) -> Text {
  sample("s", clarity, [(3.343, 9000.0)], targets_at(wanted))
}

test "a request with targets is only met if each is present or absent, and its peaks are clear" {
  present = (26.64, 1)
  hidden = (26.8, 1)
  absent = (30.0, 1000)
  undecided = (30.0, 1)
  (clarity, wanted, verdict): (Int, List<(F64, Int)>, Verdict) = each(
    (20, [present, absent], :met),
    (20, [present, hidden, absent], :target_hidden),
    (20, [present, undecided], :out_of_time),
    (20, [hidden, undecided], :out_of_time),
    (5000, [present], :out_of_time),
    (5000, [hidden], :out_of_time),
  )
  night = play(tray_of(10, [instrument("cu")], [with_targets(clarity, wanted)]))
  expect night.assessment(0).verdict == verdict
}

test "a sample with targets is never told that no peaks were found" {
  (limit, verdict): (Int, Verdict) = each((1000, :met), (1, :out_of_time))
  searched = sample("s", 5, [], looking_for([("trace", 3.0, limit)]))
  night = play(tray_of(10, [instrument("cu")], [searched]))
  expect night.assessment(0).verdict == verdict
}
