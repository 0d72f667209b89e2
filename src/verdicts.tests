import ./helpers { instrument, play, sample, tray_of }
import ./night { Night }
import ./orders { Report }

fn Night.assessment(self, at: Int) -> Assessment {
  assess(@tray, @samples[at], @tray.samples[at].clarity)
}

test "each way that a request can end" {
  quartz = [(3.343, 350.0)]
  night = play(
    tray_of(
      30,
      [instrument("cu")],
      [
        sample("easy", 20, quartz),
        sample("hopeless", 5000, quartz),
        sample("glass", 5, []),
        sample("stuck", 5, quartz, `, "jam_percent": 100`),
        sample("odd", 5, quartz, `, "holder": "tube"`),
      ],
    )
  )
  expect List.filled_by(5, at => night.assessment(at).verdict)
    == [:met, :out_of_time, :no_peaks, :not_loadable, :not_loadable]

  short = play(tray_of(1, [instrument("cu")], [sample("late", 5, quartz)]))
  expect short.assessment(0).verdict is :not_surveyed

  var stranded = copy night.samples[1]
  stranded.rule_out(0)
  expect assess(night.tray, stranded, 5000).verdict is :no_instrument
}

// The faint peak's clarity in a survey is about 4.5, so noise hides it about one night in fifty.
test "over many nights, faint peaks are found, and noise is never called a peak" {
  set_time_limit(120s)
  tray = tray_of(600, [instrument("cu")], [sample("s", 12, [(4.255, 5000.0), (3.343, 140.0)])])
  var both_found = 0
  for seed in 0..100 {
    assessment = play(tray, seed).assessment(0)
    expect assessment.verdict is :met
    expect assessment.found.all(peak => (peak.step - 43).abs() <= 1 or (peak.step - 332).abs() <= 1)
    if assessment.found.size == 2 { both_found += 1 }
  }

  expect both_found >= 95
}

table InstrumentKind | wavelength: Str | more: Str {
  copper             | "1.5406"        | ""
  bright             | "1.5406"        | `, "brightness": 700, "holders": ["flat", "tube"], "change_seconds": 30`
  flaky              | "1.5406"        | `, "aborts_per_hour": 90`
  broken             | "1.789"         | `, "aborts_per_hour": 40000`
  cobalt             | "1.789"         | `, "brightness": 40, "aborts_per_hour": 10`
}

table SampleKind | clarity: Int | height: F64 | more: Str {
  strong         | 10           | 9000.0      | ""
  faint          | 25           | 200.0       | ""
  hopeless       | 9000         | 400.0       | ""
  blank          | 1            | 0.0         | ""
  sticky         | 25           | 400.0       | `, "jam_percent": 65`
  in_tube        | 25           | 400.0       | `, "holder": "tube"`
  iron           | 25           | 400.0       | `, "wavelength": 1.789`
}

type Instruments = List<InstrumentKind> where it.size <= 4
type Samples = List<SampleKind> where it.size <= 6
type Minutes = Int where 1 <= it <= 40

// This works everything out again from the instruments' reports alone.
test "any night keeps the rules" (
  instruments: Instruments,
  samples: Samples,
  minutes: Minutes,
  seed: u8,
) {
  set_time_limit(120s)
  tray = tray_of(
    minutes,
    List.filled_by(
      instruments.size,
      at => instrument("i{at}", instruments[at].wavelength, instruments[at].more),
    ),
    List.filled_by(
      samples.size,
      at => sample("s{at}", samples[at].clarity, [(3.343, samples[at].height)], samples[at].more),
    ),
  )
  night = play(tray, seed)
  expect night.ended.map(report => Int(report.order.id)).sorted()
    == List.filled_by(night.started.size, id => id)

  for at, report in night.ended {
    job = report.order.job
    expect report.ended_at <= minutes * 60_000
    expect night.ended[..at].all(earlier => {
      other = earlier.order.job
      (other.instrument != job.instrument and other.sample != job.sample)
        or earlier.ended_at <= report.order.starts_at
    })
  }

  for at, progress in night.samples {
    totals = totals_of(tray, night.ended, at)
    expect totals.size == progress.patterns.size
    for pattern in progress.patterns {
      expect totals.get(pattern.wavelength.text()) == pattern.bins.map(bin => (bin.counts, bin.ms))
    }
  }

  first_rescan = night.started.first_where(order => order.job.purpose is :rescan) else return
  before = night.ended.filter(report => report.ended_at <= first_rescan.starts_at)
  for at in 0..samples.size {
    is_surveyed = totals_of(tray, before, at).any((_, steps) => steps.all(((_, ms)) => ms == 100))
    expect is_surveyed or not is_loadable(tray, before, at)
  }
}

// A sample's counts and milliseconds at each step, by wavelength.
fn totals_of(tray: Tray, reports: [Report], sample: Int) -> Map<Text, List<(Int, Int)>> {
  var totals = Map<Text, List<(Int, Int)>>()
  for report in reports.filter(report => report.order.job.sample == sample) {
    job = report.order.job
    wavelength = tray.instruments[job.instrument].wavelength.text()
    for offset, counts in report.outcome.counts() {
      edit total = totals.get_or_insert_by(
        wavelength,
        () => List.filled(601, (0, 0)),
      )[job.sweep.first_step + offset]
      total = (total.0 + counts, total.1 + job.sweep.dwell_ms)
    }
  }

  totals
}

fn is_loadable(tray: Tray, reports: [Report], sample: Int) -> Bool {
  for at, instrument in tray.instruments {
    own = reports.filter(report => report.order.job.instrument == at)
    tries = own.filter(report => report.order.job.sample == sample)
    scans = own.filter(report => report.outcome is not :jammed)
    gave_up = tries.last_items(3).count(report => report.outcome is :jammed) == 3
    broke = scans.last_items(5).count(report => report.outcome.counts().is_empty()) == 5
    if instrument.suits(tray.samples[sample]) and not gave_up and not broke { return true }
  }

  false
}

test "the highest counts that a tray allows still add up" {
  set_time_limit(120s)
  lines = List.filled(10_000, (3.343, 1_000_000.0))
  source = helpers.tray_json(
    10_080,
    [instrument("cu", more: `, "brightness": 10000`)],
    [sample("s", Int.max_value(), lines)],
  )
  night = play(
    tray.parse(
      source.replace(`"from": 20, "to": 32}`, `"from": 26, "to": 27}, "survey_ms": 3600000`)
    )
  )
  expect night.assessment(0).verdict is :out_of_time
  expect night.samples[0].patterns[0].bins[32].counts > 10.pow(16)
}
