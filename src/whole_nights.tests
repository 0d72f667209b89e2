// Plays nights of many shapes, and audits each from its log.
import ./audit { check_night }
import ./helpers { Survey, instrument, play, sample, spacing_for, targets_at, tray_of }
import ./lab
import ./night { Night }
import ./results
import ./tray { Tray }

table InstrumentKind | wavelength: Str | more: Str {
  copper             | "1.5406"        | ""
  bright             | "1.5406"        | `, "brightness": 700, "holders": ["flat", "tube"], "change_seconds": 30`
  flaky              | "1.5406"        | `, "aborts_per_hour": 90`
  dim                | "1.5406"        | `, "brightness": 10, "change_seconds": 2, "aborts_per_hour": 60`
  bright_flaky       | "1.5406"        | `, "brightness": 700, "change_seconds": 30, "aborts_per_hour": 400`
  bright_broken      | "1.5406"        | `, "brightness": 900, "change_seconds": 40, "aborts_per_hour": 30000`
  broken             | "1.789"         | `, "aborts_per_hour": 40000`
  cobalt             | "1.789"         | `, "brightness": 40, "aborts_per_hour": 10`
  slow_to_start      | "1.789"         | `, "change_seconds": 1, "setup_seconds": 200`
}

// `places` says where its peaks are, as fractions of the range in which peaks are looked for.
table SampleKind | clarity: Int | height: F64 | places: [F64]        | more: Str {
  strong         | 10           | 9000.0      | [0.55]               | ""
  faint          | 25           | 200.0       | [0.55]               | ""
  hopeless       | 9000         | 400.0       | [0.55]               | ""
  blank          | 1            | 0.0         | [0.55]               | ""
  sticky         | 25           | 400.0       | [0.55]               | `, "jam_percent": 65`
  in_tube        | 25           | 400.0       | [0.55]               | `, "holder": "tube"`
  iron           | 25           | 400.0       | [0.55]               | `, "wavelength": 1.789`
  crowded        | 40           | 600.0       | [0.0, 0.5, 0.6, 1.0] | ""
  searched_blank | 1            | 0.0         | [0.55]               | ""
  searched       | 25           | 200.0       | [0.0, 0.5]           | ""
}

fn SampleKind.has_targets(self) -> Bool { self is :searched | :searched_blank }

type Instruments = List<InstrumentKind> where it.size <= 4
type Samples = List<SampleKind> where it.size <= 6
type Minutes = Int where 1 <= it <= 40
type Degrees = Int where 1 <= it <= 178
type Width = Int where 1 <= it <= 12
type SurveyMs = Int where 1 <= it <= 3000

fn tray_with(
  instruments: [InstrumentKind],
  samples: [SampleKind],
  minutes: Int,
  survey: Survey,
) -> Tray {
  tray_of(
    minutes,
    List.filled_by(
      instruments.size,
      at => instrument("i{at}", instruments[at].wavelength, instruments[at].more),
    ),
    List.filled_by(
      samples.size,
      at => sample(
        "s{at}",
        samples[at].clarity,
        lines_of(samples[at], survey),
        samples[at].more + targets_of(samples[at], survey),
      ),
    ),
    survey,
  )
}

// Each place gets a line for each wavelength, so that it has a peak on any instrument.
fn lines_of(kind: SampleKind, survey: Survey) -> List<(F64, F64)> {
  kind.places.flat_map(place => {
    angle = F64(survey.from) + 0.2 + place * (F64(survey.to - survey.from) - 0.4)
    [1.5406, 1.789].map(wavelength => (spacing_for(angle, wavelength), kind.height))
  })
}

// The targets are as near each end as they may be, and in the middle. Only copper is sure to have
// them in range.
fn targets_of(kind: SampleKind, survey: Survey) -> Text {
  if not kind.has_targets() { return "" }

  (from, to) = (F64(survey.from), F64(survey.to))
  wanted = [(from + 0.401, 30), ((from + to) / 2.0, 60), (to - 0.401, 10)]
  `, "wavelength": 1.5406` + targets_at(wanted)
}

// A sample is urgent if the bit at its position is set.
fn with_urgent(take tray: Tray, bits: u16) -> Tray {
  var marked = tray
  for at in 0..marked.samples.size { marked.samples[at].urgent = (bits >> at) & 1 == 1 }
  marked
}

// Plays a night and audits it. Its report has to agree with its log, and the instruments' tasks
// have to give the same night as one task does.
fn checked_night(tray: Tray, seed: Int = 1) -> Night {
  night = play(tray, seed)
  check_night(night)
  check_report(night)
  expect lab.run(tray, seed).ended == night.ended
  night
}

// A sample's row gives the scans and the counting time that the log has at the row's wavelength.
fn check_report(night: Night) {
  rows = results.of(night).report.lines().map(line => line.words().map(word => "{word}"))
  for at in 0..night.samples.size {
    [_, wavelength, _, _, _, _, scans, counting, ..] = rows[at + 1] else panic("a row is whole")
    own = night.ended.filter(
      report => report.order.job.sample == at and not report.outcome.counts().is_empty()
    )
    shown = own.filter(report => {
      machine = night.tray.instruments[report.order.job.instrument]
      machine.wavelength.text().without_trailing_zeros() == wavelength
    })

    seconds =
      shown.sum(report => report.outcome.counts().size * report.order.job.sweep.dwell_ms) / 1000
    expect scans == "{shown.size}" and shown.is_empty() == own.is_empty()
    expect counting.split(':').map(part => part.to_int())
      == [seconds / 3600, seconds / 60 % 60, seconds % 60]
  }
}

// Each request that only lacks more counting is given the true reason why it didn't get it.
// Returns false if there's no such request.
fn check_reasons(night: Night, was_stopped: Bool) -> Bool {
  report = results.of(night).report
  true_reason = if was_stopped {
    "stopped early"
  } else if report.contains("not met: survey unfinished") {
    "held for other surveys"
  } else {
    "out of time"
  }

  given = ["stopped early", "held for other surveys", "out of time"].filter(
    reason => report.contains("not met: {reason}")
  )
  expect given.all(reason => reason == true_reason)
  not given.is_empty()
}

// Nights of any shape

test "any night keeps the rules" (
  instruments: Instruments,
  samples: Samples,
  minutes: Minutes,
  from: Degrees,
  width: Width,
  survey_ms: SurveyMs,
  seed: u8,
  stop_after: u8,
) {
  set_time_limit(120s)
  survey = Survey { from, to: min(from + width, 179), ms: survey_ms }
  tray = tray_with(instruments, samples, minutes, survey)
  night = checked_night(tray, seed)
  _ = check_reasons(play(tray, seed, stop_after), was_stopped: stop_after < night.ended.size)
}

// Drawn nights are mostly small, so these have every kind of instrument and sample at once.
test "a busy night keeps the rules, whatever its angles and its survey time" {
  set_time_limit(120s)
  (from, to) = each((1, 2), (20, 24), (177, 179))
  (ms, minutes) = each((1, 20), (100, 30), (7000, 240), (3_600_000, 10_080))
  with_targets = each(false, true)
  samples = SampleKind.all.filter(kind => with_targets or not kind.has_targets())
  night = checked_night(tray_with(InstrumentKind.all, samples, minutes, Survey { from, to, ms }))

  // With an hour at each step, only the narrowest range of the smaller tray is surveyed in a week.
  expect night.started.any(order => order.job.purpose is :rescan)
    == (ms < 3_600_000 or to - from == 1 and not with_targets)
}

test "a night over the widest range of angles keeps the rules" {
  set_time_limit(120s)
  night = checked_night(tray_with([:bright, :flaky], [:hopeless, :in_tube], 20, Survey {
    from: 1,
    to: 179,
    ms: 30,
  }))

  expect night.started.any(order => order.job.purpose is :rescan)
}

// Few drawn nights have a survey that starts again at another wavelength.
test "a night keeps the rules when an instrument breaks down partway through a survey" {
  (minutes, patterns) = each((4, 1), (20, 2))
  tray = tray_with([:broken, :copper], [:strong, :faint], minutes, Survey {})
  nights = List.filled_by(10, seed => checked_night(tray, seed))
  expect nights.any(night => night.samples[1].patterns.size == patterns)
}

// Nights that are cut short

test "a survey that would end just at morning is begun, and a longer one isn't" {
  // 120 s to change, 9 s to set up, and 51 steps of a second each make three minutes.
  (ms, surveys) = each((1000, 1), (1001, 0))
  machine = instrument("cu", more: `, "setup_seconds": 9`)
  night =
    checked_night(tray_of(3, [machine], [sample("s", 5, [])], Survey { from: 20, to: 21, ms }))
  expect night.started.size == surveys
}

test "wherever a night is stopped or held up, a request that isn't met is told why" {
  set_time_limit(120s)
  samples: List<SampleKind> = [:hopeless, :faint] + List.filled(each(0, 1, 9), SampleKind.in_tube)
  tray = tray_with([:copper, :flaky, :bright], samples, 6, Survey { from: 20, to: 24 })
  reports = play(tray).ended.size
  for stop_after in 0..reports {
    _ = check_reasons(play(tray, 1, stop_after), was_stopped: true)
  }

  expect check_reasons(play(tray), was_stopped: false)
}

// Second looks

// Few drawn nights have blank samples, a dim instrument and a brighter one.
test "a night keeps the rules when a dim instrument does most of the surveys" {
  set_time_limit(120s)
  brighter: List<InstrumentKind> =
    each([:copper, :bright], [:bright_flaky, :bright_flaky], [:bright_broken, :bright_flaky])
  minutes = each(4, 6, 9)
  tray = tray_with(
    brighter + [InstrumentKind.dim],
    [:blank, :faint, :blank, :sticky, :hopeless, :faint],
    minutes,
    Survey { from: 20, to: 22 },
  )
  nights = List.filled_by(12, seed => checked_night(tray, seed))
  expect nights.any(night => night.started.any(order => order.job.purpose is :second_look))
}

test "a night keeps the rules when blank samples have targets and are owed second looks" {
  set_time_limit(120s)
  tray = tray_with(
    [each(InstrumentKind.bright, :bright_flaky), :dim, :dim],
    [:searched_blank, :searched, :searched_blank, :faint, :searched_blank],
    each(4, 20),
    Survey { from: 20, to: 22 },
  )
  nights = List.filled_by(8, seed => checked_night(tray, seed))
  purposes = nights.flat_map(night => night.started.map(order => order.job.purpose))
  expect purposes.has(:second_look) and purposes.has(:rescan)
}

test "a night keeps the rules when urgent samples hold up the second looks" {
  set_time_limit(120s)
  brightest: List<InstrumentKind> = each([:bright], [:bright, :bright_flaky])
  plain = tray_with(
    brightest + [InstrumentKind.dim, :dim],
    [each(SampleKind.hopeless, :crowded), :in_tube, :searched_blank, :searched, :searched_blank],
    20,
    Survey { from: 20, to: 22 },
  )
  tray = with_urgent(plain, each(0b00001, 0b00011, 0b00111))
  for seed in 0..4 { _ = checked_night(tray, seed) }
}

// Urgent samples

test "any night with urgent samples keeps the rules" (
  instruments: Instruments,
  samples: Samples,
  urgent_bits: u16,
  minutes: Minutes,
  seed: u8,
) {
  set_time_limit(120s)
  tray =
    with_urgent(tray_with(instruments, samples, minutes, Survey { from: 20, to: 22 }), urgent_bits)
  _ = checked_night(tray, seed)
}

// Urgent and ordinary samples compete for surveys, second looks and rescans here.
test "a busy night keeps the rules, whichever of its samples are urgent" {
  set_time_limit(120s)
  instruments: List<InstrumentKind> =
    each(InstrumentKind.all.map(kind => kind), [:bright_flaky, :dim, :dim])
  plain = tray_with(instruments, SampleKind.all, each(8, 20), Survey { from: 20, to: 22 })
  tray = with_urgent(plain, each(0b00000_00100, 0b01010_10101, 0b10101_01010, 0b11111_10011))
  _ = checked_night(tray)
}

test "if every sample is urgent, the night is the same as if none were" (
  instruments: Instruments,
  samples: Samples,
  minutes: Minutes,
  seed: u8,
) {
  set_time_limit(120s)
  plain = tray_with(instruments, samples, minutes, Survey { from: 20, to: 22 })
  expect lab.run(with_urgent(plain, 0xffff), seed).ended == lab.run(plain, seed).ended
}

test "an urgent sample isn't passed over when its scan ends at the same moment as another" {
  // A survey on a takes 252 s, and so do the three jams after which b gives up.
  a = instrument("a", more: `, "change_seconds": 200, "setup_seconds": 1`)
  b = instrument("b", more: `, "change_seconds": 84`)
  samples = [
    sample("first", 5, []),
    sample("second", 5, []),
    sample("stuck", 5, [], `, "urgent": true, "jam_percent": 100`),
  ]
  tray = tray_of(20, each([a, b], [b, a]), samples, Survey { from: 20, to: 21, ms: 1000 })
  night = checked_night(tray)
  expect night.started
      .filter(order => order.starts_at == 252_000)
      .map(order => (tray.instruments[order.job.instrument].name, order.job.sample))
      .sorted()
    == [("a", 2), ("b", 1)]
}
