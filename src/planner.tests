import ./helpers { Survey, instrument, lines_at, play, sample, targets_at, tray_of, urgent }
import ./orders { Outcome }

// Its peak has a clarity of about 10 after the survey, and is at step 332 for 1.5406 Å.
fn faint(name: Str, clarity: Int, more: Str = "") -> Text {
  sample(name, clarity, [(3.343, 350.0)], more)
}

fn Night.jobs(self, purpose: orders.Purpose) -> List<Job> {
  @started.map(order => order.job).filter(job => job.purpose == purpose)
}

fn Night.clarities(self, sample: Size) -> List<F64> {
  pattern = @samples[sample].surveyed() else panic("it wasn't surveyed")
  peaks.find(pattern.bins).map(peak => peak.clarity)
}

test "a faint peak gets the counting, and a strong one gets none" {
  night =
    play(tray_of(600, [instrument("cu")], [sample("s", 50, [(3.343, 350.0), (4.255, 90_000.0)])]))
  bins = night.samples[0].patterns[0].bins
  expect night.clarities(0).size == 2 and night.clarities(0).all(clarity => clarity >= 50.0)
  expect bins[332].ms > 2000 and bins[43].ms == 100
  expect night.jobs(:rescan).all(job => job.sweep.steps <= 60)
  expect night.now < 10 * 60_000  // It stops when there's nothing left to do.
}

test "a faint peak in a crowd is rescanned without the strong ones around it" {
  lines = List.filled_by(30, at => (22.0 + 0.28 * F64(at), if at == 15 { 300.0 } else { 50_000.0 }))
  night = play(tray_of(15, [instrument("cu")], [sample("s", 50, lines_at(lines))]))
  expect night.jobs(:rescan).map(job => job.sweep.steps).max() is some(widest) and widest <= 39
  expect night.clarities(0).size == 30 and night.clarities(0).all(clarity => clarity >= 50.0)
}

test "instruments survey at the same time, and the sample with the least choice goes first" {
  night = play(
    tray_of(
      60,
      [instrument("cu"), instrument("co", "1.789")],
      [faint("any", 5), faint("copper", 5, `, "wavelength": 1.5406`)],
    )
  )
  expect night.started[..2].map(order => (order.job.instrument, order.job.sample, order.starts_at))
    == [(0, 1, 0), (1, 0, 0)]
}

test "nobody is rescanned if the surveys don't all fit" {
  night = play(tray_of(9, [instrument("cu")], [faint("a", 50), faint("b", 50), faint("c", 50)]))
  expect night.jobs(:survey).size == 2 and night.jobs(:rescan).is_empty()
}

test "a sample that always jams is tried three times on each instrument, and holds nobody up" {
  night = play(
    tray_of(
      60,
      [instrument("a"), instrument("b")],
      [faint("stuck", 30, `, "jam_percent": 100`), faint("good", 30)],
    )
  )
  expect night.started.count(order => order.job.sample == 0) == 6
  expect night.clarities(1).min() is some(lowest) and lowest >= 30.0
}

test "a survey on an instrument that breaks down starts again at another wavelength" {
  flaky = instrument("cu", more: `, "aborts_per_hour": 36000, "change_seconds": 1`)

  // The other is so slow to load that the survey stays where it is until the breakdown.
  slow = instrument("co", "1.789", `, "change_seconds": 7000`)
  tray = tray_of(600, [flaky, slow], [faint("s", 30)])
  nights = List.filled_by(10, seed => play(tray, seed))
  for night in nights {
    expect not night.stations[0].is_in_service()
    expect night.samples[0].surveyed()?.wavelength == 1.789
    expect night.clarities(0).min() is some(lowest) and lowest >= 30.0
  }

  // On some nights, it breaks down before it has counted anything.
  expect nights.any(
    night => night.samples[0].patterns.map(pattern => pattern.wavelength) == [1.5406, 1.789]
  )
}

test "a hopeless request only gets the time that's left over" {
  night =
    play(tray_of(30, [instrument("cu")], [faint("hopeless", 5000), faint("a", 60), faint("b", 40)]))
  expect night.clarities(1).all(clarity => clarity >= 60.0)
  expect night.clarities(2).all(clarity => clarity >= 40.0)
  expect night.jobs(:rescan).last()?.sample == 0
  expect night.tray.morning() - night.now < 6000
}

test "a sample moves to a brighter instrument only if that's worth the change" {
  (clarity, last_instrument) = each((20, 0), (500, 1))
  instruments = [instrument("dim"), instrument("bright", more: `, "brightness": 1000`)]
  night = play(tray_of(600, instruments, [faint("s", clarity)]))
  expect night.started[0].job.instrument == 0
  expect night.jobs(:rescan).last()?.instrument == last_instrument
}

test "frequent aborts slow a request down, but don't stop it" {
  night = play(tray_of(120, [instrument("cu", more: `, "aborts_per_hour": 60`)], [faint("s", 150)]))
  expect night.ended.count(report => report.outcome is :aborted(_)) > 5
  expect night.clarities(0).min() is some(lowest) and lowest >= 150.0
}

test "a long request doesn't put an instrument that often aborts out of service" {
  set_time_limit(120s)
  machine = instrument("cu", more: `, "aborts_per_hour": 120`)
  night = play(tray_of(480, [machine], [faint("s", 500)]), each(1..=3))
  expect night.stations[0].is_in_service()
  expect night.clarities(0).min() is some(lowest) and lowest >= 500.0
}

// Ends the instrument's scan a second from now, and returns the jobs that then start.
fn Planner.end(edit self, instrument: Size, take outcome: Outcome) -> List<Job> {
  order = @night.stations[instrument].running else panic("the instrument is idle")
  @finish(Report { order, ended_at: @night.now + 1000, outcome })
  @start_jobs().map(started => started.job)
}

// Counts with no noise, which are `height` above the background around step 100.
fn counts_with(steps: Size, background: Size, height: Size = 0) -> List<Size> {
  List.filled_by(steps, step => Size(background + if 97 <= step <= 103 { height } else { 0 }))
}

// A count for each millisecond, which is the rate of a survey's 100 at each step.
fn only_background(job: Job) -> Outcome {
  :complete(counts_with(job.sweep.steps, job.sweep.dwell_ms))
}

fn look(instrument: Size, sample: Size, first_step: Size = 0) -> Job {
  sweep = Sweep { first_step, steps: 601 - first_step, dwell_ms: 100 }
  Job { instrument, sample, purpose: :second_look, sweep }
}

// Instrument 0 is surveying the only sample, and the others are brighter but slower to load.
fn surveying_on_dim(brighter: [Int]) -> Planner {
  dim = instrument("dim", more: `, "change_seconds": 1`)
  others = List.filled_by(
    brighter.size,
    at => instrument("i{at}", more: ", \"brightness\": {brighter[at]}"),
  )
  var planner = Planner.new(tray_of(600, [dim] + others, [faint("s", 50)]))
  _ = planner.start_jobs()
  planner
}

test "a sample is owed a second look once its last hint is dismissed, and only one" {
  var planner = surveying_on_dim([200])
  [rescan] = planner.end(0, :complete(counts_with(601, 100, height: 14))) else panic("one job")
  expect rescan.purpose is :rescan
  expect planner.end(0, only_background(rescan)) == [look(1, 0)]
  expect planner.end(1, :complete(counts_with(601, 200))).is_empty()
}

test "an instrument that counted nothing doesn't make a survey dim, but one step does" {
  steps = each(0, 1)
  expected: List<Job> = if steps == 0 { [] } else { [look(1, 0)] }
  var planner = surveying_on_dim([200])
  _ = planner.end(0, :aborted(counts_with(steps, 100)))
  while planner.night.stations[0].is_in_service() { _ = planner.end(0, :aborted([])) }
  expect planner.end(1, :complete(counts_with(601 - steps, 200))) == expected
}

test "the next brightest takes over a second look, for as long as it beats the survey's" {
  var planner = surveying_on_dim([200, 400])
  expect planner.end(0, :complete(counts_with(601, 100))) == [look(2, 0)]
  for _ in 0..2 { expect planner.end(2, :jammed) == [look(2, 0)] }
  expect planner.end(2, :jammed) == [look(1, 0)]

  // It shows a peak, which is only rescanned once nothing can finish the second look.
  expect planner.end(1, :aborted(counts_with(300, 200, height: 200))) == [look(1, 0, 300)]
  for _ in 0..4 { expect planner.end(1, :aborted([])) == [look(1, 0, 300)] }
  expect planner.end(1, :aborted([])).map(job => (job.instrument, job.purpose)) == [(0, :rescan)]
}

test "the rest of a second look takes its turn, and no rescan gets in its way" {
  quick = `, "change_seconds": 1`
  instruments = [
    instrument("a", more: quick),
    instrument("b", more: quick),
    instrument("bright", more: `, "brightness": 200`),
  ]
  var planner = Planner.new(tray_of(600, instruments, [faint("first", 50), faint("second", 50)]))
  _ = planner.start_jobs()
  expect planner.end(1, :complete(counts_with(601, 100))).is_empty()
  [second_look, rescan] =
    planner.end(0, :complete(counts_with(601, 100, height: 14))) else panic("two jobs")
  expect second_look == look(2, 1) and rescan.sample == 0

  // The first sample turns blank, and then the second one's look is aborted after it shows a peak.
  expect planner.end(0, only_background(rescan)).is_empty()
  expect planner.end(2, :aborted(counts_with(300, 200, height: 200))) == [look(2, 0)]
  expect planner.end(2, :complete(counts_with(601, 200))) == [look(2, 1, 300)]
  expect planner.end(2, :complete(counts_with(301, 200))).map(job => (job.sample, job.purpose))
    == [(1, :rescan)]
}

// Each target is a step and a limit.
fn at_steps(wanted: [(Int, Int)]) -> Text {
  targets_at(wanted.map(((step, limit)) => (20.0 + F64(step) / 50.0, limit)))
}

test "undecided targets go first, with the least ceiling for its limit first, and then peaks" {
  wanted = at_steps([(200, 100), (300, 1000), (400, 200), (110, 1), (100, 1)])
  var planner = Planner.new(tray_of(600, [instrument("cu")], [faint("s", 50, wanted)]))
  _ = planner.start_jobs()
  [first] = planner.end(0, :complete(counts_with(601, 100, height: 50))) else panic("one job")
  [second] = planner.end(0, only_background(first)) else panic("one job")
  [third] = planner.end(0, only_background(second)) else panic("one job")
  expect [first, second, third].map(job => (job.purpose, job.sweep.first_step, job.sweep.steps))
    == [(:rescan, 381, 39), (:rescan, 181, 39), (:rescan, 81, 39)]
}

test "a target that would take all night only gets the time that's left over" {
  samples = [faint("hopeless", 5, at_steps([(100, 1)])), faint("a", 60), faint("b", 40)]
  night = play(tray_of(30, [instrument("cu")], samples), each(1..=5))
  expect night.clarities(1).all(clarity => clarity >= 60.0)
  expect night.clarities(2).all(clarity => clarity >= 40.0)
  expect night.jobs(:rescan).last()?.sample == 0
  expect night.tray.morning() - night.now < 6000
}

test "a target waits for its sample's second look, even with an instrument idle" {
  dim = instrument("dim", more: `, "change_seconds": 1`)
  twin = instrument("twin", more: `, "change_seconds": 1`)
  bright = instrument("bright", more: `, "brightness": 200`)
  samples = [faint("first", 5), faint("second", 5, at_steps([(300, 100)]))]
  var planner = Planner.new(tray_of(600, [dim, twin, bright], samples))
  _ = planner.start_jobs()
  expect planner.end(1, :complete(counts_with(601, 100))).is_empty()
  expect planner.end(0, :complete(counts_with(601, 100))) == [look(2, 0)]
  expect planner.end(2, :complete(counts_with(601, 200))) == [look(2, 1)]
  expect planner.end(2, :complete(counts_with(601, 200))).map(job => (job.sample, job.purpose))
    == [(1, :rescan)]
}

test "a demanding request that's urgent goes ahead of the quick ones, and stops once it's clear" {
  samples = [faint("a", 30), faint("b", 30), faint("demanding", 150, urgent)]
  night = play(tray_of(60, [instrument("cu")], samples))
  expect night.jobs(:survey).map(job => job.sample) == [2, 0, 1]

  // It's loaded again, though the last survey left b in place.
  rescanned = night.jobs(:rescan).map(job => job.sample)
  expect rescanned.first() == 2 and rescanned.last() != 2
  expect rescanned == rescanned.sorted_by(sample => sample != 2)
  expect night.clarities(2).min() is some(lowest) and 150.0 <= lowest < 165.0
}

test "a hopeless request that's urgent keeps its instrument until morning, after the surveys" {
  night = play(tray_of(30, [instrument("cu")], [faint("a", 40), faint("hopeless", 5000, urgent)]))
  expect night.jobs(:survey).map(job => job.sample) == [1, 0]
  expect night.jobs(:rescan).all(job => job.sample == 1)
  expect night.tray.morning() - night.now < 6000
}

test "an urgent sample gets no extra time if an ordinary survey doesn't fit" {
  samples = [faint("a", 50), faint("b", 50), faint("c", 50, urgent)]
  night = play(tray_of(9, [instrument("cu")], samples))
  expect night.started.map(order => (order.job.sample, order.job.purpose))
    == [(2, :survey), (0, :survey)]
}

test "an urgent rescan goes ahead of an ordinary second look" {
  instruments = [
    instrument("dim", more: `, "change_seconds": 1`),
    instrument("bright", more: `, "brightness": 200, "holders": ["flat", "tube"]`),
  ]
  samples = [faint("blank", 50), faint("weak", 50, urgent + `, "holder": "tube"`)]
  var planner = Planner.new(tray_of(600, instruments, samples))
  _ = planner.start_jobs()
  expect planner.end(0, :complete(counts_with(601, 100))).is_empty()
  [rescan] = planner.end(1, :complete(counts_with(601, 200, height: 20))) else panic("one job")
  expect (rescan.sample, rescan.purpose) == (1, :rescan)

  // That dismisses its hint, so it needs no more.
  expect planner.end(1, :complete(counts_with(rescan.sweep.steps, 2 * rescan.sweep.dwell_ms)))
    == [look(1, 0)]
}

test "a sample that's rescanned meanwhile is still owed its second look, even if that shows a peak" {
  instruments = [
    instrument("dim", more: `, "change_seconds": 1`),
    instrument("bright", more: `, "brightness": 200, "holders": ["flat", "tube"]`),
  ]
  samples = [
    faint("blank", 50, at_steps([(100, 100)])),
    faint("weak", 50, urgent + `, "holder": "tube"`),
  ]
  var planner = Planner.new(tray_of(600, instruments, samples))
  _ = planner.start_jobs()
  expect planner.end(0, :complete(counts_with(601, 100))).is_empty()
  [first, second] =
    planner.end(1, :complete(counts_with(601, 200, height: 20))) else panic("two jobs")
  expect (first.sample, second.sample, second.purpose) == (1, 0, :rescan)

  // The rescan shows a weak peak at the target, which gets another while the wait lasts.
  ms = second.sweep.dwell_ms
  with_peak = List.filled_by(39, at => Size(if 16 <= at <= 22 { ms + ms / 5 } else { ms }))
  [third] = planner.end(0, :complete(with_peak)) else panic("one job")
  expect third.purpose is :rescan and planner.night.clarities(0)[0] >= 5.0
  expect planner.end(1, :complete(counts_with(first.sweep.steps, 2 * first.sweep.dwell_ms)))
    .is_empty()
  expect planner.end(0, :aborted([])) == [look(1, 0)]
}

test "an urgent sample waits for an ordinary scan that's under way" {
  instruments = [
    instrument("dim", more: `, "change_seconds": 1`),
    instrument("twin", more: `, "change_seconds": 1`),
    instrument("bright", more: `, "brightness": 200`),
  ]
  var planner =
    Planner.new(tray_of(600, instruments, [faint("first", 50), faint("second", 50, urgent)]))
  _ = planner.start_jobs()
  expect planner.end(1, :complete(counts_with(601, 100))).is_empty()
  [rescan, second_look] =
    planner.end(0, :complete(counts_with(601, 100, height: 14))) else panic("two jobs")
  expect rescan.sample == 1 and second_look == look(2, 0)

  // It turns blank, and then goes ahead of the rest of the other's second look.
  expect planner.end(rescan.instrument, only_background(rescan)).is_empty()
  expect planner.end(2, :aborted(counts_with(300, 200))) == [look(2, 1)]
  expect planner.end(2, :complete(counts_with(601, 200))) == [look(2, 0, 300)]
}

// The average time that a demanding request takes. If a breakdown leaves it unmet, that's all
// night.
fn mean_ms(instruments: [Text]) -> Int {
  tray = tray_of(600, instruments, [faint("s", 150)], Survey { from: 24, to: 28, ms: 1000 })
  times = List.filled_by(5, seed => {
    night = play(tray, seed)
    if night.stations.any(station => station.is_in_service()) { night.now } else { tray.morning() }
  })

  times.sum() / 5
}

// This goes by the clock, and not by the planner's estimates. The survey is chosen for its own
// speed, so the sample may need one more change than it would on the better instrument alone.
test "two instruments take little longer than the better one alone, whichever aborts" {
  set_time_limit(120s)
  (aborts, brightness) = (each(5, 60, 200, 600, 2000), each(50, 100, 200, 1000))
  faulty =
    instrument("faulty", more: ", \"aborts_per_hour\": {aborts}, \"brightness\": {brightness}")
  sound = instrument("sound")
  limit = min(mean_ms([faulty]), mean_ms([sound])) * 11 / 10 + 120_000
  expect mean_ms([faulty, sound]) <= limit and mean_ms([sound, faulty]) <= limit
}

test "a survey begins on a faulty instrument if nothing better is free, and moves if that's quicker" {
  (steps_done, next_instrument) = each((10, 1), (590, 0))
  instruments = [instrument("faulty", more: `, "aborts_per_hour": 2000`), instrument("sound")]
  var planner = Planner.new(tray_of(600, instruments, [faint("a", 5), faint("b", 5)]))
  expect planner.start_jobs().map(order => (order.job.instrument, order.job.sample))
    == [(1, 0), (0, 1)]
  expect planner.end(1, :complete(counts_with(601, 100))).is_empty()
  [rest] = planner.end(0, :aborted(counts_with(steps_done, 100))) else panic("one job")
  expect (rest.instrument, rest.sweep.first_step) == (next_instrument, steps_done)
}

test "a second look goes to the brightest, and only then to the soundest" {
  (brightness, looker) = each((200, 2), (201, 1))
  instruments = [
    instrument("dim", more: `, "change_seconds": 1`),
    instrument("faulty", more: ", \"aborts_per_hour\": 600, \"brightness\": {brightness}"),
    instrument("sound", more: `, "brightness": 200`),
  ]
  var planner = Planner.new(tray_of(600, instruments, [faint("s", 50)]))
  _ = planner.start_jobs()
  expect planner.end(0, :complete(counts_with(601, 100))) == [look(looker, 0)]
}
