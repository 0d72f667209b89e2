// How the night copes with jams, aborts and breakdowns.
import ./fixtures { clarities, counts_with, end_scan, faint }
import /src/helpers { Survey, instrument, play, tray_of }
import /src/planner { Planner }

// The average time that a demanding request takes. If a breakdown leaves it unmet, that's all
// night.
fn mean_ms(instruments: [Text]) -> Int {
  tray = tray_of(600, instruments, [faint("s", 150)], Survey { from: 24, to: 28, ms: 1000 })
  times = List.filled_by(5, seed => {
    night = play(tray, seed)
    if night.stations.any(station => station.is_in_service()) { night.now } else { tray.morning() }
  })

  times.sum() / 5
}

test "a sample that always jams is tried three times on each instrument, and holds nobody up" {
  night = play(
    tray_of(
      60,
      [instrument("a"), instrument("b")],
      [faint("stuck", 30, `, "jam_percent": 100`), faint("good", 30)],
    )
  )
  expect night.started.count(order => order.job.sample == 0) == 6
  expect clarities(night, 1).min() is some(lowest) and lowest >= 30.0
}

test "a survey on an instrument that breaks down starts again at another wavelength" {
  flaky = instrument("cu", more: `, "aborts_per_hour": 36000, "change_seconds": 1`)

  // The other is so slow to load that the survey stays where it is until the breakdown.
  slow = instrument("co", "1.789", `, "change_seconds": 7000`)
  tray = tray_of(600, [flaky, slow], [faint("s", 30)])
  nights = List.filled_by(10, seed => play(tray, seed))
  for night in nights {
    expect not night.stations[0].is_in_service()
    expect night.samples[0].surveyed()?.wavelength == 1.789
    expect clarities(night, 0).min() is some(lowest) and lowest >= 30.0
  }

  // On some nights, it breaks down before it has counted anything.
  expect nights.any(
    night => night.samples[0].patterns.map(pattern => pattern.wavelength) == [1.5406, 1.789]
  )
}

test "a survey begins on a faulty instrument if nothing better is free, and moves if that's quicker" {
  (steps_done, next_instrument) = each((10, 1), (590, 0))
  instruments = [instrument("faulty", more: `, "aborts_per_hour": 2000`), instrument("sound")]
  var planner = Planner.new(tray_of(600, instruments, [faint("a", 5), faint("b", 5)]))
  expect planner.start_jobs().map(order => (order.job.instrument, order.job.sample))
    == [(1, 0), (0, 1)]
  expect end_scan(edit planner, 1, :complete(counts_with(601, 100))).is_empty()
  [rest] = end_scan(edit planner, 0, :aborted(counts_with(steps_done, 100))) else panic("one job")
  expect (rest.instrument, rest.sweep.first_step) == (next_instrument, steps_done)
}

test "frequent aborts slow a request down, but don't stop it" {
  night = play(tray_of(120, [instrument("cu", more: `, "aborts_per_hour": 60`)], [faint("s", 150)]))
  expect night.ended.count(report => report.outcome is :aborted(_)) > 5
  expect clarities(night, 0).min() is some(lowest) and lowest >= 150.0
}

test "a long request doesn't put an instrument that often aborts out of service" {
  set_time_limit(120s)
  machine = instrument("cu", more: `, "aborts_per_hour": 120`)
  night = play(tray_of(480, [machine], [faint("s", 500)]), each(1..=3))
  expect night.stations[0].is_in_service()
  expect clarities(night, 0).min() is some(lowest) and lowest >= 500.0
}

// This goes by the clock, and not by the planner's estimates. The survey is chosen for its own
// speed, so the sample may need one more change than it would on the better instrument alone.
test "two instruments take little longer than the better one alone, whichever aborts" {
  set_time_limit(120s)
  (aborts, brightness) = (each(5, 60, 200, 600, 2000), each(50, 100, 200, 1000))
  faulty =
    instrument("faulty", more: ", \"aborts_per_hour\": {aborts}, \"brightness\": {brightness}")
  sound = instrument("sound")
  limit = min(mean_ms([faulty]), mean_ms([sound])) * 11 / 10 + 120_000
  expect mean_ms([faulty, sound]) <= limit and mean_ms([sound, faulty]) <= limit
}
