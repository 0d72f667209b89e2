import sim
import ./helpers { instrument, play, sample, tray_of, urgent }

fn busy_tray() -> Tray {
  faults = `, "aborts_per_hour": 30`
  tray_of(
    20,
    [instrument("cu-1", more: faults), instrument("cu-2"), instrument("co", "1.789", faults)],
    ["a", "b", "c", "d"].map(name => sample(name, 20, [(3.343, 350.0)], `, "jam_percent": 20`)),
  )
}

test "whatever order the tasks run in, the night is the same as in one task" {
  set_time_limit(120s)
  speed: Int? = each(none, 100_000)
  night = simulate(only: [], () => run(busy_tray(), 3, speed))
  expect night.ended == play(busy_tray(), 3).ended
}

test "whatever order the tasks run in, ordinary samples wait for an urgent scan that's ending" {
  set_time_limit(120s)

  // Only the last instrument takes the urgent sample, and all three first surveys end together.
  tubes = instrument("tubes", more: `, "holders": ["flat", "tube"]`)
  samples = ["a", "b", "c", "d"].map(name => sample(name, 20, [(3.343, 350.0)]))
  tray = tray_of(
    12,
    [instrument("cu-1"), instrument("cu-2"), tubes],
    samples + [sample("u", 40, [(3.343, 350.0)], urgent + `, "holder": "tube"`)],
  )
  expected = play(tray).ended
  expect expected[..3].map(report => (report.order.job.sample, report.ended_at))
    == [(0, 185_100), (1, 185_100), (4, 185_100)]
  speed: Int? = each(none, 100_000)
  expect simulate(only: [], () => run(tray, 1, speed)).ended == expected
}

test "instruments spend their time side by side" {
  sim.set_max_delay(0ms)
  before = Clock.monotonic()
  night = run(busy_tray(), 3, speed: 10)
  expect (Clock.monotonic() - before).ms() == night.now / 10
  expect night.ended.sum(report => report.ended_at - report.order.starts_at) > night.now * 3 / 2
}

test "a night that's canceled has just the reports that had come in" {
  sim.set_max_delay(0ms)
  night = tasks.limit_waits(200s, () => run(busy_tray(), 3, speed: 1))
  expect night.ended.size > 0
  expect night.ended == play(busy_tray(), 3).ended.filter(report => report.ended_at < 200_000)
}

test "a night with no instruments or no samples ends at once" {
  expect run(tray_of(60, [], [sample("a", 5, [])]), 1).started.is_empty()
  expect run(tray_of(60, [instrument("cu")], []), 1).started.is_empty()
}
