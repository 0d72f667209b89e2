import ./helpers { instrument, sample, tray_of }
import ./orders { Job, Sweep }

fn survey(id: Size, needs_change: Bool = true) -> Order {
  sweep = Sweep { first_step: 0, steps: 601, dwell_ms: 100 }
  Order {
    id,
    job: Job { instrument: 0, sample: 0, purpose: :survey, sweep },
    starts_at: 1000,
    needs_change,
  }
}

test "counts have a variance equal to their mean" {
  mean = each(0.3, 12.0, 199.0, 5000.0)
  var rng = random.new(1)
  draws = List.filled_by(20_000, _ => F64(poisson(edit rng, mean)))
  expect (draws.sum() / 20_000.0 / mean - 1.0).abs() < 0.04
  expect (draws.sum(draw => (draw - mean).powi(2)) / 20_000.0 / mean - 1.0).abs() < 0.06
}

test "a peak's place depends on the wavelength, and its size on the brightness" {
  (wavelength, brightness, step) = each(("1.5406", 100, 332), ("1.789", 300, 552))
  tray = tray_of(
    60,
    [instrument("a", wavelength, ", \"brightness\": {brightness}")],
    [sample("quartz", 5, [(3.343, 1_000_000.0)])],
  )
  report = carry_out(tray, 1, survey(0))
  counts = report.outcome.counts()
  expect counts.find_max_by(it => it) == step
  expect (counts[step] - 1000 * brightness).abs() < 30 * brightness
}

test "a scan takes its setup and its counting, and a sample change if it needs one" {
  tray = tray_of(60, [instrument("a")], [sample("s", 5, [])])
  expect carry_out(tray, 1, survey(0)).ended_at == 1000 + 120_000 + 5000 + 60_100
  expect carry_out(tray, 1, survey(0, needs_change: false)).ended_at == 1000 + 5000 + 60_100
}

test "only a sample change can jam" {
  tray = tray_of(60, [instrument("a")], [sample("s", 5, [], `, "jam_percent": 100`)])
  expect carry_out(tray, 1, survey(0))
    == Report { order: survey(0), ended_at: 121_000, outcome: :jammed }
  expect carry_out(tray, 1, survey(0, needs_change: false)).outcome is :complete(_)
}

test "an aborted scan keeps the steps that it finished" {
  tray = tray_of(60, [instrument("a", more: `, "aborts_per_hour": 60`)], [sample("s", 5, [])])
  var aborts = 0
  for id in 0..200 {
    report = carry_out(tray, 1, survey(id))
    :aborted(counts) = report.outcome else continue
    aborts += 1
    expect counts.size < 601 and counts.size == (report.ended_at - 126_000) / 100
  }

  expect 105 <= aborts <= 145  // 1 - 1/e of 200 is 126.
}

test "a seed repeats a scan, and each order has its own noise" {
  tray = tray_of(60, [instrument("a")], [sample("s", 5, [])])
  expect carry_out(tray, 1, survey(0)) == carry_out(tray, 1, survey(0))
  expect carry_out(tray, 1, survey(0)).outcome != carry_out(tray, 2, survey(0)).outcome
  expect carry_out(tray, 1, survey(0)).outcome != carry_out(tray, 1, survey(1)).outcome
}
