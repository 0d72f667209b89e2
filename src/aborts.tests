import ./helpers { Survey, blank, instrument, play, sample, tray_of }
import ./orders

fn aborting(aborts_per_hour: F64) -> Text {
  instrument("cu", more: ", \"aborts_per_hour\": {aborts_per_hour}")
}

fn machine_with(aborts_per_hour: F64) -> Instrument {
  Instrument { name: "cu", wavelength: 1.5406, aborts_per_hour }
}

// The request is hopeless, so its rescans are as long as they may be until morning.
test "the estimate is near the time that a simulated night loses" {
  set_time_limit(120s)
  (aborts, purpose) = (each(30.0, 200.0, 600.0, 2000.0), each(orders.Purpose.survey, :rescan))
  survey = if purpose is :survey {
    Survey { from: 10, to: 170, ms: 500 }
  } else {
    Survey { from: 26, to: 27 }
  }

  // A powder that gives no counts ends the night with its survey.
  hopeless = sample("s", 90_000, [(3.343, 350.0)])
  samples: List<Text> = [if purpose is :survey { blank("s") } else { hopeless }]
  night = play(tray_of(900, [aborting(aborts)], samples, survey), max_reports: 2000)
  reports = night.ended[1..].filter(report => report.order.job.purpose == purpose)
  spent = reports.sum(report => report.ended_at - report.order.starts_at)
  kept = reports.sum(report => report.outcome.counts().size * report.order.job.sweep.dwell_ms)
  (steps, dwell_ms) = if purpose is :survey { (8001, 500.0) } else { (39, 600_000.0 / 39.0) }
  estimate = 1.0 + delay_per_ms(machine_with(aborts), steps, dwell_ms, survey.ms)
  expect 0.8 < F64(spent) / F64(kept) / estimate < 1.25
}

test "aborts never save time, and an instrument that has none loses none" {
  (steps, dwell_ms) = (each(1, 39, 8901), each(0.0, 1.0, 16_000.0, 3_600_000.0))
  survey_ms: Dwell = each(1, 100, 3_600_000)
  expect delay_per_ms(machine_with(0.0), steps, dwell_ms, survey_ms) == 0.0
  for aborts in [1e-320, 1e-300, 1e-9, 0.01, 600.0, 1e6] {
    expect delay_per_ms(machine_with(aborts), steps, dwell_ms, survey_ms) >= 0.0
  }
}
