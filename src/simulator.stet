// Stands in for the X-ray instruments.
import random { Rng }
import ./orders { Order, Report }
import ./tray { Tray }

// The report depends only on the seed and the order, so a night can be repeated exactly.
pub fn carry_out(tray: Tray, seed: Int, order: Order) -> Report {
  // The Night refuses a report that's late or too long, and that would end the program.
  claim result.order == order and result.outcome.counts().size <= order.job.sweep.steps
  claim order.starts_at < result.ended_at <= order.due_at(tray.instruments[order.job.instrument])

  machine = tray.instruments[order.job.instrument]
  var rng = random.stream(seed, order.id)
  if order.needs_change and rng.below(100) < tray.samples[order.job.sample].jam_percent {
    return Report {
      order,
      ended_at: order.starts_at + 1000 * machine.change_seconds,
      outcome: :jammed,
    }
  }

  sweep = order.job.sweep
  counting_starts_at = order.starts_at + orders.overhead_ms(machine, order.needs_change)
  if abort_time(edit rng, machine.aborts_per_hour, sweep.steps * sweep.dwell_ms) is some(ms) {
    counts = count(edit rng, tray, order, ms / sweep.dwell_ms)
    return Report { order, ended_at: counting_starts_at + ms, outcome: :aborted(counts) }
  }

  counts = count(edit rng, tray, order, sweep.steps)
  Report { order, ended_at: order.due_at(machine), outcome: :complete(counts) }
}

// Returns how many milliseconds into a scan it's aborted, or none if it runs to the end.
fn abort_time(edit rng: Rng, aborts_per_hour: F64, scan_ms: Int) -> Int? {
  if aborts_per_hour == 0.0 { return none }
  ms = -3_600_000.0 / aborts_per_hour * (1.0 - rng.float()).ln()
  ms.to_int(0, scan_ms - 1)
}

// Counts the X-rays at the order's first `steps` steps.
fn count(edit rng: Rng, tray: Tray, order: Order, steps: Size) -> List<Size> {
  machine = tray.instruments[order.job.instrument]
  angles = List.filled_by(
    steps,
    offset => tray.angles.degrees_at(F64(order.job.sweep.first_step + offset)),
  )
  rates = tray.samples[order.job.sample].powder.rates(F64(machine.wavelength), angles)
  standard_seconds = F64(order.job.sweep.dwell_ms * machine.brightness) / 100_000.0
  rates.map(rate => poisson(edit rng, rate * standard_seconds))
}

// Draws a count of random events. For a large mean, the normal distribution is close enough.
fn poisson(edit rng: Rng, mean: F64) -> Size {
  if mean >= 200.0 {
    return (mean + mean.sqrt() * rng.normal()).round().to_int(0, Size.largest())
      else panic("a count is within 14 standard deviations of its mean")
  }

  threshold = (-mean).exp()
  var events = 0, product = rng.float()
  while product > threshold {
    events += 1
    product *= rng.float()
  }

  events
}
