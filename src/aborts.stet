// Estimates the time that an instrument's aborts will cost.
import ./tray { Dwell, Instrument }

// Returns the milliseconds that aborts can be expected to add to each one that's counted, in scans
// of this many steps. It's infinite if a step would practically never finish.
//
// Each abort costs the step that was under way, and another setup. If a scan finishes no step, the
// next is a trial, whose steps are no longer than a survey's.
pub fn delay_per_ms(machine: Instrument, steps: Int, dwell_ms: F64, survey_ms: Dwell) -> F64 {
  // Times are worked out in units of the average counting between two aborts.
  rate = machine.aborts_per_hour / 3_600_000.0
  step = rate * dwell_ms
  if step == 0.0 { return 0.0 }

  setup = rate * F64(1000 * machine.setup_seconds)
  trial_step = min(step, rate * F64(survey_ms))

  // A trial only covers what's left of the steps, which is half of them on average. In these units,
  // its chance of an abort is also how long it counts.
  trial = chance_of_abort(F64(steps) / 2.0 * trial_step)
  spent = 1.0 + setup + chance_of_abort(step) * (setup + trial)
  kept = share_kept(step) + chance_of_abort(step) * trial * share_kept(trial_step)
  spent / kept - 1.0
}

fn chance_of_abort(time: F64) -> F64 { -(-time).expm1() }

// The share of the counting that's in steps which finish.
fn share_kept(step: F64) -> F64 {
  if step == 0.0 { 1.0 } else { step / step.expm1() }
}
