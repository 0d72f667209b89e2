// Estimates how many milliseconds an instrument would take over a sample, so that the planner can
// choose the quickest. `instrument` and `sample` are positions in the tray.
import ./aborts
import ./needs { Need }
import ./night { Night }
import ./orders { Sweep }
import ./tray { Tray }

// Some counting at consecutive steps. `dwell_ms` is how long a scan of it counts at each, and
// `total_ms` may take several such scans.
data Counting { steps: Int, dwell_ms: F64, total_ms: F64 }

// The time to count the whole of a survey or a second look.
pub fn of_sweep(night: Night, instrument: Size, sample: Size, sweep: Sweep) -> F64 {
  proved require instrument < night.stations.size
  claim never panics

  dwell_ms = F64(sweep.dwell_ms)
  counting = Counting { steps: sweep.steps, dwell_ms, total_ms: F64(sweep.steps) * dwell_ms }
  with_delays(counting, night.tray, instrument, night.needs_change(instrument, sample))
}

// The time to decide a sample's targets and clear its peaks. Only the first can need a change.
pub fn of_needs(night: Night, instrument: Size, sample: Size, wanted: [Need]) -> F64 {
  brightness = night.tray.instruments[instrument].brightness
  var total = 0.0
  for at, need in wanted {
    counting = Counting {
      steps: need.steps(),
      dwell_ms: need.dwell_ms(brightness),
      total_ms: need.counting_ms(brightness),
    }

    needs_change = at == 0 and night.needs_change(instrument, sample)
    total += with_delays(counting, night.tray, instrument, needs_change)
  }

  total
}

// Adds the setup, any sample change, and the time that aborts can be expected to cost.
fn with_delays(counting: Counting, tray: Tray, instrument: Size, needs_change: Bool) -> F64 {
  machine = tray.instruments[instrument]
  delay = aborts.delay_per_ms(machine, counting.steps, counting.dwell_ms, tray.survey_ms)
  F64(orders.overhead_ms(machine, needs_change)) + counting.total_ms * (1.0 + delay)
}
