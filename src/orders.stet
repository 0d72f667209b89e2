// What passes between the planner and an instrument. Times are milliseconds since the night began.
import ./tray { Dwell, Instrument }

pub table Purpose | text: Str {
  survey          | "survey"
  second_look     | "second-look"
  rescan          | "rescan"
}

// The steps to scan, and how long to count at each.
pub data Sweep { first_step: Size, steps: Size, dwell_ms: Dwell }

// `instrument` and `sample` are positions in the tray. Throughout the program, an `instrument` is
// such a position, and the Instrument itself is a `machine`.
pub data Job { instrument: Size, sample: Size, purpose: Purpose, sweep: Sweep }

// A job that has been started. `needs_change` says that the sample isn't in the instrument yet.
pub data Order { id: Size, job: Job, starts_at: Int, needs_change: Bool }

// An aborted scan has the counts of the steps that it finished, which may be none of them.
pub type Outcome = jammed | complete(List<Size>) | aborted(List<Size>)

pub data Report { order: Order, ended_at: Int, outcome: Outcome }

// The time from an order's start until its counting begins.
pub fn overhead_ms(machine: Instrument, needs_change: Bool) -> Int {
  1000 * (machine.setup_seconds + if needs_change { machine.change_seconds } else { 0 })
}

pub fn Order.due_at(self, machine: Instrument) -> Int {
  @starts_at + overhead_ms(machine, @needs_change) + @job.sweep.steps * @job.sweep.dwell_ms
}

pub fn Outcome.counts(self) -> [Size] {
  // The sums are proved in terms of this, so it mustn't drop what an aborted scan counted.
  claim if self is :complete(counts) | :aborted(counts) {
    result == counts
  } else {
    result.is_empty()
  }

  match self {
    :jammed => []
    :complete(counts) | :aborted(counts) => counts
  }
}
