// What the planner's tests share. They either play a whole night, or end each scan by hand.
import /src/helpers { sample, targets_at }
import /src/night { Night }
import /src/orders { Job, Outcome, Purpose, Report, Sweep }
import /src/peaks
import /src/planner { Planner }

// Its peak has a clarity of about 10 after the survey, and is at step 332 for 1.5406 Å.
pub fn faint(name: Str, clarity: Int, more: Str = "") -> Text {
  sample(name, clarity, [(3.343, 350.0)], more)
}

// Each target is a step and a limit.
pub fn at_steps(wanted: [(Int, Int)]) -> Text {
  targets_at(wanted.map(((step, limit)) => (20.0 + F64(step) / 50.0, limit)))
}

// Counts with no noise, which are `height` above the background around step 100.
pub fn counts_with(steps: Size, background: Size, height: Size = 0) -> List<Size> {
  List.filled_by(steps, step => Size(background + if 97 <= step <= 103 { height } else { 0 }))
}

// A count for each millisecond, which is the rate of a survey's 100 at each step.
pub fn only_background(job: Job) -> Outcome {
  :complete(counts_with(job.sweep.steps, job.sweep.dwell_ms))
}

// A second look at the default range of angles, from this step to the end.
pub fn look(instrument: Size, sample: Size, first_step: Size = 0) -> Job {
  sweep = Sweep { first_step, steps: 601 - first_step, dwell_ms: 100 }
  Job { instrument, sample, purpose: :second_look, sweep }
}

pub fn jobs(night: Night, purpose: Purpose) -> List<Job> {
  night.started.map(order => order.job).filter(job => job.purpose == purpose)
}

pub fn clarities(night: Night, sample: Size) -> List<F64> {
  pattern = night.samples[sample].surveyed() else panic("it wasn't surveyed")
  peaks.find(pattern.bins).map(peak => peak.clarity)
}

// Ends the instrument's scan a second from now, and returns the jobs that then start.
pub fn end_scan(edit planner: Planner, instrument: Size, take outcome: Outcome) -> List<Job> {
  order = planner.night.stations[instrument].running else panic("the instrument is idle")
  planner.finish(Report { order, ended_at: planner.night.now + 1000, outcome })
  planner.start_jobs().map(started => started.job)
}
