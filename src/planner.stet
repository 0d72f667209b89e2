// Decides what each idle instrument does next. It only proposes jobs, and the Night checks them.
import ./durations
import ./loading
import ./needs { Need }
import ./night { Night }
import ./orders { Job, Order, Purpose, Report, Sweep }
import ./peaks
import ./progress { Progress }
import ./targets
import ./tray { Dwell, Instrument, Tray }

part planner/specification, planner/choosing, planner/second_looks

// `sample_needs` has each sample's needs as of its latest scan. `was_blank` says whether its
// surveyed pattern has ever shown no peak and no hint.
pub type Planner {
  pub readonly night: Night,
  sample_needs: List<List<Need>>,
  was_blank: List<Bool>,
}
  claim @sample_needs.size == @night.samples.size and @was_blank.size == @night.samples.size
  claim every at, sample in @night.samples {
    every need in @sample_needs[at] {
      sample.surveyed_at is not none
        and need.first_step <= need.last_step < sample.steps
        and need.last_step - need.first_step < peaks.max_steps
    }
  }
  // The needs are never stale: they're for the weak peaks and undecided targets of the pattern as
  // it is now.
  claim every at, sample in @night.samples {
    if sample.surveyed_at is some(position) {
      needs.match_doubts(
        @sample_needs[at],
        peaks.find(sample.patterns[position].bins),
        targets.judge(
          sample.patterns[position].bins,
          sample.patterns[position].wavelength,
          peaks.find(sample.patterns[position].bins),
          @night.tray.angles,
          @night.tray.samples[at].targets,
        ),
        @night.tray.samples[at].clarity,
      )
    }
  }
  // A sample that's blank now is marked so, and none is marked before its survey is complete.
  claim every at, sample in @night.samples {
    if sample.surveyed_at is none or shows_nothing(sample) {
      @was_blank[at] == shows_nothing(sample)
    }
  }

pub fn Planner.new(take tray: Tray) -> Planner {
  sample_needs = List.filled(tray.samples.size, List<Need>())
  was_blank = List.filled(tray.samples.size, false)
  Planner { night: Night.new(tray), sample_needs, was_blank }
}

// Gives work to every idle instrument that can do something useful. `urgent_only` holds back the
// ordinary samples, and the caller then has to ask again.
pub fn Planner.start_jobs(edit self, urgent_only: Bool = false) -> List<Order> {
  // A refusal would end the program, and lose the night's counts.
  claim never panics
  claim terminates

  // No instrument is left idle that could do a survey, or give extra time once they're over.
  claim every instrument: Size, sample: Size {
    if @could_start(instrument, sample) { urgent_only and not @is_urgent(sample) }
  }

  // No instrument starts on an ordinary sample while an urgent one that it could have started on is
  // left waiting.
  claim every order in result { not @passes_over_urgent(old self, order.job) }

  claim @night.started == old @night.started + result
  claim @night.ended == old @night.ended and @night.now == old @night.now
  claim @was_blank == old @was_blank
  claim every order in result { is_needed(order.job, @sample_needs) }
  claim every order in result {
    job = order.job
    job.purpose is not :second_look
      or job.sample < @night.samples.size
        and is_owed_second_look(
          @night.samples[job.sample],
          @was_blank[job.sample],
          @night.tray.instruments,
          job.instrument,
        )
  }

  // A rescan is never wider than the 0.9° that README.md promises. That's a fixed number, so that
  // it doesn't follow `peaks.max_steps`, which is a little less.
  claim every order in result {
    order.job.purpose is not :rescan or order.job.sweep.steps <= 45
  }

  claim every order in result { is_fair_trial(order.job, @night.ended, @night.tray) }

  var started = List<Order>()
  loop {
    decreases @night.stations.count(station => station.running is none)
    invariant every order in started { not @passes_over_urgent(old self, order.job) }

    // Starting one job doesn't rule out another, unless it takes its instrument or its sample.
    invariant every instrument: Size, sample: Size {
      if (old self).could_start(instrument, sample) and @night.is_free(instrument, sample) {
        @could_start(instrument, sample)
      }
    }

    job = @next_job(urgent_only) else return started
    started.push(@night.start(job) catch refusal {
      panic("a planned job was refused: {refusal.reason}")
    })
  }
}

pub fn Planner.finish(edit self, take report: Report) {
  claim @night.ended == old @night.ended + [report] and @night.started == old @night.started

  // Only a blank pattern makes a second look owed, and nothing that's counted later cancels it.
  claim every at, before in old @was_blank {
    @was_blank[at]
      == (before or at == report.order.job.sample and shows_nothing(@night.samples[at]))
  }

  sample = report.order.job.sample
  @night.finish(report) catch _ {
    panic("an instrument reports each order once, as it was given")
  }

  pattern = @night.samples[sample].surveyed() else return
  found = peaks.find(pattern.bins)
  request = @night.tray.samples[sample]
  findings =
    targets.judge(pattern.bins, pattern.wavelength, found, @night.tray.angles, request.targets)
  @sample_needs[sample] = needs.estimate(pattern.bins, found, findings, request.clarity)
  if found.is_empty() { @was_blank[sample] = true }
}
