// Chooses the next job, from the idle instruments and the samples that are waiting.
part of planner

type Priority = urgent | ordinary

// The best job so far. Each purpose ranks jobs in its own way, and the first of the lowest wins.
data Candidate<Rank> { job: Job, rank: Rank }

// Urgent samples have first pick of the idle instruments.
fn Planner.next_job(self, urgent_only: Bool) -> Job? {
  // An ordinary sample is only chosen once no idle instrument could start on an urgent one.
  claim if result is some(job) and not @is_urgent(job.sample) {
    not urgent_only and every instrument: Size, sample: Size {
      not (@is_urgent(sample) and @could_start(instrument, sample))
    }
  }

  // A second look goes only to a sample that's owed one, and to the first such in the tray, not
  // counting those that it outranks.
  claim if result is some(job) and job.purpose is :second_look {
    @could_look(job.instrument, job.sample) and every instrument: Size, sample: Size {
      if @could_look(instrument, sample) { sample >= job.sample or @outranks(job.sample, sample) }
    }
  }

  // A rescan only goes ahead of a second look that it outranks, and never takes a sample that's
  // waiting for one.
  claim if result is some(job) and job.purpose is :rescan {
    not @awaits_second_look(job.sample) and every instrument: Size, sample: Size {
      if @could_look(instrument, sample) { @outranks(job.sample, sample) }
    }
  }

  if @next_job_among(:urgent) is some(job) { return job }
  if urgent_only { none } else { @next_job_among(:ordinary) }
}

// Extra time waits for every sample's survey, whatever its priority.
fn Planner.next_job_among(self, priority: Priority) -> Job? {
  claim if result is some(job) {
    @has_priority(job.sample, priority)
  } else {
    every instrument: Size, sample: Size {
      not (@has_priority(sample, priority) and @could_start(instrument, sample))
    }
  }

  if @night.is_surveying() { return @best_survey(priority) }
  @best_second_look(priority) else @best_rescan(priority)
}

// Samples that are already in place come first, then those that the fewest instruments can load,
// and then whichever is quickest, even if that moves it. A survey that can't finish by morning
// isn't begun.
fn Planner.best_survey(self, priority: Priority) -> Job? {
  claim never panics
  claim if result is some(job) { @night.allows(job) and job.purpose is :survey }
  claim if result is some(job) { @has_priority(job.sample, priority) }
  claim if result is none {
    every instrument: Size, sample: Size {
      not (@has_priority(sample, priority) and @could_survey(instrument, sample))
    }
  }

  tray = @night.tray
  var best: Candidate<(Bool, Int, F64)>? = none
  pairs = @free_pairs(:survey, priority)
  for at, (instrument, sample) in pairs {
    invariant if best is none {
      every pair in pairs[..at] { not @could_survey(pair.0, pair.1) }
    }

    progress = @night.samples[sample]
    first_step = progress.first_uncounted(tray.instruments[instrument].wavelength)
    sweep = Sweep { first_step, steps: progress.steps - first_step, dwell_ms: tray.survey_ms }
    if sweep.steps * sweep.dwell_ms > @night.available_ms(instrument, sample) { continue }

    is_in_place =
      @night.stations.any(station => station.holding == sample and station.is_in_service())
    rank = (
      not is_in_place,
      Int(progress.loaders.size),
      durations.of_sweep(@night, instrument, sample, sweep),
    )
    if best is some(leader) and leader.rank <= rank { continue }
    best = Candidate { job: Job { instrument, sample, purpose: :survey, sweep }, rank }
  }

  best?.job
}

// Samples go in the tray's order. Of equally bright instruments, the quickest is taken.
fn Planner.best_second_look(self, priority: Priority) -> Job? {
  proved require not @night.is_surveying()
  claim never panics
  claim if result is some(job) {
    @night.allows(job) and job.purpose is :second_look and @could_look(job.instrument, job.sample)
  }

  claim if result is some(job) { @has_priority(job.sample, priority) }
  claim every instrument: Size, sample: Size {
    if @has_priority(sample, priority) and @could_look(instrument, sample) {
      result is some(job) and job.sample <= sample
    }
  }

  var best: Candidate<(Int, F64)>? = none
  pairs = @free_pairs(:second_look, priority)
  for at, (instrument, sample) in pairs {
    invariant if best is some(Candidate { job, rank }) {
      rank.0 == job.sample
        and job.purpose is :second_look
        and @could_look(job.instrument, job.sample)
        and @night.allows(job)
    }

    invariant every pair in pairs[..at] {
      if @could_look(pair.0, pair.1) { best is some(leader) and leader.job.sample <= pair.1 }
    }

    if not @could_give_second_look(instrument, sample) { continue }

    sweep = @night.rest_of_second_look(sample)
    rank = (Int(sample), durations.of_sweep(@night, instrument, sample, sweep))
    if best is some(leader) and leader.rank <= rank { continue }
    best = Candidate { job: Job { instrument, sample, purpose: :second_look, sweep }, rank }
  }

  best?.job
}

// The request that can be finished soonest comes first. That tends to meet the most requests, and
// leaves a hopeless one with only the time that nobody else can use.
fn Planner.best_rescan(self, priority: Priority) -> Job? {
  proved require not @night.is_surveying()
  claim never panics
  claim if result is some(job) { @night.allows(job) and is_needed(job, @sample_needs) }
  claim if result is some(job) { is_fair_trial(job, @night.ended, @night.tray) }
  claim if result is some(job) { @has_priority(job.sample, priority) }
  claim if result is some(job) {
    job.purpose is :rescan and not @awaits_second_look(job.sample)
  }

  claim if result is none {
    every instrument: Size, sample: Size {
      not (@has_priority(sample, priority) and @could_rescan(instrument, sample))
    }
  }

  var best: Candidate<F64>? = none
  pairs = @free_pairs(:rescan, priority)
  for at, (instrument, sample) in pairs {
    invariant if best is none {
      every pair in pairs[..at] { not @could_rescan(pair.0, pair.1) }
    }

    machine = @night.tray.instruments[instrument]
    pattern = @night.samples[sample].surveyed() else panic("only a surveyed sample has needs")
    if machine.wavelength != pattern.wavelength { continue }

    rank = durations.of_needs(@night, instrument, sample, @sample_needs[sample])
    if best is some(leader) and leader.rank <= rank { continue }

    available_ms = @night.available_ms(instrument, sample)
    sweep = @sample_needs[sample][0].sweep(
      pattern.bins,
      machine.brightness,
      available_ms,
      @max_dwell_ms(instrument),
    ) else continue
    best = Candidate { job: Job { instrument, sample, purpose: :rescan, sweep }, rank }
  }

  best?.job
}

// The longest that a rescan may count at each step. After a scan that counted nothing, the limit is
// a survey's step, which shows whether the instrument is really broken. That's usually the shorter
// of the two limits, but it applies even if it's the longer.
fn Planner.max_dwell_ms(self, instrument: Size) -> Dwell {
  if @night.stations[instrument].empty_scans > 0 {
    @night.tray.survey_ms
  } else {
    needs.usual_max_dwell_ms
  }
}

// Pairs each idle instrument with each sample of this priority that wants such a scan, and that it
// could load now.
fn Planner.free_pairs(self, purpose: Purpose, priority: Priority) -> List<(Size, Size)> {
  claim every pair in result {
    @night.is_free(pair.0, pair.1) and @has_priority(pair.1, priority) and @wants(pair.1, purpose)
  }

  claim every instrument: Size, sample: Size {
    if @night.is_free(instrument, sample)
        and @has_priority(sample, priority)
        and @wants(sample, purpose) {
      result.has((instrument, sample))
    }
  }

  var pairs = List<(Size, Size)>()
  for sample, progress in @night.samples {
    invariant every instrument: Size, done: Size {
      if done < sample
          and @night.is_free(instrument, done)
          and @has_priority(done, priority)
          and @wants(done, purpose) {
        pairs.has((instrument, done))
      }
    }

    if not @has_priority(sample, priority) { continue }
    if not @wants(sample, purpose) or @night.is_being_scanned(sample) { continue }
    spec earlier = pairs
    for at, instrument in progress.loaders {
      invariant every pair in earlier { pairs.has(pair) }
      invariant every done in progress.loaders[..at] {
        if @night.is_free(done, sample) { pairs.has((done, sample)) }
      }

      if @night.stations[instrument].running is none { pairs.push((instrument, sample)) }
    }
  }

  pairs
}

fn Planner.wants(self, sample: Size, purpose: Purpose) -> Bool {
  match purpose {
    :survey => @night.samples[sample].awaits_survey()
    :second_look => @lacks_second_look(sample)
    :rescan => not @sample_needs[sample].is_empty() and not @are_rescans_on_hold(sample)
  }
}

fn Planner.has_priority(self, sample: Size, priority: Priority) -> Bool {
  @night.tray.samples.get(sample)?.urgent == (priority is :urgent)
}
