// Decides what each idle instrument does next. It only proposes jobs, and the Night checks them.
import ./durations
import ./faults
import ./needs { Need }
import ./night { Night }
import ./orders { Job, Order, Purpose, Report, Sweep }
import ./peaks
import ./progress { Progress }
import ./targets
import ./tray { Dwell, Instrument, Tray }

type Priority = urgent | ordinary

// `sample_needs` has each sample's needs as of its latest scan. `was_blank` says whether its
// surveyed pattern has ever shown no peak and no hint.
pub type Planner {
  pub readonly night: Night,
  sample_needs: List<List<Need>>,
  was_blank: List<Bool>,
}
  claim @sample_needs.size == @night.samples.size and @was_blank.size == @night.samples.size
  claim every at, sample in @night.samples {
    every need in @sample_needs[at] {
      sample.surveyed_at is not none
        and need.first_step <= need.last_step < sample.steps
        and need.last_step - need.first_step < peaks.max_steps
    }
  }
  // The needs are never stale: they're for the weak peaks and undecided targets of the pattern as
  // it is now.
  claim every at, sample in @night.samples {
    if sample.surveyed_at is some(position) {
      needs.match_doubts(
        @sample_needs[at],
        peaks.find(sample.patterns[position].bins),
        targets.judge(
          sample.patterns[position].bins,
          sample.patterns[position].wavelength,
          peaks.find(sample.patterns[position].bins),
          @night.tray.angles,
          @night.tray.samples[at].targets,
        ),
        @night.tray.samples[at].clarity,
      )
    }
  }
  // A sample that's blank now is marked so, and none is marked before its survey is complete.
  claim every at, sample in @night.samples {
    if sample.surveyed_at is none or shows_nothing(sample) {
      @was_blank[at] == shows_nothing(sample)
    }
  }

spec fn shows_nothing(progress: Progress) -> Bool {
  position = progress.surveyed_at else return false
  pattern = progress.patterns.get(position) else return false
  peaks.find(pattern.bins).is_empty()
}

// What's left of this sample's survey could start on this instrument now, and end by morning.
spec fn Planner.could_survey(self, instrument: Size, sample: Size) -> Bool {
  if not @night.is_free(instrument, sample) { return false }

  progress = @night.samples[sample]
  steps = progress.steps - progress.first_uncounted(@night.tray.instruments[instrument].wavelength)
  progress.surveyed_at is none
    and steps * @night.tray.survey_ms <= @night.ms_left(instrument, sample)
}

// The sample has been blank, and hasn't had the whole of a second look. This is the brightest of
// its loaders at its wavelength, and is brighter than one that counted some of its survey.
spec fn is_owed_second_look(
  progress: Progress,
  was_blank: Bool,
  machines: [Instrument],
  instrument: Int,
) -> Bool {
  pattern = progress.surveyed() else return false
  machine = machines.get(instrument) else return false
  was_blank
    and progress.looked_steps < progress.steps
    and progress.loaders.has(instrument)
    and machine.wavelength == pattern.wavelength
    and any scan in pattern.scans {
      scan.purpose is :survey and scan.brightness < machine.brightness
    }
    and every loader in progress.loaders {
      if machines.get(loader) is some(other) and other.wavelength == pattern.wavelength {
        other.brightness <= machine.brightness
      }
    }
}

// This instrument owes the sample a second look, which would end by morning if it started now.
spec fn Planner.is_due_second_look(self, instrument: Int, sample: Int) -> Bool {
  progress = @night.samples.get(sample) else return false
  is_owed_second_look(progress, @was_blank[sample], @night.tray.instruments, instrument)
    and (progress.steps - progress.looked_steps) * @night.tray.survey_ms
      <= @night.ms_left(instrument, sample)
}

spec fn Planner.could_look(self, instrument: Size, sample: Size) -> Bool {
  @night.is_free(instrument, sample) and @is_due_second_look(instrument, sample)
}

// Some instrument that's due to give the sample its second look isn't taken up by a sample that
// outranks it.
spec fn Planner.awaits_second_look(self, sample: Size) -> Bool {
  progress = @night.samples.get(sample) else return false
  any instrument in progress.loaders {
    @is_due_second_look(instrument, sample)
      and not (@night.stations[instrument].running is some(order)
        and @outranks(order.job.sample, sample))
  }
}

// This instrument could give the sample's first need a millisecond at each step before morning.
spec fn Planner.could_rescan(self, instrument: Size, sample: Size) -> Bool {
  if not @night.is_free(instrument, sample) or @awaits_second_look(sample) { return false }

  need = @sample_needs[sample].first() else return false
  @night.samples[sample].surveyed()?.wavelength == @night.tray.instruments[instrument].wavelength
    and need.last_step - need.first_step + 1 <= @night.ms_left(instrument, sample)
}

// This instrument could start on the sample's survey now, or on extra time once surveys are over.
spec fn Planner.could_start(self, instrument: Size, sample: Size) -> Bool {
  @could_survey(instrument, sample)
    or not @night.is_surveying()
      and (@could_look(instrument, sample) or @could_rescan(instrument, sample))
}

spec fn Planner.is_urgent(self, sample: Size) -> Bool {
  @night.tray.samples.get(sample)?.urgent == true
}

spec fn Planner.outranks(self, sample: Size, other: Size) -> Bool {
  @is_urgent(sample) and not @is_urgent(other)
}

// The job is for an ordinary sample, though its instrument could earlier have started on an urgent
// one that still isn't being scanned.
spec fn Planner.passes_over_urgent(self, earlier: Planner, job: Job) -> Bool {
  not @is_urgent(job.sample) and any sample: Size {
    @is_urgent(sample)
      and earlier.could_start(job.instrument, sample)
      and not @night.is_being_scanned(sample)
  }
}

// A rescan stays within its sample's first need.
spec fn is_needed(job: Job, sample_needs: [List<Need>]) -> Bool {
  job.purpose is not :rescan
    or sample_needs.get(job.sample)?.first() is some(need)
      and need.first_step <= job.sweep.first_step
      and job.sweep.first_step + job.sweep.steps <= need.last_step + 1
}

// Empty scans put an instrument out of service, and long steps would cause them on a working one.
// So once it has had one, no step is longer than a survey's.
spec fn is_fair_trial(job: Job, log: [Report], tray: Tray) -> Bool {
  faults.empty_scans_in_a_row(log, job.instrument) <= 0 or job.sweep.dwell_ms <= tray.survey_ms
}

pub fn Planner.new(take tray: Tray) -> Planner {
  sample_needs = List.filled(tray.samples.size, List<Need>())
  was_blank = List.filled(tray.samples.size, false)
  Planner { night: Night.new(tray), sample_needs, was_blank }
}

// Gives work to every idle instrument that can do something useful. `urgent_only` holds back the
// ordinary samples, and the caller then has to ask again.
pub fn Planner.start_jobs(edit self, urgent_only: Bool = false) -> List<Order> {
  // A refusal would end the program, and lose the night's counts.
  claim never panics
  claim terminates

  // No instrument is left idle that could do a survey, or give extra time once they're over.
  claim every instrument: Size, sample: Size {
    if @could_start(instrument, sample) { urgent_only and not @is_urgent(sample) }
  }

  // No instrument starts on an ordinary sample while an urgent one that it could have started on is
  // left waiting.
  claim every order in result { not @passes_over_urgent(old self, order.job) }

  claim @night.started == old @night.started + result
  claim @night.ended == old @night.ended and @night.now == old @night.now
  claim @was_blank == old @was_blank
  claim every order in result { is_needed(order.job, @sample_needs) }
  claim every order in result {
    job = order.job
    job.purpose is not :second_look
      or job.sample < @night.samples.size
        and is_owed_second_look(
          @night.samples[job.sample],
          @was_blank[job.sample],
          @night.tray.instruments,
          job.instrument,
        )
  }

  // A rescan is never wider than a peak and its two flanks.
  claim every order in result {
    order.job.purpose is not :rescan or order.job.sweep.steps <= 45
  }

  claim every order in result { is_fair_trial(order.job, @night.ended, @night.tray) }

  var started = List<Order>()
  loop {
    decreases @night.stations.count(station => station.running is none)
    invariant every order in started { not @passes_over_urgent(old self, order.job) }

    // Starting one job doesn't rule out another, unless it takes its instrument or its sample.
    invariant every instrument: Size, sample: Size {
      if (old self).could_start(instrument, sample) and @night.is_free(instrument, sample) {
        @could_start(instrument, sample)
      }
    }

    job = @next_job(urgent_only) else return started
    started.push(@night.start(job) catch refusal {
      panic("a planned job was refused: {refusal.reason}")
    })
  }
}

pub fn Planner.finish(edit self, take report: Report) {
  claim @night.ended == old @night.ended + [report] and @night.started == old @night.started

  // Only a blank pattern makes a second look owed, and nothing that's counted later cancels it.
  claim every at, before in old @was_blank {
    @was_blank[at]
      == (before or at == report.order.job.sample and shows_nothing(@night.samples[at]))
  }

  sample = report.order.job.sample
  @night.finish(report) catch _ {
    panic("an instrument reports each order once, as it was given")
  }

  pattern = @night.samples[sample].surveyed() else return
  found = peaks.find(pattern.bins)
  request = @night.tray.samples[sample]
  findings =
    targets.judge(pattern.bins, pattern.wavelength, found, @night.tray.angles, request.targets)
  @sample_needs[sample] = needs.estimate(pattern.bins, found, findings, request.clarity)
  if found.is_empty() { @was_blank[sample] = true }
}

// Urgent samples have first pick of the idle instruments.
fn Planner.next_job(self, urgent_only: Bool) -> Job? {
  // An ordinary sample is only chosen once no idle instrument could start on an urgent one.
  claim if result is some(job) and not @is_urgent(job.sample) {
    not urgent_only and every instrument: Size, sample: Size {
      not (@is_urgent(sample) and @could_start(instrument, sample))
    }
  }

  // A second look goes only to a sample that's owed one, and to the first such in the tray, not
  // counting those that it outranks.
  claim if result is some(job) and job.purpose is :second_look {
    @could_look(job.instrument, job.sample) and every instrument: Size, sample: Size {
      if @could_look(instrument, sample) { sample >= job.sample or @outranks(job.sample, sample) }
    }
  }

  // A rescan only goes ahead of a second look that it outranks, and never takes a sample that's
  // waiting for one.
  claim if result is some(job) and job.purpose is :rescan {
    not @awaits_second_look(job.sample) and every instrument: Size, sample: Size {
      if @could_look(instrument, sample) { @outranks(job.sample, sample) }
    }
  }

  if @next_job_among(:urgent) is some(job) { return job }
  if urgent_only { none } else { @next_job_among(:ordinary) }
}

// Extra time waits for every sample's survey, whatever its priority.
fn Planner.next_job_among(self, priority: Priority) -> Job? {
  claim if result is some(job) {
    @has_priority(job.sample, priority)
  } else {
    every instrument: Size, sample: Size {
      not (@has_priority(sample, priority) and @could_start(instrument, sample))
    }
  }

  if @night.is_surveying() { return @best_survey(priority) }
  @next_second_look(priority) else @best_rescan(priority)
}

// Samples that are already in place come first, then those that the fewest instruments can load,
// and then whichever is quickest, even if that moves it. A survey that can't finish by morning
// isn't begun.
fn Planner.best_survey(self, priority: Priority) -> Job? {
  claim never panics
  claim if result is some(job) { @night.allows(job) and job.purpose is :survey }
  claim if result is some(job) { @has_priority(job.sample, priority) }
  claim if result is none {
    every instrument: Size, sample: Size {
      not (@has_priority(sample, priority) and @could_survey(instrument, sample))
    }
  }

  tray = @night.tray
  var best: (Job, (Bool, Int, F64))? = none
  pairs = @free_pairs(:survey, priority)
  for at, (instrument, sample) in pairs {
    invariant if best is none {
      every pair in pairs[..at] { not @could_survey(pair.0, pair.1) }
    }

    progress = @night.samples[sample]
    first_step = progress.first_uncounted(tray.instruments[instrument].wavelength)
    sweep = Sweep { first_step, steps: progress.steps - first_step, dwell_ms: tray.survey_ms }
    if sweep.steps * sweep.dwell_ms > @night.available_ms(instrument, sample) { continue }

    is_in_place =
      @night.stations.any(station => station.holding == sample and station.is_in_service())
    rank = (
      not is_in_place,
      Int(progress.loaders.size),
      durations.of_sweep(@night, instrument, sample, sweep),
    )
    if best is some((_, best_rank)) and best_rank <= rank { continue }
    best = (Job { instrument, sample, purpose: :survey, sweep }, rank)
  }

  best?.0
}

// Samples go in the tray's order. Of equally bright instruments, the quickest is taken.
fn Planner.next_second_look(self, priority: Priority) -> Job? {
  proved require not @night.is_surveying()
  claim never panics
  claim if result is some(job) {
    @night.allows(job) and job.purpose is :second_look and @could_look(job.instrument, job.sample)
  }

  claim if result is some(job) { @has_priority(job.sample, priority) }
  claim every instrument: Size, sample: Size {
    if @has_priority(sample, priority) and @could_look(instrument, sample) {
      result is some(job) and job.sample <= sample
    }
  }

  var best: (Job, (Int, F64))? = none
  pairs = @free_pairs(:second_look, priority)
  for at, (instrument, sample) in pairs {
    invariant if best is some((job, rank)) {
      rank.0 == job.sample
        and job.purpose is :second_look
        and @could_look(job.instrument, job.sample)
        and @night.allows(job)
    }

    invariant every pair in pairs[..at] {
      if @could_look(pair.0, pair.1) { best is some((job, _)) and job.sample <= pair.1 }
    }

    if not @suits_second_look(instrument, sample) { continue }

    sweep = @night.rest_of_second_look(sample)
    rank = (Int(sample), durations.of_sweep(@night, instrument, sample, sweep))
    if best is some((_, best_rank)) and best_rank <= rank { continue }
    best = (Job { instrument, sample, purpose: :second_look, sweep }, rank)
  }

  best?.0
}

// None of the sample's loaders at its wavelength is brighter than this one, which is brighter than
// one that counted some of the survey, and has time for the rest of a second look.
fn Planner.suits_second_look(self, instrument: Size, sample: Size) -> Bool {
  proved require sample < @night.samples.size and @night.samples[sample].loaders.has(instrument)
  claim never panics
  claim @is_due_second_look(instrument, sample) == (result and @wants_second_look(sample))

  machines = @night.tray.instruments[..]
  machine = machines[instrument]
  pattern = @night.samples[sample].surveyed() else return false
  sweep = @night.rest_of_second_look(sample)
  machine.wavelength == pattern.wavelength
    and pattern.scans.any(scan => scan.purpose is :survey and scan.brightness < machine.brightness)
    and @night.samples[sample].loaders.all(
      other => machines[other].wavelength != pattern.wavelength
        or machines[other].brightness <= machine.brightness
    )
    and sweep.steps * sweep.dwell_ms <= @night.available_ms(instrument, sample)
}

// The request that can be finished soonest comes first. That tends to meet the most requests, and
// leaves a hopeless one with only the time that nobody else can use.
fn Planner.best_rescan(self, priority: Priority) -> Job? {
  proved require not @night.is_surveying()
  claim never panics
  claim if result is some(job) { @night.allows(job) and is_needed(job, @sample_needs) }
  claim if result is some(job) { is_fair_trial(job, @night.ended, @night.tray) }
  claim if result is some(job) { @has_priority(job.sample, priority) }
  claim if result is some(job) {
    job.purpose is :rescan and not @awaits_second_look(job.sample)
  }

  claim if result is none {
    every instrument: Size, sample: Size {
      not (@has_priority(sample, priority) and @could_rescan(instrument, sample))
    }
  }

  var best: Job? = none, best_ms = 0.0
  for (instrument, sample) in @free_pairs(:rescan, priority) {
    machine = @night.tray.instruments[instrument]
    pattern = @night.samples[sample].surveyed() else panic("only a surveyed sample has needs")
    ms = durations.of_needs(@night, instrument, sample, @sample_needs[sample])
    if machine.wavelength != pattern.wavelength { continue }
    if best is not none and ms >= best_ms { continue }

    available_ms = @night.available_ms(instrument, sample)
    sweep = @sample_needs[sample][0].sweep(
      pattern.bins,
      machine.brightness,
      available_ms,
      @max_dwell_ms(instrument),
    ) else continue
    best = Job { instrument, sample, purpose: :rescan, sweep }
    best_ms = ms
  }

  best
}

// After a scan that counted nothing, short steps show whether the instrument is really broken.
fn Planner.max_dwell_ms(self, instrument: Size) -> Dwell {
  if @night.stations[instrument].empty_scans > 0 {
    @night.tray.survey_ms
  } else {
    needs.longest_dwell_ms
  }
}

fn Planner.wants(self, sample: Size, purpose: Purpose) -> Bool {
  match purpose {
    :survey => @night.samples[sample].awaits_survey()
    :second_look => @wants_second_look(sample)
    :rescan => not @sample_needs[sample].is_empty() and not @is_kept_for_second_look(sample)
  }
}

fn Planner.wants_second_look(self, sample: Size) -> Bool {
  progress = @night.samples[sample]
  @was_blank[sample] and progress.looked_steps < progress.steps
}

// A blank sample may have targets, and an aborted second look may have shown a peak. The sample
// isn't rescanned while the look could still finish, or other instruments could keep it busy all
// night. But an ordinary sample doesn't wait for an urgent one, which may never be done.
fn Planner.is_kept_for_second_look(self, sample: Size) -> Bool {
  proved require sample < @night.samples.size
  claim never panics
  claim result == @awaits_second_look(sample)

  @wants_second_look(sample)
    and @night.samples[sample].loaders.any(
      instrument => @suits_second_look(instrument, sample)
        and not (@has_priority(sample, :ordinary) and @is_scanning_urgent(instrument))
    )
}

fn Planner.is_scanning_urgent(self, instrument: Size) -> Bool {
  @night.stations[instrument].running is some(order) and @has_priority(order.job.sample, :urgent)
}

fn Planner.has_priority(self, sample: Size, priority: Priority) -> Bool {
  @night.tray.samples.get(sample)?.urgent == (priority is :urgent)
}

// Pairs each idle instrument with each sample of this priority that wants such a scan, and that it
// could load now.
fn Planner.free_pairs(self, purpose: Purpose, priority: Priority) -> List<(Size, Size)> {
  claim every pair in result {
    @night.is_free(pair.0, pair.1) and @has_priority(pair.1, priority) and @wants(pair.1, purpose)
  }

  claim every instrument: Size, sample: Size {
    if @night.is_free(instrument, sample)
        and @has_priority(sample, priority)
        and @wants(sample, purpose) {
      result.has((instrument, sample))
    }
  }

  var pairs = List<(Size, Size)>()
  for sample, progress in @night.samples {
    invariant every instrument: Size, done: Size {
      if done < sample
          and @night.is_free(instrument, done)
          and @has_priority(done, priority)
          and @wants(done, purpose) {
        pairs.has((instrument, done))
      }
    }

    if not @has_priority(sample, priority) { continue }
    if not @wants(sample, purpose) or @night.is_being_scanned(sample) { continue }
    spec earlier = pairs
    for at, instrument in progress.loaders {
      invariant every pair in earlier { pairs.has(pair) }
      invariant every done in progress.loaders[..at] {
        if @night.is_free(done, sample) { pairs.has((done, sample)) }
      }

      if @night.stations[instrument].running is none { pairs.push((instrument, sample)) }
    }
  }

  pairs
}
