// The terms that the planner's claims are written in. None of this runs. It's kept apart from the
// code that it checks, however alike they look, so that one slip can't change both.
part of planner

spec fn shows_nothing(progress: Progress) -> Bool {
  position = progress.surveyed_at else return false
  pattern = progress.patterns.get(position) else return false
  peaks.find(pattern.bins).is_empty()
}

// What's left of this sample's survey could start on this instrument now, and end by morning.
spec fn Planner.could_survey(self, instrument: Size, sample: Size) -> Bool {
  if not @night.is_free(instrument, sample) { return false }

  progress = @night.samples[sample]
  steps = progress.steps - progress.first_uncounted(@night.tray.instruments[instrument].wavelength)
  progress.surveyed_at is none
    and steps * @night.tray.survey_ms <= @night.ms_left(instrument, sample)
}

// The sample has been blank, and hasn't had the whole of a second look. This is the brightest of
// its loaders at its wavelength, and is brighter than one that counted some of its survey.
spec fn is_owed_second_look(
  progress: Progress,
  was_blank: Bool,
  machines: [Instrument],
  instrument: Int,
) -> Bool {
  pattern = progress.surveyed() else return false
  machine = machines.get(instrument) else return false
  was_blank
    and progress.looked_steps < progress.steps
    and progress.loaders.has(instrument)
    and machine.wavelength == pattern.wavelength
    and any scan in pattern.scans {
      scan.purpose is :survey and scan.brightness < machine.brightness
    }
    and every loader in progress.loaders {
      if machines.get(loader) is some(other) and other.wavelength == pattern.wavelength {
        other.brightness <= machine.brightness
      }
    }
}

// This instrument owes the sample a second look, which would end by morning if it started now.
spec fn Planner.is_due_second_look(self, instrument: Int, sample: Int) -> Bool {
  progress = @night.samples.get(sample) else return false
  is_owed_second_look(progress, @was_blank[sample], @night.tray.instruments, instrument)
    and (progress.steps - progress.looked_steps) * @night.tray.survey_ms
      <= @night.ms_left(instrument, sample)
}

spec fn Planner.could_look(self, instrument: Size, sample: Size) -> Bool {
  @night.is_free(instrument, sample) and @is_due_second_look(instrument, sample)
}

// Some instrument that's due to give the sample its second look isn't taken up by a sample that
// outranks it.
spec fn Planner.awaits_second_look(self, sample: Size) -> Bool {
  progress = @night.samples.get(sample) else return false
  any instrument in progress.loaders {
    @is_due_second_look(instrument, sample)
      and not (@night.stations[instrument].running is some(order)
        and @outranks(order.job.sample, sample))
  }
}

// This instrument could give the sample's first need a millisecond at each step before morning.
spec fn Planner.could_rescan(self, instrument: Size, sample: Size) -> Bool {
  if not @night.is_free(instrument, sample) or @awaits_second_look(sample) { return false }

  need = @sample_needs[sample].first() else return false
  @night.samples[sample].surveyed()?.wavelength == @night.tray.instruments[instrument].wavelength
    and need.last_step - need.first_step + 1 <= @night.ms_left(instrument, sample)
}

// This instrument could start on the sample's survey now, or on extra time once surveys are over.
spec fn Planner.could_start(self, instrument: Size, sample: Size) -> Bool {
  @could_survey(instrument, sample)
    or not @night.is_surveying()
      and (@could_look(instrument, sample) or @could_rescan(instrument, sample))
}

spec fn Planner.is_urgent(self, sample: Size) -> Bool {
  @night.tray.samples.get(sample)?.urgent == true
}

spec fn Planner.outranks(self, sample: Size, other: Size) -> Bool {
  @is_urgent(sample) and not @is_urgent(other)
}

// The job is for an ordinary sample, though its instrument could earlier have started on an urgent
// one that still isn't being scanned.
spec fn Planner.passes_over_urgent(self, earlier: Planner, job: Job) -> Bool {
  not @is_urgent(job.sample) and any sample: Size {
    @is_urgent(sample)
      and earlier.could_start(job.instrument, sample)
      and not @night.is_being_scanned(sample)
  }
}

// A rescan stays within its sample's first need.
spec fn is_needed(job: Job, sample_needs: [List<Need>]) -> Bool {
  job.purpose is not :rescan
    or sample_needs.get(job.sample)?.first() is some(need)
      and need.first_step <= job.sweep.first_step
      and job.sweep.first_step + job.sweep.steps <= need.last_step + 1
}

// Empty scans put an instrument out of service, and long steps would cause them on a working one.
// So once it has had one, no step is longer than a survey's.
spec fn is_fair_trial(job: Job, log: [Report], tray: Tray) -> Bool {
  loading.empty_scans_in_a_row(log, job.instrument) <= 0 or job.sweep.dwell_ms <= tray.survey_ms
}
