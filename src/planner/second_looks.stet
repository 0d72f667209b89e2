// Answers three questions about a second look: whether a sample still lacks one, whether an
// instrument could give it, and whether the sample's rescans have to wait for it.
part of planner

// The sample has been blank, and hasn't had the whole of a second look. It's only owed one if some
// instrument could give it.
fn Planner.lacks_second_look(self, sample: Size) -> Bool {
  progress = @night.samples[sample]
  @was_blank[sample] and progress.looked_steps < progress.steps
}

// None of the sample's loaders at its wavelength is brighter than this one, which is brighter than
// one that counted some of the survey, and has time for the rest of a second look. It may be busy.
fn Planner.could_give_second_look(self, instrument: Size, sample: Size) -> Bool {
  proved require sample < @night.samples.size and @night.samples[sample].loaders.has(instrument)
  claim never panics
  claim @is_due_second_look(instrument, sample) == (result and @lacks_second_look(sample))

  machines = @night.tray.instruments[..]
  machine = machines[instrument]
  pattern = @night.samples[sample].surveyed() else return false
  sweep = @night.rest_of_second_look(sample)
  machine.wavelength == pattern.wavelength
    and pattern.scans.any(scan => scan.purpose is :survey and scan.brightness < machine.brightness)
    and @night.samples[sample].loaders.all(
      other => machines[other].wavelength != pattern.wavelength
        or machines[other].brightness <= machine.brightness
    )
    and sweep.steps * sweep.dwell_ms <= @night.available_ms(instrument, sample)
}

// A blank sample may have targets, and an aborted second look may have shown a peak. The sample
// isn't rescanned while the look could still finish, or other instruments could keep it busy all
// night. But an ordinary sample doesn't wait for an urgent one, which may never be done.
fn Planner.are_rescans_on_hold(self, sample: Size) -> Bool {
  proved require sample < @night.samples.size
  claim never panics
  claim result == @awaits_second_look(sample)

  @lacks_second_look(sample)
    and @night.samples[sample].loaders.any(
      instrument => @could_give_second_look(instrument, sample)
        and not (@has_priority(sample, :ordinary) and @is_scanning_urgent(instrument))
    )
}

fn Planner.is_scanning_urgent(self, instrument: Size) -> Bool {
  @night.stations[instrument].running is some(order) and @has_priority(order.job.sample, :urgent)
}
