// Replays a night from its log alone, and checks the rules at each moment that anything happened.
// It's written from NOTES.md and README.md, and shares nothing with the Night or the Planner.
import ./night { Night }
import ./orders { Job, Order, Report }
import ./pattern { Bin }
import ./peaks { Peak }
import ./targets { Finding }
import ./tray { Tray }

// One sample's totals by wavelength, its peaks and its undecided targets. The weak peaks have the
// weakest first, and the targets the least ceiling ÷ limit.
data Totals {
  bins: Map<Text, List<Bin>> = Map(),
  surveyed_at: Text? = none,
  has_been_blank: Bool = false,
  looked_steps: Int = 0,
  weak: List<Peak> = [],
  clear: List<Peak> = [],
  undecided: List<Finding> = [],
}

data Replay {
  tray: Tray,
  samples: List<Totals>,
  now: Int = 0,
  running: List<Order> = [],
  ended: List<Report> = [],
  sample_places: Map<Int, Int> = Map(),  // the instrument that each sample is in
}

pub fn check_night(night: Night) {
  expect night.ended.map(report => report.order).sorted_by(order => order.id) == night.started
  expect night.started.map(order => Int(order.id)) == List.filled_by(night.started.size, id => id)

  var replay = Replay { tray: night.tray, samples: List.filled(night.samples.size, Totals {}) }
  var moments = night.ended.map(report => report.ended_at) + [0]
  moments.sort()
  moments.dedup()
  for now in moments {
    replay.now = now
    reports = night.ended.filter(report => report.ended_at == now)
    for report in reports { replay.end(report) }
    for order in night.started.filter(order => order.starts_at == now) {
      // If several scans end at once, the log doesn't say which of them an order came after.
      if reports.size == 1 { replay.expect_no_second_look_is_passed_over(order.job) }
      replay.expect_no_urgent_sample_is_passed_over(order.job, is_tie: reports.size > 1)
      replay.begin(order)
    }

    replay.expect_no_work_is_waiting()
  }

  for at, progress in night.samples {
    replay.expect_no_blank_is_neglected(at)
    expect Map.of(progress.patterns, pattern => (pattern.wavelength.text(), pattern.bins))
      == replay.samples[at].bins
  }
}

fn Replay.begin(edit self, order: Order) {
  job = order.job
  sweep = job.sweep
  expect @is_free(job.instrument, job.sample) and @can_load(job.instrument, job.sample)
  expect order.needs_change == (@sample_places.get(job.sample) != job.instrument)
  expect 0 < sweep.steps * sweep.dwell_ms <= @ms_left(job.instrument, job.sample)

  totals = @samples[job.sample]
  match job.purpose {
    :survey => {
      expect totals.surveyed_at is none and sweep.dwell_ms == @tray.survey_ms
      expect sweep.steps == @uncounted_steps(job.instrument, job.sample)
      expect sweep.first_step + sweep.steps == @steps()
    }
    :second_look => {
      expect not @is_anyone_waiting() and @is_due_a_second_look(job.instrument, job.sample)
      expect sweep.first_step == totals.looked_steps and sweep.dwell_ms == @tray.survey_ms
      expect sweep.first_step + sweep.steps == @steps()
    }
    :rescan => {
      expect not @is_anyone_waiting()
      expect totals.surveyed_at == @wavelength(job.instrument)
      steps = totals.next_steps() else panic("nothing needs a rescan")
      for offset in 0..sweep.steps { expect steps.has(sweep.first_step + offset) }
      expect not totals.clear.any(peak => 0 <= peak.step - sweep.first_step < sweep.steps)
      expect sweep.steps * sweep.dwell_ms <= 10 * 60_000
    }
  }

  @sample_places.retain((_, instrument) => instrument != job.instrument)
  @sample_places[job.sample] = job.instrument
  @running.push(order)
}

fn Replay.expect_no_second_look_is_passed_over(self, job: Job) {
  if job.purpose is :survey { return }
  if job.purpose is :rescan { expect not @awaits_second_look(job.sample) }
  for sample in 0..if job.purpose is :rescan { @samples.size } else { job.sample } {
    if @is_urgent(job.sample) and not @is_urgent(sample) { continue }
    expect not (@is_free(job.instrument, sample) and @is_due_a_second_look(job.instrument, sample))
  }
}

// An instrument only starts on an ordinary sample if it can't start on an urgent one. Nor can any
// other that's idle, though the log doesn't say which those were if several scans end at once.
fn Replay.expect_no_urgent_sample_is_passed_over(self, job: Job, is_tie: Bool) {
  if @is_urgent(job.sample) { return }
  for sample in 0..@samples.size {
    if not @is_urgent(sample) { continue }
    for instrument in 0..@tray.instruments.size {
      if instrument == job.instrument or not is_tie { @expect_cannot_start(instrument, sample) }
    }
  }
}

fn Replay.end(edit self, report: Report) {
  job = report.order.job
  expect @running.has(report.order) and report.ended_at <= @tray.night_minutes * 60_000
  @running.retain(order => order != report.order)
  @ended.push(report)
  if report.outcome is :jammed { _ = @sample_places.swap_remove(job.sample) }
  if report.outcome.counts().is_empty() { return }

  wavelength = @wavelength(job.instrument)
  var bins = @samples[job.sample].bins.get(wavelength) else List.filled(@steps(), Bin {})
  for offset, counts in report.outcome.counts() {
    edit bin = bins[job.sweep.first_step + offset]
    bin.counts += counts
    bin.ms += job.sweep.dwell_ms
    exposure = job.sweep.dwell_ms * @brightness(job.instrument)
    bin.exposure += exposure
    if job.purpose is :survey | :second_look { bin.survey_exposure += exposure }
  }

  edit totals = @samples[job.sample]
  if job.purpose is :second_look { totals.looked_steps += report.outcome.counts().size }
  if bins.all(bin => bin.ms > 0) {
    goal = F64(max(@tray.samples[job.sample].clarity, 5))
    totals.surveyed_at = wavelength
    found = peaks.find(bins)
    totals.clear = found.filter(peak => peak.clarity >= goal)
    totals.weak = found.filter(peak => peak.clarity < goal).sorted_by(peak => peak.clarity)
    if found.is_empty() { totals.has_been_blank = true }
    machine = @tray.instruments[job.instrument]
    totals.undecided = targets.judge(
      bins,
      machine.wavelength,
      found,
      @tray.angles,
      @tray.samples[job.sample].targets,
    )
      .filter(finding => finding.answer is :undecided)
      .sorted_by(finding => finding.site.reading.ceiling() / F64(finding.target.limit))
  }

  totals.bins[wavelength] = bins
}

// No instrument is idle while it could do a survey, a second look or a useful rescan. At the last
// moment they're all idle, so a night only ends when nothing is left that would fit.
fn Replay.expect_no_work_is_waiting(self) {
  for sample in 0..@samples.size {
    for instrument in 0..@tray.instruments.size { @expect_cannot_start(instrument, sample) }
  }
}

fn Replay.expect_cannot_start(self, instrument: Int, sample: Int) {
  if not @is_free(instrument, sample) or not @can_load(instrument, sample) { return }

  totals = @samples[sample]
  ms_left = @ms_left(instrument, sample)
  if totals.surveyed_at is none {
    expect ms_left < @uncounted_steps(instrument, sample) * @tray.survey_ms
  } else if not @is_anyone_waiting() and totals.surveyed_at == @wavelength(instrument) {
    expect not @is_due_a_second_look(instrument, sample)
    if @awaits_second_look(sample) { return }

    // The shortest rescan counts for a millisecond at each step.
    if totals.next_steps() is some(steps) { expect ms_left < steps.size }
  }
}

// If a sample ends the night blank, and a brighter instrument could have looked again, every step
// was counted twice over, unless surveys held it up or there's no time left.
fn Replay.expect_no_blank_is_neglected(self, sample: Int) {
  totals = @samples[sample]
  wavelength = totals.surveyed_at else return
  if not totals.is_blank() or @is_anyone_waiting() { return }

  is_counted_twice = totals.bins[wavelength].all(bin => bin.ms >= 2 * @tray.survey_ms)
  for instrument in @second_lookers(sample) {
    expect is_counted_twice or @ms_left(instrument, sample) < @steps() * @tray.survey_ms
  }
}

// The steps of the target or the peak that's to be rescanned next.
fn Totals.next_steps(self) -> List<Int>? {
  @undecided.first()?.site.steps else @weak.first()?.steps
}

fn Totals.is_blank(self) -> Bool { @weak.is_empty() and @clear.is_empty() }

// The sample is owed a second look, or the rest of one, and this instrument has time for it.
fn Replay.is_due_a_second_look(self, instrument: Int, sample: Int) -> Bool {
  totals = @samples[sample]
  steps = @steps() - totals.looked_steps
  totals.has_been_blank
    and 0 < steps * @tray.survey_ms <= @ms_left(instrument, sample)
    and @second_lookers(sample).has(instrument)
}

// An ordinary sample doesn't wait for an instrument that's scanning an urgent one.
fn Replay.awaits_second_look(self, sample: Int) -> Bool {
  any instrument in 0..@tray.instruments.size {
    @is_due_a_second_look(instrument, sample)
      and (@is_urgent(sample) or not @is_scanning_urgent(instrument))
  }
}

fn Replay.is_scanning_urgent(self, instrument: Int) -> Bool {
  @running.any(order => order.job.instrument == instrument and @is_urgent(order.job.sample))
}

// The brightest of the instruments that can still load the sample at its pattern's wavelength, and
// are brighter than one that counted any of its survey.
fn Replay.second_lookers(self, sample: Int) -> List<Int> {
  wavelength = @samples[sample].surveyed_at else return []
  surveyors = @ended
    .filter(report => report.order.job.sample == sample and report.order.job.purpose is :survey)
    .filter(report => not report.outcome.counts().is_empty())
    .map(report => report.order.job.instrument)
    .filter(instrument => @wavelength(instrument) == wavelength)
  brighter = List
    .filled_by(@tray.instruments.size, instrument => instrument)
    .filter(
      instrument => @wavelength(instrument) == wavelength
        and @can_load(instrument, sample)
        and surveyors.any(surveyor => @brightness(surveyor) < @brightness(instrument))
    )
  highest = brighter.map(instrument => @brightness(instrument)).max()
  brighter.filter(instrument => @brightness(instrument) == highest)
}

fn Replay.is_anyone_waiting(self) -> Bool {
  any sample, totals in @samples {
    totals.surveyed_at is none
      and any instrument in 0..@tray.instruments.size { @can_load(instrument, sample) }
  }
}

fn Replay.is_free(self, instrument: Int, sample: Int) -> Bool {
  @running.all(order => order.job.instrument != instrument and order.job.sample != sample)
}

fn Replay.can_load(self, instrument: Int, sample: Int) -> Bool {
  own = @ended.filter(report => report.order.job.instrument == instrument)
  tries = own.filter(report => report.order.job.sample == sample)
  scans = own.filter(report => report.outcome is not :jammed)
  gave_up = tries.last_items(3).count(report => report.outcome is :jammed) == 3
  broke = scans.last_items(5).count(report => report.outcome.counts().is_empty()) == 5
  @tray.instruments[instrument].suits(@tray.samples[sample], @tray.angles)
    and not gave_up
    and not broke
}

// How long a scan that was ordered now could count before morning.
fn Replay.ms_left(self, instrument: Int, sample: Int) -> Int {
  machine = @tray.instruments[instrument]
  change_seconds = if @sample_places.get(sample) == instrument { 0 } else { machine.change_seconds }
  @tray.night_minutes * 60_000 - @now - 1000 * (change_seconds + machine.setup_seconds)
}

fn Replay.uncounted_steps(self, instrument: Int, sample: Int) -> Int {
  bins = @samples[sample].bins.get(@wavelength(instrument)) else return @steps()
  bins.count(bin => bin.ms == 0)
}

fn Replay.is_urgent(self, sample: Int) -> Bool { @tray.samples[sample].urgent }

fn Replay.steps(self) -> Size { (@tray.angles.to - @tray.angles.from) * 50 + 1 }

fn Replay.brightness(self, instrument: Int) -> Int { @tray.instruments[instrument].brightness }

fn Replay.wavelength(self, instrument: Int) -> Text {
  @tray.instruments[instrument].wavelength.text()
}
