// The state of the night, and the rules that every job has to pass, whoever proposes it.
import ./loading
import ./orders { Job, Order, Report, Sweep }
import ./pattern { Scan }
import ./progress { Progress }
import ./tray { Tray }

// An instrument is taken out of service after this many scans in a row that counted nothing.
const max_empty_scans = 5

// The state of one instrument. `holding` is the sample that's in it, or on its way in.
pub data Station { holding: Size? = none, running: Order? = none, empty_scans: Int = 0 }

pub fn Station.is_in_service(self) -> Bool { @empty_scans < max_empty_scans }

// The scan has the counts, the counting time and the wavelength of what the instrument reported.
spec fn matches(scan: Scan, report: Report, tray: Tray) -> Bool {
  job = report.order.job
  job.instrument < tray.instruments.size
    and scan.id == report.order.id
    and scan.purpose == job.purpose
    and scan.counts == report.outcome.counts()
    and scan.first_step == job.sweep.first_step
    and scan.dwell_ms == job.sweep.dwell_ms
    and scan.wavelength == tray.instruments[job.instrument].wavelength
    and scan.brightness == tray.instruments[job.instrument].brightness
}

// Whatever the report counted is in one of its sample's patterns.
spec fn is_included(report: Report, samples: [Progress], tray: Tray) -> Bool {
  report.outcome.counts().is_empty()
    or report.order.job.sample < samples.size
      and any pattern in samples[report.order.job.sample].patterns {
        any scan in pattern.scans { matches(scan, report, tray) }
      }
}

// How many steps the log's second looks at this sample have counted.
spec fn looked_steps(log: [Report], sample: Int) -> Int {
  last = log.last() else return 0
  before = looked_steps(log[..log.size - 1], sample)
  if last.order.job.sample != sample or last.order.job.purpose is not :second_look { return before }
  before + last.outcome.counts().size
}

spec fn compete(a: Order, b: Order) -> Bool {
  a.job.instrument == b.job.instrument or a.job.sample == b.job.sample
}

spec fn ends_by_morning(order: Order, tray: Tray) -> Bool {
  job = order.job
  job.sweep.steps * job.sweep.dwell_ms
    <= ms_to_count(tray, job.instrument, order.needs_change, order.starts_at)
}

// How long a scan that's ordered at this time could count before morning.
spec fn ms_to_count(tray: Tray, instrument: Int, needs_change: Bool, time: Int) -> Int {
  machine = tray.instruments.get(instrument) else return 0
  change_seconds = if needs_change { machine.change_seconds } else { 0 }
  tray.night_minutes * 60_000 - time - 1000 * (change_seconds + machine.setup_seconds)
}

pub type Night {
  pub readonly tray: Tray,
  pub readonly now: Int = 0,
  pub readonly stations: List<Station>,
  pub readonly samples: List<Progress>,
  pub readonly started: List<Order> = [],  // An order's id is its position here.
  pub readonly ended: List<Report> = [],
}
  claim @stations.size == @tray.instruments.size and @samples.size == @tray.samples.size
  claim every sample in @samples { sample.steps == @tray.angles.steps() }
  // Each scan in a sample's patterns is one that was reported for that sample.
  claim every at, sample in @samples {
    every pattern in sample.patterns {
      every scan in pattern.scans {
        any report in @ended {
          report.order.job.sample == at and matches(scan, report, @tray)
        }
      }
    }
  }
  // No counts that were reported are left out.
  claim every report in @ended { is_included(report, @samples, @tray) }
  // A sample's loaders are just the instruments that can load it, going by the tray and the log.
  claim every at, sample in @samples {
    every instrument: Int {
      sample.loaders.has(instrument) == loading.can_load(@tray, @ended, instrument, at)
    }
  }
  claim every at, sample in @samples {
    every instrument: Int {
      (sample.jams_in_a_row.get(instrument) else 0) == loading.jams_in_a_row(@ended, instrument, at)
    }
  }
  claim every at, station in @stations {
    station.empty_scans == loading.empty_scans_in_a_row(@ended, at)
  }
  claim every at, station in @stations {
    if station.running is some(order) { loading.can_load(@tray, @ended, at, order.job.sample) }
  }
  // Once anyone has had extra time, every sample is surveyed or can't be loaded anywhere.
  claim if @started.any(order => order.job.purpose is not :survey) {
    every at, sample in @samples {
      sample.surveyed_at is not none or every instrument in 0..@stations.size {
        not loading.can_load(@tray, @ended, instrument, at)
      }
    }
  }
  // Extra time can't pass for a survey: until it starts, no step is counted for any longer.
  claim if not @started.any(order => order.job.purpose is not :survey) {
    every sample in @samples { sample.has_no_extra_time(@tray.survey_ms) }
  }
  claim every order in @started {
    if order.job.purpose is not :rescan { order.job.sweep.dwell_ms == @tray.survey_ms }
  }
  claim every at, station in @stations {
    if station.running is some(order) and order.job.purpose is :survey {
      order.job.sample < @samples.size
        and @samples[order.job.sample].resumes_at(
          @tray.instruments[at].wavelength,
          order.job.sweep.first_step,
        )
    }
  }
  // A sample's second looks add up to one at most, and each starts where the last one stopped.
  claim every at, sample in @samples { sample.looked_steps == looked_steps(@ended, at) }
  claim every station in @stations {
    if station.running is some(order) and order.job.purpose is :second_look {
      order.job.sweep.first_step == looked_steps(@ended, order.job.sample)
    }
  }
  // The log is whole: an order that has started is either running, or has been reported once.
  claim every id, order in @started {
    order.id == id
      and order.job.instrument < @stations.size
      and order.job.sample < @samples.size
      and order.job.sweep.first_step + order.job.sweep.steps <= @tray.angles.steps()
      and (@stations[order.job.instrument].running == order
        or any report in @ended { report.order == order })
  }
  claim every at, station in @stations {
    if station.running is some(order) {
      order.job.instrument == at
        and order.id < @started.size
        and @started[order.id] == order
        and every report in @ended { report.order.id != order.id }
    }
  }
  claim every report in @ended {
    report.order.id < @started.size and @started[report.order.id] == report.order
  }
  claim every later in 0..@ended.size {
    every earlier in 0..later { @ended[earlier].order.id != @ended[later].order.id }
  }
  // No instrument or sample is booked twice: an order had ended before the next that needs either.
  claim every later in 0..@started.size {
    every earlier in 0..later {
      if compete(@started[earlier], @started[later]) {
        any report in @ended {
          report.order == @started[earlier] and report.ended_at <= @started[later].starts_at
        }
      }
    }
  }
  // Every order is due by morning, and every report ended by then.
  claim 0 <= @now <= @tray.night_minutes * 60_000
  claim every order in @started {
    0 <= order.starts_at <= @now and ends_by_morning(order, @tray)
  }
  claim every report in @ended { report.order.starts_at <= report.ended_at <= @now }

pub fn Night.new(take tray: Tray) -> Night {
  claim every at, sample in result.samples {
    every position, machine in result.tray.instruments {
      sample.loaders.has(position) == machine.suits(result.tray.samples[at], result.tray.angles)
    }
  }

  stations = List.filled(tray.instruments.size, Station {})
  samples = tray.samples.map(sample => Progress.new(tray, sample))
  Night { tray, stations, samples }
}

pub fn Night.is_surveying(self) -> Bool {
  claim result == any sample in @samples { sample.surveyed_at is none and sample.loaders.size > 0 }

  @samples.any(sample => sample.awaits_survey())
}

// Asked once the night is over. A night that runs to its end leaves no scan under way.
pub fn Night.was_stopped_early(self) -> Bool {
  @stations.any(station => station.running is not none)
}

pub fn Night.is_being_scanned(self, sample: Size) -> Bool {
  @stations.any(station => station.running?.job.sample == sample)
}

pub fn Night.needs_change(self, instrument: Size, sample: Size) -> Bool {
  @stations[instrument].holding != sample
}

// How long this instrument could count this sample before morning. It may be negative.
pub fn Night.available_ms(self, instrument: Size, sample: Size) -> Int {
  claim result == @ms_left(instrument, sample)

  needs_change = @needs_change(instrument, sample)
  @tray.morning() - @now - orders.overhead_ms(@tray.instruments[instrument], needs_change)
}

// It has no steps if the second look is complete.
pub fn Night.rest_of_second_look(self, sample: Size) -> Sweep {
  first_step = @samples[sample].looked_steps
  Sweep { first_step, steps: @samples[sample].steps - first_step, dwell_ms: @tray.survey_ms }
}

pub table Refusal   | reason: Str {
  instrument_busy   | "the instrument is busy"
  sample_busy       | "the sample is being scanned"
  cannot_load       | "the instrument can't load the sample"
  out_of_range      | "the steps are outside the range"
  past_morning      | "it would end after morning"
  not_a_survey      | "it isn't what's left of a survey"
  not_a_second_look | "it isn't what's left of the sample's one second look"
  surveys_first     | "a sample is still waiting for its survey"
  other_wavelength  | "the sample was surveyed at another wavelength"
}

fn Night.refusal(self, order: Order) -> Refusal? {
  job = order.job
  machine = @tray.instruments[job.instrument]
  sample = @samples[job.sample]
  if @stations[job.instrument].running is not none { return :instrument_busy }
  if @is_being_scanned(job.sample) { return :sample_busy }
  if not sample.loaders.has(job.instrument) { return :cannot_load }
  if job.sweep.steps == 0 or job.sweep.first_step + job.sweep.steps > sample.steps {
    return :out_of_range
  }

  if order.due_at(machine) > @tray.morning() { return :past_morning }

  match job.purpose {
    // Extra time can't be slipped in by calling it a survey.
    :survey => if not sample.awaits_survey()
        or job.sweep.first_step != sample.first_uncounted(machine.wavelength)
        or job.sweep.dwell_ms != @tray.survey_ms {
      return :not_a_survey
    }
    :second_look | :rescan => {
      if @is_surveying() { return :surveys_first }
      if sample.surveyed()?.wavelength != machine.wavelength { return :other_wavelength }
    }
  }

  if job.purpose is :second_look and job.sweep != @rest_of_second_look(job.sample) {
    return :not_a_second_look
  }

  none
}

// The instrument is idle and can load the sample, which isn't in a running scan.
pub spec fn Night.is_free(self, instrument: Int, sample: Int) -> Bool {
  0 <= instrument < @stations.size
    and 0 <= sample < @samples.size
    and @samples[sample].loaders.has(instrument)
    and @stations[instrument].running is none
    and every station in @stations { station.running?.job.sample != sample }
}

// How long this instrument could count this sample before morning. It may be negative.
pub spec fn Night.ms_left(self, instrument: Int, sample: Int) -> Int {
  station = @stations.get(instrument) else return 0
  ms_to_count(@tray, instrument, station.holding != sample, @now)
}

pub spec fn Night.allows(self, job: Job) -> Bool {
  if not @is_free(job.instrument, job.sample) { return false }

  sample = @samples[job.sample]
  wavelength = @tray.instruments[job.instrument].wavelength
  sweep = job.sweep
  sweep.steps > 0
    and sweep.first_step + sweep.steps <= sample.steps
    and sweep.steps * sweep.dwell_ms <= @ms_left(job.instrument, job.sample)
    and match job.purpose {
      :survey => sample.surveyed_at is none
        and sample.resumes_at(wavelength, sweep.first_step)
        and sweep.dwell_ms == @tray.survey_ms
      :second_look | :rescan => not @is_surveying() and sample.surveyed()?.wavelength == wavelength
    }
    and (job.purpose is not :second_look
      or sweep.first_step == sample.looked_steps
        and sweep.first_step + sweep.steps == sample.steps
        and sweep.dwell_ms == @tray.survey_ms)
}

// Starts a job now. If the sample is sitting in another instrument, it's taken from there.
pub fn Night.start(edit self, job: Job) -> Order {
  proved require job.instrument < @stations.size and job.sample < @samples.size
  claim never panics
  claim succeeds == (old self).allows(job)
  claim if fails { identical(self, old self) }
  claim if succeeds {
    @started == old @started + [result] and result.starts_at == @now
  }

  claim @ended == old @ended and @now == old @now and identical(@samples, old @samples)
  claim if succeeds {
    result.job == job and result.due_at(@tray.instruments[job.instrument]) <= @tray.morning()
  }

  claim if succeeds {
    every at, station in old @stations {
      if station.running is some(other) { at != job.instrument and other.job.sample != job.sample }
    }
  }

  // Another sample only loses time on this instrument, by being taken out of it, and never gains
  // any.
  claim every instrument: Int, other: Int {
    if other != job.sample {
      @ms_left(instrument, other) <= (old self).ms_left(instrument, other)
        and (instrument == job.instrument
          or @ms_left(instrument, other) == (old self).ms_left(instrument, other))
    }
  }

  needs_change = @needs_change(job.instrument, job.sample)
  order = Order { id: @started.size, job, starts_at: @now, needs_change }
  if @refusal(order) is some(refusal) { fail refusal }

  for edit station in @stations {
    if station.holding == job.sample { station.holding = none }
  }

  @stations[job.instrument].holding = job.sample
  @stations[job.instrument].running = order
  @started.push(order)
  order
}

// Takes in an instrument's report, and moves the clock on to the time that it ended.
pub fn Night.finish(edit self, take report: Report) {
  // Whatever a running order reports in its time is taken in, and nothing else is.
  claim succeeds == (old self).expects(report)
  claim if succeeds { @ended == old @ended + [report] } else { identical(self, old self) }
  claim @started == old @started and identical(@tray, old @tray)
  claim every at, before in old @samples {
    (before.surveyed_at is none or @samples[at].surveyed_at == before.surveyed_at)
      and (at == report.order.job.sample
        or @samples[at].surveyed_at == before.surveyed_at
          and identical(@samples[at].patterns, before.patterns))
  }

  order = report.order
  job = order.job
  if not @expects(report) { fail UnexpectedReport { id: order.id } }

  machine = @tray.instruments[job.instrument]
  counts = report.outcome.counts()
  if not counts.is_empty() {
    @samples[job.sample].add(Scan {
      id: order.id,
      purpose: job.purpose,
      wavelength: machine.wavelength,
      brightness: machine.brightness,
      dwell_ms: job.sweep.dwell_ms,
      first_step: job.sweep.first_step,
      counts,
    })
  }

  // The rest of the call leaves the patterns alone, so what holds of them here holds at its end.
  prove every earlier in @ended { is_included(earlier, @samples, @tray) }
  prove is_included(report, @samples, @tray)

  edit station = @stations[job.instrument]
  station.running = none
  if report.outcome is :jammed {
    station.holding = none
    @samples[job.sample].note_jam(job.instrument)
  } else {
    station.empty_scans = if counts.is_empty() { station.empty_scans + 1 } else { 0 }
    @samples[job.sample].note_load(job.instrument)
  }

  if not station.is_in_service() {
    for edit sample in @samples { sample.rule_out(job.instrument) }
  }

  // The other running scans are of other samples, so their surveys still resume where they did.
  prove every other in @stations { other.running?.job.sample != job.sample }
  prove every at, sample in @samples {
    at == job.sample or identical(sample.patterns, (old @samples)[at].patterns)
  }

  @now = report.ended_at
  @ended.push(report)
}

pub data UnexpectedReport { id: Size }

// Only a running order can be reported, so a report that comes twice is refused the second time.
fn Night.expects(self, report: Report) -> Bool {
  job = report.order.job
  @stations.get(job.instrument)?.running == report.order
    and @now <= report.ended_at <= report.order.due_at(@tray.instruments[job.instrument])
    and report.outcome.counts().size <= job.sweep.steps
}
