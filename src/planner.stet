// Decides what each idle instrument does next. It only proposes jobs, and the Night checks them.
import ./needs { Need }
import ./night { Night }
import ./orders { Job, Order, Purpose, Report, Sweep }
import ./peaks
import ./tray { Tray }

// `sample_needs` has each sample's needs as of its latest scan.
pub type Planner { pub readonly night: Night, sample_needs: List<List<Need>> }
  claim @sample_needs.size == @night.samples.size
  claim every at, sample in @night.samples {
    every need in @sample_needs[at] {
      sample.surveyed_at is not none and need.first_step <= need.last_step < sample.steps
    }
  }

pub fn Planner.new(take tray: Tray) -> Planner {
  sample_needs = List.filled(tray.samples.size, List<Need>())
  Planner { night: Night.new(tray), sample_needs }
}

// Gives work to every idle instrument that can do something useful.
pub fn Planner.start_jobs(edit self) -> List<Order> {
  // A refusal would end the program, and lose the night's counts.
  claim never panics
  claim terminates

  var started = List<Order>()
  loop {
    decreases @night.stations.count(station => station.running is none)

    job = (if @night.is_surveying() { @best_survey() } else { @best_rescan() }) else return started
    started.push(@night.start(job) catch refusal {
      panic("a planned job was refused: {refusal.reason}")
    })
  }
}

pub fn Planner.finish(edit self, take report: Report) {
  sample = report.order.job.sample
  @night.finish(report) catch _ {
    panic("an instrument reports each order once, as it was given")
  }

  pattern = @night.samples[sample].surveyed() else return
  @sample_needs[sample] =
    needs.estimate(pattern.bins, peaks.find(pattern.bins), @night.tray.samples[sample].clarity)
}

// Samples that are already in place come first, then those that the fewest instruments can load,
// and then whichever is quickest. A survey that can't finish by morning isn't begun.
fn Planner.best_survey(self) -> Job? {
  claim never panics
  claim if result is some(job) { @night.allows(job) }

  tray = @night.tray
  var best: (Job, (Bool, Int, Int))? = none
  for (instrument, sample) in @free_pairs(:survey) {
    progress = @night.samples[sample]
    first_step = progress.first_uncounted(tray.instruments[instrument].wavelength)
    sweep = Sweep { first_step, steps: progress.steps - first_step, dwell_ms: tray.survey_ms }
    spare_ms = @available_ms(instrument, sample) - sweep.steps * sweep.dwell_ms
    if spare_ms < 0 { continue }

    rank = (@night.needs_change(instrument, sample), Int(progress.loaders.size), -spare_ms)
    if best is some((_, best_rank)) and best_rank <= rank { continue }
    best = (Job { instrument, sample, purpose: :survey, sweep }, rank)
  }

  best?.0
}

// The request that can be finished soonest comes first. That tends to meet the most requests, and
// leaves a hopeless one with only the time that nobody else can use.
fn Planner.best_rescan(self) -> Job? {
  proved require not @night.is_surveying()
  claim never panics
  claim if result is some(job) { @night.allows(job) }

  var best: Job? = none, best_ms = F64.infinity()
  for (instrument, sample) in @free_pairs(:rescan) {
    machine = @night.tray.instruments[instrument]
    pattern = @night.samples[sample].surveyed() else panic("only a surveyed sample has needs")
    ms = @ms_to_finish(instrument, sample)
    if machine.wavelength != pattern.wavelength or ms >= best_ms { continue }

    available_ms = @available_ms(instrument, sample)
    sweep =
      @sample_needs[sample][0].sweep(pattern.bins, machine.brightness, available_ms) else continue
    best = Job { instrument, sample, purpose: :rescan, sweep }
    best_ms = ms
  }

  best
}

fn Planner.wants(self, sample: Size, purpose: Purpose) -> Bool {
  match purpose {
    :survey => @night.samples[sample].awaits_survey()
    :rescan => not @sample_needs[sample].is_empty()
  }
}

// Pairs each idle instrument with each sample that wants such a scan, and that it could load now.
fn Planner.free_pairs(self, purpose: Purpose) -> List<(Size, Size)> {
  claim every pair in result { @night.is_free(pair.0, pair.1) and @wants(pair.1, purpose) }

  var pairs = List<(Size, Size)>()
  for sample, progress in @night.samples {
    if not @wants(sample, purpose) or @night.is_being_scanned(sample) { continue }
    for instrument in progress.loaders {
      if @night.stations[instrument].running is none { pairs.push((instrument, sample)) }
    }
  }

  pairs
}

// How long this instrument could count this sample before morning. It may be negative.
fn Planner.available_ms(self, instrument: Size, sample: Size) -> Int {
  claim result == @night.ms_left(instrument, sample)

  needs_change = @night.needs_change(instrument, sample)
  @night.tray.morning()
    - @night.now
    - orders.overhead_ms(@night.tray.instruments[instrument], needs_change)
}

// Estimates how long this instrument would take to make all of this sample's peaks clear.
fn Planner.ms_to_finish(self, position: Size, sample: Size) -> F64 {
  instrument = @night.tray.instruments[position]
  var total = 0.0
  for at, need in @sample_needs[sample] {
    needs_change = at == 0 and @night.needs_change(position, sample)
    total += F64(orders.overhead_ms(instrument, needs_change))
      + need.counting_ms(instrument.brightness)
  }

  total
}
