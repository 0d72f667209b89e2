// Works out clarity and "met" again from a pattern's totals, with none of the peak finder's code.
import random
import ./helpers { Survey, instrument, lines_at, sample, tray_of }
import ./night { Night }
import ./orders { Job, Report, Sweep }
import ./pattern { Bin }
import ./peaks
import ./simulator
import ./tray { Sample }
import ./verdicts

// `tops` are the heights of tops a step below, at `step` and a step above, each step counting
// alike.
data Bump {
  step: Int,
  height: F64,
  tops: List<F64>,
  middle: F64,
  clarity: F64,
  clarity_in_survey: F64,
}

fn rate_at(bins: [Bin], step: Int) -> F64 { F64(bins[step].counts) / F64(bins[step].exposure) }

fn crest_at(bins: [Bin], step: Int) -> F64 {
  [-2, -1, 0, 1, 2].sum(offset => F64(4 - offset.abs()) * rate_at(bins, step + offset)) / 14.0
}

fn has_crest(bins: [Bin], step: Int) -> Bool {
  crest_at(bins, step) >= max(crest_at(bins, step - 1), crest_at(bins, step + 1))
}

// Measures the seven steps around `center` against the nearest twelve of background on each side.
// `surveyed` has the exposure that the survey and any second look gave each step.
fn bump_at(
  bins: [Bin],
  surveyed: [Int],
  center: Int,
  is_background: [Bool],
  is_raised: [Bool],
) -> Bump {
  steps = List.filled_by(bins.size, step => step)
  low = steps.filter(step => is_background[step] and not is_raised[step])
  var parts: List<List<Int>> = [
    copy low.filter(step => step < center - 7).last_items(12),
    steps.filter(step => (step - center).abs() <= 3),
    copy low.filter(step => step > center + 7).first_items(12),
  ]
  for (at, foot) in [(0, [-7, -6, -5, -4]), (2, [4, 5, 6, 7])] {
    dip = foot.map(offset => center + offset).sorted_by(step => rate_at(bins, step))[0]
    if parts[at].is_empty() or is_above(bins, parts[at], [dip]) { parts[at] = [dip] }
  }

  places =
    parts.map(part => F64(part.sum(step => step * bins[step].exposure)) / exposure_of(bins, part))

  // A flank that's too high for the background's slope gives way to the other.
  var factors = [1.0, 1.0, 1.0]
  rise = (0.035 / 50.0 * (places[2] - places[0])).exp()
  too_high = [0, 2].filter(at => is_above(bins, parts[at], parts[2 - at], rise))
  for at in too_high {
    parts[at] = parts[2 - at]
    factors[at] = rise
  }

  exposures = parts.map(part => exposure_of(bins, part))
  rates = List.filled_by(3, at => counts_of(bins, parts[at]) * factors[at] / exposures[at])
  is_one_sided = not too_high.is_empty()

  // The height is a weighted sum of the three rates, in which a straight background cancels out.
  width = places[2] - places[0]
  weights = [(places[1] - places[2]) / width, 1.0, (places[0] - places[1]) / width]
  height = [0, 1, 2].sum(at => weights[at] * rates[at])

  tops = List.filled_by(3, at => {
    middle = center - 1 + at
    under = rates[0] + (F64(middle) - places[0]) / width * (rates[2] - rates[0])
    [-3, -2, -1, 0, 1, 2, 3].sum(offset => rate_at(bins, middle + offset)) / 7.0 - under
  })

  mass = parts[1].map(step => max(rate_at(bins, step) - min(rates[0], rates[2]), 0.0))
  in_survey = parts.map(part => F64(part.sum(step => surveyed[step])))
  Bump {
    step: center,
    height,
    tops,
    middle: List.filled_by(7, at => mass[at] * F64(parts[1][at])).sum() / mass.sum(),
    clarity: height / standard_error(weights, rates, exposures, is_one_sided),
    clarity_in_survey: height / standard_error(weights, rates, in_survey, is_one_sided),
  }
}

// A count's variance is its mean. No part's rate is taken to be below that of all three together.
fn standard_error(weights: [F64], rates: [F64], exposures: [F64], is_one_sided: Bool) -> F64 {
  overall = [0, 1, 2].sum(at => rates[at] * exposures[at]) / exposures.sum()
  errors = [0, 1, 2].map(at => weights[at] * (max(rates[at], overall) / exposures[at]).sqrt())

  // Flanks that come from the same counts err together.
  if is_one_sided {
    return (errors[1].powi(2) + (errors[0] + errors[2]).powi(2)).sqrt()
  }

  errors.sum(error => error * error).sqrt()
}

fn counts_of(bins: [Bin], steps: [Int]) -> F64 { F64(steps.sum(step => bins[step].counts)) }

fn exposure_of(bins: [Bin], steps: [Int]) -> F64 { F64(steps.sum(step => bins[step].exposure)) }

// Their rate is five standard errors more than 5% above the others', once that's times `rise`.
fn is_above(bins: [Bin], steps: [Int], others: [Int], rise: F64 = 1.0) -> Bool {
  (exposure, other_exposure) = (exposure_of(bins, steps), exposure_of(bins, others))
  rate = counts_of(bins, steps) / exposure
  error = (rate * (1.0 / exposure + 1.0 / other_exposure)).sqrt()
  rate > 1.05 * rise * counts_of(bins, others) / other_exposure + 5.0 * error
}

// It's above any three steps in a row within 19.
fn stands_out(bins: [Bin], step: Int) -> Bool {
  any middle in max(step - 18, 1)..=min(step + 18, bins.size - 2) {
    is_above(bins, [step], [middle - 1, middle, middle + 1])
  }
}

fn plain_find(bins: [Bin], surveyed: [Int]) -> List<Bump> {
  is_raised = List.filled_by(bins.size, step => stands_out(bins, step))
  var is_background = List.filled(bins.size, true)
  loop {
    bumps = List.filled_by(
      bins.size - 20,
      at => bump_at(bins, surveyed, at + 10, is_background, is_raised),
    )
    hints = bumps.filter(bump => bump.clarity >= 2.5)
    summits = hints.filter(bump => {
      is_climbing = match hints.first_where(other => other.step == bump.step - 1) {
        some(before) => before.tops[1] <= before.tops[2]
        none => bump.tops[0] <= bump.tops[1]
      }

      has_crest(bins, bump.step) or is_climbing and bump.tops[2] <= bump.tops[1]
    })

    end_crests = [3, 4, 5, 6, 7, 8, 9]
      .flat_map(distance => [distance, bins.size - 1 - distance])
      .filter(step => has_crest(bins, step))
    var kept = List<Bump>()
    for bump in summits.sorted_by(summit => (summit.clarity < 5.0, -summit.tops[1])) {
      if end_crests.any(
        step => (step - bump.step).abs() < 10 and crest_at(bins, step) > crest_at(bins, bump.step)
      ) {
        continue
      }

      if kept.all(
        other => (other.step - bump.step).abs() >= 10 and (other.middle - bump.middle).abs() > 9.5
      ) {
        kept.push(bump)
      }
    }

    next = List.filled_by(
      bins.size,
      step => is_background[step]
        and not kept.any(bump => bump.clarity >= 5.0 and (bump.step - step).abs() <= 7),
    )
    if next == is_background {
      return kept
        .filter(bump => bump.clarity >= 5.0 or bump.clarity_in_survey >= 1.25)
        .sorted_by(bump => bump.step)
    }

    is_background = next
  }
}

type Step = Int where 0 <= it <= 100

table Strength | height: F64 {
  faint        | 120.0
  fair         | 500.0
  strong       | 20_000.0
}

data Line { step: Step, strength: Strength }

// It covers the steps from one of its ends to the other, on one of three instruments.
data Rescan { ends: (Step, Step), instrument: Position, dwell_ms: Dwell }

// The survey moves from one instrument to another at this step.
data Handover { from: Position = 0, step: Step = 0, to: Position = 0 }

// It comes after the rescans, and only counts its first `steps` steps.
data SecondLook { instrument: Position, steps: Steps }

type Steps = Int where 0 <= it <= 101
type Position = Int where 0 <= it <= 2
type Dwell = Int where 1 <= it <= 5000
type Lines = List<Line> where it.size <= 5
type Rescans = List<Rescan> where it.size <= 6

// Surveys one sample from 20° to 22°, and rescans it wherever it's told to, useful or not.
fn counted(
  lines: [Line],
  rescans: [Rescan],
  seed: Int,
  handover: Handover = Handover {},
  second_look: SecondLook? = none,
) -> Night {
  powder = lines_at(lines.map(line => (20.0 + F64(line.step) / 50.0, line.strength.height)))
  instruments = [100, 3, 2500].map(
    brightness => instrument("i{brightness}", more: ", \"brightness\": {brightness}")
  )
  var night =
    Night.new(tray_of(600, instruments, [sample("s", 5, powder)], Survey { from: 20, to: 22 }))
  var jobs = List<Job>()
  for (instrument, first_step, end) in [
    (handover.from, 0, handover.step),
    (handover.to, handover.step, 101),
  ] {
    sweep = Sweep { first_step, steps: end - first_step, dwell_ms: 100 }
    if sweep.steps > 0 {
      jobs.push(Job { instrument, sample: 0, purpose: :survey, sweep })
    }
  }

  for rescan in rescans {
    (a, b) = rescan.ends
    sweep = Sweep { first_step: min(a, b), steps: (a - b).abs() + 1, dwell_ms: rescan.dwell_ms }
    jobs.push(Job { instrument: rescan.instrument, sample: 0, purpose: :rescan, sweep })
  }

  for job in jobs {
    order = night.start(job)
    night.finish(simulator.carry_out(night.tray, seed, order))
  }

  if second_look is some(look) {
    sweep = Sweep { first_step: 0, steps: 101, dwell_ms: 100 }
    order =
      night.start(Job { instrument: look.instrument, sample: 0, purpose: :second_look, sweep })
    report = simulator.carry_out(night.tray, seed, order)
    night.finish(Report { ..report, outcome: :aborted(copy report.outcome.counts()[..look.steps]) })
  }

  night
}

fn survey_exposures(night: Night) -> List<Int> {
  var exposures = List.filled(101, 0)
  for report in night.ended.filter(report => report.order.job.purpose is :survey | :second_look) {
    job = report.order.job
    for offset in 0..report.outcome.counts().size {
      exposures[job.sweep.first_step + offset] += job.sweep.dwell_ms
        * night.tray.instruments[job.instrument].brightness
    }
  }

  exposures
}

// Returns what the model found.
fn compare_with_model(night: Night) -> List<Bump> {
  progress = night.samples[0]
  expected = plain_find(progress.patterns[0].bins, survey_exposures(night))
  found = verdicts.assess(night, progress, night.tray.samples[0]).found
  expect found.map(peak => Int(peak.step)) == expected.map(bump => bump.step)
  for at, peak in found {
    expect (peak.clarity / expected[at].clarity - 1.0).abs() < 1e-9
  }

  // The requests on either side of the weakest peak are the ones that a slip would get wrong.
  weakest = expected.map(bump => bump.clarity).min() else 0.0
  below = weakest.to_int() else panic("a clarity is a number")
  for requested in [1, max(below, 1), below + 1] {
    request = Sample { ..night.tray.samples[0], clarity: requested }
    is_met = verdicts.assess(night, progress, request).verdict is :met
    expect is_met == (weakest >= F64(max(requested, 5)))
  }

  expected
}

test "a plain model agrees on the peaks and the verdict, for any uneven exposures" (
  lines: Lines,
  rescans: Rescans,
  seed: u16,
  handover: Handover,
  second_look: SecondLook?,
) {
  set_time_limit(120s)
  _ = compare_with_model(counted(lines, rescans, seed, handover, second_look))
}

// Drawn patterns are mostly sparse, so these always have three lines and four rescans.
test "a plain model agrees on crowded patterns" {
  set_time_limit(120s)
  var rng = random.new(1), bumps = List<Bump>()
  for seed in 0..200 {
    lines =
      List.filled_by(3, _ => Line { step: rng.below(101), strength: Strength.all[rng.below(3)] })
    rescans = List.filled_by(4, _ => Rescan {
      ends: (rng.below(101), rng.below(101)),
      instrument: rng.below(3),
      dwell_ms: 1 + rng.below(1000),
    })

    bumps.append(compare_with_model(counted(lines, rescans, seed)))
  }

  expect bumps.count(bump => bump.clarity >= 5.0) > 200
  expect bumps.count(bump => bump.clarity < 5.0) > 20
}

test "no hint is dropped before it has been rescanned, whoever surveyed it" {
  set_time_limit(120s)
  handover = Handover { from: each(0..=2), step: each(5, 50, 95), to: each(0..=2) }
  for seed in 0..30 {
    night = counted([Line { step: 30, strength: :faint }], [], seed, handover)
    bins = night.samples[0].patterns[0].bins
    exposures = bins.map(bin => bin.exposure)
    expect peaks.find(bins).size == plain_find(bins, exposures).size
  }
}

test "a hint that a bright second look shows is kept, however dim the survey was" {
  set_time_limit(120s)
  var hints = 0
  for seed in 0..30 {
    look = SecondLook { instrument: 0, steps: 101 }
    lines = [Line { step: 50, strength: :faint }]
    found = compare_with_model(counted(lines, [], seed, Handover { from: 1, to: 1 }, look))
    hints += found.count(bump => (bump.step - 50).abs() <= 3 and bump.clarity < 5.0)
  }

  expect hints >= 15
}

// The model shares the finder's formula for the standard error. This measures that error instead,
// as the scatter of the height over many nights.
test "clarity is no more than repeating the measurement shows, however uneven the exposures" {
  set_time_limit(120s)

  // The finder never takes a flank's rate to be below the overall one, so it errs low. If just the
  // top is rescanned, the overall rate is 3.3 times the flanks', and 1 / √3.3 is 0.55.
  (ends, instrument, lowest_ratio) = each(
    ((31, 69), 0, 0.85),  // all of the evidence
    ((31, 50), 0, 0.85),  // a rescan that was aborted halfway
    ((31, 42), 2, 0.85),  // just one flank
    ((47, 53), 2, 0.55),  // just the top
  )
  var heights = List<F64>(), clarities = List<F64>()
  for seed in 0..400 {
    night = counted(
      [Line { step: 50, strength: :fair }],
      [Rescan { ends, instrument, dwell_ms: 400 }],
      seed,
    )
    bins = night.samples[0].patterns[0].bins
    heights.push(
      bump_at(
        bins,
        survey_exposures(night),
        50,
        List.filled(101, true),
        List.filled(101, false),
      ).height
    )
    peak =
      peaks.find(bins).first_where(peak => (peak.step - 50).abs() <= 3) else panic("it's found")
    clarities.push(peak.clarity)
  }

  mean = heights.sum() / 400.0
  scatter = (heights.sum(height => (height - mean).powi(2)) / 399.0).sqrt()

  // 400 nights give the scatter to about 3.5%.
  expect lowest_ratio < clarities.sum() / 400.0 / (mean / scatter) < 1.1
}
