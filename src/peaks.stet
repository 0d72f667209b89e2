// Finds peaks in a combined pattern, whose steps may have had very different exposures.
import ./background { flank_or_dip }
import ./evidence { Evidence, certain_clarity, evidence_of, pool }
import ./pattern { Bin }

pub const top_reach = 3  // A peak is measured over this many steps on each side of its center.
pub const foot_reach = 7  // Its tails can be ignored beyond this many.
pub const flank_steps = 12  // The background on each side is measured over this many steps,
pub const min_flank_steps = 3  // and a peak needs room for this many at each end of the pattern.
const end_reach = foot_reach + min_flank_steps  // So none is found in this many steps at an end.

// No other peak is found within this many steps. Lines that are 11 apart have to be told apart,
// even if both fall between steps and are placed toward each other.
const body_reach = 9
pub const max_steps = 2 * (body_reach + flank_steps) + 1  // in a peak and both of its flanks

// A crest is weighted roughly as a line is shaped. It's narrower than a top, so that a taller
// line's tail doesn't reach it.
const crest_weights = [2.0, 3.0, 4.0, 3.0, 2.0]
const top_weights = [1.0; 2 * top_reach + 1]

const hint_clarity = 2.5  // Noise often reaches this, but it's worth a rescan.

// A hint of noise often outlasts a rescan, only lower, and each rescan costs four times the last.
// So a hint is dropped once it's so low that the survey, with any second look, would have given it
// less than this clarity.
const min_survey_clarity = 1.25

// `steps` are those of the peak at `step` and of its flanks, in order. They have gaps where other
// lines are in between.
pub data Peak { step: Size, steps: List<Int>, evidence: Evidence, clarity: F64 }

pub spec fn Peak.fits(self, pattern_steps: Int) -> Bool {
  1 <= @steps.size <= max_steps and every step in @steps { 0 <= step < pattern_steps }
}

pub fn Peak.is_certain(self) -> Bool { @clarity >= F64(certain_clarity) }

// Returns the peak's center of mass, in steps. `step` is only the middle of its top, which noise
// can put a step or two away.
pub fn Peak.center(self, bins: [Bin]) -> F64 {
  base = min(@evidence.left.rate(), @evidence.right.rate())
  var mass = 0.0, moment = 0.0
  for step in @step - top_reach..=@step + top_reach {
    height = max(bins[step].rate() - base, 0.0)
    mass += height
    moment += height * F64(step)
  }

  moment / mass
}

// Returns the peaks and the hints of peaks, from low angles to high.
pub fn find(bins: [Bin]) -> List<Peak> {
  require bins.all(bin => 0 < bin.survey_exposure <= bin.exposure)
  claim every peak in result { peak.fits(bins.size) }

  // A strong peak in a faint one's flank would hide it. So each pass takes the peaks that it's
  // certain of out of the bare steps, until there are no more.
  var bare = background.unraised_steps(bins)
  loop {
    found = separate_summits(bins, measure_each_step(bins, bare))
    still_bare = background.without_peaks(bare, found, bins.size)
    if still_bare.size == bare.size {
      return found.filter(
        peak => peak.is_certain() or peak.evidence.as_surveyed().clarity() >= min_survey_clarity
      )
    }

    bare = still_bare
  }
}

// Tries each step that has room for its flanks as a peak's center, and keeps the hints.
fn measure_each_step(bins: [Bin], bare: [Int]) -> List<Peak> {
  proved require bare.is_sorted() and every step in bare { 0 <= step < bins.size }
  claim every peak in result { peak.fits(bins.size) }

  steps = List.filled_by(bins.size, step => step)
  var hints = List<Peak>()
  for step in end_reach..bins.size - end_reach {
    (below, above) = background.sides(bare, step)
    (left, left_pool) =
      flank_or_dip(bins, below.last_items(flank_steps), steps[step - foot_reach..step - top_reach])
    (right, right_pool) = flank_or_dip(
      bins,
      above.first_items(flank_steps),
      steps[step + top_reach + 1..=step + foot_reach],
    )
    top = pool(bins, steps[step - top_reach..=step + top_reach])
    evidence = evidence_of(left_pool, top, right_pool)
    clarity = evidence.clarity()
    if clarity >= hint_clarity {
      // A summit can shift between passes, and leave its flanks a little further off than its foot.
      first = max(left[left.size - 1] + 1, step - body_reach)
      last = min(right[0] - 1, step + body_reach)
      body = List.filled_by(last - first + 1, offset => first + offset)
      hints.push(Peak { step, steps: left + body + right, evidence, clarity })
    }
  }

  hints
}

// Averages the steps' own rates, so that a rescan of some of them doesn't pull it their way.
fn smoothed_rate(bins: [Bin], center: Int, weights: [F64]) -> F64 {
  var total = 0.0
  for at, weight in weights {
    total += weight * bins[center - weights.size / 2 + at].rate()
  }

  total / weights.sum()
}

// The rates fall away on both sides of this step, as they do at the middle of a line.
fn is_crest(bins: [Bin], step: Int) -> Bool {
  own = smoothed_rate(bins, step, crest_weights)
  [step - 1, step + 1].all(other => smoothed_rate(bins, other, crest_weights) <= own)
}

// How far a top at this step is above the peak's background.
fn Peak.height_at(self, bins: [Bin], step: Int) -> F64 {
  smoothed_rate(bins, step, top_weights) - @evidence.background_at(step)
}

// A line gives hints at the steps around it too. The highest top places a faint line best. Beside a
// much taller one the tops only keep rising, but it still has a crest.
fn is_summit(bins: [Bin], hints: [Peak], at: Size) -> Bool {
  hint = hints[at]
  step = hint.step
  if is_crest(bins, step) { return true }

  // Two tops are compared against the same background, or each could seem the lower.
  before = if at > 0 and hints[at - 1].step == step - 1 { hints[at - 1] } else { hint }
  before.height_at(bins, step - 1) <= before.height_at(bins, step)
    and hint.height_at(bins, step + 1) <= hint.height_at(bins, step)
}

// A line that's too near an end isn't measured, but noise can make a summit on its side. So a hint
// gives way to a higher crest there, as it would to a taller peak.
fn Peak.is_beside_end_line(self, bins: [Bin]) -> Bool {
  any step in @step - body_reach..=@step + body_reach {
    top_reach <= min(step, bins.size - 1 - step) < end_reach
      and is_crest(bins, step)
      and smoothed_rate(bins, step, crest_weights) > smoothed_rate(bins, @step, crest_weights)
  }
}

// A tall line's tail can seem to have a summit where the next step was hardly counted. But its
// center of mass is then nearer to the line.
fn Peak.is_apart_from(self, other: Peak, bins: [Bin]) -> Bool {
  steps = (@step - other.step).abs()
  if steps > body_reach + 2 * top_reach { return true }  // A center is inside its top.

  steps > body_reach and (@center(bins) - other.center(bins)).abs() > F64(body_reach) + 0.5
}

// Keeps one hint for each line, and the tallest of lines that are too close together. Clarity can't
// settle either, since it's greatest wherever the counting was longest.
fn separate_summits(bins: [Bin], hints: [Peak]) -> List<Peak> {
  claim every peak in result {
    any hint in hints { identical(hint, peak) }
  }

  var summits = List<Peak>()
  for at, hint in hints {
    if is_summit(bins, hints, at) and not hint.is_beside_end_line(bins) { summits.push(hint) }
  }

  var kept = List<Peak>()
  ranked = summits.sorted_by(peak => (not peak.is_certain(), -peak.height_at(bins, peak.step)))
  for summit in ranked {
    if kept.all(other => summit.is_apart_from(other, bins)) { kept.push(summit) }
  }

  kept.sorted_by(peak => peak.step)
}
