// A line gives a hint at each of several steps, and this picks the one that's listed.
//
// A line is listed at its summit, unless it can't be told apart from a stronger line. Places and
// strengths go by the steps' own rates. Clarity can't settle either, since it's greatest wherever
// the counting was longest.
import ./pattern { Bin }
import ./peaks { Peak, end_reach, top_reach }

// Lines that are 11 steps apart have to be told apart. If both fall between steps, they can be
// placed 10 apart.
const min_steps_apart = 10

// A crest is weighted roughly as a line is shaped. It's narrower than a top, so that a taller
// line's tail doesn't reach it.
const crest_weights = [2.0, 3.0, 4.0, 3.0, 2.0]
const top_weights = [1.0; 2 * top_reach + 1]

// Takes hints in the order of their steps, and returns one for each line, in that order too.
pub fn pick(bins: [Bin], hints: [Peak]) -> List<Peak> {
  claim every peak in result {
    any hint in hints { identical(hint, peak) }
  }

  end_lines = lines_at_ends(bins)
  var kept = List<Peak>()
  for summit in strongest_first(bins, summits_among(bins, hints)) {
    is_outdone = kept.any(stronger => not are_peaks_apart(bins, summit, stronger))
      or end_lines.any(step => is_outdone_by_end_line(bins, summit, step))
    if not is_outdone { kept.push(summit) }
  }

  kept.sorted_by(peak => peak.step)
}

// Where a line is

// The highest top places a faint line best. Beside a much taller line the tops only keep rising,
// but the lower one still has a crest. So a summit is either of those.
fn summits_among(bins: [Bin], hints: [Peak]) -> List<Peak> {
  claim every peak in result {
    any hint in hints { identical(hint, peak) }
  }

  var summits = List<Peak>()
  for at, hint in hints {
    if is_crest(bins, hint.step) or is_highest_top(bins, hints, at) { summits.push(hint) }
  }

  summits
}

// The rates fall away on both sides of this step, as they do at the middle of a line.
fn is_crest(bins: [Bin], step: Int) -> Bool {
  own = crest_rate(bins, step)
  [step - 1, step + 1].all(other => crest_rate(bins, other) <= own)
}

// No top is higher a step to either side of this hint's.
fn is_highest_top(bins: [Bin], hints: [Peak], at: Size) -> Bool {
  hint = hints[at]
  step = hint.step

  // Two tops are compared against the same background, or each could seem the lower.
  before = if at > 0 and hints[at - 1].step == step - 1 { hints[at - 1] } else { hint }
  top_height(bins, before, step - 1) <= top_height(bins, before, step)
    and top_height(bins, hint, step + 1) <= top_height(bins, hint, step)
}

// A line that's too near an end has no room for a flank, so it gives no hint and is never listed.
// It still has a crest, and this returns the steps of those.
fn lines_at_ends(bins: [Bin]) -> List<Int> {
  var crests = List<Int>()
  for step in top_reach..bins.size - top_reach {
    if min(step, bins.size - 1 - step) < end_reach and is_crest(bins, step) { crests.push(step) }
  }

  crests
}

// Which of two lines is stronger, and whether they can be told apart

// Certain peaks come before hints, and then the taller.
fn strongest_first(bins: [Bin], summits: [Peak]) -> List<Peak> {
  summits.sorted_by(peak => (not peak.is_certain(), -top_height(bins, peak, peak.step)))
}

// Noise can make a summit on the side of a line at an end. That line has no measured height or
// center, so the two are compared by their crests and their steps.
fn is_outdone_by_end_line(bins: [Bin], peak: Peak, step: Int) -> Bool {
  not are_apart(F64(peak.step), F64(step)) and crest_rate(bins, step) > crest_rate(bins, peak.step)
}

// Both their steps and their centers of mass have to be apart. A tall line's tail can seem to have
// a summit where the next step was hardly counted, but its center is then nearer to the line.
fn are_peaks_apart(bins: [Bin], peak: Peak, other: Peak) -> Bool {
  // A center is inside its top, so this saves working out those of distant peaks.
  if (peak.step - other.step).abs() >= min_steps_apart + 2 * top_reach { return true }

  are_apart(F64(peak.step), F64(other.step)) and are_apart(peak.center(bins), other.center(bins))
}

// A place can be between steps, so the distance counts as the nearest whole number of them. That
// reaches the minimum once it's within half a step of it.
fn are_apart(place: F64, other: F64) -> Bool { (place - other).abs() > F64(min_steps_apart) - 0.5 }

// How high the pattern is at a step

fn crest_rate(bins: [Bin], step: Int) -> F64 { smoothed_rate(bins, step, crest_weights) }

// How far a top at this step is above the peak's background.
fn top_height(bins: [Bin], peak: Peak, step: Int) -> F64 {
  smoothed_rate(bins, step, top_weights) - peak.evidence.background_at(step)
}

// Averages the steps' own rates, so that a rescan of some of them doesn't pull it their way.
fn smoothed_rate(bins: [Bin], center: Int, weights: [F64]) -> F64 {
  var total = 0.0
  for at, weight in weights {
    total += weight * bins[center - weights.size / 2 + at].rate()
  }

  total / weights.sum()
}
