// Finds peaks in a combined pattern, whose steps may have had very different exposures.
import ./background { flank_or_dip }
import ./evidence { Evidence, certain_clarity, evidence_of, pool }
import ./pattern { Bin }
import ./summits

pub const top_reach = 3  // A peak is measured over this many steps on each side of its center.
pub const foot_reach = 7  // Its tails can be ignored beyond this many.
pub const flank_steps = 12  // The background on each side is measured over this many steps,
pub const min_flank_steps = 3  // and a peak needs room for this many at each end of the pattern.
pub const end_reach = foot_reach + min_flank_steps  // So none is found this near an end.

// A peak's own steps, which are rescanned along with its flanks, go at most this far to each side.
// That's a little past its foot, since a summit can shift between passes and leave its flanks
// further off.
const body_reach = 9
pub const max_steps = 2 * (body_reach + flank_steps) + 1  // in a peak and both of its flanks

const hint_clarity = 2.5  // Noise often reaches this, but it's worth a rescan.

// A hint of noise often outlasts a rescan, only lower, and each rescan costs four times the last.
// So a hint is dropped once it's so low that the survey, with any second look, would have given it
// less than this clarity.
const min_survey_clarity = 1.25

// `steps` are those of the peak at `step` and of its flanks, in order. They have gaps where other
// lines are in between.
pub data Peak { step: Size, steps: List<Int>, evidence: Evidence, clarity: F64 }

pub spec fn Peak.fits(self, pattern_steps: Int) -> Bool {
  1 <= @steps.size <= max_steps and every step in @steps { 0 <= step < pattern_steps }
}

pub fn Peak.is_certain(self) -> Bool { @clarity >= F64(certain_clarity) }

// Returns the peak's center of mass, in steps. `step` is only the middle of its top, which noise
// can put a step or two away.
pub fn Peak.center(self, bins: [Bin]) -> F64 {
  base = min(@evidence.left.rate(), @evidence.right.rate())
  var mass = 0.0, moment = 0.0
  for step in @step - top_reach..=@step + top_reach {
    height = max(bins[step].rate() - base, 0.0)
    mass += height
    moment += height * F64(step)
  }

  moment / mass
}

// Returns the peaks and the hints of peaks, from low angles to high.
pub fn find(bins: [Bin]) -> List<Peak> {
  require bins.all(bin => 0 < bin.survey_exposure <= bin.exposure)
  claim every peak in result { peak.fits(bins.size) }

  // A strong peak in a faint one's flank would hide it. So each pass takes the peaks that it's
  // certain of out of the bare steps, until there are no more.
  var bare = background.unraised_steps(bins)
  loop {
    found = summits.pick(bins, measure_each_step(bins, bare))
    still_bare = background.without_peaks(bare, found, bins.size)
    if still_bare.size == bare.size {
      return found.filter(
        peak => peak.is_certain() or peak.evidence.as_surveyed().clarity() >= min_survey_clarity
      )
    }

    bare = still_bare
  }
}

// Tries each step that has room for its flanks as a peak's center, and keeps the hints.
fn measure_each_step(bins: [Bin], bare: [Int]) -> List<Peak> {
  proved require bare.is_sorted() and every step in bare { 0 <= step < bins.size }
  claim every peak in result { peak.fits(bins.size) }

  steps = List.filled_by(bins.size, step => step)
  var hints = List<Peak>()
  for step in end_reach..bins.size - end_reach {
    (below, above) = background.sides(bare, step)
    (left, left_pool) =
      flank_or_dip(bins, below.last_items(flank_steps), steps[step - foot_reach..step - top_reach])
    (right, right_pool) = flank_or_dip(
      bins,
      above.first_items(flank_steps),
      steps[step + top_reach + 1..=step + foot_reach],
    )
    top = pool(bins, steps[step - top_reach..=step + top_reach])
    evidence = evidence_of(left_pool, top, right_pool)
    clarity = evidence.clarity()
    if clarity >= hint_clarity {
      first = max(left[left.size - 1] + 1, step - body_reach)
      last = min(right[0] - 1, step + body_reach)
      body = List.filled_by(last - first + 1, offset => first + offset)
      hints.push(Peak { step, steps: left + body + right, evidence, clarity })
    }
  }

  hints
}
