// Chooses the steps that peaks and targets are measured against. A step is bare if it shows only
// background, so that it neither stands above its neighbors nor lies under a peak.
import ./evidence { Stretch, certain_clarity, pool }
import ./pattern { Bin }
import ./peaks { Peak, flank_steps, foot_reach, min_flank_steps }

// Returns the bare steps, in order, given the peaks that were found.
pub fn bare_steps(bins: [Bin], found: [Peak]) -> List<Int> {
  claim every step in result { 0 <= step < bins.size }

  without_peaks(unraised_steps(bins), found, bins.size)
}

// Returns the steps that stand above no stretch near them. A line that's too close to another, or
// to an end, isn't found as a peak, but in a flank it would hide one all the same.
pub fn unraised_steps(bins: [Bin]) -> List<Int> {
  claim result.is_sorted() and every step in result { 0 <= step < bins.size }

  reach = foot_reach + flank_steps
  steps = List.filled_by(bins.size, step => step)
  stretches = List.filled_by(
    max(bins.size - min_flank_steps + 1, 0),
    first => pool(bins, steps[first..first + min_flank_steps]),
  )
  rates = stretches.map(stretch => stretch.rate())
  steps.filter(step => {
    own = pool(bins, [step])
    first = max(step - reach, 0)
    end = min(step + reach - min_flank_steps + 2, stretches.size)

    // The step's own error rules out most stretches, and that's much quicker to test.
    highest = own.rate() - F64(certain_clarity) * (own.rate() / own.exposure).sqrt()
    is_raised = rates[first..end].any(rate => rate < highest)
      and stretches[first..end].any(other => own.stands_above(other))
    not is_raised
  })
}

// Leaves out the steps that are under a certain peak. Those under a hint stay.
pub fn without_peaks(steps: [Int], found: [Peak], pattern_steps: Size) -> List<Int> {
  claim if steps.is_sorted() { result.is_sorted() }
  claim every step in result { steps.has(step) }

  var is_under_peak = List.filled(pattern_steps, false)
  for peak in found.filter(peak => peak.is_certain()) {
    for step in peak.step - foot_reach..=peak.step + foot_reach { is_under_peak[step] = true }
  }

  steps.filter(step => not is_under_peak[step])
}

// Returns those of the steps that are beyond a peak's tails, below it and above it.
pub fn sides(steps: [Int], center: Int) -> ([Int], [Int]) {
  (
    steps[..steps.partition_point(step => step < center - foot_reach)],
    steps[steps.partition_point(step => step <= center + foot_reach)..],
  )
}

// Lines can cover all the background between a peak and an end. The flank is then empty, or stands
// above the dip at the peak's own foot, whose lowest step takes its place.
pub fn flank_or_dip(bins: [Bin], flank: [Int], foot: [Int]) -> ([Int], Stretch) {
  lowest = foot.find_min_by(step => bins[step].rate()) else panic("a foot has steps")
  dip = foot[lowest..=lowest]
  (of_flank, of_dip) = (pool(bins, flank), pool(bins, dip))
  if flank.is_empty() or of_flank.stands_above(of_dip) { (dip, of_dip) } else { (flank, of_flank) }
}
