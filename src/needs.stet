// Estimates the extra counting that undecided targets and weak peaks need, and turns it into narrow
// rescans.
import ./evidence { Evidence, certain_clarity }
import ./orders { Sweep }
import ./pattern { Bin }
import ./peaks { Peak }
import ./targets { Finding }
import ./tray { Brightness, Dwell }

// Aiming a little high saves a string of tiny rescans when the noise is unlucky.
const margin = 1.05

// An undecided target is counted until an empty spot's ceiling would be this share of its limit,
// which leaves some room for noise.
const ceiling_aim = 0.8

// If that doesn't decide it, each round multiplies its exposure by this.
const target_growth = 1.5

// Between rescans the estimate is made again, and a more promising sample can take over.
const max_rescan_ms = 600_000

// A short run of steps gets little longer at each than a whole peak would, so it doesn't get far
// ahead. The planner sets another limit for an instrument whose last scan counted nothing.
pub const usual_max_dwell_ms: Dwell = 16_000

// A peak's or a target's steps should each reach an exposure of `level`, which takes `shortfall`
// more in all. They may have gaps, and the run from `first_step` to `last_step` has the one that's
// furthest behind.
pub data Need { first_step: Size, last_step: Size, level: F64, shortfall: F64 }

// Noise alone can look like a peak of clarity 3 or 4, so asking for less than 5 doesn't count.
pub fn is_clear(peak: Peak, requested: Int) -> Bool {
  peak.is_certain() and peak.clarity >= F64(requested)
}

spec fn is_weak(peak: Peak, requested: Int) -> Bool {
  not (peak.clarity >= F64(requested) and peak.clarity >= 5.0)
}

spec fn Need.is_within(self, steps: [Int]) -> Bool {
  every step in @first_step..=@last_step { steps.has(step) }
}

spec fn Need.is_for_target(self, findings: [Finding]) -> Bool {
  any finding in findings {
    finding.answer is :undecided and @is_within(finding.site.steps)
  }
}

// If a target is undecided, the first need is for such a target, and there's a need if any peak is
// weak. Each need only has steps of an undecided target or a weak peak, and of its flanks.
pub spec fn match_doubts(
  wanted: [Need],
  found: [Peak],
  findings: [Finding],
  requested: Int,
) -> Bool {
  (wanted.size > 0 or every peak in found { not is_weak(peak, requested) })
    and (wanted.size > 0 and wanted[0].is_for_target(findings)
      or every finding in findings { finding.answer is not :undecided })
    and every need in wanted {
      need.is_for_target(findings)
        or any peak in found { is_weak(peak, requested) and need.is_within(peak.steps) }
    }
}

// Returns a need for each undecided target, with the least ceiling ÷ limit first, and then for each
// peak that isn't clear yet, with the weakest first.
pub fn estimate(bins: [Bin], found: [Peak], findings: [Finding], requested: Int) -> List<Need> {
  proved require every peak in found { peak.fits(bins.size) }
  proved require every finding in findings { finding.site.fits(bins.size) }
  claim every need in result { need.first_step <= need.last_step < bins.size }
  claim every need in result { need.last_step - need.first_step < peaks.max_steps }
  claim match_doubts(result, found, findings, requested)

  for_targets = findings
    .filter(finding => finding.answer is :undecided)
    .sorted_by(finding => finding.site.reading.ceiling() / F64(finding.target.limit))
    .map(finding => need_to_reach(level_to_decide(finding, found), bins, finding.site.steps))
  for_peaks = found
    .filter(peak => not is_clear(peak, requested))
    .sorted_by(peak => peak.clarity)
    .map(peak => need_to_reach(level_to_clear(peak, requested), bins, peak.steps))
  for_targets + for_peaks
}

fn need_to_reach(level: F64, bins: [Bin], steps: [Int]) -> Need {
  claim 0 <= result.last_step - result.first_step < steps.size and result.is_within(steps)

  shortfall = steps.sum(step => max(level - F64(bins[step].exposure), 0.0))
  least_counted = steps.find_min_by(step => bins[step].exposure) else panic("a need has steps")
  (first_step, last_step) = run_around(steps, least_counted)
  Need { first_step, last_step, level, shortfall }
}

fn level_to_clear(peak: Peak, requested: Int) -> F64 {
  // Most hints are noise, so a hint only gets enough time to find out.
  goal = if peak.is_certain() { requested } else { certain_clarity }
  level_for(peak.evidence, F64(goal) * margin)
}

// Short of a hint, the height that's been measured is mostly noise, so this supposes no line.
fn level_to_decide(finding: Finding, found: [Peak]) -> F64 {
  site = finding.site
  least = site.reading.lowest_level() * target_growth
  var level = least
  while site.reading.raised_to(level).headroom() > ceiling_aim * F64(finding.target.limit) {
    level *= 1.05
  }

  hint =
    found.first_where(peak => (peak.step - site.step).abs() <= peaks.top_reach) else return level
  level_to_clear(hint, certain_clarity).clamp(least, level)
}

// Returns the first and the last of the consecutive steps that include the one at this position.
fn run_around(steps: [Int], at: Size) -> (Int, Int) {
  proved require at < steps.size
  claim 0 <= result.1 - result.0 < steps.size
  claim every step in result.0..=result.1 { steps.has(step) }

  var first = at, last = at
  while first > 0 and steps[first - 1] == steps[first] - 1 { first -= 1 }
  while last + 1 < steps.size and steps[last + 1] == steps[last] + 1 { last += 1 }
  (steps[first], steps[last])
}

// Finds an exposure for each step that would give this clarity, if the rates stay as they are. It's
// at most 5% more than the least that would.
fn level_for(evidence: Evidence, goal: F64) -> F64 {
  var level = min(evidence.top.level(), min(evidence.left.level(), evidence.right.level()))
  while evidence.raised_to(level).clarity() < goal { level *= 1.05 }
  level
}

pub fn Need.counting_ms(self, brightness: Brightness) -> F64 { @shortfall / F64(brightness) }

pub fn Need.steps(self) -> Int { @last_step - @first_step + 1 }

// Roughly how long its rescans will count at each step.
pub fn Need.dwell_ms(self, brightness: Brightness) -> F64 {
  min(min(@counting_ms(brightness), F64(max_rescan_ms)) / F64(@steps()), F64(usual_max_dwell_ms))
}

// Returns the next rescan toward this need, or none if there's too little time left for one.
pub fn Need.sweep(
  self,
  bins: [Bin],
  brightness: Brightness,
  available_ms: Int,
  max_dwell_ms: Dwell = usual_max_dwell_ms,
) -> Sweep? {
  proved require @first_step <= @last_step < bins.size <= max_rescan_ms
  proved require every bin in bins { bin.exposure >= 0 }
  claim never panics
  claim (result is none) == (available_ms < @last_step - @first_step + 1)
  claim if result is some(sweep) {
    sweep.steps > 0
      and @first_step <= sweep.first_step
      and sweep.first_step + sweep.steps <= @last_step + 1
      and sweep.steps * sweep.dwell_ms <= min(available_ms, 600_000)
      and sweep.dwell_ms <= max_dwell_ms
  }

  span = bins[@first_step..@last_step + 1]
  longest_dwell = min(min(available_ms, max_rescan_ms) / span.size, max_dwell_ms)
  if longest_dwell < 1 { return none }

  lowest = span.map(bin => bin.exposure).min() else panic("a need has steps")
  dwell_ms = ((@level - F64(lowest)) / F64(brightness)).ceil().to_int_clamped(1, longest_dwell)

  // Steps at either end are left out if they're already well ahead, as they are after an abort.
  lead = dwell_ms * brightness / 2
  first =
    span.find_where(bin => bin.exposure - lowest <= lead) else panic("the lowest step isn't ahead")
  last = span.find_last_where(bin => bin.exposure - lowest <= lead)
    else panic("the lowest step isn't ahead")
  Sweep { first_step: @first_step + first, steps: last - first + 1, dwell_ms }
}
