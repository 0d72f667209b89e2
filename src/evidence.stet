// The statistics of counts: how far some steps stand above others, given that each may have had a
// very different exposure.
import ./pattern { Bin }
import ./tray

pub const certain_clarity = 5  // Noise almost never reaches this many standard errors.

// Between a peak and the far side of its flank, the background changes by less than this factor.
const max_background_rise = 1.05

// In a step, it changes by at most this share of itself.
pub const max_slope = 0.035 / F64(tray.steps_per_degree)

// Some steps taken together. `position` is their average, weighted by exposure.
pub data Stretch { steps: Size, counts: F64, exposure: F64, survey_exposure: F64, position: F64 }

pub fn pool(bins: [Bin], steps: [Int]) -> Stretch {
  var counts = 0.0, exposure = 0.0, survey_exposure = 0.0, moment = 0.0
  for step in steps {
    counts += F64(bins[step].counts)
    exposure += F64(bins[step].exposure)
    survey_exposure += F64(bins[step].survey_exposure)
    moment += F64(bins[step].exposure) * F64(step)
  }

  Stretch { steps: steps.size, counts, exposure, survey_exposure, position: moment / exposure }
}

pub fn Stretch.rate(self) -> F64 { @counts / @exposure }

// The average exposure of a step.
pub fn Stretch.level(self) -> F64 { @exposure / F64(@steps) }

fn Stretch.at_level(self, level: F64) -> Stretch {
  factor = level / @level()
  Stretch { ..self, counts: @counts * factor, exposure: @exposure * factor }
}

pub fn Stretch.raised_to(self, level: F64) -> Stretch { @at_level(max(level, @level())) }

fn Stretch.as_surveyed(self) -> Stretch { @at_level(@survey_exposure / F64(@steps)) }

// Neither noise nor the background's slope could make this rate so much higher than the other.
pub fn Stretch.stands_above(self, other: Stretch) -> Bool {
  height = @rate() - other.rate() * max_background_rise
  height > F64(certain_clarity) * (@rate() / @exposure + @rate() / other.exposure).sqrt()
}

// A stretch that may hold a peak, and the background on each side of it. If it's one-sided, both
// flanks come from the same counts.
pub data Evidence { left: Stretch, top: Stretch, right: Stretch, is_one_sided: Bool = false }

// A flank may be well up a taller line's side. So if one is higher than the background could rise
// from the other, it's taken to be just as high as that.
pub fn evidence_of(left: Stretch, top: Stretch, right: Stretch) -> Evidence {
  rise = (max_slope * (right.position - left.position)).exp()
  highest_left = Stretch { ..right, counts: right.counts * rise, position: left.position }
  highest_right = Stretch { ..left, counts: left.counts * rise, position: right.position }
  if left.stands_above(highest_left) {
    Evidence { left: highest_left, top, right, is_one_sided: true }
  } else if right.stands_above(highest_right) {
    Evidence { left, top, right: highest_right, is_one_sided: true }
  } else {
    Evidence { left, top, right }
  }
}

// The evidence that there would be without the rescans, at the rates that are known now.
pub fn Evidence.as_surveyed(self) -> Evidence {
  Evidence {
    ..self,
    left: @left.as_surveyed(),
    top: @top.as_surveyed(),
    right: @right.as_surveyed(),
  }
}

// The evidence to expect once each stretch has reached this level, if its rate stays the same.
pub fn Evidence.raised_to(self, level: F64) -> Evidence {
  Evidence {
    ..self,
    left: @left.raised_to(level),
    top: @top.raised_to(level),
    right: @right.raised_to(level),
  }
}

// The rate at this step on a straight line between the two flanks.
pub fn Evidence.background_at(self, step: Int) -> F64 {
  right_share = (F64(step) - @left.position) / (@right.position - @left.position)
  @left.rate() + right_share * (@right.rate() - @left.rate())
}

// The height above a straight line between the two flanks, divided by its standard error.
pub fn Evidence.clarity(self) -> F64 {
  right_share = (@top.position - @left.position) / (@right.position - @left.position)
  left_share = 1.0 - right_share
  height = @top.rate() - left_share * @left.rate() - right_share * @right.rate()
  if height <= 0.0 { return 0.0 }

  from_left = left_share.powi(2) * @variance_of(@left)
  from_right = right_share.powi(2) * @variance_of(@right)
  from_both = if @is_one_sided { 2.0 * (from_left * from_right).sqrt() } else { 0.0 }
  height / (@variance_of(@top) + from_left + from_right + from_both).sqrt()
}

// A briefly counted flank can come out empty by chance. Its own rate would then give it no error at
// all, so the overall rate is used if that's higher.
fn Evidence.variance_of(self, stretch: Stretch) -> F64 {
  overall_rate = (@left.counts + @top.counts + @right.counts)
    / (@left.exposure + @top.exposure + @right.exposure)
  max(stretch.rate(), overall_rate) / stretch.exposure
}
