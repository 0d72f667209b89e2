// Measures how high a line could be at a place that's known beforehand, peak or no peak.
import ./background
import ./evidence { Stretch, max_slope, pool }
import ./pattern { Bin }
import ./peaks { Peak }
import ./powder
import ./tray

// A target is judged after every rescan, and each time noise has another chance to hide a real
// line. This many standard errors keeps all of those chances together well under 1 in 100.
const standard_errors = 3.5

// The background is measured over the nearest steps of each flank. They end 0.3° from the target,
// where the tails of a line that's 0.5° away can't be seen, however tall it is.
const background_steps = 8

// A flank keeps this many steps (0.2°) from another peak or hint. That line's tails end at its
// foot, but noise may have placed it anywhere within its top.
const neighbor_reach = peaks.foot_reach + peaks.top_reach

// In a step, the background's slope changes by at most this share of itself.
const max_bend = 0.07 / F64(tray.steps_per_degree)

const standard_second = 100_000.0  // the exposure of a second on a standard instrument

// The counts at a place, and on those of its sides that have any background. `shape` is the rate
// that a line of height 1 would add to the top.
pub data Reading { top: Stretch, flanks: List<Stretch>, shape: F64 }

// `steps` are those that the peak finder needs to see a line at `step`, in order and maybe with
// gaps. The reading uses no others.
pub data Site { step: Size, steps: List<Int>, reading: Reading }

pub spec fn Site.fits(self, pattern_steps: Int) -> Bool {
  1 <= @steps.size <= peaks.max_steps and every step in @steps { 0 <= step < pattern_steps }
}

// `position` is in steps, and `bare` are the pattern's steps that show only background.
pub fn measure(bins: [Bin], found: [Peak], bare: [Int], position: F64) -> Site {
  proved require every step in bare { 0 <= step < bins.size }
  claim result.fits(bins.size)

  step = position.round().to_int(peaks.foot_reach, bins.size - 1 - peaks.foot_reach)
    else panic("a target is well inside the range")
  (below, above) = background.sides(bare, step)
  left = below.last_items(peaks.flank_steps)
  right = above.first_items(peaks.flank_steps)

  flanks = [left.reversed(), copy right].filter(side => not side.is_empty()).map(side => {
    secluded = side.filter(at => is_secluded(at, step, found, bare))
    pool(bins, nearest_to(step, if secluded.is_empty() { side } else { secluded }))
  })

  top_steps = steps_around(step, peaks.top_reach)
  top = pool(bins, top_steps)
  line_counts = top_steps.sum(at => F64(bins[at].exposure) * line_shape(F64(at) - position))
  reading = Reading { top, flanks, shape: line_counts / top.exposure / standard_second }
  Site { step, steps: left + steps_around(step, peaks.foot_reach) + right, reading }
}

fn steps_around(center: Int, reach: Size) -> List<Int> {
  List.filled_by(2 * reach + 1, offset => center - reach + offset)
}

// A hint, or the far tail of a tall line, could pass for background, even if that line isn't found.
// So a flank keeps clear of other peaks and hints, and of steps that aren't bare.
fn is_secluded(step: Int, center: Int, found: [Peak], bare: [Int]) -> Bool {
  found.all(
    peak => (peak.step - step).abs() > neighbor_reach
      or (peak.step - center).abs() <= peaks.top_reach
  )
    and steps_around(step, peaks.top_reach).all(
      other => (other - center).abs() <= peaks.foot_reach
        or bare.get(bare.partition_point(at => at < other)) == other
    )
}

// `side` has the nearest first. It's only followed past a neighbor if too few steps come before.
fn nearest_to(center: Int, side: [Int]) -> List<Int> {
  near = side.filter(step => (step - center).abs() <= peaks.foot_reach + background_steps)
  if near.size >= background_steps / 2 { near } else { copy side.first_items(background_steps) }
}

fn line_shape(steps_away: F64) -> F64 {
  (-0.5 * (steps_away / F64(tray.steps_per_degree) / powder.peak_sigma_degrees).powi(2)).exp()
}

// The reading to expect once each stretch has reached this level, if its rate stays the same.
pub fn Reading.raised_to(self, level: F64) -> Reading {
  Reading {
    ..self,
    top: @top.raised_to(level),
    flanks: @flanks.map(flank => flank.raised_to(level)),
  }
}

pub fn Reading.lowest_level(self) -> F64 {
  min(@top.level(), @flanks.map(flank => flank.level()).min() else @top.level())
}

fn Reading.distance_to(self, flank: Stretch) -> F64 { (flank.position - @top.position).abs() }

// Estimates the background's rate under the top, and that estimate's variance. Where there's doubt
// it errs low, since too high a background would hide a line.
fn Reading.background(self) -> (F64, F64) {
  match @flanks {
    [left, right] => {
      width = right.position - left.position
      left_share = @distance_to(right) / width
      right_share = 1.0 - left_share
      straight = left_share * left.rate() + right_share * right.rate()

      // The real background curves, and so it sags below a straight line.
      bend = max_bend * (left.rate() - right.rate()).abs() / width
      sag = bend * @distance_to(left) * @distance_to(right) / 2.0
      variance = left_share.powi(2) * left.rate() / left.exposure
        + right_share.powi(2) * right.rate() / right.exposure
      (straight - sag, variance)
    }
    [only] => (only.rate() * (-max_slope * @distance_to(only)).exp(), only.rate() / only.exposure)
    else => (0.0, 0.0)
  }
}

// The best estimate of a line's height, in counts per second on a standard instrument.
pub fn Reading.height(self) -> F64 { max(@top.rate() - @background().0, 0.0) / @shape }

// The greatest height that the counts leave plausible.
pub fn Reading.ceiling(self) -> F64 {
  // A line that nobody has noticed may be raising one flank, so the background is taken to be no
  // higher than it could rise from either.
  var background = @background().0
  for flank in @flanks {
    background = min(background, flank.rate() * (max_slope * @distance_to(flank)).exp())
  }

  max(@top.rate() - background, 0.0) / @shape + @headroom()
}

// How much higher than it looks a line could be. The error is that of the higher line, and not of
// what was counted, so there's some even if nothing was.
pub fn Reading.headroom(self) -> F64 {
  (background, background_variance) = @background()
  variance = max(@top.rate(), background) / @top.exposure + background_variance

  // This solves extra = standard_errors × √(variance + extra ÷ exposure).
  half = standard_errors.powi(2) / @top.exposure / 2.0
  extra = half + (half.powi(2) + standard_errors.powi(2) * variance).sqrt()
  extra / @shape
}
