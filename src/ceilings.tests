import random
import ./helpers { smooth_bins }

fn site_at(bins: [Bin], position: F64) -> Site {
  found = peaks.find(bins)
  measure(bins, found, background.bare_steps(bins, found), position)
}

// The pattern has no noise, and its heights are in counts per second on a standard instrument.
fn counted_for(seconds: F64, background: fn(Int) -> F64, lines: [(F64, F64)]) -> List<Bin> {
  exposure = (seconds * 100_000.0).to_int() else panic("too long")
  smooth_bins(background, lines, _ => exposure, unit: 100_000, survey_exposure: 10_000)
}

// Air scatter, as in the simulator, at a step of a pattern that begins at `first_angle`.
fn scatter(first_angle: F64, step: Int) -> F64 {
  1.0 + (-(first_angle + F64(step) / 50.0) / 15.0).exp()
}

test "the height is in a line's own units, wherever the line falls between steps" {
  (position, height) = (each(150.0, 150.3, 150.5), each(3.0, 40.0, 1e6))
  bins = counted_for(10_000.0, step => 150.0 * scatter(10.0, step), [(position, height)])
  expect (site_at(bins, position).reading.height() / height - 1.0).abs() < 0.002
}

test "a rescan that stopped partway over a line doesn't change its height" {
  last = each(146..155)
  bins =
    smooth_bins(_ => 1000.0, [(150.0, 500.0)], step => if step <= last { 90_000 } else { 1000 })

  // An exposure of 1000 is a hundredth of a second.
  expect (site_at(bins, 150.0).reading.height() / 50_000.0 - 1.0).abs() < 0.01
}

test "with no counts at all, the ceiling is a line that would have given about twelve" {
  reading = site_at(counted_for(0.1, _ => 0.0, []), 150.0).reading

  // Over the top's seven steps, a line gives 4.106 times its height.
  expect reading.height() == 0.0 and (reading.ceiling() * 0.1 * 4.106 - 12.25).abs() < 0.02
}

test "a dip doesn't lower the ceiling, and no height is below 0" {
  flat = site_at(counted_for(1.0, _ => 150.0, []), 150.0).reading
  dip = site_at(counted_for(1.0, _ => 150.0, [(150.0, -40.0)]), 150.0).reading
  expect dip.height() == 0.0 and dip.ceiling() == flat.ceiling()
}

// The lowest ceilings are where the counting is longest, so they show any bias.
test "a curved background neither hides a line nor passes for one" {
  first_angle = each(1.0, 10.0, 60.0)
  height = each(0.0, 20.0)
  bins = counted_for(1e6, step => 1e6 * scatter(first_angle, step), [(150.0, height)])
  expect height <= site_at(bins, 150.0).reading.ceiling() < height + 15.0
}

test "a neighbor that's found doesn't lower the ceiling, and one that isn't lowers it little" {
  set_time_limit(120s)
  distance = each(-25.0, -20.5, -15.5, -12.0, 9.0, 12.0, 15.5, 17.4, 20.5, 25.0)
  height = each(3.0, 10.0, 30.0, 300.0, 1e4, 1e6)
  (seconds, background) = (each(3.0, 300.0), each(0.0, 150.0))
  bins = counted_for(seconds, _ => background, [(150.0, 5.0), (150.0 + distance, height)])
  reading = site_at(bins, 150.0).reading

  // A line that's too faint or too close to be found can pass for the background's slope.
  is_found = peaks.find(bins).any(peak => (F64(peak.step) - 150.0 - distance).abs() < 3.0)
  lost = if is_found { 0.0 } else { 0.007 * background }
  expect reading.ceiling() - reading.headroom() / 2.0 >= 5.0 - lost
}

test "tall peaks on both sides don't pass for background" {
  distance = each(15.5, 16.0, 20.0, 25.0)
  lines = [(150.0 - distance, 1e6), (150.0, 5.0), (150.0 + distance, 1e6)]
  reading = site_at(counted_for(30.0, _ => 150.0, lines), 150.0).reading
  expect (reading.height() - 5.0).abs() < 0.2
}

test "if lines leave no background on a side, the ceiling errs high" {
  bins = counted_for(100.0, step => 200.0 - 0.1 * F64(step), [(20.0, 10.0)])
  right = List.filled_by(200, at => 28 + at)
  one_sided = measure(bins, [], right, 20.0).reading
  expect 10.0 <= one_sided.height() and one_sided.ceiling() < 25.0
  expect measure(bins, [], [], 20.0).reading.height() > 198.0
}

test "a site has the steps that a peak there would have, without a neighbor's" {
  bins = counted_for(1.0, _ => 150.0, [(100.0, 500.0), (220.0, 5000.0)])
  expect site_at(bins, 100.4).steps == peaks.find(bins)[0].steps
  expect site_at(bins, 200.0).steps
    == List.filled_by(32, at => 181 + at) + List.filled_by(7, at => 228 + at)
}

test "any counts give a ceiling that's a number above the height" (seed: Int, place: u8) {
  var rng = random.new(seed)
  scale = [1, 3, 1000, 1_000_000_000][rng.below(4)]
  bins = List.filled_by(100, _ => {
    exposure = [1, 10_000, 1_000_000_000][rng.below(3)]
    Bin { counts: rng.below(scale), ms: 1, exposure, survey_exposure: 1 }
  })

  reading = site_at(bins, 20.0 + 59.0 * F64(place) / 255.0).reading
  expect 0.0 <= reading.height() < reading.ceiling() < F64.infinity()
}
