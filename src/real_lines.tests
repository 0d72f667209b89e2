// Plays many nights, and compares the peaks that are listed with the lines that are really there.
import random { Rng }
import ./helpers { Survey, instrument, lines_at, looking_for, play, sample, targets_at, tray_of }
import ./night { Night }
import ./pattern { Bin, Pattern }
import ./peaks
import ./tray { Tray }
import ./verdicts { Assessment }

// Each line is an angle and a height.
data Request { lines: List<(F64, F64)>, background: F64, clarity: Int, more: Text = "" }

fn Request.tray(self, survey: Survey, instruments: [Text] = [instrument("cu")]) -> Tray {
  tray_of(480, instruments, [sample("s", @clarity, lines_at(@lines), @more, @background)], survey)
}

fn assess(night: Night) -> Assessment {
  verdicts.assess(night, night.samples[0], night.tray.samples[0])
}

// The angles of the peaks and the hints.
fn listed(night: Night, bins: [Bin]) -> List<F64> {
  peaks.find(bins).map(peak => night.tray.angles.degrees_at(peak.center(bins)))
}

fn listed_by_morning(night: Night) -> List<F64> { listed(night, night.samples[0].patterns[0].bins) }

// What would be listed if the night ended after its survey, or after any later scan.
fn listed_after_each_scan(night: Night) -> List<List<F64>> {
  whole = night.samples[0].patterns[0]
  var so_far = Pattern.new(whole.wavelength, whole.bins.size), lists = List<List<F64>>()
  for scan in whole.scans {
    so_far.add(scan)
    if so_far.bins.all(bin => bin.ms > 0) { lists.push(listed(night, so_far.bins)) }
  }

  lists
}

fn is_near(angles: [F64], angle: F64, within: F64) -> Bool {
  angles.any(other => (other - angle).abs() <= within)
}

test "lines of 3000 and 1500 that are 0.23° apart are both listed and made clear" {
  set_time_limit(120s)

  // Their spacings are 2.976 and 2.954.
  lines: List<(F64, F64)> = [(30.002, 3000.0), (30.231, 1500.0)]
  more = looking_for([("taller", 2.976, 20)])
  request = Request { lines, background: 80.0, clarity: each(5, 100), more }
  tray = request.tray(Survey { from: 10, to: 70 })
  for seed in 1..=100 {
    night = play(tray, seed)
    expect lines.all(line => is_near(listed_by_morning(night), line.0, 0.02))
    expect assess(night).verdict is :met and assess(night).answer(0) is :present
  }
}

// Aborts, and moves to the brighter instrument, leave the exposures very uneven.
fn uneven_instruments(edit rng: Rng) -> List<Text> {
  aborts = ", \"change_seconds\": 1, \"aborts_per_hour\": {[0, 200][rng.below(2)]}"
  [instrument("cu", more: aborts), instrument("bright", more: aborts + `, "brightness": 900`)]
}

// From 1000 to 1000000, though most are under 3000.
fn tall_height(edit rng: Rng) -> F64 {
  decades = [0.5, 0.5, 3.0][rng.below(3)]
  1000.0 * F64(10).pow(decades * rng.float())
}

fn request_for(edit rng: Rng, take lines: List<(F64, F64)>) -> Request {
  Request {
    lines,
    background: [0.0, 5.0, 100.0][rng.below(3)],
    clarity: [5, 30, 100, 300][rng.below(4)],
  }
}

// Tall lines from `first` to `last`, which are 0.22° to 0.26° apart, and often just 0.22°.
fn crowd(edit rng: Rng, first: F64, last: F64) -> List<(F64, F64)> {
  var lines = List<(F64, F64)>(), angle = first
  while angle <= last {
    lines.push((angle, tall_height(edit rng)))
    angle += 0.22 + [0.0, 0.04][rng.below(2)] * rng.float()
  }

  lines
}

test "tall lines that are 0.22° apart are listed after every scan, and made clear" {
  set_time_limit(120s)
  var rng = random.new(1)
  for seed in 0..400 {
    lines = crowd(edit rng, 20.6 + 0.02 * rng.float(), 20.9 + 0.6 * rng.float())
    request = request_for(edit rng, lines)
    night = play(request.tray(Survey { from: 20, to: 22 }, uneven_instruments(edit rng)), seed)
    for angles in listed_after_each_scan(night) {
      expect lines.all(line => is_near(angles, line.0, 0.02))
    }

    expect assess(night).verdict is :met and assess(night).found.size == lines.size
  }
}

test "a line that's twice as tall as a close neighbor is listed after every scan" {
  set_time_limit(120s)
  var rng = random.new(2)
  for seed in 0..400 {
    angle = 21.0 + 0.02 * rng.float()
    height = tall_height(edit rng)
    neighbor = angle + 0.44 * (rng.float() - 0.5)
    request = request_for(edit rng, [(angle, height), (neighbor, height / 2.0)])
    night = play(request.tray(Survey { from: 20, to: 22 }, uneven_instruments(edit rng)), seed)

    // If the two overlap, their center of mass is a third of the way to the neighbor.
    for angles in listed_after_each_scan(night) { expect is_near(angles, angle, 0.04) }
    expect assess(night).verdict is :met
  }
}

test "a line 0.1° from an end isn't listed at another angle" {
  request = Request { lines: [(each(10.1, 69.9), 3000.0)], background: 100.0, clarity: 30 }
  expect listed_by_morning(play(request.tray(Survey { from: 10, to: 70 }))).is_empty()
}

// A line's distance from the end is negative if it's outside the range.
test "a line near an end is listed at its own angle, or not at all" {
  set_time_limit(120s)
  var rng = random.new(3)
  for seed in 0..2000 {
    distance = -0.1 + 0.4 * rng.float()
    angle = [20.0 + distance, 21.0 - distance][rng.below(2)]
    request = request_for(edit rng, [(angle, 300.0 * F64(10).pow(3.5 * rng.float()))])
    night = play(request.tray(Survey { from: 20, to: 21 }, uneven_instruments(edit rng)), seed)

    // Noise can leave a hint anywhere for a while, so only one that's near the line is blamed on
    // it.
    for angles in listed_after_each_scan(night) {
      if distance < 0.15 { expect not is_near(angles, angle, 0.1) }
      if distance >= 0.25 { expect is_near(angles, angle, 0.04) }
    }

    angles = listed_by_morning(night)
    if distance < 0.15 { expect angles.is_empty() }
    if request.lines[0].1 >= 1000.0 { expect angles.all(other => (other - angle).abs() <= 0.015) }
  }
}

test "a line is listed though another covers the background between it and the end" {
  request = Request { lines: [(20.04, 3000.0), (20.26, 1500.0)], background: 100.0, clarity: 100 }
  night = play(request.tray(Survey { from: 20, to: 22 }), each(1..=20))
  expect listed_after_each_scan(night).all(angles => is_near(angles, 20.26, 0.02))
  expect assess(night).verdict is :met
}

test "tall lines are listed after every scan, even in a crowd that runs past the ends" {
  set_time_limit(120s)
  var rng = random.new(4)
  for seed in 0..600 {
    lines = crowd(edit rng, 19.9 + 0.6 * rng.float(), 20.7 + 0.6 * rng.float())
    request = request_for(edit rng, lines)
    night = play(request.tray(Survey { from: 20, to: 21 }, uneven_instruments(edit rng)), seed)
    inside = lines.filter(line => 20.25 <= line.0 <= 20.75)
    for angles in listed_after_each_scan(night) {
      expect inside.all(line => is_near(angles, line.0, 0.02))
    }

    expect assess(night).verdict is :met
    expect listed_by_morning(night).all(angle => is_near(lines.map(line => line.0), angle, 0.02))
  }
}

// On how many of 1000 nights the survey leaves a peak or a hint within 0.33° of the end.
fn surveys_with_end_hint(angle: F64, height: F64) -> Int {
  request = Request { lines: [(angle, height)], background: 100.0, clarity: 5 }
  tray = request.tray(Survey { from: 20, to: 21 })
  nights = List.filled_by(1000, seed => play(tray, seed, max_reports: 1))
  nights.count(night => is_near(listed_by_morning(night), angle.round(), 0.33))
}

// Noise alone leaves a hint there on 1 or 2 nights in 100.
test "a faint line under 0.15° from an end leaves no more hints than noise does" {
  set_time_limit(120s)
  expect surveys_with_end_hint(each(20.149, 20.851), each(0.0, 100.0, 150.0, 200.0, 400.0)) <= 25
}

// A target's rescans end on the tail, and the steps beyond them may have counted nothing at all.
test "the tail of a very tall line isn't listed, however unevenly it was counted" {
  set_time_limit(120s)
  var rng = random.new(5)
  for seed in 0..400 {
    angle = 21.0 + 0.02 * rng.float()
    more = targets_at([(angle - 0.3 - 0.25 * rng.float(), 5)])
    lines: List<(F64, F64)> = [(angle, 1e4 + 9e5 * rng.float())]
    tray =
      Request { lines, background: 0.0, clarity: 5, more }.tray(Survey { from: 20, to: 22, ms: 1 })
    expect listed_by_morning(play(tray, seed)).all(other => (other - angle).abs() < 0.06)
  }
}
