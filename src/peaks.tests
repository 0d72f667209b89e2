import random
import ./helpers { line_shape, smooth_bins }

fn steps_found(lines: [(Int, F64)]) -> List<Int> {
  bins = smooth_bins(_ => 100.0, lines.map(((step, height)) => (F64(step), height)), _ => 1000)
  find(bins).map(peak => peak.center(bins).round().to_int() else panic("a center is a number"))
}

test "clarity is the height over its standard error" {
  var bins = List.filled(100, Bin { counts: 100, ms: 1, exposure: 1, survey_exposure: 1 })
  for step in 47..=53 { bins[step].counts = 131 }
  [peak] = find(bins) else panic("there's one peak")
  expect peak.step == 50 and peak.steps == List.filled_by(39, offset => 31 + offset)

  // The overall rate is 107, and the two flanks have 24 steps.
  expect (peak.clarity - 31.0 / (131.0 / 7.0 + 107.0 / 24.0).sqrt()).abs() < 1e-9
}

test "a faint peak is a hint, and a fainter one isn't seen" {
  found = find(smooth_bins(_ => 100.0, [(50.0, 10.0), (150.0, 25.0), (250.0, 60.0)], _ => 1000))
  expect found.map(peak => (peak.step, peak.is_certain())) == [(150, false), (250, true)]
}

test "a hint is dropped once it's too low to have shown in the survey, but a certain peak is kept" {
  (height, exposure, count) = each((14.0, 4000, 1), (3.0, 100_000, 0), (3.0, 1_000_000, 1))
  bins = smooth_bins(_ => 100.0, [(150.0, height)], step => if 131 <= step <= 169 {
    exposure
  } else {
    1000
  })

  expect find(bins).size == count
}

test "a faint peak is found beside a strong one, and between two" {
  expect steps_found([(100, 50_000.0), (114, 30.0)]) == [100, 114]
  expect steps_found([(100, 50_000.0), (114, 30.0), (128, 9000.0)]) == [100, 114, 128]
}

test "a peak isn't hidden by a line that's too close to another, or to an end, to be found" {
  expect steps_found([(100, 9000.0), (109, 6000.0), (126, 1000.0)]).has(126)
  expect steps_found([(4, 9000.0), (22, 1000.0)]).has(22)
  expect steps_found([(277, 1000.0), (295, 9000.0)]).has(277)
  expect steps_found([(5, 100_000.0), (21, 150.0), (36, 2000.0), (53, 2000.0)]).has(53)
}

// This goes by the lines that are really there, and not by how the finder works.
test "a clear line is found if it stands apart, whatever else is in the pattern" {
  set_time_limit(120s)
  heights = [30.0, 150.0, 2000.0, 100_000.0]
  first = each(0, 110, 220)
  var rng = random.new(first), lines_tried = 0
  for _ in 0..400 {
    lines = List.filled_by(4, _ => (first + rng.below(80), heights[rng.below(4)]))
    found = steps_found(lines)
    bare =
      List.filled_by(300, step => step).filter(step => lines.all(line => (line.0 - step).abs() > 7))
    for (step, height) in lines {
      is_apart = lines.count(line => (line.0 - step).abs() < 15) == 1
      has_background = min(bare.count(it => it < step), bare.count(it => it > step)) >= 3
      if height < 150.0 or not is_apart or not has_background { continue }

      expect found.any(center => (center - step).abs() <= 1)
      lines_tried += 1
    }
  }

  expect lines_tried > 200
}

test "a very strong peak's tails aren't peaks" { expect steps_found([(100, 1e12)]) == [100] }

test "peaks within nine steps are taken for the taller one" {
  expect steps_found([(100, 900.0), (109, 500.0)]) == [100]
  expect steps_found([(100, 500.0), (109, 900.0)]) == [109]
  expect steps_found([(100, 900.0), (110, 500.0)]) == [100, 110]
  expect steps_found([(100, 900.0), (111, 500.0)]) == [100, 111]
}

// Such a line has no crest, since the background falls faster than the line rises.
test "a faint line on a steep background is found, wherever it falls between steps" {
  center = 50.0 + F64(each(0..200)) / 200.0
  bins = List.filled_by(101, step => {
    rate = 1e6 * (-F64(step) / 750.0).exp() + 1000.0 * line_shape(F64(step) - center)
    counts = (rate * 1000.0).to_int() else panic("too many counts")
    Bin { counts, ms: 1000, exposure: 1000, survey_exposure: 1000 }
  })

  [peak] = find(bins) else panic("there's one peak")
  expect (F64(peak.step) - center).abs() < 1.0
}

test "peaks are found up to ten steps from each end" {
  expect steps_found([(10, 500.0), (289, 500.0)]) == [10, 289]
}

test "a long rescan of a sloping background isn't a peak" {
  last = each(100, 106, 120, 140)
  bins = smooth_bins(step => 1000.0 - F64(step), [], step => if 100 <= step <= last {
    1_000_000_000
  } else {
    1000
  })

  expect find(bins).is_empty()
}

test "flanks that are empty by chance don't make a peak" {
  var bins = List.filled(100, Bin { counts: 0, ms: 1, exposure: 1, survey_exposure: 1 })
  for step in 47..=53 {
    bins[step] = Bin { counts: 100, ms: 1000, exposure: 1000, survey_exposure: 1 }
  }

  expect find(bins).is_empty()
}

test "any counts give peaks that are apart and in order" (readings: List<(u16, u8)>) {
  bins = List.filled_by(readings.size * 9, step => {
    (counts, ms) = readings[step / 9]
    Bin { counts, ms: Int(ms) + 1, exposure: Int(ms) + 1, survey_exposure: 1 }
  })

  found = find(bins)
  for at in 1..found.size { expect found[at].step - found[at - 1].step > 9 }
  expect found.all(peak => (peak.center(bins) - F64(peak.step)).abs() < 3.01)
  expect found.all(peak => 2.5 <= peak.clarity < F64.infinity())
}
