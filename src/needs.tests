import ./helpers { smooth_bins, spacing_for }
import ./tray { Angles, Target }

fn bins_with(lines: [(F64, F64)], exposure: fn(Int) -> Int) -> List<Bin> {
  smooth_bins(_ => 100.0, lines, exposure)
}

fn needs_of(bins: [Bin], requested: Int) -> List<Need> {
  estimate(bins, peaks.find(bins), [], requested)
}

test "only weak peaks need more, and the weakest comes first" {
  bins = bins_with([(50.0, 100.0), (150.0, 9000.0), (250.0, 70.0)], _ => 1000)
  expect needs_of(bins, 30).map(need => (need.first_step, need.last_step)) == [(231, 269), (31, 69)]
  expect needs_of(bins, 5).is_empty()
}

test "twice the clarity takes about four times the exposure" {
  bins = bins_with([(150.0, 100.0)], _ => 1000)
  expect 11.1 < peaks.find(bins)[0].clarity < 11.3  // 58.6 / √(158.6 / 7 + 113.2 / 24)
  expect 4000.0 < needs_of(bins, 22)[0].level < 5000.0
}

test "a hint is followed up to a clarity of 5, whatever was asked for" {
  bins = bins_with([(150.0, 25.0)], _ => 1000)
  expect needs_of(bins, 1).size == 1 and needs_of(bins, 1) == needs_of(bins, 500)
}

test "the rescan that's ordered makes the peak clear, with little to spare" {
  (requested, brightness) = (each(12, 40, 200), each(1, 100))
  before = bins_with([(150.0, 100.0)], _ => 1000)
  need = needs_of(before, requested)[0]
  sweep = need.sweep(before, brightness, 1_000_000) else panic("there's time")
  if need.counting_ms(brightness) > 600_000.0 {
    expect sweep.dwell_ms == 600_000 / 39
    return
  }

  after = bins_with([(150.0, 100.0)], step => {
    if 0 <= step - sweep.first_step < sweep.steps {
      1000 + sweep.dwell_ms * brightness
    } else {
      1000
    }
  })

  expect peaks.find(after).size == 1
  expect 1.0 <= peaks.find(after)[0].clarity / F64(requested) <= 1.12
}

test "after an abort, only the rest is rescanned" {
  bins = bins_with([(150.0, 100.0)], step => if 131 <= step < 140 { 16_000 } else { 1000 })
  sweep = needs_of(bins, 40)[0].sweep(bins, 100, 1_000_000) else panic("there's time")
  expect sweep.first_step == 140
}

test "a rescan is cut down to the time that's left" {
  bins = bins_with([(150.0, 100.0)], _ => 1000)
  need = needs_of(bins, Int.max_value())[0]
  expect need.sweep(bins, 100, 400) == Sweep { first_step: 131, steps: 39, dwell_ms: 10 }
  expect need.sweep(bins, 100, each(38, 0, -5000)) is none
}

// The target is at step 150.
fn need_of_target(bins: [Bin], limit: Int) -> Need {
  found = peaks.find(bins)
  target = Target { name: "t", spacing: spacing_for(23.0), limit }
  findings = targets.judge(bins, 1.5406, found, Angles { from: 20, to: 26 }, [target])
  estimate(bins, found, findings, 5)[0]
}

test "half the limit takes about four times the exposure" {
  bins = bins_with([], _ => 1000)
  expect 3.7 < need_of_target(bins, 100).level / need_of_target(bins, 200).level < 4.3
}

test "a target with a hint is only counted until that would be a peak" {
  bins = bins_with([(150.0, 25.0)], _ => 1000)
  expect need_of_target(bins, 1) == needs_of(bins, 5)[0]
}

test "a target that stays undecided gets half as much again" {
  bins = bins_with([(150.0, 1.2)], _ => 500_000)
  expect need_of_target(bins, 200).level == 750_000.0
}
