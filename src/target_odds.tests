// Plays many nights, and compares each target's answer with what's really in the powder.
import ./helpers { Survey, instrument, lines_at, play, sample, targets_at, tray_of }
import ./night { Night }
import ./targets { Answer }
import ./verdicts

// One sample, with one target at `angle`. Each line is its distance from that, and its height.
data Search {
  background: F64 = 150.0,
  limit: Int = 20,
  lines: List<(F64, F64)> = [],
  angle: F64 = 33.09,
  survey: Survey = Survey { from: 32, to: 34 },
  machine: Text = "",
}

fn Search.nights(self, count: Size) -> List<Night> {
  lines = lines_at(@lines.map(((distance, height)) => (@angle + distance, height)))
  searched = sample("s", 5, lines, targets_at([(@angle, @limit)]), @background)
  tray = tray_of(480, [instrument("cu", more: @machine)], [searched], @survey)
  List.filled_by(count, seed => play(tray, seed))
}

fn times(nights: [Night], answer: Answer) -> Int {
  nights.count(
    night => verdicts.assess(night, night.samples[0], night.tray.samples[0]).answer(0) == answer
  )
}

const whole_range = Survey { from: 10, to: 70 }

test "a line of twice the limit is present on at least 95 nights of 100" {
  set_time_limit(120s)
  expect times(Search { lines: [(0.0, 40.0)], survey: whole_range }.nights(100), :present) >= 95
}

test "with no line, the target is absent, and usually after under 10 minutes of rescans" {
  set_time_limit(120s)
  nights = Search { survey: whole_range }.nights(100)
  expect times(nights, :absent) == 100
  expect nights.count(night => night.now - night.ended[0].ended_at < 10 * 60_000) >= 90
}

// In each pair, the second limit is one that the survey alone can only just rule out.
test "a line as high as the limit is absent on under 1 night in 100, on any background" {
  set_time_limit(120s)
  (background, limit) = each((0.0, 1), (0.0, 31), (2.0, 5), (2.0, 40), (150.0, 20), (150.0, 140))
  machine = each("", `, "aborts_per_hour": 200`)
  nights = Search { background, limit, lines: [(0.0, F64(limit))], machine }.nights(300)
  expect times(nights, :absent) < 3 and times(nights, :undecided) == 0
}

test "the highest and most curved background hides no line, and doesn't keep a target undecided" {
  set_time_limit(120s)
  search = Search {
    background: 1e6,
    limit: 100,
    angle: 1.401,
    survey: Survey { from: 1, to: 3 },
    machine: `, "brightness": 10000`,
  }

  expect times(Search { ..search, lines: [(0.0, 100.0)] }.nights(101), :absent) <= 1
  expect times(search.nights(101), :absent) == 101
}

test "nearby peaks don't make a real line absent, or keep an empty spot undecided" {
  set_time_limit(120s)
  neighbors: List<(F64, F64)> = each(
    [(0.5, 30.0), (-0.5, 30.0)],
    [(0.5, 1e6), (0.62, 1e6), (-0.5, 1e6), (-0.62, 1e6)],
    [(0.36, 60.0)],
    [(0.33, 1e6), (-0.33, 300.0)],
  )
  background = each(0.0, 150.0)
  with_line = Search { background, lines: neighbors + [(0.0, 20.0)] }
  expect times(with_line.nights(200), :absent) < 2
  expect times(Search { background, lines: neighbors }.nights(30), :absent) == 30
}

// Only one of the pair is found as a peak, and the other's tail is too low to stand out.
test "the far side of a pair of tall lines doesn't pass for a high background" {
  set_time_limit(120s)
  distance = each(0.36, 0.5)
  lines = [(0.0, 1000.0), (distance, 1e6), (distance + 0.15, 1e6)]
  search = Search { background: 1e5, limit: 1000, lines }
  expect times(search.nights(600), :absent) < 6
}
