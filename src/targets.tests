import ./helpers { smooth_bins, spacing_for }

test "a target gets the first answer that applies" {
  expect answer_for(30.0, [29.8, each(29.941, 30.0, 30.059)], 1.0, 20) is :present
  expect answer_for(30.0, [each(29.701, 29.939, 30.061, 30.299)], 1.0, 20) is :hidden
  expect answer_for(30.0, [29.699, 30.301], 19.99, 20) is :absent
  expect answer_for(30.0, [29.699, 30.301], 20.0, 20) is :undecided
}

// A survey from 20° to 26° with no noise. Its background of 100 counts is 10,000 a second.
fn answers(lines: [(F64, F64)], wanted: [(F64, Int)]) -> List<Answer> {
  bins = smooth_bins(_ => 100.0, lines, _ => 1000)
  targets = wanted.map(((angle, limit)) => Target { name: "t", spacing: spacing_for(angle), limit })

  judge(bins, 1.5406, peaks.find(bins), Angles { from: 20, to: 26 }, targets)
    .map(finding => finding.answer)
}

test "each target is judged at its own angle, by its own limit" {
  expect answers(
    [(100.0, 500.0)],
    [(24.0, 100), (22.0, 1), (22.2, 9000), (24.0, 9000), (20.41, 9000)],
  ) == [:undecided, :present, :hidden, :absent, :absent]
}

test "a hint neither makes a target present nor hides it" {
  expect answers([(100.0, 30.0)], [(22.0, 1000), (22.0, 9000), (22.25, 9000)])
    == [:undecided, :absent, :absent]
}
