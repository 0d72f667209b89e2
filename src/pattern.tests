fn scan(id: Int, first_step: Size, take counts: List<Size>) -> Scan {
  Scan {
    id,
    purpose: :rescan,
    wavelength: 1.5406,
    brightness: 100,
    dwell_ms: 10,
    first_step,
    counts,
  }
}

test "overlapping scans add up step by step" {
  var pattern = Pattern.new(1.5406, 4)
  pattern.add(scan(1, 0, [1, 2, 3]))
  pattern.add(Scan { ..scan(2, 1, [20]), dwell_ms: 7, brightness: 300 })
  expect pattern.bins == [
    Bin { counts: 1, ms: 10, exposure: 1000, survey_exposure: 1000 },
    Bin { counts: 22, ms: 17, exposure: 3100, survey_exposure: 1000 },
    Bin { counts: 3, ms: 10, exposure: 1000, survey_exposure: 1000 },
    Bin {},
  ]
}

test "a second look adds to the survey's exposure, and a rescan doesn't" {
  var pattern = Pattern.new(1.5406, 2)
  pattern.add(Scan { ..scan(1, 0, [1, 2]), purpose: :survey })
  pattern.add(scan(2, 0, [10, 20]))
  pattern.add(Scan { ..scan(3, 0, [100]), purpose: :second_look, brightness: 300 })
  expect pattern.bins == [
    Bin { counts: 111, ms: 30, exposure: 5000, survey_exposure: 4000 },
    Bin { counts: 22, ms: 20, exposure: 2000, survey_exposure: 1000 },
  ]
}

test "a scan that doesn't belong is refused, and changes nothing" {
  var pattern = Pattern.new(1.5406, 3)
  pattern.add(scan(1, 0, [1, 2, 3]))
  before = copy pattern
  expect pattern.add(scan(1, 0, [1, 2, 3])) fails :already_included
  expect pattern.add(Scan { ..scan(2, 0, [5]), wavelength: 1.540598 }) fails :other_wavelength
  expect pattern.add(scan(2, 2, [5, 5])) fails :out_of_range
  expect pattern == before
}
