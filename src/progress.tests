import ./helpers { instrument, sample, tray_of }

fn fresh() -> Progress {
  tray = tray_of(
    60,
    [
      instrument("cu"),
      instrument("tube", more: `, "holders": ["tube"]`),
      instrument("co", "1.789"),
    ],
    [sample("s", 5, [])],
  )
  Progress.new(tray, tray.samples[0])
}

fn scan(id: Int, wavelength: Wavelength, first_step: Size, steps: Size) -> Scan {
  Scan {
    id,
    purpose: :survey,
    wavelength,
    brightness: 100,
    dwell_ms: 100,
    first_step,
    counts: List.filled(steps, Size(1)),
  }
}

test "a survey in pieces is complete when its last step is counted" {
  var progress = fresh()
  progress.add(scan(0, 1.5406, 0, 600))
  expect progress.awaits_survey() and progress.first_uncounted(1.5406) == 600
  progress.add(scan(1, 1.5406, 600, 1))
  expect not progress.awaits_survey() and progress.surveyed()?.scans.size == 2
}

test "halves at two wavelengths don't make a survey" {
  var progress = fresh()
  progress.add(scan(0, 1.5406, 0, 300))
  expect progress.first_uncounted(1.789) == 0
  progress.add(scan(1, 1.789, 300, 301))
  expect progress.awaits_survey() and progress.patterns.size == 2
}

test "an instrument gives up after three jams in a row" {
  var progress = fresh()
  for _ in 0..2 { progress.note_jam(0) }
  progress.note_load(0)
  for _ in 0..2 { progress.note_jam(0) }
  expect progress.loaders == [0, 2]
  progress.note_jam(0)
  expect progress.loaders == [2] and progress.awaits_survey()
  for _ in 0..3 { progress.note_jam(2) }
  expect not progress.awaits_survey()
}
