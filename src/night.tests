import ./helpers { instrument, sample, tray_of }
import ./orders { Outcome, Sweep }

// Instruments 0 and 1 have one wavelength and 2 has another. Nothing can load sample 2.
fn dusk() -> Night {
  Night.new(
    tray_of(
      60,
      [instrument("cu-1"), instrument("cu-2"), instrument("co", "1.789")],
      [sample("a", 5, []), sample("b", 5, []), sample("odd", 5, [], `, "holder": "tube"`)],
    )
  )
}

fn survey(instrument: Size, sample: Size, first_step: Size = 0) -> Job {
  Job {
    instrument,
    sample,
    purpose: :survey,
    sweep: Sweep { first_step, steps: 601 - first_step, dwell_ms: 100 },
  }
}

fn second_look(instrument: Size, sample: Size, first_step: Size = 0) -> Job {
  Job { ..survey(instrument, sample, first_step), purpose: :second_look }
}

fn rescan(
  instrument: Size,
  sample: Size,
  sweep: Sweep = Sweep { first_step: 10, steps: 20, dwell_ms: 50 },
) -> Job {
  Job { instrument, sample, purpose: :rescan, sweep }
}

fn sevens(steps: Size) -> List<Size> { List.filled(steps, Size(7)) }

fn Night.run(edit self, job: Job, take outcome: Outcome? = none) {
  order = @start(job)
  @finish(Report {
    order,
    ended_at: @now + 1000,
    outcome: outcome else :complete(sevens(job.sweep.steps)),
  })
}

test "rescans wait until the last loadable sample's survey has finished" {
  var night = dusk()
  night.run(survey(0, 0))
  expect night.start(rescan(0, 0)) fails Refusal.surveys_first
  night.run(survey(1, 1), :aborted(sevens(600)))
  order = night.start(survey(1, 1, first_step: 600))
  expect night.start(rescan(0, 0)) fails Refusal.surveys_first
  night.finish(Report { order, ended_at: 7100, outcome: :complete([7]) })
  night.run(rescan(0, 0))
  expect night.samples[0].patterns[0].bins[9..11].map(bin => (bin.counts, bin.ms))
    == [(7, 100), (14, 150)]
}

test "extra time can't pass for a survey" {
  var night = dusk()
  expect night.start(Job {
    ..survey(0, 0),
    sweep: Sweep { first_step: 0, steps: 601, dwell_ms: 101 },
  }) fails Refusal.not_a_survey

  night.run(survey(0, 0), :aborted(sevens(50)))
  expect night.start(survey(0, 0)) fails Refusal.not_a_survey
  night.run(survey(0, 0, first_step: 50))
  expect night.start(survey(2, 0)) fails Refusal.not_a_survey
}

test "a second look waits for the surveys, and keeps to the sample's wavelength" {
  var night = dusk()
  night.run(survey(0, 0))
  expect night.start(second_look(1, 0)) fails Refusal.surveys_first
  night.run(survey(2, 1))
  expect night.start(second_look(2, 0)) fails Refusal.other_wavelength
  night.run(second_look(1, 0))
  expect night.samples[0].patterns.size == 1
  expect night.samples[0].patterns[0].bins.all(bin => (bin.counts, bin.ms) == (14, 200))
}

test "a sample gets one second look, which carries on where it stopped" {
  var night = dusk()
  night.run(survey(0, 0))
  night.run(survey(2, 1))
  for sweep in [
    Sweep { first_step: 0, steps: 600, dwell_ms: 100 },
    Sweep { first_step: 0, steps: 601, dwell_ms: 101 },
  ] {
    expect night.start(Job { ..second_look(1, 0), sweep }) fails Refusal.not_a_second_look
  }

  night.run(second_look(1, 0), :aborted(sevens(50)))
  night.run(second_look(1, 0, first_step: 50), :aborted([]))
  expect night.start(second_look(1, 0)) fails Refusal.not_a_second_look
  night.run(second_look(0, 0, first_step: 50))
  expect night.start(second_look(1, 0)) fails Refusal.not_a_second_look
  expect night.start(second_look(1, 0, first_step: 601)) fails Refusal.out_of_range
}

test "a job needs a free instrument that can load a free sample" {
  var night = dusk()
  _ = night.start(survey(0, 0))
  expect night.start(survey(0, 1)) fails Refusal.instrument_busy
  expect night.start(survey(1, 0)) fails Refusal.sample_busy
  expect night.start(survey(1, 2)) fails Refusal.cannot_load
}

test "a rescan has to fit the wavelength, the range and the night" {
  var night = dusk()
  night.run(survey(0, 0))
  night.run(survey(2, 1))
  expect night.start(rescan(2, 0)) fails Refusal.other_wavelength
  expect night.start(rescan(0, 0, Sweep {
    first_step: 600,
    steps: 2,
    dwell_ms: 1,
  })) fails Refusal.out_of_range

  expect night.start(rescan(0, 0, Sweep {
    first_step: 0,
    steps: 1,
    dwell_ms: 3_593_001,
  })) fails Refusal.past_morning

  _ = night.start(rescan(0, 0, Sweep { first_step: 0, steps: 1, dwell_ms: 3_593_000 }))
}

test "a sample has to be changed in again after it has been moved, or has jammed" {
  var night = dusk()
  night.run(survey(0, 0), :aborted([]))
  night.run(survey(0, 0), :aborted([]))
  night.run(survey(1, 0), :aborted([]))
  night.run(survey(0, 0), :jammed)
  night.run(survey(0, 0))
  expect night.started.map(order => order.needs_change) == [true, false, true, true, true]
}

test "a report that comes twice is only counted once" {
  var night = dusk()
  report = Report { order: night.start(survey(0, 0)), ended_at: 1000, outcome: :aborted(sevens(5)) }
  night.finish(report)
  expect night.finish(report) fails UnexpectedReport { id: 0 }
  _ = night.start(survey(0, 0, first_step: 5))
  expect night.finish(report) fails UnexpectedReport { id: 0 }
  expect night.samples[0].patterns[0].bins[0].counts == 7
}

test "an instrument is retired after five scans in a row that count nothing" {
  var night = dusk()
  for _ in 0..4 { night.run(survey(0, 0), :aborted([])) }
  night.run(survey(0, 0), :aborted([7]))
  for _ in 0..5 { night.run(survey(0, 1), :aborted([])) }
  expect night.samples.map(sample => sample.loaders) == [[1, 2], [1, 2], []]
}
