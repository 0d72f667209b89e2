// Who is owed a second look, which instrument gives it, and what waits for it.
import ./fixtures { at_steps, clarities, counts_with, end_scan, faint, look, only_background }
import /src/helpers { instrument, tray_of, urgent }
import /src/orders { Job }
import /src/planner { Planner }

// Instrument 0 is surveying the only sample, and the others are brighter but slower to load.
fn surveying_on_dim(brighter: [Int]) -> Planner {
  dim = instrument("dim", more: `, "change_seconds": 1`)
  others = List.filled_by(
    brighter.size,
    at => instrument("i{at}", more: ", \"brightness\": {brighter[at]}"),
  )
  var planner = Planner.new(tray_of(600, [dim] + others, [faint("s", 50)]))
  _ = planner.start_jobs()
  planner
}

test "a sample is owed a second look once its last hint is dismissed, and only one" {
  var planner = surveying_on_dim([200])
  [rescan] =
    end_scan(edit planner, 0, :complete(counts_with(601, 100, height: 14))) else panic("one job")
  expect rescan.purpose is :rescan
  expect end_scan(edit planner, 0, only_background(rescan)) == [look(1, 0)]
  expect end_scan(edit planner, 1, :complete(counts_with(601, 200))).is_empty()
}

test "an instrument that counted nothing doesn't make a survey dim, but one step does" {
  steps = each(0, 1)
  expected: List<Job> = if steps == 0 { [] } else { [look(1, 0)] }
  var planner = surveying_on_dim([200])
  _ = end_scan(edit planner, 0, :aborted(counts_with(steps, 100)))
  while planner.night.stations[0].is_in_service() { _ = end_scan(edit planner, 0, :aborted([])) }
  expect end_scan(edit planner, 1, :complete(counts_with(601 - steps, 200))) == expected
}

test "a second look goes to the brightest, and only then to the soundest" {
  (brightness, looker) = each((200, 2), (201, 1))
  instruments = [
    instrument("dim", more: `, "change_seconds": 1`),
    instrument("faulty", more: ", \"aborts_per_hour\": 600, \"brightness\": {brightness}"),
    instrument("sound", more: `, "brightness": 200`),
  ]
  var planner = Planner.new(tray_of(600, instruments, [faint("s", 50)]))
  _ = planner.start_jobs()
  expect end_scan(edit planner, 0, :complete(counts_with(601, 100))) == [look(looker, 0)]
}

test "the next brightest takes over a second look, for as long as it beats the survey's" {
  var planner = surveying_on_dim([200, 400])
  expect end_scan(edit planner, 0, :complete(counts_with(601, 100))) == [look(2, 0)]
  for _ in 0..2 { expect end_scan(edit planner, 2, :jammed) == [look(2, 0)] }
  expect end_scan(edit planner, 2, :jammed) == [look(1, 0)]

  // It shows a peak, which is only rescanned once nothing can finish the second look.
  expect end_scan(edit planner, 1, :aborted(counts_with(300, 200, height: 200)))
    == [look(1, 0, 300)]
  for _ in 0..4 {
    expect end_scan(edit planner, 1, :aborted([])) == [look(1, 0, 300)]
  }

  expect end_scan(edit planner, 1, :aborted([])).map(job => (job.instrument, job.purpose))
    == [(0, :rescan)]
}

test "the rest of a second look takes its turn, and no rescan gets in its way" {
  quick = `, "change_seconds": 1`
  instruments = [
    instrument("a", more: quick),
    instrument("b", more: quick),
    instrument("bright", more: `, "brightness": 200`),
  ]
  var planner = Planner.new(tray_of(600, instruments, [faint("first", 50), faint("second", 50)]))
  _ = planner.start_jobs()
  expect end_scan(edit planner, 1, :complete(counts_with(601, 100))).is_empty()
  [second_look, rescan] =
    end_scan(edit planner, 0, :complete(counts_with(601, 100, height: 14))) else panic("two jobs")
  expect second_look == look(2, 1) and rescan.sample == 0

  // The first sample turns blank, and then the second one's look is aborted after it shows a peak.
  expect end_scan(edit planner, 0, only_background(rescan)).is_empty()
  expect end_scan(edit planner, 2, :aborted(counts_with(300, 200, height: 200))) == [look(2, 0)]
  expect end_scan(edit planner, 2, :complete(counts_with(601, 200))) == [look(2, 1, 300)]
  expect end_scan(edit planner, 2, :complete(counts_with(301, 200)))
      .map(job => (job.sample, job.purpose))
    == [(1, :rescan)]
}

test "a target waits for its sample's second look, even with an instrument idle" {
  dim = instrument("dim", more: `, "change_seconds": 1`)
  twin = instrument("twin", more: `, "change_seconds": 1`)
  bright = instrument("bright", more: `, "brightness": 200`)
  samples = [faint("first", 5), faint("second", 5, at_steps([(300, 100)]))]
  var planner = Planner.new(tray_of(600, [dim, twin, bright], samples))
  _ = planner.start_jobs()
  expect end_scan(edit planner, 1, :complete(counts_with(601, 100))).is_empty()
  expect end_scan(edit planner, 0, :complete(counts_with(601, 100))) == [look(2, 0)]
  expect end_scan(edit planner, 2, :complete(counts_with(601, 200))) == [look(2, 1)]
  expect end_scan(edit planner, 2, :complete(counts_with(601, 200)))
      .map(job => (job.sample, job.purpose))
    == [(1, :rescan)]
}

test "a sample that's rescanned meanwhile is still owed its second look, even if that shows a peak" {
  instruments = [
    instrument("dim", more: `, "change_seconds": 1`),
    instrument("bright", more: `, "brightness": 200, "holders": ["flat", "tube"]`),
  ]
  samples = [
    faint("blank", 50, at_steps([(100, 100)])),
    faint("weak", 50, urgent + `, "holder": "tube"`),
  ]
  var planner = Planner.new(tray_of(600, instruments, samples))
  _ = planner.start_jobs()
  expect end_scan(edit planner, 0, :complete(counts_with(601, 100))).is_empty()
  [first, second] =
    end_scan(edit planner, 1, :complete(counts_with(601, 200, height: 20))) else panic("two jobs")
  expect (first.sample, second.sample, second.purpose) == (1, 0, :rescan)

  // The rescan shows a weak peak at the target, which gets another while the wait lasts.
  ms = second.sweep.dwell_ms
  with_peak = List.filled_by(39, at => Size(if 16 <= at <= 22 { ms + ms / 5 } else { ms }))
  [third] = end_scan(edit planner, 0, :complete(with_peak)) else panic("one job")
  expect third.purpose is :rescan and clarities(planner.night, 0)[0] >= 5.0
  expect end_scan(
    edit planner,
    1,
    :complete(counts_with(first.sweep.steps, 2 * first.sweep.dwell_ms)),
  ).is_empty()
  expect end_scan(edit planner, 0, :aborted([])) == [look(1, 0)]
}
