// What an urgent sample goes ahead of, and what it still waits for.
import ./fixtures { clarities, counts_with, end_scan, faint, jobs, look, only_background }
import /src/helpers { instrument, play, tray_of, urgent }
import /src/planner { Planner }

test "a demanding request that's urgent goes ahead of the quick ones, and stops once it's clear" {
  samples = [faint("a", 30), faint("b", 30), faint("demanding", 150, urgent)]
  night = play(tray_of(60, [instrument("cu")], samples))
  expect jobs(night, :survey).map(job => job.sample) == [2, 0, 1]

  // It's loaded again, though the last survey left b in place.
  rescanned = jobs(night, :rescan).map(job => job.sample)
  expect rescanned.first() == 2 and rescanned.last() != 2
  expect rescanned == rescanned.sorted_by(sample => sample != 2)
  expect clarities(night, 2).min() is some(lowest) and 150.0 <= lowest < 165.0
}

test "a hopeless request that's urgent keeps its instrument until morning, after the surveys" {
  night = play(tray_of(30, [instrument("cu")], [faint("a", 40), faint("hopeless", 5000, urgent)]))
  expect jobs(night, :survey).map(job => job.sample) == [1, 0]
  expect jobs(night, :rescan).all(job => job.sample == 1)
  expect night.tray.morning() - night.now < 6000
}

test "an urgent rescan goes ahead of an ordinary second look" {
  instruments = [
    instrument("dim", more: `, "change_seconds": 1`),
    instrument("bright", more: `, "brightness": 200, "holders": ["flat", "tube"]`),
  ]
  samples = [faint("blank", 50), faint("weak", 50, urgent + `, "holder": "tube"`)]
  var planner = Planner.new(tray_of(600, instruments, samples))
  _ = planner.start_jobs()
  expect end_scan(edit planner, 0, :complete(counts_with(601, 100))).is_empty()
  [rescan] =
    end_scan(edit planner, 1, :complete(counts_with(601, 200, height: 20))) else panic("one job")
  expect (rescan.sample, rescan.purpose) == (1, :rescan)

  // That dismisses its hint, so it needs no more.
  expect end_scan(
    edit planner,
    1,
    :complete(counts_with(rescan.sweep.steps, 2 * rescan.sweep.dwell_ms)),
  ) == [look(1, 0)]
}

test "an urgent sample gets no extra time if an ordinary survey doesn't fit" {
  samples = [faint("a", 50), faint("b", 50), faint("c", 50, urgent)]
  night = play(tray_of(9, [instrument("cu")], samples))
  expect night.started.map(order => (order.job.sample, order.job.purpose))
    == [(2, :survey), (0, :survey)]
}

test "an urgent sample waits for an ordinary scan that's under way" {
  instruments = [
    instrument("dim", more: `, "change_seconds": 1`),
    instrument("twin", more: `, "change_seconds": 1`),
    instrument("bright", more: `, "brightness": 200`),
  ]
  var planner =
    Planner.new(tray_of(600, instruments, [faint("first", 50), faint("second", 50, urgent)]))
  _ = planner.start_jobs()
  expect end_scan(edit planner, 1, :complete(counts_with(601, 100))).is_empty()
  [rescan, second_look] =
    end_scan(edit planner, 0, :complete(counts_with(601, 100, height: 14))) else panic("two jobs")
  expect rescan.sample == 1 and second_look == look(2, 0)

  // It turns blank, and then goes ahead of the rest of the other's second look.
  expect end_scan(edit planner, rescan.instrument, only_background(rescan)).is_empty()
  expect end_scan(edit planner, 2, :aborted(counts_with(300, 200))) == [look(2, 1)]
  expect end_scan(edit planner, 2, :complete(counts_with(601, 200))) == [look(2, 0, 300)]
}
