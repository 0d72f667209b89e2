// Which peaks and targets are rescanned, in what order, and on which instrument.
import ./fixtures { at_steps, clarities, counts_with, end_scan, faint, jobs, only_background }
import /src/helpers { instrument, lines_at, play, sample, tray_of }
import /src/planner { Planner }

test "a faint peak gets the counting, and a strong one gets none" {
  night =
    play(tray_of(600, [instrument("cu")], [sample("s", 50, [(3.343, 350.0), (4.255, 90_000.0)])]))
  bins = night.samples[0].patterns[0].bins
  expect clarities(night, 0).size == 2 and clarities(night, 0).all(clarity => clarity >= 50.0)
  expect bins[332].ms > 2000 and bins[43].ms == 100
  expect jobs(night, :rescan).all(job => job.sweep.steps <= 60)
  expect night.now < 10 * 60_000  // It stops when there's nothing left to do.
}

test "a faint peak in a crowd is rescanned without the strong ones around it" {
  lines = List.filled_by(30, at => (22.0 + 0.28 * F64(at), if at == 15 { 300.0 } else { 50_000.0 }))
  night = play(tray_of(15, [instrument("cu")], [sample("s", 50, lines_at(lines))]))
  expect jobs(night, :rescan).map(job => job.sweep.steps).max() is some(widest) and widest <= 39
  expect clarities(night, 0).size == 30 and clarities(night, 0).all(clarity => clarity >= 50.0)
}

test "a hopeless request only gets the time that's left over" {
  night =
    play(tray_of(30, [instrument("cu")], [faint("hopeless", 5000), faint("a", 60), faint("b", 40)]))
  expect clarities(night, 1).all(clarity => clarity >= 60.0)
  expect clarities(night, 2).all(clarity => clarity >= 40.0)
  expect jobs(night, :rescan).last()?.sample == 0
  expect night.tray.morning() - night.now < 6000
}

test "a sample moves to a brighter instrument only if that's worth the change" {
  (clarity, last_instrument) = each((20, 0), (500, 1))
  instruments = [instrument("dim"), instrument("bright", more: `, "brightness": 1000`)]
  night = play(tray_of(600, instruments, [faint("s", clarity)]))
  expect night.started[0].job.instrument == 0
  expect jobs(night, :rescan).last()?.instrument == last_instrument
}

test "undecided targets go first, with the least ceiling for its limit first, and then peaks" {
  wanted = at_steps([(200, 100), (300, 1000), (400, 200), (110, 1), (100, 1)])
  var planner = Planner.new(tray_of(600, [instrument("cu")], [faint("s", 50, wanted)]))
  _ = planner.start_jobs()
  [first] =
    end_scan(edit planner, 0, :complete(counts_with(601, 100, height: 50))) else panic("one job")
  [second] = end_scan(edit planner, 0, only_background(first)) else panic("one job")
  [third] = end_scan(edit planner, 0, only_background(second)) else panic("one job")
  expect [first, second, third].map(job => (job.purpose, job.sweep.first_step, job.sweep.steps))
    == [(:rescan, 381, 39), (:rescan, 181, 39), (:rescan, 81, 39)]
}

test "a target that would take all night only gets the time that's left over" {
  samples = [faint("hopeless", 5, at_steps([(100, 1)])), faint("a", 60), faint("b", 40)]
  night = play(tray_of(30, [instrument("cu")], samples), each(1..=5))
  expect clarities(night, 1).all(clarity => clarity >= 60.0)
  expect clarities(night, 2).all(clarity => clarity >= 40.0)
  expect jobs(night, :rescan).last()?.sample == 0
  expect night.tray.morning() - night.now < 6000
}
