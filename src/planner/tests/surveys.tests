// Which sample is surveyed where, and that rescans wait for the surveys.
import ./fixtures { faint, jobs }
import /src/helpers { instrument, play, tray_of }

test "instruments survey at the same time, and the sample with the least choice goes first" {
  night = play(
    tray_of(
      60,
      [instrument("cu"), instrument("co", "1.789")],
      [faint("any", 5), faint("copper", 5, `, "wavelength": 1.5406`)],
    )
  )
  expect night.started[..2].map(order => (order.job.instrument, order.job.sample, order.starts_at))
    == [(0, 1, 0), (1, 0, 0)]
}

test "nobody is rescanned if the surveys don't all fit" {
  night = play(tray_of(9, [instrument("cu")], [faint("a", 50), faint("b", 50), faint("c", 50)]))
  expect jobs(night, :survey).size == 2 and jobs(night, :rescan).is_empty()
}
