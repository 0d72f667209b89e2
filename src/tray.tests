import ./helpers { instrument, sample, tray_json, tray_of }

fn problem(source: Str) -> Text {
  _ = parse(source) catch e { return "{e}" }
  "none"
}

test "a survey covers both ends of the range in steps of 0.02 degrees" {
  angles = Angles {}
  expect angles.steps() == 3001
  expect angles.degrees_at(0.0) == 10.0 and angles.degrees_at(3000.0) == 70.0
}

test "an instrument suits a sample if the holder and any wavelength that's asked for match" {
  tray = tray_of(
    60,
    [instrument("cu"), instrument("co", "1.789", `, "holders": ["flat", "tube"]`)],
    [
      sample("any", 5, []),
      sample("copper", 5, [], `, "wavelength": 1.54060`),
      sample("tube", 5, [], `, "holder": "tube"`),
      sample("neither", 5, [], `, "holder": "tube", "wavelength": 1.5406`),
    ],
  )
  expect tray.samples.map(each_one => tray.instruments[0].suits(each_one))
    == [true, true, false, false]
  expect tray.samples.map(each_one => tray.instruments[1].suits(each_one))
    == [true, false, true, false]
}

test "names can't repeat, even in another case" {
  expect problem(tray_json(60, [], [sample("a", 5, []), sample("A", 5, [])]))
    == "the name a is used twice"
  expect problem(tray_json(60, [instrument("b"), instrument("b")], []))
    == "the name b is used twice"
}

test "a mistake in a tray is refused, and its place is named" {
  expect problem(tray_json(60, [], [])) == "none"
  expect problem(tray_json(60, [], [sample("a", 5, List.filled(10_001, (3.0, 1.0)))]))
    .contains("lines")
  expect problem(tray_json(0, [], [])).contains("night_minutes")
  expect problem(tray_json(60, [], []).replace("32", "20")).contains("from must be below to")
  expect problem(tray_json(60, [instrument("a", "0")], [])).contains("instruments[0].wavelength")
  expect problem(tray_json(60, [instrument("a", "1.54060001")], []))
    .contains("instruments[0].wavelength")
  expect problem(tray_json(60, [], [sample("../a", 5, [])])).contains("samples[0].name")
  expect problem(tray_json(60, [], [sample("a", 0, [])])).contains("samples[0].clarity")
  expect problem(tray_json(60, [], [sample("a", 5, [(3.0, -1.0)])])).contains("lines[0].height")
  expect problem(tray_json(60, [], [sample("a", 5, [], `, "holdr": "tube"`)])).contains("holdr")
}

test "a damaged tray never causes a panic" (position: u16, new_byte: u8?) {
  var source = tray_json(60, [instrument("cu")], [sample("a", 5, [(3.343, 50.0)])]).into_bytes()
  index = Int(position) % source.size
  if new_byte is some(byte) { source[index] = byte } else { source.truncate(index) }
  _ = parse(source) catch _ { return }
}
