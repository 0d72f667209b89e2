import ./helpers { Survey, instrument, looking_for, sample, targets_at, tray_json, tray_of }

fn problem(source: Str) -> Text {
  _ = parse(source) catch e { return "{e}" }
  "none"
}

test "a survey covers both ends of the range in steps of 0.02 degrees" {
  angles = Angles {}
  expect angles.steps() == 3001
  expect angles.degrees_at(0.0) == 10.0 and angles.degrees_at(3000.0) == 70.0
}

test "an instrument suits a sample if the holder and any wavelength that's asked for match" {
  tray = tray_of(
    60,
    [instrument("cu"), instrument("co", "1.789", `, "holders": ["flat", "tube"]`)],
    [
      sample("any", 5, []),
      sample("copper", 5, [], `, "wavelength": 1.54060`),
      sample("tube", 5, [], `, "holder": "tube"`),
      sample("neither", 5, [], `, "holder": "tube", "wavelength": 1.5406`),
    ],
  )
  expect tray.samples.map(each_one => tray.instruments[0].suits(each_one, tray.angles))
    == [true, true, false, false]
  expect tray.samples.map(each_one => tray.instruments[1].suits(each_one, tray.angles))
    == [true, false, true, false]
}

test "names can't repeat, even in another case" {
  expect problem(tray_json(60, [], [sample("a", 5, []), sample("A", 5, [])]))
    == "the name a is used twice"
  expect problem(tray_json(60, [instrument("b"), instrument("b")], []))
    == "the name b is used twice"
}

test "a mistake in a tray is refused, and its place is named" {
  expect problem(tray_json(60, [], [])) == "none"
  expect problem(tray_json(60, [], [sample("a", 5, List.filled(10_001, (3.0, 1.0)))]))
    .contains("lines")
  expect problem(tray_json(0, [], [])).contains("night_minutes")
  expect problem(tray_json(60, [], [], Survey { from: 20, to: 20 }))
    .contains("from must be below to")
  expect problem(tray_json(60, [instrument("a", "0")], [])).contains("instruments[0].wavelength")
  expect problem(tray_json(60, [instrument("a", "1.54060001")], []))
    .contains("instruments[0].wavelength")
  expect problem(tray_json(60, [], [sample("../a", 5, [])])).contains("samples[0].name")
  expect problem(tray_json(60, [], [sample("a", 0, [])])).contains("samples[0].clarity")
  expect problem(tray_json(60, [], [sample("a", 5, [(3.0, -1.0)])])).contains("lines[0].height")
  expect problem(tray_json(60, [], [sample("a", 5, [], `, "holdr": "tube"`)])).contains("holdr")
}

fn problem_with(more: Str) -> Text {
  problem(tray_json(60, [instrument("cu")], [sample("talc", 5, [], more)]))
}

test "a sample is only urgent if it says true" {
  samples = ["", `, "urgent": false`, `, "urgent": true`].map(more => sample("s", 5, [], more))
  expect samples.map(one => tray_of(60, [], [one]).samples[0].urgent) == [false, false, true]
}

test "any other value of urgent is refused" {
  value = each("null", "0", "1", `"true"`, `"yes"`, `""`, "[]", "[true]", "\{}")
  expect problem_with(", \"urgent\": {value}").contains("samples[0].urgent")
}

test "bad targets are refused" {
  expect problem_with(looking_for([("a", 3.343, 1), ("b", 3.343, 1_000_000)])) == "none"
  expect problem_with(targets_at(List.filled(each(0, 50), (26.64, 9)))) == "none"
  expect problem_with(targets_at(List.filled(51, (26.64, 9)))).contains("samples[0].targets")
  expect problem_with(looking_for([("a", 3.343, each(0, 1_000_001))])).contains("targets[0].limit")
  expect problem_with(looking_for([("a", 0.0, 9)])).contains("targets[0].spacing")
  expect problem_with(`, "targets": [{"name": "a", "spacing": 3.343, "limit": 9.5}]`)
    .contains("targets[0].limit")
  expect problem_with(looking_for([("a", 3.343, 9), ("a b", 3.0, 8)])).contains("targets[1].name")
  expect problem_with(looking_for([("a", 3.343, 9), ("A", 3.0, 8)])) == "the name a is used twice"
}

test "two samples may have targets of the same name" {
  samples = ["a", "b"].map(name => sample(name, 5, [], looking_for([("quartz", 3.343, 9)])))
  expect problem(tray_json(60, [instrument("cu")], samples)) == "none"
}

const out_of_range =
  "no instrument that takes talc puts all of its targets at least 0.4° inside the angles"

test "every target has to be at least 0.4 degrees inside the range" {
  (angle, is_inside) = each((20.399, false), (20.401, true), (31.599, true), (31.601, false))
  expect problem_with(targets_at([(26.64, 9), (angle, 9)]))
    == if is_inside { "none" } else { out_of_range }
  expect problem_with(looking_for([("a", 0.7, 9)])) == out_of_range  // It has no angle at all.
}

// A spacing of 3 Å is at 29.8° for copper, and at 34.7° for cobalt.
test "a tray is only refused for its targets if they rule out the last instrument" {
  instruments = [instrument("cu"), instrument("co", "1.789")]
  (more, expected) = each(
    ("", "none"),
    (`, "wavelength": 1.789`, out_of_range),
    (`, "wavelength": 1.789, "holder": "tube"`, "none"),
  )
  wanted = looking_for([("a", 3.0, 9)])
  expect problem(tray_json(60, instruments, [sample("talc", 5, [], wanted + more)])) == expected

  tray = tray_of(60, instruments, [sample("talc", 5, [], wanted)])
  expect tray.instruments.map(machine => machine.suits(tray.samples[0], tray.angles))
    == [true, false]
}

test "a damaged tray never causes a panic" (position: u16, new_byte: u8?) {
  var source = tray_json(60, [instrument("cu")], [sample("a", 5, [(3.343, 50.0)])]).into_bytes()
  index = Int(position) % source.size
  if new_byte is some(byte) { source[index] = byte } else { source.truncate(index) }
  _ = parse(source) catch _ { return }
}
