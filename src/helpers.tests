// Builds small trays for the tests. `more` is extra JSON fields, each with a comma before it.
import ./tray { Tray }

pub fn instrument(name: Str, wavelength: Str = "1.5406", more: Str = "") -> Text {
  "\{\"name\": \"{name}\", \"wavelength\": {wavelength}{more}}"
}

// Each line is a spacing and a height. At 1.5406 Å, a spacing of 3.343 Å is a peak at 26.64°.
pub fn sample(name: Str, clarity: Int, lines: [(F64, F64)], more: Str = "") -> Text {
  listed = lines.map(((spacing, height)) => "\{\"spacing\": {spacing}, \"height\": {height}}")
  powder = "\{\"background\": 100, \"lines\": [{listed.join(", ")}]}"
  "\{\"name\": \"{name}\", \"clarity\": {clarity}, \"powder\": {powder}{more}}"
}

// The angles are 20° to 32°, which is 601 steps, so a survey counts for about a minute.
pub fn tray_json(minutes: Int, instruments: [Text], samples: [Text]) -> Text {
  """
    \{"night_minutes": {minutes}, "angles": \{"from": 20, "to": 32},
    "instruments": [{instruments.join(", ")}], "samples": [{samples.join(", ")}]}
    """
}

pub fn tray_of(minutes: Int, instruments: [Text], samples: [Text]) -> Tray {
  tray.parse(tray_json(minutes, instruments, samples)) catch e { panic("bad test tray: {e}") }
}
