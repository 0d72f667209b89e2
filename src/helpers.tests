// Builds small trays for the tests. `more` is extra JSON fields, each with a comma before it.
import ./night { Night }
import ./orders { Report }
import ./pattern { Bin }
import ./planner { Planner }
import ./simulator
import ./tray { Tray }

pub const urgent = `, "urgent": true`

pub fn instrument(name: Str, wavelength: Str = "1.5406", more: Str = "") -> Text {
  "\{\"name\": \"{name}\", \"wavelength\": {wavelength}{more}}"
}

// Each line is a spacing and a height. At 1.5406 Å, a spacing of 3.343 Å is a peak at 26.64°.
pub fn sample(
  name: Str,
  clarity: Int,
  lines: [(F64, F64)],
  more: Str = "",
  background: F64 = 100.0,
) -> Text {
  listed = lines.map(((spacing, height)) => "\{\"spacing\": {spacing}, \"height\": {height}}")
  lines_field = if lines.is_empty() { "" } else { ", \"lines\": [{listed.join(", ")}]" }
  powder = "\{\"background\": {background}{lines_field}}"
  "\{\"name\": \"{name}\", \"clarity\": {clarity}, \"powder\": {powder}{more}}"
}

// It gives no counts at all, so not even noise leaves a hint.
pub fn blank(name: Str, more: Str = "") -> Text { sample(name, 10, [], more, background: 0.0) }

// A sample's field of targets. Each is a name, a spacing and a limit.
pub fn looking_for(wanted: [(Text, F64, Int)]) -> Text {
  listed = wanted.map(target => {
    (name, spacing, limit) = target
    "\{\"name\": \"{name}\", \"spacing\": {spacing}, \"limit\": {limit}}"
  })

  ", \"targets\": [{listed.join(", ")}]"
}

// The same for targets named t0, t1 and so on, each of which is an angle at 1.5406 Å and a limit.
pub fn targets_at(wanted: [(F64, Int)]) -> Text {
  looking_for(List.filled_by(wanted.size, at => ("t{at}", spacing_for(wanted[at].0), wanted[at].1)))
}

// Turns each angle at 1.5406 Å and height into a line for `sample`.
pub fn lines_at(lines: [(F64, F64)]) -> List<(F64, F64)> {
  lines.map(((angle, height)) => (spacing_for(angle), height))
}

// The spacing of a line whose peak is at this angle, by Bragg's law. The program's own formula
// isn't used, since the tests check it.
pub fn spacing_for(angle: F64, wavelength: F64 = 1.5406) -> F64 {
  wavelength / 2.0 / (angle / 2.0).to_radians().sin()
}

// By default the angles are 20° to 32°, which is 601 steps, so a survey counts for about a minute.
pub data Survey { from: Int = 20, to: Int = 32, ms: Int = 100 }

pub fn tray_json(
  minutes: Int,
  instruments: [Text],
  samples: [Text],
  survey: Survey = Survey {},
) -> Text {
  """
    \{"night_minutes": {minutes}, "survey_ms": {survey.ms},
    "angles": \{"from": {survey.from}, "to": {survey.to}},
    "instruments": [{instruments.join(", ")}], "samples": [{samples.join(", ")}]}
    """
}

pub fn tray_of(
  minutes: Int,
  instruments: [Text],
  samples: [Text],
  survey: Survey = Survey {},
) -> Tray {
  tray.parse(tray_json(minutes, instruments, samples, survey)) catch e {
    panic("bad test tray: {e}")
  }
}

// The share of a line's height that's this many steps from its center. A simulated line is a bell
// curve whose standard deviation is 0.034°, or 1.7 steps.
pub fn line_shape(steps_away: F64) -> F64 { (-0.5 * (steps_away / 1.7).powi(2)).exp() }

// A pattern of 300 steps with no noise. Each line is a position in steps and a height. The heights
// and the background are the counts for an exposure of `unit`.
pub fn smooth_bins(
  background: fn(Int) -> F64,
  lines: [(F64, F64)],
  exposure: fn(Int) -> Int,
  unit: Int = 1000,
  survey_exposure: Int = 1000,
) -> List<Bin> {
  List.filled_by(300, step => {
    rate =
      background(step) + lines.sum(((center, height)) => height * line_shape(F64(step) - center))
    counts = (rate * F64(exposure(step)) / F64(unit)).round().to_int() else panic("too many counts")
    Bin { counts, ms: exposure(step), exposure: exposure(step), survey_exposure }
  })
}

// Plays a whole night in one task, by always taking the report that ends first. It's stopped early
// if it reaches `max_reports`.
pub fn play(tray: Tray, seed: Int = 1, max_reports: Int? = none) -> Night {
  var planner = Planner.new(tray), pending = List<Report>()
  loop {
    urgent_only = pending.any(
      report => report.ended_at == planner.night.now
        and tray.samples[report.order.job.sample].urgent
    )
    for order in planner.start_jobs(urgent_only) {
      pending.push(simulator.carry_out(tray, seed, order))
    }

    if planner.night.ended.size == max_reports { return planner.night }

    next = pending.find_min_by(report => (report.ended_at, report.order.job.instrument))
      else return planner.night
    planner.finish(pending.remove(next))
  }
}
