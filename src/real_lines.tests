// Plays many nights, and compares the peaks that are listed with the lines that are really there.
import ./helpers { Survey, instrument, looking_for, play, spacing_for, tray_of }
import ./night { Night }
import ./pattern { Bin }
import ./peaks
import ./tray { Tray }
import ./verdicts { Assessment }

// Each line is an angle and a height.
data Request { lines: List<(F64, F64)>, background: F64, clarity: Int, more: Text = "" }

fn Request.tray(self, survey: Survey, instruments: [Text] = [instrument("cu")]) -> Tray {
  lines = @lines.map(
    ((angle, height)) => "\{\"spacing\": {spacing_for(angle, 1.5406)}, \"height\": {height}}"
  )
  powder = "\{\"background\": {@background}, \"lines\": [{lines.join(", ")}]}"
  sample = "\{\"name\": \"s\", \"clarity\": {@clarity}, \"powder\": {powder}{@more}}"
  tray_of(480, instruments, [sample], survey)
}

fn assess(night: Night) -> Assessment {
  verdicts.assess(night, night.samples[0], night.tray.samples[0])
}

// The angles of the peaks and the hints.
fn listed(night: Night, bins: [Bin]) -> List<F64> {
  peaks.find(bins).map(peak => night.tray.angles.degrees_at(peak.center(bins)))
}

fn listed_by_morning(night: Night) -> List<F64> { listed(night, night.samples[0].patterns[0].bins) }

fn is_near(angles: [F64], angle: F64, within: F64) -> Bool {
  angles.any(other => (other - angle).abs() <= within)
}

test "lines of 3000 and 1500 that are 0.23° apart are both listed and made clear" {
  set_time_limit(120s)

  // Their spacings are 2.976 and 2.954.
  lines: List<(F64, F64)> = [(30.002, 3000.0), (30.231, 1500.0)]
  more = looking_for([(2.976, 20)])
  request = Request { lines, background: 80.0, clarity: each(5, 100), more }
  tray = request.tray(Survey { from: 10, to: 70 })
  for seed in 1..=100 {
    night = play(tray, seed)
    expect lines.all(line => is_near(listed_by_morning(night), line.0, 0.02))
    expect assess(night).verdict is :met and assess(night).answer(0) is :present
  }
}
