// What a simulated powder really contains. The fields are private, so the code that plans the
// night can only learn about a powder by having it scanned.
import json { Json }
import ./bragg

// Counts per second in one step, on an instrument whose brightness is 100.
type Rate = F64 where 0.0 <= it <= 1_000_000.0, "must be 0 to 1000000"
pub type Spacing = F64 where 0.01 <= it <= 1000.0, "must be 0.01 to 1000"

// A family of crystal planes that are `spacing` ångströms apart, and the height of its peak.
data Line { spacing: Spacing, height: Rate }

// Without a bound, enough lines at one angle could take a step's counts beyond 64 bits.
type Lines = List<Line> where it.size <= 10_000

pub type Powder { background: Rate, lines: Lines = [] }

pub Powder is Json

// A peak is a bell curve with this standard deviation, so it's 0.08° wide at half its height.
pub const peak_sigma_degrees = 0.034

// Returns the counts per second at each of these angles (2θ), for a brightness of 100.
pub fn Powder.rates(self, wavelength: F64, angles: [F64]) -> List<F64> {
  // Air scatter adds to the background at low angles.
  var rates = angles.map(angle => @background * (1.0 + (-angle / 15.0).exp()))
  for line in @lines {
    center = bragg.angle_of(wavelength, line.spacing) else continue
    for at, angle in angles {
      distance = (angle - center) / peak_sigma_degrees
      rates[at] += line.height * (-0.5 * distance * distance).exp()
    }
  }

  rates
}
