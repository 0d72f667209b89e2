// Rules a sample's targets in or out, from its surveyed pattern.
import ./background
import ./ceilings { Site }
import ./pattern { Bin }
import ./peaks { Peak }
import ./tray { Angles, Target, Wavelength }

const present_degrees = 0.06
const hidden_degrees = 0.3

pub type Answer = present | hidden | absent | undecided

pub data Finding { target: Target, angle: F64, site: Site, answer: Answer }

// Returns a finding for each of the targets, in order. `found` has the pattern's peaks and hints.
pub fn judge(
  bins: [Bin],
  wavelength: Wavelength,
  found: [Peak],
  angles: Angles,
  wanted: [Target],
) -> List<Finding> {
  claim result.size == wanted.size
  claim every finding in result { finding.site.fits(bins.size) }

  // A target is only absent if these counts, at its own angle, put its ceiling below its own limit.
  claim every at, target in wanted {
    if result[at].answer is :absent {
      target.angle(wavelength) is some(angle)
        and ceilings.measure(
          bins,
          found,
          background.bare_steps(bins, found),
          angles.step_at(angle),
        ).reading.ceiling() < F64(target.limit)
    }
  }

  if wanted.is_empty() { return [] }  // This saves the search for bare steps.

  bare = background.bare_steps(bins, found)
  peak_angles =
    found.filter(peak => peak.is_certain()).map(peak => angles.degrees_at(peak.center(bins)))
  wanted.map(target => {
    angle = target.angle(wavelength) else panic("only a suitable instrument surveys")
    site = ceilings.measure(bins, found, bare, angles.step_at(angle))
    answer = answer_for(angle, peak_angles, site.reading.ceiling(), target.limit)
    Finding { target, angle, site, answer }
  })
}

fn answer_for(angle: F64, peak_angles: [F64], ceiling: F64, limit: Int) -> Answer {
  claim (result is :present) == any other in peak_angles { (other - angle).abs() <= 0.06 }
  claim if result is not :present {
    (result is :hidden) == any other in peak_angles { (other - angle).abs() <= 0.3 }
  }

  claim if result is :absent | :undecided { (result is :absent) == (ceiling < F64(limit)) }

  if peak_angles.any(other => (other - angle).abs() <= present_degrees) { return :present }
  if peak_angles.any(other => (other - angle).abs() <= hidden_degrees) { return :hidden }
  if ceiling < F64(limit) { :absent } else { :undecided }
}
