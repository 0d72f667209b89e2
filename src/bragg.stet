// Bragg's law, which relates the spacing of a crystal's planes to the angle (2θ) of their peak.
// Wavelengths and spacings are in ångströms, and angles are in degrees.

// Planes that are less than half a wavelength apart give no peak.
pub fn angle_of(wavelength: F64, spacing: F64) -> F64? {
  sine = wavelength / (2.0 * spacing)
  if sine > 1.0 { none } else { 2.0 * sine.asin().to_degrees() }
}

pub fn spacing_of(wavelength: F64, angle: F64) -> F64 {
  wavelength / (2.0 * (angle / 2.0).to_radians().sin())
}

expect angle_of(1.5406, 3.343)?.to_fixed(2) == "26.64"  // The main peak of quartz
expect angle_of(1.789, 3.343)?.to_fixed(2) == "31.04"
expect angle_of(1.5406, 0.7) is none
expect spacing_of(1.5406, 26.64).to_fixed(3) == "3.343"
