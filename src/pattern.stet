// Combines one sample's scans at one wavelength.
import ./orders { Purpose }
import ./tray { Brightness, Dwell, Wavelength }

// What an instrument counted at consecutive steps.
pub data Scan {
  id: Int,
  purpose: Purpose,
  wavelength: Wavelength,
  brightness: Brightness,
  dwell_ms: Dwell,
  first_step: Size,
  counts: List<Size>,
}

// The totals at one step. `exposure` is milliseconds times brightness. Rates are worked out from
// it, since a stretch that a brighter instrument rescanned would otherwise look like a peak.
// `survey_exposure` is the part that came from the first scan at this step, and any second look.
pub data Bin { counts: Int = 0, ms: Int = 0, exposure: Int = 0, survey_exposure: Int = 0 }

pub fn Bin.rate(self) -> F64 { F64(@counts) / F64(@exposure) }

spec fn counts_at(scan: Scan, step: Int) -> Int {
  if 0 <= step - scan.first_step < scan.counts.size {
    scan.counts[step - scan.first_step]
  } else {
    0
  }
}

spec fn ms_at(scan: Scan, step: Int) -> Int {
  if 0 <= step - scan.first_step < scan.counts.size { scan.dwell_ms } else { 0 }
}

spec fn is_sum_of(bin: Bin, scans: [Scan], step: Int) -> Bool {
  bin.counts == scans.sum(scan => counts_at(scan, step))
    and bin.ms == scans.sum(scan => ms_at(scan, step))
    and bin.exposure == scans.sum(scan => ms_at(scan, step) * scan.brightness)
}

pub type Pattern {
  pub readonly wavelength: Wavelength,
  pub readonly bins: List<Bin>,
  pub readonly scans: List<Scan> = [],
}
  // The totals at each step are the exact sums over the scans.
  claim every step, bin in @bins { is_sum_of(bin, @scans, step) }
  claim every bin in @bins { 0 <= bin.ms <= bin.exposure }
  claim every bin in @bins { 0 <= bin.survey_exposure <= bin.exposure }
  claim every bin in @bins { bin.ms == 0 or bin.survey_exposure > 0 }
  // No scan has counts that fall outside the bins.
  claim every scan in @scans { scan.first_step + scan.counts.size <= @bins.size }
  // No scan is included twice.
  claim every later in 0..@scans.size {
    every earlier in 0..later { @scans[earlier].id != @scans[later].id }
  }
  // Wavelengths are never mixed.
  claim every scan in @scans { scan.wavelength == @wavelength }

// The first steps have each been counted for the survey's time, and the rest not at all.
pub spec fn Pattern.is_survey_only(self, survey_ms: Int) -> Bool {
  every step, bin in @bins {
    bin.ms == 0 or every earlier in 0..=step { @bins[earlier].ms == survey_ms }
  }
}

// This is the first step that hasn't been counted.
pub spec fn Pattern.resumes_at(self, step: Int) -> Bool {
  every earlier, bin in @bins {
    if earlier <= step { (bin.ms == 0) == (earlier == step) }
  }
}

pub type Misfit = other_wavelength | already_included | out_of_range

pub fn Pattern.new(wavelength: Wavelength, steps: Size) -> Pattern {
  claim result.wavelength == wavelength and result.bins.size == steps and result.scans.is_empty()

  Pattern { wavelength, bins: List.filled(steps, Bin {}) }
}

pub fn Pattern.add(edit self, take scan: Scan) {
  claim succeeds
    == (scan.wavelength == @wavelength
      and scan.first_step + scan.counts.size <= @bins.size
      and every other in old @scans { other.id != scan.id })
  claim if succeeds { @scans == old @scans + [scan] } else { self == old self }
  claim if succeeds
      and (old self).is_survey_only(scan.dwell_ms)
      and (old self).resumes_at(scan.first_step) {
    @is_survey_only(scan.dwell_ms)
  }

  claim @wavelength == old @wavelength and @bins.size == old @bins.size

  if scan.wavelength != @wavelength { fail Misfit.other_wavelength }
  if @scans.any(other => other.id == scan.id) { fail Misfit.already_included }
  if scan.first_step + scan.counts.size > @bins.size { fail Misfit.out_of_range }

  for offset, counts in scan.counts {
    edit bin = @bins[scan.first_step + offset]
    if bin.ms == 0 or scan.purpose is :second_look {
      bin.survey_exposure += scan.dwell_ms * scan.brightness
    }

    bin.counts += counts
    bin.ms += scan.dwell_ms
    bin.exposure += scan.dwell_ms * scan.brightness
  }

  prove if (old self).is_survey_only(scan.dwell_ms) and (old self).resumes_at(scan.first_step) {
    every step, bin in old @bins {
      bin.ms == if step < scan.first_step { scan.dwell_ms } else { 0 }
    }
  }

  @scans.push(scan)
}
