// Judges each request from the sample's combined pattern.
import ./needs
import ./peaks { Peak }
import ./progress { Progress }
import ./tray { Tray }

pub table Verdict | text: Str {
  met             | "met"
  out_of_time     | "not met: out of time"
  no_instrument   | "not met: no instrument left"
  no_peaks        | "not met: no peaks found"
  not_surveyed    | "not met: survey unfinished"
  not_loadable    | "not met: can't be loaded"
}

pub data Assessment { verdict: Verdict, found: List<Peak> = [] }

pub fn assess(tray: Tray, progress: Progress, requested: Int) -> Assessment {
  claim (result.verdict is :met)
    == (result.found.size > 0
      and every peak in result.found { peak.clarity >= F64(requested) and peak.clarity >= 5.0 })
  claim (result.verdict is :not_loadable)
    == (progress.surveyed_at is none and progress.loaders.is_empty())
  claim if progress.surveyed_at is some(at) {
    identical(result.found, peaks.find(progress.patterns[at].bins))
  } else {
    result.found.is_empty()
  }

  pattern = progress.surveyed() else return Assessment {
    verdict: if progress.awaits_survey() { :not_surveyed } else { :not_loadable },
  }

  found = peaks.find(pattern.bins)
  verdict: Verdict = if found.is_empty() {
    :no_peaks
  } else if found.all(peak => needs.is_clear(peak, requested)) {
    :met
  } else if progress.loaders.any(
    loader => tray.instruments[loader].wavelength == pattern.wavelength
  ) {
    :out_of_time
  } else {
    :no_instrument
  }

  Assessment { verdict, found }
}
