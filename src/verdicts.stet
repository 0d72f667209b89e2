// Judges each request from the sample's combined pattern.
import ./needs
import ./night { Night }
import ./peaks { Peak }
import ./progress { Progress }
import ./targets { Answer, Finding }
import ./tray { Sample }

pub table Verdict | text: Str {
  met             | "met"
  target_hidden   | "not met: target hidden"
  stopped_early   | "not met: stopped early"
  held_up         | "not met: held for other surveys"
  out_of_time     | "not met: out of time"
  no_instrument   | "not met: no instrument left"
  no_peaks        | "not met: no peaks found"
  not_surveyed    | "not met: survey unfinished"
  not_loadable    | "not met: can't be loaded"
}

// Every scan that was ordered has been reported.
spec fn ran_to_its_end(night: Night) -> Bool {
  every order in night.started {
    any report in night.ended { report.order == order }
  }
}

spec fn are_surveys_over(night: Night) -> Bool {
  every sample in night.samples { sample.surveyed_at is not none or sample.loaders.is_empty() }
}

// There are no findings without a finished survey.
pub data Assessment { verdict: Verdict, found: List<Peak> = [], findings: List<Finding> = [] }

pub fn Assessment.answer(self, target: Size) -> Answer {
  @findings.get(target)?.answer else :undecided
}

spec fn Assessment.is_clear(self, requested: Int) -> Bool {
  every peak in @found { peak.clarity >= F64(requested) and peak.clarity >= 5.0 }
}

pub fn assess(night: Night, progress: Progress, sample: Sample) -> Assessment {
  claim (result.verdict is :met)
    == (result.found.size + result.findings.size > 0
      and result.is_clear(sample.clarity)
      and every finding in result.findings { finding.answer is :present | :absent })
  claim (result.verdict is :target_hidden)
    == (result.is_clear(sample.clarity)
      and any finding in result.findings { finding.answer is :hidden }
      and every finding in result.findings { finding.answer is not :undecided })
  claim if result.verdict is :met { result.findings.size == sample.targets.size }
  claim if result.verdict is :no_peaks { sample.targets.is_empty() }
  claim (result.verdict is :not_loadable)
    == (progress.surveyed_at is none and progress.loaders.is_empty())
  claim if progress.surveyed_at is some(at) {
    own = progress.patterns[at]
    identical(result.found, peaks.find(own.bins))
      and identical(
        result.findings,
        targets.judge(own.bins, own.wavelength, result.found, night.tray.angles, sample.targets),
      )
  } else {
    result.found.is_empty() and result.findings.is_empty()
  }

  // Time is only blamed if nothing else kept the instruments from counting.
  claim if result.verdict is :out_of_time { ran_to_its_end(night) and are_surveys_over(night) }
  claim if result.verdict is :held_up { ran_to_its_end(night) and not are_surveys_over(night) }
  claim if result.verdict is :stopped_early { not ran_to_its_end(night) }

  pattern = progress.surveyed() else return Assessment {
    verdict: if progress.awaits_survey() { :not_surveyed } else { :not_loadable },
  }

  found = peaks.find(pattern.bins)
  findings =
    targets.judge(pattern.bins, pattern.wavelength, found, night.tray.angles, sample.targets)
  verdict: Verdict = if found.is_empty() and sample.targets.is_empty() {
    :no_peaks
  } else if found.all(peak => needs.is_clear(peak, sample.clarity))
      and findings.all(finding => finding.answer is not :undecided) {
    if findings.any(finding => finding.answer is :hidden) { :target_hidden } else { :met }
  } else if not progress.loaders.any(
    loader => night.tray.instruments[loader].wavelength == pattern.wavelength
  ) {
    :no_instrument
  } else if night.was_stopped_early() {
    :stopped_early
  } else if night.is_surveying() {
    :held_up
  } else {
    :out_of_time
  }

  Assessment { verdict, found, findings }
}
