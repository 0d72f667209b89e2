// Writes out what the night found: a report for people, and CSV files for programs.
import csv
import unicode
import ./bragg
import ./needs
import ./night { Night }
import ./pattern { Pattern }
import ./progress { Progress }
import ./tray { Angles, Tray, Wavelength }
import ./verdicts { Assessment, Verdict }

pub data File { name: Text, contents: Text }

pub data Results {
  report: Text,
  peaks_csv: Text,
  targets_csv: Text?,  // none if the tray has no targets
  scans_csv: Text,
  patterns: List<File>,
}

pub fn of(night: Night) -> Results {
  tray = night.tray
  var assessments = List<Assessment>(), patterns = List<File>()
  for at, sample in tray.samples {
    assessments.push(verdicts.assess(night, night.samples[at], sample))
    for pattern in night.samples[at].patterns {
      name = "{sample.name}-{wavelength_text(pattern.wavelength)}.csv"
      patterns.push(File { name, contents: pattern_csv(tray.angles, pattern) })
    }
  }

  Results {
    report: report_text(night, assessments),
    peaks_csv: peaks_csv(night, assessments),
    targets_csv: if has_targets(tray) { targets_csv(night, assessments) } else { none },
    scans_csv: scans_csv(night),
    patterns,
  }
}

fn has_targets(tray: Tray) -> Bool { tray.samples.any(sample => not sample.targets.is_empty()) }

// Each section is whole lines, so joining them leaves a blank line between one and the next.
fn report_text(night: Night, assessments: [Assessment]) -> Text {
  var sections: List<Text> = [sample_table(night, assessments)]
  if has_targets(night.tray) { sections.push(target_table(night, assessments)) }
  sections.push(instrument_table(night))
  sections.push(summary(night, assessments))
  sections.join("\n")
}

fn summary(night: Night, assessments: [Assessment]) -> Text {
  var sentences: List<Text> = [
    "Requests met: {tally(assessments.map(assessment => assessment.verdict))}.",
    "Night used: {clock_text(night.now)} of {clock_text(night.tray.morning())}.",
  ]
  if night.was_stopped_early() { sentences.push("It was stopped early.") }

  var lines: List<Text> = [sentences.join(" ")]
  urgent = urgent_verdicts(night.tray, assessments)
  if not urgent.is_empty() { lines.push("Urgent requests met: {tally(urgent)}.") }
  lines.join("\n") + "\n"
}

fn urgent_verdicts(tray: Tray, assessments: [Assessment]) -> List<Verdict> {
  var urgent = List<Verdict>()
  for at, sample in tray.samples {
    if sample.urgent { urgent.push(assessments[at].verdict) }
  }

  urgent
}

// How many of these requests were met, as in "4 of 7".
fn tally(given: [Verdict]) -> Text { "{given.count(verdict => verdict is :met)} of {given.size}" }

fn sample_table(night: Night, assessments: [Assessment]) -> Text {
  var rows: List<List<Text>> = [
    ["sample", "wavelength", "peaks", "hints", "asked", "weakest", "scans", "counting", "request"],
  ]
  for at, sample in night.tray.samples {
    shown = main_pattern(night.samples[at])
    found = assessments[at].found
    weakest = found.min_by(peak => peak.clarity)
    rows.push([
      sample.name,
      shown.map(pattern => wavelength_text(pattern.wavelength)) else "-",
      "{found.count(peak => peak.is_certain())}",
      "{found.count(peak => not peak.is_certain())}",
      "{sample.clarity}",
      weakest.map(peak => tenths_text(peak.clarity)) else "-",
      "{shown?.scans.size else 0}",
      clock_text(shown.map(pattern => pattern.bins.sum(bin => bin.ms)) else 0),
      assessments[at].verdict.text,
    ])
  }

  unicode.format_table(rows, [:left, :left, :right, :right, :right, :right, :right, :right])
}

// Wavelengths are never added together, so a sample's row describes one pattern. That's the one
// whose survey got furthest, which is the one that its request is judged by, if any is complete.
fn main_pattern(progress: Progress) -> read Pattern? {
  progress.patterns.max_by(pattern => progress.first_uncounted(pattern.wavelength))
}

fn target_table(night: Night, assessments: [Assessment]) -> Text {
  var rows: List<List<Text>> = [["sample", "target", "angle", "limit", "result"]]
  for at, sample in night.tray.samples {
    for position, target in sample.targets {
      rows.push([
        sample.name,
        target.name,
        assessments[at].findings.get(position)?.angle.to_fixed(2) else "-",
        "{target.limit}",
        assessments[at].answer(position).name,
      ])
    }
  }

  unicode.format_table(rows, [:left, :left, :right, :right])
}

fn instrument_table(night: Night) -> Text {
  var rows: List<List<Text>> = [
    ["instrument", "wavelength", "scans", "aborted", "changes", "jammed", "busy", "state"],
  ]
  for at, machine in night.tray.instruments {
    reports = night.ended.filter(report => report.order.job.instrument == at)
    jams = reports.count(report => report.outcome is :jammed)
    rows.push([
      machine.name,
      wavelength_text(machine.wavelength),
      "{reports.size - jams}",
      "{reports.count(report => report.outcome is :aborted(_))}",
      "{reports.count(report => report.order.needs_change)}",
      "{jams}",
      clock_text(reports.sum(report => report.ended_at - report.order.starts_at)),
      if night.stations[at].is_in_service() { "in service" } else { "out of service" },
    ])
  }

  unicode.format_table(rows, [:left, :left, :right, :right, :right, :right, :right])
}

fn new_csv(columns: [Text]) -> csv.Writer {
  var writer = csv.Writer.for_programs(',', line_ending: :lf)
  writer.write_row(columns)
  writer
}

fn pattern_csv(angles: Angles, pattern: Pattern) -> Text {
  var writer = new_csv(["angle", "counts", "ms", "exposure"])
  for step, bin in pattern.bins {
    writer.write_row([
      angles.degrees_at(F64(step)).to_fixed(2),
      "{bin.counts}",
      "{bin.ms}",
      "{bin.exposure}",
    ])
  }

  writer.take_text()
}

fn peaks_csv(night: Night, assessments: [Assessment]) -> Text {
  var writer = new_csv(["sample", "wavelength", "angle", "spacing", "clarity", "is_clear"])
  for at, sample in night.tray.samples {
    pattern = night.samples[at].surveyed() else continue
    for peak in assessments[at].found {
      angle = night.tray.angles.degrees_at(peak.center(pattern.bins))
      spacing = bragg.spacing_of(F64(pattern.wavelength), angle)
      writer.write_row([
        sample.name,
        wavelength_text(pattern.wavelength),
        angle.to_fixed(2),
        spacing.to_fixed(3),
        tenths_text(peak.clarity),
        "{needs.is_clear(peak, sample.clarity)}",
      ])
    }
  }

  writer.take_text()
}

fn targets_csv(night: Night, assessments: [Assessment]) -> Text {
  var writer = new_csv([
    "sample", "target", "wavelength", "angle", "spacing", "limit", "height", "ceiling", "result",
  ])
  for at, sample in night.tray.samples {
    for position, target in sample.targets {
      finding = assessments[at].findings.get(position)
      writer.write_row([
        sample.name,
        target.name,
        night.samples[at].surveyed().map(pattern => wavelength_text(pattern.wavelength)) else "",
        finding?.angle.to_fixed(2) else "",
        "{target.spacing}",
        "{target.limit}",
        finding.map(found => tenths_text(found.site.reading.height())) else "",
        finding.map(found => tenths_text(found.site.reading.ceiling())) else "",
        assessments[at].answer(position).name,
      ])
    }
  }

  writer.take_text()
}

// This has every scan's own counts, so that anyone can check the patterns' sums.
fn scans_csv(night: Night) -> Text {
  var writer = new_csv([
    "id", "instrument", "sample", "purpose", "outcome", "start_ms", "end_ms", "first_angle",
    "steps", "dwell_ms", "counts",
  ])
  for report in night.ended {
    job = report.order.job
    writer.write_row([
      "{report.order.id}",
      night.tray.instruments[job.instrument].name,
      night.tray.samples[job.sample].name,
      job.purpose.text,
      match report.outcome {
        :jammed => "jammed"
        :complete(_) => "complete"
        :aborted(_) => "aborted"
      },
      "{report.order.starts_at}",
      "{report.ended_at}",
      night.tray.angles.degrees_at(F64(job.sweep.first_step)).to_fixed(2),
      "{job.sweep.steps}",
      "{job.sweep.dwell_ms}",
      report.outcome.counts().map(counts => "{counts}").join(" "),
    ])
  }

  writer.take_text()
}

fn wavelength_text(wavelength: Wavelength) -> Text { wavelength.text().without_trailing_zeros() }

// Rounds down, so that a peak which just misses a request doesn't seem to meet it, and a ceiling
// that's just below a limit doesn't seem to reach it.
fn tenths_text(value: F64) -> Text { ((value * 10.0).floor() / 10.0).to_fixed(1) }

fn clock_text(ms: Int) -> Text {
  seconds = ms / 1000
  "{seconds / 3600}:{(seconds / 60 % 60).zero_pad(2)}:{(seconds % 60).zero_pad(2)}"
}

expect tenths_text(19.99) == "19.9"
expect clock_text(36_065_999) == "10:01:05"
expect wavelength_text(1.5406) == "1.5406" and wavelength_text(10) == "10"
