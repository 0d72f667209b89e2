// What has happened to one sample: its patterns, and which instruments can still load it.
import ./pattern { Pattern, Scan }
import ./tray { Sample, Tray, Wavelength }

// An instrument gives up on a sample after this many jams in a row.
const max_jams = 3

// A sample has several patterns only if its survey had to start again at another wavelength.
pub type Progress {
  pub readonly steps: Size,
  pub readonly patterns: List<Pattern> = [],
  pub readonly surveyed_at: Size? = none,  // the position of the pattern whose survey is complete
  pub readonly looked_steps: Size = 0,     // how many steps its second look has counted
  pub readonly loaders: List<Int>,         // positions in the tray's instruments
  pub readonly jams_in_a_row: Map<Int, Int> = Map(),
}
  claim every pattern in @patterns { pattern.bins.size == @steps }
  claim @looked_steps <= @steps
  // A sample only counts as surveyed once every step has been counted at one wavelength.
  claim if @surveyed_at is some(at) {
    at < @patterns.size and every bin in @patterns[at].bins { bin.ms > 0 }
  }
  // And it counts as surveyed as soon as that's so.
  claim @steps > 0
  claim if @surveyed_at is none {
    every pattern in @patterns {
      any bin in pattern.bins { bin.ms == 0 }
    }
  }
  // There's one pattern for each wavelength, so a scan can't be in two of them.
  claim every later in 0..@patterns.size {
    every earlier in 0..later { @patterns[earlier].wavelength != @patterns[later].wavelength }
  }

pub fn Progress.new(tray: Tray, sample: Sample) -> Progress {
  claim result.steps == tray.angles.steps() and result.patterns.is_empty()
  claim result.looked_steps == 0
  claim every at, machine in tray.instruments {
    result.loaders.has(at) == machine.suits(sample, tray.angles)
  }

  var loaders = List<Int>()
  for at, machine in tray.instruments {
    if machine.suits(sample, tray.angles) { loaders.push(at) }
  }

  Progress { steps: tray.angles.steps(), loaders }
}

pub fn Progress.awaits_survey(self) -> Bool {
  claim result == (@surveyed_at is none and @loaders.size > 0)

  @surveyed_at is none and not @loaders.is_empty()
}

// The pattern that extra time adds to, and that the request is judged by.
pub fn Progress.surveyed(self) -> read Pattern? { @patterns[try @surveyed_at] }

pub spec fn Progress.has_no_extra_time(self, survey_ms: Int) -> Bool {
  every pattern in @patterns { pattern.is_survey_only(survey_ms) }
}

// At this wavelength, `step` is the first that hasn't been counted.
pub spec fn Progress.resumes_at(self, wavelength: Wavelength, step: Int) -> Bool {
  0 <= step <= @steps
    and (step == 0 or any pattern in @patterns { pattern.wavelength == wavelength })
    and every pattern in @patterns {
      if pattern.wavelength == wavelength { pattern.resumes_at(step) }
    }
}

// The step at which a survey at this wavelength would begin or carry on.
pub fn Progress.first_uncounted(self, wavelength: Wavelength) -> Size {
  claim every step: Int { @resumes_at(wavelength, step) == (step == result) }
  claim @resumes_at(wavelength, result)
  claim if @surveyed_at is none { result < @steps }

  begun = @patterns.first_where(pattern => pattern.wavelength == wavelength) else return 0
  begun.bins.find_where(bin => bin.ms == 0) else @steps
}

pub fn Progress.add(edit self, take scan: Scan) {
  claim if succeeds {
    any pattern in @patterns { pattern.scans.has(scan) }
  }

  // No earlier scan is lost.
  claim every at, pattern in old @patterns {
    at < @patterns.size and pattern.scans.is_prefix_of(@patterns[at].scans)
  }

  claim if succeeds
      and (old self).has_no_extra_time(scan.dwell_ms)
      and (old self).resumes_at(scan.wavelength, scan.first_step) {
    @has_no_extra_time(scan.dwell_ms)
  }

  claim @loaders == old @loaders
  claim if succeeds and scan.purpose is :second_look {
    @looked_steps == scan.first_step + scan.counts.size
  } else {
    @looked_steps == old @looked_steps
  }

  claim if old @surveyed_at is not none { @surveyed_at == old @surveyed_at }

  at = @patterns.find_where(pattern => pattern.wavelength == scan.wavelength) else @patterns.size
  if at == @patterns.size { @patterns.push(Pattern.new(scan.wavelength, @steps)) }
  @patterns[at].add(scan)
  if scan.purpose is :second_look { @looked_steps = scan.first_step + scan.counts.size }
  if @surveyed_at is none and @patterns[at].bins.all(bin => bin.ms > 0) { @surveyed_at = at }
}

pub fn Progress.note_load(edit self, instrument: Int) { @jams_in_a_row[instrument] = 0 }

pub fn Progress.note_jam(edit self, instrument: Int) {
  jams = (@jams_in_a_row.get(instrument) else 0) + 1
  @jams_in_a_row[instrument] = jams
  if jams >= max_jams { @rule_out(instrument) }
}

pub fn Progress.rule_out(edit self, instrument: Int) {
  claim every other: Int {
    @loaders.has(other) == (other != instrument and (old @loaders).has(other))
  }

  @loaders.retain(loader => loader != instrument)
}
