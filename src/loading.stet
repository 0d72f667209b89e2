// Specifies which instruments can load a sample, from its holder, wavelength and targets, and from
// the log's jams and breakdowns. Only claims use this module. Its numbers come from NOTES.md and
// README.md, so they don't follow a change to the code's own limits.
import ./orders { Report }
import ./tray { Angles, Sample, Tray, Wavelength }

// The instrument takes the sample's holder, has its wavelength and can see its targets, and has
// neither given up on the sample nor broken down.
pub spec fn can_load(tray: Tray, log: [Report], instrument: Int, sample: Int) -> Bool {
  machine = tray.instruments.get(instrument) else return false
  wanted = tray.samples.get(sample) else return false
  machine.holders.has(wanted.holder)
    and (wanted.wavelength is none or wanted.wavelength == machine.wavelength)
    and sees_targets(machine.wavelength, wanted, tray.angles)
    and jams_in_a_row(log, instrument, sample) < 3
    and empty_scans_in_a_row(log, instrument) < 5
}

pub spec fn sees_targets(wavelength: Wavelength, sample: Sample, angles: Angles) -> Bool {
  every target in sample.targets {
    target.angle(wavelength) is some(angle)
      and F64(angles.from) + 0.4 <= angle <= F64(angles.to) - 0.4
  }
}

// How many of this instrument's latest tries at this sample have jammed.
pub spec fn jams_in_a_row(log: [Report], instrument: Int, sample: Int) -> Int {
  last = log.last() else return 0
  before = jams_in_a_row(log[..log.size - 1], instrument, sample)
  if last.order.job.instrument != instrument or last.order.job.sample != sample { return before }
  if last.outcome is :jammed { before + 1 } else { 0 }
}

// How many of this instrument's latest scans have counted nothing. A jam isn't a scan.
pub spec fn empty_scans_in_a_row(log: [Report], instrument: Int) -> Int {
  last = log.last() else return 0
  before = empty_scans_in_a_row(log[..log.size - 1], instrument)
  if last.order.job.instrument != instrument { return before }
  match last.outcome {
    :jammed => before
    :complete(counts) | :aborted(counts) => if counts.size == 0 { before + 1 } else { 0 }
  }
}
