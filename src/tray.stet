// The night's input: the instruments, the samples and what each customer needs.
import json { Json }
import ./bragg
import ./loading
import ./powder { Powder, Spacing }

pub const steps_per_degree = 50
const target_inset_degrees = 0.4  // This leaves room for the background on both sides of a target.
const name_characters = ascii_set_where(c => c is 'a'..='z' | 'A'..='Z' | '0'..='9' | '-' | '_')

// A sample's name becomes part of a file's name.
pub type Name = Text
  where 1 <= it.size <= 100 and it.bytes.all(c => name_characters.has(c)),
    "must be 1 to 100 letters, digits, - or _"

pub type Angstroms = Decimal(6)
pub type Wavelength = Angstroms where 0.01 <= it <= 100

// The upper bounds are far beyond any real laboratory's. They keep the sums within 64 bits.
pub type Brightness = Int where 1 <= it <= 10_000
pub type Dwell = Int where 1 <= it <= 3_600_000  // milliseconds spent counting at each step
type Minutes = Int where 1 <= it <= 10_080
type Seconds = Int where 1 <= it <= 86_400
type Degrees = Int where 1 <= it <= 179
type Percent = Int where 0 <= it <= 100
type Clarity = Int where 1 <= it
type Limit = Int where 1 <= it <= 1_000_000
type AbortRate = F64 where 0.0 <= it <= 1_000_000.0, "must be 0 to 1000000"

// The scattering angles (2θ) that a survey covers, including both ends.
pub data Angles { from: Degrees = 10, to: Degrees = 70 } where from < to, "from must be below to"

pub data Instrument {
  name: Name,
  wavelength: Wavelength,
  brightness: Brightness = 100,
  holders: List<Text> = ["flat"],
  change_seconds: Seconds = 120,  // to swap one sample for another
  setup_seconds: Seconds = 5,     // to move to the first angle of a scan
  aborts_per_hour: AbortRate = 0.0,
}

// A line to look for. `limit` is the least height that matters, in the units of a line's height.
pub data Target { name: Name, spacing: Spacing, limit: Limit }

type Targets = List<Target> where it.size <= 50, "must be at most 50"

pub data Sample {
  name: Name,
  clarity: Clarity,
  urgent: Bool = false,
  holder: Text = "flat",
  wavelength: Wavelength? = none,  // Any will do if this is none.
  jam_percent: Percent = 0,
  targets: Targets = [],
  powder: Powder,
}

pub data Tray {
  night_minutes: Minutes,
  angles: Angles = Angles {},
  survey_ms: Dwell = 100,
  instruments: List<Instrument>,
  samples: List<Sample>,
}

Tray is Json

pub data RepeatedName { name: Text }

RepeatedName is Shown {
  fn text(self) -> LogLine { "the name {@name} is used twice" }
}

pub data TargetsOutOfRange { sample: Text }

TargetsOutOfRange is Shown {
  fn text(self) -> LogLine {
    "no instrument that takes {@sample} puts all of its targets at least 0.4° inside the angles"
  }
}

pub fn parse(source: [u8]) -> Tray {
  tray = json.decode_strict<Tray>(source)
  check_distinct(tray.instruments.map(machine => machine.name.lower_ascii()))
  check_distinct(tray.samples.map(sample => sample.name.lower_ascii()))
  for sample in tray.samples {
    check_distinct(sample.targets.map(target => target.name.lower_ascii()))
    if tray.instruments.any(machine => machine.takes(sample))
        and not tray.instruments.any(machine => machine.suits(sample, tray.angles)) {
      fail TargetsOutOfRange { sample: sample.name }
    }
  }

  tray
}

// Callers pass names in lower case, because some disks take A.csv and a.csv for the same file.
fn check_distinct(names: [Text]) {
  var seen = Set<Text>()
  for name in names {
    if seen.has(name) { fail RepeatedName { name } }
    seen.add(name)
  }
}

// Times are in milliseconds since the night began.
pub fn Tray.morning(self) -> Int { @night_minutes * 60_000 }

pub fn Angles.steps(self) -> Size {
  // A survey counts at each 0.02° of the range, and at both ends.
  claim 2 * (result - 1) == 100 * (@to - @from)

  (@to - @from) * steps_per_degree + 1
}

pub fn Angles.degrees_at(self, step: F64) -> F64 { F64(@from) + step / F64(steps_per_degree) }

pub fn Angles.step_at(self, degrees: F64) -> F64 { (degrees - F64(@from)) * F64(steps_per_degree) }

// It's none if this wavelength gives the target's spacing no peak.
pub fn Target.angle(self, wavelength: Wavelength) -> F64? {
  bragg.angle_of(F64(wavelength), @spacing)
}

fn Angles.has_room_for(self, target: Target, wavelength: Wavelength) -> Bool {
  angle = target.angle(wavelength) else return false
  F64(@from) + target_inset_degrees <= angle <= F64(@to) - target_inset_degrees
}

pub fn Instrument.suits(self, sample: Sample, angles: Angles) -> Bool {
  claim result == (@takes(sample) and loading.sees_targets(@wavelength, sample, angles))

  @takes(sample) and sample.targets.all(target => angles.has_room_for(target, @wavelength))
}

fn Instrument.takes(self, sample: Sample) -> Bool {
  @holders.has(sample.holder) and (sample.wavelength else @wavelength) == @wavelength
}
