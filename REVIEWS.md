# Reviews

## 2027-01-09, at 3a9e99f (urgent samples)
Two bugs, and six gaps for the owner to decide.

### What I tried
- 2,500 random trays with urgent samples, targets, jams, aborts and two wavelengths. None crashed, every pattern was the sum of its saved scans, and no peak was over 0.1° from a real line. One real line was called absent, beside two others within 0.3°.
- Lines as high as their limit: alone, 0.5° from tall or faint neighbors, and at the end of the range. None of 2,300 was called absent.
- Odd values of `urgent`, odd wavelengths, and trays that are empty, cut short, linked or piped in. Ctrl-C with urgent samples, `nohup`, and two runs into one folder. All were right.
- 300 samples on 100 instruments took 6 s. Two powders of 10,000 lines and 50 targets, over 1° to 179° for a week, took 75 s.

### Bug 1: an urgent sample on one instrument keeps another idle all night
Run this with `--seed 5`:

    {"night_minutes": 480, "angles": {"from": 20, "to": 40},
     "instruments": [{"name": "new", "wavelength": 1.5406, "brightness": 200},
                     {"name": "old", "wavelength": 1.5406}],
     "samples": [
      {"name": "rush", "urgent": true, "clarity": 1000,
       "powder": {"background": 150, "lines": [{"spacing": 3.343, "height": 200}]}},
      {"name": "talc", "clarity": 10,
       "targets": [{"name": "tremolite", "spacing": 2.705, "limit": 20}],
       "powder": {"background": 150}}]}

**Right answer:** `old` rescans talc's target, which takes minutes, and talc is met. The ticket says "An instrument that can do nothing for an urgent sample works on the others". README.md only warns that ordinary samples lose their time "on that instrument".

**What it did:** talc is "not met: out of time", with its target undecided. `old` stands idle from 0:07:22 to 7:59:39 with talc in it, and is busy for 0:07:42 in all. Talc is blank and owed a second look on `new`, which it never gets. NOTES.md holds its rescans while that look "could still finish by morning", but here the wait costs it both.

It happens on 7 of seeds 1 to 40, and on none without `urgent`. The urgent request needn't be hopeless: with a clarity of 625 and seed 5, rush is met and talc loses in the same way.

### Bug 2: a night overwrites another's results if its folder was replaced
    tmp/main examples/tray.json --out night --speed 6000 &
    sleep 1; mv night earlier
    tmp/main examples/targets.json --out night
    wait

**Right answer:** the second run's finished results are kept. The first saves in the folder that it began with, or exits with 3. README.md says that `--out` is a new or empty folder, and that one with a report is complete.

**What it did:** both exit with 0 and no warning, and `earlier` stays empty. The first run replaces the second's report.txt, peaks.csv and scans.csv, so those are lost. The second's targets.csv and patterns/talc-1.5406.csv stay among the first's files, though the report and scans.csv have no such sample.

### For the owner to decide
Unless it says otherwise, each has a standard instrument at 1.5406 Å, a background of 150, and a target at 30° with a limit of 20.

1. **A real line between two faint ones is nearly always called absent.** With three lines of height 20, at 29.75°, 30° and 30.25°, the target was absent in 190 of 200 samples, and their requests were met. At ±0.2° it was 185, and at ±0.3° it was 171. README.md named this gap, but only as "more likely" than 1 or 2 in 100.
2. **An urgent request can run out of time on a dim instrument, while an ordinary one has the bright one all night.** Take 8 hours, instruments of brightness 400 and 100, and three samples with rush's powder and no targets: a (urgent, clarity 100), b (urgent, 600) and c (ordinary, 900). When a is done, b is in a scan on the dim one, so c takes the bright one, and they never swap. b ends at 439 of 600, as it does if nobody is urgent. If only b is urgent, it's met. The ticket's wording allows this.
3. **One survey that doesn't fit costs everyone their extra time, even an urgent sample** (the open question in NOTES.md). In 8 hours with `survey_ms` 1000, nine of ten samples fitted on the one instrument that took their holder. An urgent sample had the other instrument to itself, which stood idle for 7 hours. None of the 11 requests was met.
4. **A target can be present with no line at its angle.** Between two lines of height 2000 at ±0.07°, it was present in 39 of 50 samples, and their requests were met. At ±0.08° it was always hidden.
5. **A spacing that's a little off can make a real line absent.** A line of height 20 was absent in 33 of 200 samples if it was 0.07° away, and in 88 if it was 0.1° away.
6. **A met request can lack even a tall line.** In 30 met samples of 100 lines each, 1 of the 1,176 lines over height 1000 had no peak within 0.25°.
