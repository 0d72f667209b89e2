# Reviews

## 2027-01-09, at 3a9e99f (urgent samples)
Two bugs, and six gaps for the owner to decide.

### What I tried
- 2,500 random trays with urgent samples, targets, jams, aborts and two wavelengths. None crashed, every pattern was the sum of its saved scans, and no peak was over 0.1° from a real line. One real line was called absent, beside two others within 0.3°.
- Lines as high as their limit: alone, 0.5° from tall or faint neighbors, and at the end of the range. None of 2,300 was called absent.
- Odd values of `urgent`, odd wavelengths, and trays that are empty, cut short, linked or piped in. Ctrl-C with urgent samples, `nohup`, and two runs into one folder. All were right.
- 300 samples on 100 instruments took 6 s. Two powders of 10,000 lines and 50 targets, over 1° to 179° for a week, took 75 s.

### Bug 1: an urgent sample on one instrument keeps another idle all night
Run this with `--seed 5`:

    {"night_minutes": 480, "angles": {"from": 20, "to": 40},
     "instruments": [{"name": "new", "wavelength": 1.5406, "brightness": 200},
                     {"name": "old", "wavelength": 1.5406}],
     "samples": [
      {"name": "rush", "urgent": true, "clarity": 1000,
       "powder": {"background": 150, "lines": [{"spacing": 3.343, "height": 200}]}},
      {"name": "talc", "clarity": 10,
       "targets": [{"name": "tremolite", "spacing": 2.705, "limit": 20}],
       "powder": {"background": 150}}]}

**Right answer:** `old` rescans talc's target, which takes minutes, and talc is met. The ticket says "An instrument that can do nothing for an urgent sample works on the others". README.md only warns that ordinary samples lose their time "on that instrument".

**What it did:** talc is "not met: out of time", with its target undecided. `old` stands idle from 0:07:22 to 7:59:39 with talc in it, and is busy for 0:07:42 in all. Talc is blank and owed a second look on `new`, which it never gets. NOTES.md holds its rescans while that look "could still finish by morning", but here the wait costs it both.

It happens on 7 of seeds 1 to 40, and on none without `urgent`. The urgent request needn't be hopeless: with a clarity of 625 and seed 5, rush is met and talc loses in the same way.

### Bug 2: a night overwrites another's results if its folder was replaced
    tmp/main examples/tray.json --out night --speed 6000 &
    sleep 1; mv night earlier
    tmp/main examples/targets.json --out night
    wait

**Right answer:** the second run's finished results are kept. The first saves in the folder that it began with, or exits with 3. README.md says that `--out` is a new or empty folder, and that one with a report is complete.

**What it did:** both exit with 0 and no warning, and `earlier` stays empty. The first run replaces the second's report.txt, peaks.csv and scans.csv, so those are lost. The second's targets.csv and patterns/talc-1.5406.csv stay among the first's files, though the report and scans.csv have no such sample.

### For the owner to decide
Unless it says otherwise, each has a standard instrument at 1.5406 Å, a background of 150, and a target at 30° with a limit of 20.

1. **A real line between two faint ones is nearly always called absent.** With three lines of height 20, at 29.75°, 30° and 30.25°, the target was absent in 190 of 200 samples, and their requests were met. At ±0.2° it was 185, and at ±0.3° it was 171. README.md named this gap, but only as "more likely" than 1 or 2 in 100.
2. **An urgent request can run out of time on a dim instrument, while an ordinary one has the bright one all night.** Take 8 hours, instruments of brightness 400 and 100, and three samples with rush's powder and no targets: a (urgent, clarity 100), b (urgent, 600) and c (ordinary, 900). When a is done, b is in a scan on the dim one, so c takes the bright one, and they never swap. b ends at 439 of 600, as it does if nobody is urgent. If only b is urgent, it's met. The ticket's wording allows this.
3. **One survey that doesn't fit costs everyone their extra time, even an urgent sample** (the open question in NOTES.md). In 8 hours with `survey_ms` 1000, nine of ten samples fitted on the one instrument that took their holder. An urgent sample had the other instrument to itself, which stood idle for 7 hours. None of the 11 requests was met.
4. **A target can be present with no line at its angle.** Between two lines of height 2000 at ±0.07°, it was present in 39 of 50 samples, and their requests were met. At ±0.08° it was always hidden.
5. **A spacing that's a little off can make a real line absent.** A line of height 20 was absent in 33 of 200 samples if it was 0.07° away, and in 88 if it was 0.1° away.
6. **A met request can lack even a tall line.** In 30 met samples of 100 lines each, 1 of the 1,176 lines over height 1000 had no peak within 0.25°.

## 2027-01-09, at 6e8cbb1 (a second review of the same code)
Three more bugs, and two more gaps for the owner to decide. The two bugs above are still open.

### What I tried
- 18,000 samples with known lines, on instruments that abort, with backgrounds from 0 to 50,000 and angles from 1° to 170°. None of 23,085 lines at or over their limit, and 0.5° from any other, was called absent or hidden. Three were called absent within 0.3° of a line that wasn't found, as README.md warns.
- Pairs of lines 0.15° to 0.3° apart, at clarities from 20 to 200 (bug 3), and a faulty instrument beside a sound one (bug 4).
- 2,000 trays with extreme values and no urgent sample. None crashed, and each gave the same files, byte for byte, as the program from before samples could be urgent (e1946b0).
- SIGTERM at 40 moments of a night without `--speed`. The saved scans were always the start of the full night's, and the report said rightly whether it was stopped.
- Repeated and misspelled fields, a byte order mark, extreme seeds and speeds, a full or closed output, and an `--out` that's a link, a file, `.` or empty. All were run or refused sensibly.
- 1,000 samples on 10 instruments for a week took 27 s. The slowest tray took 93 s, for 124,536 scans on an instrument that kept aborting.

### Bug 3: rescans lose a tall peak that the survey found, and the request is met
Run this with `--seed 2`. The lines are at 30.00° and 30.23°, nearly three widths apart.

    {"night_minutes": 480, "instruments": [{"name": "cu", "wavelength": 1.5406}],
     "samples": [{"name": "pair", "clarity": 100, "powder": {"background": 80, "lines": [
       {"spacing": 2.976, "height": 3000}, {"spacing": 2.954, "height": 1500}]}}]}

**Right answer:** two peaks, each with a clarity of 100. There's time, since the night ends within a quarter of an hour. NOTES.md only takes peaks for one within 0.2°. With a `clarity` of 5, all of seeds 1 to 100 list both, and seed 2 gives them clarities of 33.0 and 22.8. README.md warns that a crowded line can be missed, but this one was found, and more counting took it away.

**What it did:** the report says 1 peak, no hints and "met". peaks.csv has only the smaller line, at 30.23°, so the powder's strongest line is gone without warning.

Of seeds 1 to 100, 58 lose the taller line and 3 the smaller, and all are met. With a `clarity` of 50, 21 lose one. If the sample also has a target at 2.976 with a limit of 20, 58 call it hidden and aren't met, though at a `clarity` of 5 it's always present. Other pairs lost the taller line at 0.21° to 0.25° apart, at worst in 99 of 100 samples, and none did at 0.26° to 0.3°.

### Bug 4: a faulty instrument keeps a sample all night, while a sound one is never used
    {"night_minutes": 480,
     "instruments": [{"name": "faulty", "wavelength": 1.5406, "aborts_per_hour": 600},
                     {"name": "sound", "wavelength": 1.5406}],
     "samples": [{"name": "rush", "urgent": true, "clarity": 200,
       "powder": {"background": 150, "lines": [{"spacing": 3.343, "height": 200}]}}]}

**Right answer:** the sample moves to `sound`, which costs 2 minutes, and is met. With the two instruments listed the other way round, it's met at 1:51:24. SPEC.md says that rescans are ordered "allowing for sample changes and aborted scans".

**What it did:** "not met: out of time", at 176.7 of 200. `faulty` runs 3,233 scans, of which 2,110 are aborted, and counts for 1:24:49 in 8 hours. It's still "in service". `sound` runs none. README.md's advice for that verdict doesn't mention the faulty instrument.

It takes a badly faulty one. Of seeds 1 to 20, all fail at 600 aborts an hour, 2 at 400 and none at 300.

### Bug 5 (small): a rescan can count for over 16 s at a step
    {"night_minutes": 480, "angles": {"from": 29, "to": 31}, "survey_ms": 30000,
     "instruments": [{"name": "cu", "wavelength": 1.5406, "aborts_per_hour": 30}],
     "samples": [{"name": "a", "clarity": 400, "powder": {"background": 150, "lines": [
       {"spacing": 2.976, "height": 200}, {"spacing": 2.947, "height": 200}]}}]}

**Right answer:** NOTES.md says that a rescan counts for at most "16 s at each step".

**What it did:** with `--seed 2`, rescan 33 in scans.csv has a `dwell_ms` of 30000. I only saw it with aborts and a `survey_ms` over 16000, and saw no wrong result come of it.

### For the owner to decide
7. **Making one instrument brighter can meet fewer requests.** Take 8 hours, four standard instruments at 1.5406 Å, and 100 blank samples with a background of 150, a clarity of 10 and a target at 2.705 Å with a limit of 20. All 100 are met, with over an hour to spare. If one instrument's brightness is 200, only 72 to 74 are met on seeds 1 to 3, and about 20 targets stay undecided. If it's 101, 84 are met on seed 1. Second looks take about 5 hours of the brighter instrument, and go ahead of the targets, as README.md says. Should a sample with targets be owed one, and should 1% brighter be enough?
8. **Noise can meet a request for a clarity of 5.** Of 3,200 powders with no lines, on backgrounds from 2 to 5,000, one was met, on a peak that isn't there. README.md warns of missing lines, but not of false ones.
