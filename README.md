# Count Until the Peaks Show

A university service identifies powders by counting the X-rays that they scatter at each angle, where a substance's lines show as peaks. This command shares one night on several simulated X-ray instruments among a tray of samples.

It first surveys every sample quickly. A sample that shows nothing gets a second look if a brighter instrument can give one. The rest of the night goes to narrow rescans, wherever the evidence is still too weak. By morning it has saved each sample's combined pattern, and says which requests were met.

## Running a night
Run these commands in the project's folder:

    stet build
    tmp/main examples/tray.json --out tmp/night

That takes a moment, and prints this report:

    sample               wavelength  peaks  hints  asked  weakest  scans  counting  request
    quartz               1.5406          6      0     20     21.0     12   0:07:22  met
    talc-with-tremolite  1.5406          5      0     50     51.3     15   0:22:18  met
    rust                 1.789           5      0     60     62.7     18   0:27:21  met
    kidney-stone         1.5406          4      0     40     42.5     16   0:12:11  met
    meteorite-dust       1.789           3      0    400    214.1     69   6:52:58  not met: out of time
    bottle-glass         1.5406          0      0     10        -     16   0:13:20  not met: no peaks found
    cracked-holder       -               0      0     10        -      0   0:00:00  not met: can't be loaded

    instrument  wavelength  scans  aborted  changes  jammed     busy  state
    cu-new      1.5406         34        0       10       5  0:51:24  in service
    cu-old      1.5406         25        0        7       3  0:56:43  in service
    cobalt      1.789          87        3        7       3  7:41:59  in service

    Requests met: 4 of 7. Night used: 7:59:59 of 8:00:00.

A peak's **clarity** is its height above the background, divided by its standard error. The customer `asked` for every peak to reach that clarity, and `weakest` is the least clear one's. A **hint** is a possible peak that was neither confirmed nor dismissed.

The command has three options.
- `--out` names a new or empty folder for the results.
- `--seed 2` gives a different night. The same tray and seed always give the same results.
- `--speed 3600` passes an hour each second, instead of the whole night at once.

Ctrl-C ends the night early and saves the scans that had ended, and a second Ctrl-C stops it without waiting for that. Nothing is saved before the night ends, so a kill, a crash or a power cut loses it.

The command exits with 0 if the night ran, whether or not the requests were met. It exits with 2 for a bad tray, option or folder, and with 3 if the results couldn't be written.

## The tray
A tray is a JSON file like [examples/tray.json](examples/tray.json). A field with no default is required.

| In | Field | Meaning | Default |
|-|-|-|-|
| the tray | `night_minutes` | the time until morning, up to a week | |
| | `angles` | the range of 2θ in whole degrees, scanned in steps of 0.02° | `{"from": 10, "to": 70}` |
| | `survey_ms` | how long a survey counts at each step | 100 |
| `instruments` | `name` | letters, digits, `-` and `_` | |
| | `wavelength` | in ångströms, to at most six places | |
| | `brightness` | as a percentage of a standard instrument's | 100 |
| | `holders` | the kinds of holder that it takes | `["flat"]` |
| | `change_seconds` | the time to change samples | 120 |
| | `setup_seconds` | the time to begin each scan | 5 |
| | `aborts_per_hour` | how often its scans are aborted, on average | 0 |
| `samples` | `name` | as for an instrument | |
| | `clarity` | a whole number that every peak should reach | |
| | `urgent` | `true` if it's to go ahead of ordinary samples | `false` |
| | `holder` | its kind of holder | `"flat"` |
| | `wavelength` | the only wavelength that it may be scanned at | any |
| | `jam_percent` | the chance that loading it jams | 0 |
| | `targets` | up to 50 lines to look for | none |
| | `powder` | what's really in it, which only the simulator sees | |
| `targets` | `name` | as for a sample, and distinct within it | |
| | `spacing` | in ångströms | |
| | `limit` | the least height that matters, a whole number from 1 to 1000000, in the units of a line's `height` | |
| `powder` | `background` | counts per second on a standard instrument | |
| | `lines` | each peak's `spacing` in ångströms, and `height` in counts per second | none |

An urgent sample has first pick of the free instruments, and adds a line to the report, such as "Urgent requests met: 1 of 2." One that's hopeless can keep an instrument until morning, so check its clarity and its targets' limits.

An instrument can only load a sample if its wavelength puts every target at least 0.4° inside `angles`. If that rules out every instrument that otherwise could, the tray is refused.

## Targets
To ask about a particular line, make it a target. For [examples/targets.json](examples/targets.json), the report has this table after the samples':

    sample  target     angle  limit  result
    talc    tremolite  33.09     20  present
    talc    quartz     26.64     20  absent
    talc    amphibole  28.49     20  hidden

A target's **ceiling** is the greatest height that the counts leave plausible for a line at its angle. A target gets the first of these results that applies.

| Result | What it means |
|-|-|
| present | A peak, and not just a hint, is centered within 0.06°. It may be lower than the limit. |
| hidden | A peak is centered within 0.3°, so there's no telling. |
| absent | The ceiling is below the limit. A fainter line may still be there. |
| undecided | None of those applies yet, or the survey wasn't finished. |

Half the limit takes four times as long to rule out. On a background of 150 and a standard instrument, a limit of 20 takes about 4 minutes.

## The verdicts
A request gets the first of these that applies. All but "met" begin with "not met:". The last four are for a sample that still has a weak peak, a hint or an undecided target.

| Verdict | What it means | What to do |
|-|-|-|
| can't be loaded | Its survey is unfinished, and no instrument suits it, or those that do have given up after jams or are out of service. | Check its `holder` and `wavelength`, remount it, or repair the instrument. |
| survey unfinished | It could be loaded, but its survey didn't fit before morning, or the night was stopped first. | Allow a longer night, or have fewer samples, fewer `angles` or a lower `survey_ms`. |
| no peaks found | It has no targets, and its pattern shows no peak and no hint. | Raise `survey_ms`, use a brighter instrument, or make time for a second look that it missed. |
| met | It has a peak or a target. Every peak and hint that was found has the clarity that was asked for, and at least 5. Every target is present or absent. | Read the warnings below. |
| target hidden | It would be met, but a peak hides one of its targets. | Choose another line of that substance, or a longer wavelength. |
| no instrument left | Every instrument that could load it at its wavelength has given up after jams or is out of service. | Remount it, or repair the instrument. |
| stopped early | Ctrl-C or another signal stopped the night. | Run it again, and let the night end. |
| held for other surveys | Another sample's survey didn't fit, so nobody got extra time, urgent or not. | Take the samples that say "survey unfinished" off the tray, or make room for them. |
| out of time | The surveys were over, and the night ran to its end. | Allow a longer night, have fewer samples, use a brighter instrument, ask for less, or mark it urgent. |

## The saved files
| File | Contents |
|-|-|
| patterns/SAMPLE-WAVELENGTH.csv | The total `counts`, `ms` and `exposure` (ms × brightness) at each angle. Plot counts ÷ exposure, since rescanned angles were counted for longer. |
| peaks.csv | Each peak and hint, with its angle, spacing and clarity. |
| targets.csv | Only if the tray has targets. Each one's `wavelength`, `angle`, `spacing`, `limit`, `height`, `ceiling` and `result`. `height` is the best estimate, in the limit's units, and never below 0. Without a finished survey, `wavelength`, `angle`, `height` and `ceiling` are empty. |
| scans.csv | Every scan and jam, with its times and its own counts. Its `purpose` is `survey`, `second-look` or `rescan`. |
| report.txt | The report. It's written last, so a folder that has it is complete. |

## Warnings
**A request that's met can still lack a line,** because "met" is only about the peaks that were found. A line can be too faint to leave a hint, or be lost in one of these places.
- **Close lines.** Tall lines that are 0.22° or more apart are each listed, and counted until they're clear. Closer ones may be taken for one. If one of them is twice as tall, that's the one listed, though an overlapping neighbor can pull its angle by up to 0.04°.
- **The ends.** A line under 0.15° from an end of the range gives no peak or hint, and one that's 0.25° or more inside is found like any other. In between it may be left out, but a tall one that's listed is within 0.02° of its real angle.

**A real line can be called absent.** If it's as high as the limit, and 0.5° or more from any other, that happens on under 1 night in 100, and in trials on about 1 in 1,000 or fewer. These cases are much less safe.
- A line within 0.5° that's too faint or too close to be found can pass for background. Beside one that was about as high as the limit, a real line was absent on 1 or 2 nights in 100. Between two, each 0.2° to 0.3° away, it was absent on about 9 nights in 10.
- If a crowd of tall lines leaves no clean background, their tails can pass for it too.
- If the spacing is a little off, a faint line 0.1° from the target's angle can be missed.
- Lines are taken to be 0.08° wide and the background to be smooth, as they are in the simulator. A broader line or a sharp hump would mislead it.

**A line that isn't there can be reported.**
- A target can be present with no line at its angle, if it's between two tall lines 0.07° to either side.
- Another substance's line at the same angle makes a target present, so one line isn't proof of a mineral.
- Noise can rarely meet a request for a clarity of 5, and a very tall line's tail can rarely be listed as a peak.

**A night may meet fewer requests than it could,** because each scan is chosen without looking ahead.
- Second looks go ahead of targets, so a brighter instrument can mean that fewer requests are met on a tray of blank samples.
- A demanding sample can be surveyed on a dim instrument of another wavelength, and run out of time while a bright one idles, as meteorite-dust does above. A tiny abort rate or a second urgent sample is enough to cause that. Setting the sample's `wavelength` avoids it.
- A target can stay undecided and take whatever time is left. That can happen if lines leave it no background at all, or if its own line is under about 1/5,000 of a background that curves.

## What's proved, and what's only tested
These are proved of the night in memory, for any tray and whatever the instruments report. [NOTES.md](NOTES.md) gives the rules in detail.
- **Sums.** A pattern's counts and counting times are the exact sums of the scans that were reported for its sample at one wavelength. No scan is left out or included twice.
- **Surveys first.** No second look or rescan starts until every sample has been surveyed or can't be loaded. An instrument that suits a sample is only ruled out after three jams in a row with that sample, or five scans in a row that counted nothing.
- **Bookings.** No instrument or sample is in two scans at once, and every scan ends by morning. Choosing and starting scans always ends, and never crashes.
- **No idle instrument.** Once scans have been given out, no idle instrument could start a scan that a waiting sample needs and that fits before morning, unless that sample is held for its second look, or for an urgent scan that's just ending.
- **Urgent samples.** No instrument starts on an ordinary sample while an idle one could start on an urgent sample.
- **Second looks.** One is only given to a sample that's owed it, on the brightest instrument that qualifies, and a sample gets one at most.
- **Narrow rescans.** A rescan is at most 0.9° wide. It only covers an undecided target, or a peak or hint that isn't clear yet, and the background beside it. A sample's undecided targets go before its peaks.
- **Verdicts.** "Met", "target hidden" and "can't be loaded" are given exactly when the table above says. A request is only "stopped early" if a scan was still under way. If none was, it's only "held for other surveys" if a loadable sample's survey was unfinished, and only "out of time" if none was unfinished.
- **Absent.** A target is only called absent if the ceiling that's worked out from its own pattern is below its limit.

These are only tested.
- **Finding peaks and measuring them and the targets** is taken as given by the proofs, so it isn't proved that a line is really present or absent. The tests compare the results with plain models, and with what's really in thousands of powders. They check the limits for close lines and the ends with lines 1000 to 1000000 high, on backgrounds of up to 100.
- **The rest of the planning** is checked by playing many nights and replaying their logs. That covers giving scans out again whenever one ends, when a sample change is needed, which survey or rescan goes next, how long a rescan counts, and which instrument is quickest.
- **The simulator's** counts, jams and aborts are tested, and so are the instruments' tasks, in many orders. The order of their reports is also checked as the program runs. A failure there, or a crash in simulating a scan or judging a pattern, would end the program without saving the night.
- **The report, the other three verdicts and the saved files** are tested, including under signals, crashes and disk faults, and when a folder is renamed or removed. Scripts work out the sums, peaks and verdicts again from the saved files.

## Working on it
`stet prove` checks the proofs, and `stet test --scripts` runs the tests in src/ and the scripts in test/.

Each module in src/ begins by saying what it's for. Start with lab.stet, which runs the night. There planner.stet proposes each scan, night.stet checks and records it, and simulator.stet carries it out. A pattern is read by peaks.stet and targets.stet, and needs.stet works out what more it needs. In the morning, verdicts.stet, results.stet and out_folder.stet judge the requests and save the results.
