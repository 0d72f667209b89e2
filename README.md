# Count Until the Peaks Show

Shares a night on several simulated X-ray instruments among a tray of powder samples. It surveys every sample, looks again at blank ones if a brighter instrument can, and rescans only the angles around the peaks that are too weak, or the lines that a customer asked about. Then it saves the combined patterns, and says which requests were met.

    stet build
    tmp/main examples/tray.json --out tmp/night

That takes a moment, and prints this report:

    sample               wavelength  peaks  hints  asked  weakest  scans  counting  request
    quartz               1.5406          6      0     20     21.0     12   0:07:22  met
    talc-with-tremolite  1.5406          5      0     50     51.3     15   0:22:18  met
    rust                 1.789           5      0     60     62.7     18   0:27:21  met
    kidney-stone         1.5406          4      0     40     42.5     16   0:12:11  met
    meteorite-dust       1.789           3      0    400    214.1     69   6:52:58  not met: out of time
    bottle-glass         1.5406          0      0     10        -     16   0:13:20  not met: no peaks found
    cracked-holder       -               0      0     10        -      0   0:00:00  not met: can't be loaded

    instrument  wavelength  scans  aborted  changes  jammed     busy  state
    cu-new      1.5406         34        0       10       5  0:51:24  in service
    cu-old      1.5406         25        0        7       3  0:56:43  in service
    cobalt      1.789          87        3        7       3  7:41:59  in service

    Requests met: 4 of 7. Night used: 7:59:59 of 8:00:00.

`weakest` is the clarity of the least clear peak, which is its height above the background divided by its standard error. `hints` are possible peaks that were neither confirmed nor dismissed.

**A request that's met can still lack a line.** "Met" is about the peaks that were found. A line can be missed if it's too faint to leave a hint, if it's crowded by others, or if it's near an end of the range. To ask about a particular line, make it a target.
- **Close lines.** Tall lines that are 0.22° or more apart are each listed, and counted until they're clear. Closer ones may be taken for one. If one of them is twice as tall, that's the one listed, though an overlapping neighbor can pull its angle by up to 0.04°.
- **The ends.** A line under 0.15° from an end of the range gives no peak or hint, and one that's 0.25° or more inside is found like any other. In between it may be left out, but a tall one that's listed is within 0.02° of its real angle.

The options are:
- `--out` names a new or empty folder.
- `--seed 2` gives a different night. The same tray and seed always give the same results.
- `--speed 3600` passes an hour each second, with the instruments working side by side. Ctrl-C ends the night early, and saves the scans that had ended. A second Ctrl-C stops it without waiting for that.

Nothing is saved until the night ends or is stopped, so a kill, a crash or a power cut loses it.

A night saves in the folder that it began with, even if that has been moved or renamed. If it has been removed, the night makes it again. But if another night is using the name by then, or has results in the folder, it saves nothing and exits with 3.

It exits with 0 if the night ran, whether or not the requests were met, with 2 for a bad tray, option or folder, and with 3 if results couldn't be written.

## Urgent samples
A sample with `"urgent": true` goes first. Urgent samples have first pick of the free instruments, even if that costs a sample change, or other requests could be finished sooner. Ordinary samples share the instruments that are left, and a scan that's under way is never cut short. An urgent sample gets no more counting than it needs, and is judged as any other.

If the tray has one, the report ends with one more line, which counts even those that can't be loaded:

    Urgent requests met: 1 of 2.

**An urgent request that's hopeless can keep an instrument until morning.** The ordinary samples then get no second look or rescan on that instrument. So check an urgent sample's `clarity`, and its targets' limits.

**Surveys still come first.** An urgent sample is surveyed ahead of the others, but gets no second look or rescan until every loadable sample is surveyed. If one survey never fits, even an urgent request can be "held for other surveys".

## Targets
A sample's `targets` are lines to rule in or out, each with the least height that matters as its `limit`. For [examples/targets.json](examples/targets.json), the report has this table after the samples':

    sample  target     angle  limit  result
    talc    tremolite  33.09     20  present
    talc    quartz     26.64     20  absent
    talc    amphibole  28.49     20  hidden

A target is judged from the surveyed pattern, at its spacing's angle. Its **ceiling** is the greatest height that the counts leave plausible for a line there. It gets the first result that applies.

| Result | What it means |
|-|-|
| present | A peak, and not just a hint, is centered within 0.06°. It may be lower than the limit. It has to reach the clarity asked, like any other. |
| hidden | A peak is centered within 0.3°, so there's no telling. |
| absent | The ceiling is below the limit. A fainter line may still be there. |
| undecided | None of those yet, or the survey wasn't finished. |

An undecided target is rescanned until it's decided, even in a blank sample. That waits for the surveys and any second look, and comes before the sample's weak peaks. Half the limit takes four times as long to rule out. On a background of 150 and a standard instrument, a limit of 20 takes about 4 minutes.

A real line as high as the limit, 0.5° or more from any other, is called absent on under 1 night in 100. In trials it was about 1 in 1,000 or fewer.

**What can still fool it:**
- **Faint neighbors.** Peaks and hints are kept out of a target's background. But a line within 0.5° that's too faint or too close to be found can pass for background, and make a real line absent. Beside one that was about as high as the limit, that happened on 1 or 2 nights in 100, but between two such lines, each 0.2° to 0.3° away, it happened on about 9 nights in 10.
- **A crowd.** If tall lines leave no clean background, their tails can pass for it too. If they leave no background at all, the target may stay undecided all night.
- **A spacing that's a little off.** The ceiling is for a line exactly at that angle. A faint one 0.1° away can be missed, and the target called absent.
- **Another substance's line** at the same angle makes a target present, and one line isn't proof of a mineral.
- **Other shapes.** It takes lines to be 0.08° wide, and the background to be smooth, as they are in the simulator. A broader line or a sharp hump would mislead it.
- **A line that the peak finder can't see,** because it's under about 1/5,000 of a background that curves, isn't called absent. It stays undecided, and takes whatever time is left.

## Faulty instruments
In choosing the quickest free instrument, the time that its `aborts_per_hour` can be expected to cost is counted, as a sample change is. A sample moves if that's quicker, even partway through an aborted survey. A survey doesn't look ahead to the rescans, so of two instruments that are otherwise as quick, it takes the one that aborts less, even if that's dimmer. A faulty instrument still works when nothing better is free, and a second look still goes to the brightest.

## Second looks
A survey goes to whichever instrument is quickest, however dim. So a sample whose pattern shows no peak and no hint is owed a second look, if an instrument that can load it at that wavelength is brighter than one that counted any of its survey.
- It covers the whole range at `survey_ms` a step, on the brightest such instrument. That instrument does it before any rescan, taking samples in the tray's order, except that an urgent sample's second look or rescan goes ahead of an ordinary sample's.
- It waits until every loadable sample is surveyed, and isn't begun unless it can finish by morning.
- The sample gets no rescan while it waits. But while every instrument that could give an ordinary sample its look is scanning an urgent one, other instruments rescan it as usual, and it's still owed the look.
- A sample gets one at most. An aborted one carries on where it stopped, whatever it has shown, while there's time and such an instrument.
- It's added to the same pattern, and counts in the report's `scans` and `counting`. What it shows is rescanned and judged as usual.

## The verdicts
A request gets the first of these that applies. All but "met" begin with "not met:".

| Verdict | What it means | What an operator can do |
|-|-|-|
| can't be loaded | The survey wasn't finished, and no instrument can load the sample. None takes its holder, has its wavelength and has its targets in range, or those that do have given up after jams or are out of service. | Check its `holder` and `wavelength`. Look for jams in scans.csv and remount it, or repair the instrument. |
| survey unfinished | It could be loaded, but its survey didn't fit before morning, or the night was stopped first. | Allow a longer night, or have fewer samples, fewer `angles` or a lower `survey_ms`. |
| no peaks found | It has no targets, and its pattern shows no peak and no hint, whether or not it had a second look. | If scans.csv lacks a second look that it was owed, make time for one, as for the last three verdicts. Otherwise raise `survey_ms`, or use a brighter instrument. The powder may have no lines within `angles`. |
| met | It has a peak or a target. Every peak and hint that was found is as clear as was asked, and every target is present or absent. | Nothing, but remember that a line can be missing unless it's a target. |
| target hidden | It would be met, but a peak hides one of its targets. | Choose another line of that substance. A longer wavelength also spreads lines further apart. |
| no instrument left | A peak or hint is still too weak, or a target undecided, and every instrument at its wavelength that could load it has given up after jams or is out of service. | Remount it or repair the instrument, and run it again. |
| stopped early | A peak or hint is still too weak, or a target undecided, and the night was stopped by Ctrl-C or another signal. | Run it again, and let the night end. |
| held for other surveys | A peak or hint is still too weak, or a target undecided, and nobody got extra time, because another sample's survey didn't fit. Instruments may have stood idle. | Take the samples that say "survey unfinished" off the tray, or make room for their surveys. |
| out of time | A peak or hint is still too weak, or a target undecided, though the surveys were over and the night ran to its end. | Allow a longer night, have fewer samples, use a brighter instrument, ask for less clarity or a higher limit, or mark it urgent. |

## The tray
A tray is a JSON file like [examples/tray.json](examples/tray.json). A field with no default is required.

| In | Field | Meaning | Default |
|-|-|-|-|
| the tray | `night_minutes` | the time until morning, up to a week | |
| | `angles` | the range of 2θ in whole degrees, scanned in steps of 0.02° | `{"from": 10, "to": 70}` |
| | `survey_ms` | how long a survey counts at each step | 100 |
| `instruments` | `name` | letters, digits, `-` and `_` | |
| | `wavelength` | in ångströms, to at most six places | |
| | `brightness` | as a percentage of a standard instrument's | 100 |
| | `holders` | the kinds of holder that it takes | `["flat"]` |
| | `change_seconds` | the time to change samples | 120 |
| | `setup_seconds` | the time to begin each scan | 5 |
| | `aborts_per_hour` | how often its scans are aborted, on average | 0 |
| `samples` | `name` | as for an instrument | |
| | `clarity` | a whole number that every peak should reach | |
| | `urgent` | `true` if it's to go ahead of ordinary samples | `false` |
| | `holder` | its kind of holder | `"flat"` |
| | `wavelength` | the only wavelength that it may be scanned at | any |
| | `jam_percent` | the chance that loading it jams | 0 |
| | `targets` | up to 50 lines to look for | none |
| | `powder` | what's really in it, which only the simulator sees | |
| `targets` | `name` | as for a sample, and distinct within it | |
| | `spacing` | in ångströms | |
| | `limit` | the least height that matters, a whole number from 1 to 1000000, in the units of a line's `height` | |
| `powder` | `background` | counts per second on a standard instrument | |
| | `lines` | each peak's `spacing` in ångströms, and `height` in counts per second | none |

An instrument can only load a sample if its wavelength puts every target at least 0.4° inside `angles`. If that rules out every instrument that otherwise could, the tray is refused.

## The results
| File | Contents |
|-|-|
| patterns/SAMPLE-WAVELENGTH.csv | The total `counts`, `ms` and `exposure` (ms × brightness) at each angle. Plot counts ÷ exposure, since rescanned angles were counted for longer. |
| peaks.csv | Each peak and hint, with its angle, spacing and clarity. |
| targets.csv | Only if the tray has targets. Each one's `wavelength`, `angle`, `spacing`, `limit`, `height`, `ceiling` and `result`. `height` is the best estimate, in the limit's units, and never below 0. Without a finished survey, `wavelength`, `angle`, `height` and `ceiling` are empty. |
| scans.csv | Every scan and jam, with its times and its own counts. Its `purpose` is `survey`, `second-look` or `rescan`. |
| report.txt | The report. It's written last, so a folder that has it is complete. |

## What's proved, and what's tested
Proved of the night in memory, for any tray and whatever the instruments report:
- **Sums.** At every angle, the combined counts and counting times are the exact sums of the pattern's scans. Those are the scans that instruments reported for that sample, with none left out and none included twice.
- **Wavelengths.** A pattern only has scans from instruments of one wavelength.
- **Surveys first.** No second look or rescan, of a peak or a target, urgent or not, starts until each sample has been counted at every angle, or no instrument can load it. Until then, no angle of any pattern is counted for longer than `survey_ms`.
- **Nobody is written off.** An instrument that suits a sample's holder, wavelength and targets is only ruled out after three jams in a row with that sample, or five scans in a row that finished no step. The last four of those five had steps no longer than a survey's.
- **No double booking.** In the whole log, a scan had ended before the next one that needed its instrument or its sample began. Each is reported at most once, and ends by morning.
- **No refused job.** Choosing and starting scans always ends and never crashes, and no scan that's chosen breaks these rules.
- **No idle instrument.** Once scans have been given out, no idle instrument could start on a waiting sample. It could start if it has time before morning for that sample's survey or, once the surveys are over, for its second look or next rescan. There are two exceptions:
  - A sample that's owed a second look gets no rescan while the night has room for that look, unless it's ordinary and every instrument that could give the look is scanning an urgent sample. So other instruments can stand idle while the brightest works through second looks, or through urgent samples if this one is urgent too.
  - Ordinary samples can be held back for an urgent scan that ends in the same millisecond.
- **Urgent samples first.** No instrument starts on an ordinary sample while it, or another idle one, could start on an urgent sample, as above. That doesn't put an urgent sample's extra time ahead of anyone's survey. Nor does it keep the brightest instrument for an urgent sample that's being scanned on a dimmer one.
- **Second looks.** One is only given to a sample that's owed it, and whose pattern has been blank, on the brightest instrument that qualifies. It counts each step for `survey_ms`, and carries on from where it was aborted, so a sample gets one at most. Second looks that could start go before rescans, in the tray's order, but an urgent sample's scan doesn't wait for an ordinary sample's.
- **Narrow rescans.** A rescan is at most 45 steps (0.9°) wide. It only covers an undecided target, or a peak or hint that isn't clear yet, and the background beside it. A sample's undecided targets go before its peaks.
- **Met.** A request is called met exactly when it's surveyed and has a peak or a target, every peak or hint found there has the clarity that was asked for, and at least 5, and every target is present or absent. It's "target hidden" exactly when only hidden targets prevent that. One with targets is never "no peaks found".
- **Absent.** A target is only judged absent if the ceiling that's worked out from the surveyed pattern's counts, at that target's angle, is below its limit.
- **Why not.** A request is only called "out of time" if every loadable sample was surveyed and every scan that was ordered had ended. That doesn't mean that the instruments were kept busy. It's only "stopped early" if a scan was still under way, and only "held for other surveys" if none was, and a loadable sample's survey was unfinished. It's "can't be loaded" exactly when its survey is unfinished and no instrument can load it.

Where the proofs stop, these are only tested:
- **Finding peaks and measuring their clarity,** which the proofs about blank samples and weak or clear peaks take as given. That includes choosing the steps that belong to a peak or a target and its background, and counting a second look's exposure as part of the survey's. src/clarity.tests compares them with a plain model on drawn patterns with uneven exposures, and with the scatter of repeated measurements. test/saved_clarity.py works out the peaks and verdicts again from the saved files. src/peaks.tests checks that a clear line which stands apart is found, and src/audit.tests that no rescan covers a clear peak. src/real_lines.tests checks the limits for close lines and for the ends against what's really in the powder, after every scan of a night. Its tall lines are 1000 to 1000000 high, on backgrounds of up to 100.
- **Working out a target's angle, height and ceiling, and whether a peak makes it present or hidden,** which the proofs about targets and met requests take as given. So it isn't proved that a line called absent is really absent, or that one called present is really there. src/target_odds.tests and test/many_targets.py compare thousands of results with what's really in the powders, on backgrounds from 0 to the highest and beside other lines. test/saved_clarity.py works out each height, ceiling and result again from the saved files.
- **That scans are given out again whenever one ends,** and whether a scan needs a sample change. That includes holding ordinary samples back when an urgent scan ends in the same millisecond, and only then. src/whole_nights.tests plays nights with many ranges of angles and survey times, and src/audit.tests replays each log to check that no instrument was idle, with the exceptions above, that no urgent sample was passed over, and that no blank sample went without a second look that it was owed.
- **Which survey or rescan goes first** among the urgent samples, or among the ordinary ones, which undecided target or weak peak is next, and how long its rescan should be. Each scan is chosen without looking ahead, so a night may not meet as many requests as it could. A tray whose samples are all urgent is checked to have the same night as if none were, and test/urgent_night.py marks some that ran out of time on a tray of 100.
- **Which instrument is quickest.** src/aborts.tests compares the expected cost of aborts with simulated nights, and src/planner.tests checks that two instruments take little longer than the better one alone.
- **The simulator's** counts, jams and aborts. That a report is never late, or longer than its order, is proved.
- **The instruments' tasks:** that they hand in each report once and in order of time, whichever task runs first. That's also checked on every report. A failure of that check, or a crash in simulating a scan or in judging a pattern, would end the program without saving the night.
- **The report and the saved files,** including the verdicts "survey unfinished", "no instrument left" and, for a sample without targets, "no peaks found". That also covers the count of urgent requests, that each sample is judged by its own request and its own pattern, that a printed ceiling is below the limit of an absent target, that a sample's row doesn't add wavelengths together, the writing under signals, crashes and disk faults, and that two nights' results stay apart when a folder is renamed or removed. test/large_night.py adds up the saved scans of 220 samples on 10 instruments again, checks them for overlaps and for the second looks that were owed, and compares the peaks with what's really in the powders.
