# Notes

## Rules that must always hold
1. My combined counts and counting times are the exact sums of my scans.
2. No scan is included twice.
3. Scans at different wavelengths are never added together.
4. If my sample can be loaded, it gets its survey before anyone gets extra time, whether a second look or a rescan of a peak or a target, and even if they're urgent.
5. I'm only told that my request was met if every peak found in my pattern is as clear as I asked, and every target is present or absent.
6. An instrument runs one scan at a time, a sample is in one scan at a time, and everything ends by morning.
7. I'm only told "out of time" if the surveys were over and the night ran to its end.
8. If my sample stays blank, it had the second look that it was owed, unless surveys held it up, the night was stopped, or there wasn't time.
9. I'm only told "absent" if my own pattern's counts put the ceiling below my limit.
10. A real line as high as my limit, 0.5° or more from any other, is called absent on under 1 night in 100, on any background.
11. No instrument starts on an ordinary sample when it could start on my urgent one, without breaking rule 4.
12. More counting never loses a tall line that's 0.22° or more from any other.
13. A night never overwrites or mixes with another night's results.

## Other rules
Peaks
- A bump with a clarity of 2.5 is a hint, and one of 5 is a peak. A request for less than 5 is treated as 5, since noise reaches less.
- A peak's height is measured over 7 steps, against the nearest 12 on each side that are over 7 steps from it and from every other peak. A step that stands clearly, and over 5%, above others within 19 steps is left out too. The error is worked out as if no part's rate were below that of all three together, so that a flank that's empty by chance can't make a peak. So clarity errs low, most of all for a tall peak.
- If a side has no background left, or it stands clearly above the lowest step that's 4 to 7 from the peak, that step is used instead. If one side is clearly higher than the background could rise from the other, the other is used for both, with that rise.
- A hint is counted until it's a peak, or falls below 2.5, or is so low that the exposure of the survey and any second look at its angles would have given it less than 1.25. A request with an open hint isn't met.
- A sample that shows no peak and no hint gets no more time, except for a second look and for undecided targets. If it stays blank and has no targets, its request isn't met.
- A line is placed by each step's own rate, however long that step was counted: where its 7 steps are highest above the background, or at its crest. Of two that are placed under 0.2° apart, or whose angles are within 0.19°, a peak is kept before a hint, and then the taller.
- No peak is looked for within 0.2° of either end of the range, and a higher crest there rules out any that's under 0.2° from it. Simulated peaks are all 0.08° wide.

Targets
- A target's height is measured over the 7 steps nearest its angle, as that of a line 0.08° wide, against a background drawn between the 8 steps on each side that end at 0.3°. Those leave out what a peak's flanks would, and if they can, anything within 0.2° of another peak or hint, or within 3 steps of a step that's left out or of an end of the range. If that leaves a side under 4, the nearest 8 that remain are used.
- Its ceiling is 3.5 standard errors above that height, with the error that so high a line would have. A dip below the background doesn't lower it, and nor does one side standing higher than the background's slope could explain. The background is taken to change by at most 3.5% a degree, and its slope by 7%.
- If lines leave background on only one side, that side is used alone. If they leave none, all that was counted at the target may be its line.
- An undecided target is counted until an empty spot would have a ceiling of 0.8 of the limit, or until a hint there would be a peak if that's sooner. If it's still undecided, it gets half as much again each time. One that can't be decided is counted until morning.
- A target is judged afresh after every scan of its sample, so an absent one can become undecided or present.
- targets.csv gives the spacing that was asked for, and rounds the height and the ceiling down.

Sharing the night
- A sample is loadable while some instrument that's in service takes its holder, has the wavelength that it asks for, puts all of its targets at least 0.4° inside the range, and hasn't given up on it.
- Extra time waits until every loadable sample's survey has *finished*, even if that leaves instruments idle, and even if one survey can never fit.
- A sample change is the time that an instrument takes to swap one sample for another. Powders don't decay during the night.
- Urgent samples have first pick of the idle instruments, even at the cost of a sample change, and ordinary ones share those that are left. Every order of samples that's given below holds among the urgent ones, and among the ordinary ones.
- Scans that end in the same millisecond are taken in one at a time, in the instruments' order. But no ordinary sample starts until the urgent ones among them are in.
- An urgent rescan goes ahead of an ordinary sample's second look, which may then have no time.
- A survey that was aborted goes first, and then samples that the fewest instruments can load. Each takes the quickest free instrument, even if that moves it. A survey that couldn't finish by morning without aborts isn't begun.
- "Quickest" and "soonest" count any sample change, and the time that the instrument's `aborts_per_hour` can be expected to cost in unfinished steps and extra setups.
- Rescans go to the request that can be finished soonest. Within a sample, undecided targets go first, by least ceiling ÷ limit and then in the tray's order, and then the weakest peak.
- A rescan covers one peak or target and the background beside it, and counts for at most 10 minutes. It counts for at most 16 s at each step, except after an empty scan (see Faults). If other lines lie between them, the peak and its background are rescanned separately, the least counted first. A sample may move between instruments of the wavelength that it was surveyed at.
- An instrument is never idle while it could do a survey that fits, or, once the surveys are over, a second look that fits, or a rescan of a free sample's next target or peak, unless that sample is waiting for its second look, as below. The night ends early if there's none of those.

Second looks
- A sample also becomes blank, and can be owed one, when rescans dismiss its last hint.
- Only the instruments that counted some of the judged pattern's survey are compared. One that counted nothing, or had another wavelength, isn't.
- If the brightest instrument is busy, the sample waits for it. If it has no time, a dimmer one doesn't stand in. The next brightest only takes over if the brightest can no longer load the sample. Of equally bright ones that are idle, the quickest is taken.
- The rest of an aborted one takes its turn in the tray's order.
- While a second look that's owed could still finish by morning, no instrument rescans that sample, even for a target, unless it's an ordinary one and every instrument that could give the look in time is scanning an urgent sample. It's then still owed the look, even if those rescans show a peak.

Faults
- An aborted scan keeps the steps that it finished, and a survey carries on from there. If it has to move to another wavelength it starts again, and the unfinished pattern is saved separately. A sample's row in the report is about just one pattern, the one whose survey got furthest.
- A jam costs a sample change. An instrument gives up on a sample after three jams in a row.
- An instrument is out of service for the night after five scans in a row that were aborted before their first step ended. After one such empty scan, and until it counts something, the limit on its steps is `survey_ms`, even if that's over 16 s.

The results
- Anything in the folder that's named patterns, peaks.csv, targets.csv, scans.csv or report.txt is taken for another night's results, whoever put it there.

The tray
- Wavelengths are the same only if their numbers are equal, so 1.5406 and 1.540598 aren't combined.
- Unknown fields are refused, and so are two samples, two instruments, or two targets of one sample, whose names differ only in case.
- Numbers have generous upper bounds, and a powder has at most 10,000 lines, so that the sums fit in 64 bits.
