# Notes

## Rules that must always hold
1. My combined counts and counting times are the exact sums of my scans, with none included twice.
2. Scans at different wavelengths are never added together.
3. If my sample can be loaded, its survey *finishes* before anyone gets a second look or a rescan. That holds even if they're urgent, if instruments stand idle, or if one survey can never fit.
4. I'm only told that my request was met if every peak found in my pattern is as clear as I asked, and every target is present or absent.
5. An instrument runs one scan at a time, a sample is in one scan at a time, and everything ends by morning.
6. I'm only told "out of time" if the surveys were over and the night ran to its end.
7. If my sample stays blank, it had the second look that it was owed, unless surveys held it up, the night was stopped, or there wasn't time.
8. I'm only told "absent" if my own pattern's counts put the ceiling below my limit. A real line as high as my limit, 0.5° or more from any other, is called absent on under 1 night in 100, on any background.
9. No instrument starts on an ordinary sample when it could start on my urgent one, without breaking rule 3.
10. More counting never loses a tall line that's 0.22° or more from any other.
11. A night never overwrites or mixes with another night's results.

## Other rules
These are the ones that neither SPEC.md nor README.md gives.

Peaks
- A bump with a clarity of 2.5 is a hint, and one of 5 is a peak. A request for less than 5 is treated as 5, since noise reaches less.
- A peak's height is measured over 7 steps, against the nearest 12 on each side that are over 7 steps from it and from every other peak. A step that stands clearly, and over 5%, above others within 19 steps is left out too. The error is worked out as if no part's rate were below that of all three together, so that a flank that's empty by chance can't make a peak. So clarity errs low, most of all for a tall peak.
- If a side has no background left, or it stands clearly above the lowest step that's 4 to 7 from the peak, that step is used instead. If one side is clearly higher than the background could rise from the other, the other is used for both, with that rise.
- A hint is counted until it's a peak, or falls below 2.5, or is so low that the exposure of the survey and any second look at its angles would have given it less than 1.25.
- A line is placed by each step's own rate, however long that step was counted: where its 7 steps are highest above the background, or at its crest. Of two that are placed under 0.2° apart, or whose angles are within 0.19°, a peak is kept before a hint, and then the taller.
- No peak is looked for within 0.2° of either end of the range, and a higher crest there rules out any that's under 0.2° from it.

Targets
- A target's height is measured over the 7 steps nearest its angle, against a background drawn between the 8 steps on each side that end at 0.3°. Those leave out what a peak's flanks would, and if they can, anything within 0.2° of another peak or hint, or within 3 steps of a step that's left out or of an end of the range. If that leaves a side under 4, the nearest 8 that remain are used.
- If lines leave background on only one side, that side is used alone. If they leave none, all that was counted at the target may be its line.
- Its ceiling is 3.5 standard errors above that height, with the error that so high a line would have. A dip below the background doesn't lower it, and nor does one side standing higher than the background's slope could explain. The background is taken to change by at most 3.5% a degree, and its slope by 7%.
- An undecided target is counted until an empty spot would have a ceiling of 0.8 of the limit, or until a hint there would be a peak if that's sooner. If it's still undecided, it gets half as much again each time, until it's decided or the night ends.
- A target is judged afresh after every scan of its sample, so an absent one can become undecided or present.

Sharing the night
- A sample is loadable while some instrument that's in service takes its holder, has the wavelength that it asks for, has its targets in range, and hasn't given up on it. Powders don't decay during the night.
- An urgent sample goes first even if that costs a sample change, or other requests could be finished sooner. Its rescan goes ahead of an ordinary sample's second look, which may then have no time. Each order of samples that's given below holds among the urgent ones, and among the ordinary ones.
- A scan that's under way is never cut short, and the brightest instrument isn't kept for an urgent sample that's being scanned on a dimmer one. An urgent sample gets no more counting than it needs, and is judged as any other.
- Scans that end in the same millisecond are taken in one at a time, in the instruments' order. But no ordinary sample starts until the urgent ones among them are in.
- A survey that was aborted goes first, and then samples that the fewest instruments can load. Each takes the quickest free instrument, however dim or faulty, even if that moves it. A survey or a second look that couldn't finish by morning without aborts isn't begun.
- Rescans go to the request that can be finished soonest, on any instrument of the wavelength that it was surveyed at. Within a sample, undecided targets go by least ceiling ÷ limit and then in the tray's order, and the weakest peak goes before the other peaks.
- "Quickest" and "soonest" count any sample change, and the time that the instrument's `aborts_per_hour` can be expected to cost in unfinished steps and extra setups.
- A rescan counts for at most 10 minutes. It counts for at most 16 s at each step, except after an empty scan (see Faults). If other lines lie between a peak and its background, they're rescanned separately, the least counted first.
- The night ends early once no survey, second look or rescan is left that could start.

Second looks
- A sample is blank if its pattern shows no peak and no hint, after its survey or once rescans dismiss its last hint. It then only gets more time for a second look and for undecided targets.
- A blank sample is owed a second look if an instrument that can load it at its pattern's wavelength is brighter than one that counted any of that pattern's survey.
- The look covers the whole range at `survey_ms` a step. It's added to the same pattern, counts in the report's `scans` and `counting`, and what it shows is rescanned and judged as usual.
- The sample waits for the brightest such instrument, however busy or faulty. If that has no time, a dimmer one doesn't stand in. The next brightest only takes over if the brightest can no longer load the sample. Of equally bright ones that are idle, the quickest is taken.
- Second looks go before rescans, in the tray's order. An aborted one takes its turn in that order, and carries on where it stopped, whatever it has shown.
- While a look that's owed could still finish by morning, no instrument rescans that sample, even for a target, and even if that leaves some idle. But an ordinary sample is rescanned while every instrument that could give the look in time is scanning an urgent sample. It's then still owed the look, even if those rescans show a peak.

Faults
- An aborted scan keeps the steps that it finished, and a survey carries on from there. If it has to move to another wavelength it starts again, and the unfinished pattern is saved separately. A sample's row in the report is about just one pattern, the one whose survey got furthest.
- A jam costs a sample change. An instrument gives up on a sample after three jams in a row.
- A scan is empty if it was aborted before its first step ended. After one, and until the instrument counts something, the limit on its steps is `survey_ms`, even if that's over 16 s. After five in a row, it's out of service for the night.

The results
- A night saves in the folder that it began with, even if that has been moved or renamed. If it has been removed, the night makes it again. But if another night is using the name by then, or has results in the folder, it saves nothing and exits with 3.
- Anything in the folder that's named patterns, peaks.csv, targets.csv, scans.csv or report.txt is taken for another night's results, whoever put it there.
- The report's count of urgent requests includes those that can't be loaded.
- targets.csv gives the spacing that was asked for, and rounds the height and the ceiling down.

The tray
- Wavelengths are the same only if their numbers are equal, so 1.5406 and 1.540598 aren't combined.
- Unknown fields are refused, and so are two samples, two instruments, or two targets of one sample, whose names differ only in case.
- Numbers have generous upper bounds, and a powder has at most 10,000 lines, so that the sums fit in 64 bits.
