# Notes

## Open questions
SPEC.md is a brief, so these are guesses that the owner should confirm.
- **What is clarity?** Here it's a peak's height above the background, divided by the standard error of that height. A request is met when at least one peak was found, and every peak that was found is that clear. A peak too faint to leave a hint in the survey is never found, so it can be missing from a request that's met.
- **What is a sample change?** Here it's the time that an instrument takes to swap one sample for another, and it can jam. Powders don't decay during the night.
- **What is loadable?** Here a sample is loadable while some instrument that's in service takes its holder, has the wavelength that it asks for, and hasn't given up on it after repeated jams.
- **How strict is "survey before extra time"?** Here no rescan starts until every loadable sample's survey has *finished*, even if that leaves instruments idle. If the surveys don't fit in the night, nobody gets a rescan.

## Rules that must always hold
1. My combined counts and counting times are the exact sums of my scans.
2. No scan is included twice.
3. Scans at different wavelengths are never added together.
4. If my sample can be loaded, it gets its survey before anyone gets extra time.
5. I'm only told that my request was met if every peak found in my pattern is as clear as I asked.
6. An instrument runs one scan at a time, a sample is in one scan at a time, and everything ends by morning.
