#!/usr/bin/env python3
# Runs a large night through the built program, and audits the files that it saves.
import os, random
from collections import defaultdict
from helpers import angle_for, rows, run_tray

random.seed(1)
instruments = {
    f"i{n}": {"wavelength": [1.5406, 1.789][n % 2], "brightness": 50 + 50 * (n % 5), "aborts_per_hour": n % 3}
    for n in range(10)
}
samples = {
    f"s{n}": {
        "clarity": random.choice([5, 10, 30, 100]),
        "jam_percent": 5,
        "powder": {
            "background": 100,
            "lines": [{"spacing": random.uniform(1.6, 7), "height": 10 ** random.uniform(1.8, 4)} for _ in range(25)],
        },
    }
    for n in range(200)
}
blanks = {f"blank{n}": {"clarity": 10, "powder": {"background": 0}} for n in range(20)}
samples.update(blanks)
tray = {
    "night_minutes": 720,
    "instruments": [{"name": name, **fields} for name, fields in instruments.items()],
    "samples": [{"name": name, **fields} for name, fields in samples.items()],
}

report = run_tray(tray, "out")
assert report == open("out/report.txt").read()

# Each pattern is the exact sum of the scans at its wavelength.
scans = rows("out/scans.csv")
assert len({scan["id"] for scan in scans}) == len(scans)
totals = defaultdict(lambda: [[0, 0, 0] for _ in range(3001)])
for scan in scans:
    instrument, dwell = instruments[scan["instrument"]], int(scan["dwell_ms"])
    first = round((float(scan["first_angle"]) - 10) * 50)
    for step, counts in enumerate(scan["counts"].split(), first):
        total = totals[f"{scan['sample']}-{instrument['wavelength']}.csv"][step]
        total[0] += int(counts)
        total[1] += dwell
        total[2] += dwell * instrument["brightness"]
assert sorted(totals) == sorted(os.listdir("out/patterns"))
for name, expected in totals.items():
    saved = [[int(row[column]) for column in ("counts", "ms", "exposure")] for row in rows(f"out/patterns/{name}")]
    assert saved == expected, name

# Every survey was over before any extra time began, and everything by morning.
surveys = [scan for scan in scans if scan["purpose"] == "survey"]
assert {scan["sample"] for scan in surveys if scan["outcome"] == "complete"} == set(samples)
assert max(int(scan["end_ms"]) for scan in surveys) <= min(int(scan["start_ms"]) for scan in scans if scan["purpose"] != "survey")
assert max(int(scan["end_ms"]) for scan in scans) <= 720 * 60_000

# A blank sample had one whole second look on a brightest instrument, unless such did all its survey.
for name in blanks:
    counted = [(scan, instruments[scan["instrument"]]) for scan in scans if scan["sample"] == name and scan["counts"]]
    wavelength = counted[-1][1]["wavelength"]
    is_owed = any(scan["purpose"] == "survey" and on["wavelength"] == wavelength and on["brightness"] < 250 for scan, on in counted)
    assert {ms for _, ms, _ in totals[f"{name}-{wavelength}.csv"]} == {200 if is_owed else 100}, name
    assert all(on["brightness"] == 250 for scan, on in counted if scan["purpose"] == "second-look"), name
assert sum(scan["purpose"] == "second-look" for scan in scans) >= 10

# No instrument or sample was in two scans at once.
for column in ("instrument", "sample"):
    free_at = defaultdict(int)
    for scan in sorted(scans, key=lambda scan: int(scan["start_ms"])):
        assert free_at[scan[column]] <= int(scan["start_ms"]) < int(scan["end_ms"]), scan["id"]
        free_at[scan[column]] = int(scan["end_ms"])

# A request is met just when all of its peaks are clear.
peaks = defaultdict(list)
for peak in rows("out/peaks.csv"):
    peaks[peak["sample"]].append(peak)
met = {line.split()[0] for line in report.splitlines() if line.endswith("  met")}
assert met == {name for name, found in peaks.items() if all(float(peak["clarity"]) >= samples[name]["clarity"] for peak in found)}
assert 150 <= len(met) < 200, len(met)

# In a request that was met, every peak is real, and no tall one is missed unless it's in a crowd.
for name in met:
    wavelength = float(peaks[name][0]["wavelength"])
    found = [float(peak["angle"]) for peak in peaks[name]]
    lines = [(angle_for(line["spacing"], wavelength), line["height"]) for line in samples[name]["powder"]["lines"]]
    for angle in found:
        assert any(abs(angle - real) < 0.1 for real, _ in lines), (name, angle)
    for real, height in lines:
        is_alone = sum(abs(real - other) < 0.3 for other, _ in lines) == 1
        if height > 500 and is_alone:
            assert any(abs(angle - real) < 0.1 for angle in found), (name, real, height)
