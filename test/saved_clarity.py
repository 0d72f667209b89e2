#!/usr/bin/env python3
# Finds the peaks again from the saved patterns and scans, as a customer could, and compares their
# clarity and each verdict with what the built program saved.
import csv, json, math, os, random, subprocess
from collections import Counter


def rows(path):
    with open(path) as file:
        return list(csv.DictReader(file))


def clarity(counts, exposure, background, raised, center, surveyed=None):
    def flank(nearest_first):
        low = [step for step in nearest_first if step not in raised]
        return (low or nearest_first)[:12]

    parts = [
        flank([step for step in reversed(background) if step < center - 7]),
        range(center - 3, center + 4),
        flank([step for step in background if step > center + 7]),
    ]
    exposures = [sum(exposure[step] for step in part) for part in parts]
    rates = [sum(counts[step] for step in part) / total for part, total in zip(parts, exposures)]
    left, top, right = [sum(step * exposure[step] for step in part) / total for part, total in zip(parts, exposures)]
    weights = [(top - right) / (right - left), 1, (left - top) / (right - left)]
    height = sum(weight * rate for weight, rate in zip(weights, rates))
    if height <= 0:
        return 0
    if surveyed:
        exposures = [sum(surveyed[step] for step in part) for part in parts]
    overall = sum(rate * total for rate, total in zip(rates, exposures)) / sum(exposures)
    return height / math.sqrt(sum(weight**2 * max(rate, overall) / total for weight, rate, total in zip(weights, rates, exposures)))


def is_raised(counts, exposure, step):
    rate = counts[step] / exposure[step]
    for first in range(max(step - 19, 0), min(step + 18, len(counts) - 2)):
        other = sum(exposure[first : first + 3])
        if rate > 1.05 * sum(counts[first : first + 3]) / other + 5 * math.sqrt(rate / exposure[step] + rate / other):
            return True
    return False


# Returns the step and the clarity of each peak and hint.
def find(counts, exposure, surveyed):
    background = list(range(len(counts)))
    raised = {step for step in background if is_raised(counts, exposure, step)}
    while True:
        at = {step: clarity(counts, exposure, background, raised, step) for step in range(10, len(counts) - 10)}
        kept = []
        for step in sorted(at, key=lambda step: -at[step]):
            is_summit = at[step] >= max(2.5, at.get(step - 1, 0), at.get(step + 1, 0))
            if is_summit and all(abs(step - other) > 10 for other in kept):
                kept.append(step)
        rest = [step for step in background if not any(at[peak] >= 5 and abs(step - peak) <= 7 for peak in kept)]
        if rest == background:
            return [
                (step, at[step])
                for step in sorted(kept)
                if at[step] >= 5 or clarity(counts, exposure, background, raised, step, surveyed) >= 1.25
            ]
        background = rest


def tray_for(first, last, survey_ms, minutes):
    def line():
        angle = random.uniform(first, last)
        return {"spacing": 1.5406 / 2 / math.sin(math.radians(angle / 2)), "height": 10 ** random.uniform(1.5, 4)}

    return {
        "night_minutes": minutes,
        "angles": {"from": first, "to": last},
        "survey_ms": survey_ms,
        # Aborts, and moves between a dim instrument and a bright one, make the exposures uneven.
        "instruments": [
            {"name": f"i{brightness}", "wavelength": 1.5406, "brightness": brightness, "change_seconds": 10, "aborts_per_hour": 40}
            for brightness in (30, 100, 900)
        ],
        "samples": [
            {
                "name": f"s{n}",
                "clarity": random.choice([1, 10, 40, 150, 600]),
                "powder": {"background": random.choice([5, 100, 1000]), "lines": [line() for _ in range(n % 7)]},
            }
            for n in range(28)
        ],
    }


random.seed(1)
seen = Counter()
for night, shape in enumerate([(20, 32, 100, 60), (5, 7, 10, 15), (150, 156, 700, 90), (40, 44, 100, 12)]):
    tray, out = tray_for(*shape), f"night{night}"
    with open("tray.json", "w") as file:
        json.dump(tray, file)
    subprocess.run([os.environ["PROGRAM"], "tray.json", "--out", out], check=True, stdout=subprocess.DEVNULL)
    with open(f"{out}/report.txt") as file:
        report = {line.split()[0]: line.split(maxsplit=8)[1:] for line in file.read().split("\n\n")[0].splitlines()}
    saved_peaks = rows(f"{out}/peaks.csv")
    brightness = {instrument["name"]: instrument["brightness"] for instrument in tray["instruments"]}
    surveys = [scan for scan in rows(f"{out}/scans.csv") if scan["purpose"] in ("survey", "second-look")]
    seen["second looks"] += sum(scan["purpose"] == "second-look" for scan in surveys)

    for sample in tray["samples"]:
        name, goal = sample["name"], max(sample["clarity"], 5)
        pattern = rows(f"{out}/patterns/{name}-1.5406.csv")
        exposure = [int(row["exposure"]) for row in pattern]
        surveyed = [0] * len(pattern)
        for scan in (scan for scan in surveys if scan["sample"] == name):
            first = round((float(scan["first_angle"]) - tray["angles"]["from"]) * 50)
            for step, _ in enumerate(scan["counts"].split(), first):
                surveyed[step] += int(scan["dwell_ms"]) * brightness[scan["instrument"]]
        found = find([int(row["counts"]) for row in pattern], exposure, surveyed)
        saved = [peak for peak in saved_peaks if peak["sample"] == name]
        assert len(saved) == len(found), (out, name, saved, found)
        for peak, (step, value) in zip(saved, found):
            # A saved clarity is rounded down to a tenth, and a saved angle is a center of mass.
            assert -1e-6 <= value - float(peak["clarity"]) < 0.1 + 1e-6, (out, peak, value)
            assert abs(float(peak["angle"]) - float(pattern[step]["angle"])) < 0.061, (out, peak, step)
            assert peak["is_clear"] == str(value >= goal).lower(), (out, peak, value)
            seen["uneven"] += len(set(exposure[max(step - 19, 0) : step + 20])) > 1

        _, peaks, hints, _, weakest, _, _, verdict = report[name]
        values = [value for _, value in found]
        assert (int(peaks), int(hints)) == (sum(value >= 5 for value in values), sum(value < 5 for value in values)), (out, name)
        assert weakest == min((peak["clarity"] for peak in saved), key=float, default="-"), (out, name)
        assert (verdict == "met") == (min(values, default=0) >= goal), (out, name, values)
        seen[verdict] += 1
        seen["hints"] += int(hints)

# These nights have to reach each kind of ending, or the comparison would show little.
assert all(seen[kind] >= 5 for kind in ("met", "not met: out of time", "not met: no peaks found", "hints", "uneven", "second looks")), seen
