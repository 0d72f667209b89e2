#!/usr/bin/env python3
# Finds the peaks again from the saved patterns and scans, as a customer could, and compares their
# clarity, each target's result and each verdict with what the built program saved.
import math, os, random
from collections import Counter
from itertools import islice
from helpers import angle_for, rows, run_tray, spacing_for

LINE_SIGMA = 1.7  # A simulated line's standard deviation is 0.034°, which is this many steps.


# Adds in order, as the program does, so that ties fall the same way.
def average(counts, exposure, center, weights):
    total = 0
    for step, weight in enumerate(weights, center - len(weights) // 2):
        total += weight * (counts[step] / exposure[step])
    return total / sum(weights)


def crest(counts, exposure, step):
    return average(counts, exposure, step, [2, 3, 4, 3, 2])


def has_crest(counts, exposure, step):
    return crest(counts, exposure, step) >= max(crest(counts, exposure, step - 1), crest(counts, exposure, step + 1))


# Returns the clarity at `center`, the heights of tops there and a step to either side, and the center of mass.
def measure(counts, exposure, background, raised, center, surveyed=None):
    def flank(nearest_first, foot):
        low = list(islice((step for step in nearest_first if step not in raised), 12))
        dip = [min(foot, key=lambda step: counts[step] / exposure[step])]
        return low if low and not is_above(counts, exposure, low, dip) else dip

    parts = [
        flank((step for step in reversed(background) if step < center - 7), range(center - 7, center - 3)),
        range(center - 3, center + 4),
        flank((step for step in background if step > center + 7), range(center + 4, center + 8)),
    ]
    left, top, right = [sum(step * exposure[step] for step in part) / sum(exposure[step] for step in part) for part in parts]

    # A flank that's too high for the background's slope gives way to the other.
    factors, rise = [1, 1, 1], math.exp(0.035 / 50 * (right - left))
    too_high = [at for at in (0, 2) if is_above(counts, exposure, parts[at], parts[2 - at], rise)]
    for at in too_high:
        parts[at], factors[at] = parts[2 - at], rise
    exposures = [sum(exposure[step] for step in part) for part in parts]
    rates = [sum(counts[step] for step in part) * factor / total for part, factor, total in zip(parts, factors, exposures)]
    weights = [(top - right) / (right - left), 1, (left - top) / (right - left)]
    height = sum(weight * rate for weight, rate in zip(weights, rates))
    if height <= 0:
        return 0, None, None
    tops = {
        step: average(counts, exposure, step, [1] * 7) - (rates[0] + (step - left) / (right - left) * (rates[2] - rates[0]))
        for step in (center - 1, center, center + 1)
    }
    mass = {step: max(counts[step] / exposure[step] - min(rates[0], rates[2]), 0) for step in parts[1]}
    middle = sum(step * value for step, value in mass.items()) / sum(mass.values())
    if surveyed:
        exposures = [sum(surveyed[step] for step in part) for part in parts]
    overall = sum(rate * total for rate, total in zip(rates, exposures)) / sum(exposures)
    errors = [weight * math.sqrt(max(rate, overall) / total) for weight, rate, total in zip(weights, rates, exposures)]
    return height / (math.hypot(errors[1], errors[0] + errors[2]) if too_high else math.hypot(*errors)), tops, middle


def is_above(counts, exposure, steps, others, rise=1):
    own, other = sum(exposure[step] for step in steps), sum(exposure[step] for step in others)
    rate = sum(counts[step] for step in steps) / own
    return rate > 1.05 * rise * sum(counts[step] for step in others) / other + 5 * math.sqrt(rate / own + rate / other)


def is_raised(counts, exposure, step):
    return any(is_above(counts, exposure, [step], range(first, first + 3)) for first in range(max(step - 19, 0), min(step + 18, len(counts) - 2)))


# Returns the step and the clarity of each peak and hint.
def find(counts, exposure, surveyed):
    background = list(range(len(counts)))
    raised = {step for step in background if is_raised(counts, exposure, step)}
    end_crests = [step for distance in range(3, 10) for step in (distance, len(counts) - 1 - distance) if has_crest(counts, exposure, step)]
    while True:
        measured = {step: measure(counts, exposure, background, raised, step) for step in range(10, len(counts) - 10)}
        at = {step: value for step, (value, _, _) in measured.items() if value >= 2.5}
        tops = {step: measured[step][1] for step in at}
        kept = []
        for step in sorted(at, key=lambda step: (at[step] < 5, -tops[step][step])):
            before, own = tops.get(step - 1, tops[step]), tops[step]
            is_summit = has_crest(counts, exposure, step) or before[step - 1] <= before[step] and own[step + 1] <= own[step]
            is_outdone = any(abs(step - end) < 10 and crest(counts, exposure, end) > crest(counts, exposure, step) for end in end_crests)
            is_apart = all(abs(step - other) >= 10 and abs(measured[step][2] - measured[other][2]) > 9.5 for other in kept)
            if is_summit and is_apart and not is_outdone:
                kept.append(step)
        rest = [step for step in background if not any(at[peak] >= 5 and abs(step - peak) <= 7 for peak in kept)]
        if rest == background:
            return [
                (step, at[step])
                for step in sorted(kept)
                if at[step] >= 5 or measure(counts, exposure, background, raised, step, surveyed)[0] >= 1.25
            ]
        background = rest


# Returns the height and the ceiling of a line at `place`, which is in steps, as NOTES.md has them.
def height_and_ceiling(counts, exposure, found, place):
    center = round(place)

    def part(steps):
        total = sum(exposure[step] for step in steps)
        return sum(counts[step] for step in steps) / total, total, sum(step * exposure[step] for step in steps) / total

    def is_bare(step):
        return 0 <= step < len(counts) and not is_raised(counts, exposure, step) and all(value < 5 or abs(step - peak) > 7 for peak, value in found)

    def flank(nearest_first):
        steps = list(islice(filter(is_bare, nearest_first), 12))
        far = [step for step in steps if all(abs(step - peak) > 10 or abs(peak - center) <= 3 for peak, _ in found)]
        far = [step for step in far if all(is_bare(other) or abs(other - center) <= 7 for other in range(step - 3, step + 4))]
        near = [step for step in far or steps if abs(step - center) <= 15]
        return [part(near if len(near) >= 4 else (far or steps)[:8])] if steps else []

    top = range(center - 3, center + 4)
    rate, total, middle = part(top)
    per_height = sum(exposure[step] * math.exp(-0.5 * ((step - place) / LINE_SIGMA) ** 2) for step in top) / total / 100_000
    flanks = [(level, time, abs(at - middle) / 50) for level, time, at in flank(range(center - 8, -1, -1)) + flank(range(center + 8, len(counts)))]
    background = variance = 0
    if len(flanks) == 2:
        (left, left_time, a), (right, right_time, b) = flanks
        background = (left * b + right * a - 0.07 * abs(left - right) * a * b / 2) / (a + b)
        variance = (left * b * b / left_time + right * a * a / right_time) / (a + b) ** 2
    elif flanks:
        [(level, time, degrees)] = flanks
        background, variance = level * math.exp(-0.035 * degrees), level / time
    lowest = min([background] + [level * math.exp(0.035 * degrees) for level, _, degrees in flanks])
    extra = 1
    for _ in range(200):
        extra = 3.5 * math.sqrt((max(rate, background) + extra) / total + variance)
    return max(rate - background, 0) / per_height, (max(rate - lowest, 0) + extra) / per_height


def check_target(row, target, first_angle, counts, exposure, found, saved_peaks):
    angle = angle_for(target["spacing"])
    height, ceiling = height_and_ceiling(counts, exposure, found, (angle - first_angle) * 50)
    assert (row["target"], float(row["spacing"]), int(row["limit"])) == (target["name"], target["spacing"], target["limit"]), row
    assert (row["wavelength"], row["angle"]) == ("1.5406", f"{angle:.2f}"), row
    for column, value in (("height", height), ("ceiling", ceiling)):
        assert -1e-6 <= value - float(row[column]) < 0.1 + 1e-6, (row, column, value)

    # A saved peak's angle is rounded, so it may really be 0.005° to either side.
    nearest = min((abs(float(peak["angle"]) - angle) for peak in saved_peaks if float(peak["clarity"]) >= 5), default=1)
    otherwise = "absent" if ceiling < target["limit"] else "undecided"
    assert row["result"] in {"present" if gap <= 0.06 else "hidden" if gap <= 0.3 else otherwise for gap in (nearest - 0.005, nearest + 0.005)}, row


# Some of the targets are at the powder's own lines.
def add_targets(tray):
    first, last = tray["angles"]["from"] + 0.41, tray["angles"]["to"] - 0.41
    low, high = spacing_for(last), spacing_for(first)
    for sample in tray["samples"]:
        spacings = [line["spacing"] for line in sample["powder"]["lines"][:1]] + [random.uniform(low, high) for _ in range(2)]
        sample["targets"] = [
            {"name": f"t{n}", "spacing": spacing, "limit": random.choice([2, 30, 100, 3000])} for n, spacing in enumerate(spacings) if low <= spacing <= high
        ]


def tray_for(first, last, survey_ms, minutes):
    def line():
        angle = random.uniform(first, last)
        return {"spacing": spacing_for(angle), "height": 10 ** random.uniform(1.5, 4)}

    return {
        "night_minutes": minutes,
        "angles": {"from": first, "to": last},
        "survey_ms": survey_ms,
        # Aborts, and moves between a dim instrument and a bright one, make the exposures uneven.
        "instruments": [
            {"name": f"i{brightness}", "wavelength": 1.5406, "brightness": brightness, "change_seconds": 10, "aborts_per_hour": 40}
            for brightness in (30, 100, 900)
        ],
        "samples": [
            {
                "name": f"s{n}",
                "clarity": random.choice([1, 10, 40, 150, 600]),
                "powder": {"background": random.choice([5, 100, 1000]), "lines": [line() for _ in range(n % 7)]},
            }
            for n in range(28)
        ],
    }


random.seed(1)
seen = Counter()
shapes = [(20, 32, 100, 60), (5, 7, 10, 15), (150, 156, 700, 90), (40, 44, 100, 12)]
for night, shape in enumerate(shapes * 2):
    tray, out = tray_for(*shape), f"night{night}"
    has_targets = night >= len(shapes)
    if has_targets:
        add_targets(tray)
    run_tray(tray, out)
    with open(f"{out}/report.txt") as file:
        report = {line.split()[0]: line.split(maxsplit=8)[1:] for line in file.read().split("\n\n")[0].splitlines()}
    saved_peaks = rows(f"{out}/peaks.csv")
    assert os.path.exists(f"{out}/targets.csv") == has_targets
    saved_targets = rows(f"{out}/targets.csv") if has_targets else []
    brightness = {instrument["name"]: instrument["brightness"] for instrument in tray["instruments"]}
    surveys = [scan for scan in rows(f"{out}/scans.csv") if scan["purpose"] in ("survey", "second-look")]
    seen["second looks"] += sum(scan["purpose"] == "second-look" for scan in surveys)

    for sample in tray["samples"]:
        name, goal = sample["name"], max(sample["clarity"], 5)
        pattern = rows(f"{out}/patterns/{name}-1.5406.csv")
        exposure = [int(row["exposure"]) for row in pattern]
        surveyed = [0] * len(pattern)
        for scan in (scan for scan in surveys if scan["sample"] == name):
            first = round((float(scan["first_angle"]) - tray["angles"]["from"]) * 50)
            for step, _ in enumerate(scan["counts"].split(), first):
                surveyed[step] += int(scan["dwell_ms"]) * brightness[scan["instrument"]]
        counts = [int(row["counts"]) for row in pattern]
        found = find(counts, exposure, surveyed)
        saved = [peak for peak in saved_peaks if peak["sample"] == name]
        assert len(saved) == len(found), (out, name, saved, found)
        for peak, (step, value) in zip(saved, found):
            # A saved clarity is rounded down to a tenth, and a saved angle is a center of mass.
            assert -1e-6 <= value - float(peak["clarity"]) < 0.1 + 1e-6, (out, peak, value)
            assert abs(float(peak["angle"]) - float(pattern[step]["angle"])) < 0.061, (out, peak, step)
            assert peak["is_clear"] == str(value >= goal).lower(), (out, peak, value)
            seen["uneven"] += len(set(exposure[max(step - 19, 0) : step + 20])) > 1

        own = [row for row in saved_targets if row["sample"] == name]
        assert len(own) == len(sample.get("targets", [])), (out, name)
        for row, target in zip(own, sample.get("targets", [])):
            check_target(row, target, tray["angles"]["from"], counts, exposure, found, saved)
        results = {row["result"] for row in own}
        seen.update(results)

        _, peaks, hints, _, weakest, _, _, verdict = report[name]
        values = [value for _, value in found]
        assert (int(peaks), int(hints)) == (sum(value >= 5 for value in values), sum(value < 5 for value in values)), (out, name)
        assert weakest == min((peak["clarity"] for peak in saved), key=float, default="-"), (out, name)
        is_finished = bool(values or own) and all(value >= goal for value in values) and "undecided" not in results
        assert (verdict == "met") == (is_finished and "hidden" not in results), (out, name, values)
        assert (verdict == "not met: target hidden") == (is_finished and "hidden" in results), (out, name)
        seen[verdict] += 1
        seen["hints"] += int(hints)

# These nights have to reach each kind of ending, or the comparison would show little.
assert all(seen[kind] >= 5 for kind in ("met", "not met: out of time", "not met: no peaks found", "hints", "uneven", "second looks")), seen
assert all(seen[kind] >= 5 for kind in ("present", "hidden", "absent", "undecided", "not met: target hidden")), seen
