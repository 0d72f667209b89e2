#!/usr/bin/env python3
# Runs a large night with the most targets that a sample may have, and compares each result with
# what's really in the powder.
import math, random
from collections import Counter
from helpers import rows, run_tray, spacing_for


# The targets are over 1° apart, and every other one has a line that's just as high as its limit.
def sample(n):
    background = [0, 3, 150, 5000][n % 4]
    targets = [
        {"name": f"t{at}", "spacing": spacing_for(10.5 + 1.2 * at + random.uniform(0, 0.1)), "limit": random.randint(2, 9) * (3 + round(math.sqrt(background)))}
        for at in range(50)
    ]
    lines = [{"spacing": target["spacing"], "height": target["limit"]} for target in targets[::2]]
    return {"name": f"s{n}", "clarity": 5, "targets": targets, "powder": {"background": background, "lines": lines}}


random.seed(1)
samples = [sample(n) for n in range(60)]
instruments = [{"name": f"i{n}", "wavelength": 1.5406, "brightness": 50 + 50 * (n % 5), "aborts_per_hour": n % 3} for n in range(10)]
run_tray({"night_minutes": 720, "instruments": instruments, "samples": samples}, "out")

saved = rows("out/targets.csv")
assert [(row["sample"], row["target"]) for row in saved] == [(one["name"], target["name"]) for one in samples for target in one["targets"]]
real, empty = Counter(row["result"] for row in saved[::2]), Counter(row["result"] for row in saved[1::2])
assert real["absent"] < 15 and real["present"] >= 1475, real
assert empty["absent"] == 1500, empty

# No target got time before the last survey was over, or a rescan that's wider than a peak's.
scans = rows("out/scans.csv")
rescans = [scan for scan in scans if scan["purpose"] == "rescan"]
assert max(int(scan["end_ms"]) for scan in scans if scan["purpose"] == "survey") <= min(int(scan["start_ms"]) for scan in rescans)
assert max(int(scan["steps"]) for scan in rescans) <= 45
