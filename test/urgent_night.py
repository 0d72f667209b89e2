#!/usr/bin/env python3
# Runs an overfull tray through the built program, and again with some who lost out marked urgent.
import random
from helpers import rows, run_tray

random.seed(1)
instruments = [
    {"name": f"i{n}", "wavelength": 1.5406, "brightness": 100 + 50 * n, "aborts_per_hour": n}
    for n in range(3)
]
samples = {
    f"s{n}": {
        "clarity": random.choice([10, 30, 60]),
        "powder": {
            "background": 100,
            "lines": [{"spacing": random.uniform(1.6, 7), "height": 10 ** random.uniform(2.3, 4)} for _ in range(8)],
        },
    }
    for n in range(100)
}


def run(folder, urgent):
    marked = [{"name": name, "urgent": name in urgent, **fields} for name, fields in samples.items()]
    return run_tray({"night_minutes": 360, "instruments": instruments, "samples": marked}, folder).splitlines()


def told(report, verdict):
    return [line.split()[0] for line in report if line.endswith(f"  {verdict}")]


before = run("plain", [])
late = told(before, "not met: out of time")
assert len(late) >= 20, len(late)
assert before[-1].startswith("Requests met: ")

urgent = late[-8:]
after = run("marked", urgent)
assert set(urgent) <= set(told(after, "met"))
assert after[-1] == "Urgent requests met: 8 of 8."
assert [line.split()[0] for line in after[1:101]] == list(samples)

scans = [{**scan, "start": int(scan["start_ms"]), "end": int(scan["end_ms"])} for scan in rows("marked/scans.csv")]
surveys = [scan for scan in scans if scan["purpose"] == "survey"]
extra = [scan for scan in scans if scan["purpose"] != "survey"]
assert max(scan["end"] for scan in surveys) <= min(scan["start"] for scan in extra)

# Any instrument could take any of these scans. So among the surveys, and then among the rest, no
# ordinary one began while an urgent sample was waiting for one that it got later.
for phase in (surveys, extra):
    starts = [scan["start"] for scan in phase if scan["sample"] not in urgent]
    for name in urgent:
        free_at = min(scan["start"] for scan in phase)
        for scan in (scan for scan in phase if scan["sample"] == name):
            assert not any(free_at <= start < scan["start"] for start in starts), scan["id"]
            free_at = scan["end"]
