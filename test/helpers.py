# What the Python scripts share. It has no #! line, so it isn't run as a test.
import csv, json, math, os, subprocess


# Runs the built program on a tray, which saves its results in `out`, and returns what it printed.
def run_tray(tray, out):
    with open("tray.json", "w") as file:
        json.dump(tray, file)
    command = [os.environ["PROGRAM"], "tray.json", "--out", out]
    return subprocess.run(command, check=True, stdout=subprocess.PIPE, text=True).stdout


def rows(path):
    with open(path) as file:
        return list(csv.DictReader(file))


# Bragg's law, in both directions.
def spacing_for(angle, wavelength=1.5406):
    return wavelength / 2 / math.sin(math.radians(angle / 2))


def angle_for(spacing, wavelength=1.5406):
    return 2 * math.degrees(math.asin(wavelength / 2 / spacing))
