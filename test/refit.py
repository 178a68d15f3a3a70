#!/usr/bin/env python3
"""Fits the built program's detections again, from its saved counts and the array's geometry alone.

It starts from the printed places, and takes plain Gauss-Newton steps with one channel at a time.
Where they end has to be what was printed, to the last digit.
"""
import cmath
import csv
import itertools
import math
import os
import re
import subprocess
import tempfile

ANTENNAS, SNAPSHOTS, LAGS = 6, 3, 16
FREQUENCIES = [k / LAGS for k in range(LAGS) if 0.1 <= k / LAGS <= 0.4]  # in cycles per sample
OSCILLATOR = 1300 / 500
LATITUDE, DECLINATION = math.radians(50), math.radians(65)


def place(antenna, snapshot):
    """Returns an antenna's u, v and w, where light travels 1 in a sample."""
    radius = 150 * ((antenna + 1) / ANTENNAS) ** 0.8 * 500e6 / 299_792_458
    ground = cmath.rect(radius, antenna * math.pi * (3 - math.sqrt(5)))
    turn = math.pi * ((snapshot + 0.5) / SNAPSHOTS - 0.5)
    equator = complex(-ground.imag * math.sin(LATITUDE), ground.real) * cmath.rect(1, turn)
    tilted = complex(ground.imag * math.cos(LATITUDE), equator.real) * cmath.rect(1, DECLINATION)
    return equator.imag, tilted.real, tilted.imag


def channels_in(folder):
    """Yields the baseline, frequency and visibility of each pair's channels in each snapshot."""
    for snapshot in range(SNAPSHOTS):
        with open(f"{folder}/counts-{snapshot:03}.csv") as file:
            rows = [tuple(map(int, row)) for row in list(csv.reader(file))[1:]]
        for (first, second), counts in itertools.groupby(rows, lambda row: row[:2]):
            baseline = [b - a for a, b in zip(place(first, snapshot), place(second, snapshot))]
            correlations = {lag: math.cos(math.pi * d / n) for _, _, lag, n, d in counts}
            for f in FREQUENCIES:
                turned = (cmath.rect(r, -math.tau * f * lag) for lag, r in correlations.items())
                yield baseline, f, sum(turned)


def leftovers(channels, detections):
    """`detections` has each one's east, north and brightness in turn."""
    left = [visibility for _, _, visibility in channels]
    for east, north, brightness in zip(*[iter(detections)] * 3):
        x, y = math.radians(east / 60), math.radians(north / 60)
        for i, ((u, v, w), f, _) in enumerate(channels):
            lead = u * x + v * y + w * math.sqrt(1 - x * x - y * y)
            left[i] -= cmath.rect(brightness, math.tau * (OSCILLATOR + f) * lead)
    return left


def dot(a, b):
    return sum((x * y.conjugate()).real for x, y in zip(a, b))


def step(channels, detections):
    left, slopes = leftovers(channels, detections), []
    for i in range(len(detections)):
        nudged = [value + 1e-6 * (i == j) for j, value in enumerate(detections)]
        slopes.append([(a - b) / 1e-6 for a, b in zip(left, leftovers(channels, nudged))])

    rows = [[dot(a, b) for b in [*slopes, left]] for a in slopes]
    for i, j in itertools.permutations(range(len(rows)), 2):
        rows[j] = [b - a * rows[j][i] / rows[i][i] for a, b in zip(rows[i], rows[j])]
    return [value + rows[i][-1] / rows[i][i] for i, value in enumerate(detections)]


# Faint neighbors, a pair that's closer than the resolution, and a limit that leaves light over.
for count, options in [
    (3, "--noise 2 --plant 5.1,-3.37,1 --plant -15,12,0.03 --plant 20,20,0.02"),
    (2, "--noise 2 --plant 0.6,0,1 --plant -0.6,0.3,0.7"),
    (4, "--noise 0 --sources 8 --clean-limit 4"),
]:
    with tempfile.TemporaryDirectory(dir=".") as folder:
        report = subprocess.run(
            [os.environ["PROGRAM"], *options.split(), "--antennas", str(ANTENNAS),
             "--snapshots", str(SNAPSHOTS), "--lags", str(LAGS), "--samples", "900000",
             "--clean", "--data", folder],
            check=True, capture_output=True, text=True).stdout
        channels = list(channels_in(folder))

    table = report.split("The detections")[1]
    rows = re.findall(r"^ +(-?\d+\.\d\d) +(-?\d+\.\d\d) +(\d\.\d\d\d)", table, re.MULTILINE)
    assert len(rows) == count, (options, table)
    fit = printed = [float(number) for row in rows for number in row]
    for _ in range(20):
        fit = step(channels, fit)

    brightest = max(fit[2::3])
    rounded = [round(x / brightest, 3) if i % 3 == 2 else round(x, 2) for i, x in enumerate(fit)]
    assert rounded == printed, (options, fit, table)
