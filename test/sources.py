#!/usr/bin/env python3
"""Plants three sources in each of many skies, and checks the built program's brightest peaks.

It works out the distances itself, and doesn't believe the report's count of what was found.
"""
import itertools
import math
import os
import random
import re
import subprocess

BRIGHTNESSES = [1, 0.7, 0.5]
SEPARATION = 14  # arcminutes
RESOLUTION = 2.7  # 21 cm over the longest baseline of a dozen antennas, in arcminutes


def any_places(rng):
    while True:
        places = [(rng.uniform(-30, 30), rng.uniform(-30, 30)) for _ in BRIGHTNESSES]
        if all(math.dist(a, b) >= SEPARATION for a, b in itertools.combinations(places, 2)):
            return places


def brightest_peaks(options):
    report = subprocess.run(
        [os.environ["PROGRAM"], *options], check=True, capture_output=True, text=True).stdout
    assert f"resolve {RESOLUTION} arcminutes" in report, report
    rows = re.findall(r"^ +(-?\d+\.\d\d) +(-?\d+\.\d\d) +(\d\.\d\d)", report, re.MULTILINE)
    return [tuple(map(float, row)) for row in rows]


rng = random.Random(1)
skies = [[(30, 30), (-30, -30), (30, -30)]] + [any_places(rng) for _ in range(5)]

# With no noise the correlations are strong, which is where one-bit sampling distorts most.
for seed, (places, noise) in enumerate(itertools.product(skies, [0, 5])):
    options = ["--samples", "480000", "--snapshots", "16", "--noise", str(noise), "--seed", str(seed)]
    for (east, north), brightness in zip(places, BRIGHTNESSES):
        options += ["--plant", f"{east},{north},{brightness}"]

    peaks = brightest_peaks(options)
    assert len(peaks) == len(places) + 1, (options, peaks)
    for place, brightness, peak in zip(places, BRIGHTNESSES, peaks):
        assert math.dist(place, peak[:2]) < RESOLUTION / 10, (options, peak)
        assert abs(peak[2] - brightness) < 0.05, (options, peak)
