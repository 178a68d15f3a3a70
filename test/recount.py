#!/usr/bin/env python3
"""Recounts the built program's saved signs, a sample at a time.

The unit tests run vector code one lane at a time, so this is what checks the real instructions.
"""
import csv
import itertools
import operator
import os
import subprocess

ANTENNAS, SAMPLES, SNAPSHOTS, LAGS = 3, 280_001, 2, 70  # Three chunks, and every shift of a word.

subprocess.run(
    [os.environ["PROGRAM"], "--antennas", str(ANTENNAS), "--samples", str(SAMPLES),
     "--snapshots", str(SNAPSHOTS), "--lags", str(LAGS), "--data", "data"],
    check=True, stdout=subprocess.DEVNULL)

samples_taken = 0
for snapshot in range(SNAPSHOTS):
    with open(f"data/signs-{snapshot:03}.txt") as file:
        streams = file.read().split()
    with open(f"data/counts-{snapshot:03}.csv") as file:
        rows = [tuple(map(int, row)) for row in list(csv.reader(file))[1:]]

    samples_taken += len(streams[0])
    pairs = itertools.combinations(range(ANTENNAS), 2)
    assert [row[:2] for row in rows] == [pair for pair in pairs for _ in range(LAGS)]
    for first, second, lag, compared, disagreed in rows:
        a, b = streams[first][max(0, -lag):], streams[second][max(0, lag):]
        expected = (min(len(a), len(b)), sum(map(operator.ne, a, b)))
        assert (compared, disagreed) == expected, (snapshot, first, second, lag, expected)

assert samples_taken == SAMPLES
