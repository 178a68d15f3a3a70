# skymap

Simulates a radio telescope array, correlates the signs of its noisy samples by XOR and population
count, and turns the counts into a map of the sky.
