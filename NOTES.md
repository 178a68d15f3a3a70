# Notes

## Open questions about the spec
- Is "several million samples each" for the whole observation, or for each position of the Earth?
  It's taken to be the whole observation, which is split among short snapshots.
- The spec doesn't define "bright", "well-separated" or "resolution". Resolution is taken to be the
  wavelength at the middle of the band over the longest baseline.

## Rules that must always hold
1. Every count is the one I'd get by comparing the samples singly, at any lag and any length, and
   across word and chunk boundaries.
2. The counts are the same however many threads ran, and so is everything made from them.
3. Every pair of antennas is counted once, and every sample that I asked for is taken.
4. A bright source that stands apart appears where it was planted, to within the array's resolution.
5. A source that's half as bright looks about half as bright, although only signs were kept.
6. The picture is made from the counts and the array's geometry alone, and never from what was
   planted.
