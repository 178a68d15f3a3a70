# Reviews

## 2027-01-07, of 71f053c

Two bugs, both in saving. I found none in the counts, the map or `--progress`.

### Bugs, worst first

**1. A run overwrites another's observation, if its `--data` folder is replaced while it runs.**

    tmp/main --snapshots 1 --samples 1000000 --sources 1000 --data run &   # takes a few seconds
    sleep 0.5; rm -r run                                                   # or: mv run run.old
    tmp/main --snapshots 2 --samples 4000 --data run                       # finishes first
    wait

- Right: `run` still holds the second run's observation, whole. Rule 8 in NOTES.md says that saving
  never changes an earlier observation, and README.md excepts only disks without locks.
- Seen: both runs exit with 0, and neither warns. The first replaces the second's signs-000.txt
  (24,012 bytes become 12,000,012) and counts-000.csv. Snapshot 001 is still the second's, so two
  skies look like one observation. With `mv` partway through three snapshots, the first run's files
  were also split between the two folders.

**2. The picture replaces saved signs, if `--out` is a link to a file that isn't there yet.**

    ln -s obs/signs-000.txt map.png
    tmp/main --snapshots 2 --samples 4000 --data obs --out map.png

- Right: it's refused before observing, as `--out obs/signs-000.txt` is, and as the same link is once
  its target exists. NOTES.md refuses a picture that could replace an observation's files or add to
  them.
- Seen: it exits with 0 and no warning, obs/signs-000.txt is a PNG, and those signs are lost. A link
  to signs-009.txt in an earlier observation's folder likewise adds that file to it, against rule 8.

### For the owner to decide

README.md names each of these gaps, at least in part, but they could mislead a student.

- **A sidelobe can count as finding a source, even with the default array.**
  `--plant 5,-3,1 --plant -3.02,2.28,1e-9` says "Found 2 of 2 sources", though the second is a
  billionth as bright. `--progress` counts it too. After `--clean` it's rightly not found.
- **Four antennas in one snapshot can miss a lone bright source.**
  `--antennas 4 --snapshots 1 --samples 1000000 --noise 1 --plant 12.40,20.63,1 --clean` finds 0 of 1,
  and cleaning makes ten false detections. The brightest is 5.7' from the source, on a sidelobe that's
  98% as high. Of 200 random places, 6 were missed before cleaning and 10 after. With 3, 5 or 6
  antennas, or two snapshots, none was. Is rule 4 meant to hold for so small an observation?
- **Cleaning can invent sources.** README.md's own example, with 16 lags and no noise, makes 11 false
  detections of up to 0.05. With the default array or the default noise, that source gave none.
- **Noise reaches 5 times its level more often in a very short run.** `--sources 0 --clean` with
  `--samples 549 --snapshots 1` made a detection for 13 seeds of 600. With 80,000 samples in 16
  snapshots it was 2 of 600, which fits README.md's one in 200.

### What I tried

- About 3,200 random runs, with the least lags and samples, sources in corners and on top of each
  other, extreme noise and brightness, and cleaning. Each was repeated with `--progress`, other
  threads and `--data`. None panicked, the reports and pictures were the same, and the last row found
  what the report did.
- Recounting 121,842 saved counts from the saved signs, at lengths around word and chunk boundaries.
- About 4,200 skies of one or two bright sources. They were missed only where sidelobes rival sources:
  with two antennas and up to 16 snapshots, or up to eight antennas and up to four snapshots.
- Odd numbers and paths on the command line, links, devices, full output, an interrupt, and four runs
  at once in one folder.
- 1,000 antennas or sources, 20,000 lags, 7,000 snapshots and 5 billion samples, none of which took
  over 35 s. With about ten rows of progress, the two heavy observations took under 1.5 MB more, and
  about the same time.
- Not tried: a disk without locks, a processor without AVX-512, and file permissions.
