# Reviews

## 2027-01-07, of 71f053c

Two bugs, both in saving. I found none in the counts, the map or `--progress`.

### Bugs, worst first

**1. A run overwrites another's observation, if its `--data` folder is replaced while it runs.**

    tmp/main --snapshots 1 --samples 1000000 --sources 1000 --data run &   # takes a few seconds
    sleep 0.5; rm -r run                                                   # or: mv run run.old
    tmp/main --snapshots 2 --samples 4000 --data run                       # finishes first
    wait

- Right: `run` still holds the second run's observation, whole. Rule 8 in NOTES.md says that saving
  never changes an earlier observation, and README.md excepts only disks without locks.
- Seen: both runs exit with 0, and neither warns. The first replaces the second's signs-000.txt
  (24,012 bytes become 12,000,012) and counts-000.csv. Snapshot 001 is still the second's, so two
  skies look like one observation. With `mv` partway through three snapshots, the first run's files
  were also split between the two folders.

**2. The picture replaces saved signs, if `--out` is a link to a file that isn't there yet.**

    ln -s obs/signs-000.txt map.png
    tmp/main --snapshots 2 --samples 4000 --data obs --out map.png

- Right: it's refused before observing, as `--out obs/signs-000.txt` is, and as the same link is once
  its target exists. NOTES.md refuses a picture that could replace an observation's files or add to
  them.
- Seen: it exits with 0 and no warning, obs/signs-000.txt is a PNG, and those signs are lost. A link
  to signs-009.txt in an earlier observation's folder likewise adds that file to it, against rule 8.

### For the owner to decide

README.md names each of these gaps, at least in part, but they could mislead a student.

- **A sidelobe can count as finding a source, even with the default array.**
  `--plant 5,-3,1 --plant -3.02,2.28,1e-9` says "Found 2 of 2 sources", though the second is a
  billionth as bright. `--progress` counts it too. After `--clean` it's rightly not found.
- **Four antennas in one snapshot can miss a lone bright source.**
  `--antennas 4 --snapshots 1 --samples 1000000 --noise 1 --plant 12.40,20.63,1 --clean` finds 0 of 1,
  and cleaning makes ten false detections. The brightest is 5.7' from the source, on a sidelobe that's
  98% as high. Of 200 random places, 6 were missed before cleaning and 10 after. With 3, 5 or 6
  antennas, or two snapshots, none was. Is rule 4 meant to hold for so small an observation?
- **Cleaning can invent sources.** README.md's own example, with 16 lags and no noise, makes 11 false
  detections of up to 0.05. With the default array or the default noise, that source gave none.
- **Noise reaches 5 times its level more often in a very short run.** `--sources 0 --clean` with
  `--samples 549 --snapshots 1` made a detection for 13 seeds of 600. With 80,000 samples in 16
  snapshots it was 2 of 600, which fits README.md's one in 200.

### What I tried

- About 3,200 random runs, with the least lags and samples, sources in corners and on top of each
  other, extreme noise and brightness, and cleaning. Each was repeated with `--progress`, other
  threads and `--data`. None panicked, the reports and pictures were the same, and the last row found
  what the report did.
- Recounting 121,842 saved counts from the saved signs, at lengths around word and chunk boundaries.
- About 4,200 skies of one or two bright sources. They were missed only where sidelobes rival sources:
  with two antennas and up to 16 snapshots, or up to eight antennas and up to four snapshots.
- Odd numbers and paths on the command line, links, devices, full output, an interrupt, and four runs
  at once in one folder.
- 1,000 antennas or sources, 20,000 lags, 7,000 snapshots and 5 billion samples, none of which took
  over 35 s. With about ten rows of progress, the two heavy observations took under 1.5 MB more, and
  about the same time.
- Not tried: a disk without locks, a processor without AVX-512, and file permissions.

## 2027-01-07, of 398dca2

A second look at the same code, where the first review didn't go. Two more bugs, both in saving, and
both small. The two above aren't fixed yet. I found none in the counts, the map or cleaning.

### Bugs, worst first

**3. The picture replaces an earlier observation's signs, if that file is a link to another name.**

    tmp/main --snapshots 2 --samples 4000 --data obs
    mv obs/signs-000.txt kept.txt; ln -s ../kept.txt obs/signs-000.txt   # as if moved to a larger disk
    tmp/main --snapshots 2 --samples 4000 --out obs/signs-000.txt

- Right: it's refused before observing, as `--out obs/signs-001.txt` is. NOTES.md says that a picture
  named like an observation's files is refused, and rule 8 that earlier signs never change.
- Seen: it exits with 0 and no warning. The 24,012 bytes of signs are lost, and a PNG is in their place.
  This is the reverse of bug 2: here the link has the observation's name, and its target doesn't.

**4. `--data` refuses a good folder whose path ends in `/.`**

    mkdir empty; tmp/main --data empty/.

- Right: it saves there, as it does for `empty`, `empty/./` and `.`. The folder can be written to and
  holds no observation.
- Seen: it exits with 1, saves nothing, and names no folder: `skymap: "(an invalid path, such as one
  with a name that's empty, . or .., or contains a slash)": the path or the operation is invalid`.
  `--data new/.` fails likewise, after making `new`. No data is lost.

### For the owner to decide

- **A very faint source can get the credit for a bright one's peak.** Add a faint source to README.md's
  close pair: `--plant 1,0,1 --plant -1,0,1 --plant 0,0,0.001`. The peak of 1.00 is listed beside the
  source of 0.00, and both bright ones are "(not found)". `--plant 0,0,0.001 --plant 0,0,1` does the
  same, even after `--clean`, and swapping those two options swaps which is found. The count is right,
  and NOTES.md doesn't say which source a peak stands for. Should brightness have a say?
- **`--out result > result` loses the report,** with exit code 0, since the picture replaces the file
  that it's printed to. Should that be refused?

### What I tried

- Without AVX-512: 300 random runs of a `--no-avx512` build, with cleaning and progress, and one of the
  usual build under valgrind. The reports, pictures, signs and counts were the same, byte for byte.
- Fitting 800 random skies again from their saved counts, by test/refit.py's method. All 739 that it
  could settle agreed to the digits printed. It didn't converge on 15, and I left out 46 that had no
  detection, or one on the edge or of brightness 0.000.
- Cleaning 1,344 skies of clusters and close pairs, mostly with little or no noise. None panicked or
  took 2 s.
- Rule 5, on 700 skies with sources on edges and in corners, at 16 to 100 lags. After cleaning, a source
  of half the brightness was 0.485 to 0.514 of the other. Before it, sidelobes took that as far as 1.00
  with six antennas in one snapshot.
- 750 invented skies of up to eight sources with the default array, which found them all, and 700
  crowded ones, in none of which another pairing of peaks and sources would have found more.
- Injected faults: a disk without locks, syncs that fail, and threads that can't start. Also limits on
  file size and open files, closed standard streams, hard links, pipes, and names that aren't UTF-8.
- A run that's suspended for two minutes while saving, with another waiting for its folder, and a
  reader that's as slow. Also four kinds of signal, twelve runs sharing four cores, a 4.4 GB file of
  signs, 1,500 saved snapshots, and sizes that run out of memory.
- Not tried: file permissions, since I ran as root.
