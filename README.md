# skymap

Shows how a picture of the radio sky emerges from streams that look like pure noise. It simulates a
telescope array that keeps only the sign of each sample, correlates the signs by XOR and population
count, and turns the counts into a map.

    stet build -o tmp/skymap
    tmp/skymap --out tmp/map.png

That runs 12 antennas with 4 million samples each, at 48 lags, in 0.1 s on four cores. It
prints some raw signs, one pair's counts, the map as text, and the map's peaks beside what was
planted:

    The brightest peaks        What was planted
       east   north  bright       east   north  bright   off by
     -11.42   15.88    1.00     -11.42   15.87    1.00    0.01'
      19.88  -20.99    0.80      19.88  -21.00    0.80    0.01'

In the picture, north is up, east is to the left, and a ring marks each planted source.

A map's *noise level* is the standard deviation that a pixel would have if every sign were a coin
toss. A peak under 5 times that is listed as `(too faint to tell from noise)`, and stands for no
source. Any other stands for the nearest source within the resolution that isn't yet taken, and has at
least a quarter of the peak's brightness. Of sources that are equally near it takes the brightest, and
then the first planted. If there's none, it's `(noise or a sidelobe)`.

- **A sidelobe can still fall on a source by chance, and count as finding it,** since sidelobes are
  no part of the noise level. That's likeliest with few antennas or snapshots, or many sources.
- **Where sidelobes rival sources, a bright source can be missed,** as with four antennas in one
  snapshot. It's on the map where it was planted, but the listed peaks and cleaning may pass it over.
- **Noise itself reaches 5 times its level** somewhere in about one map of 200, but seldom on a source.
  It does so more often in the shortest runs: about one map of 50, with 549 samples in one snapshot.

## Things to try

    tmp/skymap --antennas 2 --snapshots 1 --sources 1   # one pair sees only stripes
    tmp/skymap --snapshots 1                            # with no rotation, sidelobes rival sources
    tmp/skymap --noise 1000                             # the noise hides the faintest source,
    tmp/skymap --noise 1000 --samples 100000000         # until you listen for longer
    tmp/skymap --plant 1,0,1 --plant -1,0,1             # two sources that are too close to resolve
    tmp/skymap --samples 100000 --data tmp/data         # saves the signs and counts as text

`--plant` takes arcminutes east, arcminutes north and a brightness. `--help` lists every option.

## Saving

`--data` refuses a folder that already holds an observation, so give each run a folder of its own. A
run keeps to the folder that it checked. If you rename that, the run goes on saving there. If you
remove it while there are snapshots to save, the run stops with an error. On a disk that has no locks,
don't start two runs in one folder at once.

`--out` refuses a name like an observation's files, signs-NNN.txt or counts-NNN.csv, and a link that
leads through or ends at one. Following those links is the only reason that package.stet lets the
program read anywhere.

Both are checked before observing. If the picture can't be saved after all, as on a full disk, you
still get the report.

- **Signs under another name aren't protected.** If you move signs-000.txt to kept.txt, nothing can
  tell that it holds signs, even if you leave a link to it. `--out kept.txt` replaces them.
- **Printing the report to the picture's own file loses the report,** as in `--out result > result`.

## Watching the map emerge

`--progress N` shows the sources climbing out of the noise:

    tmp/skymap --noise 1000 --samples 8000000 --progress 16

The report then has this just before its map, with a row for every N snapshots and one for them all:

    The map emerges as the snapshots add up.

      snapshots  noise level  found
             16       0.1362      2
             32       0.0950      4
             48       0.0786      4
             64       0.0689      5

A row is for the uncleaned map of that many snapshots, scaled so that its brightest pixel is 1. They're
always the observation's first ones, whichever the threads finish first. `found` counts the sources
that this map's peaks find, and it can fall as well as rise.

## Cleaning

A bright source's sidelobes bury its faint neighbors, however long you listen. `--clean` takes them
away. Here the usual map shows only the first of four sources:

    tmp/skymap --clean --samples 40000000 --out tmp/map.png \
      --plant 5,-3,1 --plant -15,12,0.03 --plant 20,20,0.02 --plant -8,-20,0.01

After the usual report come the reason that cleaning stopped, the cleaned map as text, and this:

    The detections             What was planted
       east   north  bright       east   north  bright   off by
       5.00   -3.00   1.000       5.00   -3.00   1.000    0.00'
     -14.99   12.01   0.031     -15.00   12.00   0.030    0.01'
      19.98   20.07   0.022      20.00   20.00   0.020    0.07'
      -8.05  -20.03   0.010      -8.00  -20.00   0.010    0.05'

A *detection* is a point source that's fitted to the pairs' spectra, and the *leftover* is the map of
what the detections don't explain. Each round adds a detection at the leftover's brightest pixel, and
then adjusts all of the places and brightnesses to the nearest least-squares fit. Cleaning stops at
the first of these that applies:

1. `noise`: that pixel is under 5 times the noise level.
2. `floor`: it's under 0.005 of the uncleaned map's brightest pixel.
3. `limit`: there are already `--clean-limit N` detections, or 50.

The *cleaned map* is the leftover, plus a round Gaussian for each detection that's as wide at half
height as the resolution. The brightest detection is 1. The picture has the usual map on the left, and
the cleaned one on the right, shaded so that its faintest detection is plain to see.

- **Where the counts settle a fit, it's right to the digits printed.** That's the best fit to noisy
  counts, so it can still differ from what was planted.
- **Where they can't, as with one pair's stripes, you get one of many fits.** It's no worse than before
  adjusting, but its places may mean little.
- **Few lags or almost no noise can leave false detections.** A real source's spectra aren't quite
  those of a detection, and cleaning takes the difference for more sources. To see that, try
  `--clean --plant 29,-29,1 --noise 0 --lags 16 --antennas 4 --snapshots 2`.

## How it works

| Step | In src/ | What it does |
|-|-|-|
| Array | telescope.stet | Antennas on a spiral up to 300 m across, at 50° north, follow a field at declination 65° for 12 hours. They take 500 million samples a second, of the band from 1300 to 1550 MHz. |
| Signals | sky.stet, receivers.stet | Each source is Gaussian noise, which reaches each antenna with its own delay and phase. Each receiver adds noise of its own. |
| Signs | signs.stet | Only the sign of each voltage is kept, 64 to a word. |
| Counts | correlator.stet, correlator/ | XOR and population count give each pair's disagreements at each lag. Signs are counted as they arrive, a chunk at a time. |
| Spectra | spectrum.stet | If d of n signs disagree, the voltages' correlation is sin(π/2 × (1 − 2d/n)). A Fourier transform turns lags into frequencies. |
| Map | painting.stet, imaging.stet | Each pair paints stripes on the sky, which add up only where there's a source. This step is never told what was planted. |
| Cleaning | cleaning.stet, fitting.stet | With `--clean`, point sources are fitted to the spectra by Newton's method, and subtracted. This step isn't told what was planted either. |

observation.stet runs the steps before cleaning for each snapshot. The Earth stands still during a
snapshot, and there's no atmosphere, interference or error in the instruments.

## How it's made fast

Each thread takes a snapshot of its own. With `--data`, or with too few snapshots to go round, the
threads share a snapshot's antennas, pairs and rows of the map.

- **Noise.** draws.stet, ziggurat.stet and normals.stet make the numbers of the library's
  `Rng.normal` in vector lanes, to within a millionth. They depend on how that function works, and
  their tests fail if a new Stet changes it.
- **Voltages.** convolution.stet filters the sources by fast Fourier transform. That gives an
  estimate of each voltage, and one that's too near zero to trust is worked out exactly.
- **Counts** are taken 512 samples and eight lags at a time.
- **The map** is painted in tiles of 16 pixels.

Here are two heavy observations, each saving its picture, on four cores with AVX-512. Without it
they take 3 and 6 times as long.

| Options | Time | Memory |
|-|-|-|
| `--samples 100000000 --noise 1000` | 1.0 s | 8.5 MB |
| `--antennas 27 --samples 8000000 --snapshots 144 --lags 96 --sources 12` | 0.7 s | 13 MB |

`--progress` with ten rows adds 1 to 1.5 MB to each, and too little time to measure. A row takes about
a millisecond, and only one is made at a time, so 30,000 of them take half a minute.

`--clean` keeps every pair's spectrum from every snapshot, and paints the whole map again for each
detection. The default observation then takes 0.3 s and 22 MB. The 27 antennas take 7 s and 81 MB, or
40 s if there are enough sources for 50 detections. Fitting takes over as the detections grow, so
the default array needs 11 s for 100 of them, and a minute for 176.

## What's proved, and what's tested

The proofs are about calls that return, so it's only tested that a run ends and doesn't panic. It's
also only tested that the command line's numbers reach the proved code, and that its answers are
printed and saved correctly.

Proved:
- **Every count is the one that comparing samples singly would give.** That covers the number compared
  and the number that disagreed, at any length and any lag, and across word and chunk boundaries. The
  counts are for the signs that the antennas heard, which are the ones that `--data` is given to save.
  Passing the counts on to the map is only tested.
- **Every two antennas are counted exactly once** in each snapshot, at as many consecutive lags as
  were asked for. Where those lags are centered is only tested.
- **The same signs give the same counts on any number of threads,** and a snapshot's seed doesn't
  depend on the threads. That the signs themselves come out the same is only tested.
- **Snapshots are started in order, with none skipped or repeated.** Each listens for its whole share
  of the samples, and the shares add up to the number that was asked for. With `--data`, a run that
  succeeds is proved to take them all. Without it, each run checks at the end that the samples add up.
  That every snapshot gets into the map is only tested.
- **A peak or a detection under 5 times the noise level is never matched with a source,** and none is
  matched with a source under a quarter of its own brightness, where the brightest source is 1. Working
  out the noise level, finding and scaling the peaks, choosing among the sources that are bright
  enough and counting the matches are only tested.
- **No row of progress appears twice, and the last is for the observation's own uncleaned map.** It
  has that map's noise level, and counts the sources from that map's peaks. That the report counts the
  same number, and that the earlier rows have the right noise level and count, are only tested.
- **Cleaning keeps to its limit, and gives the true reason for stopping:** the first of the three that
  applies to its final leftover. Working out the leftover and its noise level is only tested.
- **Adjusting the detections never makes their fit worse,** by the program's own measure, and never
  adds or drops one. That this measure is the sum of squares, and that adjusting reaches the nearest
  best fit, are only tested.
- **A run that's refused** by the first checks of `--data` and `--out` doesn't observe, save a
  snapshot or the picture, or print the report. Which runs are refused, and that the checks themselves
  change no file, are only tested.
- **Signs and counts are saved only through the open folder** that was listed and had no name like an
  observation's, and never by a path. Which names those are, and that an open folder stays the same one
  when it's renamed or removed, are only tested.
- **Once there's a map, the command tries to print,** even if the picture can't be saved. That it
  prints the whole report is only tested.

`stet prove` lists one kind of assumption: where a claim runs some code again, that code returns. In
each case the program runs the same code itself, in `Window.copy_to`, cleaning, adjusting
or progress.

Only tested:
- **Counts, in the built program.** The proofs are about the source. test/recount.py recounts the
  program's own signs, which checks the real vector instructions.
- **Threads.** What a thread's working memory held before, and which antennas share it, make no
  difference to the signs. Snapshots can finish in any order. test/threads.sh checks that the signs,
  counts, report and picture are the same, byte for byte, with a limit of 1, 2, 3 or 64 threads. It
  checks a cleaned report and picture too, and the table of progress.
- **Signs** are compared with a plain version that works out every voltage. How near zero an estimate
  can be trusted is a matter of statistics, and not a strict bound: the margin is over 30 standard
  deviations of its rounding error.
- **A seed's signs, counts and picture** are what they were before the program was tuned.
  test/answers.sh checks eight observations and their reports byte for byte, and slow/answers.sh
  checks the two above. The map's pixels are rounded differently, far below what the report or the
  picture shows.
- **Sources** that are bright and well apart appear within the resolution of where they were planted,
  at about their relative brightness. test/sources.py checks that of the built program. The map is
  also compared with a direct Fourier sum and with a plain version, and the signals with theory.
- **The map** can be made again from the counts and the geometry, without knowing what was planted.
- **The noise level** is within 0.1% of a plain version's for the middle pixel, and within 5% of how
  widely all the pixels scatter in hundreds of maps of pure noise.
- **Progress** has a row for every N snapshots, which matches a map that's made afresh from their
  counts. Asking for it changes nothing else in the report, the picture or the saved data.
- **Cleaning loses no light and invents none.** On generated skies, the leftover and a plain version's
  map of each detection add up to the uncleaned map.
- **Detections** stay on the map with a brightness of zero or more, and no nudge betters their fit.
  test/refit.py fits the built program's again from its saved counts and the geometry, and gets the
  digits that were printed. Planting more sources that change no sign changes no detection.
- **Saving.** An earlier observation is never changed or added to, even by runs that start at once,
  so long as the disk has locks. That's tried on a simulated disk, and by test/saving.sh on a real one.
  So are renaming and removing the folder, which the simulation does before each file operation.
- **Links** don't take a picture to a name like an observation's, wherever it is in a chain of up to
  three, or whenever in the run such a link is made. But checking and saving are separate steps, so a
  program that keeps changing the links at that very instant could get past the check.
- **Large runs.** test/sizes.sh gives a minute each to very many sources, antennas, snapshots, lags
  and samples, to cleaning many antennas, snapshots, lags and detections, and to many rows of
  progress. slow/cleaning.sh times the cleaning of full-sized observations.
- Everything else, including the geometry, the text and the PNG file.

Indexes and integer arithmetic that the compiler can't prove safe are checked at run time.
