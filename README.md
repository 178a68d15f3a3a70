# skymap

skymap shows students of radio astronomy how a picture of the sky emerges from streams that look like
pure noise. It invents a sky, and simulates a telescope array that keeps only the sign of each sample.
Then it correlates the signs by XOR and population count, and turns the counts into a map.

To build it and make a map, run these from the project's folder:

    stet build -o tmp/skymap
    tmp/skymap --out tmp/map.png

That observes with 12 antennas of 4 million samples each, at 48 lags, and takes 0.1 s on four cores.
It prints a report with some raw signs, one pair's counts and the map as text. The report ends with the
map's peaks beside what was planted:

    The brightest peaks        What was planted
       east   north  bright       east   north  bright   off by
     -11.42   15.88    1.00     -11.42   15.87    1.00    0.01'
      19.88  -20.99    0.80      19.88  -21.00    0.80    0.01'
     -16.91  -19.55    0.63     -16.91  -19.54    0.63    0.02'
       3.19   13.66    0.51       3.15   13.65    0.50    0.04'
     -15.11    1.05    0.40     -15.08    1.11    0.40    0.06'
     -19.25   21.50    0.07      (noise or a sidelobe)

    Found 5 of 5 sources to within the resolution.

It also saves the map as a picture, in tmp/map.png. North is up, east is to the left, and a ring marks
each planted source.

## Reading the peaks

Places are in arcminutes from the middle of the map. A *sidelobe* is a false spot that a real source
makes elsewhere on the map, because the array has so few antennas.

A map's *noise level* is the standard deviation that a pixel would have if every sign were a coin
toss. A peak under 5 times that is listed as `(too faint to tell from noise)`, and stands for no
source. Any other stands for the nearest source within the resolution that isn't yet taken, and has at
least a quarter of the peak's brightness. Of sources that are equally near it takes the brightest, and
then the first planted. If there's none, it's `(noise or a sidelobe)`.

- **A sidelobe can still fall on a source by chance, and count as finding it,** since sidelobes are
  no part of the noise level. That's likeliest with few antennas or snapshots, or many sources.
- **Where sidelobes rival sources, a bright source can be missed,** as with four antennas in one
  snapshot. It's on the map where it was planted, but the listed peaks and cleaning may pass it over.
- **Noise itself reaches 5 times its level** somewhere in about one map of 200, but seldom on a source.
  It does so more often in the shortest runs: about one map of 50, with 549 samples in one snapshot.

## Things to try

    tmp/skymap --antennas 2 --snapshots 1 --sources 1   # one pair sees only stripes
    tmp/skymap --snapshots 1                            # with no rotation, sidelobes rival sources
    tmp/skymap --noise 1000                             # the noise hides the faintest source,
    tmp/skymap --noise 1000 --samples 100000000         # until you listen for longer
    tmp/skymap --plant 1,0,1 --plant -1,0,1             # two sources that are too close to resolve
    tmp/skymap --samples 100000 --data tmp/data         # saves the signs and counts as text

`--plant` takes arcminutes east, arcminutes north and a brightness. `--help` lists every option.

## Saving

`--data` saves each snapshot's signs and counts as text. It refuses a folder that already holds an
observation, so give each run a folder of its own. A run keeps to the folder that it checked. If you
rename that, the run goes on saving there. If you remove it while there are snapshots to save, the run
stops with an error.

`--out` saves the picture. It refuses a name like an observation's files, signs-NNN.txt or
counts-NNN.csv, and a link that leads through or ends at one. Following those links is the only reason
that package.stet lets the program read anywhere.

Both are checked before observing. If the picture can't be saved after all, as on a full disk, you
still get the report.

- **Signs under another name aren't protected.** If you move signs-000.txt to kept.txt, nothing can
  tell that it holds signs, even if you leave a link to it. `--out kept.txt` replaces them.
- **Printing the report to the picture's own file loses the report,** as in `--out result > result`.
- **On a disk that has no locks, two runs mustn't start in one folder at once,** since both could find
  it free.
- **Checking the links and saving the picture are separate steps,** so a program that keeps changing
  the links at that very instant could get past the check.

## Watching the map emerge

`--progress N` shows the sources climbing out of the noise:

    tmp/skymap --noise 1000 --samples 8000000 --progress 16

The report then has this just before its map, with a row for every N snapshots and one for them all:

    The map emerges as the snapshots add up.

      snapshots  noise level  found
             16       0.1362      2
             32       0.0950      4
             48       0.0786      4
             64       0.0689      5

A row is for the uncleaned map of that many snapshots, scaled so that its brightest pixel is 1. They're
always the observation's first ones, whichever the threads finish first. `found` counts the sources
that this map's peaks find, and it can fall as well as rise.

## Cleaning

A bright source's sidelobes bury its faint neighbors, however long you listen. `--clean` takes them
away. Here the usual map shows only the first of four sources:

    tmp/skymap --clean --samples 40000000 --out tmp/map.png \
      --plant 5,-3,1 --plant -15,12,0.03 --plant 20,20,0.02 --plant -8,-20,0.01

After the usual report come the reason that cleaning stopped, the cleaned map as text, and last this:

    The detections             What was planted
       east   north  bright       east   north  bright   off by
       5.00   -3.00   1.000       5.00   -3.00   1.000    0.00'
     -14.99   12.01   0.031     -15.00   12.00   0.030    0.01'
      19.98   20.07   0.022      20.00   20.00   0.020    0.07'
      -8.05  -20.03   0.010      -8.00  -20.00   0.010    0.05'

    Found 4 of 4 sources after cleaning.

A *detection* is a point source that's fitted to the pairs' spectra, and the *leftover* is the map of
what the detections don't explain. Each round adds a detection at the leftover's brightest pixel, and
then adjusts all of the places and brightnesses to the nearest least-squares fit. Cleaning stops at
the first of these that applies:

1. `noise`: that pixel is under 5 times the noise level.
2. `floor`: it's under 0.005 of the uncleaned map's brightest pixel.
3. `limit`: there are already `--clean-limit N` detections, or 50.

The *cleaned map* is the leftover, plus a round Gaussian for each detection that's as wide at half
height as the resolution. The brightest detection is 1. The picture has the usual map on the left, and
the cleaned one on the right, shaded so that its faintest detection is plain to see.

- **Where the counts settle a fit, it's right to the digits printed.** That's the best fit to noisy
  counts, so it can still differ from what was planted.
- **Where they can't, as with one pair's stripes, you get one of many fits.** It's no worse than before
  adjusting, but its places may mean little.
- **Few lags or almost no noise can leave false detections.** A real source's spectra aren't quite
  those of a detection, and cleaning takes the difference for more sources. To see that, try
  `--clean --plant 29,-29,1 --noise 0 --lags 16 --antennas 4 --snapshots 2`.

## How it works

| Step | In src/ | What it does |
|-|-|-|
| Array | telescope.stet | Antennas on a spiral up to 300 m across, at 50° north, follow a field at declination 65° for 12 hours. They take 500 million samples a second, of the band from 1300 to 1550 MHz. |
| Signals | sky.stet, receivers.stet | Each source is Gaussian noise, which reaches each antenna with its own delay and phase. Each receiver adds noise of its own. |
| Signs | signs.stet | Only the sign of each voltage is kept, 64 to a word. |
| Counts | correlator.stet, correlator/ | XOR and population count give each pair's disagreements at each lag. Signs are counted as they arrive, a chunk at a time. |
| Spectra | spectrum.stet | If d of n signs disagree, the voltages' correlation is sin(π/2 × (1 − 2d/n)). A Fourier transform turns lags into frequencies. |
| Map | painting.stet, imaging.stet | Each pair paints stripes on the sky, which add up only where there's a source. This step is never told what was planted. |
| Cleaning | cleaning.stet, fitting.stet | With `--clean`, point sources are fitted to the spectra by Newton's method, and subtracted. This step isn't told what was planted either. |

main.stet reads the command line with options.stet, which makes a plan. snapshot.stet takes one snapshot
through the steps before cleaning, and observation.stet adds the snapshots up into the map. peaks.stet
then compares the map with what was planted, and report.stet and picture.stet show it.

The Earth stands still during a snapshot, and there's no atmosphere, interference or error in the
instruments.

## How it's made fast

Each thread takes a snapshot of its own. With `--data`, or with too few snapshots to go round, the
threads share a snapshot's antennas, pairs and rows of the map.

- **Noise.** draws.stet, ziggurat.stet and normals.stet make the numbers of the library's
  `Rng.normal` in vector lanes, to within a millionth. They depend on how that function works, and
  their tests fail if a new Stet changes it.
- **Voltages.** convolution.stet filters the sources by fast Fourier transform. That gives an
  estimate of each voltage, and one that's too near zero to trust is worked out exactly. The margin
  is over 30 standard deviations of the rounding error, which is a matter of statistics and not a
  strict bound.
- **Counts** are taken 512 samples and eight lags at a time.
- **The map** is painted in tiles of 16 pixels.

Here are two heavy observations, each saving its picture, on four cores with AVX-512. Without it
they take 3 and 6 times as long.

| Options | Time | Memory |
|-|-|-|
| `--samples 100000000 --noise 1000` | 1.0 s | 8.5 MB |
| `--antennas 27 --samples 8000000 --snapshots 144 --lags 96 --sources 12` | 0.7 s | 13 MB |

`--progress` with ten rows adds 1 to 1.5 MB to each, and too little time to measure. A row takes about
a millisecond, and only one is made at a time, so 30,000 of them take half a minute.

`--clean` keeps every pair's spectrum from every snapshot, and paints the whole map again for each
detection. The default observation then takes 0.3 s and 22 MB. The 27 antennas take 7 s and 81 MB, or
40 s if there are enough sources for 50 detections. Fitting takes over as the detections grow, so
the default array needs 11 s for 100 of them, and a minute for 176.

## What's proved, and what's tested

`stet prove` checks the proofs, and `stet test --thorough --scripts` runs the tests. The scripts in
slow/ try full-sized observations, and are run by hand.

These are **proved** of the source code, for every call that returns:

- Every count is the one that comparing the signs singly would give, at any length and lag, across
  word and chunk boundaries, and on any number of threads.
- Each snapshot counts every two antennas once, at as many consecutive lags as its plan asks for.
- Snapshots start in order, with none skipped or repeated, and their seeds don't depend on the threads.
  Their shares of the samples add up to the plan's number.
- A peak or a detection is never matched with a source if it's under 5 times the noise level, or if the
  source has under a quarter of its brightness.
- No row of progress appears twice, and the last is for the observation's own uncleaned map.
- Cleaning keeps to its limit, and its reason for stopping is the first that applies to its leftover.
- Adjusting the detections never adds or drops one, or makes the program's measure of their fit worse.
- A run that the first checks of `--data` or `--out` refuse doesn't observe, save or print a report.
- Signs and counts are saved only through the open folder that was found free.
- Once there's a map, the command tries to print, even if the picture can't be saved.

Everything else is **only tested**. That includes:

- **The whole run.** It ends without a panic, the options reach the proved code, and that code's
  answers are printed and saved correctly. A script also recounts the built program's saved signs.
- **Signs.** They match a plain version's. They're the same on any number of threads, and so are the
  report and the picture.
- **The map.** It's made from every snapshot's counts, at the right lags, without knowing what was
  planted. Bright, well-separated sources appear in place, at about their relative brightness.
- **Peaks and progress.** The noise level, the peaks, the choice among sources and the number found are
  right, in the report and in each row.
- **Cleaning.** The leftover loses no light and invents none, and the fit is the nearest least-squares
  one.
- **Saving.** The right runs are refused, and they change no file. An earlier observation stays as it
  was, despite runs that start at once, renamed or removed folders, and links.
