# skymap

Shows how a picture of the radio sky emerges from streams that look like pure noise. It simulates a
telescope array that keeps only the sign of each sample, correlates the signs by XOR and population
count, and turns the counts into a map.

    stet build -o tmp/skymap
    tmp/skymap --out tmp/map.png

That runs 12 antennas with 4 million samples each, at 48 lags, in about a second on four cores. It
prints some raw signs, one pair's counts, the map as text, and the map's peaks beside what was
planted:

    The brightest peaks        What was planted
       east   north  bright       east   north  bright   off by
     -11.42   15.88    1.00     -11.42   15.87    1.00    0.01'
      19.88  -20.99    0.80      19.88  -21.00    0.80    0.01'

In the picture, north is up, east is to the left, and a ring marks each planted source.

## Things to try

    tmp/skymap --antennas 2 --snapshots 1 --sources 1   # one pair sees only stripes
    tmp/skymap --snapshots 1                            # with no rotation, sidelobes rival sources
    tmp/skymap --noise 1000                             # the noise hides the faintest source,
    tmp/skymap --noise 1000 --samples 100000000         # until you listen for longer
    tmp/skymap --plant 1,0,1 --plant -1,0,1             # two sources that are too close to resolve
    tmp/skymap --samples 100000 --data tmp/data         # saves the signs and counts as text

`--plant` takes arcminutes east, arcminutes north and a brightness. `--help` lists every option.

## How it works

| Step | In src/ | What it does |
|-|-|-|
| Array | telescope.stet | Antennas on a spiral up to 300 m across, at 50° north, follow a field at declination 65° for 12 hours. They take 500 million samples a second, of the band from 1300 to 1550 MHz. |
| Signals | sky.stet, receivers.stet | Each source is Gaussian noise, which reaches each antenna with its own delay and phase. Each receiver adds noise of its own. |
| Signs | signs.stet | Only the sign of each voltage is kept, 64 to a word. |
| Counts | correlator.stet | XOR and population count give each pair's disagreements at each lag. Threads share the pairs, and the chunks of each pair. |
| Spectra | spectrum.stet | If d of n signs disagree, the voltages' correlation is sin(π/2 × (1 − 2d/n)). A Fourier transform turns lags into frequencies. |
| Map | imaging.stet | Each pair paints stripes on the sky, which add up only where there's a source. This step is never told what was planted. Sidelobes aren't cleaned away. |

observation.stet runs those steps for each snapshot. The Earth stands still during a snapshot, and
there's no atmosphere, interference or error in the instruments.

## What's proved, and what's tested

Proved, for every call that returns:
- Joining two words at any shift gives the right 64 bits. Choosing the words and the shift is only
  tested.
- The range of samples that's worked out for a lag has exactly those that have a partner, and
  cutting it into chunks puts each of them in exactly one.
- The list of pairs has every two antennas exactly once.
- The snapshots' shares add up to the number of samples that was asked for.

Only tested:
- **Counts.** The loop that counts, and the adding up of chunks, are compared with a plain version
  that takes samples singly, at generated lengths, lags and chunk sizes. test/recount.py also
  recounts the built program's own signs.
- **Threads.** test/threads.sh checks that the signs, counts and report are the same, byte for byte,
  with a limit of 1, 2, 3 or 64 threads.
- **Sources** that are bright and well apart appear within the resolution of where they were planted,
  at about their relative brightness. The map is also compared with a direct Fourier sum, and the
  signals with theory.
- Everything else, including the geometry, the text and the PNG file.

Indexes and integer arithmetic that the compiler can't prove safe are checked at run time.
