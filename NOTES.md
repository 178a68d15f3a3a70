# Notes

## Open questions about the spec
- Is a folder's name one that a picture's links "lead through"? I took it to mean only the links' own
  names and the file at their end, since saving can't replace a folder. So a link to
  counts-007.csv/map.png works, as `--out counts-007.csv/map.png` does.

## Rules that must always hold
1. Every count is the one I'd get by comparing the samples singly, at any lag and any length, and
   across word and chunk boundaries.
2. The counts are the same however many threads ran, and so is everything made from them.
3. Every pair of antennas is counted once, and every sample that I asked for is taken.
4. A bright source that stands apart appears where it was planted, to within the array's resolution.
   Where sidelobes rival sources it's on the map there, but the listed peaks and cleaning may miss it.
5. A source that's half as bright looks about half as bright, although only signs were kept.
6. The picture is made from the counts and the array's geometry alone, and never from what was
   planted.
7. A peak or a detection under 5 times the noise level never counts as a found source.
8. Saving an observation never changes an earlier one's signs or counts, or adds to them.
9. A run that's refused leaves my files as they were.
10. Cleaning loses no light and invents none: the leftover, plus the map that each detection alone
    would make, is the uncleaned map, to within rounding.
11. Detections come from the counts and the geometry alone, never from what was planted or how many
    sources there are, and are the same on any number of threads.
12. Cleaning always ends, within its limit, and the reason that it gives for stopping is true.
13. The last row of `--progress` is for the report's own uncleaned map, and finds as many sources as
    the report says for that map.
14. Asking for progress changes nothing else in the report, the picture or the saved data.
15. A run saves signs and counts only in the folder that it found free, whatever happens to that
    folder's name meanwhile.
16. No link lets a picture replace or create a file that's named like an observation's.
17. A peak or a detection never stands for a source under a quarter of its own brightness.
18. A row of `--progress` is for the observation's first snapshots, whichever finish first.

## Other rules that a user would notice
- An antenna's samples are for the whole observation, and are split among its short snapshots.
- The resolution is the wavelength at the middle of the band over the longest baseline.
- At lag L, sample i of the first antenna is compared with sample i + L of the second. Samples with
  no partner in the same snapshot are left out, so the number compared depends on the lag.
- A pair's lags are centered on the delay of the middle of the field, so they move as the Earth turns.
- Each snapshot needs at least 501 more samples than there are lags, since light can take almost
  that many to cross the array. There are at least 16 lags, so that they cover the whole field.
- Nothing has an upper limit but the machine's time and memory. Each thread works on one snapshot
  at a time, and forgets signs once they're counted. With `--data`, one whole snapshot is in memory.
  The spectra take time in proportion to the square of the number of lags.
- A voltage of exactly zero counts as positive.
- The same options give the same output. The seed is 1 unless it's given.
- Invented sources fade from 1 to 0.4, and are at least 14 arcminutes apart unless the sky is crowded.
- `--sources` and `--plant` can't be mixed, and a run with no sources and no noise is refused.
- The map's brightest pixel is 1, even if it's only noise.
- A map's noise level is the standard deviation that its middle pixel would have if every sign were
  an independent coin toss, scaled as the map is. It comes from the counts and how they're combined,
  and never from `--noise` or what was planted. Sidelobes are no part of it.
- The report lists one more peak than there are sources. A source is found if one of those stands for
  it. Not finding one isn't an error.
- Peaks take their sources brightest first, one each, if they have a pixel of at least 5 times the
  noise level. A peak may take any source within the resolution that isn't yet taken, and has at least
  a quarter of its brightness, as the table scales the two but before rounding. Of those it takes the
  nearest, then the brightest, then the first planted. With none, it's `(noise or a sidelobe)`.
- With `--clean`, a detection is a point source that's equally bright in every channel. Its
  brightness is zero or more, and it's anywhere on the map, up to 32 arcminutes out along each axis.
- Of the leftover's pixels that tie for brightest, cleaning takes the first in reading order.
- The cleaned map, the detections and their noise level are scaled so that the brightest detection
  is 1, so a pixel can be above 1. With no detections, the cleaned map is the uncleaned one, and the
  report ends with the line that says why cleaning stopped.
- The report lists every detection, even one of brightness zero, brightest first, and of ties the
  earlier. They're matched with sources and labeled as peaks are.
- If fitting takes a detection under 5 times the noise level, the picture's shades are chosen as if
  it were at 5 times that level. One whose brightness is zero has no say in the shading.
- `--clean-limit` under 1, or without `--clean`, is a mistake on the command line.
- `--progress N` has one row for each multiple of N below the number of snapshots, and one for them
  all. A row has its own map's noise level and found sources, and that map is never cleaned.
- The table of progress and a blank line come just before the map, in the report that's printed at
  the end. Its numbers have no commas, and a column widens if one needs the room.
- `--progress` under 1 is a mistake on the command line.
- A number in the report that prints as zero has no minus sign.
- `--data` writes signs-NNN.txt, with a line of + and - for each antenna, and counts-NNN.csv, for each
  snapshot. Before observing, it refuses a folder that directly holds anything with such a name, of
  three or more digits, even from a run that was interrupted. Other files are left alone.
- A run waits for any other that's saving in its `--data` folder, and only then looks at the folder.
  On a disk that has no locks it can't wait, so two runs there mustn't start at once.
- If the `--data` folder is renamed, the run goes on saving there. If it's removed before the last
  snapshot is saved, the run stops at its next save, with exit code 1, no report and an error that
  names the folder. The picture still goes to the name that `--out` gave, even in that folder.
- A final `/.` makes no difference to `--data`.
- Before observing, `--out` is refused if its folder is missing or can't be written to, or if it's a
  folder or a file that can't be replaced. It may be in a folder that `--data` makes, and it replaces
  an older picture. If saving fails at the end anyway, the whole report is printed, and then the error.
- A picture named like an observation's files, signs-NNN.txt or counts-NNN.csv, is refused before
  observing, since it could replace one of them or add to them. So is one whose links lead through or
  end at such a name, whether or not that file exists. The links are checked again as the picture is
  saved, and if they've changed to lead there, saving fails.
- A run that's refused before observing prints nothing on standard output. It may leave empty
  `--data` folders.
- The exit code is 2 for a mistake on the command line, which comes first. It's 1 if `--data` or
  `--out` is refused, or if the report, the picture or the data can't be written. It's 101 if
  `--help` can't be, and 102 if memory runs out.
