# Notes

## Rules that must always hold
1. Every count is the one I'd get by comparing the samples singly, at any lag and any length, and
   across word and chunk boundaries.
2. The counts are the same however many threads ran, and so is everything made from them.
3. Every pair of antennas is counted once, and every sample that I asked for is taken.
4. A bright source that stands apart appears where it was planted, to within the array's resolution.
   Where sidelobes rival sources it's on the map there, but the listed peaks and cleaning may miss it.
5. A source that's half as bright looks about half as bright, although only signs were kept.
6. The map and the detections come from the counts and the array's geometry alone, and never from
   what was planted or how many sources there are.
7. A peak or a detection never stands for a source if it's under 5 times the noise level, or if the
   source has under a quarter of its brightness.
8. Cleaning loses no light and invents none: the leftover, plus the map that each detection alone
   would make, is the uncleaned map, to within rounding.
9. Cleaning always ends, within its limit, and the reason that it gives for stopping is true.
10. A row of `--progress` is for the observation's first snapshots, whichever finish first. The last
    is for the report's own uncleaned map, and finds as many sources as the report says for that map.
    Asking for the rows changes nothing else in the report, the picture or the saved data.
11. Saving never changes an earlier observation or adds to it. Signs and counts go only in the folder
    that the run found free, whatever happens to its name meanwhile, and no link lets a picture replace
    or create a file that's named like an observation's.
12. A run that's refused leaves my files as they were.
13. Outside `--out` and `--data`, the program reads only to follow a picture's links. The opt-outs
    that this needs stay in src/links.stet.

## Other rules that a user would notice

### Observing
- An antenna's samples are for the whole observation, and are split among its snapshots.
- The resolution is the wavelength at the middle of the band over the longest baseline.
- At lag L, sample i of the first antenna is compared with sample i + L of the second. Samples with
  no partner in the same snapshot are left out, so the number compared depends on the lag.
- A pair's lags are centered on the delay of the middle of the field, so they move as the Earth turns.
- Each snapshot needs at least 501 more samples than there are lags, since light can take almost
  that many to cross the array. There are at least 16 lags, so that they cover the whole field.
- Nothing has an upper limit but the machine's time and memory. Signs are forgotten once they're
  counted, but with `--data` one whole snapshot is in memory. The spectra take time in proportion to
  the square of the number of lags.
- A voltage of exactly zero counts as positive.
- The same options give the same output. The seed is 1 unless it's given.
- Invented sources fade from 1 to 0.4, and are at least 14 arcminutes apart unless the sky is crowded.

### The report
- The map's brightest pixel is 1, even if it's only noise.
- The noise level is for the middle pixel, with every toss independent, and is scaled as the map is.
  It comes from the counts and how they're combined, and never from `--noise` or what was planted.
- The report lists one more peak than there are sources. A source is found if one of those stands for
  it. Not finding one isn't an error.
- A peak's brightness is that of its brightest pixel, and the brightest peak takes its source first.
  The two brightnesses are compared as the table scales them, but before rounding.
- A number that prints as zero has no minus sign.
- A blank line follows the table of progress. Its numbers have no commas, and a column widens if one
  needs the room.

### Cleaning
- A detection is equally bright in every channel. Its brightness is zero or more, and it's anywhere on
  the map, up to 32 arcminutes out along each axis.
- Of the leftover's pixels that tie for brightest, cleaning takes the first in reading order.
- The cleaned map and its noise level are scaled as the detections are, so a pixel can be above 1.
  With no detections, the cleaned map is the uncleaned one, and the report ends with the line that says
  why cleaning stopped.
- The report lists every detection, even one of brightness zero, brightest first, and of ties the
  earlier. They're matched with sources and labeled as peaks are.
- If fitting takes a detection under 5 times the noise level, the picture's shades are chosen as if
  it were at 5 times that level. One whose brightness is zero has no say in the shading.

### Saving
- For each snapshot, `--data` writes signs-NNN.txt, with a line of + and - for each antenna, and
  counts-NNN.csv. A folder holds an observation if anything directly in it has such a name, of three or
  more digits, even from a run that was interrupted. Other files are left alone.
- A run waits for any other that's saving in its `--data` folder, and only then looks at the folder.
- A run whose folder is removed stops at its next save, with no report and an error that names the
  folder. Removing it after the last snapshot is saved doesn't fail the run.
- The picture goes to the name that `--out` gave, even if that was in a `--data` folder that has since
  been renamed.
- A final `/.` makes no difference to `--data`.
- `--out` is refused if its folder is missing or can't be written to, or if it's a folder or a file
  that can't be replaced. It may be in a folder that `--data` makes, and it replaces an older picture.
  If saving fails at the end anyway, the error comes after the report.
- A link to a name like an observation's is refused whether or not that file exists. The links are
  checked again as the picture is saved, and if they've changed to lead there, saving fails.
- A folder's name isn't one that links lead through, so a picture may go in a folder named
  counts-007.csv.

### Refusals and exit codes
- These are mistakes on the command line: `--sources` with `--plant`, no sources with no noise,
  `--clean-limit` without `--clean`, and `--clean-limit` or `--progress` under 1.
- A run that's refused before observing prints nothing on standard output. It may leave empty
  `--data` folders.
- The exit code is 2 for a mistake on the command line, which comes first. It's 1 if `--data` or
  `--out` is refused, or if the report, the picture or the data can't be written. It's 101 if
  `--help` can't be, and 102 if memory runs out.
