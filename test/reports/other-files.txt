12 antennas up to 270 m apart listen at 21 cm, and resolve 2.7 arcminutes (').
Each keeps 100,000 signs, in 8 snapshots as the Earth turns.
In each snapshot, each pair is compared at 48 lags.

Alone, each antenna's signs look like coin tosses.

  antenna 0  +---+-----+-----+-----+---++++-+---+++-+-++-++--++-+-+--++--+-++
  antenna 1  --+-+-+++-++-++--+-+++---+-+-+--+----++--++---+--+--++-+-+--+++-
  antenna 2  +-+++--+---+-++-+++-++-+-++-----++++-+++----++++-+-+---+++--++-+

Two antennas disagree half of the time, except at lags near a source's delay.
Here are antennas 0 and 1, in the first snapshot.

    lag   compared  disagreed  correlation
      5     12,495      6,301      -0.0135              ####|
      6     12,494      6,264      -0.0043                 #|
      7     12,493      6,232       0.0036                  |#
      8     12,492      6,157       0.0224                  |######
      9     12,491      6,286      -0.0102               ###|
     10     12,490      6,311      -0.0166             #####|
     11     12,489      6,111       0.0336                  |#########
     12     12,488      6,013       0.0581                  |################
     13     12,487      6,284      -0.0102               ###|
     14     12,486      6,266      -0.0058                ##|
     15     12,485      6,296      -0.0135              ####|
     16     12,484      6,280      -0.0096               ###|
     17     12,483      6,288      -0.0117               ###|
     18     12,482      6,292      -0.0128              ####|
     19     12,481      6,320      -0.0200            ######|

All of the pairs together make a map, with north up and east to the left.
Its shades " .:-=+*#%@" run from 0 to 1.

      +-----------------------------------------------------------------+
      |                     .    ..      ...    ..    ...               |
  30' |      ..    ..            ..     ...     ..          .           |
      |      ...   ..                  .       ...   ..   ...       ... |
      |.                                  ...  ..   ....  ..       .... |
      |.                                 .....        ..  ..         .  |
      |.      ..       ...           .  ......            ...       ..  |
  20' |..     ..     .. ..           .  .....             ....          |
      |..            ..                          :==-.     ..           |
      |..     ...            ..    :::.         .*@@#:      . ......   .|
      |       ....        ..      .===:         .=##+:            .     |
      |       ...         ...     .-=-.                                 |
  10' |     ...           .                .              ...           |
      |.........                       ..     ..                      ..|
      |  .                    ........ ..     ..               ..    ...|
      | ...                 . ...... .     .                   ..       |
      |         ..          .         ...      ..   .---.   ..   ....   |
   0' |         ...                  ....   .....   .-=-.        ...    |
      |         ...     ..     ...    ..    ....      .            .    |
      |    ..          ...    ....           ...             ...   ..   |
      | .....           ..    ...            ....    ..       .         |
      | .....                 ..          ..      .  ..             ... |
 -10' |             ...           .....        . ...        ..      ... |
      |            ....          .....       ...   .        ..          |
      | ..         ....   ..   .          .....               ....      |
      |                   ..  .....      .....                  ..      |
      |                          ...     ....        .-++=.        .    |
 -20' |          :*##=.          ...    ....         .-*#+:             |
      |          :*##=.                 ...           .:-:.             |
      |   ..      ...         ....          . ....            .....    .|
      |   ...                 . ..          .  ...            .....   ..|
      |    ..                .                 ...            ..        |
 -30' |        .                ..            ....  ..         .        |
      |               ..        ..             ...                      |
      +-----------------------------------------------------------------+
        30'       20'       10'        0'      -10'      -20'      -30'

The brightest peaks        What was planted
   east   north  bright       east   north  bright   off by
 -11.50   15.86    1.00     -11.42   15.87    1.00    0.09'
  19.89  -21.04    0.81      19.88  -21.00    0.80    0.04'
 -16.74  -19.51    0.73     -16.91  -19.54    0.63    0.17'
   3.09   13.75    0.48       3.15   13.65    0.50    0.12'
 -14.94    0.95    0.39     -15.08    1.11    0.40    0.20'
   6.90    5.08    0.16      (noise or a sidelobe)

Found 5 of 5 sources to within the resolution.
