12 antennas up to 270 m apart listen at 21 cm, and resolve 2.7 arcminutes (').
Each keeps 1,000,000 signs, in 8 snapshots as the Earth turns.
In each snapshot, each pair is compared at 48 lags.

Alone, each antenna's signs look like coin tosses.

  antenna 0  --++----+---+--++--++-+--+-+-+--+-++--+-+-----+++-+-+++-+++++++-
  antenna 1  +++++-+++++--++-++-+-----++++---------++-+---++--+++-+---+++---+
  antenna 2  +-+-+--+--++--+-+-----+--++-++-+---+-+++-+++++-++--+++--++-++-++

Two antennas disagree half of the time, except at lags near a source's delay.
Here are antennas 0 and 1, in the first snapshot.

    lag   compared  disagreed  correlation
      5    124,995     63,660      -0.0292                ##|
      6    124,994     62,874      -0.0095                 #|
      7    124,993     64,013      -0.0381                ##|
      8    124,992     62,833      -0.0085                 #|
      9    124,991     62,924      -0.0108                 #|
     10    124,990     64,025      -0.0384               ###|
     11    124,989     52,607       0.2460                  |################
     12    124,988     59,831       0.0669                  |####
     13    124,987     68,555      -0.1518        ##########|
     14    124,986     62,841      -0.0087                 #|
     15    124,985     64,425      -0.0486               ###|
     16    124,984     62,856      -0.0091                 #|
     17    124,983     62,966      -0.0119                 #|
     18    124,982     62,318       0.0043                  |
     19    124,981     61,926       0.0142                  |#

All of the pairs together make a map, with north up and east to the left.
Its shades " .:-=+*#%@" run from 0 to 1.

      +-----------------------------------------------------------------+
      |                                    ...                          |
  30' |                         ...       ....                          |
      |                         ...        ..        ...                |
      |              ...                             ...                |
      |             ...                                                 |
      |                                                                 |
  20' |     ..                                           ....           |
      |     ..                                           ...            |
      |                                    ..                           |
      |                       ..                                        |
      |                                                  ..             |
  10' |                                                 ...             |
      |                      ..                                         |
      |                                                                 |
      | ....                                                  .         |
      |  ...                        .-===-.                             |
   0' |                 ..          :+%@%*:          ..                 |
      |                             .-+*+=.                        ...  |
      |         .                                                  .... |
      |                                                                 |
      |                                        ...                      |
 -10' |             ...                                                 |
      |             ...                                                 |
      |                                                                 |
      |                           ..                                    |
      |                                                          ..     |
 -20' |           ....                                           ...    |
      |                                                                 |
      |                                                 ..              |
      |                ...                             ...              |
      |                ...                   .         .                |
 -30' |                          ....       ....                        |
      |                          ....        .         ..               |
      +-----------------------------------------------------------------+
        30'       20'       10'        0'      -10'      -20'      -30'

The brightest peaks        What was planted
   east   north  bright       east   north  bright   off by
   0.08    0.00    1.00       1.00    0.00    1.00    0.92'
   4.51  -30.16    0.09      (noise or a sidelobe)
  -4.57   30.16    0.09      (noise or a sidelobe)
 -29.40   -3.35    0.09      (noise or a sidelobe)
  (not found)                -1.00    0.00    0.90
  (not found)                 0.00    0.00    0.00

Found 1 of 3 sources to within the resolution.

Cleaning made 2 detections, and stopped at the noise.
The noise level is 0.0013.

      +-----------------------------------------------------------------+
      |                                                                 |
  30' |                                                                 |
      |                                                                 |
      |                                                                 |
      |                                                                 |
      |                                                                 |
  20' |                                                                 |
      |                                                                 |
      |                                                                 |
      |                                                                 |
      |                                                                 |
  10' |                                                                 |
      |                                                                 |
      |                                                                 |
      |                                                                 |
      |                             .=***=:                             |
   0' |                             -%@@@%-.                            |
      |                             :+%%%*:                             |
      |                                                                 |
      |                                                                 |
      |                                                                 |
 -10' |                                                                 |
      |                                                                 |
      |                                                                 |
      |                                                                 |
      |                                                                 |
 -20' |                                                                 |
      |                                                                 |
      |                                                                 |
      |                                                                 |
      |                                                                 |
 -30' |                                                                 |
      |                                                                 |
      +-----------------------------------------------------------------+
        30'       20'       10'        0'      -10'      -20'      -30'

The detections             What was planted
   east   north  bright       east   north  bright   off by
   1.00    0.00   1.000       1.00    0.00   1.000    0.00'
  -1.00    0.00   0.900      -1.00    0.00   0.900    0.00'
  (not found)                 0.00    0.00   0.001

Found 2 of 3 sources after cleaning.
