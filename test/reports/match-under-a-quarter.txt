12 antennas up to 270 m apart listen at 21 cm, and resolve 2.7 arcminutes (').
Each keeps 1,000,000 signs, in 8 snapshots as the Earth turns.
In each snapshot, each pair is compared at 48 lags.

Alone, each antenna's signs look like coin tosses.

  antenna 0  +-++----++---+++--++-+-++---+++---++++--+---+-++---++-+-++++-+--
  antenna 1  +-+---++--++-+----+++----+-+-++-+--+-+-+---++++-++-+---++++++--+
  antenna 2  -++--++--+---+-++--+--+++---++--++--+-+-+--++-++--+--+--+-++-+-+

Two antennas disagree half of the time, except at lags near a source's delay.
Here are antennas 0 and 1, in the first snapshot.

    lag   compared  disagreed  correlation
      5    124,995     64,747      -0.0565                ##|
      6    124,994     62,504      -0.0002                  |
      7    124,993     66,000      -0.0879                ##|
      8    124,992     63,815      -0.0331                 #|
      9    124,991     63,856      -0.0342                 #|
     10    124,990     66,080      -0.0900               ###|
     11    124,989     38,389       0.5695                  |################
     12    124,988     55,958       0.1635                  |#####
     13    124,987     76,036      -0.3339         #########|
     14    124,986     62,843      -0.0088                  |
     15    124,985     66,801      -0.1081               ###|
     16    124,984     63,452      -0.0241                 #|
     17    124,983     63,193      -0.0176                  |
     18    124,982     63,140      -0.0163                  |
     19    124,981     61,033       0.0366                  |#

All of the pairs together make a map, with north up and east to the left.
Its shades " .:-=+*#%@" run from 0 to 1.

      +-----------------------------------------------------------------+
      |                                     ..                          |
  30' |                         ...       ....                          |
      |                         ...        ..        ...                |
      |              ...                             ...                |
      |             ...                                                 |
      |                                                                 |
  20' |     ..                                           ...            |
      |     ..                                           ...            |
      |                                    ..                           |
      |                                                                 |
      |                                                  ..             |
  10' |                                                 ...             |
      |                      ..                                         |
      |                                                                 |
      | ....                                                  .         |
      |  ...                         :=+=-.                             |
   0' |                 ..          :+%@%*:          ..                 |
      |                             .-+**=.                         ..  |
      |                                                            .... |
      |                                                                 |
      |                                         ..                      |
 -10' |             ...                                                 |
      |             ...                                                 |
      |                                                                 |
      |                           ..                                    |
      |                                                          ..     |
 -20' |            ...                                           ...    |
      |                                                                 |
      |                                                 ..              |
      |                ...                             ...              |
      |                ...                   .         .                |
 -30' |                          ....       ...                         |
      |                          ....        .                          |
      +-----------------------------------------------------------------+
        30'       20'       10'        0'      -10'      -20'      -30'

The brightest peaks        What was planted
   east   north  bright       east   north  bright   off by
   0.06    0.00    1.00       1.00    0.00    1.00    0.94'
   4.63  -30.11    0.09      (noise or a sidelobe)
 -29.41   -3.37    0.09      (noise or a sidelobe)
  -4.66   30.15    0.09      (noise or a sidelobe)
  (not found)                -1.00    0.00    0.90
  (not found)                 0.00    0.00    0.25

Found 1 of 3 sources to within the resolution.
