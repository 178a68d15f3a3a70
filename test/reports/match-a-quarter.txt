12 antennas up to 270 m apart listen at 21 cm, and resolve 2.7 arcminutes (').
Each keeps 1,000,000 signs, in 8 snapshots as the Earth turns.
In each snapshot, each pair is compared at 48 lags.

Alone, each antenna's signs look like coin tosses.

  antenna 0  +-++----++---+++--++-+-++---+++---++++--+---+-++---++-+-++++-+--
  antenna 1  +-+---++--++-+----+++----+-+-++-+--+-+-+---++++-++-+---++++++--+
  antenna 2  -++--++--+---+-++--+--+++---++--++--+-+-+--++-++--+--+--+-++-+-+

Two antennas disagree half of the time, except at lags near a source's delay.
Here are antennas 0 and 1, in the first snapshot.

    lag   compared  disagreed  correlation
      5    124,995     64,731      -0.0561                ##|
      6    124,994     62,506      -0.0002                  |
      7    124,993     66,002      -0.0880                ##|
      8    124,992     63,813      -0.0331                 #|
      9    124,991     63,864      -0.0344                 #|
     10    124,990     66,090      -0.0902               ###|
     11    124,989     38,363       0.5700                  |################
     12    124,988     55,950       0.1637                  |#####
     13    124,987     76,046      -0.3341         #########|
     14    124,986     62,843      -0.0088                  |
     15    124,985     66,811      -0.1083               ###|
     16    124,984     63,450      -0.0241                 #|
     17    124,983     63,185      -0.0174                  |
     18    124,982     63,134      -0.0162                  |
     19    124,981     61,027       0.0368                  |#

All of the pairs together make a map, with north up and east to the left.
Its shades " .:-=+*#%@" run from 0 to 1.

      +-----------------------------------------------------------------+
      |                                     ..                          |
  30' |                         ...       ....                          |
      |                         ...        ..        ...                |
      |              ...                             ...                |
      |             ...                                                 |
      |                                                                 |
  20' |     ..                                           ...            |
      |     ..                                           ...            |
      |                                    ..                           |
      |                                                                 |
      |                                                  ..             |
  10' |                                                 ...             |
      |                      ..                                         |
      |                                                                 |
      | ....                                                  .         |
      |  ...                         :=+=-.                             |
   0' |                 ..          :+%@%*:          ..                 |
      |                             .-+**=.                         ..  |
      |                                                            .... |
      |                                                                 |
      |                                         ..                      |
 -10' |             ...                                                 |
      |             ...                                                 |
      |                                                                 |
      |                           ..                                    |
      |                                                          ..     |
 -20' |            ...                                           ...    |
      |                                                                 |
      |                                                 ..              |
      |                ...                             ...              |
      |                ...                   .         .                |
 -30' |                          ....       ...                         |
      |                          ....        .                          |
      +-----------------------------------------------------------------+
        30'       20'       10'        0'      -10'      -20'      -30'

The brightest peaks        What was planted
   east   north  bright       east   north  bright   off by
   0.06    0.00    1.00       0.00    0.00    0.25    0.06'
   4.64  -30.11    0.09      (noise or a sidelobe)
 -29.41   -3.37    0.09      (noise or a sidelobe)
  -4.66   30.15    0.09      (noise or a sidelobe)
  (not found)                 1.00    0.00    1.00
  (not found)                -1.00    0.00    0.90

Found 1 of 3 sources to within the resolution.
