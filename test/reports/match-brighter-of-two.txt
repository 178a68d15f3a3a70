12 antennas up to 270 m apart listen at 21 cm, and resolve 2.7 arcminutes (').
Each keeps 1,000,000 signs, in 8 snapshots as the Earth turns.
In each snapshot, each pair is compared at 48 lags.

Alone, each antenna's signs look like coin tosses.

  antenna 0  +-+--+++-+--++++-++-++-+++--+--+-+++-++--++----++----++--+--+-+-
  antenna 1  -+--++--++-++++-----+-----++-+-++---+--++---++-+---+++----++-+--
  antenna 2  +++-++--++++--+++---++--++++---++-+-++++----+----+-+--++--+--++-

Two antennas disagree half of the time, except at lags near a source's delay.
Here are antennas 0 and 1, in the first snapshot.

    lag   compared  disagreed  correlation
      5    124,995     63,410      -0.0229                ##|
      6    124,994     62,242       0.0064                  |
      7    124,993     63,967      -0.0370               ###|
      8    124,992     62,996      -0.0126                 #|
      9    124,991     63,185      -0.0173                 #|
     10    124,990     63,818      -0.0332               ###|
     11    124,989     54,126       0.2088                  |################
     12    124,988     59,839       0.0667                  |#####
     13    124,987     67,652      -0.1293        ##########|
     14    124,986     62,767      -0.0069                 #|
     15    124,985     64,136      -0.0413               ###|
     16    124,984     62,854      -0.0091                 #|
     17    124,983     62,549      -0.0014                  |
     18    124,982     62,844      -0.0089                 #|
     19    124,981     61,806       0.0172                  |#

All of the pairs together make a map, with north up and east to the left.
Its shades " .:-=+*#%@" run from 0 to 1.

      +-----------------------------------------------------------------+
      |                          ..         ..                          |
  30' |                          ..        ...                          |
      |                          ..         .         ..                |
      |              . ..                             ..                |
      |             ...                                                 |
      |                              .                                  |
  20' |     ..                       ..                  ...            |
      |     ..                                           ..             |
      |                                    ..                           |
      |                                                                 |
      |                                       ..         ..             |
  10' |                                       ..        ...             |
      |           .          ..                   ..                    |
      |                                       ..                        |
      |  ...                                                  ..        |
      |  ...                         .=+=:                              |
   0' |           ..   ..   ..       -%@%=.       .   ..    .           |
      |                     .        :+**-                  .       ..  |
      |         .   .                                              .... |
      |                        ..                                       |
      |                    ..                   ..          .           |
 -10' |             ...         .                                       |
      |             ...        ..                                       |
      |                                                                 |
      |                           ...                                   |
      |                                                          ..     |
 -20' |             ..                   .                       ..     |
      |                                  .                              |
      |                                                  ..             |
      |                ..                             ....              |
      |                ..         .         ..         .                |
 -30' |                          ...        ...                         |
      |                          ..         ..                          |
      +-----------------------------------------------------------------+
        30'       20'       10'        0'      -10'      -20'      -30'

The brightest peaks        What was planted
   east   north  bright       east   north  bright   off by
   0.00    0.00    1.00       0.00    0.00    1.00    0.00'
   5.53   30.04    0.08      (noise or a sidelobe)
   5.28  -30.05    0.08      (noise or a sidelobe)
  (not found)                 0.00    0.00    0.50

Found 1 of 2 sources to within the resolution.

Cleaning made 1 detection, and stopped at the noise.
The noise level is 0.0008.

      +-----------------------------------------------------------------+
      |                                                                 |
  30' |                                                                 |
      |                                                                 |
      |                                                                 |
      |                                                                 |
      |                                                                 |
  20' |                                                                 |
      |                                                                 |
      |                                                                 |
      |                                                                 |
      |                                                                 |
  10' |                                                                 |
      |                                                                 |
      |                                                                 |
      |                                                                 |
      |                              .=+=:                              |
   0' |                              -#@%=.                             |
      |                              :+**-.                             |
      |                                                                 |
      |                                                                 |
      |                                                                 |
 -10' |                                                                 |
      |                                                                 |
      |                                                                 |
      |                                                                 |
      |                                                                 |
 -20' |                                                                 |
      |                                                                 |
      |                                                                 |
      |                                                                 |
      |                                                                 |
 -30' |                                                                 |
      |                                                                 |
      +-----------------------------------------------------------------+
        30'       20'       10'        0'      -10'      -20'      -30'

The detections             What was planted
   east   north  bright       east   north  bright   off by
   0.00    0.00   1.000       0.00    0.00   1.000    0.00'
  (not found)                 0.00    0.00   0.500

Found 1 of 2 sources after cleaning.
