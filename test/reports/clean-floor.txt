12 antennas up to 270 m apart listen at 21 cm, and resolve 2.7 arcminutes (').
Each keeps 1,000,000 signs, in 4 snapshots as the Earth turns.
In each snapshot, each pair is compared at 48 lags.

Alone, each antenna's signs look like coin tosses.

  antenna 0  +----+++-+--++++--+---+++--+--++++-+---++---++--++++---+-++-++-+
  antenna 1  -+----+++---++-+---++++---++++-++----++-++---++-+++--+++--++---+
  antenna 2  ----+--+++--+--+++--+++--+++----+--++++---++++---++++---++++----

Two antennas disagree half of the time, except at lags near a source's delay.
Here are antennas 0 and 1, in the first snapshot.

    lag   compared  disagreed  correlation
      5    249,995    121,260       0.0470                  |#
      6    249,994    119,361       0.0708                  |#
      7    249,993    122,948       0.0257                  |
      8    249,992    112,692       0.1540                  |###
      9    249,991    130,103      -0.0641                 #|
     10    249,990    107,761       0.2149                  |####
     11    249,989    159,508      -0.4203          ########|
     12    249,988    202,632      -0.8281  ################|
     13    249,987     87,716       0.4515                  |#########
     14    249,986    103,181       0.2707                  |#####
     15    249,985    121,425       0.0448                  |#
     16    249,984    111,667       0.1667                  |###
     17    249,983    127,852      -0.0359                 #|
     18    249,982    120,410       0.0575                  |#
     19    249,981    128,834      -0.0483                 #|

All of the pairs together make a map, with north up and east to the left.
Its shades " .:-=+*#%@" run from 0 to 1.

      +-----------------------------------------------------------------+
      |                                                                 |
  30' | .         ...     .....                .....                    |
      |  ..       ...     .....                .....            ..      |
      |            ..      ...                  ..                      |
      |                                                       ..        |
      |                       ..         .                    ..        |
  20' |  ..        .             ..      .                              |
      |  .....    ..   ...       ...          .             ...         |
      |    ....   ..   ...      ....         ...           .... ....    |
      |            ....          ..          ....     .                 |
      |            ....               ...            ..                 |
  10' |                        ..     .....     ..                   .. |
      |                       ..       ...   .. ...    ......           |
      |                       ..             ....  ...  ...             |
      |         ....                           ..                       |
      |                .......       .=+=:       ..            .... ....|
   0' |       ....         ...       -%@%=.      ...         .....   .. |
      |.... .....           ..       :+**-       .......                |
      |                        .                     ...   ....         |
      |              ..  ...  .....             ..                      |
      |           ......  .  .. ...  ...       ...                      |
 -10' | ...                  ..      ....     ..                        |
      |                 ..             ..                ...            |
      |                 ..     ....         ..           ...        ....|
      |     ... ....           ....        ....      ...    .   ....    |
      |      .. ...             ..         ...       ...    .    .....  |
 -20' |                              ..     ..                      ... |
      |                              ..        ..                       |
      |        ..         ..                                            |
      |          ..                              ...                    |
      |       ..           .....                .....     ...       ..  |
 -30' |                    ......                ....     ...           |
      |                                                                 |
      +-----------------------------------------------------------------+
        30'       20'       10'        0'      -10'      -20'      -30'

The brightest peaks        What was planted
   east   north  bright       east   north  bright   off by
   0.00    0.00    1.00       0.00    0.00    1.00    0.00'
 -10.90  -28.32    0.15      (noise or a sidelobe)
  10.95   28.35    0.14      (noise or a sidelobe)
  (not found)               -15.00   12.00    0.00

Found 1 of 2 sources to within the resolution.

Cleaning made 1 detection, and stopped at the floor.
The noise level is 0.0002.

      +-----------------------------------------------------------------+
      |                                                                 |
  30' |                                                                 |
      |                                                                 |
      |                                                                 |
      |                                                                 |
      |                                                                 |
  20' |                                                                 |
      |                                                                 |
      |                                                                 |
      |                                                                 |
      |                                                                 |
  10' |                                                                 |
      |                                                                 |
      |                                                                 |
      |                                                                 |
      |                              :=+=:                              |
   0' |                              -#@%=.                             |
      |                              :+**-.                             |
      |                                                                 |
      |                                                                 |
      |                                                                 |
 -10' |                                                                 |
      |                                                                 |
      |                                                                 |
      |                                                                 |
      |                                                                 |
 -20' |                                                                 |
      |                                                                 |
      |                                                                 |
      |                                                                 |
      |                                                                 |
 -30' |                                                                 |
      |                                                                 |
      +-----------------------------------------------------------------+
        30'       20'       10'        0'      -10'      -20'      -30'

The detections             What was planted
   east   north  bright       east   north  bright   off by
   0.00    0.00   1.000       0.00    0.00   1.000    0.00'
  (not found)               -15.00   12.00   0.003

Found 1 of 2 sources after cleaning.
