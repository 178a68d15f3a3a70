12 antennas up to 270 m apart listen at 21 cm, and resolve 2.7 arcminutes (').
Each keeps 1,000,000 signs, in 4 snapshots as the Earth turns.
In each snapshot, each pair is compared at 48 lags.

Alone, each antenna's signs look like coin tosses.

  antenna 0  +--+-+-+----+----+------++--+-+--+--++----+++++-+-+-++--+----++-
  antenna 1  +-+-++-+-+-++-+--+-+-++--++++----++-++-+-+---+--+--+++-++--++-+-
  antenna 2  +++++++-------+--+++--+--+--++--+++--++++++--+--+-++-+-++----+++

Two antennas disagree half of the time, except at lags near a source's delay.
Here are antennas 0 and 1, in the first snapshot.

    lag   compared  disagreed  correlation
      5    249,995    125,799      -0.0101                 #|
      6    249,994    124,417       0.0073                  |#
      7    249,993    125,193      -0.0025                  |
      8    249,992    123,931       0.0134                  |##
      9    249,991    123,485       0.0190                  |###
     10    249,990    123,489       0.0189                  |###
     11    249,989    117,371       0.0957                  |#############
     12    249,988    131,920      -0.0869      ############|
     13    249,987    134,223      -0.1157  ################|
     14    249,986    121,867       0.0393                  |#####
     15    249,985    125,580      -0.0074                 #|
     16    249,984    123,660       0.0167                  |##
     17    249,983    123,909       0.0136                  |##
     18    249,982    124,807       0.0023                  |
     19    249,981    124,010       0.0123                  |##

All of the pairs together make a map, with north up and east to the left.
Its shades " .:-=+*#%@" run from 0 to 1.

      +-----------------------------------------------------------------+
      |                           ....             ..         ..        |
  30' |                           ...             ..          ..        |
      |                                                                 |
      |      ...     .....                .....                         |
      |      ...     .....                .....           ...           |
      |                .                                                |
  20' |                   .                    .         ..      ..     |
      |                  .. ..     ..                                   |
      |                     ..      .                                   |
      |...   ..   ...       ...         ...           .... ...          |
      |...         ..      ....         ....          .... ...          |
  10' |       ....                      ....    ..                      |
      |       ...          .     ...            ..              ..      |
      |                   ..      ....     ..                  ...      |
      |                 ...             .. .. ... ......                |
      |     ...                         ....  ...                       |
   0' |    ....   ....                                      ..   ..     |
      |   ...     .......       -#%#-       ..           ..... ....     |
      | .....         ...       =%@%=       .......     ....            |
      |....                     .:-:.       .......                     |
      |                  ...                          ....           ...|
 -10' |      ...... ...  .....            ..                         ...|
      |      ......     ..  .   ...       ..                            |
      |                 ..        ..     ..         ..                  |
      |            ..            ...               ....                 |
      |     ..            ....        ...           ...        ....     |
 -20' |... ....           ...         ....      ...   ..   ....         |
      |    ...                         ..        ..    .     ....       |
      |                         ..     ..              .        .       |
      |   ..         ..         .         ..                            |
      |   .          ..                                                 |
 -30' | ... ..         ....                .....     ...              ..|
      | ...           .....                .....     ...       ..       |
      +-----------------------------------------------------------------+
        30'       20'       10'        0'      -10'      -20'      -30'

The brightest peaks        What was planted
   east   north  bright       east   north  bright   off by
   5.10   -3.37    1.00       5.10   -3.37    1.00    0.00'
  -5.78  -31.69    0.15      (noise or a sidelobe)
  16.03   25.02    0.15      (noise or a sidelobe)
 -13.79  -16.18    0.13      (noise or a sidelobe)
  (not found)               -15.00   12.00    0.03
  (not found)                20.00   20.00    0.02

Found 1 of 3 sources to within the resolution.

Cleaning made 3 detections, and stopped at the noise.
The noise level is 0.0011.

      +-----------------------------------------------------------------+
      |                                                                 |
  30' |                                                                 |
      |                                                                 |
      |                                                                 |
      |                                                                 |
      |                                                                 |
  20' |                                                                 |
      |                                                                 |
      |                                                                 |
      |                                                                 |
      |                                                                 |
  10' |                                                                 |
      |                                                                 |
      |                                                                 |
      |                                                                 |
      |                                                                 |
   0' |                          ...                                    |
      |                        .-#%#-.                                  |
      |                        .-%@%-.                                  |
      |                         .---.                                   |
      |                                                                 |
 -10' |                                                                 |
      |                                                                 |
      |                                                                 |
      |                                                                 |
      |                                                                 |
 -20' |                                                                 |
      |                                                                 |
      |                                                                 |
      |                                                                 |
      |                                                                 |
 -30' |                                                                 |
      |                                                                 |
      +-----------------------------------------------------------------+
        30'       20'       10'        0'      -10'      -20'      -30'

The detections             What was planted
   east   north  bright       east   north  bright   off by
   5.10   -3.37   1.000       5.10   -3.37   1.000    0.00'
 -15.00   11.96   0.029     -15.00   12.00   0.030    0.04'
  20.01   20.05   0.020      20.00   20.00   0.020    0.05'

Found 3 of 3 sources after cleaning.
