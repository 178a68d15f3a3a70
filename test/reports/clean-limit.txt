12 antennas up to 270 m apart listen at 21 cm, and resolve 2.7 arcminutes (').
Each keeps 1,000,000 signs, in 4 snapshots as the Earth turns.
In each snapshot, each pair is compared at 48 lags.

Alone, each antenna's signs look like coin tosses.

  antenna 0  +-++--+++---++-++-+-+-++----++++++-+++-++++-++-++--++--++++---++
  antenna 1  ---+----+++-+--++--++-++-+++-+--+-++-+--+-+---+++-+++-++-+++++++
  antenna 2  +++-+++-+++-++-+++--+----+-++--------+++-+---+++++++-+----++++-+

Two antennas disagree half of the time, except at lags near a source's delay.
Here are antennas 0 and 1, in the first snapshot.

    lag   compared  disagreed  correlation
      5    249,995    124,818       0.0023                  |
      6    249,994    123,890       0.0139                  |##
      7    249,993    124,657       0.0043                  |#
      8    249,992    124,463       0.0067                  |#
      9    249,991    123,444       0.0195                  |###
     10    249,990    125,396      -0.0050                 #|
     11    249,989    121,633       0.0422                  |######
     12    249,988    134,129      -0.1145  ################|
     13    249,987    133,211      -0.1031    ##############|
     14    249,986    117,815       0.0901                  |#############
     15    249,985    123,213       0.0224                  |###
     16    249,984    123,393       0.0201                  |###
     17    249,983    123,599       0.0175                  |##
     18    249,982    124,866       0.0016                  |
     19    249,981    124,393       0.0075                  |#

All of the pairs together make a map, with north up and east to the left.
Its shades " .:-=+*#%@" run from 0 to 1.

      +-----------------------------------------------------------------+
      |                                                                 |
  30' |                                                                 |
      |     .                                                           |
      |                                                                 |
      |    .                                                            |
      |    ..                                                           |
  20' |     .                                                           |
      |                                                                 |
      |             ..                                                  |
      |            ....                ..                 ..            |
      |            ...                 ..                ...            |
  10' |                                                                 |
      |   ...                                                           |
      |  ....                                                           |
      |  ....            ...         ..                                 |
      |   ..                                                            |
   0' |         ......                           ...      ......        |
      |          .....           ...                      .....         |
      |           ...         .....                 ...                 |
      |              ...         .                  ..              ..  |
      |    .         ..         ..                                 ..   |
 -10' |    .                                                            |
      |         .             ...                                       |
      |        ...            ... ...           ......                  |
      |        ....     .                       ......                . |
      | ...            ..                                          .....|
 -20' | .....     ..                  ...                           ... |
      |  ...   .. ..      .....                                         |
      |        ....  ...  ...                                 ...       |
      |          ..                                ......     ...       |
      |.=+=:       ..            ....  ....         ....           ...  |
 -30' |-%@%=.      ...         .....   ..            ....           .   |
      |:+**-       .......                            ...     ...       |
      +-----------------------------------------------------------------+
        30'       20'       10'        0'      -10'      -20'      -30'

The brightest peaks        What was planted
   east   north  bright       east   north  bright   off by
  30.00  -30.00    1.00      30.00  -30.00    1.00    0.00'
  19.72   -1.36    0.14      (noise or a sidelobe)
 -14.23  -26.48    0.14      (noise or a sidelobe)
  (not found)               -15.00   12.00    0.03

Found 1 of 2 sources to within the resolution.

Cleaning made 1 detection, and stopped at the limit.
The noise level is 0.0011.

      +-----------------------------------------------------------------+
      |                                                                 |
  30' |                                                                 |
      |                                                                 |
      |                                                                 |
      |                                                                 |
      |                                                                 |
  20' |                                                                 |
      |                                                                 |
      |                                                                 |
      |                                                                 |
      |                                                                 |
  10' |                                                                 |
      |                                                                 |
      |                                                                 |
      |                                                                 |
      |                                                                 |
   0' |                                                                 |
      |                                                                 |
      |                                                                 |
      |                                                                 |
      |                                                                 |
 -10' |                                                                 |
      |                                                                 |
      |                                                                 |
      |                                                                 |
      |                                                                 |
 -20' |                                                                 |
      |                                                                 |
      |                                                                 |
      |                                                                 |
      |:=+=:                                                            |
 -30' |-#@%=.                                                           |
      |:+**-.                                                           |
      +-----------------------------------------------------------------+
        30'       20'       10'        0'      -10'      -20'      -30'

The detections             What was planted
   east   north  bright       east   north  bright   off by
  30.00  -30.00   1.000      30.00  -30.00   1.000    0.00'
  (not found)               -15.00   12.00   0.030

Found 1 of 2 sources after cleaning.
