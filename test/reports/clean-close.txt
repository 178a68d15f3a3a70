12 antennas up to 270 m apart listen at 21 cm, and resolve 2.7 arcminutes (').
Each keeps 1,000,000 signs, in 4 snapshots as the Earth turns.
In each snapshot, each pair is compared at 48 lags.

Alone, each antenna's signs look like coin tosses.

  antenna 0  -+++--+-+++-++---+++-++----++-++++-+-++--+++--+-+-+--+-+-++-++++
  antenna 1  -+-+-+++--+---+-+++++--+-+++---++--+-++-+-++++-------+----+----+
  antenna 2  +----+++-+++-++--++++--++--++---+-+++++--+-+-+-+------++-++++--+

Two antennas disagree half of the time, except at lags near a source's delay.
Here are antennas 0 and 1, in the first snapshot.

    lag   compared  disagreed  correlation
      5    249,995    123,831       0.0147                  |#
      6    249,994    123,548       0.0182                  |#
      7    249,993    124,448       0.0069                  |#
      8    249,992    121,842       0.0396                  |###
      9    249,991    126,440      -0.0182                 #|
     10    249,990    120,266       0.0594                  |#####
     11    249,989    133,766      -0.1100          ########|
     12    249,988    141,824      -0.2099  ################|
     13    249,987    115,749       0.1159                  |#########
     14    249,986    119,224       0.0724                  |######
     15    249,985    123,849       0.0144                  |#
     16    249,984    121,552       0.0432                  |###
     17    249,983    125,812      -0.0103                 #|
     18    249,982    123,458       0.0193                  |#
     19    249,981    126,140      -0.0144                 #|

All of the pairs together make a map, with north up and east to the left.
Its shades " .:-=+*#%@" run from 0 to 1.

      +-----------------------------------------------------------------+
      |                                                                 |
  30' |           ..     ......               ......                    |
      |     ..    ...    ......               ......         .....      |
      |     ..     ..     ....                  ...         .....       |
      |                                                       ..        |
      |                                                       .       ..|
  20' | ...                                                             |
      | ......         ...       ..                        .....        |
      |    ....        ...      ....        ....          ...........   |
      |.....       ....          ..         .....                       |
      |            ....               ...   ..       ..                 |
  10' |                         ..     ...      ..                  ..  |
      |                       ....     ...     ...     ......           |
      |                      .....           .... .... .....            |
      |        .....                                                    |
      |                .......      .-===:.                   ..........|
   0' |      ......       ....      :*@@%+:     .....       ......  ... |
      |..........                   .=**+-.      .......                |
      |                                              ..    .....        |
      |             ...  .... ....            ...                       |
      |           ......  ..... ..   ...     ....                       |
 -10' | ...                  ..      ...     ..                         |
      |         .       ..            ...               ....            |
      |                       .....                     ....       .....|
      |   ..........          ....         ....     ....       .....    |
      |    .........           ..          ...      ....        ......  |
 -20' |                                     .                      .... |
      |.                                      ..                        |
      |                   .                                             |
      |       .....                             .....                   |
      |      .....        .......               ......   ..... ..       |
 -30' |                   .......               .....     ...           |
      |                                                                 |
      +-----------------------------------------------------------------+
        30'       20'       10'        0'      -10'      -20'      -30'

The brightest peaks        What was planted
   east   north  bright       east   north  bright   off by
   0.32    0.00    1.00       1.00    0.00    1.00    0.68'
  11.46   28.33    0.16      (noise or a sidelobe)
 -10.85  -28.31    0.16      (noise or a sidelobe)
  (not found)                -1.00    0.00    0.70

Found 1 of 2 sources to within the resolution.

Cleaning made 2 detections, and stopped at the noise.
The noise level is 0.0012.

      +-----------------------------------------------------------------+
      |                                                                 |
  30' |                                                                 |
      |                                                                 |
      |                                                                 |
      |                                                                 |
      |                                                                 |
  20' |                                                                 |
      |                                                                 |
      |                                                                 |
      |                                                                 |
      |                                                                 |
  10' |                                                                 |
      |                                                                 |
      |                                                                 |
      |                                                                 |
      |                             :=**+=.                             |
   0' |                             -%@@@#-.                            |
      |                             :+##*=:                             |
      |                                                                 |
      |                                                                 |
      |                                                                 |
 -10' |                                                                 |
      |                                                                 |
      |                                                                 |
      |                                                                 |
      |                                                                 |
 -20' |                                                                 |
      |                                                                 |
      |                                                                 |
      |                                                                 |
      |                                                                 |
 -30' |                                                                 |
      |                                                                 |
      +-----------------------------------------------------------------+
        30'       20'       10'        0'      -10'      -20'      -30'

The detections             What was planted
   east   north  bright       east   north  bright   off by
   1.00    0.00   1.000       1.00    0.00   1.000    0.00'
  -0.99    0.00   0.703      -1.00    0.00   0.700    0.01'

Found 2 of 2 sources after cleaning.
