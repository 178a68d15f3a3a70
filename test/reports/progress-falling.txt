6 antennas up to 261 m apart listen at 21 cm, and resolve 2.8 arcminutes (').
Each keeps 500,003 signs, in 10 snapshots as the Earth turns.
In each snapshot, each pair is compared at 48 lags.

Alone, each antenna's signs look like coin tosses.

  antenna 0  --++-+-+-+++--++++++-++--+-++-+----+-+++++-++--+----+-++--++++++
  antenna 1  -+++++-+----+++-++++--+-+-+-+++-++----+-+---+-++----++-++---++-+
  antenna 2  --+++++++-++--+-----+++++-+--+---+++++-++---+---++----++++--+-+-

Two antennas disagree half of the time, except at lags near a source's delay.
Here are antennas 0 and 1, in the first snapshot.

    lag   compared  disagreed  correlation
     13     49,988     24,932       0.0039                  |##
     14     49,987     25,050      -0.0036                 #|
     15     49,986     25,064      -0.0045                ##|
     16     49,985     24,992       0.0000                  |
     17     49,984     24,519       0.0297                  |############
     18     49,983     25,519      -0.0331    ##############|
     19     49,982     25,112      -0.0076               ###|
     20     49,981     24,371       0.0389                  |################
     21     49,980     25,317      -0.0206          ########|
     22     49,979     24,749       0.0151                  |######
     23     49,978     24,991      -0.0001                  |
     24     49,977     25,201      -0.0134             #####|
     25     49,976     24,804       0.0116                  |#####
     26     49,975     25,194      -0.0130             #####|
     27     49,974     24,932       0.0035                  |#

The map emerges as the snapshots add up.

  snapshots  noise level  found
          4       0.0186      2
          8       0.0133      3
         10       0.0119      2

All of the pairs together make a map, with north up and east to the left.
Its shades " .:-=+*#%@" run from 0 to 1.

      +-----------------------------------------------------------------+
      |   ...           .. ....    ..  ....  ..   .   .:.         ..   .|
  30' |                 .           .......    ..  .. ...  ...  ...    .|
      |        ....       .   ...   ...     .. ..  ..          ...     .|
      |       .....  .......  .....      .  ....    ...        ......  .|
      |...     .     ....       .::.     .  ....    .....        ..:..  |
      |...    .                        .. .....   .    ....        ..   |
  20' |      ...   .......    ...       .....           ..  ..   ..  ...|
      | .........  ........   ...      ......    :==:           ...  ...|
      | .....          ..              ..  ..    +@@+.        ....      |
      |                      .         .  ..     -**-      ..        ...|
      |.....      ...    .........      ....             ....        ...|
  10' |  ...     .:::.   ........     .   ....  ......  .... ..       ..|
      |  ...      .::.   ..      ... ...  ...   ......  .. ....   ...   |
      |          ..     ..       ... ..         ...        ...    ..... |
      |  ....     ...   ..  ...    ....       .      .. ..     ...   ...|
      |  ....     ....      ..     ...  .... ..  ..  .:.   .......      |
   0' |         ......      ..  ....    ... ....  .. .::.  ....      ...|
      |        ....          .. ...    ...   ...  ..   ....          ...|
      |  .. .....     ..:.. ..      ... ..    .    ...   ..             |
      | .......     ...::.....      ....    ....   ...   ....    ...  ..|
      |  ..     ..  ..  ..       ..  ..    ...    .::.   .::..        ..|
 -10' |      .. ..              ...         ..    .::.    ....     .... |
      |            ...       ......      .. ..      ..    .        .... |
      |...       .....    ......         ...     .:...    ....          |
      |..  ..     ....    ....       ... ....    .:..     ....  ..  .. .|
      |                   ...       .... ...      ..        ..      .. .|
 -20' |          .-==.        ..    ..        ..         ..             |
      |..   .    .-==.   ..  ...   ...        ...        ...  .  ...    |
      |                  .. ...    .....      ....    ....    .  ....   |
      |        .           .                   ...     ...        ..    |
      |      ....      ... .                            .               |
 -30' |       ...     ....     ...  ...       ..           ..           |
      |.                       ...   ..      ...     ..    ..    ...    |
      +-----------------------------------------------------------------+
        30'       20'       10'        0'      -10'      -20'      -30'

The brightest peaks        What was planted
   east   north  bright       east   north  bright   off by
 -11.39   15.91    1.00     -11.40   15.90    1.00    0.01'
  20.00  -21.04    0.50      20.00  -21.00    0.50    0.04'
  19.67    9.86    0.22      (noise or a sidelobe)
 -19.56   -7.73    0.20      (noise or a sidelobe)
  (not found)               -15.00    1.10    0.20

Found 2 of 3 sources to within the resolution.
