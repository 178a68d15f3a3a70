6 antennas up to 261 m apart listen at 21 cm, and resolve 2.8 arcminutes (').
Each keeps 1,200,000 signs, in 6 snapshots as the Earth turns.
In each snapshot, each pair is compared at 48 lags.

Alone, each antenna's signs look like coin tosses.

  antenna 0  +-++--+++---++-+--+-+-++--+--+++++-+-++++++--+-++++++--++++---++
  antenna 1  ---+--+-+++++--++-+++-+---++-+--+---+-+-+-----+++-++--+-++++++++
  antenna 2  +++++++-+++-+++-++--+----+-++--------+++-+---+++-++--+-----+-++-

Two antennas disagree half of the time, except at lags near a source's delay.
Here are antennas 0 and 1, in the first snapshot.

    lag   compared  disagreed  correlation
     14    199,986    100,617      -0.0098                 #|
     15    199,985    100,303      -0.0049                 #|
     16    199,984    101,160      -0.0183                ##|
     17    199,983    101,868      -0.0295              ####|
     18    199,982     99,346       0.0101                  |#
     19    199,981    103,615      -0.0569          ########|
     20    199,980     94,490       0.0863                  |###########
     21    199,979     92,260       0.1211                  |################
     22    199,978    104,431      -0.0697         #########|
     23    199,977    101,554      -0.0246               ###|
     24    199,976    100,997      -0.0159                ##|
     25    199,975    101,394      -0.0221               ###|
     26    199,974     99,842       0.0023                  |
     27    199,973    100,444      -0.0072                 #|
     28    199,972     99,696       0.0046                  |#

The map emerges as the snapshots add up.

  snapshots  noise level  found
          3       0.0030      1
          6       0.0021      1

All of the pairs together make a map, with north up and east to the left.
Its shades " .:-=+*#%@" run from 0 to 1.

      +-----------------------------------------------------------------+
      |..                 ..    ...       ....          ......       ...|
  30' |....      ..   ......    ....   ......           ......          |
      | ...      ...  .....            ...      .....   ...          ...|
      | ..       ...   ....    ..       .       .:..  .    ...  ........|
      | ...                   ....                  ...  ..::........   |
      |           ...       ::...      .:: ...  .  ....  ..:..          |
  20' |..    ..   ....      :::        :::...  ..  .                   .|
      |..... ..   ...    ......    .....:.     ...        ....    .    .|
      |   ...    ...     .::.       .:.       ......  .......      .... |
      |   ....    ...    ....  ....... ...   ::.. ..  ....        ....  |
      |   .:::.  ..    ....    ..  ..  ..... ...                 ...    |
  10' |..   ..............     ..         ..    .     ......   ....     |
      |..      ... ..:.   ..   ..             :--.   .::::..   .......  |
      |            ..    .....     .....      :::.........    ...       |
      |     .......    ..  ...   ........                  ......       |
      |    .........     .....    ..  ......  ...     .   ....   .....  |
   0' |           ....  ..:...              ...... .....        .....   |
      |...          ...  ....   :*%*:     ...:.    ....:..  ..          |
      |.:. ..:...     .....     -%@%-   ...           ...  ..:.         |
      |    ....... ....:....     .::     .::.  ...             ....     |
      | ...   ...  ....   .....        ......   ..... ....     ....    .|
 -10' |....               ..........   ...  ..    ........            ..|
      |.        .......      ......    .......    .....          ..     |
      |   ..........--:                  ...   ...          ....    ..  |
      |  ..::::.   .::.             ..   .... .... ....     .:::.   ....|
      |   .           .. ......     ..     ... ........::.   .::.       |
 -20' |          ..  .::  ..... ......   ..           .:::.        ...  |
      |  .............:.      ...   ..  .::.    ....               .....|
      |......     ....        .:..      ....    ...     .........   ....|
      | .           ..     ::: ..     :::       ...   ..  .......       |
      |  ..     ..     ....:::      ..:::       ....  ...    ..         |
 -30' |.::..  ....  .  ... ...     ......         ..      ..        ....|
      |..:.   ..   .               ....                   ...   ... ....|
      +-----------------------------------------------------------------+
        30'       20'       10'        0'      -10'      -20'      -30'

The brightest peaks        What was planted
   east   north  bright       east   north  bright   off by
   5.10   -3.38    1.00       5.10   -3.37    1.00    0.01'
  18.42  -14.24    0.29      (noise or a sidelobe)
  -8.23    7.46    0.29      (noise or a sidelobe)
  (not found)               -15.00   12.00    0.03

Found 1 of 2 sources to within the resolution.

Cleaning made 2 detections, and stopped at the noise.
The noise level is 0.0021.

      +-----------------------------------------------------------------+
      |                                                                 |
  30' |                                                                 |
      |                                                                 |
      |                                                                 |
      |                                                                 |
      |                                                                 |
  20' |                                                                 |
      |                                                                 |
      |                                                                 |
      |                                                                 |
      |                                                                 |
  10' |                                                                 |
      |                                                                 |
      |                                                                 |
      |                                                                 |
      |                                                                 |
   0' |                          ...                                    |
      |                        .-#%#-.                                  |
      |                        .-%@%=.                                  |
      |                         .---.                                   |
      |                                                                 |
 -10' |                                                                 |
      |                                                                 |
      |                                                                 |
      |                                                                 |
      |                                                                 |
 -20' |                                                                 |
      |                                                                 |
      |                                                                 |
      |                                                                 |
      |                                                                 |
 -30' |                                                                 |
      |                                                                 |
      +-----------------------------------------------------------------+
        30'       20'       10'        0'      -10'      -20'      -30'

The detections             What was planted
   east   north  bright       east   north  bright   off by
   5.10   -3.37   1.000       5.10   -3.37   1.000    0.00'
 -15.05   11.96   0.034     -15.00   12.00   0.030    0.07'

Found 2 of 2 sources after cleaning.
