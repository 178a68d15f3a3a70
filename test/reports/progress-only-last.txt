8 antennas up to 266 m apart listen at 21 cm, and resolve 2.7 arcminutes (').
Each keeps 400,000 signs, in 4 snapshots as the Earth turns.
In each snapshot, each pair is compared at 48 lags.

Alone, each antenna's signs look like coin tosses.

  antenna 0  -+---+++-++-++++-++++--++--+--++++-+-+---++----++-+--++-------+-
  antenna 1  -+--+--++----++--------+--+++--+++--+--++---++-+---+++----++-++-
  antenna 2  ++--++---+++---+--+-++-++++++--+-++-++++-+--+----+-++-++--+--++-

Two antennas disagree half of the time, except at lags near a source's delay.
Here are antennas 0 and 1, in the first snapshot.

    lag   compared  disagreed  correlation
     10     99,990     49,802       0.0061                  |##
     11     99,989     50,099      -0.0033                 #|
     12     99,988     49,705       0.0091                  |###
     13     99,987     49,989       0.0001                  |
     14     99,986     49,873       0.0038                  |#
     15     99,985     49,461       0.0167                  |#####
     16     99,984     51,668      -0.0526  ################|
     17     99,983     50,454      -0.0145              ####|
     18     99,982     49,346       0.0203                  |######
     19     99,981     50,400      -0.0129              ####|
     20     99,980     49,740       0.0079                  |##
     21     99,979     49,584       0.0127                  |####
     22     99,978     49,712       0.0087                  |###
     23     99,977     50,164      -0.0055                ##|
     24     99,976     49,993      -0.0002                  |

The map emerges as the snapshots add up.

  snapshots  noise level  found
          4       0.0052      2

All of the pairs together make a map, with north up and east to the left.
Its shades " .:-=+*#%@" run from 0 to 1.

      +-----------------------------------------------------------------+
      |   ...    ..     ...    ..  :::.    ... ....         ...    ...  |
  30' |   ...   ....    ...    ..  :::.    ... ....        ....    ..  .|
      |          ...  .            ... ...      ..          .         ..|
      |  ..          ..     .         .::.     ..       ......          |
      |   .    ...         ..         .::.              ......        ..|
      |...     ...  ..        .:::.   ..      ..:.     ...      ..  ....|
  20' |..          .::. ..    .:::.    .   .. .::.    .::..     ......  |
      |..      ... ....        ..  ..         ...     ....     ..... ...|
      |..      ...                 ..           ..                  ....|
      |           ..                                  ..                |
      |.       ...:::. ..  ..      ...     ...      ..........     .....|
  10' |.       ....::. .. ...      ..:.    ::.    ...  .........   .:::.|
      |                   .   .... .::.   .::.    ...        ...        |
      |   .::..       ...   ...::.  .  ..  .. ... ....      ....        |
      |   ......       ..      ..             ........               .::|
      |      .::.    ....   ..       .-==.     .  ...    ... ...     .::|
   0' |..    .::.   ....  .:...::    -#@%=    .......   ...     ..      |
      |::.     .... ..    ... ...    .+*+:      .... ......    ...      |
      |:::.           ...     .::.            ...    ...      .....     |
      |     ..   ...  ...     .::.    ...     ::.              .....    |
      |   .... ....    ..  ..    .::. ......  ...                       |
 -10' |......  .......... ...    .::.   ...       ....    ...    ..     |
      |.....     .......  ..     ....     ...     ... ....:::.          |
      |            .              ....   .....       .     ...          |
      |           ...    ...  .      ..  ....                ...        |
      |..    ...  .......         ...     ...             .   ..        |
 -20' |. ... ...    .:::.    .::. ...       .:::.   .... ...            |
      |  .           ...     .::.           .:::.   .... ..   ...    ...|
      |.    .===:    ...  ..          ...    ..               ...     ..|
      |     .===:    ...  ..  ...    .::.     ..        .               |
      |.                     ...     .......       ....    ....         |
 -30' |..        ...  ..     .:.  ..    .:::.      ....    ....         |
      |  ...... ...  ..     ....  ..    .:::         ..     ...   ....  |
      +-----------------------------------------------------------------+
        30'       20'       10'        0'      -10'      -20'      -30'

The brightest peaks        What was planted
   east   north  bright       east   north  bright   off by
  -0.02   -0.01    1.00       0.00    0.00    1.00    0.02'
  25.03  -24.94    0.50      25.00  -25.00    0.50    0.06'
  -6.91  -21.20    0.26      (noise or a sidelobe)

Found 2 of 2 sources to within the resolution.
