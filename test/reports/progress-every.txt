8 antennas up to 266 m apart listen at 21 cm, and resolve 2.7 arcminutes (').
Each keeps 300,000 signs, in 3 snapshots as the Earth turns.
In each snapshot, each pair is compared at 17 lags.

Alone, each antenna's signs look like coin tosses.

  antenna 0  -+----+++-++--++---+++-+++++---+--++--+---+-+++--+--+-+-----+++-
  antenna 1  ++-+--+-+++-++++++---+-+--+--++---+++-+--++---+----+++--++++----
  antenna 2  --+---+---+-+------++----+-+---++--+++-----+++-++++---+-++--++-+

Two antennas disagree half of the time, except at lags near a source's delay.
Here are antennas 0 and 1, in the first snapshot.

    lag   compared  disagreed  correlation
      9     99,991     49,831       0.0052                  |#####
     10     99,990     49,804       0.0060                  |#####
     11     99,989     49,689       0.0096                  |#########
     12     99,988     50,207      -0.0067            ######|
     13     99,987     50,166      -0.0054             #####|
     14     99,986     49,781       0.0067                  |######
     15     99,985     50,565      -0.0180  ################|
     16     99,984     50,250      -0.0081           #######|
     17     99,983     49,623       0.0116                  |##########
     18     99,982     49,961       0.0009                  |#
     19     99,981     49,874       0.0037                  |###
     20     99,980     49,915       0.0024                  |##
     21     99,979     50,295      -0.0096         #########|
     22     99,978     50,228      -0.0075           #######|
     23     99,977     49,965       0.0007                  |#

The map emerges as the snapshots add up.

  snapshots  noise level  found
          1       0.0845      1
          2       0.0652      1
          3       0.0525      2

All of the pairs together make a map, with north up and east to the left.
Its shades " .:-=+*#%@" run from 0 to 1.

      +-----------------------------------------------------------------+
      |    ..:::.   ..  ...  ........         ..   ....   .             |
  30' |      .:::. ... .::.    ... ::.  ...   ..   ..... ... ...     .. |
      |      .....    ..::.       :--. ....::::.    .... ... .. ....:.. |
      |  .    .   ... ...         .:.  . .:---:......       .:::.::::.  |
      |.::.        ... .........   ..  .   .........        .::     .::.|
      |...  ..         ....:..::                 .....     ...  ... ....|
  20' |.......  ....    .  ..  .:::.....      ........ ......          .|
      | ..........:::. :::...  .:::..........::::::.   .:--::.          |
      |      .::..:::.        ..       :::......    ..  :--:..     .... |
      |...   ...    .::.           ... ... .. ...     ..      ....::::..|
      |...   .   .::.:::.  .-==:   ..       .:::.     ...        .......|
  10' |..  .... .:::.      =%@%-       .:.  ....  .-:. ..     ..  .. ...|
      |   .....   . ...    :+*=. ......:::       ..::.::.     ..        |
      |   ....  .... ...           ...........  .... ... .-==-.         |
      |.    ... .::.  ..   ..         ....:::.         ...-==:..::-::.. |
      | ..::-:.  ..  ..::::.   ...::. ... .:. ..                :---:.. |
   0' |.....  ..   ....::::. ..       ..      ..          .      ....   |
      |..             .....::......      .. ...   .......    .:::.      |
      |.:...  ..   .. ... ...  ..::....  ..  .. ..:::::::.   .:::.      |
      |::.  .:::..:.  ..         ...... ..  ..  ................        |
      |     .::..........        .:.    .....           ......... ....  |
 -10' |    .    ..   .::.:::.   .::. ..    .:-:            .:.    ..::::|
      |          .   .::::::::  .::....   .:---:..  ...... .:.  . ......|
      |    ..    ..:.     .:::...           .:::....::. ..         .   .|
      |   .....   .:.              ...    ..       .:::.....        ....|
      |  ...:::....        ...    .::.   ....     ...::. .........  ....|
 -20' | .   ....:--:.     .::..   ... .......    ...      ...::.....    |
      | .      .:::.   ........       .......    ...     .. .::. ..:..  |
      |... ..          :::.....           ..   ..::..    ...  ..  ....  |
      |.. ...          ..      ...            ...::. .... .   . ... ... |
      |  ..::::...         .. .::.    ...        .........      ...    .|
 -30' |   .::-:... .....   .. ...    .:::.             ..::.     ..     |
      |   .::..     ....         ..  .::.               .::.            |
      +-----------------------------------------------------------------+
        30'       20'       10'        0'      -10'      -20'      -30'

The brightest peaks        What was planted
   east   north  bright       east   north  bright   off by
  10.13    9.99    1.00      10.00   10.00    1.00    0.13'
 -20.34    5.16    0.45     -20.00    5.00    0.50    0.37'
  -5.75  -11.65    0.37      (noise or a sidelobe)

Found 2 of 2 sources to within the resolution.
