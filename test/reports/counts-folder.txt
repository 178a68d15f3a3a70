6 antennas up to 261 m apart listen at 21 cm, and resolve 2.8 arcminutes (').
Each keeps 80,000 signs, in 4 snapshots as the Earth turns.
In each snapshot, each pair is compared at 48 lags.

Alone, each antenna's signs look like coin tosses.

  antenna 0  -+---++++-++-++-++-+++-++++++--+---+-++-+---++---++-+---+---++++
  antenna 1  ---+-+--++--++-+++---+-+--+-++-+--+-+++--++-+-+---+++-+++++----+
  antenna 2  --+---++----+------+++---+--++-++--+++-----++-+++++---+-++--++-+

Two antennas disagree half of the time, except at lags near a source's delay.
Here are antennas 0 and 1, in the first snapshot.

    lag   compared  disagreed  correlation
     14     19,986     10,115      -0.0192                 #|
     15     19,985     10,002      -0.0015                  |
     16     19,984     10,264      -0.0427               ###|
     17     19,983     10,032      -0.0064                  |
     18     19,982     10,024      -0.0052                  |
     19     19,981      9,937       0.0084                  |#
     20     19,980      8,428       0.2431                  |################
     21     19,979     10,013      -0.0037                  |
     22     19,978     11,073      -0.1696       ###########|
     23     19,977      9,999      -0.0017                  |
     24     19,976     10,228      -0.0377                ##|
     25     19,975     10,087      -0.0156                 #|
     26     19,974     10,065      -0.0123                 #|
     27     19,973     10,019      -0.0051                  |
     28     19,972      9,908       0.0123                  |#

All of the pairs together make a map, with north up and east to the left.
Its shades " .:-=+*#%@" run from 0 to 1.

      +-----------------------------------------------------------------+
      | .::.  ...  ....  .. .::.   ...:--:      .:::   ..  ... ..   ....|
  30' | ....  .......:.     .:-:   ....::.      .::..    ........  .... |
      |        . ...           .-:.          .:..        ..         .   |
      |.     ..            .   .-:.  ..      .::.       ....          ..|
      |::.   .::::. ....:--:.  ..   .:::.    .::    ..:::....    .....::|
      |..    .::-:. ... .:-:.  ..    .::.    :::.   .::::.       .......|
  20' |..    ..     ..     ....   ....    ......                 ....   |
      |        ...  ..  ... .    ....      ..          ..    ....       |
      |..    ..:::.........  ... ...::    .::::..::.  :--:. ...:..   ...|
      |      ..::.   ......  .::. ..::.  ..:::......  .:::.    .........|
      |    ...         .:::.  ...  .  ...         .                ...  |
  10' |   ....      ..   .::        ..... ..     .-=-.  :::.  .....   ..|
      |.. ..::  .---.......   :#%#-   ...... .::..-=-.  .::.  ..::.   ..|
      |.   ...  .---.....::.  :#@%-   ...... :--.  ...   . ...:..     ..|
      |::     ..               ...   .....   ...    ...               ..|
      |..     ...        .....       .::::.        .::.            .... |
   0' |:::.  ...  ..:......:-:.  ::. .::::..   .::.....   ..............|
      |:--:  ......:::..   :-:   ... ..   .. ..:::..     .......  ...   |
      |.::.     ..            ..  ..   ..    ...::.   ..    ....        |
      |            ....   ......   .::.    ...          .:.      .:::.. |
      | .::::.   .::.   .:::...    .....   ....:::.     .:::.    .::::. |
 -10' | .::::.   .:.    .:::.   ..  ::::..... .:::::.   .::..     ....  |
      |         .::.      ..   ...  ...          .::.   ...    ...  ..  |
      |       ...::.     ..   .:::.         ....              ....      |
      |.     ...       ...  ..  .:--.     .::.....   ..  ..  .....  ..  |
      | ...  .::. ...  .:::...   :--. ..  :::.  ..   .... .  .....   .. |
 -20' | ...  .:.  ..   .::....    ..  ...  .         ....       ..   ...|
      |      ..          .    ..           ...              .....     ..|
      |..  . ..    .::....   .::......     .::.   ....      .::-:.      |
      |.  .. .    .::::.     .::.  ...     .::.   ....        .::...    |
      |   ....    .::.    ... ..         ...::.    ...            ..... |
 -30' |    ...            ...         .....      ...       ..       ... |
      |    ...     ....   .....       ..:.       .::.     ....      ..  |
      +-----------------------------------------------------------------+
        30'       20'       10'        0'      -10'      -20'      -30'

The brightest peaks        What was planted
   east   north  bright       east   north  bright   off by
   6.99    6.82    1.00       7.03    6.85    1.00    0.05'
 -11.84    9.22    0.42     -12.12    9.05    0.40    0.32'
  21.10    7.28    0.37      (noise or a sidelobe)

Found 2 of 2 sources to within the resolution.
