5 antennas up to 257 m apart listen at 21 cm, and resolve 2.8 arcminutes (').
Each keeps 210,003 signs, in 7 snapshots as the Earth turns.
In each snapshot, each pair is compared at 16 lags.

Alone, each antenna's signs look like coin tosses.

  antenna 0  +-+++-+-++-+--+-+++++---+++-++++-+-+--+++++++-+---++-++++-------
  antenna 1  ++-+++---+-++----++--+++-++--+++---+-+-+++--+-++---+++-+---++++-
  antenna 2  +--+++++-++-+---+---++--++++-+++++++----+--++-+--+-++-+----++---

Two antennas disagree half of the time, except at lags near a source's delay.
Here are antennas 0 and 1, in the first snapshot.

    lag   compared  disagreed  correlation
     17     29,984     15,008      -0.0017                  |
     18     29,983     15,108      -0.0122                ##|
     19     29,982     15,062      -0.0074                 #|
     20     29,981     14,967       0.0025                  |
     21     29,980     15,051      -0.0064                 #|
     22     29,979     14,946       0.0046                  |#
     23     29,978     13,886       0.1153                  |################
     24     29,977     14,982       0.0007                  |
     25     29,976     15,493      -0.0529           #######|
     26     29,975     14,830       0.0165                  |##
     27     29,974     15,089      -0.0107                 #|
     28     29,973     14,852       0.0141                  |##
     29     29,972     15,026      -0.0042                 #|
     30     29,971     15,036      -0.0053                 #|
     31     29,970     14,924       0.0064                  |#

The map emerges as the snapshots add up.

  snapshots  noise level  found
          2       0.0183      2
          4       0.0140      2
          6       0.0120      2
          7       0.0112      2

All of the pairs together make a map, with north up and east to the left.
Its shades " .:-=+*#%@" run from 0 to 1.

      +-----------------------------------------------------------------+
      |...  ..   ....       ..  .. ...      ....   :::..             ...|
  30' | ..      .. ...   .. ..    ....     .....   :::.  .....       ...|
      |         ... ..   .....    .... ...... ..           ........     |
      | ....    ...       ....... ..   ....  ..      .:.  ... .....     |
      | ..:..     .   .    .. .:. .:..       .... ....:. ..       ..    |
      |   ....   .::. .... .. ... ........::.....   ... .....  .::..    |
  20' |          .::.  .....       ..  ...::....        ......::::.   ..|
      |.. ...........    :::. ........      ..     .=+=.    ..:..     ..|
      |::.  ..  ...     ....  .. .--:      .::     .=+=.          ......|
      |...     ....  ....::.  .  .--:    ::...          ..  :::.........|
      |...     ....  ......  ..          ::.               ..:.... .... |
  10' |.........      ... .  ........           .::...  . .....    .... |
      |  .........     ....  .:::. ..........  :::..::  .::.     ....:::|
      |       ..  .:::..:..  ...   ..........  ::       .::.....::..::::|
      |.....  .....:-:.  ....  ...  ..  .:::...     ....   ......       |
      |..:..          .:...... ::::::   .::.... ...::::.        .....  .|
   0' | ...  .:::.    .:::: ..  ..:::..   ...  ....:....          ..   .|
      |       .::.    :::..         ...   ::.  ....      :--:...  ..... |
      |..::. ..       .::     :=-.     .::..   .:::.     ::::...        |
      |.:::....      ...     .#@%-     .::.     ....:::. ...     .... ..|
      |    .:::.    ..::.     =++.    ...       .. .:::...:.    .:......|
 -10' |     .::.  .::....::.        ...::..  .....      ....... .:..    |
      | .:::..    ...   .::..... .. .::.     .::::. .:. ... ...        .|
      |.::::..   ......   ...::: .. .....       ... .::.     ....... ...|
      |         ....:::      .::         ::::.  .   .... .    ......    |
      |     . .:.   .:: .....  ...   .:. :::..  .      ..  ..           |
 -20' |  ....:::.       ..::. .:-:   ....     ..... ..... ....   .... . |
      |  .......     .      ...:::    ...      ....... ..  ...   .......|
      |           .:-:.     .          ...  . ....     ..      ..       |
      | ....     ..:::     ::.  .. .......   ...     .::.     ....      |
      |  ....    ....     .::: ... ....     .... ..  .--.    .....      |
 -30' |  ...      ..     .....  .  ...      .... ...  ..      ..    ....|
      |    .    .. ...    ...       ....  ... .                      ...|
      +-----------------------------------------------------------------+
        30'       20'       10'        0'      -10'      -20'      -30'

The brightest peaks        What was planted
   east   north  bright       east   north  bright   off by
   7.97   -6.01    1.00       8.00   -6.00    1.00    0.03'
 -13.92   17.02    0.52     -14.00   17.00    0.50    0.08'
 -19.45   -2.40    0.32      (noise or a sidelobe)
   4.56   15.26    0.30      (noise or a sidelobe)
  (not found)                21.00   22.00    0.12

Found 2 of 3 sources to within the resolution.

Cleaning made 3 detections, and stopped at the noise.
The noise level is 0.0117.

      +-----------------------------------------------------------------+
      |                                                                 |
  30' |                                                                 |
      |                                                                 |
      |                                                                 |
      |          ...                                                    |
      |         ....                                                    |
  20' |          ...                                 ..                 |
      |                                            .===:.               |
      |                                            .=+=:.               |
      |                                             ....                |
      |                                                                 |
  10' |                                                                 |
      |                                                                 |
      |                                                                 |
      |                                                                 |
      |                                                                 |
   0' |                                                                 |
      |                                                                 |
      |                      :=++:.                                     |
      |                     .-#@%=.                                     |
      |                     .:+**-.                                     |
 -10' |                                                                 |
      |                                                                 |
      |                                                                 |
      |                                                                 |
      |                                                                 |
 -20' |                                                                 |
      |                                                                 |
      |                                                                 |
      |                                                                 |
      |                                                                 |
 -30' |                                                                 |
      |                                                                 |
      +-----------------------------------------------------------------+
        30'       20'       10'        0'      -10'      -20'      -30'

The detections             What was planted
   east   north  bright       east   north  bright   off by
   7.99   -6.01   1.000       8.00   -6.00   1.000    0.01'
 -14.04   16.99   0.502     -14.00   17.00   0.500    0.04'
  21.11   21.88   0.128      21.00   22.00   0.120    0.16'

Found 3 of 3 sources after cleaning.
