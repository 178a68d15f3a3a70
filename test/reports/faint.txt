12 antennas up to 270 m apart listen at 21 cm, and resolve 2.7 arcminutes (').
Each keeps 4,000,000 signs, in 64 snapshots as the Earth turns.
In each snapshot, each pair is compared at 48 lags.

Alone, each antenna's signs look like coin tosses.

  antenna 0  +-+-+--+--+---+-+-----+---++++-+---+++++-++-++-+++-+----++-++-++
  antenna 1  --+-+--++-+--++--+++-+-----+-+-++---+++--+++-++--+---+++-+-++---
  antenna 2  +-+++--+---+-++-+++-++-+-++-+---++++-+-+-+--+++--+-+---+++--++-+

Two antennas disagree half of the time, except at lags near a source's delay.
Here are antennas 0 and 1, in the first snapshot.

    lag   compared  disagreed  correlation
      3     62,497     31,261      -0.0006                 #|
      4     62,496     31,280      -0.0016                ##|
      5     62,495     31,223       0.0012                  |##
      6     62,494     31,472      -0.0113  ################|
      7     62,493     31,340      -0.0047           #######|
      8     62,492     31,211       0.0018                  |##
      9     62,491     31,164       0.0041                  |######
     10     62,490     31,173       0.0036                  |#####
     11     62,489     31,260      -0.0008                 #|
     12     62,488     31,227       0.0009                  |#
     13     62,487     31,205       0.0019                  |###
     14     62,486     31,409      -0.0083      ############|
     15     62,485     31,358      -0.0058          ########|
     16     62,484     31,187       0.0028                  |####
     17     62,483     31,039       0.0102                  |##############

All of the pairs together make a map, with north up and east to the left.
Its shades " .:-=+*#%@" run from 0 to 1.

      +-----------------------------------------------------------------+
      | ........        ....        ....  ...::::.....   ..::. .. .:. ..|
  30' |:::. ....     ... .........   ...::...::::.  .   ..::::...    ...|
      |::  .:::.:::  ...:::.::. ..  .. ..   ...    ...       ...:::...::|
      |    .:::::::.  .:::: ..     .::.   ...      ..        .. ..... ..|
      |      ...... .::.   ..       ....   ..     .::. ..    ..   ....  |
      |  ....    ....:.    ......... .. .:::. ..       ..:::      ..   :|
  20' |::........          .........    .::.....        .:-:..   .:.  .:|
      |::.  .....        ..      .....   .  ....:-++-      ...   ...... |
      |     ....... ..  :::..    ...   ...     :=#@@*:.     ..      .::.|
      |.::...... .. ... :::...    .-==:...      :+**+:.      .:..      .|
      | .......:::::... ...      .:-==:             ..  .... .:.    ....|
  10' |    ... .::::   .:..    .:::.       .:::.        .::.::..    .:..|
      |...  ..  :::.   ....    .:::.  ...  .---. ....    .:::::.    .:..|
      | ..   .    .     ..       ....:--. .::::. .::.     :::::.       .|
      | ..::..    ..::..::.    ....  .:.  .::. ..       ..       .::....|
      |..::::.  .  .::....      ... ....   ....     .::::.       .::....|
   0' |  ..::. ..   ......   .....   ... ....::.  ..:::::.         ..   |
      | ......      :--:     .::::.    .::::.::.   .::......       ..  .|
      | ... ..      :---:..:. .....    .:::..        ....... ..    .::.:|
      | .::...      .::-: ..  .::.....   .::..     ..  ..... ..    .::.:|
      |.....  ..   .  ....    .::     .::..     ..:--:    .:.  .::.     |
 -10' | .::.  ..      ....    ... .:. .::::..   .::--:    ......::.   ..|
      |  ::.  .::..... .:.  ..:.  .:..  .::.........   ..   .......   ..|
      | .::  .---. ... .:. ...... ....  ..   .:-::.       .....         |
      | .::. .::.         ...  ..  .......   .:::.    ..  .:::  .. ...  |
      | .......   ....          ........              .-==: . ..   .....|
 -20' |::.  ...  :*%#=   ..:..:..          .......   :-+++:.  ..  ......|
      |::.       -*%%=   .::....   ..     ......     :---.        .... .|
      |.. .....   .::.            ...  ...  .         ....    .   ....  |
      |  ............      ..:::..::   .........     ..:::::....:::. ...|
      |        ....:::..   ...:..:::.... ......::.    ..::-:.. .---:    |
 -30' |    ..      :--.  .:...  ..      ......... ......    ..  .. .    |
      |       .....    ..:::..     .::..     ..   ..   ..               |
      +-----------------------------------------------------------------+
        30'       20'       10'        0'      -10'      -20'      -30'

The brightest peaks        What was planted
   east   north  bright       east   north  bright   off by
 -11.36   16.01    1.00     -11.42   15.87    1.00    0.15'
  19.87  -21.06    0.87      19.88  -21.00    0.80    0.06'
 -16.87  -19.59    0.56     -16.91  -19.54    0.63    0.06'
   2.83   13.47    0.47      (too faint to tell from noise)
 -26.02  -27.38    0.35      (too faint to tell from noise)
  -5.77    8.16    0.35      (too faint to tell from noise)
  (not found)                 3.15   13.65    0.50
  (not found)               -15.08    1.11    0.40

Found 3 of 5 sources to within the resolution.
