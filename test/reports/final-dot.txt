12 antennas up to 270 m apart listen at 21 cm, and resolve 2.7 arcminutes (').
Each keeps 40,000 signs, in 2 snapshots as the Earth turns.
In each snapshot, each pair is compared at 48 lags.

Alone, each antenna's signs look like coin tosses.

  antenna 0  +-+-+--+--+---+-+-----+---++++-----++++--++--++++--+---++---++++
  antenna 1  +-+-+--+--+-+++---++-+-----+-+-+---++++---++--+--+---+++++--+-+-
  antenna 2  +-+++--+---++++-++--+++--++----+++++-+-+-+--++++-+++---+++-+++-+

Two antennas disagree half of the time, except at lags near a source's delay.
Here are antennas 0 and 1, in the first snapshot.

    lag   compared  disagreed  correlation
      2     19,998     10,027      -0.0044                ##|
      3     19,997      9,977       0.0034                  |##
      4     19,996      9,981       0.0027                  |#
      5     19,995      9,920       0.0122                  |######
      6     19,994     10,015      -0.0028                 #|
      7     19,993      9,861       0.0213                  |##########
      8     19,992      9,869       0.0200                  |#########
      9     19,991     10,188      -0.0302    ##############|
     10     19,990     10,213      -0.0343  ################|
     11     19,989     10,015      -0.0032                ##|
     12     19,988      9,791       0.0319                  |###############
     13     19,987      9,965       0.0045                  |##
     14     19,986     10,021      -0.0044                ##|
     15     19,985     10,101      -0.0171          ########|
     16     19,984     10,026      -0.0053                ##|

All of the pairs together make a map, with north up and east to the left.
Its shades " .:-=+*#%@" run from 0 to 1.

      +-----------------------------------------------------------------+
      |    ....    .....           .......  ...    .....              ..|
  30' |     ...   .. ..            .......   ..   .......       .:::....|
      |      ....        ....  ...    ..:.        .:::.:.    .::.::.    |
      |       ..      .......  .....          .:::.:::...    .::..      |
      |       ..::.. ..:..    .::.  ..        .:::.  ......        .....|
      |        .::..  ...    ..::.    ......  ...       .....      .....|
  20' |     .....     ...   .::::.     .:::.              .....   ......|
      |      ....      ..   .:..    .   .:...    :=-:  ..  ........  ...|
      |.. . .. ..     .....  ..           ..::. .*@@*:         ..     . |
      |::::...          ..        .-==:    .::.  =**=.           ..   . |
      |::::.               .      .-=-.  .....          ......   .. ... |
  10' |....    .:--=-.    .::.           ... .        .....  .::::..... |
      |         .--=-.    :::...          .......     ........::::..    |
      |      ...          ......  .   .::.  .....               .   ... |
      |    ..        .      ..   ..:..:--:. ....   ...       ...      . |
      |.             .         ..:::: .:::   ...   ..:==-            ...|
   0' |      .:::...:.         .....    ...       .  :==-     ....   .. |
      |...   .:::...      ...   ...     .......  ...  ....    .::::.    |
      |.:..    .......   .....            ..........  ....     .:::.    |
      |....   ...      ..  ... ..  ....         ....    ..         .....|
      | ...   ......   ..   .:::...::.       ..         ......    .... .|
 -10' | ..    ......  ....  .:::..       ...          ..  .::.    ...   |
      |       .....  ..........       ....:::     :::...   ......    .  |
      |:..   .        .  ....    ...  ....:::.   .--:.           ... .. |
      |..::.       ..     .::.   ..   ..  ....   .::...    ....  ...    |
      |..::...     ..     .::.                        .-=-:.:::.        |
 -20' |....     .-#%#=     ...               ....     :+++-.....  . ....|
      |         .-#%#=.   ....      .. ...   .....    .:::   ..   ...:::|
      |                    ....   ....::..                     .....  ..|
      |   ..           .. ..... ..  ..:::.           ...       ..    ...|
      |     ...      ....      .:::  .:::    ....  ..:::....         ...|
 -30' |::.  ... ....... .       ...   ..     .::.   .:::....    ...     |
      |::..   .......   .     ..             ...        ...     :--:.   |
      +-----------------------------------------------------------------+
        30'       20'       10'        0'      -10'      -20'      -30'

The brightest peaks        What was planted
   east   north  bright       east   north  bright   off by
 -11.41   15.91    1.00     -11.42   15.87    1.00    0.04'
  19.98  -20.91    0.89      19.88  -21.00    0.80    0.13'
 -17.01  -19.70    0.60     -16.91  -19.54    0.63    0.18'
 -15.53    1.26    0.47     -15.08    1.11    0.40    0.48'
   3.05   13.48    0.44       3.15   13.65    0.50    0.19'
  20.32    9.08    0.40      (noise or a sidelobe)

Found 5 of 5 sources to within the resolution.
