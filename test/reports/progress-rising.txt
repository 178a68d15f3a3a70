6 antennas up to 261 m apart listen at 21 cm, and resolve 2.8 arcminutes (').
Each keeps 1,000,000 signs, in 16 snapshots as the Earth turns.
In each snapshot, each pair is compared at 48 lags.

Alone, each antenna's signs look like coin tosses.

  antenna 0  +-+-+---+-+++++-++--++--+-++-+--+-++----+-+++-+---+++-+-----++--
  antenna 1  -+++--++--------++--++--++--++++++--++++------++--+++-++---+-+--
  antenna 2  -+---++---+-+++++-+-+-++--+-++-----+-++++-++++-++---++++---++-+-

Two antennas disagree half of the time, except at lags near a source's delay.
Here are antennas 0 and 1, in the first snapshot.

    lag   compared  disagreed  correlation
     12     62,488     31,130       0.0057                  |#######
     13     62,487     31,254      -0.0005                 #|
     14     62,486     31,475      -0.0117    ##############|
     15     62,485     31,369      -0.0064          ########|
     16     62,484     31,254      -0.0006                 #|
     17     62,483     31,145       0.0049                  |######
     18     62,482     31,210       0.0016                  |##
     19     62,481     31,434      -0.0097      ############|
     20     62,480     31,403      -0.0082        ##########|
     21     62,479     31,130       0.0055                  |#######
     22     62,478     31,492      -0.0127   ###############|
     23     62,477     31,131       0.0054                  |#######
     24     62,476     31,169       0.0035                  |####
     25     62,475     30,974       0.0132                  |################
     26     62,474     30,994       0.0122                  |###############

The map emerges as the snapshots add up.

  snapshots  noise level  found
          4       0.1201      1
          8       0.0888      2
         12       0.0697      2
         16       0.0609      3

All of the pairs together make a map, with north up and east to the left.
Its shades " .:-=+*#%@" run from 0 to 1.

      +-----------------------------------------------------------------+
      |  ...  ...       ....   ...  .::.  .::           ...   ..... ... |
  30' |  ...   ..       .... ....:......   ..    ....   ...     ...  ...|
      | . ...::.  .......    ..  ....      ... ..::..  ....   ....      |
      |.  ...::.  .... .....  ..      .. ..... .....           ...      |
      |..    ..    ..   . ..  .. ..   ....  .    ...           .........|
      |....      .:::   ..   ..  ..  ..... ...        .:...      .......|
  20' | ... .    .---..      ..      ..... ... ........::....        .. |
      |   ......  .....  .::.       ...       ....  ....  ......      . |
      |   ..:....      .. ....    .....   ..  ......        .......     |
      |    ..  ..   .. ....       .:..:.. .   ...... :--.   ..   ...... |
      |  ...   .... .......    .. .......  .... .   .=*+:   ......  ... |
  10' |  .:..   ............   ..          .....     -==:           ..  |
      |    ....  .....  .....    .::..  ..  ..::...     ..    .......   |
      |...  ....   ...      .::. .:::::  .    .......   ..    .  ....   |
      | .    ...      ... ...::.   .:::.          ......  ... .....     |
      |     ........  ........      ....    ..      ....  .......  ...  |
   0' | .::. ....       ......           .:. ....   ..          .  .....|
      | .::. ..        ....    .=#@%-  ..... .....   .....    . .::..  .|
      |      ..   ...      ..  .-%@%-  ....       .. .....    .. ..   ..|
      |    .... .. ......  ..          .. .....  .......       ...      |
      | .......... ......  .......    .::..  .:.     ...    .. ... .... |
 -10' | ...           ..    ..::....  .....   ..  ..        ..  .. .... |
      |.....  .. ..   ...    ............     .. ..     .   .::.     .  |
      |.....  ..........     ..    ..... .     ....  .....  .:::.    . .|
      |  ...       ........    ..        .. ..   ..  ..      ......     |
      |.....       ..   .:..  .::..   ..... .. .    ..      ..   ..:.   |
 -20' |...   . .....     ...  .::.. .....   .. . .   ..... ....   .::.  |
      |...     .....  .. ...    ... .....   ...  .......:.   ...       .|
      |...         ... ...                .. ..   ...   ...   ......   .|
      | ...  ...     ...:.    ..     .::...:.... ......      .....:.   .|
      | .......      .....   ......  .:::...  ..   .......   ..  .....  |
 -30' |     ...    ....      ......  ....   ...     ...    .:..  ..:.. .|
      |    ...   ......      .....           ..     ...    .:.    .:.  .|
      +-----------------------------------------------------------------+
        30'       20'       10'        0'      -10'      -20'      -30'

The brightest peaks        What was planted
   east   north  bright       east   north  bright   off by
   5.06   -3.08    1.00       5.00   -3.00    1.00    0.10'
 -15.00   11.96    0.62     -15.00   12.00    0.60    0.04'
  20.29   20.40    0.36      20.00   20.00    0.35    0.49'
   2.51    5.38    0.25      (too faint to tell from noise)

Found 3 of 3 sources to within the resolution.
