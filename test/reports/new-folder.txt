12 antennas up to 270 m apart listen at 21 cm, and resolve 2.7 arcminutes (').
Each keeps 100,000 signs, in 4 snapshots as the Earth turns.
In each snapshot, each pair is compared at 48 lags.

Alone, each antenna's signs look like coin tosses.

  antenna 0  +--------++-+---+--++---+-++++++---+++-++++----++----+++++-+---+
  antenna 1  -+-++++--+---++--++----+++-+-+--+++++--++-+--+-+--+-+--++++---++
  antenna 2  +--+++--++++--+-+-++--+---++-+--++---+--++----++++++-+-+++++--++

Two antennas disagree half of the time, except at lags near a source's delay.
Here are antennas 0 and 1, in the first snapshot.

    lag   compared  disagreed  correlation
      5     24,995     12,331       0.0209                  |#####
      6     24,994     12,508      -0.0014                  |
      7     24,993     12,241       0.0321                  |########
      8     24,992     12,436       0.0075                  |##
      9     24,991     12,452       0.0055                  |#
     10     24,990     12,287       0.0261                  |#######
     11     24,989     12,761      -0.0335         #########|
     12     24,988     12,985      -0.0617  ################|
     13     24,987     12,659      -0.0208             #####|
     14     24,986     12,425       0.0085                  |##
     15     24,985     12,439       0.0067                  |##
     16     24,984     12,274       0.0274                  |#######
     17     24,983     12,435       0.0071                  |##
     18     24,982     12,440       0.0064                  |##
     19     24,981     12,405       0.0108                  |###

All of the pairs together make a map, with north up and east to the left.
Its shades " .:-=+*#%@" run from 0 to 1.

      +-----------------------------------------------------------------+
      |                                                ..   ..          |
  30' |             ..         ..   ..   ....        ..    ..           |
      |   ..       ..::.        ...      ....  ..    ..    ..     ...   |
      |..  ..    ....::.        ...       ...  ...  ...          .::..  |
      |...            ..         ...           ...  ..  ..      .....   |
      | ....                    ...                           ....      |
  20' |   ..    ....      ..    ...  ...       ..                       |
      |         .....     ...        ......          ...                |
      |.        ......    ...        .::.           .::.                |
      |.                  ...        .::.          :===:       ..       |
      |          ..      .::.   ..            ...  :===:       ..       |
  10' |...       ..     ..::.  .......        ....           ...        |
      |....    ....            .............   .....      ..            |
      |      .....                   .......     ...      ....      ....|
      |   ...                         ..                            ....|
      |..      ....           .--:           .:::.       ...  ...       |
   0' |.....    ..  .::.      =#%*:        ..:==-.     .....  ... .     |
      | ......  ..  .::.      -*#*:       ....::.      ...... ... .     |
      |   ...    ...       .   ..         ......   ...   ...       .... |
      |          ...     ..          .. ....       ..              ...  |
      |             .... ..  ..      ......   ...   ...       :-=-.     |
 -10' |             ....    .....    .... ... ..... ...      .-+++:     |
      | ..     ....            ...        .... .....           :::.     |
      | .....  ....   .....    ..           .            ..   ....      |
      |   ......      ...::.       -*#*:      .:.   ..  ..... ......... |
      |   ......        ....       =%@%-     ..::. ...   ......         |
 -20' |                  ..        :===.       ... ...     ....         |
      |                     ...                    ...   ... ...     .  |
      |          ....  .........         ...                            |
      |......    .......  ...      ....  ...             ..        ...  |
      |.....        .....           ...  .....     ........         ....|
 -30' |.             ....          ....  ....          ....   ...     . |
      |              ...     ....        ...            ..    ....      |
      +-----------------------------------------------------------------+
        30'       20'       10'        0'      -10'      -20'      -30'

The brightest peaks        What was planted
   east   north  bright       east   north  bright   off by
   2.22  -17.63    1.00       2.21  -17.64    1.00    0.01'
   7.25   -0.45    0.86       7.29   -0.39    0.80    0.07'
 -24.79   -9.62    0.59     -24.88   -9.62    0.63    0.09'
 -13.88   13.24    0.48     -13.90   13.19    0.50    0.05'
  -7.54    0.33    0.40      -7.42    0.33    0.40    0.12'
   0.77   15.86    0.22      (noise or a sidelobe)

Found 5 of 5 sources to within the resolution.
