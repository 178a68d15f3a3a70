8 antennas up to 266 m apart listen at 21 cm, and resolve 2.7 arcminutes (').
Each keeps 1,000,000 signs, in 1 snapshot as the Earth turns.
In each snapshot, each pair is compared at 48 lags.

Alone, each antenna's signs look like coin tosses.

  antenna 0  --+-++-+----++-+--+++++-----++-+++--++--+-+++++++---++-+++++-+--
  antenna 1  +-+--+-+-++++-+------+-+---+--++-++-++----++--+++++++-++-++--+++
  antenna 2  +--++-+-+----++--+---+++-++--+-++++-++-+-++---+-+-++-++--++--++-

Two antennas disagree half of the time, except at lags near a source's delay.
Here are antennas 0 and 1, in the first snapshot.

    lag   compared  disagreed  correlation
    -21    999,979    501,813      -0.0057                 #|
    -20    999,980    503,648      -0.0115                ##|
    -19    999,981    509,108      -0.0286            ######|
    -18    999,982    501,912      -0.0060                 #|
    -17    999,983    514,679      -0.0461         #########|
    -16    999,984    488,666       0.0356                  |#######
    -15    999,985    474,708       0.0794                  |################
    -14    999,986    487,328       0.0398                  |########
    -13    999,987    488,477       0.0362                  |#######
    -12    999,988    516,221      -0.0510        ##########|
    -11    999,989    509,140      -0.0287            ######|
    -10    999,990    504,113      -0.0129               ###|
     -9    999,991    506,327      -0.0199              ####|
     -8    999,992    499,484       0.0016                  |
     -7    999,993    502,668      -0.0084                ##|

All of the pairs together make a map, with north up and east to the left.
Its shades " .:-=+*#%@" run from 0 to 1.

      +-----------------------------------------------------------------+
      |::.   .--:::.        ..:....::. :::.::.  ....    ...  .:-++=.    |
  30' |...   .--:... ....::. .::...::. :::...  ::  ..   ::::...:::: .:::|
      |    ...     ...::.::. ::.     ..        .. :--.   .:::       .::.|
      |   .---.   .---.    ...:.    .::  ::..::.  :--...  :-: ...   .   |
      |   .-==:.  .---..:. ::::.  .::.   ...=**-..  ..... ::.     :---::|
      |-:.  .::.  .---...  ::.    :===.     -+=:    ---...      ..:--.  |
  20' |-:.   ...           ::.    :::.   .::.       ::  ::. ....... .   |
      |      ..  ..  ....::....  .::.    :--:    :--:   :::---.... .::. |
      |         .::-::......-=-..:-:.     ...   .*@@*.    :---. ..:::. .|
      |  .-==:   .:--:  ... :::     ..  :-:...   -**=  ..===.      ..  .|
      |  .-=-:     .  ...        .  ... ..  --:..      ..:::    .:::    |
  10' |..   .:::..    ... .::. ..:::.....  .--::--.    .:     .:=+=:   .|
      |::....::::.   ......:: :::-==. .:....::. .:.  .-**=.    .-==:  .:|
      |::.      ..  :--:...   .:..::  ::.::.     .:. .:-=-.:-:.:.      .|
      |    .:.  .. .:-:    -==:       .. .::.   .--: .    .:-:...     ..|
      | .:--:.    .---.    -+=: .. .::.  .::::  .--:.:--....     ....:::|
   0' |  ::::.....:---:     .   ...=*+-.   :::.  .:. :--.......  ... .::|
      |   .......        -==.      -==:   :==:...        ... .. :::.   .|
      | .....           .-=-  ..-==:      :--. ..  .......:-.   :::... .|
      | ...   .....--:  .::.  ..-++- .. .--.   .:---:. . .-==:   .::....|
      |  .:::. ...:---  .::::    ..  .. -++:    .:::.   .:-==:   ...    |
 -10' |::::..     :--:    .:. ...       -+=:   .::. ...  .              |
      |::.. .=+=:.         ...... :--:.:.    ..:::. ... .:.   :-=-      |
      |..   .=+=:.   ...:-:  ...  :==:::.:::  ..     .::::.   .---:   :-|
      |.         ..  :::--:  ......   ....::  ::. ... ..::.   .:--: ...:|
      |   :==-.       ..::. ::....       .    ::. ...    :=-:           |
 -20' |   :==-.  :*#*-     .::. .....  :--. ..  ..:::.   :--. .  .::::. |
      |..---:    :*##-    :::.    ::-: :--:.:-:.. ..::..         .::....|
      | .:--::.           :--.   .--.    ..:--:..   .. .:.    ..  ......|
      |...  .:. --:      .::.   .---.    .:.     ..    .:.   .:--:..    |
      |        .--:   .-+=:     :==-    ...     .-=-   .:::.  .--:....::|
 -30' |  .--:  ...  ...-++:::.  ::     .:::.    :==-   .---:..     ...::|
      |  .--:  ..:-:.     .::. .::     ::.      :==-    .::.           .|
      +-----------------------------------------------------------------+
        30'       20'       10'        0'      -10'      -20'      -30'

The brightest peaks        What was planted
   east   north  bright       east   north  bright   off by
 -11.39   15.89    1.00     -11.40   15.90    1.00    0.02'
  19.98  -21.02    0.81      20.00  -21.00    0.75    0.02'
  -6.21   23.81    0.72      (noise or a sidelobe)
 -16.54    7.92    0.66      (noise or a sidelobe)
  (not found)               -15.00    1.10    0.25

Found 2 of 3 sources to within the resolution.

Cleaning made 3 detections, and stopped at the noise.
The noise level is 0.0020.

      +-----------------------------------------------------------------+
      |                                                                 |
  30' |                                                                 |
      |                                                                 |
      |                                                                 |
      |                                                                 |
      |                                                                 |
  20' |                                                                 |
      |                                         .-++-.                  |
      |                                         :+@@*:                  |
      |                                         .=##=.                  |
      |                                                                 |
  10' |                                                                 |
      |                                                                 |
      |                                                                 |
      |                                                                 |
      |                                             .:::.               |
   0' |                                             .:::.               |
      |                                                                 |
      |                                                                 |
      |                                                                 |
      |                                                                 |
 -10' |                                                                 |
      |                                                                 |
      |                                                                 |
      |                                                                 |
      |           ...                                                   |
 -20' |          :+#*-.                                                 |
      |          :*#*-.                                                 |
      |          ..:..                                                  |
      |                                                                 |
      |                                                                 |
 -30' |                                                                 |
      |                                                                 |
      +-----------------------------------------------------------------+
        30'       20'       10'        0'      -10'      -20'      -30'

The detections             What was planted
   east   north  bright       east   north  bright   off by
 -11.40   15.90   1.000     -11.40   15.90   1.000    0.00'
  20.00  -21.00   0.760      20.00  -21.00   0.750    0.00'
 -14.98    1.11   0.252     -15.00    1.10   0.250    0.02'

Found 3 of 3 sources after cleaning.
