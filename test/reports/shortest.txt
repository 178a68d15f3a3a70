7 antennas up to 263 m apart listen at 21 cm, and resolve 2.7 arcminutes (').
Each keeps 517 signs, in 1 snapshot as the Earth turns.
In each snapshot, each pair is compared at 16 lags.

Alone, each antenna's signs look like coin tosses.

  antenna 0  ++---+--++-+--++-++-+--+++-+--+-++---+--+-++++-+--++---+---++-++
  antenna 1  ++-+-++--++--+-+--+++--+-+--+-+-++--+++-++---+---+---++++---+-++
  antenna 2  -+--+++---+-++---+-++-++----+--++++---+--++----++-+--+-+++--+--+

Two antennas disagree half of the time, except at lags near a source's delay.
Here are antennas 0 and 1, in the first snapshot.

    lag   compared  disagreed  correlation
    -23        494        244       0.0191                  |
    -22        495        206       0.2604                  |####
    -21        496        274      -0.1639               ###|
    -20        497        254      -0.0348                 #|
    -19        498        236       0.0819                  |#
    -18        499        247       0.0157                  |
    -17        500        223       0.1688                  |###
    -16        501        451      -0.9513  ################|
    -15        502        231       0.1248                  |##
    -14        503        176       0.4543                  |########
    -13        504        264      -0.0747                 #|
    -12        505        226       0.1641                  |###
    -11        506        278      -0.1546               ###|
    -10        507        229       0.1512                  |###
     -9        508        250       0.0247                  |

All of the pairs together make a map, with north up and east to the left.
Its shades " .:-=+*#%@" run from 0 to 1.

      +-----------------------------------------------------------------+
      | ..       .::.  .:. ..        .     ...  :--:.    ...          ..|
  30' | ......::..--.  .:. ..     .. .    :==-  :::.    ...    .::.  ...|
      | ....::::. ...    .       .:: ...  :==:          .     .:::.  ...|
      | ... ...       ..    .. .--.. ...             ... ...  :::.      |
      |  .:.          -==:  .. :--.    ..       ....:-:..... .::.    ...|
      |  .::   .-=-.  :==:..    ::     ..  .. .--:..:::  ...        ... |
  20' |..       -+=.      ..        ...   ::...::.                 .....|
      |-=-.     .--        ..      .+*+:  ... ..        ..:.   ..:--:...|
      |-==:.  :-: .     .. :---=-  .+*+:   :::         .:--:.....:--:   |
      |       .::    -=-   .::===.         :::   .:-:.  :-:....         |
      |        .::   -=- ..    ..        ::.     .--:                 .:|
  10' |  :==::..::.:::::    ::. ..      -+*=:    .--:    ... ...    .-==|
      |:.:==-..... ::.    ..:::   :++= .:=+=..  ...      ......::::..:--|
      |:. ...   ..        .. :=-. :++=           .     ::. ....::::.    |
      | ..           .:-==:. :==.   .::      ...  .. .---: ...    ...   |
      | ...   =++-   ..=**-.   . ....::    :---:.::. .---:   ....  .    |
   0' | :::.  -++-:...  :-.   ......   .::..--:..::.          ..    .:::|
      |.:--.   .. .. .:.          -==:.... .:.    ...         .:--: ....|
      |.---.   ..  ...::   :#@%-  :==::: .::    .....  .:=+=-:.::::  ...|
      |:.::.   .:. :-:--:  :#@%-   .:...  ..   .:--. ...:===-.          |
      |:.    .:.  ..::-==.   ..    .:.     ..   ---....            .... |
 -10' | ::. .--: ::.   .. .:.    :.   ..:-++-   :-:    :::   ...   .-==-|
      | ::.::---  . ::. .....   :**+:   .:++=.   ..  ...::   -+++-   :--|
      |... .:.      :::    -=-  :=++:..     .    ... ...:::  .===-      |
      |              -++:  -=- ..        ..       .::::.:::.            |
      |  ..  ..-==-. -++-   .::..     :: .:...-=+-.:::.........   :::.  |
 -20' |--.   ..-**=.     .. .::    .::::.::...:==-    ..  ..      :---:.|
      |--:     .:-.        .    .. :=-.  ::.           ..    .:::. ..::.|
      |--.   .::          -++-:.   -==.   ::.         .-+=-. ...:..   ..|
      |      .::   .+**:  -==---  ....    :::  ..-=-:. :==-. ....      .|
      |     .. ..  .+**:      ::  ..    ::.    ..-=-:.         ..   ..  |
 -30' |  .:::..::   .::     .  ..      .=+=.      ..       .::.    .--=-|
      |. :--:. .. ...       .. .:::-.  .-+=.   ::.         .-==-.   .---|
      +-----------------------------------------------------------------+
        30'       20'       10'        0'      -10'      -20'      -30'

The brightest peaks        What was planted
   east   north  bright       east   north  bright   off by
   9.99   -5.00    1.00      10.00   -5.00    1.00    0.01'
  17.92  -27.11    0.72      (noise or a sidelobe)

Found 1 of 1 source to within the resolution.
