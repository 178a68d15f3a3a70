4 antennas up to 251 m apart listen at 21 cm, and resolve 2.9 arcminutes (').
Each keeps 30,000 signs, in 3 snapshots as the Earth turns.
In each snapshot, each pair is compared at 48 lags.

Alone, each antenna's signs look like coin tosses.

  antenna 0  -++-+-+++-+--+++-+--++-++--+-+-+++----++--+---+-+-+-++++-+-+-+++
  antenna 1  -+--+-++----+++++---++-+-+---++--+--++--+++-+++-+-+-+--++-+-+++-
  antenna 2  +-+++-+-++----+----+-+++-++---++--++--++--+--++---+++--+--+++-++

Two antennas disagree half of the time, except at lags near a source's delay.
Here are antennas 0 and 1, in the first snapshot.

    lag   compared  disagreed  correlation
     21      9,979      5,072      -0.0260      ############|
     22      9,978      4,900       0.0280                  |#############
     23      9,977      4,983       0.0017                  |#
     24      9,976      5,030      -0.0132            ######|
     25      9,975      4,999      -0.0036                ##|
     26      9,974      5,096      -0.0343  ################|
     27      9,973      5,005      -0.0058               ###|
     28      9,972      4,947       0.0123                  |######
     29      9,971      4,938       0.0150                  |#######
     30      9,970      5,031      -0.0145           #######|
     31      9,969      5,042      -0.0181          ########|
     32      9,968      5,014      -0.0095              ####|
     33      9,967      4,880       0.0326                  |###############
     34      9,966      4,978       0.0016                  |#
     35      9,965      4,919       0.0200                  |#########

All of the pairs together make a map, with north up and east to the left.
Its shades " .:-=+*#%@" run from 0 to 1.

      +-----------------------------------------------------------------+
      |-:      -=-..   :--:. =**=.   :::--.:.       .---:. .:--.  .-=-. |
  30' |+++-.  .::  ::--. ..  =**=-:::-==:..:=**+   :------  ..     -==+-|
      |===-::**+:   -===-. :::   ::----:  .:-++=:-=---..:::*#+.......-=:|
      |  .. :+*=::  -=-:. -%@#-.  :=---::**=...  .--=-..::.::.:-===-..::|
      |::. ...  ..=+=:.:: .===--...::.  -##*+:   .... .:=++.    .===:   |
      |.:.:**=. .-=+=:. -+=.  .::---:   ...--: =**=  :::=**- :::. ::. :=|
  20' |.  :+*=:   ::.   +@@*- .::::   =##+-... -++= .   .. ..=##+:::: .-|
      |..::.   .---==.  ---:. .....  -+%%#+..::..  .-+##*:... .::.  ::: |
      |-++-.  .=+=-==-##+. . :::-==.  .  .  -===- .===**+.-++=. :-::+**:|
      | ...:.  ..    =#%*....--:.  -##*-..    -=- --      :+**=::-:.... |
      |:::.. .--.--      ...:::.   -++=-::--:.. .-====-.        .:--....|
  10' |:.....:: :++=++: ..  ..:-::-:     :===:   ::.:-::+**=.... :==:.:-|
      |---:.::: ...-==:.-==:.::::=++=:    .--..-==-... .-=+=.::  .:::.=*|
      |==:..::--. .=+=::=+=:     .:. :+**=:--..-==-::==:... .::--:.::   |
      |.     .=*+==++=:    .---=++:..:-==:.      .::=**+=- .::....:+**=.|
      |:.--. :--.   :---. .===-+*+:::   -==:-**=:...   .:::==: :--:=**+=|
   0' |  --:==: ---:.---: ...     :=+=-.-==::--:::-==---:.:==-...     .:|
      | ::.:==:.---:  ::.:--.==-.  :-:. ..::.  .::====-:.    .::-+**= ::|
      |--. ::    -==: ::.-: .====+=:..::..-++-.     . .:---. :--:-==-=+=|
      |=====. ::.......---: .  :++=: .::. ...-=++=:...  :--:.-==:   .--:|
      |. :-- :+*+: :-:.-==:..   .::  :----  .---:. -=-:.  :--=++---:.   |
 -10' |:--...:+**-  ....   :=++=::::::::--:--:.. ...:===  ...   :--++=. |
      |==-.....     -**=    :==-: .==:   .:==--:.::. .....:---:.  :==-. |
      |    -++= -++::++- .   .-=: -##=:.  .:... -**=....:::-==-:---..:. |
      |   :=+*=  ...::  :-=+=-==-:-: .::.=++=:  -+=-:.  ::.  ..-**=. ..:|
      | .::::.   .-++. .---:   .-=-: .--:+**=.:--. .. .-**+. .   .  ..:-|
 -20' | :=+=: ....-+=.:=+=:..  .-=-. .:::..  .==-.. ...:==-.----.  ...==|
      | :--   .:--:   :=+=:..  :--   :==-:   --.... :-:.    .-==-  ...  |
      |:--- .:::--:  :--:   .-++:.....:-==:.--::::  :-==: .:.     :--:  |
      |---: ..:==-  .-==:... :--  .:::.    -++-    .:-=-:.-++-.. .:-::::|
      |:.  :--:::. :-===. .:-**=   -++=.  :++: .----:   ..-==-:-::-=-   |
 -30' |=:  ::-:.  .---  .:::::   .::-:.  :=++-  ..-==: :--:.  :::--:  . |
      |  .--:-:  .=**=    :--.   ..  ..  .::   ..:::.  -==-:  ...::.:--:|
      +-----------------------------------------------------------------+
        30'       20'       10'        0'      -10'      -20'      -30'

The brightest peaks        What was planted
   east   north  bright       east   north  bright   off by
  13.57   20.15    1.00      (too faint to tell from noise)

Found 0 of 0 sources to within the resolution.
