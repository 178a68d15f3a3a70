12 antennas up to 270 m apart listen at 21 cm, and resolve 2.7 arcminutes (').
Each keeps 400,000 signs, in 64 snapshots as the Earth turns.
In each snapshot, each pair is compared at 48 lags.

Alone, each antenna's signs look like coin tosses.

  antenna 0  +-+-------+---++---+----+----+-+----+++-++++++++---+----+++++---
  antenna 1  -+++++++++--++++-++++-+++--+-+++-++--++-----+-++---+-+++---++---
  antenna 2  -+++--++-+-++-++--++++-++---++++--+--++++----++++-+-+-++--++-+--

Two antennas disagree half of the time, except at lags near a source's delay.
Here are antennas 0 and 1, in the first snapshot.

    lag   compared  disagreed  correlation
      3      6,247      3,073       0.0254                  |#######
      4      6,246      3,127      -0.0020                 #|
      5      6,245      3,013       0.0551                  |################
      6      6,244      3,125      -0.0015                  |
      7      6,243      3,147      -0.0128              ####|
      8      6,242      3,118       0.0015                  |
      9      6,241      3,119       0.0008                  |
     10      6,240      3,070       0.0252                  |#######
     11      6,239      3,122      -0.0013                  |
     12      6,238      3,079       0.0201                  |######
     13      6,237      3,143      -0.0123              ####|
     14      6,236      3,133      -0.0076                ##|
     15      6,235      3,154      -0.0184             #####|
     16      6,234      3,094       0.0116                  |###
     17      6,233      3,105       0.0058                  |##

All of the pairs together make a map, with north up and east to the left.
Its shades " .:-=+*#%@" run from 0 to 1.

      +-----------------------------------------------------------------+
      |.:--==:      .:::         :*#=.==-. .-==:---:. ..   .::. ..  .--.|
  30' |.:---      :-:::*##=:---:..-=- ..  -=-    .-===+=.    ..  ....:: |
      |... .--.    :===*#*-=*##+:.::.  ..  .    .. .*%*-.    ::..::...  |
      | .. .--..:===+++:  .-***%#-   :-:.::.    .:::#%*    .:--:::.  .=*|
      |-==-==:..::....        +%#-++=--:.==-:.   .::.. ---:-=-.*%*.:===*|
      |-==.::. .=++=-:.::  .--.:::+*=:  =+**%%*====-  .-===--::#%* :====|
  20' |   :+=.  :+++-::-=- .--....:--  -**=*%%*-::::  .---:..::..     ..|
      |##*=:.     :::**:    .---.   .--:  .:-:.:. ::::::::.     =**:   .|
      |++*+:::      .++==++:.-++=:  :=++-      ----::::        .=++:::. |
      |  ::=++:  =++--====- .---==: .-=-.-==: :==--::--. .:---:+##-  .:-|
      |--.   -- .=*++=:    =**+---.      :=-::.:++-:-:  ::+%@%-:==- :---|
  10' |=---=*#*-:++=:  --. :=-.::-:.  ..  -**++-==:     ..-*#*-:--:.--: |
      |.:::+%%%-   ::----:. ..:-==--. ::  -**=-..::.   :-=-    :--. ...-|
      |    -++-.       .-:.   .-===  .-=:       -*+:.-==-::=-   +*= ...-|
      |   -****=.     .-=++=    .=+- .::..     .:++  -==: :--   =+=     |
      |   =**#*=.  .--...-==:.   .-:-++---.   :==:--: .:.:-:.   -+=:    |
   0' |  :-::-=-...=##- ::  ..  .:::+%%= ::  :-==-==-:.  ---.:=++==..   |
      |:.:=-:=++-::=*+:  .-=-   ...:+*+. ::..:--:===::.   ...:=+=-:.--  |
      |=-  ..-+=: ..-+**+===- :-:   +*+    .-:-=-     :-::.....    -++- |
      |==-       .:::-==+**+. .++    :-: --:---=-.      ..   .::.  :++- |
      |       ::.       :::    ==::. :-:.-=--==-:.::.:----:---:::==:..::|
 -10' |.:-.  .=**=       :+=  .. :::.  ..--:.-=:.   .-+=. :--. :-==. .:.|
      |==-.   .++=.:-:   :=- +*+-::*##:  :: .==-. .:.:==:  . -=----:.:: |
      |%%*-. :-:.-----   -==:.::--:+##=++-..   ..  ..   :==: -=-    :-: |
      |%%*:   .. ---..++= ...--  ++:.-=++-. :+*+-...   .=++--=:   :---::|
      | -=:..::: .-==:=+##:  :=-::: .--::.  :+++-=**=.  .. :=+==:  .:: .|
 -20' |     ...--:-+*= -@@+ .:--:  :-..-:    :-: .===.    .=+===: .-+++-|
      |     :-::-:..=-.=+-. ::.   .:=-.::. ..   .-**+:    .=+=   .:=*#+-|
      |    -++::-=-.  :=+=. ::. ..:===:... --. :--=*+: :==:.:.--. .-==: |
      |--::=++.  .   ..  .  ++: ....:-=-::--:. .-:   . :==:.  -=:  :**- |
      |-:  ::: .    :=++: .-**=..   .-=-.-++=+##+:   :==-=++. ... .+##= |
 -30' |  .-:. ...  ::=+===--++-..   .   .:---=++-.::. --:=**+-  .::-==**|
      | :--::--::=++-==-==-.-=:.      ..     :: -#*-.  .:=**+-   .. :=**|
      +-----------------------------------------------------------------+
        30'       20'       10'        0'      -10'      -20'      -30'

The brightest peaks        What was planted
   east   north  bright       east   north  bright   off by
  14.49  -19.51    1.00      (too faint to tell from noise)
 -20.74   11.83    1.00      (too faint to tell from noise)
  26.18    8.36    0.93      (too faint to tell from noise)
  31.49  -14.82    0.90      (too faint to tell from noise)
  -5.34   21.18    0.90      (too faint to tell from noise)
 -13.79   26.90    0.89      (too faint to tell from noise)
  (not found)                24.40    9.19    1.00
  (not found)                 6.80    1.68    0.80
  (not found)               -19.99  -18.94    0.63
  (not found)                18.05  -11.46    0.50
  (not found)               -12.99   24.60    0.40

Found 0 of 5 sources to within the resolution.
