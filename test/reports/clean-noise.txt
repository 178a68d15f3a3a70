12 antennas up to 270 m apart listen at 21 cm, and resolve 2.7 arcminutes (').
Each keeps 1,000,000 signs, in 4 snapshots as the Earth turns.
In each snapshot, each pair is compared at 48 lags.

Alone, each antenna's signs look like coin tosses.

  antenna 0  +-+-------+---++---+----+----+-+----+++-++++++++---+----+++++---
  antenna 1  -+++++++++--++++-++++-+++--+-+++-++--++-----+-++---+-+++---++---
  antenna 2  -+++--++-+-++-++--++++-++---++++--+--++++----++++-+-+-++--++-+--

Two antennas disagree half of the time, except at lags near a source's delay.
Here are antennas 0 and 1, in the first snapshot.

    lag   compared  disagreed  correlation
      5    249,995    125,145      -0.0019             #####|
      6    249,994    124,985       0.0002                  |
      7    249,993    124,897       0.0013                  |####
      8    249,992    125,021      -0.0003                 #|
      9    249,991    124,863       0.0017                  |#####
     10    249,990    125,185      -0.0024           #######|
     11    249,989    125,026      -0.0004                 #|
     12    249,988    125,374      -0.0048    ##############|
     13    249,987    124,843       0.0019                  |#####
     14    249,986    125,117      -0.0016              ####|
     15    249,985    124,669       0.0041                  |############
     16    249,984    124,949       0.0005                  |##
     17    249,983    124,960       0.0004                  |#
     18    249,982    124,988       0.0000                  |
     19    249,981    124,547       0.0056                  |################

All of the pairs together make a map, with north up and east to the left.
Its shades " .:-=+*#%@" run from 0 to 1.

      +-----------------------------------------------------------------+
      |.  :++--==:   :++-==-.       =+= :-==.  .:=+--*##-   --:      --:|
  30' |   -**=:=++:.-+++:.+##+-     -=-.        .==-+*##=:.:+##*-    ..:|
      |    .. :*%*: :-:  -+##+:::  -+++=   :-:.:++=:++=: ::.-*%#=  .:..+|
      |    .. :%@#...    ::. .:::  =##*= ::...:-++=..   .==-=++... =**.:|
      |   .   .==:---        .:-:  .+*+.--:.  ...     .==..---:++=-:--==|
      |::.... .:-:.    .....  -=-. .::.:=+=.   -+**+- :==.  ::.=+=-. .--|
  20' |.. =*+: --...:==----:     :--  .-==-.:. .=+*##=:-.   :+#*. .. :::|
      |:-==*+=-==:  :++-       .:=++. .::     ..   ===++=.  .+#*.    :: |
      |-+++:::. .. .-=++:.::.=**=--:       .. .==-  -+*+:...        =%%%|
      |::. -++=...   -++-:::.-**-.  -++-  .:..-====..+**-... ...  .+#@@%|
      |:---:===. .:  :--==:-:  --..:-**=+#@%=.-=+*+=-:::   .. ... .=**+=|
  10' |--+++---=++: :---===++:   .=**::-+#%#- :::====:    :+++*+-.    ..|
      |=-::::--:++::--::. :==.   .-==     .  .::         .:==+++-:      |
      |:.     =+=. :==       .=**=:.    :=-    -=-   -==---==-   .:.  .:|
      |.--  :==-:    -==::::..-**+-     :-:.=+++**-..---.:--::  .==- .::|
      |++=: =**=:--:.-=-.:===: .++--##**+:..=+++**=.   ::  .::---::::.  |
   0' |**..:=*+:.==.  =++:-==-..==.=##**+.::. :--==.        .:---:.::.  |
      |.  -==---:==+****+:  ::      .-=-..:::::-+*+=-...:=++=+=:..  ---:|
      |:.   :--:..-+**+.  .----++.  :-==. .::::--.:::.--:-=-=+=::::.:::.|
      |::::  :--. .---.   -=-: ::==-:::..    :---...  --::=**=.       :-|
      |.--: .:::  .---:   .-:--. ==---::-:.:::--:   .:..:-+**=::   .  :-|
 -10' |.==---:--.     ..:**=:--: ::::. .==-  -**=   .  .::    ...::.    |
      |  ::-==---.=##=...++- .::::..::  :--::-=+-  .. -=-.::   :==-:..  |
      |  :::..-=-.-##===:   .----:--.=**=+=-==:  ..  .-=: ..+**+==-.:-==|
      | =#%%+...   :-==:    =+=. :-:.+**-.:---: .-++=-::.  .+**+=-:..-=+|
      |.=##*:     :==-.+##- -=:.   -***:     .:::+++-::-:---=+=:..  -**=|
 -20' |::...      -+**+-**=: .:-=-:-***-:::. ..    .+*+::--:.   ::  :=+=|
      |  ........  .++=..:--.  .:::.    ... ..     :*#+          :-- .--|
      |  -**+:....=++=   :--..--. .:--:.=**-..   :-=+=:-++:-==-:::==: .:|
      |::::::  ...=+=: =##+  .::.:===-:-=+=:-++-..---: .=*@@%-.:----==:.|
      |===:  .==:.:==: :===. -==-=++=.:--:  :=====..   =#%@@+ .... .----|
 -30' |:::  -*#*: .-**= ::. :--.   **=:-:.-=-:=**=    :=*++=-:. .::.:==-|
      |   .=+++=::: -=-  . .==-:  -%@+=++:-=:     :=+*#+-:...... ::.:--:|
      +-----------------------------------------------------------------+
        30'       20'       10'        0'      -10'      -20'      -30'

The brightest peaks        What was planted
   east   north  bright       east   north  bright   off by
 -19.46  -26.69    1.00      (too faint to tell from noise)
 -30.59   14.66    0.97      (too faint to tell from noise)
  23.30   26.59    0.96      (too faint to tell from noise)
   3.52  -31.54    0.95      (too faint to tell from noise)
  -3.01   11.28    0.95      (too faint to tell from noise)
  29.11  -16.38    0.86      (too faint to tell from noise)
  (not found)                24.40    9.19    1.00
  (not found)                 6.80    1.68    0.80
  (not found)               -19.99  -18.94    0.63
  (not found)                18.05  -11.46    0.50
  (not found)               -12.99   24.60    0.40

Found 0 of 5 sources to within the resolution.

Cleaning made 0 detections, and stopped at the noise.
