2 antennas up to 221 m apart listen at 21 cm, and resolve 3.3 arcminutes (').
Each keeps 1,200,000 signs, in 1,200 snapshots as the Earth turns.
In each snapshot, each pair is compared at 16 lags.

Alone, each antenna's signs look like coin tosses.

  antenna 0  -+--+-++++-+-+----++++++++++-+---++-+++----++++--++--+++---+++--
  antenna 1  --+--+++-+-+++++++++++++---+--++++-+-+++--+----++-+--++--+-++---

Two antennas disagree half of the time, except at lags near a source's delay.
Here are antennas 0 and 1, in the first snapshot.

    lag   compared  disagreed  correlation
     33        967        487      -0.0114                 #|
     34        966        485      -0.0065                  |
     35        965        475       0.0244                  |##
     36        964        507      -0.0814            ######|
     37        963        492      -0.0342               ###|
     38        962        476       0.0163                  |#
     39        961        492      -0.0376               ###|
     40        960        454       0.0850                  |######
     41        959        414       0.2129                  |################
     42        958        462       0.0557                  |####
     43        957        479      -0.0016                  |
     44        956        491      -0.0427               ###|
     45        955        491      -0.0444               ###|
     46        954        496      -0.0625             #####|
     47        953        486      -0.0313                ##|

The map emerges as the snapshots add up.

  snapshots  noise level  found
       1000       0.0091      1
       1200       0.0084      1

All of the pairs together make a map, with north up and east to the left.
Its shades " .:-=+*#%@" run from 0 to 1.

      +-----------------------------------------------------------------+
      |                                                                 |
  30' |                                                                 |
      |                                                                 |
      |                                                                 |
      |                                                                 |
      |                                                                 |
  20' |                                                                 |
      |            ...          .....                                   |
      |            ..  ..      ......  ....                             |
      |          ..  ....  ..   ........    ...                         |
      |        ..  ...  .....         .......  ..                       |
  10' |        .. ... ....  .............. .... .                       |
      |       .  ... .... .... ..::::............  ..                   |
      |      .   ..  .. .::.  ...:::...::..... ... ..                   |
      |      ..  .  ..  .:. ::. ..:--:..:.:. ......  ..                 |
      |         ..  .. ..  ::: ...  ..::: ::. ... .. ..                 |
   0' |      .  .. ..  :: .:. ---::-=-.::: .:. .. ..  ..                |
      |      .  .. ..  .. .:  -- +@#.:-..:. :. ... ..                   |
      |      .. ..  .. .. .:: --.+@# :-. :: ..  .. ..  .                |
      |      .. ... .. .:. :::.---:.:--. :: .:  .. ..  ..               |
      |       .. ...... .:: :::. ...:: :::. .:  .. ..                   |
 -10' |       ..  ... ....:.. .:--::. .::. ::. ... ..  .                |
      |         .. ... .....::.......... ..:: ... ...                   |
      |         ..  ............:::::. ..... ...  ..                    |
      |            .. .... ............... .... ...  ..                 |
      |            ...  ......  ......  ...... ...  ..                  |
 -20' |               ...   ........    ...  ....   .                   |
      |                   ....   .....     ....  ...                    |
      |                ..       ......         ...                      |
      |                                                                 |
      |                                                                 |
 -30' |                                                                 |
      |                                                                 |
      +-----------------------------------------------------------------+
        30'       20'       10'        0'      -10'      -20'      -30'

The brightest peaks        What was planted
   east   north  bright       east   north  bright   off by
   5.00   -3.00    1.00       5.00   -3.00    1.00    0.00'
   2.94    0.04    0.40      (noise or a sidelobe)

Found 1 of 1 source to within the resolution.
