12 antennas up to 270 m apart listen at 21 cm, and resolve 2.7 arcminutes (').
Each keeps 4,000,000 signs, in 64 snapshots as the Earth turns.
In each snapshot, each pair is compared at 48 lags.

Alone, each antenna's signs look like coin tosses.

  antenna 0  +-++--+++---++++--+-+-++----++-+++-+-++++++--+-++-+++--++++---++
  antenna 1  ---+--+-++--+--++-+++-+--+++---++-++-+--++--+-+++-+-+++-++++++++
  antenna 2  +++++-+-+++++-++++-++----+-++--------+++-+---++++++--+---+++++-+

Two antennas disagree half of the time, except at lags near a source's delay.
Here are antennas 0 and 1, in the first snapshot.

    lag   compared  disagreed  correlation
      3     62,497     31,269      -0.0010                 #|
      4     62,496     31,458      -0.0106             #####|
      5     62,495     31,161       0.0043                  |##
      6     62,494     31,373      -0.0063               ###|
      7     62,493     31,472      -0.0113            ######|
      8     62,492     31,435      -0.0095             #####|
      9     62,491     30,621       0.0314                  |################
     10     62,490     30,814       0.0217                  |###########
     11     62,489     31,798      -0.0278    ##############|
     12     62,488     31,254      -0.0005                  |
     13     62,487     31,171       0.0036                  |##
     14     62,486     31,360      -0.0059               ###|
     15     62,485     31,159       0.0042                  |##
     16     62,484     31,130       0.0056                  |###
     17     62,483     31,250      -0.0004                  |

The map emerges as the snapshots add up.

  snapshots  noise level  found
         64       0.0019      1

All of the pairs together make a map, with north up and east to the left.
Its shades " .:-=+*#%@" run from 0 to 1.

      +-----------------------------------------------------------------+
      |                                                                 |
  30' |                                                                 |
      |                                                                 |
      |                                                                 |
      |                                                                 |
      |                                                                 |
  20' |                                                                 |
      |                                                                 |
      |                                                                 |
      |                                                                 |
      |                                                                 |
  10' |                                                                 |
      |                                                                 |
      |                                                                 |
      |                                                                 |
      |                                                                 |
   0' |                                                                 |
      |                         -#@%=.                                  |
      |                         -%@%=.                                  |
      |                          ...                                    |
      |                                                                 |
 -10' |                                                                 |
      |                                                                 |
      |                                                                 |
      |                                                                 |
      |                                                                 |
 -20' |                                                                 |
      |                                                                 |
      |                                                                 |
      |                                                                 |
      |                                                                 |
 -30' |                                                                 |
      |                                                                 |
      +-----------------------------------------------------------------+
        30'       20'       10'        0'      -10'      -20'      -30'

The brightest peaks        What was planted
   east   north  bright       east   north  bright   off by
   5.00   -3.00    1.00       5.00   -3.00    1.00    0.00'
  13.03   -8.30    0.05      (noise or a sidelobe)
  -3.02    2.31    0.05      (noise or a sidelobe)
  (not found)                -3.02    2.28    0.00

Found 1 of 2 sources to within the resolution.
