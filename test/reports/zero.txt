12 antennas up to 270 m apart listen at 21 cm, and resolve 2.7 arcminutes (').
Each keeps 4,000,000 signs, in 64 snapshots as the Earth turns.
In each snapshot, each pair is compared at 48 lags.

Alone, each antenna's signs look like coin tosses.

  antenna 0  ++---+++--+----++-+--+-+-++-++--++--++--+-++++++++++++----+---++
  antenna 1  +-++--+++---+-++-++-++++-----+++++++-+-++++--+-+++--+--++++----+
  antenna 2  ---+--+-+++-+--++-+++-+--+++-+--+--+-+--++----+++-+-+++-++++++++

Two antennas disagree half of the time, except at lags near a source's delay.
Here are antennas 0 and 1, in the first snapshot.

    lag   compared  disagreed  correlation
      3     62,497     31,283      -0.0017                 #|
      4     62,496     31,252      -0.0002                  |
      5     62,495     31,228       0.0010                  |
      6     62,494     31,270      -0.0012                  |
      7     62,493     31,121       0.0063                  |##
      8     62,492     31,121       0.0063                  |##
      9     62,491     30,494       0.0378                  |#############
     10     62,490     31,310      -0.0033                 #|
     11     62,489     32,204      -0.0482  ################|
     12     62,488     31,331      -0.0044                 #|
     13     62,487     31,433      -0.0095               ###|
     14     62,486     31,325      -0.0041                 #|
     15     62,485     31,311      -0.0034                 #|
     16     62,484     31,291      -0.0025                 #|
     17     62,483     31,160       0.0041                  |#

All of the pairs together make a map, with north up and east to the left.
Its shades " .:-=+*#%@" run from 0 to 1.

      +-----------------------------------------------------------------+
      |                                                                 |
  30' |                                                                 |
      |                                                                 |
      |                                                                 |
      |                                                                 |
      |                                                                 |
  20' |                                                                 |
      |                                                                 |
      |                                                                 |
      |                                                                 |
      |                                                                 |
  10' |                                                                 |
      |                                                                 |
      |                                                                 |
      |                                                                 |
      |                              .=+=:                              |
   0' |                              -%@%=.                             |
      |                              :+**-                              |
      |                                                                 |
      |                                                                 |
      |                                                                 |
 -10' |                                                                 |
      |                                                                 |
      |                                                                 |
      |                                                                 |
      |                                                                 |
 -20' |                                                                 |
      |                                                                 |
      |                                                                 |
      |                                                                 |
      |                                                                 |
 -30' |                                                                 |
      |                                                                 |
      +-----------------------------------------------------------------+
        30'       20'       10'        0'      -10'      -20'      -30'

The brightest peaks        What was planted
   east   north  bright       east   north  bright   off by
   0.00    0.00    1.00       0.00    0.00    1.00    0.00'
  -8.01    5.25    0.05      (noise or a sidelobe)

Found 1 of 1 source to within the resolution.
