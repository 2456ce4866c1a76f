Frequencies judged
  flatness         80 to 18000 Hz
  impedance        20 to 20000 Hz
  bass at tweeter  20 to 600 Hz

Layouts, flattest first
  side-by-side  ripple 15.14 dB (every choice tried)

Shopping list for two speakers: side-by-side
  Buy  Stock id  Part             For
    2  C100      10 uF capacitor  C1

Wiring for each speaker
  amplifier                   + to amp, - to ground
  C1         10 uF (C100)     amp to t
  woofer     normal polarity  + to t, - to ground
  tweeter    normal polarity  + to t, - to ground

Result
  sound stays within 23.32 dB of 70.0 dB, with a ripple of 15.14 dB
  impedance falls to 4.07 ohm at 20000 Hz (limit 2 ohm)
  bass at tweeter is cut by 16.52 dB at 600 Hz (limit 12 dB)

Loudness in dB: * sum, 1 woofer, 2 tweeter
    94 |                                                     ******************
    86 |                                         ************111122222222222222
    78 |                               **********1122222222222222
    70 |                      *********112222222222
    62 |             *********11222222222
    54 |   **********12222222222
    46 |***11222222222
    38 |22222
    30 |
    22 |
    14 |
     6 |
    -2 |
   -10 |
   -18 |
   -26 |
   -34 |
       ++--------+------+------+---------+------+------+--------+------+------+
    Hz 20       50     100    200       500    1k     2k       5k     10k    20k

Impedance in ohms
   800 |*
   720 | *
   640 |  *
   560 |   **
   480 |     **
   400 |       **
   320 |         **
   240 |           ***
   160 |              ******
    80 |                    ***********
     0 |                               ****************************************
       ++--------+------+------+---------+------+------+--------+------+------+
    Hz 20       50     100    200       500    1k     2k       5k     10k    20k

Response
     Hz     ohm  sum dB  woofer dB  tweeter dB
     20  795.78    47.6       44.0        38.0
     25  636.63    49.5       46.0        40.0
   31.5  505.27    51.5       48.0        42.0
     40  397.91    53.6       50.0        44.0
     50  318.34    55.5       52.0        46.0
     63  252.66    57.5       54.0        48.0
     80  198.98    59.6       56.1        50.1
    100  159.21    61.5       58.0        52.0
    125  127.39    63.5       59.9        53.9
    160   99.55    65.6       62.1        56.1
    200   79.68    67.5       64.0        58.0
    250   63.79    69.5       65.9        59.9
    315   50.68    71.5       67.9        61.9
    400   39.99    73.5       70.0        64.0
    500   32.08    75.4       71.9        65.9
    630   25.58    77.4       73.9        67.9
    800   20.29    79.4       75.9        69.9
   1000   16.41    81.3       77.7        71.7
   1250   13.35    83.1       79.5        73.5
   1600   10.72    85.0       81.4        75.4
   2000    8.91    86.6       83.0        77.0
   2500    7.52    88.0       84.5        78.5
   3150    6.44    89.4       85.9        79.9
   4000    5.64    90.5       87.0        81.0
   5000    5.11    91.4       87.9        81.9
   6300    4.73    92.1       88.5        82.5
   8000    4.47    92.6       89.0        83.0
  10000    4.31    92.9       89.4        83.4
  12500    4.20    93.1       89.6        83.6
  16000    4.12    93.3       89.7        83.7
  20000    4.08    93.4       89.8        83.8
