Frequencies judged
  flatness         80 to 18000 Hz
  impedance        20 to 20000 Hz
  bass at tweeter  20 to 600 Hz

Layouts, flattest first
  kept  ripple 3.07 dB (every choice tried)

Shopping list for two speakers: kept
  Buy  Stock id  Part              For
    2  OLD       1 mH coil         L2
    2  L330      3.3 mH coil       L1
    2  C022      2.2 uF capacitor  C2
    2  C100      10 uF capacitor   C1

Wiring for each speaker
  amplifier                      + to amp, - to ground
  L1         3.3 mH (L330)       amp to w
  C1         10 uF (C100)        w to ground
  C2         2.2 uF (C022)       amp to t
  L2         1 mH (OLD, pinned)  t to ground
  woofer     normal polarity     + to w, - to ground
  tweeter    normal polarity     + to t, - to ground

Result
  sound stays within 7.49 dB of 86.0 dB, with a ripple of 3.07 dB
  impedance falls to 6.48 ohm at 19435.3 Hz (limit 4 ohm)
  bass at tweeter is cut by 31.82 dB at 600 Hz (limit 12 dB)

Loudness in dB: * sum, 1 woofer, 2 tweeter
    95 |
    92 |                                                              *********
    89 |                                                           ***
    86 |    ***********************                             ***
    83 | ***                       *****************************
    80 |*                                          111 2222
    77 |                                          22222111
    74 |                                      2222        1
    71 |                                     2             1
    68 |                                    2               1
    65 |                                   2                 1
    62 |                                  2                   1
    59 |                                 2                     1
    56 |                               22                       1
    53 |                              2                          1
    50 |                             2                            1
    47 |                            2                              1
       +---+------+-------+---------+-------+-------+---------+-------+-------+
    Hz    50     100     200       500     1k      2k        5k      10k     20k

Impedance in ohms
   100 |
    90 |                                               *
    80 |                                              * *
    70 |                                             *
    60 |                                            *    *
    50 |                                           *      *
    40 |                                         **        *
    30 |         **                            **           **
    20 |       **  **                     *****               ***
    10 |*******      *********************                       **************
     0 |
       ++--------+------+------+---------+------+------+--------+------+------+
    Hz 20       50     100    200       500    1k     2k       5k     10k    20k

Response
     Hz    ohm  sum dB  woofer dB  tweeter dB
     20   8.36
     25   9.51
   31.5  11.96
     40  18.62    81.1       81.1       -33.4
     50  32.64    83.9       83.9       -26.9
     63  18.79    86.0       86.0       -20.1
     80  10.51    87.1       87.1       -12.7
    100   8.14    87.3       87.3        -5.7
    125   7.35    87.2       87.2         1.5
    160   7.33    86.8       86.8         9.6
    200   7.78    86.3       86.3        17.0
    250   8.61    85.7       85.7        24.4
    315   9.86    85.2       85.2        32.0
    400  11.70    84.6       84.6        39.9
    500  14.06    84.1       84.0        47.1
    630  17.46    83.6       83.3        54.7
    800  22.55    82.7       82.0        62.5
   1000  29.68    83.3       82.1        69.2
   1250  40.06    83.7       82.4        73.6
   1600  60.03    83.8       81.9        75.7
   2000  91.04    84.0       80.4        77.0
   2500  62.07    84.0       77.9        78.5
   3150  34.59    84.5       76.5        80.3
   4000  22.51    82.7       69.0        82.1
   5000  16.46    83.2       61.2        83.5
   6300  12.54    86.1       52.5        86.2
   8000   9.87    89.0       43.4        89.1
  10000   8.23    91.5       35.0        91.5
  12500   7.19    93.0       26.8        93.0
  16000   6.61    93.4       17.9        93.4
  20000   6.49    93.2        9.9        93.2
