Frequencies judged
  flatness         80 to 18000 Hz
  impedance        20 to 20000 Hz
  bass at tweeter  20 to 150 Hz

Layouts, flattest first
  trap  ripple 3.34 dB (every choice tried)

Shopping list for two speakers: trap
  Buy  Stock id  Part                 For
    2  L015      0.15 mH 10% coil     L1
    2  L330      3.3 mH 10% coil      L2
    2  C470      47 uF 10% capacitor  C1
    2  C010      1 uF 10% capacitor   C2

Wiring for each speaker
  amplifier                          + to amp, - to ground
  L1         0.15 mH (L015, pinned)  amp to w
  L2         3.3 mH (L330)           w to x
  C2         1 uF (C010, pinned)     x to ground
  C1         47 uF (C470, pinned)    amp to t
  woofer     normal polarity         + to w, - to ground
  tweeter    REVERSED polarity       + to ground, - to t

Result
  sound stays within 9.68 dB of 92.1 dB, with a ripple of 3.34 dB
  impedance falls to 1.26 ohm at 2716.6 Hz (limit 1 ohm)
  bass at tweeter is cut by 12.06 dB at 150 Hz (limit 6 dB)

Worst builds
  ripple reaches 3.40 dB
  impedance falls to 1.16 ohm at 2477.5 Hz (limit 1 ohm)
  bass at tweeter is cut by 11.26 dB at 150 Hz (limit 6 dB)
  speakers differ by 5.83 dB at 2688.5 Hz (limit 6 dB)

Loudness in dB: * sum, 1 woofer, 2 tweeter
   101 |
    98 |                                              ** ****
    95 |                                **   ********* 1* 1  **       22***
    92 |                           *****  ***    12222222222222*********   ****
    89 |                 **********111111222222222      1    11
    86 |   **************11           222                      11
    83 |***                          2                           11
    80 |                           22                              1
    77 |                          2                                 11
    74 |                         2                                    11
    71 |                        2                                       1
    68 |                      22                                         11
    65 |                     2                                             11
    62 |                    2                                                11
    59 |                   2
    56 |                 22
    53 |                2
       +---+------+-------+---------+-------+-------+---------+-------+-------+
    Hz    50     100     200       500     1k      2k        5k      10k     20k

Impedance in ohms
    40 |
    36 |
    32 |         *
    28 |
    24 |        * *
    20 |       *   *
    16 |      *     *
    12 |    **       *
     8 |****          *******                   ***                       *****
     4 |                     *******************   ***********************
     0 |
       ++--------+------+------+---------+------+------+--------+------+------+
    Hz 20       50     100    200       500    1k     2k       5k     10k    20k

Response
     Hz    ohm  sum dB  woofer dB  tweeter dB
     20   7.70
     25   8.91
   31.5  11.56
     40  19.22    81.5       81.5        15.1
     50  29.79    84.1       84.1        20.9
     63  15.63    85.8       85.8        26.9
     80   9.39    86.7       86.7        33.2
    100   7.34    87.1       87.0        39.1
    125   6.38    87.2       87.2        44.9
    160   5.83    87.4       87.3        51.5
    200   5.51    87.7       87.5        57.5
    250   5.20    88.1       87.7        63.6
    315   4.81    88.9       88.0        69.9
    400   4.37    90.3       88.4        76.5
    500   4.09    92.1       88.7        82.1
    630   4.38    93.5       88.9        86.2
    800   5.39    93.4       88.4        88.2
   1000   6.07    93.4       89.2        89.1
   1250   6.02    93.9       90.1        89.8
   1600   5.58    94.6       90.7        90.4
   2000   5.16    95.5       91.4        90.9
   2500   4.27    97.4       93.4        91.3
   3150   5.15    98.2       93.3        91.5
   4000   5.15    97.2       91.2        91.6
   5000   5.20    94.1       87.8        91.2
   6300   5.32    91.1       83.4        92.0
   8000   5.50    91.2       78.5        92.8
  10000   5.71    92.8       74.0        93.7
  12500   5.96    93.6       69.7        93.8
  16000   6.29    93.4       64.9        93.2
  20000   6.64    92.6       60.7        92.4
