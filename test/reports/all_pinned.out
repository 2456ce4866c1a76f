Frequencies judged
  flatness         100 to 16000 Hz
  impedance        20 to 20000 Hz
  bass at tweeter  20 to 300 Hz

Layouts, flattest first
  as-found  ripple 0.37 dB (every choice tried)

Shopping list for two speakers: as-found
  Buy  Stock id  Part              For
    2  L100      1 mH coil         L2
    2  L150      1.5 mH coil       L1
    2  C47       4.7 uF capacitor  C2
    2  C68       6.8 uF capacitor  C1

Wiring for each speaker
  amplifier                         + to amp, - to ground
  L1         1.5 mH (L150, pinned)  amp to w
  C1         6.8 uF (C68, pinned)   w to ground
  C2         4.7 uF (C47, pinned)   amp to t
  L2         1 mH (L100, pinned)    t to ground
  woofer     normal polarity        + to w, - to ground
  tweeter    REVERSED polarity      + to ground, - to t

Result
  sound stays within 0.67 dB of 89.4 dB, with a ripple of 0.37 dB
  impedance falls to 6.94 ohm at 170 Hz (limit 3 ohm)
  bass at tweeter is cut by 35.80 dB at 300 Hz (limit 12 dB)

Loudness in dB: * sum, 1 woofer, 2 tweeter
    95 |
    93 |
    91 |
    89 |***********************************************************************
    87 |                                      11111       2222
    85 |                                           111  22
    83 |                                              22
    81 |                                            22  1
    79 |                                           2     11
    77 |                                         22        1
    75 |                                        2           11
    73 |                                       2              1
    71 |                                     22                1
    69 |                                    2                   1
    67 |                                   2                     11
    65 |                                  2                        1
    63 |                                 2                          1
       ++--------+------+------+---------+------+------+--------+------+------+
    Hz 20       50     100    200       500    1k     2k       5k     10k    20k

Impedance in ohms
    30 |
    27 |
    24 |
    21 |                                             ***
    18 |                                            *   **
    15 |                                         ***      **
    12 |                                      ***           ***
     9 |************               ***********                 ****************
     6 |            ***************
     3 |
     0 |
       ++--------+------+------+---------+------+------+--------+------+------+
    Hz 20       50     100    200       500    1k     2k       5k     10k    20k

Response
     Hz    ohm  sum dB  woofer dB  tweeter dB
     20   8.30    89.7       89.7        12.7
     25   8.13    89.7       89.7        15.3
   31.5   7.96    89.7       89.7        18.1
     40   7.79    89.7       89.7        21.4
     50   7.63    89.6       89.6        24.6
     63   7.47    89.6       89.6        28.1
     80   7.32    89.6       89.6        31.9
    100   7.19    89.6       89.6        35.6
    125   7.07    89.6       89.5        39.3
    160   6.97    89.5       89.5        43.5
    200   7.12    89.5       89.4        47.3
    250   7.40    89.5       89.4        51.1
    315   7.74    89.4       89.2        55.0
    400   8.17    89.3       89.1        59.1
    500   8.71    89.3       88.9        62.9
    630   9.45    89.2       88.5        66.7
    800  10.57    89.1       88.1        70.6
   1000  12.16    89.0       87.4        74.1
   1250  14.75    88.9       86.3        77.4
   1600  18.81    88.7       84.6        80.7
   2000  20.12    88.7       82.4        83.3
   2500  16.79    88.9       79.8        85.3
   3150  13.19    89.1       76.6        86.9
   4000  10.95    89.4       73.0        88.1
   5000   9.77    89.6       69.5        88.7
   6300   9.07    89.8       65.7        89.2
   8000   8.64    89.8       61.6        89.5
  10000   8.40    89.9       57.8        89.7
  12500   8.25    89.9       54.0        89.8
  16000   8.15    90.0       49.7        89.9
  20000   8.10    90.0       45.8        89.9
