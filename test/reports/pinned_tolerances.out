Frequencies judged
  flatness         100 to 16000 Hz
  impedance        20 to 20000 Hz
  bass at tweeter  20 to 300 Hz

Layouts, flattest first
  second-order  ripple 0.24 dB (every choice tried)

Shopping list for two speakers: second-order
  Buy  Stock id  Part                  For
    2  L100      1 mH 5% coil          L2
    2  L128      1.28 mH 5% coil       L1
    2  FILM      4.7 uF 2% capacitor   C2
    2  OLD       4.7 uF 10% capacitor  C1

Wiring for each speaker
  amplifier                         + to amp, - to ground
  L1         1.28 mH (L128)         amp to w
  C1         4.7 uF (OLD)           w to ground
  C2         4.7 uF (FILM, pinned)  amp to t
  L2         1 mH (L100, pinned)    t to ground
  woofer     normal polarity        + to w, - to ground
  tweeter    REVERSED polarity      + to ground, - to t

Result
  sound stays within 0.33 dB of 89.7 dB, with a ripple of 0.24 dB
  impedance falls to 6.82 ohm at 170 Hz (limit 3 ohm)
  bass at tweeter is cut by 35.80 dB at 300 Hz (limit 12 dB)

Worst builds
  ripple reaches 0.36 dB
  impedance falls to 6.80 ohm at 170 Hz (limit 3 ohm)
  bass at tweeter is cut by 35.22 dB at 300 Hz (limit 12 dB)
  speakers differ by 0.83 dB at 1419.6 Hz (limit 3 dB)

Loudness in dB: * sum, 1 woofer, 2 tweeter
    96 |
    94 |
    92 |
    90 |***********************************************************************
    88 |                                  11111111          222222
    86 |                                          1111   222
    84 |                                              122
    82 |                                             22 11
    80 |                                            2     11
    78 |                                          22        11
    76 |                                         2            1
    74 |                                       22              11
    72 |                                      2                  1
    70 |                                     2                    1
    68 |                                    2                      1
    66 |                                  22                        11
    64 |                                 2                            1
       ++--------+------+------+---------+------+------+--------+------+------+
    Hz 20       50     100    200       500    1k     2k       5k     10k    20k

Impedance in ohms
    20 |
    18 |
    16 |                                            ******
    14 |                                          **      **
    12 |                                       ***          **
    10 |                                   ****               *****
     8 |******************      ***********                        ************
     6 |                  ******
     4 |
     2 |
     0 |
       ++--------+------+------+---------+------+------+--------+------+------+
    Hz 20       50     100    200       500    1k     2k       5k     10k    20k

Response
     Hz    ohm  sum dB  woofer dB  tweeter dB
     20   8.20    89.8       89.8        12.7
     25   8.03    89.8       89.8        15.3
   31.5   7.86    89.8       89.8        18.1
     40   7.69    89.8       89.8        21.4
     50   7.53    89.8       89.8        24.6
     63   7.37    89.8       89.7        28.1
     80   7.22    89.7       89.7        31.9
    100   7.08    89.7       89.7        35.6
    125   6.96    89.7       89.7        39.3
    160   6.85    89.7       89.6        43.5
    200   7.00    89.6       89.6        47.3
    250   7.26    89.6       89.5        51.1
    315   7.58    89.6       89.4        55.0
    400   8.00    89.5       89.3        59.1
    500   8.50    89.5       89.1        62.9
    630   9.19    89.4       88.8        66.7
    800  10.19    89.4       88.4        70.6
   1000  11.52    89.5       87.8        74.1
   1250  13.40    89.5       87.0        77.4
   1600  15.95    89.5       85.6        80.7
   2000  16.95    89.7       84.0        83.3
   2500  15.31    89.8       82.0        85.3
   3150  12.80    90.0       79.4        86.9
   4000  10.89    90.0       76.3        88.1
   5000   9.79    90.1       73.1        88.7
   6300   9.09    90.1       69.5        89.2
   8000   8.66    90.1       65.7        89.5
  10000   8.42    90.0       62.0        89.7
  12500   8.27    90.0       58.2        89.8
  16000   8.16    90.0       54.0        89.9
  20000   8.10    90.0       50.2        89.9
