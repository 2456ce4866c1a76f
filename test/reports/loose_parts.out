Frequencies judged
  flatness         100 to 16000 Hz
  impedance        20 to 20000 Hz
  bass at tweeter  20 to 600 Hz

Layouts, flattest first
  second-order  ripple 0.14 dB (every choice tried)

Shopping list for two speakers: second-order
  Buy  Stock id  Part                  For
    4  L100      1 mH 5% coil          L1, L2
    2  C39       3.9 uF 10% capacitor  C2
    2  C50       5 uF 10% capacitor    C1

Wiring for each speaker
  amplifier                     + to amp, - to ground
  L1         1 mH (L100)        amp to w
  C1         5 uF (C50)         w to ground
  C2         3.9 uF (C39)       amp to t
  L2         1 mH (L100)        t to ground
  woofer     normal polarity    + to w, - to ground
  tweeter    REVERSED polarity  + to ground, - to t

Result
  sound stays within 0.30 dB of 89.9 dB, with a ripple of 0.14 dB
  impedance falls to 6.76 ohm at 170 Hz (limit 4 ohm)
  bass at tweeter is cut by 25.77 dB at 600 Hz (limit 23 dB)

Worst builds
  ripple reaches 0.34 dB
  impedance falls to 6.75 ohm at 170 Hz (limit 4 ohm)
  bass at tweeter is cut by 24.55 dB at 600 Hz (limit 23 dB)
  speakers differ by 1.65 dB at 3275.9 Hz

Loudness in dB: * sum, 1 woofer, 2 tweeter
    96 |
    94 |
    92 |
    90 |***********************************************************************
    88 |                                       1111111        222222
    86 |                                              111  222
    84 |                                                 22
    82 |                                               22  1
    80 |                                             22     11
    78 |                                           22         1
    76 |                                          2            11
    74 |                                         2               1
    72 |                                       22                 1
    70 |                                      2                    1
    68 |                                     2                      11
    66 |                                   22                         1
    64 |                                  2                            1
       ++--------+------+------+---------+------+------+--------+------+------+
    Hz 20       50     100    200       500    1k     2k       5k     10k    20k

Impedance in ohms
    20 |
    18 |
    16 |                                                ****
    14 |                                              **    **
    12 |                                           ***        ***
    10 |                                      *****              *****
     8 |******************       *************                        *********
     6 |                  *******
     4 |
     2 |
     0 |
       ++--------+------+------+---------+------+------+--------+------+------+
    Hz 20       50     100    200       500    1k     2k       5k     10k    20k

Response
     Hz    ohm  sum dB  woofer dB  tweeter dB
     20   8.20    89.8       89.8        11.1
     25   8.03    89.8       89.8        13.6
   31.5   7.86    89.8       89.8        16.5
     40   7.68    89.8       89.8        19.7
     50   7.52    89.8       89.8        23.0
     63   7.36    89.8       89.8        26.5
     80   7.21    89.8       89.7        30.3
    100   7.06    89.7       89.7        33.9
    125   6.93    89.7       89.7        37.7
    160   6.80    89.7       89.7        41.8
    200   6.91    89.7       89.7        45.6
    250   7.13    89.7       89.6        49.4
    315   7.38    89.7       89.6        53.4
    400   7.68    89.7       89.5        57.4
    500   8.01    89.8       89.4        61.2
    630   8.42    89.8       89.3        65.0
    800   8.95    89.9       89.1        68.9
   1000   9.60    90.0       88.8        72.3
   1250  10.47    90.1       88.3        75.6
   1600  11.99    90.2       87.4        78.9
   2000  13.96    90.1       86.1        81.5
   2500  15.71    90.0       84.3        83.7
   3150  15.37    89.9       81.8        85.6
   4000  13.21    89.8       78.6        87.0
   5000  11.36    89.8       75.3        88.0
   6300  10.08    89.8       71.6        88.7
   8000   9.26    89.9       67.6        89.2
  10000   8.80    89.9       63.9        89.5
  12500   8.50    89.9       60.0        89.6
  16000   8.31    90.0       55.8        89.8
  20000   8.19    90.0       51.9        89.9
