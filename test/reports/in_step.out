Frequencies judged
  flatness         100 to 16000 Hz
  impedance        20 to 20000 Hz
  bass at tweeter  20 to 600 Hz

Layouts, flattest first
  second-order  ripple 0.09 dB (every choice tried)

Shopping list for two speakers: second-order
  Buy  Stock id  Part            For
    4  L128      1.28 mH coil    L1, L2
    4  C5        5 uF capacitor  C1, C2

Wiring for each speaker
  amplifier                     + to amp, - to ground
  L1         1.28 mH (L128)     amp to w
  C1         5 uF (C5)          w to ground
  C2         5 uF (C5)          amp to t
  L2         1.28 mH (L128)     t to ground
  woofer     normal polarity    + to w, - to ground
  tweeter    REVERSED polarity  + to ground, - to t

Result
  sound stays within 0.11 dB of 89.9 dB, with a ripple of 0.09 dB
  impedance falls to 8.11 ohm at 20000 Hz (limit 4 ohm)
  bass at tweeter is cut by 21.75 dB at 600 Hz (limit 12 dB)

Loudness in dB: * sum, 1 woofer, 2 tweeter
    96 |
    94 |
    92 |
    90 |***********************************************************************
    88 |                                   1111111          222222
    86 |                                          1111  2222
    84 |                                              22
    82 |                                            22  11
    80 |                                          22      11
    78 |                                         2          1
    76 |                                       22            11
    74 |                                      2                1
    72 |                                     2                  11
    70 |                                   22                     1
    68 |                                  2                        1
    66 |                                 2                          1
    64 |                                2                            11
       ++--------+------+------+---------+------+------+--------+------+------+
    Hz 20       50     100    200       500    1k     2k       5k     10k    20k

Impedance in ohms
    20 |
    18 |
    16 |                                             ****
    14 |                                           **    ***
    12 |                                        ***         **
    10 |                                 *******              ******
     8 |*********************************                           ***********
     6 |
     4 |
     2 |
     0 |
       ++--------+------+------+---------+------+------+--------+------+------+
    Hz 20       50     100    200       500    1k     2k       5k     10k    20k

Response
     Hz    ohm  sum dB  woofer dB  tweeter dB
     20   8.20    89.8       89.8        13.9
     25   8.20    89.8       89.8        16.7
   31.5   8.20    89.8       89.8        19.9
     40   8.20    89.8       89.8        23.3
     50   8.21    89.8       89.8        26.7
     63   8.21    89.8       89.8        30.4
     80   8.22    89.8       89.8        34.3
    100   8.23    89.8       89.8        38.1
    125   8.25    89.8       89.8        41.8
    160   8.28    89.8       89.7        46.1
    200   8.32    89.8       89.7        49.9
    250   8.39    89.8       89.7        53.7
    315   8.50    89.8       89.6        57.6
    400   8.68    89.8       89.5        61.6
    500   8.96    89.8       89.3        65.3
    630   9.41    89.8       89.0        69.0
    800  10.16    89.8       88.5        72.7
   1000  11.26    89.9       87.9        76.0
   1250  12.87    89.9       87.0        78.9
   1600  14.98    89.9       85.6        81.8
   2000  15.90    89.9       83.9        84.0
   2500  14.82    90.0       81.7        85.7
   3150  12.78    90.0       79.1        87.1
   4000  11.03    90.0       75.9        88.1
   5000   9.94    90.0       72.7        88.7
   6300   9.21    90.0       69.1        89.2
   8000   8.75    90.0       65.3        89.5
  10000   8.48    90.0       61.6        89.7
  12500   8.30    90.0       57.9        89.8
  16000   8.18    90.0       53.7        89.9
  20000   8.12    90.0       49.8        89.9
