Frequencies judged
  flatness         100 to 16000 Hz
  impedance        20 to 20000 Hz
  bass at tweeter  20 to 600 Hz

Layouts, flattest first
  second-order  ripple 0.13 dB (every choice tried)

Shopping list for two speakers: second-order
  Buy  Stock id  Part                 For
    2  L100      1 mH 0% coil         L1
    2  L128      1.28 mH 0% coil      L2
    4  C39       3.9 uF 0% capacitor  C1, C2

Wiring for each speaker
  amplifier                     + to amp, - to ground
  L1         1 mH (L100)        amp to w
  C1         3.9 uF (C39)       w to ground
  C2         3.9 uF (C39)       amp to t
  L2         1.28 mH (L128)     t to ground
  woofer     normal polarity    + to w, - to ground
  tweeter    REVERSED polarity  + to ground, - to t

Result
  sound stays within 0.23 dB of 89.9 dB, with a ripple of 0.13 dB
  impedance falls to 6.77 ohm at 170 Hz (limit 4 ohm)
  bass at tweeter is cut by 24.03 dB at 600 Hz (limit 23 dB)

Worst builds
  ripple reaches 0.13 dB
  impedance falls to 6.77 ohm at 170 Hz (limit 4 ohm)
  bass at tweeter is cut by 24.03 dB at 600 Hz (limit 23 dB)
  speakers differ by 0.00 dB at 100 Hz

Loudness in dB: * sum, 1 woofer, 2 tweeter
    96 |
    94 |
    92 |
    90 |***********************************************************************
    88 |                                     11111111          222222
    86 |                                             1111  2222
    84 |                                                 22
    82 |                                              222  11
    80 |                                            22       11
    78 |                                           2           1
    76 |                                         22             11
    74 |                                        2                 1
    72 |                                      22                   1
    70 |                                     2                      11
    68 |                                    2                         1
    66 |                                  22                           1
    64 |                                 2                              1
       ++--------+------+------+---------+------+------+--------+------+------+
    Hz 20       50     100    200       500    1k     2k       5k     10k    20k

Impedance in ohms
    20 |
    18 |
    16 |                                                ****
    14 |                                             ***    ***
    12 |                                          ***          ***
    10 |                                     *****                *****
     8 |******************       ************                          ********
     6 |                  *******
     4 |
     2 |
     0 |
       ++--------+------+------+---------+------+------+--------+------+------+
    Hz 20       50     100    200       500    1k     2k       5k     10k    20k

Response
     Hz    ohm  sum dB  woofer dB  tweeter dB
     20   8.20    89.8       89.8        11.8
     25   8.03    89.8       89.8        14.6
   31.5   7.86    89.8       89.8        17.7
     40   7.68    89.8       89.8        21.2
     50   7.52    89.8       89.8        24.6
     63   7.37    89.8       89.8        28.3
     80   7.21    89.8       89.7        32.2
    100   7.07    89.7       89.7        35.9
    125   6.94    89.7       89.7        39.7
    160   6.81    89.7       89.7        43.9
    200   6.93    89.7       89.6        47.7
    250   7.16    89.7       89.6        51.5
    315   7.42    89.7       89.6        55.4
    400   7.75    89.7       89.5        59.4
    500   8.12    89.8       89.4        63.0
    630   8.59    89.8       89.2        66.7
    800   9.22    89.9       88.9        70.4
   1000  10.00    90.0       88.6        73.6
   1250  10.99    90.1       88.0        76.5
   1600  12.56    90.1       87.1        79.5
   2000  14.31    90.1       86.0        81.8
   2500  15.65    90.1       84.4        83.7
   3150  15.35    90.0       82.3        85.4
   4000  13.52    89.9       79.6        86.8
   5000  11.75    89.9       76.6        87.8
   6300  10.40    89.9       73.2        88.5
   8000   9.49    89.9       69.5        89.0
  10000   8.95    89.9       65.9        89.4
  12500   8.61    89.9       62.1        89.6
  16000   8.37    90.0       58.0        89.7
  20000   8.24    90.0       54.1        89.8
