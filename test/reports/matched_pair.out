Frequencies judged
  flatness         100 to 16000 Hz
  impedance        20 to 20000 Hz
  bass at tweeter  20 to 600 Hz

Layouts, flattest first
  padded  ripple 0.29 dB (every choice tried)

Shopping list for two speakers: padded
  Buy  Stock id  Part                 For
    2  L056      0.56 mH 2.5% coil    L1
    2  C47       4.7 uF 2% capacitor  C1
    2  R33       3.3 ohm 5% resistor  R1

Wiring for each speaker
  amplifier                     + to amp, - to ground
  L1         0.56 mH (L056)     amp to w
  R1         3.3 ohm (R33)      amp to p
  C1         4.7 uF (C47)       p to t
  woofer     normal polarity    + to w, - to ground
  tweeter    REVERSED polarity  + to ground, - to t

Result
  sound stays within 0.49 dB of 89.5 dB, with a ripple of 0.29 dB
  impedance falls to 6.82 ohm at 170 Hz (limit 4 ohm)
  bass at tweeter is cut by 17.14 dB at 600 Hz (limit 12 dB)

Worst builds
  ripple reaches 0.36 dB
  impedance falls to 6.82 ohm at 170 Hz (limit 4 ohm)
  bass at tweeter is cut by 16.97 dB at 600 Hz (limit 12 dB)
  speakers differ by 0.25 dB at 16000 Hz (limit 0.25 dB)

Loudness in dB: * sum, 1 woofer, 2 tweeter
    96 |
    94 |
    92 |
    90 |***********************************************************************
    88 |                                        11111111   2222222
    86 |                                               222211
    84 |                                            222      111
    82 |                                         222            111
    80 |                                       22                  111
    78 |                                    222                       11
    76 |                                  22                            111
    74 |                                22                                 11
    72 |                             222                                     11
    70 |                           22
    68 |                        222
    66 |                      22
    64 |                    22
       ++--------+------+------+---------+------+------+--------+------+------+
    Hz 20       50     100    200       500    1k     2k       5k     10k    20k

Impedance in ohms
    20 |
    18 |
    16 |
    14 |
    12 |                                                    *******************
    10 |                                         ***********
     8 |*******************     *****************
     6 |                   *****
     4 |
     2 |
     0 |
       ++--------+------+------+---------+------+------+--------+------+------+
    Hz 20       50     100    200       500    1k     2k       5k     10k    20k

Response
     Hz    ohm  sum dB  woofer dB  tweeter dB
     20   8.30    89.7       89.7        46.5
     25   8.13    89.7       89.7        48.4
   31.5   7.96    89.7       89.7        50.4
     40   7.78    89.7       89.7        52.5
     50   7.62    89.7       89.6        54.4
     63   7.46    89.6       89.6        56.5
     80   7.30    89.6       89.6        58.5
    100   7.15    89.6       89.6        60.5
    125   7.01    89.6       89.6        62.4
    160   6.86    89.6       89.6        64.5
    200   6.96    89.6       89.6        66.5
    250   7.16    89.6       89.6        68.4
    315   7.38    89.6       89.5        70.4
    400   7.62    89.6       89.5        72.4
    500   7.88    89.7       89.4        74.3
    630   8.18    89.7       89.3        76.3
    800   8.53    89.7       89.2        78.2
   1000   8.91    89.7       89.0        80.0
   1250   9.24    89.7       88.6        81.7
   1600   9.69    89.7       88.1        83.5
   2000  10.15    89.8       87.4        84.9
   2500  10.61    89.8       86.6        86.1
   3150  10.99    89.8       85.5        87.2
   4000  11.24    89.9       84.1        88.1
   5000  11.35    89.9       82.7        88.7
   6300  11.38    89.9       81.1        89.1
   8000  11.37    90.0       79.4        89.4
  10000  11.35    90.0       77.6        89.6
  12500  11.33    90.0       75.9        89.8
  16000  11.32    90.0       73.9        89.9
  20000  11.31    90.0       72.1        89.9
