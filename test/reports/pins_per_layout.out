Frequencies judged
  flatness         100 to 16000 Hz
  impedance        20 to 20000 Hz
  bass at tweeter  20 to 300 Hz

Layouts, flattest first
  simple  ripple 1.26 dB (every choice tried)
  fresh   ripple 1.36 dB (every choice tried)
  kept    ripple 1.99 dB (every choice tried)

Shopping list for two speakers: simple
  Buy  Stock id  Part              For
    2  L068      0.68 mH coil      L1
    2  C33       3.3 uF capacitor  C1

Wiring for each speaker
  amplifier                        + to amp, - to ground
  L1         0.68 mH (L068)        amp to w
  C1         3.3 uF (C33, pinned)  amp to t
  woofer     normal polarity       + to w, - to ground
  tweeter    REVERSED polarity     + to ground, - to t

Result
  sound stays within 4.12 dB of 87.9 dB, with a ripple of 1.26 dB
  impedance falls to 5.96 ohm at 14578.8 Hz (limit 3 ohm)
  bass at tweeter is cut by 26.69 dB at 300 Hz (limit 12 dB)

Loudness in dB: * sum, 1 woofer, 2 tweeter
    94 |
    92 |                                                                  *****
    90 |                                                              ****
    88 |             ****************************           **********2
    86 |          ***                     1111111***********      222
    84 |        **                                1111111       22
    82 |      **                                         1111222
    80 |     *                                             22  11
    78 |    *                                           222      1
    76 |  **                                   2    2222          1
    74 | *                                 2222 2222               1
    72 |*                                                           1
    70 |                                  2                          1
    68 |                                                              1
    66 |                                 2                             1
    64 |                                                                1
    62 |                                2                                1
       ++--------+------+------+---------+------+------+--------+------+------+
    Hz 20       50     100    200       500    1k     2k       5k     10k    20k

Impedance in ohms
    30 |
    27 |                                                 ***
    24 |                                                *   *
    21 |                                               *     *
    18 |        ****                                  *       *
    15 |       *    *                               **         **
    12 |     **      *                            **             **
     9 | ****         ***                   ******                 ***
     6 |*                *******************                          *********
     3 |
     0 |
       ++--------+------+------+---------+------+------+--------+------+------+
    Hz 20       50     100    200       500    1k     2k       5k     10k    20k

Response
     Hz    ohm  sum dB  woofer dB  tweeter dB
     20   7.26    71.9       71.9       -25.3
     25   8.29    75.6       75.6       -19.5
   31.5  10.58    79.4       79.4       -13.5
     40  15.43    82.9       82.9        -7.3
     50  18.11    85.2       85.2        -1.4
     63  15.55    86.8       86.8         4.6
     80   9.45    87.7       87.7        10.9
    100   7.91    87.9       87.9        16.8
    125   6.97    88.0       88.0        22.7
    160   6.50    88.0       88.0        29.4
    200   6.36    87.9       87.9        35.6
    250   6.30    87.8       87.8        41.9
    315   6.35    87.7       87.7        48.7
    400   6.53    87.5       87.5        56.8
    500   6.81    87.5       87.2        65.2
    630   7.21    88.4       86.8        74.8
    800   8.02    88.2       86.2        74.9
   1000   9.25    87.4       85.5        74.9
   1250  11.13    86.6       84.8        74.4
   1600  14.56    86.2       84.0        75.4
   2000  19.62    86.1       83.3        76.6
   2500  26.25    86.3       82.8        78.1
   3150  27.02    87.0       82.5        79.8
   4000  19.65    87.5       81.3        81.7
   5000  14.00    87.7       79.4        83.6
   6300  10.35    87.7       74.8        85.5
   8000   8.07    88.5       70.0        87.5
  10000   6.80    89.7       65.3        89.1
  12500   6.14    91.0       61.0        90.7
  16000   6.00    92.0       56.3        91.9
  20000   6.32    92.5       52.2        92.4
