Frequencies judged
  flatness         100 to 16000 Hz
  impedance        20 to 20000 Hz
  bass at tweeter  20 to 850 Hz
  bass at mid      20 to 120 Hz
  bass at tweeter  20 to 200 Hz

Layouts, flattest first
  three-way  ripple 1.85 dB (every choice tried)

Shopping list for two speakers: three-way
  Buy  Stock id  Part                 For
    2  L033      0.33 mH 5% coil      L1
    2  L270      2.7 mH 5% coil       L2
    2  C010      1 uF 5% capacitor    C1
    2  C022      2.2 uF 5% capacitor  C2

Wiring for each speaker
  amplifier                     + to amp, - to ground
  L1         0.33 mH (L033)     amp to w
  C1         1 uF (C010)        amp to a
  L2         2.7 mH (L270)      a to m
  C2         2.2 uF (C022)      amp to t
  woofer     normal polarity    + to w, - to ground
  mid        REVERSED polarity  + to ground, - to m
  tweeter    normal polarity    + to t, - to ground

Result
  sound stays within 10.52 dB of 88.5 dB, with a ripple of 1.85 dB
  impedance falls to 5.24 ohm at 2970.6 Hz (limit 3.5 ohm)
  bass at tweeter is cut by 16.13 dB at 850 Hz (limit 12 dB)
  bass at mid is cut by 40.89 dB at 120 Hz (limit 9 dB)
  bass at tweeter is cut by 35.98 dB at 200 Hz (limit 30 dB)

Worst builds
  ripple reaches 2.18 dB
  impedance falls to 5.17 ohm at 2834.8 Hz (limit 3.5 ohm)
  bass at tweeter is cut by 15.71 dB at 850 Hz (limit 12 dB)
  bass at mid is cut by 40.46 dB at 120 Hz (limit 9 dB)
  bass at tweeter is cut by 35.56 dB at 200 Hz (limit 30 dB)
  speakers differ by 16.22 dB at 2919 Hz

Loudness in dB: * sum, 1 woofer, 2 mid, 3 tweeter
    94 |                                                  1                33*
    92 |                                                11 1         ******** *
    90 |                                      1111111111  ***********33
    88 |          ************************111************2   1     33
    86 |    ******                        ***                 11 33
    84 |  **                                                   33
    82 |**                                             2 *23333  1
    80 |                                                 332      1
    78 |                                              333          1
    76 |                                          3333      22      1
    74 |                                   3333333   2        2      1
    72 |                                  3         2          22     1
    70 |                                 3         2             2     1
    68 |                                3         2               22    1
    66 |                                         2                  2    11
    64 |                               3       22                    2     1
    62 |                              3      22                       2     1
       +---+------+-------+---------+-------+-------+---------+-------+-------+
    Hz    50     100     200       500     1k      2k        5k      10k     20k

Impedance in ohms
    40 |
    36 |
    32 |         **
    28 |
    24 |        *  *                                           *
    20 |                                                      * **
    16 |       *    *                               ******   *    **
    12 |    ***      **                        *****        *       ***
     8 |****           ************************           *            ********
     4 |                                                   *
     0 |
       ++--------+------+------+---------+------+------+--------+------+------+
    Hz 20       50     100    200       500    1k     2k       5k     10k    20k

Response
     Hz    ohm  sum dB  woofer dB  mid dB  tweeter dB
     20   7.63
     25   8.70
   31.5  10.98
     40  17.22    81.5       81.5     6.9       -11.5
     50  31.55    84.1       84.1    12.9        -5.7
     63  19.92    85.8       85.8    19.4         0.3
     80  11.28    86.7       86.7    26.3         6.6
    100   8.64    87.0       87.0    33.4        12.4
    125   7.51    87.2       87.2    41.5        18.3
    160   6.99    87.4       87.3    51.4        24.9
    200   6.86    87.5       87.4    52.9        30.9
    250   6.89    87.6       87.6    51.6        36.9
    315   7.06    87.9       87.9    51.7        43.4
    400   7.38    88.1       88.2    52.8        50.3
    500   7.82    88.4       88.5    54.4        57.1
    630   8.43    88.3       88.6    56.2        64.7
    800   9.28    86.6       87.9    58.4        71.7
   1000  10.41    86.8       88.6    60.7        73.9
   1250  12.06    87.7       89.3    63.4        74.3
   1600  14.73    87.9       89.6    67.1        75.1
   2000  17.61    88.0       89.9    71.7        76.4
   2500  14.40    88.5       90.5    79.3        78.0
   3150   7.05    84.7       93.2    86.7        79.8
   4000  20.04    89.0       90.1    77.1        81.7
   5000  21.67    89.0       86.3    73.5        83.1
   6300  16.34    89.5       81.7    70.6        85.8
   8000  11.94    90.5       76.7    66.1        88.7
  10000   9.40    91.6       72.0    60.9        91.1
  12500   7.88    92.4       67.4    55.9        92.6
  16000   7.00    92.8       62.5    50.7        93.1
  20000   6.71    93.0       58.2    46.2        93.0
