Frequencies judged
  flatness         80 to 18000 Hz
  impedance        20 to 20000 Hz
  bass at tweeter  20 to 850 Hz

Layouts, flattest first
  first-order  ripple 2.87 dB (every choice tried)

Shopping list for two speakers: first-order
  Buy  Stock id  Part            For
    2  C010      1 uF capacitor  C1
    2  OLD#2     2.2 mH coil     L1

Wiring for each speaker
  amplifier                          + to amp, - to ground
  L1         2.2 mH (OLD#2, pinned)  amp to w
  C1         1 uF (C010)             amp to t
  woofer     normal polarity         + to w, - to ground
  tweeter    normal polarity         + to t, - to ground

Result
  sound stays within 6.21 dB of 84.3 dB, with a ripple of 2.87 dB
  impedance falls to 7.27 ohm at 158.9 Hz (limit 4 ohm)
  bass at tweeter is cut by 22.91 dB at 850 Hz (limit 20 dB)

Loudness in dB: * sum, 1 woofer, 2 tweeter
    93 |
    90 |                                                                  *****
    87 |     **********************                                   2***
    84 |  ***                      *******1 1111        1******    ****
    81 |**                                **********111**  11  ****2
    78 |                                            ***      1222
    75 |                                                  2222 1
    72 |                                              2222      11
    69 |                                     222222222            1
    66 |                                  222                      11
    63 |                                 2                           1
    60 |                                2                             11
    57 |                               2                                1
    54 |                              2                                  11
    51 |                             2                                     11
    48 |                            2                                        1
    45 |                          22                                          1
       +---+------+-------+---------+-------+-------+---------+-------+-------+
    Hz    50     100     200       500     1k      2k        5k      10k     20k

Impedance in ohms
   170 |                                                   *
   153 |                                                    *
   136 |                                                  *
   119 |
   102 |                                                 *   *
    85 |                                                *     *
    68 |                                               *       *
    51 |                                              *         *
    34 |         **                               ****           ****
    17 |  *******  ******           **************                   **********
     0 |**               ***********
       ++--------+------+------+---------+------+------+--------+------+------+
    Hz 20       50     100    200       500    1k     2k       5k     10k    20k

Response
     Hz     ohm  sum dB  woofer dB  tweeter dB
     20    8.07
     25    9.17
   31.5   11.48
     40   17.71    81.2       81.2       -18.4
     50   31.92    84.0       84.0       -12.6
     63   20.01    85.9       85.9        -6.5
     80   11.13    86.9       86.9        -0.3
    100    8.53    87.2       87.2         5.6
    125    7.54    87.2       87.2        11.5
    160    7.28    87.0       87.0        18.0
    200    7.48    86.7       86.7        24.0
    250    7.97    86.4       86.4        30.1
    315    8.80    86.0       86.0        36.5
    400   10.04    85.6       85.6        43.4
    500   11.64    85.1       85.1        50.2
    630   13.89    84.3       84.3        57.7
    800   17.09    82.2       82.7        64.8
   1000   21.24    81.1       82.6        67.4
   1250   27.34    80.8       82.5        67.7
   1600   38.34    80.1       82.1        68.6
   2000   56.99    79.4       81.7        69.9
   2500   99.63    79.6       81.8        71.4
   3150  164.69    83.3       83.9        73.3
   4000   86.80    83.3       80.3        75.2
   5000   49.98    82.4       76.1        76.7
   6300   32.85    82.1       71.1        79.7
   8000   23.13    83.1       65.7        82.8
  10000   17.41    85.6       60.7        85.8
  12500   13.48    87.9       55.9        88.1
  16000   10.51    89.7       50.7        89.8
  20000    8.76    90.9       46.1        90.9
