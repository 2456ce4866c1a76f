Frequencies judged
  flatness         80 to 18000 Hz
  impedance        20 to 20000 Hz
  bass at tweeter  20 to 600 Hz

Layouts, flattest first
  plain       ripple 1.46 dB (every choice tried)
  also-plain  ripple 1.46 dB (every choice tried)
  both-kept   rejected: each speaker needs 2 coils pinned to OLD, and the stock has enough for 1 each
  padded      rejected: each speaker needs 1 resistor, and the stock has enough for 0 each

Shopping list for two speakers: plain
  Buy  Stock id  Part              For
    2  L068      0.68 mH coil      L1
    2  C015      1.5 uF capacitor  C1

Wiring for each speaker
  amplifier                   + to amp, - to ground
  L1         0.68 mH (L068)   amp to w
  C1         1.5 uF (C015)    amp to t
  woofer     normal polarity  + to w, - to ground
  tweeter    normal polarity  + to t, - to ground

Result
  sound stays within 4.63 dB of 87.6 dB, with a ripple of 1.46 dB
  impedance falls to 6.97 ohm at 200.7 Hz (limit 4 ohm)
  bass at tweeter is cut by 25.21 dB at 600 Hz (limit 12 dB)

Loudness in dB: * sum, 1 woofer, 2 tweeter
    94 |
    92 |                                                                  *****
    90 |                                                1***           ***
    88 |          ***********************1  111111111111*  1*****   ***
    86 |    ******                       ***************     1   ***2
    84 |  **                                                  1   2
    82 |**                                                     122
    80 |                                                     2221
    78 |                                                  222    1
    76 |                                               222        1
    74 |                                            222            1
    72 |                                      222222                1
    70 |                                   222                       1
    68 |                                  2                           11
    66 |                                 2                              1
    64 |                                2                                1
    62 |                               2                                  1
       +---+------+-------+---------+-------+-------+---------+-------+-------+
    Hz    50     100     200       500     1k      2k        5k      10k     20k

Impedance in ohms
    50 |                                                     *
    45 |                                                    * *
    40 |                                                   *   *
    35 |                                                  *     *
    30 |         **                                      *       *
    25 |        *  *                                   **         *
    20 |            *                                **            **
    15 |      **     *                           ****                ***
    10 |******        *****           ***********                       ******
     5 |                   ***********                                        *
     0 |
       ++--------+------+------+---------+------+------+--------+------+------+
    Hz 20       50     100    200       500    1k     2k       5k     10k    20k

Response
     Hz    ohm  sum dB  woofer dB  tweeter dB
     20   7.75
     25   8.82
   31.5  11.09
     40  17.28    81.4       81.4       -14.9
     50  31.59    84.1       84.1        -9.0
     63  20.10    85.8       85.8        -3.0
     80  11.34    86.7       86.7         3.3
    100   8.68    87.0       87.0         9.1
    125   7.56    87.2       87.2        15.0
    160   7.07    87.2       87.2        21.5
    200   6.97    87.3       87.3        27.5
    250   7.06    87.4       87.4        33.6
    315   7.31    87.6       87.6        40.0
    400   7.75    87.7       87.8        46.9
    500   8.33    87.8       87.9        53.8
    630   9.15    87.6       87.8        61.3
    800  10.31    86.0       86.9        68.4
   1000  11.80    85.9       87.3        70.8
   1250  13.91    86.4       87.8        71.1
   1600  17.35    86.3       87.8        72.0
   2000  22.11    86.1       87.9        73.3
   2500  29.68    86.3       88.2        74.9
   3150  41.47    89.7       90.7        76.7
   4000  47.19    88.8       87.4        78.6
   5000  35.50    87.7       83.4        80.1
   6300  23.89    87.0       78.6        83.0
   8000  16.66    87.1       73.4        86.0
  10000  12.56    88.7       68.6        88.8
  12500   9.95    90.5       63.9        90.8
  16000   8.19    91.8       58.8        92.0
  20000   7.34    92.4       54.3        92.4
