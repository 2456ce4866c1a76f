Frequencies judged
  flatness         80 to 18000 Hz
  impedance        20 to 20000 Hz
  bass at tweeter  20 to 850 Hz

Layouts, flattest first
  third-order   ripple 0.42 dB (searched, not every choice tried)
  second-order  ripple 0.61 dB (searched, not every choice tried)
  first-order   ripple 1.27 dB (every choice tried)

Shopping list for two speakers: third-order
  Buy  Stock id  Part              For
    2  L022      0.22 mH coil      L2
    2  L150      1.5 mH coil       L1
    2  C180      18 uF capacitor   C1
    4  C220      22 uF capacitor   C2, C3
    4  R039      3.9 ohm resistor  R1, R2
    2  R150      15 ohm resistor   R3

Wiring for each speaker
  amplifier                   + to amp, - to ground
  L1         1.5 mH (L150)    amp to w
  C1         18 uF (C180)     w to damp
  R1         3.9 ohm (R039)   damp to ground
  R2         3.9 ohm (R039)   amp to pad
  C2         22 uF (C220)     pad to middle
  L2         0.22 mH (L022)   middle to ground
  C3         22 uF (C220)     middle to t
  R3         15 ohm (R150)    t to ground
  woofer     normal polarity  + to w, - to ground
  tweeter    normal polarity  + to t, - to ground

Result
  sound stays within 1.05 dB of 87.3 dB, with a ripple of 0.42 dB
  impedance falls to 4.93 ohm at 1698.3 Hz (limit 4 ohm)
  bass at tweeter is cut by 20.37 dB at 850 Hz (limit 20 dB)

Loudness in dB: * sum, 1 woofer, 2 tweeter
    93 |
    91 |
    89 |                                                  **           ****
    87 |      ********************************************  ***********    ****
    85 |   ***                            1111111   2222222222222
    83 | **                                      122
    81 |*                                        2 111
    79 |                                        2     11111
    77 |                                       2           1
    75 |                                     22
    73 |                                                    1
    71 |                                    2                1
    69 |                                   2                  1
    67 |                                  2                    1
    65 |                                 2                      1
    63 |
    61 |                                2                        1
       +---+------+-------+---------+-------+-------+---------+-------+-------+
    Hz    50     100     200       500     1k      2k        5k      10k     20k

Impedance in ohms
    40 |
    36 |
    32 |         *
    28 |        * *
    24 |
    20 |       *   *
    16 |      *     *
    12 |    **       *
     8 |****          ****************************       **********************
     4 |                                          *******
     0 |
       ++--------+------+------+---------+------+------+--------+------+------+
    Hz 20       50     100    200       500    1k     2k       5k     10k    20k

Response
     Hz    ohm  sum dB  woofer dB  tweeter dB
     20   8.10
     25   9.31
   31.5  11.96
     40  19.55    81.3       81.3       -53.9
     50  31.54    84.0       84.0       -45.9
     63  16.46    85.9       85.9       -37.5
     80   9.70    86.8       86.8       -28.7
    100   7.61    87.2       87.2       -20.3
    125   6.75    87.3       87.3       -11.6
    160   6.44    87.3       87.3        -1.8
    200   6.45    87.3       87.3         7.4
    250   6.64    87.3       87.3        16.9
    315   6.93    87.4       87.4        27.0
    400   7.29    87.5       87.5        37.8
    500   7.52    87.6       87.5        48.1
    630   7.53    87.5       87.3        58.4
    800   7.18    86.9       86.0        66.8
   1000   6.52    87.3       85.8        72.5
   1250   5.65    87.5       85.0        77.4
   1600   4.96    87.4       82.9        82.1
   2000   5.18    87.1       80.8        84.6
   2500   6.09    86.8       79.0        85.5
   3150   7.09    87.7       79.3        85.8
   4000   7.67    87.6       74.0        85.8
   5000   7.89    86.5       68.3        85.4
   6300   7.97    86.6       61.9        86.2
   8000   8.03    87.2       55.0        87.1
  10000   8.11    88.0       48.7        88.1
  12500   8.22    88.2       42.6        88.3
  16000   8.38    87.8       36.0        87.8
  20000   8.56    87.3       30.1        87.3
