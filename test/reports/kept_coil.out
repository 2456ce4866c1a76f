Frequencies judged
  flatness         100 to 16000 Hz
  impedance        20 to 20000 Hz
  bass at tweeter  20 to 300 Hz

Layouts, flattest first
  second-order  ripple 0.36 dB (every choice tried)

Shopping list for two speakers: second-order
  Buy  Stock id  Part              For
    4  OLD       2.2 mH coil       L1, L2
    2  C68       6.8 uF capacitor  C2
    2  C100      10 uF capacitor   C1

Wiring for each speaker
  amplifier                        + to amp, - to ground
  L1         2.2 mH (OLD, pinned)  amp to w
  C1         10 uF (C100)          w to ground
  C2         6.8 uF (C68)          amp to t
  L2         2.2 mH (OLD)          t to ground
  woofer     normal polarity       + to w, - to ground
  tweeter    REVERSED polarity     + to ground, - to t

Result
  sound stays within 0.65 dB of 89.3 dB, with a ripple of 0.36 dB
  impedance falls to 7.21 ohm at 163.7 Hz (limit 3 ohm)
  bass at tweeter is cut by 26.47 dB at 300 Hz (limit 12 dB)

Loudness in dB: * sum, 1 woofer, 2 tweeter
    95 |
    93 |
    91 |
    89 |***********************************************************************
    87 |                                 111111        22222
    85 |                                       11   222
    83 |                                         122
    81 |                                        22  1
    79 |                                      22     11
    77 |                                    22         1
    75 |                                   2            11
    73 |                                  2               1
    71 |                                22                 1
    69 |                               2                    1
    67 |                              2                      11
    65 |                            22                         1
    63 |                           2                            1
       ++--------+------+------+---------+------+------+--------+------+------+
    Hz 20       50     100    200       500    1k     2k       5k     10k    20k

Impedance in ohms
    30 |
    27 |
    24 |
    21 |                                          ***
    18 |                                        **   **
    15 |                                      **       **
    12 |                                  ****           ****
     9 |**************          **********                   ******************
     6 |              **********
     3 |
     0 |
       ++--------+------+------+---------+------+------+--------+------+------+
    Hz 20       50     100    200       500    1k     2k       5k     10k    20k

Response
     Hz    ohm  sum dB  woofer dB  tweeter dB
     20   8.40    89.6       89.6        21.9
     25   8.23    89.6       89.6        24.6
   31.5   8.06    89.6       89.6        27.6
     40   7.89    89.5       89.5        30.9
     50   7.74    89.5       89.5        34.2
     63   7.59    89.5       89.5        37.8
     80   7.45    89.5       89.5        41.6
    100   7.34    89.5       89.4        45.3
    125   7.26    89.4       89.3        49.0
    160   7.21    89.4       89.2        53.1
    200   7.45    89.3       89.1        56.9
    250   7.83    89.3       88.9        60.5
    315   8.34    89.2       88.7        64.3
    400   9.06    89.2       88.4        68.1
    500  10.00    89.2       87.9        71.4
    630  11.41    89.1       87.3        74.7
    800  13.63    89.1       86.3        77.8
   1000  16.65    89.0       85.1        80.3
   1250  19.84    88.8       83.1        82.5
   1600  19.29    88.7       80.4        84.6
   2000  15.86    88.7       77.5        86.0
   2500  12.96    88.9       74.2        87.2
   3150  11.05    89.2       70.6        88.1
   4000   9.85    89.4       66.7        88.7
   5000   9.17    89.6       63.0        89.2
   6300   8.73    89.7       59.0        89.5
   8000   8.45    89.8       54.9        89.7
  10000   8.29    89.9       51.1        89.8
  12500   8.18    89.9       47.3        89.9
  16000   8.11    90.0       43.0        89.9
  20000   8.07    90.0       39.1        89.9
