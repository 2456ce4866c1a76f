Frequencies judged
  flatness         100 to 16000 Hz
  impedance        20 to 20000 Hz
  bass at tweeter  20 to 600 Hz

Layouts, flattest first
  second-order  ripple 1.50 dB (every choice tried)

Shopping list for two speakers: second-order
  Buy  Stock id  Part                 For
    4  L090      0.9 mH 5% coil       L1, L2
    4  C100      10 uF 10% capacitor  C1, C2

Wiring for each speaker
  amplifier                     + to amp, - to ground
  L1         0.9 mH (L090)      amp to w
  C1         10 uF (C100)       w to ground
  C2         10 uF (C100)       amp to t
  L2         0.9 mH (L090)      t to ground
  woofer     normal polarity    + to w, - to ground
  tweeter    REVERSED polarity  + to ground, - to t

Result
  sound stays within 3.13 dB of 91.3 dB, with a ripple of 1.50 dB
  impedance falls to 5.61 ohm at 1696.3 Hz (limit 4 ohm)
  bass at tweeter is cut by 17.81 dB at 600 Hz (limit 12 dB)

Worst builds
  ripple reaches 1.68 dB
  impedance falls to 4.86 ohm at 1809.7 Hz (limit 4 ohm)
  bass at tweeter is cut by 16.49 dB at 600 Hz (limit 12 dB)
  speakers differ by 1.47 dB at 1340 Hz

Loudness in dB: * sum, 1 woofer, 2 tweeter
    97 |
    95 |                                           *****
    93 |                                      *****     *****
    91 |                           ***********1111       2222****************
    89 |***************************1111111111     1112222            22222222**
    87 |                                           22 11
    85 |                                          2     1
    83 |                                         2       1
    81 |                                       22         1
    79 |                                      2            11
    77 |                                     2               1
    75 |                                    2                 1
    73 |                                   2                   1
    71 |                                  2                     1
    69 |                                 2                       1
    67 |                               22                         1
    65 |                              2                            11
       ++--------+------+------+---------+------+------+--------+------+------+
    Hz 20       50     100    200       500    1k     2k       5k     10k    20k

Impedance in ohms
    10 |
     9 |
     8 |**********                                               **************
     7 |          ******************************           ******
     6 |                                        ***********
     5 |
     4 |
     3 |
     2 |
     1 |
     0 |
       ++--------+------+------+---------+------+------+--------+------+------+
    Hz 20       50     100    200       500    1k     2k       5k     10k    20k

Response
     Hz   ohm  sum dB  woofer dB  tweeter dB
     20  8.20    89.8       89.8        19.0
     25  8.03    89.8       89.8        21.5
   31.5  7.85    89.8       89.8        24.3
     40  7.68    89.8       89.8        27.4
     50  7.52    89.8       89.8        30.5
     63  7.35    89.8       89.8        34.0
     80  7.19    89.8       89.8        37.7
    100  7.04    89.8       89.8        41.3
    125  6.90    89.8       89.7        45.0
    160  6.74    89.8       89.7        49.2
    200  6.83    89.9       89.7        53.0
    250  6.99    89.9       89.8        56.9
    315  7.14    90.1       89.8        60.9
    400  7.26    90.3       89.8        65.0
    500  7.30    90.6       89.9        69.0
    630  7.24    91.1       89.9        73.1
    800  6.97    91.9       90.1        77.3
   1000  6.51    92.8       90.1        81.2
   1250  5.99    93.7       89.9        84.7
   1600  5.63    94.4       88.8        87.8
   2000  5.73    94.2       86.6        89.5
   2500  6.15    93.4       83.4        90.1
   3150  6.68    92.5       79.5        90.3
   4000  7.14    91.6       75.2        90.2
   5000  7.46    91.1       71.3        90.1
   6300  7.68    90.7       67.1        90.1
   8000  7.84    90.4       62.9        90.0
  10000  7.93    90.2       59.0        90.0
  12500  7.99    90.1       55.1        89.9
  16000  8.03    90.0       50.8        89.9
  20000  8.06    90.0       46.9        89.9
