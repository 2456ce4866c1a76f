Frequencies judged
  flatness         200 to 10000 Hz (the rest of 100 to 16000 Hz wasn't measured)
  impedance        200 to 10000 Hz
  bass at tweeter  200 to 600 Hz

Layouts, flattest first
  twin-woofer  ripple 0.07 dB (every choice tried)

Shopping list for two speakers: twin-woofer
  Buy  Stock id  Part            For
    4  L128      1.28 mH coil    L1, L2
    4  C5        5 uF capacitor  C1, C2

Wiring for each speaker
  amplifier                     + to amp, - to ground
  L1         1.28 mH (L128)     amp to w
  C1         5 uF (C5)          w to ground
  C2         5 uF (C5)          amp to t
  L2         1.28 mH (L128)     t to ground
  upper      normal polarity    + to w, - to ground
  lower      normal polarity    + to w, - to ground
  tweeter    REVERSED polarity  + to ground, - to t

Result
  sound stays within 0.10 dB of 89.9 dB, with a ripple of 0.07 dB
  impedance falls to 8.31 ohm at 200 Hz (limit 4 ohm)
  bass at tweeter is cut by 21.75 dB at 600 Hz (limit 12 dB)

Loudness in dB: * sum, 1 upper, 2 lower, 3 tweeter
    96 |
    94 |
    92 |
    90 |***********************************************************************
    88 |                                                  3333333333
    86 |                                            333333
    84 |222222222222222222222                   3333
    82 |                     222222222222   3333
    80 |                                 333222
    78 |                               33      2222
    76 |                            333            2222
    74 |                          33                   222
    72 |                       333                        222
    70 |                     33                              22
    68 |                   33                                  222
    66 |                 33                                       22
    64 |              333                                           22
       ++---------------+------------+-----------+----------------+-----------+
    Hz 200             500          1k          2k               5k          10k

Impedance in ohms
    20 |
    18 |
    16 |                                      *******
    14 |                                  ****       ****
    12 |                            ******               *****
    10 |                 ***********                          **********
     8 |*****************                                               *******
     6 |
     4 |
     2 |
     0 |
       ++---------------+------------+-----------+----------------+-----------+
    Hz 200             500          1k          2k               5k          10k

Response
     Hz    ohm  sum dB  upper dB  lower dB  tweeter dB
    200   8.32    89.8      83.7      83.7        49.9
    250   8.39    89.8      83.7      83.7        53.7
    315   8.50    89.8      83.6      83.6        57.6
    400   8.68    89.8      83.5      83.5        61.6
    500   8.96    89.8      83.3      83.3        65.3
    630   9.41    89.8      83.0      83.0        69.0
    800  10.16    89.9      82.5      82.5        72.7
   1000  11.26    89.9      81.9      81.9        76.0
   1250  12.87    89.9      81.0      81.0        78.9
   1600  14.98    89.9      79.6      79.6        81.8
   2000  15.90    90.0      77.9      77.9        84.0
   2500  14.82    90.0      75.7      75.7        85.7
   3150  12.78    90.0      73.1      73.1        87.1
   4000  11.03    90.0      69.9      69.9        88.1
   5000   9.94    90.0      66.7      66.7        88.7
   6300   9.21    90.0      63.1      63.1        89.2
   8000   8.75    90.0      59.3      59.3        89.5
  10000   8.48    90.0      55.6      55.6        89.7
