Frequencies judged
  flatness         1063 to 4608.2 Hz (the rest of 850 to 5800 Hz wasn't measured)
  impedance        20 to 20000 Hz
  bass at tweeter  20 to 850 Hz

Layouts, flattest first
  first-order  ripple 1.17 dB (every choice tried)

Shopping list for two speakers: first-order
  Buy  Stock id  Part            For
    2  L100      1 mH coil       L1
    2  C010      1 uF capacitor  C1

Wiring for each speaker
  amplifier                   + to amp, - to ground
  L1         1 mH (L100)      amp to w
  C1         1 uF (C010)      amp to t
  woofer     normal polarity  + to w, - to ground
  tweeter    normal polarity  + to t, - to ground

Result
  sound stays within 3.05 dB of 85.9 dB, with a ripple of 1.17 dB
  impedance falls to 7.05 ohm at 188.8 Hz (limit 4 ohm)
  bass at tweeter is cut by 22.91 dB at 850 Hz (limit 20 dB)

Loudness in dB: * sum, 1 woofer, 2 tweeter
    92 |
    90 |                                                     11
    88 |                                              1111*************
    86 |************************11111111111111111*********          111********
    84 |                        *****************                        11111
    82 |                                                                      1
    80 |
    78 |
    76 |                                                              222222222
    74 |                                                   22222222222
    72 |                                      2222222222222
    70 |                        22222222222222
    68 |222222222222222222222222
    66 |
    64 |
    62 |
    60 |
       +------------------------------+----------------------------------------
    Hz                               2k

Impedance in ohms
    90 |                                                      *
    81 |                                                     * *
    72 |
    63 |                                                    *   *
    54 |                                                   *     *
    45 |                                                  *       *
    36 |          *                                      *         *
    27 |        ** *                                  ***           **
    18 |      **    **                          ******                ****
     9 |******        **************************                          *****
     0 |
       ++--------+------+------+---------+------+------+--------+------+------+
    Hz 20       50     100    200       500    1k     2k       5k     10k    20k

Response
     Hz    ohm  sum dB  woofer dB  tweeter dB
     20   7.84
     25   8.91
   31.5  11.19
     40  17.37
     50  31.66
     63  20.14
     80  11.33
    100   8.67
    125   7.57
    160   7.12
    200   7.07
    250   7.22
    315   7.56
    400   8.13
    500   8.88
    630   9.95
    800  11.45
   1000  13.36
   1250  16.01    85.4       86.5        67.7
   1600  20.31    85.1       86.3        68.6
   2000  26.28    84.8       86.2        69.9
   2500  36.19    85.0       86.5        71.4
   3150  55.43    88.1       88.8        73.3
   4000  84.46    86.8       85.4        75.2
   5000  67.26
   6300  40.39
   8000  26.12
  10000  18.72
  12500  14.07
  16000  10.75
  20000   8.86
