Frequencies judged
  flatness         80 to 18000 Hz
  impedance        20 to 20000 Hz
  bass at tweeter  20 to 600 Hz

Layouts, flattest first
  series  ripple 0.83 dB (every choice tried)

Shopping list for two speakers: series
  Buy  Stock id  Part              For
    2  C         470 uH coil       L1
    2  F         22 uF capacitor   C1
    2  H         6.8 ohm resistor  R1

Wiring for each speaker
  amplifier                   + to amp, - to ground
  C1         22 uF (F)        amp to m
  L1         470 uH (C)       m to ground
  R1         6.8 ohm (H)      m to t
  woofer     normal polarity  + to amp, - to m
  tweeter    normal polarity  + to t, - to ground

Result
  sound stays within 2.94 dB of 87.9 dB, with a ripple of 0.83 dB
  impedance falls to 4.10 ohm at 1847.2 Hz (limit 4 ohm)
  bass at tweeter is cut by 17.03 dB at 600 Hz (limit 12 dB)

Loudness in dB: * sum, 1 woofer, 2 tweeter
    94 |
    92 |                                     111111111
    90 |                              1111111         11 ****
    88 |          ***************************************21  ***     *********
    86 |    ******                               2        222222*****         *
    84 |  **                                   22          1
    82 |**                                    2             1
    80 |                                    22
    78 |                                   2                 1
    76 |                                  2                   1
    74 |                                 2                     1
    72 |                                2
    70 |                               2                        1
    68 |                                                         1
    66 |                              2
    64 |                             2                            1
    62 |                            2                              1
       +---+------+-------+---------+-------+-------+---------+-------+-------+
    Hz    50     100     200       500     1k      2k        5k      10k     20k

Impedance in ohms
    40 |
    36 |
    32 |         *
    28 |          *
    24 |        *  *
    20 |       *
    16 |      *     *
    12 |    **       **                                            ************
     8 |****           **************************          ********
     4 |                                         **********
     0 |
       ++--------+------+------+---------+------+------+--------+------+------+
    Hz 20       50     100    200       500    1k     2k       5k     10k    20k

Response
     Hz    ohm  sum dB  woofer dB  tweeter dB
     20   7.75
     25   8.88
   31.5  11.33
     40  18.24    81.5       81.5        -3.9
     50  32.07    84.1       84.1        -4.6
     63  18.12    85.8       85.8         4.9
     80  10.50    86.7       86.7        14.6
    100   8.14    87.0       87.0        21.6
    125   7.14    87.2       87.2        27.8
    160   6.68    87.3       87.3        34.2
    200   6.56    87.4       87.5        39.8
    250   6.60    87.6       87.7        45.4
    315   6.74    87.9       88.0        51.2
    400   6.95    88.3       88.4        57.3
    500   7.15    88.6       88.9        63.1
    630   7.24    88.7       89.3        69.2
    800   7.02    87.7       89.1        75.1
   1000   6.37    87.9       90.6        79.6
   1250   5.36    88.6       92.1        83.2
   1600   4.32    88.5       93.0        86.6
   2000   4.17    87.7       92.0        88.2
   2500   4.95    87.3       89.4        87.9
   3150   6.21    89.9       88.3        87.1
   4000   7.57    89.7       81.6        86.4
   5000   8.73    87.7       74.9        85.5
   6300   9.76    86.8       67.5        86.0
   8000  10.62    86.9       60.0        86.8
  10000  11.27    87.6       53.2        87.7
  12500  11.82    87.8       46.6        87.9
  16000  12.36    87.4       39.6        87.5
  20000  12.81    86.9       33.5        86.9
