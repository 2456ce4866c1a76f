Frequencies judged
  flatness         100 to 16000 Hz
  impedance        20 to 20000 Hz
  bass at tweeter  20 to 300 Hz

Layouts, flattest first
  third-order  ripple 1.25 dB (every choice tried)

Shopping list for two speakers: third-order
  Buy  Stock id  Part              For
    2  L033      0.33 mH coil      L2
    2  L100      1 mH coil         L1
    4  C150      15 uF capacitor   C2, C3
    2  C220      22 uF capacitor   C1
    2  R010      1 ohm resistor    R2
    2  R047      4.7 ohm resistor  R1

Wiring for each speaker
  amplifier                          + to amp, - to ground
  L1         1 mH (L100, pinned)     amp to w
  C1         22 uF (C220)            w to damp
  R1         4.7 ohm (R047, pinned)  damp to ground
  R2         1 ohm (R010, pinned)    amp to pad
  C2         15 uF (C150)            pad to middle
  L2         0.33 mH (L033, pinned)  middle to ground
  C3         15 uF (C150, pinned)    middle to t
  woofer     normal polarity         + to w, - to ground
  tweeter    normal polarity         + to t, - to ground

Result
  sound stays within 2.81 dB of 87.4 dB, with a ripple of 1.25 dB
  impedance falls to 3.03 ohm at 1853.4 Hz (limit 3 ohm)
  bass at tweeter is cut by 47.34 dB at 300 Hz (limit 12 dB)

Loudness in dB: * sum, 1 woofer, 2 tweeter
    93 |
    91 |                                                                   ****
    89 |                  ******                     **222         2*******
    87 |           *******     1****************   **2 ** 22222*****
    85 |         **                           11*** 2    ******
    83 |       **                                11
    81 |      *                                    211
    79 |    **                                    2   11
    77 |   *                                            111
    75 |  *                                      2         111
    73 | *                                      2             1
    71 |*                                      2               11
    69 |                                      2
    67 |                                     2                   1
    65 |                                   22                     1
    63 |                                                           1
    61 |                                  2                         1
       ++--------+------+------+---------+------+------+--------+------+------+
    Hz 20       50     100    200       500    1k     2k       5k     10k    20k

Impedance in ohms
    20 |
    18 |        ***
    16 |       *   *
    14 |      *
    12 |     *      *
    10 |   **        *
     8 |***           ***                    ******
     6 |                 ********************      *      *********************
     4 |                                            ******
     2 |
     0 |
       ++--------+------+------+---------+------+------+--------+------+------+
    Hz 20       50     100    200       500    1k     2k       5k     10k    20k

Response
     Hz    ohm  sum dB  woofer dB  tweeter dB
     20   7.50    71.7       71.7       -79.7
     25   8.61    75.5       75.5       -71.8
   31.5  11.13    79.2       79.2       -63.7
     40  16.66    82.8       82.8       -55.1
     50  17.55    85.1       85.1       -47.1
     63  13.93    86.8       86.8       -38.5
     80   8.59    87.7       87.7       -29.5
    100   7.24    87.9       87.9       -20.9
    125   6.42    88.0       88.0       -11.9
    160   5.98    88.0       88.0        -1.7
    200   5.79    88.0       88.0         8.0
    250   5.67    87.9       87.9        18.0
    315   5.61    87.9       87.9        29.0
    400   5.62    87.7       87.7        41.6
    500   5.77    87.6       87.4        53.9
    630   6.19    87.4       86.8        64.1
    800   7.22    86.7       85.8        67.5
   1000   8.65    85.9       84.4        72.4
   1250   7.63    85.8       82.6        78.3
   1600   3.80    87.8       80.5        86.3
   2000   3.20    87.7       78.8        89.4
   2500   4.65    85.4       77.2        88.1
   3150   6.01    84.8       75.8        87.4
   4000   6.55    85.6       73.5        87.3
   5000   6.48    86.6       70.5        87.5
   6300   6.24    87.6       64.7        88.0
   8000   6.06    88.3       58.4        88.5
  10000   6.00    88.9       52.2        88.9
  12500   6.11    89.6       46.2        89.6
  16000   6.40    90.2       39.6        90.2
  20000   6.84    90.7       33.7        90.7
