Frequencies judged
  flatness         1063 to 18000 Hz (the rest of 80 to 18000 Hz wasn't measured)
  impedance        20 to 20000 Hz
  bass at tweeter  20 to 850 Hz

Layouts, flattest first
  first-order  ripple 1.69 dB (every choice tried)

Shopping list for two speakers: first-order
  Buy  Stock id  Part            For
    2  L068      0.68 mH coil    L1
    2  C010      1 uF capacitor  C1

Wiring for each speaker
  amplifier                   + to amp, - to ground
  L1         0.68 mH (L068)   amp to w
  C1         1 uF (C010)      amp to t
  woofer     normal polarity  + to w, - to ground
  tweeter    normal polarity  + to t, - to ground

Result
  sound stays within 3.79 dB of 87.0 dB, with a ripple of 1.69 dB
  impedance falls to 6.97 ohm at 204.1 Hz (limit 4 ohm)
  bass at tweeter is cut by 22.91 dB at 850 Hz (limit 20 dB)

Loudness in dB: * sum, 1 woofer, 2 tweeter
    93 |
    91 |                         1***                                     *****
    89 |                   11111**   ****                          2******
    87 |************************       11******               2*****
    85 |                                  111  ****************
    83 |                                     11        2222
    81 |                                       11   222
    79 |                                        2222
    77 |                                   22222    11
    75 |                            2222222           11
    73 |                       22222                    11
    71 |                2222222                           11
    69 |       222222222                                    111
    67 |2222222                                                11
    65 |                                                         11
    63 |                                                           11
    61 |                                                             111
       +---------------+---------------------+---------------+----------------+
    Hz                2k                    5k              10k              20k

Impedance in ohms
    70 |
    63 |                                                       **
    56 |                                                      *  *
    49 |                                                     *    *
    42 |                                                    *
    35 |                                                   *       *
    28 |         ***                                     **         **
    21 |        *   *                                 ***             **
    14 |     ***     **                       ********                  *****
     7 |*****          ***********************                               **
     0 |
       ++--------+------+------+---------+------+------+--------+------+------+
    Hz 20       50     100    200       500    1k     2k       5k     10k    20k

Response
     Hz    ohm  sum dB  woofer dB  tweeter dB
     20   7.75
     25   8.82
   31.5  11.08
     40  17.26
     50  31.56
     63  20.14
     80  11.36
    100   8.69
    125   7.57
    160   7.08
    200   6.98
    250   7.06
    315   7.30
    400   7.73
    500   8.29
    630   9.08
    800  10.20
   1000  11.60
   1250  13.52    86.9       87.8        67.7
   1600  16.55    86.8       87.8        68.6
   2000  20.55    86.7       87.9        69.9
   2500  26.74    87.0       88.2        71.4
   3150  37.53    90.0       90.7        73.3
   4000  56.13    88.4       87.4        75.2
   5000  63.33    86.6       83.4        76.7
   6300  43.59    84.9       78.6        79.7
   8000  27.77    84.1       73.4        82.8
  10000  19.47    85.4       68.6        85.8
  12500  14.40    87.6       63.9        88.1
  16000  10.88    89.6       58.8        89.8
  20000   8.91    90.9       54.3        90.9
