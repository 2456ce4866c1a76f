Frequencies judged
  flatness         100 to 20000 Hz (the rest of 100 to 40000 Hz wasn't measured)
  impedance        20 to 20000 Hz
  bass at tweeter  20 to 400 Hz

Layouts, flattest first
  second-order  ripple 0.09 dB (every choice tried)
  bare          rejected (every choice tried). The closest to safe:
                  bass at tweeter is cut by 0.00 dB at 20 Hz (limit 20 dB)
  padded        rejected: each speaker needs 1 resistor, and the stock has enough for 0 each

Shopping list for two speakers: second-order
  Buy  Stock id  Part            For
    4  L128      1.28 mH coil    L1, L2
    4  C5        5 uF capacitor  C1, C2

Wiring for each speaker
  amplifier                     + to amp, - to ground
  L1         1.28 mH (L128)     amp to w
  C1         5 uF (C5)          w to ground
  C2         5 uF (C5)          amp to t
  L2         1.28 mH (L128)     t to ground
  woofer     normal polarity    + to w, - to ground
  tweeter    REVERSED polarity  + to ground, - to t

Result
  sound stays within 0.11 dB of 89.9 dB, with a ripple of 0.09 dB
  impedance falls to 8.11 ohm at 20000 Hz (limit 4 ohm)
  bass at tweeter is cut by 28.39 dB at 400 Hz (limit 20 dB)
