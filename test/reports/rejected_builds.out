Frequencies judged
  flatness         100 to 16000 Hz
  impedance        20 to 20000 Hz
  bass at tweeter  20 to 600 Hz

Layouts, flattest first
  first-order   rejected (every choice tried). The closest to safe:
                  bass at tweeter is cut by 10.04 dB at 600 Hz (limit 10.2 dB)
  second-order  rejected (every choice tried). The closest to safe:
                  impedance falls to 4.86 ohm at 1809.7 Hz (limit 5 ohm)
                  speakers differ by 1.47 dB at 1340 Hz (limit 1.2 dB)
