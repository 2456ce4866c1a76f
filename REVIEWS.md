# Reviews

## 2027-01-09, at 69ce2fa

One small bug. I found no unsafe design, wrong figure or panic within what README.md promises.

### Bug: a pin can take another item, if the files aren't UTF-8

Input: examples/monitors, with job.txt and stock.csv saved as Windows-1252 ("ANSI"). Add the row
`OLD¼,0.25 mH,0.2,2` to the stock, keep just the first-order layout, and change its coil to
`coil L1 amp w use OLD½`. (`¼` is the byte 0xBC, and `½` is 0xBD.)

Right answer: refuse the job, with exit code 2. `OLD½` isn't in the stock list "exactly as written"
(README.md), and no design may give a pinned part any item but the one named (NOTES.md, rule 11). The
same files in UTF-8 get `job.txt:11: OLD½ isn't an id in stock.csv`.

What it did: exited with 0, and printed a design with `L1  0.25 mH (OLD�, pinned)`. The shopping
list has `OLD�` too, which is no id of the technician's. And a Windows-1252 stock list that has both
`OLD¼` and `OLD½` is refused with `OLD� is listed twice`, which isn't so.

### Known gaps, for the owner to decide

README.md or NOTES.md allows each of these. Each uses the example's drivers.

1. **A tolerance column with another title is ignored, with no warning.** Title it `Tolerance (%)`,
   with 10% capacitors and 5% for the rest, and leave out `match`. The example's design is approved,
   but a build of it cuts the tweeter's bass by 18.52 dB, against a limit of 20. The only signs are
   that the report has no "Worst builds", and no tolerances on the shopping list.
2. **A `#` in a pin can pick another item.** With `OLD` (1 mH) and `OLD#2` (2.2 mH) in stock,
   `use OLD#2` gives a design for the 1 mH coil, and exits with 0. The wiring does say `OLD`.
3. **Impedance files that are all short hide an overload.** Drop the rows below 700 Hz from both, and
   set `amplifier 7.5 ohm`. First-order is approved, and "falls to 8.88 ohm". With the whole files,
   those parts fall to 7.01 ohm at 188.8 Hz. The report does give the range that it judged.
4. **So can one that's short by under a third of an octave.** With the woofer at 2 ohm at 20 Hz, and
   the tweeter's file starting at 23.8 Hz, first-order is approved for a 4 ohm amplifier.
5. **A wrapped phase with long steps changes the design, with no warning.** With a meter's time of
   flight in both loudness files, the wrapped export gets other parts than the unwrapped one.
6. **`match` can miss a gap between the 24 points an octave.** Take first-order with L100 and C010,
   a trap of L047 and C100 across the woofer, the tolerances above, and loose limits. The speakers
   "differ by" 21.65 dB if flattened from 80 Hz, and by 22.30 dB from 81 Hz. It takes a sharp notch.
7. **16 parts with tolerances can take minutes.** A two-way layout with 11 of them pinned and
   `match 2 dB` took about four minutes to be rejected. README.md only gives times for up to 13.

### What I tried

- About 4,900 random small jobs, against judging every choice with the tests' separate solver. They
  had series, parallel and bridged layouts, pins, scant stock, tolerances, `level` and `match`. The
  verdict, ripple, pins and closest miss agreed, allowing for rounding. Sharp dips needed a finer
  sweep on my side.
- 59 sets of three pins in the third-order layout, searched and then tried in full. The search never
  missed a safe design, and was never more than 0.02 dB less flat.
- Values inside a tolerance, in about 10,000 second-order crossovers. The lowest impedance was at
  most 0.6% below the worst build's.
- Wrong pins, an id named `use`, counts of 0 to 3, twin woofers, a layout with no parts, and absurd
  levels and bands.
- Files with a byte order mark, CR or CR LF endings, UTF-16, ragged rows or repeated titles; files
  that were cut short, doubled, swapped or reached by a link; noisy impedance; and a full disk.
