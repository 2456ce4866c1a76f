# Reviews

## 2027-01-09, at 69ce2fa

One small bug. I found no unsafe design, wrong figure or panic within what README.md promises.

### Bug: a pin can take another item, if the files aren't UTF-8

Input: examples/monitors, with job.txt and stock.csv saved as Windows-1252 ("ANSI"). Add the row
`OLD¼,0.25 mH,0.2,2` to the stock, keep just the first-order layout, and change its coil to
`coil L1 amp w use OLD½`. (`¼` is the byte 0xBC, and `½` is 0xBD.)

Right answer: refuse the job, with exit code 2. `OLD½` isn't in the stock list "exactly as written"
(README.md), and no design may give a pinned part any item but the one named (NOTES.md, rule 11). The
same files in UTF-8 get `job.txt:11: OLD½ isn't an id in stock.csv`.

What it did: exited with 0, and printed a design with `L1  0.25 mH (OLD�, pinned)`. The shopping
list has `OLD�` too, which is no id of the technician's. And a Windows-1252 stock list that has both
`OLD¼` and `OLD½` is refused with `OLD� is listed twice`, which isn't so.

### Known gaps, for the owner to decide

README.md or NOTES.md allows each of these. Each uses the example's drivers.

1. **A tolerance column with another title is ignored, with no warning.** Title it `Tolerance (%)`,
   with 10% capacitors and 5% for the rest, and leave out `match`. The example's design is approved,
   but a build of it cuts the tweeter's bass by 18.52 dB, against a limit of 20. The only signs are
   that the report has no "Worst builds", and no tolerances on the shopping list.
2. **A `#` in a pin can pick another item.** With `OLD` (1 mH) and `OLD#2` (2.2 mH) in stock,
   `use OLD#2` gives a design for the 1 mH coil, and exits with 0. The wiring does say `OLD`.
3. **Impedance files that are all short hide an overload.** Drop the rows below 700 Hz from both, and
   set `amplifier 7.5 ohm`. First-order is approved, and "falls to 8.88 ohm". With the whole files,
   those parts fall to 7.01 ohm at 188.8 Hz. The report does give the range that it judged.
4. **So can one that's short by under a third of an octave.** With the woofer at 2 ohm at 20 Hz, and
   the tweeter's file starting at 23.8 Hz, first-order is approved for a 4 ohm amplifier.
5. **A wrapped phase with long steps changes the design, with no warning.** With a meter's time of
   flight in both loudness files, the wrapped export gets other parts than the unwrapped one.
6. **`match` can miss a gap between the 24 points an octave.** Take first-order with L100 and C010,
   a trap of L047 and C100 across the woofer, the tolerances above, and loose limits. The speakers
   "differ by" 21.65 dB if flattened from 80 Hz, and by 22.30 dB from 81 Hz. It takes a sharp notch.
7. **16 parts with tolerances can take minutes.** A two-way layout with 11 of them pinned and
   `match 2 dB` took about four minutes to be rejected. README.md only gives times for up to 13.

### What I tried

- About 4,900 random small jobs, against judging every choice with the tests' separate solver. They
  had series, parallel and bridged layouts, pins, scant stock, tolerances, `level` and `match`. The
  verdict, ripple, pins and closest miss agreed, allowing for rounding. Sharp dips needed a finer
  sweep on my side.
- 59 sets of three pins in the third-order layout, searched and then tried in full. The search never
  missed a safe design, and was never more than 0.02 dB less flat.
- Values inside a tolerance, in about 10,000 second-order crossovers. The lowest impedance was at
  most 0.6% below the worst build's.
- Wrong pins, an id named `use`, counts of 0 to 3, twin woofers, a layout with no parts, and absurd
  levels and bands.
- Files with a byte order mark, CR or CR LF endings, UTF-16, ragged rows or repeated titles; files
  that were cut short, doubled, swapped or reached by a link; noisy impedance; and a full disk.

## 2027-01-09, second review, at db7a197

Two more bugs, and both take an unusual job. Neither approves an unsafe design. The bug and the gaps
above are still open. Every input here uses the example's drivers, and "the trap layout" is:

    layout trap
      coil       L1       amp  w
      connect    woofer   w    ground
      coil       L2       w    x
      capacitor  C2       x    ground
      capacitor  C1       amp  t
      connect    tweeter  t    ground

### Bug 1: "every choice tried" can miss a choice that passes, if the stock has a 0% item

Input: the trap layout, with L1 pinned to L015, C1 to C470 and C2 to C010. The settings are
`amplifier 1 ohm`, `flatten 80 to 18000 Hz`, `match 6 dB`, `protect tweeter by 6 dB up to 150 Hz` and
`unprotected woofer`. The stock is:

    id,value,resistance,count,tolerance
    L015,0.15 mH,0.15,2,10%
    L330,3.3 mH,0.81,2,10%
    C470,47 uF,0.15,2,10%
    C010,1 uF,0.02,2,10%
    L390,3.9 mH,0.89,2,0%

Right answer: a design with L330 as L2 and the tweeter reversed, and exit code 0. Its ripple is
3.34 dB, and its speakers differ by 5.83 dB, which the separate solver confirms. The program approves
it too, if L2 is pinned to L330, if L390's row is deleted, or if L390's tolerance is `0.001%`. Where
every choice was tried, a layout is rejected only if none passes (NOTES.md, rule 6).

What it did: exited with 1, and printed `rejected (every choice tried)`, with
`speakers differ by 6.20 dB at 2612.1 Hz (limit 6 dB)` as the closest to safe.

Other such jobs get a design that isn't the flattest. One had a ripple of 5.78 dB, "every choice
tried", where pinning one of its own choices gave 3.29 dB. It's rare: I saw it 15 times in about
80,000 jobs that were made to provoke it. Each had a coil and a capacitor in a trap, and a `match`
of 6 dB or more that the better choice only just met.

### Bug 2: a four-part layout takes over three minutes to be rejected

Input: the trap layout with no pins, and its trap across the amplifier: `coil L2 amp x`. That's one
wrong word, or an impedance trap whose resistor was forgotten. The settings are `amplifier 4 ohm`,
`flatten 80 to 18000 Hz`, `protect tweeter by 10 dB up to 500 Hz` and `unprotected woofer`. The stock
has 8 each of the 24 E12 values from 0.1 to 8.2 mH (5%, with 0.42 × mH^0.55 ohm of wire, to two
places), and of the 24 from 1 to 82 uF (10%, 0.02 ohm). That's 663,552 choices.

Right answer: a rejection, in seconds. With `coil L2 w x` the job takes 4 seconds. With twelve more
capacitors, from 100 to 820 uF, it's searched, and gives the same closest miss in 3 seconds.
README.md's only times in minutes are for 13 parts.

What it did: printed nothing for 192 seconds (206 on another run), and then the right rejection:
`impedance falls to 1.35 ohm at 1635.4 Hz`. It takes 42 seconds without the tolerance column, and 30
with the example's own stock and these tolerances.

### More known gaps, for the owner to decide

README.md or NOTES.md allows each of these.

8. **A value inside its tolerance can break `protect`.** Take first-order, with a coil and a capacitor
   in parallel between C1 and the tweeter, and the tolerances of gap 1. With L047 and C015, and L330
   and C082 as that pair, it's approved for `protect tweeter by 10 dB up to 850 Hz`, and the worst
   build cuts 10.30 dB. But with C015 and L330 at their tops and C082 as stated, the cut is 9.63 dB.
   The program chose those parts itself. It was the only such miss in about 2,800 designs.
9. **A short loudness file can cost the bass its balance.** Drop the rows below 1000 Hz from
   tweeter.frd, as a tweeter is often measured. The example then gets a design that "stays within
   0.94 dB of 78.8 dB", but plays 87.6 dB at 100 Hz, nearly 9 dB louder. The report does say that it
   judged from 1063 Hz. But its loudness curves begin there too, so nothing shows the rise.
10. **Without `level`, the flattest design may throw most of the power away.** Put a series and a
    shunt resistor in front of first-order, and it picks 22 and 1.5 ohm. That gains 0.06 dB of
    ripple, and plays at 62.1 dB in place of 87.1. Nothing is known of power ratings, either.
11. **More stock can give a less flat design.** The example's second-order layout gets 0.61 dB from
    72 E12 items, and 0.74 dB from 288 E24 items that include them. `--effort 10` doesn't mend that,
    and `--effort 100` does.

### What I tried

- About 89,000 small jobs that mix 0% parts with loose ones, each with a free layout beside pinned
  copies of its own choices. That found bug 1.
- The ticket's "a job with no pins keeps today's report and speed": 175 random jobs on this build and
  on 84862e1's. The reports were identical, and took 102 seconds in all, against 101.
- Timing for traps, limits that can't be met, and noisy impedance with a tight limit. That found
  bug 2. A three-way layout with 2,016 stock items took 18 seconds, and `--effort 100` used 100 MB.
- `nan`, `inf`, hex, decimal commas and huge figures; tabs, semicolons and quotes in measurements; a
  tolerance column that's first, untitled or doubled; a misspelled `ground`; tiny and huge bands; and
  a narrow peak. Each was read rightly or refused. Two lone `"` ditto marks in a hand-written notes
  column hide the stock rows between them, with no warning, but that's how CSV quotes work.

## 2027-01-09, since those reviews

All three bugs are fixed, and gaps 1, 2 and 9 are closed. The other gaps stay as they're documented.
