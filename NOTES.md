# Notes

## Rules that must always hold
1. Every part on my shopping list is in stock, with enough for both speakers, even when one part is
   used in several places.
2. I'm never given a design that has a build whose impedance falls below my amplifier's limit, or
   that lets too much bass reach a protected driver.
3. No driver goes without a limit on its bass unless I said so by name.
4. No two builds of my design differ by more than the report says, or than my `match` allows.
5. No design gives a pinned part any item but the one whose id I wrote, character for character.
6. If I buy the printed parts and wire them as printed, I get the printed curves.
7. I get the flattest safe design that was found, and I'm told whether every one was tried. Where
   every choice was tried, no flatter choice passes, and a layout is rejected only if none does.
8. Nothing is judged at a frequency that I didn't measure.
9. A short file never hides more than a third of an octave, at either end, of what another of its
   kind covers. That holds for impedance between 20 and 20000 Hz, and for loudness in my band to
   flatten, unless I set a `level`.
10. An unwrapped phase is followed as I wrote it.

## Other rules that a user would notice

### The job
- Names in job.txt, including those of files, are single words.
- A setting below a layout is refused.
- A job is refused if a `protect` line's frequency is below where the limits are judged, since none
  of that bass was measured.
- If part of the band to flatten wasn't measured, the report says that it was dropped. If none of it
  was, or just one frequency is left, the job is refused.
- A layout has to connect every driver once, and a node that no current can flow through is refused
  as a likely typo.
- `use` only pins when it follows a part's two nodes. Anywhere else it's an ordinary name.
- Of several layouts with too many parts for tolerances, the first in the job is named. Drivers
  aren't parts.

### The measurements
- A measurement's numbers are separated by spaces or by commas, and its frequencies must rise. Lines
  that start with `*`, `#`, `;` or `"` are comments, and titles above the first row are skipped. A
  row of numbers whose first is in quotes, as a spreadsheet saves `"1,000",8,0`, is refused.
- An impedance whose phase is more than 90 degrees from 0 is refused, since no driver has one.
- Between two measurements, decibels and phase are interpolated by pitch. Nothing is smoothed.
- Of several files that are too short, the first impedance file in the job is named, or else the first
  loudness file. How far it has to reach is rounded outward to 0.1 Hz, so that the figure is enough.
  `level` is offered for any short loudness file, even one that has too little of the band to be
  accepted with it.

### The stock
- Every row of stock.csv has to be a part, so a row of empty cells is refused. No two columns may
  have the same title, even if they're ignored.
- A tolerance is written in digits, with or without a point, and then `%`. So `5 %`, `+5%` and `1e1%`
  are refused.
- Both speakers get the same stock item for each part, so two ids with one each don't make a pair.
- Layouts are alternatives, so each may use the whole stock.
- Pinned parts have first call on the stock, and the other parts share what's left. If a layout's pins
  need too much, the first such item in the layout is named, ahead of any kind of part that's short.

### Judging and choosing
- The first driver always keeps its normal polarity.
- The frequencies where ripple is judged are evenly spaced in pitch. The distance that the sound
  "stays within" also covers every measured frequency in the band, and 96 points an octave. So a
  narrow peak counts toward that distance, even if it doesn't affect the choice of parts.
- A calculated value that equals its limit passes. No limit gets an allowance for rounding, so a
  value that ties exactly on paper may be rejected. The report rounds the lowest impedance and bass
  cut down, and `match` is compared with the largest gap before any rounding.
- Gaps between builds that are within a billionth of a dB count as a tie, when the report picks the
  frequency to name.
- A choice doesn't pass if its sound cancels exactly at its stated values, even just at one measured
  frequency in the band. If only another build's sound cancels, that breaks any `match`. With no
  `match` the choice can pass, and "Worst builds" says which figures can't be calculated.
- A tighter tolerance earns a choice nothing once it passes, even against one that's equally flat.
- For a rejected layout, "the closest to safe" is the choice whose largest miss is the fewest dB, to
  within 0.01 dB. Its smaller misses may be avoidable.
- In counting a layout's choices, an unpinned part has every item of its kind that there's a pair
  of, even one that the pins use up.
