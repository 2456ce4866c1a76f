# Notes

## Open questions
- Should other names in job.txt be refused if they aren't UTF-8, as ids are? They're accepted, with
  `�` for each byte that can't be read. So in Windows-1252, nodes named `x¼` and `x½` are one node,
  and the design and its printed wiring are for that circuit.

## Rules that must always hold
1. Every part on my shopping list is in stock, with enough for both speakers, even when one part is
   used in several places.
2. I'm never given a design that has a build whose impedance falls below my amplifier's limit.
3. I'm never given a design that has a build that lets too much bass reach a protected driver.
4. Nothing is judged at a frequency that I didn't measure.
5. If I buy the printed parts and wire them as printed, I get the printed curves.
6. I get the flattest safe design that was found, and I'm told whether every one was tried. Where
   every choice was tried, no flatter choice passes, and a layout is rejected only if none does.
7. Between 20 and 20000 Hz, the amplifier's limit is judged to within a third of an octave of both
   ends of every impedance file.
8. No driver goes without a limit on its bass unless I said so by name.
9. An unwrapped phase is followed as I wrote it.
10. No two builds of my design differ by more than the report says, or than my `match` allows.
11. No design gives a pinned part any item but the one whose id I wrote, character for character.
12. Without `level`, a short loudness file never hides more than a third of an octave, at either end,
    of what another covers in my band.

## Other rules that a user would notice
- The limits are judged where every driver's impedance was measured, and flatness where every
  driver's loudness was too.
- The job says how much bass is too much, and there's no default. It's refused if no bass was
  measured: that is, if a `protect` line's frequency is below where the limits are judged.
- Ripple is judged at 24 points an octave, evenly spaced in pitch. The distance that the sound "stays
  within" also covers every measured frequency in the band, and 96 points an octave. So a narrow
  peak counts toward that distance, even if it doesn't affect the choice of parts. Measurements
  aren't smoothed.
- If part of the band to flatten wasn't measured, that part is dropped and the report says so. If
  none of it was, or just one frequency is left, the job is refused. Any wider band may be
  flattened.
- Of several files that are too short, the first impedance file in the job is named, or else the first
  loudness file. How far it has to reach is rounded outward to 0.1 Hz, so that the figure is enough.
  `level` is offered for any short loudness file, even one that has too little of the band to be
  accepted with it.
- Between two measurements, decibels and phase are interpolated by pitch. An impedance's phase
  always turns the shorter way round, even if it's written beyond 360 degrees.
- A measurement's numbers are separated by spaces or by commas, and its frequencies must rise. Lines
  that start with `*`, `#`, `;` or `"` are comments, and titles above the first row are skipped. A
  row of numbers whose first is in quotes, as a spreadsheet saves `"1,000",8,0`, is refused.
- An impedance whose phase is more than 90 degrees from 0 is refused, since no driver has one.
- A calculated value that equals its limit passes. No safety limit gets an allowance for rounding, so
  a value that ties exactly on paper may be rejected. The report rounds the lowest impedance and bass
  cut down.
- For a rejected layout, "the closest to safe" is the choice whose largest miss is the fewest dB, to
  within 0.01 dB. Its smaller misses may be avoidable.
- Every `protect` line applies, even if a driver has several. A setting below a layout is refused.
- The first driver always keeps its normal polarity.
- Both speakers get the same stock item for each part, so two ids with one each don't make a pair.
- Every row of stock.csv has to be a part, so a row of empty cells is refused. No two columns may
  have the same title, even if they're ignored.
- A tolerance is written in digits, with or without a point, and then `%`. So `5 %`, `+5%` and `1e1%`
  are refused.
- Of several layouts with more than 16 parts, the first in the job is named. Drivers aren't parts.
- Gaps between builds that are within a billionth of a dB count as a tie, when the report picks the
  frequency to name. `match` is compared with the largest gap, before any rounding.
- A choice doesn't pass if its sound cancels exactly at its stated values, even just at one measured
  frequency in the band. The layout's other choices are still tried.
- A build whose sound cancels exactly breaks any `match`. With no `match` it doesn't reject the
  choice, and "Worst builds" says which figures can't be calculated.
- A tighter tolerance earns a choice nothing once it passes, even against one that's equally flat.
- Pinned parts have first call on the stock, and the other parts share what's left. A layout whose
  pins need more of an item than there is for two speakers is rejected, and the job goes on. The
  first such item in the layout is named, ahead of any kind of part that's short.
- A layout is held to the limits even if all of its parts are pinned, so one that breaks a limit gets
  no curves. Pinned parts count toward the 16 that tolerances allow.
- In counting a layout's choices, an unpinned part has every item of its kind that there's a pair
  of, even one that the pins use up.
- `use` only pins when it follows a part's two nodes, so a node or a part may still be named `use`.
- Layouts are alternatives, so each may use the whole stock. Ties keep the job's order.
- A layout has to connect every driver once, and a node that no current can flow through is refused
  as a likely typo.
- Names in job.txt, including those of files, are single words.
