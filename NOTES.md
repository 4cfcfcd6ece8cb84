# Notes

## Open questions
SPEC.md is a short brief. These are the readings that were taken where it's silent.

- **Is "an extra kilogram" before or after its growth allowance?** After. A 1 kg instrument with a
  30% allowance costs 1.3 times the figure shown.
- **How big is a tank?** It weighs a percentage of the fuel that its stage burns, and has a growth
  allowance of its own. Fixed hardware, reserves and unusable fuel are entered as parts.
- **What does a separation drop?** A whole stage. A probe or a heat shield is a stage with no burns.
- **When have tank and fuel sizes failed to settle?** When they still change after 10,000 passes, or
  the mass passes a trillion kilograms. A design that would settle only later is flagged too.
- **Does the limit on passes apply to a cost?** No. Very near its limit, a stage shows its true cost,
  even if adding the kilogram would take too many passes and get the design flagged.
- **Should Esc take back a new row?** It only cancels the naming, and `u` removes the row. So `s` and
  Esc leave a separation in the design. The alternative is to add nothing until it's named.
- **Where should work go if it can't be saved?** It's printed at the end, so it's lost if the terminal
  is closed while the screen says NOT SAVED. The alternative is a rescue file.
- **Is Esc with another key within 50 ms one key or two?** One, Alt and that key, so a slow link can
  leave a dialog open. As two, Alt-B in a dialog would close it and add a burn.

## Rules that must always hold
1. A dropped part counts in every burn before its separation, and in none after it.
2. Each part's growth allowance is applied exactly once, and so is each tank's.
3. If tank and fuel sizes fail to settle, the design is flagged, and no launch mass, margin or cost
   is claimed, on the screen or in the mass statement.
4. The launch mass is all the parts, tanks and fuel, and nothing else. No burn is short of fuel, and
   no tank is too small for its fuel.
5. The cost of a kilogram on a stage is what the launch mass really gains when I add one there.
6. The figures that I see are those of the design that I see.
7. My edits aren't lost silently, and neither are anybody else's.

## Other rules
- Worked-out masses are rounded up to a gram, so an edit may move the launch mass by slightly more or
  less than the cost shown.
- A design is also flagged if a stage burns or separates after it has been dropped, or if one burn
  needs over a million kilograms of fuel for each that it moves. The first such step is named.
- A design that's over the launcher's capacity isn't flagged. The screen says by how much it's over.
- The margin's percentage is of the capacity. With no capacity, there's no margin.
- A cost is rounded to the nearest gram. It's "too high" only if it's over a million kilograms, or
  the stage couldn't settle with any load, however many passes it had.
- A flagged design's statement has the reason and the parts. Any export replaces the last one.
- An export is refused if it would land on the design's file, even one that hasn't been made yet.
- A mass is 0 to 1,000,000,000 kg, a percentage 0 to 1,000, a speed change 0 to 1,000,000 m/s and an
  Isp 1 to 1,000,000 s. Commas may only separate thousands. Standard gravity is 9.80665 m/s².
- A new stage has tanks of 10%. A new burn has the Isp of its stage's first burn, or else 320 s.
- A blank answer leaves a cell as it was, but clears the capacity.
- A stage can't be deleted while it has parts or steps, or if it's the only one.
- A file that isn't a valid design is refused and left alone, and so is one with unknown fields.
- If a save fails, or something else has changed the file, the screen says NOT SAVED, and it's tried
  again every 5 s. If it still fails at the end, the design is printed and the exit code is 1.
- If the file has been moved or deleted, the next save makes it again.
- Undo goes back to the start of this run. Ctrl-C quits with exit code 130.
- Under 34 rows, the parts and the sequence take turns on the screen. With no room for two tables,
  only the one with the cursor is shown.
- A narrow screen leaves out some worked-out columns, but not the cost. Under 60 columns, a figure in
  a table may be cut short with an ellipsis. The launch mass and the margin wrap instead.
