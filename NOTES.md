# Notes

## Open questions
None.

## Rules that must always hold
1. A dropped part counts in every burn before its separation, and in none after it. So do a stage's
   reserve and system margin.
2. Each part's growth allowance is applied exactly once, and so is each tank's, and each speed margin,
   reserve and system margin. That includes tanks that have been turned into a part.
3. If tanks, fuel, reserves and system margins fail to settle, the design is flagged. No launch mass,
   launch margin, dry mass, cost, or reserve or system margin in kg is then claimed, on the screen or
   in the mass statement.
4. The launch mass is all the parts, tanks, system margins, fuel and reserves, and nothing else. No
   burn is short of fuel or needs its reserve, and no tank is too small for both. Fixed tanks are an
   ordinary part, so whether the fuel fits them is mine to check.
5. The cost of a kilogram on a stage is what the launch mass really gains when I add one there.
6. The figures that I see are those of the design that I see.
7. My edits aren't lost silently, and neither are anybody else's. So a run that changed the design
   never ends normally with that design neither in its file nor printed.
8. Fixing a stage's tanks changes nothing in the design but that stage's "Tank %" and "Growth %", and
   the one new part. A refusal changes nothing.
9. One undo after fixing tanks puts the design back exactly as it was.
10. An export never replaces a design.

## Other rules

### Masses and margins
- Fixed hardware and unusable fuel are entered as parts, but reserves aren't.
- Worked-out masses are rounded up to a gram, and a cost to the nearest gram.
- A reserve or a system margin is no part of the figures for fuel, parts or tanks.
- A burn is flown with its speed margin unrounded, and is judged too large at that speed. Its cell,
  and the statement, keep the speed change that was typed. Standard gravity is 9.80665 m/s².
- The launch margin's percentage is of the capacity. With no capacity, there's no launch margin. A
  design that's over the capacity isn't flagged, and the screen says by how much it's over.

### Flags
- A design has failed to settle when its masses still change after 10,000 passes, or pass a trillion
  kilograms. One that would settle only later is flagged too.
- The limit on passes doesn't apply to a cost. Very near its limit, a stage shows its true cost, even
  if adding the kilogram would take too many passes and get the design flagged.
- A burn is too large if it needs over a million kilograms of fuel for each that it moves.

### Editing
- A mass is 0 to 1,000,000,000 kg, a percentage 0 to 1,000, a speed change 0 to 1,000,000 m/s and an
  Isp 1 to 1,000,000 s. Commas may only separate thousands.
- A blank answer leaves a cell as it was, but clears the capacity.
- A new stage has tanks of 10%. A new burn has the Isp of its stage's first burn, or else 320 s.
- Esc only cancels the naming of a new row, and `u` removes the row.
- Esc with another key within 50 ms is one key, Alt and that key.
- Undo goes back to the start of this run.

### Names
- The letter or digit that starts a new name may be in any script. Other characters that aren't
  commands do nothing on a name.
- A new stage's number starts at its position, and goes up until no other stage has that name.
- A stage's name is refused if it's exactly another's, apart from spaces typed around it. A file that
  repeats a name can be opened and edited, and that name can be accepted unchanged.

### Fixing tanks
- `f` works on either page of the stages, and says whose tanks are now a part. In the parts and the
  sequence it does nothing, even on a name.
- A refusal warns of the first of these: the design is flagged, the tanks weigh nothing, or they're
  over the limit for a part.
- A stage whose tanks are fixed may be given a "Tank %" again. Those tanks are sized for all of its fuel
  and reserve, and fixing them makes another part with the same name.

### The design's file
- A file that isn't a valid design is refused and left alone, and so is one with unknown fields. A
  margin that a file leaves out is 0.
- If a save fails, or something else has changed the file by as much as a byte, the screen says
  NOT SAVED, and the save is tried again every 5 s. A save makes a moved or deleted file again.
- A run checks the file as it ends, by a key or a signal, just when it has changed the design, even if
  that was undone. If the design can't be saved then, it's printed, and the exit code is 1 unless a
  signal ended the run. Otherwise Ctrl-C quits with exit code 130.
- There's no rescue file. So unsaved work is lost if the terminal is closed while the screen says
  NOT SAVED, or after something else has changed the file.

### The mass statement
- A statement's first table ends with a row "Design file", with the file as it was named at the start.
  Any name in a statement gets a ' in front if it could run as a formula.
- The dry mass is all the parts, tanks and system margins. The items only list a system margin or a
  reserve whose mass isn't zero.
- A flagged design's statement has the reason, the "Design file" row and the parts. It replaces the
  last statement, as any export does.
- An export only replaces an ordinary file that, after any byte-order mark, is empty or begins with
  "Status". It's refused with a warning for any other, for one that can't be read, and for the design's
  own file, even if that hasn't been made yet.

### The screen
- Under 34 rows, the parts and the sequence take turns on the screen. With no room for two tables,
  only the one with the cursor is shown.
- The stages show their reserves and system margins in place of their other columns while their cursor
  is on one. From any table, `m` moves that cursor there, or back to the name.
- While the cursor is on a margin, the stages take the rows that they need to all be in sight, if that
  leaves a row for each table below them. At 80 by 24, that's up to 13 stages, or fewer while the screen
  says NOT SAVED.
- A narrow screen leaves out the speed margin first, and then some worked-out columns, but not the cost.
  With the cursor on a margin, it leaves out the row's other typed numbers first.
- Under 60 columns, a figure in a table may be cut short with an ellipsis. The launch mass and the
  launch margin wrap instead.
- A stage's name is cut in the list of stages as it is in a column. It keeps as many of its last four
  characters as fit, even if that leaves no room for the ellipsis.
