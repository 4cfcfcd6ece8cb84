# Notes

## Open questions
None. The owner has settled the eleven earlier questions. Their answers are the first eleven other rules.

## Rules that must always hold
1. A dropped part counts in every burn before its separation, and in none after it. So do a stage's
   reserve and system margin.
2. Each part's growth allowance is applied exactly once, and so is each tank's, and each speed margin,
   reserve and system margin. That includes tanks that have been turned into a part.
3. If tanks, fuel, reserves and system margins fail to settle, the design is flagged. No launch mass,
   launch margin, dry mass, cost, or reserve or system margin in kg is then claimed, on the screen or
   in the mass statement.
4. The launch mass is all the parts, tanks, system margins, fuel and reserves, and nothing else. No
   burn is short of fuel or needs its reserve, and no tank is too small for both. Fixed tanks are an
   ordinary part, so whether the fuel fits them is mine to check.
5. The cost of a kilogram on a stage is what the launch mass really gains when I add one there.
6. The figures that I see are those of the design that I see.
7. My edits aren't lost silently, and neither are anybody else's.
8. Fixing a stage's tanks changes nothing in the design but that stage's "Tank %" and "Growth %", and
   the one new part. A refusal changes nothing.
9. One undo after fixing tanks puts the design back exactly as it was.
10. A run that changed the design never ends normally with that design neither in its file nor printed.
11. An export never replaces a design.

## Other rules
- An extra kilogram is one after growth, so a 1 kg instrument with a 30% allowance costs 1.3 times the
  figure shown. Its cost includes the system margin and the reserves that it brings.
- A stage's tanks weigh a percentage of its fuel and its reserve together, and have a growth allowance
  of their own. Fixed hardware and unusable fuel are entered as parts, but reserves aren't.
- A separation drops a whole stage. A probe or a heat shield is a stage with no burns.
- A design has failed to settle when its masses still change after 10,000 passes, or pass a trillion
  kilograms. One that would settle only later is flagged too.
- The limit on passes doesn't apply to a cost. Very near its limit, a stage shows its true cost, even
  if adding the kilogram would take too many passes and get the design flagged.
- Esc only cancels the naming of a new row, and `u` removes the row.
- Work that can't be saved is printed at the end. There's no rescue file, so it's lost if the terminal
  is closed while the screen says NOT SAVED, or after something else has changed the file.
- Esc with another key within 50 ms is one key, Alt and that key.
- At 80 by 24, the costs of up to 13 stages are in sight while a margin is edited. With more, the
  stages scroll as usual. Fewer may be in sight while the screen says NOT SAVED.
- "Tanks kg" is the mass of fixed tanks after growth. So the part's "Basic kg" is the tanks before
  growth, and its "With growth kg" is the stage's "Tanks kg".
- Tanks are too heavy for one part by their mass before growth, as for a part that's typed in.
- A burn is flown at its speed change plus its speed margin, unrounded, and is judged too large at
  that speed. Its cell, and the statement, keep the speed change that was typed.
- A reserve is a percentage of the fuel that the stage's own burns use, and is never burned. A system
  margin is a percentage of the stage's parts and tanks after growth. Each is rounded up once for the
  stage, and is no part of the figures for fuel, parts or tanks.
- Each margin starts at 0, and is 0 if a file leaves it out.
- The statement's dry mass is all the parts, tanks and system margins. Its items only list a system
  margin or a reserve whose mass isn't zero.
- Worked-out masses are rounded up to a gram, so an edit may move the launch mass by slightly more or
  less than the cost shown. Each burn's fuel is rounded up by itself.
- A design is also flagged if a stage burns or separates after it has been dropped, or if one burn
  needs over a million kilograms of fuel for each that it moves. The first such step is named.
- A design that's over the launcher's capacity isn't flagged. The screen says by how much it's over.
- The launch margin's percentage is of the capacity. With no capacity, there's no launch margin.
- A cost is rounded to the nearest gram. It's "too high" only if it's over a million kilograms, or
  the stage couldn't settle with any load, however many passes it had.
- A flagged design's statement has the reason and the parts. Any export replaces the last one.
- A statement's first table, flagged or not, ends with a row "Design file", with the file as it was
  named at the start. Like any other name there, it gets a ' in front if it could run as a formula.
- An export is refused if it would land on the design's file, even one that hasn't been made yet.
- An export only replaces an ordinary file that, after any byte-order mark, is empty or begins with
  "Status". Any other is left alone with a warning, and so is one that can't be read.
- A mass is 0 to 1,000,000,000 kg, a percentage 0 to 1,000, a speed change 0 to 1,000,000 m/s and an
  Isp 1 to 1,000,000 s. Commas may only separate thousands. Standard gravity is 9.80665 m/s².
- A new stage has tanks of 10%. A new burn has the Isp of its stage's first burn, or else 320 s.
- A new stage's number starts at its position, and goes up until no other stage has that name.
- Changing a stage's name to exactly another's, apart from spaces typed around it, is refused. A file
  that repeats a name can still be opened and edited, and that name can be accepted unchanged.
- On the name of a stage, part or step, a digit or a letter that isn't a command starts a new name.
  That's in any script. Other characters do nothing there, and `f` is a command in every table.
- A blank answer leaves a cell as it was, but clears the capacity.
- A stage can't be deleted while it has parts or steps, or if it's the only one.
- `f` works on either page of the stages, leaves the cursor where it is, and says whose tanks are now a
  part. In the parts and the sequence, it does nothing.
- `f` is refused with a warning for the first of these: the design is flagged, the tanks weigh nothing,
  or they're over the limit for a part.
- A stage whose tanks are fixed may be given a "Tank %" again. Those tanks are sized for all of its fuel
  and reserve, and fixing them makes another part with the same name.
- A file that isn't a valid design is refused and left alone, and so is one with unknown fields.
- If a save fails, or something else has changed the file, the screen says NOT SAVED, and it's tried
  again every 5 s. If it still fails at the end, the design is printed and the exit code is 1.
- If the file has been moved or deleted, the next save makes it again.
- A run that has changed the design, even if that was undone, checks the file as it ends, by a key or
  a signal. A missing file is made again. One that something else has changed, by as much as a byte,
  is left alone, and the run ends as when its last save fails. Any other run doesn't look at the file.
- Undo goes back to the start of this run. Ctrl-C quits with exit code 130.
- Under 34 rows, the parts and the sequence take turns on the screen. With no room for two tables,
  only the one with the cursor is shown.
- A narrow screen leaves out some worked-out columns, but not the cost. Under 60 columns, a figure in
  a table may be cut short with an ellipsis. The launch mass and the margin wrap instead.
- A stage's name that's too long for its column, or for the list of stages, is cut in the middle. It
  keeps its last four characters, or as many as fit, even if that leaves no room for the ellipsis.
- The stages show their reserves and system margins in place of their other columns while their cursor
  is on one. From any table, `m` moves that cursor there, or back to the name.
- A narrow screen leaves out the speed margin before any figure. With the cursor on a margin, it leaves
  out the row's other typed numbers first.
- While the cursor is on a margin, the stages take the rows that they need to all be in sight, if that
  leaves a row for each table below them.
