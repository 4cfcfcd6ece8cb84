# Reviews

## 2027-01-08, at d4da9d3
**No bug found.** Everything was tried in the built program, on a terminal. "The tug" is one stage with
10% tanks, a part of 1,000 kg, and a burn of 1,000 m/s at 300 s.

### What was tried
- **Fixing tanks:** the ticket's cases, tanks with growth, fixing twice, undo and redo, and reopening.
- **Figures:** 300 random designs, each with 50 random actions that fix tanks, type percentages, move or
  delete rows, and undo or redo. A separate model agreed with every saved file, with the launch mass
  and the stages' masses in every statement to the gram, and with 863 costs. Also a design either side
  of 10,000 passes, and a cost beside one that's too high.
- **Input:** odd numbers, pasted text, and names with formulas, quotes, line breaks, escape codes or wide
  letters. Files that were empty, cut short, doubled or nested, or had repeated or unknown fields.
- **Saving and exporting:** links, pipes, a missing folder, a full device, two runs on one file, and a
  file that's emptied, replaced or deleted while it's open. Ctrl-C, Ctrl-Z, and closing the terminal.
- **Size:** screens from 1 by 1 to 120 by 40, and 13 stages at 80 by 24. With 50 stages, 5,000 parts and
  550 burns, an edit takes about 10 ms, or 45 ms at 4,173 passes. Undo keeps about 0.4 MB for each edit
  of that design, so 1,000 edits took 434 MB. The example took 27 MB after 10,000.

### For the owner to decide
1. **Should quitting check that the file still holds the design?** Only a save looks at the file. Press
   `f` on the tug, and then copy the earlier file over it, as an editor with an old copy would. The
   screen still shows the fixed tanks, with no NOT SAVED. `q` prints nothing and exits with 0, and the
   edit is gone. If the file is deleted instead, the whole design is gone. This isn't counted as a bug,
   since the edit was saved and the other change may be meant. But NOTES.md can be read as promising a
   warning: "My edits aren't lost silently", and NOT SAVED if "something else has changed the file".
2. **Should an export refuse to replace another design?** With `--statement other.json`, `e` replaces the
   design in other.json with the statement, without asking. Only the open design's file is protected.

### Gaps that the owner has already accepted
Each does what NOTES.md says, but could hurt.
- Fixed tanks hold any amount of fuel. Fix the tug's, and make its burn 8,000 m/s. It settles with
  14,766.622 kg of fuel in tanks sized for 421.894 kg, with no warning. Unfixed, it's flagged.
- A new "Tank %" gives no credit for fixed tanks. Fix the tug's and type 10 again, and it carries 43.970 kg
  of tanks beside the fixed 42.190 kg.
- Closing the terminal while it says NOT SAVED loses the work.
- Esc with another key within 50 ms doesn't cancel a dialog, so a later Enter accepts what was typed.

## 2027-01-08, a second review, at 8a93ee7
**No bug found.** This looked where the review above didn't, also in the built program, on a terminal.

### What was tried
- **Typing ahead:** 150 runs of 120 random keys, sent one at a time and then all at once. They included
  Home, End, the page keys, the list of stages and a dialog's editing keys. Both ways saved the same design.
- **Scrolling and resizing:** 36 runs of 30 rounds that page, move or delete rows, undo, and then rename
  a row, with resizes in and out of the dialog. The row that changed was always the highlighted one.
  Also dialogs and the list of stages at 10 rows, and the help at 15, where Page Down scrolls it and
  the arrows don't. A step's name of 1,300 letters in a flag hides the tables, and one of 1,000 doesn't.
- **Starting:** odd arguments, file names that are 255 bytes long or aren't UTF-8, `..` after a link,
  other values of TERM, NO_COLOR, and redirected output. Numbers in a file with exponents, quotes or too
  many decimals were read exactly or refused, and never rounded.
- **Saving:** 60 kills during a stream of saves each left a whole design, and no stray file after the
  next save. A folder that's swapped, or deleted and made again. The retry, in a dialog and while keys
  keep coming. Unsaved work is printed after SIGTERM, SIGHUP, SIGINT and SIGQUIT, and odd names survive
  that printing. A private file stays private.
- **The statement:** a negative margin, parts named "+X panel", "Tanks" or "Fuel", and an export just
  before an undo, or while the screen says NOT SAVED.
- **Size:** 10,000 burns that take all 10,000 passes, 2,000 stages with 100,000 parts, and a pasted name
  of 1 MB. In each, an edit and an export took under a second together.

### For the owner to decide
1. **Should 13 stages stay in sight while the screen says NOT SAVED?** Open 13 stages at 80 by 24, add a
   space to the file from outside, and type a reserve. Only 6 costs are then in sight. One rule in
   NOTES.md promises 13. This isn't counted as a bug, since its last rule only gives the stages those
   rows if the table below keeps one, and the warning takes that row.
2. **Should stages be easier to tell apart?** At 80 columns, with the example's figures, "Atmospheric
   probe 1" and "Atmospheric probe 2" are cut to the same text in all three tables, so a part or a
   separation on the wrong one doesn't show. Two stages may also share a name, which is all that the
   statement knows them by. Add two stages to the tug, delete "Stage 2" and add another, and there are
   two named "Stage 3".
3. **Should typing over a name be harmless?** A digit replaces a number, but letters on a name are
   commands. Open the example and type `Flex harness` and Enter, with no Enter first. That exports a
   statement, deletes the 310 kg "Structure" and adds a part named "rness". The launch mass is then
   2,646.161 kg, down from 3,881.360, and the next letter clears the message that says so. Three undos
   restore the design, but only until you quit.

### Gaps that NOTES.md allows
- Rounding up each burn's fuel adds up on a very small spacecraft. With 4 kg of parts, 10% tanks and
  365 burns of 0.1 m/s at 2,000 s, it launches at 4.402 kg. As one burn of 36.5 m/s, it's 4.009 kg.
- Two designs that are run from one folder export to the same mass-statement.csv. The later replaces the
  earlier, and nothing in it says which design's file it came from.
