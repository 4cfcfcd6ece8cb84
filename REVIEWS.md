# Reviews

## 2027-01-08, at d4da9d3
**No bug found.** Everything was tried in the built program, on a terminal. "The tug" is one stage with
10% tanks, a part of 1,000 kg, and a burn of 1,000 m/s at 300 s.

### What was tried
- **Fixing tanks:** the ticket's cases, tanks with growth, fixing twice, undo and redo, and reopening.
- **Figures:** 300 random designs, each with 50 random actions that fix tanks, type percentages, move or
  delete rows, and undo or redo. A separate model agreed with every saved file, with the launch mass
  and the stages' masses in every statement to the gram, and with 863 costs. Also a design either side
  of 10,000 passes, and a cost beside one that's too high.
- **Input:** odd numbers, pasted text, and names with formulas, quotes, line breaks, escape codes or wide
  letters. Files that were empty, cut short, doubled or nested, or had repeated or unknown fields.
- **Saving and exporting:** links, pipes, a missing folder, a full device, two runs on one file, and a
  file that's emptied, replaced or deleted while it's open. Ctrl-C, Ctrl-Z, and closing the terminal.
- **Size:** screens from 1 by 1 to 120 by 40, and 13 stages at 80 by 24. With 50 stages, 5,000 parts and
  550 burns, an edit takes about 10 ms, or 45 ms at 4,173 passes. Undo keeps about 0.4 MB for each edit
  of that design, so 1,000 edits took 434 MB. The example took 27 MB after 10,000.

### For the owner to decide
1. **Should quitting check that the file still holds the design?** Only a save looks at the file. Press
   `f` on the tug, and then copy the earlier file over it, as an editor with an old copy would. The
   screen still shows the fixed tanks, with no NOT SAVED. `q` prints nothing and exits with 0, and the
   edit is gone. If the file is deleted instead, the whole design is gone. This isn't counted as a bug,
   since the edit was saved and the other change may be meant. But NOTES.md can be read as promising a
   warning: "My edits aren't lost silently", and NOT SAVED if "something else has changed the file".
2. **Should an export refuse to replace another design?** With `--statement other.json`, `e` replaces the
   design in other.json with the statement, without asking. Only the open design's file is protected.

### Gaps that the owner has already accepted
Each does what NOTES.md says, but could hurt.
- Fixed tanks hold any amount of fuel. Fix the tug's, and make its burn 8,000 m/s. It settles with
  14,766.622 kg of fuel in tanks sized for 421.894 kg, with no warning. Unfixed, it's flagged.
- A new "Tank %" gives no credit for fixed tanks. Fix the tug's and type 10 again, and it carries 43.970 kg
  of tanks beside the fixed 42.190 kg.
- Closing the terminal while it says NOT SAVED loses the work.
- Esc with another key within 50 ms doesn't cancel a dialog, so a later Enter accepts what was typed.
