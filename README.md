# Mission Mass and Burns
A spacecraft worksheet for the terminal. You enter stages, parts with growth allowances, a sequence of burns and separations, and their margins. It works the rocket equation backward from arrival, and repeats until tanks and fuel agree. It then shows the launch mass, the launch margin, and what one more kilogram on each stage would cost.

```text
 Launch mass 3,881.360 kg                                   settled in 7 passes
 Margin 1,318.640 kg, 25.35% of 5,200.000 kg  ████████████████████████░░░░░░░░░
╭ Stages ──────────────────────────────────────────────────────────────────────╮
│Stage            Tank %  Growth %  Parts kg  Tanks kg    Fuel kg  +1 kg costs │
│Orbiter               8        15   851.540    73.403    797.849     3.465 kg │
│Probe                 0         0   328.950     0.000      0.000     2.068 kg │
│Kick stage            9         5   141.750   145.733  1,542.135     1.769 kg │
╰──────────────────────────────────────────────────────────────────────────────╯
```

## Running it
    stet build
    cp examples/uranus.json mission.json
    tmp/main mission.json

A file that doesn't exist starts a new design. Each edit is saved to the file at once, so work on a copy to try ideas. The example's figures are made up. A statement says which design's file it's from, and an export only replaces an earlier statement or an empty file.

| Key | What it does |
|-|-|
| Arrows, or `h` `j` `k` `l` | Move from cell to cell |
| Tab | Go to the next table: stages, parts or sequence |
| Enter | Edit the cell |
| A digit, or on a name a letter | Type over the cell |
| `a`, `x` | Add or delete a row |
| `b`, `s` | Add a burn or a separation |
| `J`, `K` | Move the row down or up |
| `m` | Turn the stages to their reserves and system margins, or back |
| `f` | In the stages, fix the stage's tanks at their present size, as a part |
| `c` | Set the launcher's capacity |
| `u`, `r` | Undo or redo |
| `e` | Export the mass statement to mass-statement.csv, or to the file given with `--statement` |
| `?`, `q` | Help, quit |

Commands keep their meaning on a name. So press Enter first if the new name begins with one of `a b c e f h j k l m q r s u x J K`, or with anything but a letter or a digit.

A stage is everything that separates together, so a probe or a heat shield is a stage with no burns. Its tanks weigh `Tank %` of its fuel and its reserve, plus their own growth allowance. `+1 kg costs` is the launch mass that a kilogram adds, counting itself and the extra fuel, tanks, reserves and system margins.

A stage's name that's too long for its column is cut in the middle, and keeps its last four characters. Names that differ only in the middle may still look alike.

Once a stage's tanks have been ordered, `f` turns them into a part named "Fixed tanks", at the end of the parts, and sets the stage's `Tank %` and `Growth %` to 0. The part takes over that growth allowance, so its `Basic kg` is the tanks before growth and its `With growth kg` is what `Tanks kg` was. The launch mass stays the same. From then on it's an ordinary part, and whether the fuel still fits is yours to check.

Each burn's fuel is rounded up to a gram, which adds up on a very small spacecraft. So enter many tiny burns as one.

There are three margins besides the growth allowances. Each starts at 0.

| Column | Where it is | What it does |
|-|-|-|
| `+Δv %` | Right of a burn's Isp | The speed margin. The burn is flown at its speed change plus this much. |
| `Reserve %` | In the stages, by `m` or right of `Growth %` | The stage carries this much more fuel than it burns, until it's dropped or arrives. |
| `System %` | Right of `Reserve %` | The system margin. The stage carries this much of its parts and tanks, after growth. |

## What's proved
The rules below hold for every design. They rely on three jobs that are only tested:
- Turning each key into the right edit, on the right row.
- Getting each burn's mass ratio from its speed change, speed margin and Isp, and deciding that it's too large. That ratio is the spacecraft's mass before the burn, divided by its mass after.
- Putting the figures and the messages on the screen and in the statement.

**The launch mass,** whenever there is one:
- A stage's parts, tanks, reserve and system margin count in every burn before its separation, and in none after it. The separation sheds just those.
- Each part's and each tank's growth allowance is applied exactly once.
- Each reserve is its percentage of its own stage's fuel, and each system margin its percentage of the stage's parts and tanks after growth. Each is applied once, and rounded up once.
- Tanks are sized for the fuel and the reserve together. Fixed tanks are parts, so this doesn't cover them.
- Tanks, fuel, reserves and system margins agree to the gram, and no others that agree would give a lighter launch.
- The launch mass is the sum of the parts, tanks, system margins, fuel and reserves, and the launch margin is the capacity less that.
- Each burn has just enough fuel for its mass ratio, to the gram, from a stage that's still aboard. That's without any reserve.

**The flags.** Working a design out always ends, with a launch mass or with a flag and none. It can't crash, unless memory or the stack runs out.
- A sequence is called impossible just when a step needs a stage that has gone, or a burn is too large. The first such step is named, with its own fault.
- The mass is only said to grow past a trillion kg if no tanks and fuel within that could agree. That the limit is a trillion is only tested.
- Tanks and fuel are only said not to settle in 10,000 passes if each of those passes changed some stage's tanks, reserve or system margin.

**The cost of a kilogram.**
- A new part raises the launch mass by its mass with growth times its stage's cost, if the design still settles. While any stage's cost is "too high", this is only tested.
- That's give or take half a gram for each kilogram added, plus a bound on rounding, which is 125 g in the example. Every stage adds to that bound, wherever the part goes: about 12 to 20 g, and 3 g for each of its burns, all times its own cost. Extreme percentages add more.
- A cost is only "too high" if every load on that stage would take over a million times its mass to launch, or could never settle.

**Editing and saving.**
- The figures that are worked out are always those of the current design, and never left over from before an edit.
- When stages are reordered or one is deleted, each part and step stays on its own stage, even among stages that look alike, and keeps its other fields. Deleting one is refused just when it's in use or the only one.
- Every change to the design, including undo and redo, asks for a save, and a save only counts once it has succeeded. That the save is then made, and what it writes, are only tested.
- A run that has changed the design ends by finding that design in its file, saving it, or printing it. Comparing the file with the design, and that a signal leads to that ending, are only tested.
- Adding a row or typing in a cell never gives a stage the same name as another. Which number a new stage gets, and that any other name is accepted, are only tested.
- Only saving and exporting write files, and an export first checks that its file isn't the design's. That the check knows every name for that file is only tested.

**Fixing tanks.**
- Nothing in the design changes but the stage's `Tank %` and `Growth %`, and the one new part. The cursor doesn't move. A refusal changes nothing but the message on the screen.
- With its growth allowance, the new part weighs just what the tanks did, to the gram. That the launch mass and the fuel then stay the same is only tested.
- It's refused just when the design is flagged, the tanks weigh nothing, or they're over 1,000,000,000 kg before growth.
- One undo straight afterward puts the design back exactly as it was.

## What's only tested
- The mass ratio of generated burns with their speed margins, against a series for the exponential.
- The launch mass and the costs, against a separate model, on generated designs and right up to their limits. That's also the only check that a design which isn't near its limit needs no more than 10,000 passes.
- Every figure on the screen and in the statement, including the dry mass, on generated designs. The screen is checked after generated keys, the tables from 60 columns, the summary from 23, and the cursor and NOT SAVED from 10 rows. The statement is also flown forward, from its text alone.
- That at 80 by 24 the costs of up to 13 stages stay in sight while a margin is edited, and that a file with no margins keeps its figures, on examples.
- That fixing tanks doesn't get a design flagged, or move the launch mass or any fuel, reserve or system margin by a gram, on generated designs.
- What each edit changes, and undo and redo, against a plain model. The keys, the dialogs and the wording of the flags are tested on examples.
- Saving, with a full or failing disk, a signal, a panic or a power cut during a save, several runs on one file, and another program that changes it, before an edit or after the last one.
- That an export replaces nothing but a statement or an empty file, on generated designs and pieces of them, and while another run saves there.
- Typing over a name, with every ASCII letter and digit that isn't a command, and how a stage's name is cut, at generated widths.
- The built program with 50 stages, 5,000 parts and 550 steps. Its statement is flown forward to check it.

## What's checked as it runs
Numbers are checked against their ranges as they're typed or read from a file, and so is the stage that a part or a step in a file names. Each save first checks that nothing else has changed the file. A run that has changed the design checks again as it ends. It makes a missing file again, and if something else has changed the file, it leaves that alone and prints the design. Each export first checks what its file begins with.
