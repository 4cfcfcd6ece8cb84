# Mission Mass and Burns
This is a worksheet for people who design spacecraft, and it runs in a terminal. It tells you what a spacecraft weighs at launch, how much the launcher has to spare, and what one more kilogram would really cost.

An instrument costs more than its own mass, because it needs more fuel, and that fuel needs bigger tanks. You enter the stages, the parts, and the sequence of burns and separations. The program works the rocket equation backward from arrival, and repeats until the tanks and the fuel agree. If they never do, it flags the design and gives no launch mass.

```text
 Launch mass 3,881.360 kg                                   settled in 7 passes
 Margin 1,318.640 kg, 25.35% of 5,200.000 kg  ████████████████████████░░░░░░░░░
╭ Stages ──────────────────────────────────────────────────────────────────────╮
│Stage            Tank %  Growth %  Parts kg  Tanks kg    Fuel kg  +1 kg costs │
│Orbiter               8        15   851.540    73.403    797.849     3.465 kg │
│Probe                 0         0   328.950     0.000      0.000     2.068 kg │
│Kick stage            9         5   141.750   145.733  1,542.135     1.769 kg │
╰──────────────────────────────────────────────────────────────────────────────╯
```

## Try it
Build the program, and open a copy of the example. Its figures are made up.

    stet build
    cp examples/uranus.json mission.json
    tmp/main mission.json

The launch mass is 3,881.360 kg, and the cursor is on one of the Orbiter's parts. Now give the Orbiter a 10 kg instrument.

1. Press `a` to add a part. Type `Dust counter`, and press Enter.
2. Press the right arrow twice, to reach `Basic kg`. Type `10`, and press Enter.
3. Read what it cost. The screen says "That added 34.647 kg to the launch mass." That's about ten times the Orbiter's `+1 kg costs`.
4. Press `e` to export the mass statement, and `q` to quit.

The statement is in mass-statement.csv, which a spreadsheet can open. It lists the items, the stages and the sequence, and it begins like this:

```text
Status,Settled
Launch mass kg,3916.007
Launch capacity kg,5200.000
Launch margin kg,1283.993
Dry mass kg,1553.484
Design file,mission.json
```

To start a design of your own, name a file that doesn't exist yet. Each edit is saved to the file at once, so work on a copy to try ideas. An export only replaces an earlier statement or an empty file.

## What's in a design
**A stage** is everything that separates together, so a probe or a heat shield is a stage with no burns. Its tanks weigh `Tank %` of its fuel and its reserve, plus their own growth allowance.

**A part** belongs to one stage. It has a basic mass, and a growth allowance, `Growth %`, for what it may gain before it's built.

**The sequence** lists the steps from launch to arrival. A step is either a burn, which uses one stage's fuel, or a separation, which drops a stage. Each burn's fuel is rounded up to a gram, which adds up on a very small spacecraft. So enter many tiny burns as one.

**`+1 kg costs`** is the launch mass that one more kilogram on a stage adds, counting itself and the extra fuel, tanks, reserves and system margins. That's a kilogram after growth, so a 1 kg instrument with a 30% allowance costs 1.3 times the figure shown.

**The launch margin** is the launcher's capacity less the launch mass. There are also three margins that you enter, besides the growth allowances. Each starts at 0.

| Column | Where it is | What it does |
|-|-|-|
| `+Δv %` | Right of a burn's Isp | The speed margin. The burn is flown at its speed change plus this much. |
| `Reserve %` | In the stages, by `m` or right of `Growth %` | The stage carries this much more fuel than it burns, until it's dropped or arrives. |
| `System %` | Right of `Reserve %` | The system margin. The stage carries this much of its parts and tanks, after growth. |

## Keys
| Key | What it does |
|-|-|
| Arrows, or `h` `j` `k` `l` | Move from cell to cell |
| Tab | Go to the next table: stages, parts or sequence |
| Enter | Edit the cell |
| A digit, or on a name a letter | Type over the cell |
| `a`, `x` | Add or delete a row |
| `b`, `s` | Add a burn or a separation |
| `J`, `K` | Move the row down or up |
| `m` | Turn the stages to their reserves and system margins, or back |
| `f` | In the stages, fix the stage's tanks at their present size, as a part |
| `c` | Set the launcher's capacity |
| `u`, `r` | Undo or redo |
| `e` | Export the mass statement to mass-statement.csv, or to the file given with `--statement` |
| `?`, `q` | Help, quit |

### Fixing tanks
Once a stage's tanks have been ordered, `f` turns them into a part named "Fixed tanks", at the end of the parts, and sets the stage's `Tank %` and `Growth %` to 0. The part takes over that growth allowance, so its `Basic kg` is the tanks before growth and its `With growth kg` is what `Tanks kg` was. The launch mass stays the same. From then on it's an ordinary part, and whether the fuel still fits is yours to check.

### Names
Commands keep their meaning on a name. So press Enter first if the new name begins with one of `a b c e f h j k l m q r s u x J K`, or with anything but a letter or a digit.

A stage's name that's too long for its column is cut in the middle, and keeps its last four characters. Names that differ only in the middle may still look alike.

## What's proved
The compiler proves these rules for every design, when you run `stet prove`. They're about the program's arithmetic and its decisions. The next section has the jobs that they rely on.

**The launch mass.** Whenever a design has a launch mass, these hold:
- A stage's parts, tanks, reserve and system margin count in every burn before its separation, and in none after it. The separation sheds just those.
- Each part's and each tank's growth allowance is applied exactly once.
- Each reserve is its percentage of its own stage's fuel, and each system margin is its percentage of the stage's parts and tanks after growth. Each is applied once, and rounded up once.
- Tanks are sized for the fuel and the reserve together. Fixed tanks are parts, so this doesn't cover them.
- Tanks, fuel, reserves and system margins agree to the gram, and no others that agree would give a lighter launch.
- The launch mass is the sum of the parts, tanks, system margins, fuel and reserves, and the launch margin is the capacity less that.
- Each burn has just enough fuel for its mass ratio, to the gram, from a stage that's still aboard, and without using any reserve. The mass ratio is the spacecraft's mass before the burn, divided by its mass after.

**The flags.**
- Working a design out always ends, with a launch mass or with a flag and none. It can't crash, unless memory or the stack runs out.
- A sequence is called impossible just when a step needs a stage that has gone, or a burn is too large. The first such step is named, with its own fault.
- The mass is only said to grow past the program's limit if no tanks and fuel within that limit could agree.
- Tanks and fuel are only said not to settle in 10,000 passes if each of those passes changed some stage's tanks, reserve or system margin.

**The cost of a kilogram.**
- If no stage's cost is "too high", and the design still settles, a new part raises the launch mass by its mass with growth times its stage's cost.
- That's give or take half a gram for each kilogram added, plus a bound on rounding, which is 125 g in the example. Every stage adds to that bound, wherever the part goes: about 12 to 20 g, and 3 g for each of its burns, all times its own cost. Extreme percentages add more.
- A cost is only "too high" if every load on that stage would take over a million times its mass to launch, or could never settle.

**Editing and saving.**
- The figures that are worked out are always those of the current design, and never left over from before an edit.
- When stages are reordered or one is deleted, each part and step stays on its own stage, even among stages that look alike, and keeps its other fields. Deleting one is refused just when it's in use or the only one.
- Adding a row or typing in a cell never gives a stage the same name as another.
- Every change to the design, including undo and redo, asks for a save, and a save only counts once it has succeeded.
- If a run has changed the design and ends normally, then its last check said that the file holds that design, or it saved the design, or it printed it.
- Only saving and exporting write files, and an export only writes after a check has said that its file isn't the design's.

**Fixing tanks.**
- Nothing in the design changes but the stage's `Tank %` and `Growth %`, and the one new part. The cursor doesn't move. A refusal changes nothing but the message on the screen.
- With its growth allowance, the new part weighs just what the tanks did, to the gram.
- It's refused just when the design is flagged, the tanks weigh nothing, or they're over 1,000,000,000 kg before growth.
- One undo straight afterward puts the design back exactly as it was.

## What's only tested
Nothing in this section is proved. `stet test --scripts` tries it on examples and on generated inputs.

**The proofs rely on three jobs.**
- Each key has to become the right edit, on the right row. What each edit changes, and undo and redo, are compared with a plain model. The keys and the dialogs are tested on examples.
- Each burn's mass ratio has to be worked out from its speed change, speed margin and Isp, or be found too large. That's compared with a series for the exponential, on generated burns.
- The figures and the messages have to reach the screen and the statement. Every figure in both, including the dry mass, is checked on generated designs, and on the screen after generated keys. The statement is also flown forward, from its text alone. The wording of the flags is tested on examples.

**The tests also cover what the proofs leave out.**
- The launch mass and the costs are compared with a separate model, on generated designs and right up to their limits. That's the only check of the other stages' costs while one is "too high", and that a design which isn't near its limit needs no more than 10,000 passes.
- Examples show that the limit on the mass is a trillion kilograms, and that a file with no margins keeps its figures.
- On generated designs, fixing tanks doesn't get a design flagged, or move the launch mass or any fuel, reserve or system margin by a gram.
- A save that's asked for is then made, and writes the design. That's tried with a full or failing disk, with a signal, a panic or a power cut during a save, with several runs on one file, and with another program that changes it, before an edit or after the last one.
- A run's last check really compares the file with the design, and a signal leads to that check too.
- An export recognizes the design's file by its other names, such as a link. It replaces nothing but a statement or an empty file, which is tried on generated designs and pieces of them, and while another run saves there.
- A new stage gets the right number, and any name that isn't another stage's is accepted. Typing over a name is tried with every ASCII letter and digit that isn't a command, and the cutting of a stage's name at generated widths.
- The tables are checked from 60 columns up, the summary from 23, and the cursor and NOT SAVED from 10 rows. At 80 by 24, examples show that the costs of up to 13 stages stay in sight while a margin is edited.
- The built program is run with 50 stages, 5,000 parts and 550 steps, and its statement is flown forward to check it.

## What's checked as it runs
Numbers are checked against their ranges as they're typed or read from a file, and so is the stage that a part or a step in a file names. Each save first checks that nothing else has changed the file. A run that has changed the design checks again as it ends. It makes a missing file again, and if something else has changed the file, it leaves that alone and prints the design. Each export first checks what its file begins with.
