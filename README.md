# Mission Mass and Burns
A spacecraft worksheet for the terminal. You enter stages, parts with growth allowances, and a sequence of burns and separations. It works the rocket equation backward from arrival, and repeats until tanks and fuel agree. It then shows the launch mass, the margin, and what one more kilogram on each stage would cost.

```text
 Launch mass 3,881.360 kg                                   settled in 7 passes
 Margin 1,318.640 kg, 25.35% of 5,200.000 kg  ████████████████████████░░░░░░░░░
╭ Stages ──────────────────────────────────────────────────────────────────────╮
│Stage            Tank %  Growth %  Parts kg  Tanks kg    Fuel kg  +1 kg costs │
│Orbiter               8        15   851.540    73.403    797.849     3.465 kg │
│Probe                 0         0   328.950     0.000      0.000     2.068 kg │
│Kick stage            9         5   141.750   145.733  1,542.135     1.769 kg │
╰──────────────────────────────────────────────────────────────────────────────╯
```

## Running it
    stet build
    cp examples/uranus.json mission.json
    tmp/main mission.json

A file that doesn't exist starts a new design. Each edit is saved to the file at once, so work on a copy to try ideas. The example's figures are made up.

| Key | What it does |
|-|-|
| Arrows, or `h` `j` `k` `l` | Move from cell to cell |
| Tab | Go to the next table: stages, parts or sequence |
| Enter, or a digit | Edit the cell |
| `a`, `x` | Add or delete a row |
| `b`, `s` | Add a burn or a separation |
| `J`, `K` | Move the row down or up |
| `c` | Set the launcher's capacity |
| `u`, `r` | Undo or redo |
| `e` | Export the mass statement to mass-statement.csv, or to the file given with `--statement` |
| `?`, `q` | Help, quit |

A stage is everything that separates together, so a probe or a heat shield is a stage with no burns. Its tanks weigh `Tank %` of the fuel that it burns, plus their own growth allowance. `+1 kg costs` is the launch mass that a kilogram adds, counting itself and the extra fuel and tanks.

## What's proved
Whenever a launch mass is worked out:
- A part, and a stage's tanks, count in every burn before their separation, and in none after it.
- Each part's and each tank's growth allowance is applied exactly once.
- Tanks and fuel agree to the gram. Working it out always ends, either so or with a flag and no launch mass.
- The launch mass is the sum of the parts, the tanks and the fuel, and the margin is the capacity less that.
- Each burn has just enough fuel for its mass ratio, to the gram, from a stage that's still aboard. Getting that ratio from the speed change and the Isp is only tested.

The worksheet's figures are always those of its current design. Reordering or deleting a stage never puts a part or a step on another one.

## What's only tested
- That a design that can settle does, and the cost of a kilogram. Both are compared with a separate model, on generated designs.
- The screen, the keys, undo, and the figures as they're written on the screen and in the statement.
- Saving, with a full disk, a power cut after a save, and two runs on one file.
- The built program with 50 stages, 5,000 parts and 550 steps. Its statement is flown forward to check it.

Numbers are checked against their ranges as they're typed or read from a file.
