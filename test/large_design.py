#!/usr/bin/env python3
"""Types into the built program, PROGRAM, on a real terminal, with a design far larger than a
mission's. The statement that it exports is then flown forward, from launch to arrival."""
import csv
import fcntl
import itertools
import json
import math
import os
import pty
import select
import struct
import subprocess
import termios
import time
from decimal import Decimal

STAGES, PARTS_PER_STAGE, BURNS_PER_STAGE = 50, 100, 10


def make_design():
    stages, parts, events = [], [], []
    for stage in range(STAGES):
        margins = {"reserve_percent": stage % 4, "system_margin_percent": stage % 3 * 10}
        stages.append({"name": f"S{stage}", "tank_percent": 9, "tank_growth_percent": 10, **margins})
        for n in range(PARTS_PER_STAGE):
            parts.append({"name": f"P{n}", "stage": stage, "basic_kg": 1 + n, "growth_percent": n % 30})
        for n in range(BURNS_PER_STAGE):
            burn = {"delta_v_m_s": 10 + n, "isp_s": 300, "margin_percent": n}
            events.append({"name": "Burn", "stage": stage, "action": {"burn": burn}})
        events.append({"name": "Drop", "stage": stage, "action": "separation"})
    return {"capacity_kg": 2_000_000, "stages": stages, "parts": parts, "events": events}


class Program:
    def __init__(self, *arguments, **options):
        self.terminal, its_end = pty.openpty()
        fcntl.ioctl(its_end, termios.TIOCSWINSZ, struct.pack("HHHH", 40, 100, 0, 0))
        command = [os.environ["PROGRAM"], *arguments]
        self.process = subprocess.Popen(
            command, stdin=its_end, stdout=its_end, stderr=its_end, **options
        )
        os.close(its_end)

    def press(self, keys, expected):
        """Types the keys, and waits until the program has written the expected text."""
        start, output = time.monotonic(), b""
        os.write(self.terminal, keys.encode())
        while expected.encode() not in output:
            assert select.select([self.terminal], [], [], 30)[0], f"no {expected!r} in {output!r}"
            output += os.read(self.terminal, 65536)
        print(f"{keys!r}: {time.monotonic() - start:.3f} s")


def check_statement(path):
    with open(path, encoding="utf-8-sig", newline="") as file:
        groups = itertools.groupby(csv.reader(file), bool)
        totals, items, stages, steps = [list(rows) for has_cells, rows in groups if has_cells]

    launch = Decimal(dict(totals)["Launch mass kg"])
    assert totals[-1] == ["Design file", "large.json"], totals
    assert items[1][:3] == ["S0", "P0", "77.000"], items[1]
    assert sum(Decimal(item[5]) for item in items[1:]) == launch

    # Each stage's parts at its cost come to the launch mass. A cost is rounded to the gram.
    priced = sum(Decimal(stage[2]) * Decimal(stage[6]) for stage in stages[1:])
    assert abs(priced - launch) < sum(Decimal(stage[2]) for stage in stages[1:]) / 2000, priced

    # A stage is dropped with its parts, tanks, reserve and system margin.
    inert = {stage[0]: sum(Decimal(stage[at]) for at in (2, 3, 8, 10)) for stage in stages[1:]}
    fuel_left = {stage[0]: Decimal(stage[4]) for stage in stages[1:]}
    mass = launch
    for _, stage, delta_v, isp, _, fuel, _, _, margin in steps[1:]:
        if delta_v:
            after = mass - Decimal(fuel)
            gained = float(isp) * 9.80665 * math.log(mass / after)
            wanted = float(delta_v) * (1 + float(margin) / 100)
            assert -1e-9 < gained - wanted < 1e-3, (gained, wanted)
            mass = after
            fuel_left[stage] -= Decimal(fuel)
        else:
            assert fuel_left[stage] == 0
            mass -= inert[stage]
    assert mass == 0, "every stage is dropped, so nothing should arrive"
    return launch


with open("large.json", "w") as file:
    json.dump(make_design(), file)

program = Program("large.json")
try:
    program.press("", "Launch mass")
    program.press("ll", "1.000")
    program.press("77\r", "That added")
    program.press("e", "mass-statement.csv")  # Only changed cells are sent, which splits "Exported".
    launch = check_statement("mass-statement.csv")
    program.press("\x1b[Zf", "part.")  # Shift-Tab goes to the stages.
    program.press("e", "statement.csv")
    program.press("jS0\r", "Another")  # That's the first stage's name.
    program.press("\x15" + "Atmospheric " * 9 + "probe 1\r", "…be")
    os.remove("large.json")  # It's made again at the end.
    program.press("q", "\x1b[?1049l")  # This leaves the full screen.
    assert program.process.wait(30) == 0
finally:
    program.process.kill()

with open("large.json") as file:
    parts = json.load(file)["parts"]
assert parts[0]["basic_kg"] == 77
assert (parts[-1]["name"], parts[-1]["stage"], parts[-1]["growth_percent"]) == ("Fixed tanks", 0, 10)
assert check_statement("mass-statement.csv") == launch

# A simulated disk has no descriptors, so this is the only test of a file that's named by one.
for name, mode, answer in [("large.json", "r+", "own"), ("out.csv", "w", "/dev/fd/")]:
    with open(name, mode) as file:
        target = f"/dev/fd/{file.fileno()}"
        program = Program("large.json", "--statement", target, pass_fds=[file.fileno()])
        try:
            program.press("", "Launch mass")
            program.press("e", answer)
        finally:
            program.process.kill()
assert check_statement("out.csv") == launch
