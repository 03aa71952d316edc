#!/usr/bin/env python3
# Runs the built program, $PROGRAM, on sheets whose gaps could be corrected in more ways than it
# could ever try. It has to answer in good time.
import os
import random
import subprocess
from concurrent.futures import ThreadPoolExecutor

SECONDS = 120


def ambiguous_turns():
    """Any of three turns mends each of these rooms, and nothing mends the last."""
    lines = []
    for room in range(16):
        lines.append(f"room R{room}")
        for name, length in zip("ABCDEF", ["?", "?", 100, 100, 300, 300]):
            lines.append(f"wall {name} {length} right")
    lines.append("room Last")
    for name, length in zip("ABCD", [412, 305, 421, 350]):
        lines.append(f"wall {name} {length} right")
    return "\n".join(lines)


def taped_building(across, seed, most):
    """A grid of rooms with no slip, but each length is off by up to `most` mm."""
    rng = random.Random(seed)
    widths = [rng.randint(280, 450) for _ in range(across)]
    depths = [rng.randint(280, 450) for _ in range(across)]

    def tape(length):
        return f"{length + rng.randint(-most, most) / 10:.1f}"

    def door(name, wall, offset):
        return f"door {name} on {wall} at {tape(offset)} width {tape(80)}"

    lines = []
    for y, depth in enumerate(depths):
        for x, width in enumerate(widths):
            lines.append(f"room R{x}-{y}")
            for name, length in zip("ABCD", [width, depth, width, depth]):
                lines.append(f"wall {name} {tape(length)} right")
            if x + 1 < across:
                lines.append(f"{door(f'e{x}-{y}', 'B', 50)} thickness {tape(10)}")
            if x > 0:
                lines.append(door(f"e{x - 1}-{y}", "D", depth - 130))
            if y + 1 < across:
                lines.append(f"{door(f's{x}-{y}', 'C', 60)} thickness {tape(12)}")
            if y > 0:
                lines.append(door(f"s{x}-{y - 1}", "A", width - 140))
    return "\n".join(lines)


def check(sheet, exit_code=1):
    command = [os.environ["PROGRAM"], "-", "--quantities"]
    run = subprocess.run(command, input=sheet, capture_output=True, encoding="utf-8", timeout=SECONDS)
    assert run.returncode == exit_code and "MEASURE AGAIN" in run.stdout, run.stderr


with ThreadPoolExecutor() as pool:
    list(pool.map(check, [ambiguous_turns(), taped_building(5, 0, 20), taped_building(6, 0, 20)]))

# Errors of up to half the tolerance leave no gap, however many loops they're in.
for across in [5, 6, 20]:
    check(taped_building(across, 0, 10), exit_code=0)
