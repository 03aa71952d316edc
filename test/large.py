#!/usr/bin/env python3
# Runs the built program, $PROGRAM, on a building of 400 rooms with three slips in it.
import os
import re
import subprocess
import xml.dom.minidom

ACROSS = 20
widths = [310 + 7 * column for column in range(ACROSS)]
depths = [280 + 9 * row for row in range(ACROSS)]

lines = ["height 250"]
for y, depth in enumerate(depths):
    for x, width in enumerate(widths):
        lines.append(f"room R{x}-{y}")
        for name, length in zip("ABCD", [width, depth, width, depth]):
            lines.append(f"wall {name} {length} right")
        lines.append("window w on A at 10 width 100 height 100")
        if x + 1 < ACROSS:
            lines.append(f"door e{x}-{y} on B at 50 width 80 thickness 10 height 200")
        if x > 0:
            lines.append(f"door e{x - 1}-{y} on D at {depth - 130} width 80")
        if y + 1 < ACROSS:
            lines.append(f"door s{x}-{y} on C at 60 width 80 thickness 12 height 200")
        if y > 0:
            lines.append(f"door s{x}-{y - 1} on A at {width - 140} width 80")


def run(sheet=lines):
    command = [os.environ["PROGRAM"], "-", "--svg", "plan.svg", "--quantities"]
    return subprocess.run(command, input="\n".join(sheet), capture_output=True, encoding="utf-8")


def in_feet(number):
    inches, sixteenths = divmod(7 * int(number[0]), 16)
    return f"{inches // 12}'{inches % 12}" + (f"-{sixteenths}/16" if sixteenths else "")


def run_in_feet():
    """Runs the same building, with 7/16 inch for each cm."""
    return run(["units inches"] + [re.sub(r"(?<= )\d+\b", in_feet, line) for line in lines])


def miscopy(room, below, right, wrong):
    index = lines.index(f"room {room}") + below
    assert right in lines[index]
    lines[index] = lines[index].replace(right, wrong)


sound = run()
assert sound.returncode == 0 and "CHANGED FROM THE SHEET: nothing" in sound.stdout, sound.stderr
exact = run_in_feet()
assert exact.returncode == 0 and "CHANGED FROM THE SHEET: nothing" in exact.stdout, exact.stderr

miscopy("R2-3", 1, "324", "342")
miscopy("R15-9", 2, "right", "left")
miscopy("R7-17", 6, "at 50", "at 80")
slipped = run()
assert slipped.returncode == 1, slipped.stderr
advice = slipped.stdout.split("MEASURE AGAIN")[1]
for correction in ["342 -> 324 (digits", "left -> right (turn", "80 -> 50, 40, 60 (one"]:
    assert correction in advice, advice
assert "Not on the plan" not in slipped.stdout
xml.dom.minidom.parse("plan.svg")

floor = sum(widths) * sum(depths) / 10_000
around = 2 * ACROSS * (sum(widths) + sum(depths)) / 100
doors = 4 * ACROSS * (ACROSS - 1) * 0.8
truth = [floor, around - doors, around * 2.5 - doors * 2 - ACROSS**2]
assert sound.stdout.endswith("Total: floor {:.2f} m², skirting {:.2f} m, walls {:.2f} m²\n".format(*truth))
for figure, shown in zip(truth, slipped.stdout.split("Total:")[1].split(",")):
    ends = [float(number) for number in re.findall(r"[\d.]+", shown)]
    assert ends[0] <= round(figure, 2) <= ends[-1], shown

imperial = run_in_feet()
assert imperial.returncode == 1 and "Not on the plan" not in imperial.stdout, imperial.stderr
advice = imperial.stdout.split("MEASURE AGAIN")[1].split("QUANTITIES")[0]
for correction in ["149.625 -> 141.75 (misread)", "left -> right (turn", "21.875 (misread)"]:
    assert correction in advice, advice
