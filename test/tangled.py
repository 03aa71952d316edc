#!/usr/bin/env python3
# Runs the built program, $PROGRAM, on sheets whose gaps could be corrected in more ways than it
# could ever try. It has to answer in good time.
import os
import subprocess

SECONDS = 120


def ambiguous_turns():
    """Any of three turns mends each of these rooms, and nothing mends the last."""
    lines = []
    for room in range(16):
        lines.append(f"room R{room}")
        for name, length in zip("ABCDEF", ["?", "?", 100, 100, 300, 300]):
            lines.append(f"wall {name} {length} right")
    lines.append("room Last")
    for name, length in zip("ABCD", [412, 305, 421, 350]):
        lines.append(f"wall {name} {length} right")
    return "\n".join(lines)


def check(sheet):
    command = [os.environ["PROGRAM"], "-"]
    run = subprocess.run(command, input=sheet, capture_output=True, encoding="utf-8", timeout=SECONDS)
    assert run.returncode == 1 and "MEASURE AGAIN" in run.stdout, run.stderr


check(ambiguous_turns())
