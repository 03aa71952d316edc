#!/usr/bin/env python3
# Runs the built program, $PROGRAM, on two of the hardest ordinary jobs that tape.tests has made up.
# Each has twelve rooms, two slips, and diagonals that fill in walls and raise false alarms.
import os
import subprocess
from concurrent.futures import ThreadPoolExecutor
from pathlib import Path


def check(name):
    sheet = (Path(__file__).parent / name).read_text()
    command = [os.environ["PROGRAM"], "-", "--quantities"]
    run = subprocess.run(command, input=sheet, capture_output=True, encoding="utf-8")
    assert run.returncode == 1 and "MEASURE AGAIN" in run.stdout, run.stderr
    assert "too many combinations" not in run.stdout, name


with ThreadPoolExecutor() as pool:
    list(pool.map(check, ["two-gaps.txt", "three-gaps.txt"]))
