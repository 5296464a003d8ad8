#!/usr/bin/env python3
# Compares the built program's output with a model that shares nothing with it, and that lifts every
# ball of the Persian calendar for five years, into a leap year and a new decade.
import os
import re
import subprocess
from collections import deque

LEAP_PLACES = {1, 5, 9, 13, 17, 22, 26, 30}
BALLS = 103


def month_lengths(year):
    return [31] * 6 + [30] * 5 + [30 if year % 33 in LEAP_PLACES else 29]


with open("design", "w") as design:
    for number, (common, leap) in enumerate(zip(month_lengths(0), month_lengths(1))):
        print(f"month M{number} {common} {leap}", file=design)
    print("leap", *LEAP_PLACES, file=design)
    print(f"cycle 33\nstart 1405-12-01\nuntil 1411\nballs {BALLS}", file=design)


# Returns the balls on each rail and in the tray, by the labels in the drawing.
def drawn(moment):
    command = [os.environ["PROGRAM"], "show", "design", *moment.split()]
    rows = {}
    for line in subprocess.run(command, check=True, capture_output=True).stdout.decode().splitlines():
        if "│" in line:
            left, cells = line.split("│")
            label = left.strip() or label
            rows.setdefault(label, []).extend(int(cell) for cell in cells.split() if cell.isdigit())
    return rows


NAMES = ["minute", "10-minute", "hour", "day", "month", "year", "10-year", "100-year", "1000-year"]
start = drawn("1405-12-01")
tray = deque(start["tray"])
rails = [start[name] for name in NAMES]
lifted = []


def lift(month_length):
    ball = tray.popleft()
    lifted.append(ball)
    for rail, capacity in zip(rails, [9, 5, 23, month_length - 1, 11, 9, 9, 9, 9]):
        if len(rail) < capacity:
            rail.append(ball)
            return
        while rail:
            tray.append(rail.pop())


for year in range(1405, 1411):
    for month, length in enumerate(month_lengths(year), 1):
        if (year, month) < (1405, 12):
            continue
        for day in range(1, length + 1):
            for minute in range(1440):
                if day in (1, length) and minute == 757:
                    moment = f"{year}-{month}-{day} 12:37:30"
                    rows = drawn(moment)
                    assert [rows[name] for name in NAMES] == rails, moment
                    assert rows["tray"] == list(tray), moment
                    digits = [int(digit) for digit in reversed(str(year))]
                    assert [len(rail) for rail in rails] == [7, 3, 12, day - 1, month - 1, *digits]
                lift(length)

# A run over the first Nowruz lists the same balls, in the same order.
command = [os.environ["PROGRAM"], "run", "design", "1405-12-01", "--for", "40d"]
listing = subprocess.run(command, check=True, capture_output=True).stdout.decode()
for words in ["the lift takes ball", "the lift drops ball"]:
    assert [int(ball) for ball in re.findall(words + r" (\d+)", listing)] == lifted[: 40 * 1440], words
