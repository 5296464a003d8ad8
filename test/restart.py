#!/usr/bin/env python3
# Compares `restart` and `run --stopped` with a model that shares nothing with the built program. It
# times every ball of the Persian calendar around a new decade, from the tickets' rules for a stop.
import os
import random
import re
import subprocess

MONTHS = [31] * 6 + [30] * 5 + [29]  # Neither 1409 nor 1410 is a leap year.
BEAT, RAMP, TIP, CHUTE, CAM = 60_000, 1500, 1000, 500, 4000
DAY = 86_400_000
DATES = [
    (year, month, day)
    for year in (1409, 1410)
    for month, length in enumerate(MONTHS, 1)
    for day in range(1, length + 1)
][355:455]  # from 1409-12-20


# Writes a time, which is counted from the start.
def written(time):
    year, month, day = DATES[time // DAY]
    seconds, fraction = divmod(time % DAY, 1000)
    clock = f"{seconds // 3600:02}:{seconds // 60 % 60:02}:{seconds % 60:02}.{fraction:03}"
    return f"{year}-{month:02}-{day:02} " + re.sub(r"(:00)?\.000$", "", clock)


# Returns the balls on each rail that a ball tips. They're numbered by their beats.
def loads_of(ball):
    days, minutes = divmod(ball, 1440)
    loads = [load for load, every in [(9, 10), (5, 60), (23, 1440)] if minutes % every == 0]
    year, month, day = DATES[days]
    if minutes == 0 and day == 1:
        loads += [28, 11, 9] if month == 1 else [MONTHS[month - 2] - 1]
    return loads


# Returns how long after its drop a ball has settled, and how soon the next can drop.
def carry_of(ball, lift, gap):
    loads = loads_of(ball)
    clear, finish = 0, RAMP + len(loads) * (TIP + RAMP)
    for level, load in enumerate(loads):
        emptied = max((level + 1) * (RAMP + TIP), clear) + load * gap
        clear = emptied + CHUTE
        finish = max(finish, emptied + CAM * (level == 3), emptied - gap + (9 - level) * CHUTE)
    first_home = RAMP + TIP + 9 * CHUTE if loads else 0
    return finish, max(finish + gap, first_home + lift)


def printed(command, moment, reading, *options):
    line = [os.environ["PROGRAM"], command, "design", *written(moment).split(), *options]
    return subprocess.run([*line, "--stopped", written(reading * BEAT)], capture_output=True, text=True)


def check(lift, gap, carries, drops, reading, moment):
    advice = printed("restart", moment, reading)
    first = next(first for first in range(1, len(drops)) if drops[first] - lift >= moment)
    setting = f"by hand to {written((first - 1) * BEAT)}, and switch on at {written(drops[first] - lift)}."
    at_midnight = (first - 1) * BEAT // DAY > moment // DAY
    if reading * BEAT // DAY > moment // DAY:
        assert advice.stdout.splitlines()[:3] == [
            f"The rails read {written(reading * BEAT)}, which is a later date.",
            "",
            f"At midnight, set it {setting}" if at_midnight else f"Set it {setting}",
        ], (lift, gap, reading, moment, advice)
        refusal = printed("run", moment, reading)
        assert (refusal.returncode, refusal.stdout) == (2, "") and "later date" in refusal.stderr
        return

    ball = reading + 1
    after_stop = [max(moment + lift, drops[ball])]
    while after_stop[-1] != drops[ball]:
        after_stop.append(max((ball + 1) * BEAT, after_stop[-1] + carries[ball][1]))
        ball += 1

    ahead = sum(moment < earlier * BEAT for earlier in range(reading + 1))
    assert advice.stdout.splitlines()[:5] == [
        f"Balls ahead: {ahead}" if ahead else f"Overdue balls: {moment // BEAT - reading}",
        f"Delayed balls: {ball - reading - 1}",
        f"Caught up at: {written(drops[ball])}",
        "",
        f"Or at midnight, set it {setting}" if at_midnight else f"Or set it {setting}",
    ], (lift, gap, reading, moment, advice)

    listing = printed("run", moment, reading, "--for", f"{drops[ball] - moment}ms").stdout
    listed = re.findall(r"(?m)^(\S+ \S+?)(?::00\.000|\.000)?  the lift drops", listing)
    assert listed == [written(drop) for drop in after_stop], (lift, gap, reading, moment)

    status = printed("run", moment, reading, "--for", "0s", "--quiet").stdout.splitlines()[1]
    assert (status == f"The rails are ahead, and read {written(reading * BEAT)}.") == (ahead > 0)


chance = random.Random(1405)
new_decade = DATES.index((1410, 1, 1)) * 1440
for lift, gap in [(12_000, 700), (1000, 4000), (40_000, 1500)]:
    with open("design", "w") as design:
        for number, length in enumerate(MONTHS):
            print(f"month M{number} {length}", file=design)
        print(f"start 1409-12-20\nuntil 1411\nlift {lift}ms\ngap {gap}ms", file=design)

    # These are the drops with no stop. The start has no ball.
    carries = [(0, 0)] + [carry_of(ball, lift, gap) for ball in range(1, len(DATES) * 1440)]
    drops = [0]
    for ball in range(1, len(carries)):
        drops.append(max(ball * BEAT, drops[-1] + carries[ball - 1][1]))

    for reading in range(new_decade - 1, new_decade + 10):
        settled = drops[reading] + carries[reading][0]
        leaves = drops[reading + 1] - lift
        for moment in [settled - 1, settled, leaves, leaves + 1, settled + chance.randrange(600_000)]:
            check(lift, gap, carries, drops, reading, moment)

        today = reading * BEAT % DAY
        for early in [0, 1, BEAT, today, today + 1, chance.randrange(600_000), chance.randrange(reading * BEAT)]:
            check(lift, gap, carries, drops, reading, reading * BEAT - early)

    for _ in range(4):
        reading = chance.randrange(new_decade)
        check(lift, gap, carries, drops, reading, reading * BEAT + chance.randrange(25 * DAY))
