#!/usr/bin/env python3
"""Replays a large club through the built program, and checks the cap on what it prints. Then it
gives every day an entry in the conditions, and checks the differentials.

The first argument, if any, is the number of players. Each plays weekly for ten years.
"""
import datetime
import json
import os
import random
import subprocess
import sys
import time

PLAYERS = int(sys.argv[1]) if len(sys.argv) > 1 else 200
START = datetime.date(1970, 1, 1)
DAILY_ROUNDS = 20_000

random.seed(1)


def row(day, player, form):
    holes = random.choice([18, 18, 18, 9, 13])
    scores = [str(3 + random.randrange(form)) for _ in range(holes)] + ["-"] * (18 - holes)
    return f"{START + datetime.timedelta(day)},{player},Flat,{' '.join(scores)}\n"


def run(command, *player):
    began = time.monotonic()
    arguments = [command, "club.json", "scores.csv", *player, "--on", "2030-01-01"]
    out = subprocess.check_output([os.environ["PROGRAM"], *arguments], text=True)
    print(f"{command}: {time.monotonic() - began:.2f} s")
    return out


def write_club(**more):
    with open("club.json", "w") as file:
        holes = {"pars": [4] * 18, "stroke_indexes": list(range(1, 19))}
        json.dump({"courses": [{"name": "Flat", "rating": 72.0, "slope": 113, **holes}], **more}, file)


write_club()

with open("scores.csv", "w") as file:
    file.write("date,player,course,scores\n")
    for week in range(520):
        file.writelines(row(7 * week, f"P{player}", 3 + player % 4) for player in range(PLAYERS))

    # This player is out every day for 55 years, and swings between good years and bad ones.
    file.writelines(row(day, "Keen", 4 + day // 700 % 2 * 3) for day in range(DAILY_ROUNDS))

listed = run("list").splitlines()[3:]
assert len(listed) == PLAYERS + 1
assert sum(int(line.split()[3]) for line in listed) == 520 * PLAYERS + DAILY_ROUNDS

_, rounds, revisions = [part.splitlines()[1:] for part in run("history", "Keen").split("\n\n")]
assert len(rounds) == DAILY_ROUNDS
revised = dict(line.split()[:2] for line in revisions)

held, mornings, capped = "none", [], 0
for line in rounds:
    _, date, _, _, judged_by = line.split()[:5]
    held = revised.get(date, held)
    assert judged_by == held, line
    if held == "none":
        continue
    tenths = int(held.replace(".", ""))
    low = min(mornings[-365:], default=tenths)
    assert tenths <= low + 50, line
    capped += tenths == low + 50
    mornings.append(tenths)
assert capped > 0, "the cap was never reached"

assert run("show", "Keen").startswith(f"Keen holds {revisions[-1].split()[1]} ")

days = random.sample(range(DAILY_ROUNDS), DAILY_ROUNDS)
adjustments = {str(START + datetime.timedelta(day)): random.randint(-1, 3) for day in days}
write_club(conditions=[{"date": date, "course": "Flat", "adjustment": by} for date, by in adjustments.items()])
assert len(run("list").splitlines()[3:]) == PLAYERS + 1

rounds = run("history", "Keen").split("\n\n")[1].splitlines()[1:]
assert len(rounds) == DAILY_ROUNDS
for line in rounds:
    _, date, _, holes, _, adjusted, *shown, differential = line.split()
    by = adjustments[date]
    assert shown == ([f"{by:+}"] if by else []), line
    eighteenths = 18 * (int(adjusted) - 4 * int(holes)) - by * int(holes)
    assert int(differential.replace(".", "")) == (10 * eighteenths + 9) // 18, line
