#!/usr/bin/env python3
"""Scores a large competition through the built program, and checks the places that it prints.

The arguments, if any, are the numbers of players and of rounds. There are two rounds a day.
"""
import collections
import datetime
import json
import os
import random
import subprocess
import sys
import time

PLAYERS, ROUNDS = map(int, sys.argv[1:]) if len(sys.argv) > 1 else (20_000, 4)
DATES = [str(datetime.date(2026, 5, 9) + datetime.timedelta(at // 2)) for at in range(ROUNDS)]

random.seed(1)

# Handicaps are whole numbers on a flat course, so each is also the strokes that are given.
handicaps = {f"P{player:07}": random.randrange(6) for player in range(PLAYERS)}

with open("club.json", "w") as file:
    holes = {"pars": [4] * 18, "stroke_indexes": list(range(1, 19))}
    cup = {"name": "Cup", "format": "medal", "dates": DATES, "courses": ["Flat"]}
    overrides = [{"player": name, "from": DATES[0], "handicap": held} for name, held in handicaps.items()]
    json.dump({
        "courses": [{"name": "Flat", "rating": 72.0, "slope": 113, **holes}],
        "overrides": overrides,
        "competitions": [{**cup, "allowance": 100, "divisions": [1, 3]}],
    }, file)

totals, countbacks = collections.Counter(), {}
with open("scores.csv", "w") as file:
    file.write("date,player,course,scores,competition,round\n")
    for number, date in enumerate(DATES):
        for name in random.sample(list(handicaps), PLAYERS):
            scores = random.choices([3, 4, 4, 4, 5], k=18)
            nets = [score - 4 - (hole < handicaps[name]) for hole, score in enumerate(scores)]
            totals[name] += sum(nets)
            countbacks[name] = [sum(nets[-count:]) for count in (18, 9, 6, 3, 1)]
            file.write(f"{date},{name},Flat,{' '.join(map(str, scores))},Cup,{number}\n")

began = time.monotonic()
out = subprocess.check_output([os.environ["PROGRAM"], "results", "club.json", "scores.csv", "Cup"], text=True)
print(f"results: {time.monotonic() - began:.2f} s")

expected, seen, places = [], collections.Counter(), {}
for merit, name in sorted(((totals[name], *countbacks[name]), name) for name in handicaps):
    division = 1 + handicaps[name] // 2
    for field in ("all", division):
        seen[field] += 1
        places.setdefault((field, merit), seen[field])
    expected.append(f"{places['all', merit]} {name} {division} {places[division, merit]}")

assert [" ".join(line.split(None, 4)[:4]) for line in out.splitlines()[4:]] == expected
