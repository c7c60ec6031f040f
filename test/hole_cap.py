#!/usr/bin/env python3
"""Checks that turning the hole cap off doesn't slow the built program down, whatever the command or the
players' targets. No hole here reaches the usual cap."""
import datetime
import json
import os
import random
import resource
import subprocess


def course(name, holes):
    return {"name": name, "rating": 4 * holes, "slope": 113, "pars": [4] * holes, "stroke_indexes": list(range(1, holes + 1))}


def row(week, player, score):
    strokes = " ".join(str((score + 17 - hole) // 18) for hole in range(18))
    return f"{datetime.date(2026, 1, 1) + datetime.timedelta(7 * week)},{player},Flat,{strokes}\n"


def run(command, hole_cap):
    """Returns the processor's time, which other work on the machine affects least, and the output."""
    arguments = [command[0], f"{hole_cap}.json", "scores.csv", *command[1:], "--on", "2026-07-01"]
    before = resource.getrusage(resource.RUSAGE_CHILDREN)
    out = subprocess.check_output([os.environ["PROGRAM"], *arguments], text=True)
    after = resource.getrusage(resource.RUSAGE_CHILDREN)
    return after.ru_utime + after.ru_stime - before.ru_utime - before.ru_stime, out


def compare(title, command, club, rows):
    """Returns the output, which has to be the same with either cap."""
    with open("scores.csv", "w") as file:
        file.writelines(["date,player,course,scores\n", *rows])
    for hole_cap in (2, 999):
        with open(f"{hole_cap}.json", "w") as file:
            json.dump({**club, "formula": {"hole_cap": hole_cap}}, file)

    usual, off = zip(*[(run(command, 2), run(command, 999)) for _ in range(5)])
    (usual_time, usual_out), (off_time, off_out) = min(usual), min(off)
    report = f"{title}: {usual_time:.2f} s with the usual cap, and {off_time:.2f} s with none"
    print(report)
    assert off_out == usual_out, title
    assert off_time <= 2 * usual_time, report
    return off_out


FLAT = {"courses": [course("Flat", 18)]}

# These players have few cards, so that their targets are most of the work.
random.seed(1)
players = [f"P{player}" for player in range(20_000)]
three_each = [row(week, player, random.randint(72, 100)) for week in range(3) for player in players]
too_low = [{"player": player, "from": "2026-06-01", "until": "2026-07-01", "handicap": -100} for player in players]
assert compare("players with a score to make", ["list"], FLAT, three_each).count("or better") == len(players)
assert compare("players who will rise", ["list"], {**FLAT, "overrides": too_low}, three_each).count("no score") == len(players)

# show has a target for each course, and on a short one that's any score.
many_courses = {"courses": FLAT["courses"] + [course(f"C{at}", random.randint(1, 18)) for at in range(1000)]}
compare("show with many courses", ["show", "P0"], many_courses, three_each)
compare("history", ["history", "P0"], FLAT, three_each)

steady = [row(week, f"P{player}", 90) for week in range(25) for player in range(1000)]
listed = compare("steady players", ["list"], FLAT, steady).splitlines()[3:]
assert [line.split()[1:] for line in listed] == [["18.0", "16.0", "25", "Flat", "any", "score"]] * 1000
