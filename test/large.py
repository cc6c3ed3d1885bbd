#!/usr/bin/env python3
"""Runs every command on a script many times the length of any play, and checks the casting."""
import itertools
import os
import random
import subprocess

ROLES, SCENES, SPEECHES, GAP = 200, 2000, 50, 600
SPEECH = "Ten words are spoken in each and every one here."

random.seed(1)
names = ["ROLE" + "".join(letters) for letters in itertools.product("ABCDEF", repeat=3)][:ROLES]
weights = [1 / (rank + 1) ** 1.5 for rank in range(ROLES)]
scenes_of, speakers = {}, []
with open("play.txt", "w") as script:
    for scene in range(SCENES):
        present = sorted(set(random.choices(names, weights, k=8)))
        for name in present:
            scenes_of.setdefault(name, []).append(scene)
        print(f"SCENE {scene + 1}\n[Enter {', '.join(present)}]", file=script)
        speakers.append([random.choice(present) for _ in range(SPEECHES)])
        for name in speakers[-1]:
            print(f"{name}: {SPEECH}", file=script)
        print("[Exeunt]", file=script)


def run(command, *options):
    arguments = [os.environ["PROGRAM"], command, "play.txt", *options]
    return subprocess.run(arguments, check=True, capture_output=True, text=True).stdout


assert run("check") == "No warnings.\n"
assert len(run("lines").splitlines()) == 1 + SCENES * (1 + SPEECHES)
assert len(run("roles").splitlines()) == 1 + sum(map(len, scenes_of.values()))
assert len(run("pairs", "--all").splitlines()) == 1 + len(scenes_of) * (len(scenes_of) - 1) // 2


def check_cast(cut):
    options = ["--cut", ", ".join(cut)] if cut else []
    table = run("cast", "--gap", str(GAP), *options).split("\n\n")[1].splitlines()[1:]
    actors = [row.split(maxsplit=1)[1].split(", ") for row in table]
    assert sorted(itertools.chain(*actors)) == sorted(scenes_of.keys() - cut)
    assert len(actors) < len(scenes_of) / 2

    words = (10 * sum(name not in cut for name in scene) for scene in speakers)
    before = [0, *itertools.accumulate(words)]
    for roles in actors:
        for one, other in itertools.combinations(roles, 2):
            for a, b in itertools.product(scenes_of[one], scenes_of[other]):
                assert before[max(a, b)] - before[min(a, b) + 1] >= GAP, (one, other)


check_cast(set())
check_cast(set(sorted(scenes_of)[::3]))
