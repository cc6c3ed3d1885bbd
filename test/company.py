#!/usr/bin/env python3
"""Casts 200 roles with 40 actors, and checks the casting, the new actors and the time."""
import itertools
import os
import random
import subprocess
import time

SPEECH = "Ten words are spoken in each and every one here."
ROLES = ["ROLE" + "".join(letters) for letters in itertools.product("ABCDEF", repeat=3)][:200]
random.seed(1)


def cast(scenes, company):
    """Returns the number of new actors, and whether the search for fewer was cut short."""
    with open("play.txt", "w") as script:
        for present in scenes:
            print(f"[Enter {', '.join(present)}]\n{present[0]}: {SPEECH}\n[Exeunt]", file=script)
            print("ALL (off):", SPEECH, "Hurrah! " * random.randrange(100), file=script)
    with open("company.txt", "w") as file:
        for at, conditions in enumerate(company):
            written = [f"{word} {', '.join(values)}" for word, values in conditions.items()]
            print(f"A{at}: {'; '.join(written)}", file=file)

    arguments = [os.environ["PROGRAM"], *"cast play.txt --gap 10 --company company.txt".split()]
    start = time.monotonic()
    run = subprocess.run(arguments, capture_output=True, text=True)
    assert time.monotonic() - start < 10
    assert run.stdout == subprocess.run(arguments, capture_output=True, text=True).stdout

    opening, table = run.stdout.split("\n\n")[:2]
    actors = [set(row.split(maxsplit=1)[1].split(", ")) - {"-"} for row in table.splitlines()[1:]]
    assert sorted(itertools.chain(*actors)) == ROLES
    assert all(len(roles.intersection(present)) <= 1 for roles in actors for present in scenes)
    for roles, conditions in zip(actors, company):
        fixed = set(conditions.get("plays", []))
        assert fixed <= roles <= fixed.union(conditions.get("only", ROLES))
        assert roles.isdisjoint(conditions.get("never", []))
        assert all(len(roles) <= int(limit) for limit in conditions.get("at most", []))

    new_actors = len(actors) - len(company)
    assert run.returncode == min(new_actors, 1)
    return new_actors, "cut short" in opening


# The play and the conditions are built around a casting that uses all of everyone's room.
hidden = [ROLES[at::40] for at in range(40)]
scenes = [[random.choice(roles) for roles in random.sample(hidden, 8)] for _ in range(120)]
scenes += [[role] for role in ROLES]
company = [{"at most": ["5"], "only": roles + random.sample(ROLES, 40)} for roles in hidden]
for conditions, roles in zip(company[:10], hidden):
    conditions["plays"] = roles[:2]
    conditions["never"] = [role for role in random.sample(ROLES, 20) if role not in roles]
assert cast(scenes, company) == (0, False)

# With a role each, the company can only take four from each of ten scenes of twenty.
one_each = [{"at most": ["1"]}] * 40
assert cast([ROLES[at:at + 20] for at in range(0, 200, 20)], one_each) == (16, False)

# Scenes drawn at random defeat the search, so this is about as slow as it gets.
scenes = [random.sample(ROLES, 12) for _ in range(150)] + [[role] for role in ROLES]
new_actors, is_cut_short = cast(scenes, one_each)
assert new_actors > 0 and is_cut_short
