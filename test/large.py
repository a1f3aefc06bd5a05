#!/usr/bin/env python3
"""Surveys a large game, with no art, with the work list done, and then as translations.

It has 12 languages, 4 editions and 4 screens. An argument sets the number of cards.
"""
import csv
import json
import os
import subprocess
import sys
import time

CARDS = int(sys.argv[1]) if len(sys.argv) > 1 else 1000
LANGUAGES = "en de fr es it pl pt nl ja ko zh cs".split()
EXPANSIONS = ["base", "seas", "skies", "deeps"]
SIZES = ["1x", "2x", "3x", "4x"]

order = {
    "languages": {name: [name, "common"] + ["en"] * (name != "en") for name in LANGUAGES},
    "shared": ["common"],
    "editions": {name: EXPANSIONS[at::-1] for at, name in enumerate(EXPANSIONS)},
    "screens": {name: SIZES[at:] + SIZES[:at][::-1] for at, name in enumerate(SIZES)},
}
with open("order.json", "w") as file:
    json.dump(order, file)
with open("cards.csv", "w") as file:
    file.write("card,expansion,face,back,text,hidden_deck\n")
    for n in range(CARDS):
        file.write(f"card {n},,{n}.png,back-{n % 20}.png,{'face' if n % 2 else 'no'},deck {n % 10}\n")
os.mkdir("art")


def run(output, exit_code, *options):
    started = time.monotonic()
    command = [os.environ["PROGRAM"], "cards.csv", "order.json", "art", "--print", output, *options]
    done = subprocess.run(command, stdout=subprocess.PIPE, text=True, timeout=300)
    print(output, *options, f"took {time.monotonic() - started:.1f} s")
    assert done.returncode == exit_code, done.returncode
    return done.stdout.splitlines()


total = CARDS * 2 * 12 * 4 * 4
assert run("report", 1)[0].startswith(f"FAILED. Combinations missing: {total} of {total}.")
jobs = list(csv.DictReader(run("work", 1)))
assert sum(int(job["puts_right"]) for job in jobs) == total

# Each back and each wordless face is drawn once, and each face with text once in each language.
assert len(jobs) == 20 + CARDS // 2 + CARDS // 2 * 12

# One language's list has the same shared pictures, and its own.
french = {job["picture"] for job in csv.DictReader(run("work", 1, "--language", "fr"))}
assert french == {job["picture"] for job in jobs if job["picture"].startswith(("common/", "fr/"))}

for job in jobs:
    os.makedirs(os.path.dirname("art/" + job["picture"]), exist_ok=True)
    with open("art/" + job["picture"], "w") as file:
        file.write("a picture")

summary = f"PASSED. Combinations missing: 0 of {total}. Hidden decks failing: 0 of 10."
assert run("report", 0)[0] == summary
assert len(run("combinations", 0)) == 1 + total
assert len(run("combinations", 0, "--language", "fr")) == 1 + total // 12

# Each language is translated from the one before. Every picture is the same, so all are copies.
order["translated_from"] = dict(zip(LANGUAGES[1:], LANGUAGES))
with open("order.json", "w") as file:
    json.dump(order, file)
with_text = CARDS // 2
lines = run("report", 1)
assert lines[0].startswith(f"FAILED. Combinations missing: {with_text * 11 * 4 * 4} of {total}.")
assert lines[3] == f"  de from en: 0 of {with_text} done, {with_text} still copied"
assert run("report", 0, "--language", "en")[0].startswith(f"PASSED for en. Combinations missing: 0 of {total // 12}.")

# Now no two are alike, but they all have one size, as uncompressed pictures do.
for number, job in enumerate(jobs):
    if job["for"].startswith("face"):
        with open("art/" + job["picture"], "w") as file:
            file.write(f"{number:9}")
assert run("report", 0)[0] == summary
