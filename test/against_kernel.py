#!/usr/bin/env python3
"""Builds random art folders on the real disk, and compares the program with a plain model.

The model is written from the rules in NOTES.md, and leaves every link to the kernel.
"""
import csv
import itertools
import json
import os
import random
import re
import subprocess
import sys
import tempfile

LANGUAGES = {"en": ["en", "common"], "de": ["de", "common", "en"], "fr": ["fr", "de"]}
EDITIONS = {"classic": ["base"], "voyage": ["seas", "base"]}
SCREENS = {"phone": ["1x", "2x"], "desk": ["2x"]}
LEVELS = [["en", "de", "fr", "common", "store"], ["base", "seas"], ["1x", "2x"], ["a.png", "b.png"]]
PLACES = ["/".join(names) for names in itertools.product(*LEVELS)]


def build_art(rng):
    os.mkdir("art")
    with open("elsewhere.png", "w") as file:
        file.write("outside")
    density = rng.choice([5, 20, 60])
    files = []
    for _ in range(density):
        kind = rng.choices(
            ["file", "empty", "link", "folder link", "hard link", "outside", "pipe"],
            [rng.choice([6, 40]), 1, 4, 1, 1, 0.3, 0.3],
        )[0]
        depth = rng.randint(1, 3) if kind == "folder link" else 4
        path, other = ("art/" + "/".join(rng.choice(PLACES).split("/")[:depth]) for _ in range(2))
        folder = os.path.dirname(path)
        try:
            os.makedirs(folder, exist_ok=True)
        except OSError:
            continue  # A broken link is in the way.
        if os.path.lexists(path):
            continue
        if kind in ("file", "empty"):
            with open(path, "w") as file:
                file.write("" if kind == "empty" else rng.choice("xxxy"))
            files.append(path)
        elif kind == "hard link" and files:
            os.link(rng.choice(files), path)
        elif kind == "pipe":
            os.mkfifo(path)
        elif kind == "outside":
            os.symlink(os.path.abspath("elsewhere.png"), path)
        elif kind in ("link", "folder link"):
            if kind == "link" and files and rng.random() < 0.5:
                other = rng.choice(files)
            relative = os.path.relpath(other, os.path.realpath(folder))
            os.symlink(rng.choice([relative, "./" + relative, os.path.abspath(other)]), path)


def write_game(rng):
    priority = rng.sample(["language", "edition", "screen"], 3)
    with open("order.json", "w") as file:
        lists = dict(languages=LANGUAGES, editions=EDITIONS, screens=SCREENS)
        json.dump(dict(lists, shared=["common"], priority=priority), file)
    cards = [
        dict(
            card=name,
            expansion=rng.choice(["", "base", "seas"]),
            face=rng.choice(LEVELS[3]),
            back=rng.choice(LEVELS[3]),
            text=rng.choice(["", "", "face", "back", "yes"]),
            hidden_deck=rng.choice(["", "events", "events"]),
        )
        for name in "ABC"[: rng.randint(1, 3)]
    ]
    with open("cards.csv", "w") as file:
        writer = csv.DictWriter(file, cards[0].keys())
        writer.writeheader()
        writer.writerows(cards)
    return cards, priority


def real(path):
    return os.path.relpath(os.path.realpath("art/" + path), "art")


def model(cards, priority):
    """Maps each combination to its result, where it was found, and its file."""
    homes = {}
    for folder, _, names in os.walk("art"):
        for name in names:
            homes.setdefault(os.lstat(f"{folder}/{name}").st_ino, set()).add(f"{folder}/{name}".split("/")[1])

    def resolve(name, has_text, language, edition, screen):
        lists = dict(language=LANGUAGES[language], edition=EDITIONS[edition], screen=SCREENS[screen])
        for choice in itertools.product(*(lists[axis] for axis in priority)):
            path = "{language}/{edition}/{screen}/".format(**dict(zip(priority, choice))) + name
            if not os.path.exists("art/" + path):
                continue
            stat = os.stat("art/" + path)
            if real(path).startswith(".."):
                return "outside", path, ""
            if not os.path.isfile("art/" + path):
                return "not_a_file", path, ""
            if stat.st_size == 0:
                return "placeholder", path, ""
            if has_text and homes[stat.st_ino] != {language}:
                return "wrong_language", path, ""
            return "ok", path, real(path)
        return "absent", "", ""

    return {
        (card["card"], side, *view): resolve(card[side], card["text"] in (side, "yes"), *view)
        for card in cards
        for side in ("face", "back")
        for view in itertools.product(LANGUAGES, EDITIONS, SCREENS)
        if card["expansion"] in ["", *EDITIONS[view[1]]]
    }


def passing(results):
    return {key for key, result in results.items() if result[0] == "ok"}


def deck_fails(cards, results):
    members = [card["card"] for card in cards if card["hidden_deck"]]
    backs = {}
    for (card, side, *view), (result, _, path) in results.items():
        if side == "back" and card in members:
            if result != "ok":
                return True
            with open("art/" + path) as file:
                backs.setdefault(tuple(view), set()).add(file.read())
    return any(len(contents) > 1 for contents in backs.values())


def run(output):
    command = [os.environ["PROGRAM"], "cards.csv", "order.json", "art", "--print", output]
    done = subprocess.run(command, capture_output=True, text=True, timeout=60)
    assert done.stderr == "", done.stderr
    return done.returncode, done.stdout


def check_combinations(cards, results):
    exit_code, sheet = run("combinations")
    rows = list(csv.reader(sheet.splitlines()))[1:]
    assert rows == [[*key, *result] for key, result in results.items()]
    assert exit_code == (len(passing(results)) < len(results) or deck_fails(cards, results))
    assert (") FAILS" in run("report")[1]) == deck_fails(cards, results)


def supply(place):
    """Saves a new picture in place of what's there, and returns the steps that undo that."""
    path, undo = "art/" + place, []
    for depth in range(2, 5):
        folder = "/".join(path.split("/")[:depth])
        if not os.path.lexists(folder):
            os.mkdir(folder)
            undo.append(lambda folder=folder: os.rmdir(folder))
    if os.path.lexists(path):
        aside = f"aside-{place.replace('/', '-')}"
        os.rename(path, aside)
        undo.append(lambda: os.rename(aside, path))
    with open(path, "x") as file:
        file.write("new")
    return reversed(undo + [lambda: os.remove(path)])


def check_work(cards, priority, results):
    """Tries a picture in every place, to see what it would really put right."""
    missing = set(results) - passing(results)
    fixes = {}
    for place in PLACES:
        folders = ["art/" + place.rsplit("/", levels)[0] for levels in (1, 2, 3)]
        if not any(os.path.islink(folder) for folder in folders):
            undo = supply(place)
            after = model(cards, priority)
            fixes[place] = {key for key in missing if after[key][2] == place}
            for step in undo:
                step()

    jobs = list(csv.DictReader(run("work")[1].splitlines()))
    for job in jobs:
        fixed = fixes[job["picture"]] & missing
        assert int(job["puts_right"]) == len(fixed) == max(len(keys & missing) for keys in fixes.values())
        missing -= fixed
    assert not any(keys & missing for keys in fixes.values())
    left_over = re.search(r"No picture can put (\d+)", run("report")[1])
    assert len(missing) == (int(left_over[1]) if left_over else 0)

    # Doing the whole list leaves wrong only what it said that it couldn't mend, or would spoil.
    undos = [supply(job["picture"]) for job in jobs]
    after = model(cards, priority)
    spoiled = [after[key][1] for key in set(after) - passing(after) - missing]
    warned = sum(int(count) for job in jobs for count in re.findall(r"language in (\d+)", job["caution"]))
    assert len(spoiled) == warned, spoiled
    for undo in reversed(undos):
        for step in undo:
            step()


def check_unused(cards, priority, results):
    """Deleting the unused pictures changes nothing, and leaves only pictures that are shown."""
    for line in run("report")[1].partition("\nUnused pictures\n")[2].splitlines():
        os.remove("art/" + line.split()[0])
    after = model(cards, priority)
    for key, (result, path, _) in results.items():
        # A picture may come right, once its unused hard link in another language is gone.
        assert after[key] == results[key] or (result, after[key][:2]) == ("wrong_language", ("ok", path))
    shown = {real(path) for _, path, _ in after.values() if path}
    for place in PLACES:
        if os.path.isfile("art/" + place) and os.path.getsize("art/" + place) > 0:
            assert real(place) in shown or real(place).startswith(".."), place


def check(seed):
    rng = random.Random(seed)
    cards, priority = write_game(rng)
    build_art(rng)
    results = model(cards, priority)
    check_combinations(cards, results)
    check_work(cards, priority, results)
    check_unused(cards, priority, results)


start = os.getcwd()
for seed in range(int(sys.argv[1]) if len(sys.argv) > 1 else 150):
    with tempfile.TemporaryDirectory(dir=start) as scratch:
        os.chdir(scratch)
        try:
            check(seed)
        except AssertionError:
            print(f"seed {seed} failed:\n{run('report')[1]}")
            raise
        os.chdir(start)
