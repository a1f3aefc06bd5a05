#!/usr/bin/env python3
"""Builds random games on the real disk, and compares the program with a plain model.

An argument sets the number of games.
"""
import contextlib
import csv
import itertools
import os
import random
import re
import subprocess
import sys
import tempfile

import games
import model
import report
from model import passing, real

RULED_OUT = "(A picture was ruled out, since it would mix up faces.)"


def attempt(output, language=None):
    command = [os.environ["PROGRAM"], "cards.csv", "order.json", "art", "--print", output]
    if language:
        command += ["--language", language]
    return subprocess.run(command, capture_output=True, text=True, timeout=60)


def run(output, language=None):
    done = attempt(output, language)
    assert done.stderr == "", done.stderr
    return done.returncode, done.stdout


def check_lone_cards(rng, game):
    """The first card that's alone in its deck is refused, until each has been given a partner."""
    refusals = ""
    for card in model.lone_cards(game):
        done = attempt(rng.choice(["report", "work", "combinations"]))
        problem = f'card {card["card"]}: no other card is in its hidden deck, "{card["hidden_deck"]}"'
        assert (done.returncode, done.stdout, done.stderr) == (2, "", f"card-art: cards.csv: {problem}\n")
        refusals += done.stderr
        game.add_partner(rng, card)
        game.write()
    return refusals


def check_linked_sources(rng, game):
    """A source whose folder is a link is refused, until nothing is translated from it."""
    refusals = ""
    while linked := model.linked_sources(game):
        done = attempt("report", rng.choice([None, *game.languages]))
        problem = f"art/{linked[0]}: a source's folder can't be a symbolic link"
        assert (done.returncode, done.stdout, done.stderr) == (2, "", f"card-art: {problem}\n")
        refusals += done.stderr
        game.translated_from = {name: source for name, source in game.translated_from.items() if source != linked[0]}
        game.write()
    return refusals


def check_combinations(game, results, language):
    exit_code, sheet = run("combinations", language)
    rows = list(csv.reader(sheet.splitlines()))[1:]
    assert rows == [[*key, *result] for key, result in results.items()]
    decks = model.deck_failures(game, results)
    assert exit_code == (len(passing(results)) < len(results) or any(decks.values()))
    assert run("report", language)[0] == run("work", language)[0] == exit_code


def folders_above(place):
    return ["art/" + place[:at] for at, char in enumerate(place) if char == "/"]


def can_save(place):
    """Whether this is a real path, and a picture there wouldn't replace a folder or a link to one."""
    in_the_way = (os.path.islink(path) or not os.path.isdir(path) for path in folders_above(place) if os.path.lexists(path))
    return not any(in_the_way) and not os.path.isdir("art/" + place)


@contextlib.contextmanager
def supplied(places):
    """Saves a new picture in place of what's at each of these, and afterward undoes that."""
    with contextlib.ExitStack() as undo:
        for number, place in enumerate(places):
            path = "art/" + place
            for folder in folders_above(place):
                if not os.path.lexists(folder):
                    os.mkdir(folder)
                    undo.callback(os.rmdir, folder)
            if os.path.lexists(path):
                os.rename(path, f"aside-{number}")
                undo.callback(os.rename, f"aside-{number}", path)
            with open(path, "x") as file:
                file.write(f"new {number}")
            undo.callback(os.remove, path)
        yield


def check_deck_cautions(game, results, job, fixed):
    """A job asks to match a deck's backs just if one picture could, wherever the job counts one."""
    deck_of = {card["card"]: card["hidden_deck"] for card in game.cards}
    backs = model.deck_backs(game, results)
    to_match = {}
    for card, side, *view in (key for key in results if key in fixed):
        if side == "back" and deck_of[card]:
            to_match.setdefault(deck_of[card], set()).update(backs[deck_of[card]][tuple(view)].keys() - {None})
    expected = {
        deck: f"{'no one picture can match all' if len(contents) > 1 else 'must be the same bytes as'} the other backs in {deck}"
        for deck, contents in to_match.items()
    }
    asked = [deck for deck, caution in expected.items() if caution.startswith("must")]
    if len({contents for deck in asked for contents in to_match[deck]}) > 1:
        expected[asked[0]] = "needs a separate picture for each of " + ", ".join(asked)
        for deck in asked[1:]:
            del expected[deck]
    cautions = job["caution"].split("; ")
    assert [caution for caution in cautions if re.search("other backs|separate picture", caution)] == [*expected.values()]


def check_copy_caution(results, originals, job):
    """A job that replaces a copy says so first, and no other job does."""
    copied = {original for key, original in originals.items() if real(results[key][1]) == job["picture"]}
    expected = [f"still a copy of {original}" for original in copied]
    cautions = job["caution"].split("; ")
    assert [caution for caution in cautions if "a copy" in caution] == cautions[: len(expected)] == expected


def possible_fixes(game, results):
    """Tries a picture in every place, to see what it would really put right."""
    wanted = model.combinations(game)
    missing = set(results) - passing(results)
    reached = {real(path) for _, paths in wanted.values() for path in paths}
    passed_over = {
        path
        for key, (_, paths) in wanted.items()
        for path in itertools.takewhile(lambda path: path != results[key][1], paths)
    }
    fixes = {}
    for place in {*game.places, *reached, *model.entries()} if missing else []:
        if model.is_picture(game, place) and not place.startswith("..") and can_save(place):
            with supplied([place]):
                if any(os.path.isdir("art/" + path) for path in passed_over):
                    continue  # The game would no longer fall back past that name.
                after = model.resolve({key: wanted[key] for key in missing})
            fixes[place] = {key for key in missing if after[key][2] == place}
    return fixes


def mixes_up_faces(game, place, fixed):
    """Whether one picture would be a face and a differently named side, and is named for none of them."""
    cards = {card["card"]: card for card in game.cards}
    names = {cards[card][side] for card, side, *_ in fixed}
    is_named = any(place.split("/")[-len(name.split("/")) :] == name.split("/") for name in names)
    return any(side == "face" for _, side, *_ in fixed) and len(names) > 1 and not is_named


def check_work(game, results, originals, fixes, jobs, text, language):
    covered = model.for_language(results, language)
    missing = set(covered) - passing(results)
    others_missing = set(results) - set(covered) - passing(results)
    for job in jobs:
        path = "art/" + job["picture"]
        is_link = os.path.islink(path) or (os.path.isfile(path) and os.stat(path).st_nlink > 1)
        assert ("delete the link first" in job["caution"]) == is_link
        assert job["picture"] in fixes, f"{job['picture']} may not be asked for"
        fixed = fixes[job["picture"]] & missing
        assert int(job["puts_right"]) == len(fixed) == max(len(keys & missing) for keys in fixes.values())
        if language:
            tied = [place for place, keys in fixes.items() if len(keys & missing) == len(fixed)]
            shared = [place for place in tied if "/" in place and place.split("/")[0] in game.shared]
            assert job["picture"] in (shared or tied)
        check_deck_cautions(game, results, job, fixed)
        check_copy_caution(results, originals, job)
        missing -= fixed
        purposes = (purpose.split(" of ") for purpose in job["for"].split("; "))
        named = [(card, side) for side, cards in purposes for card in cards.split(", ")]
        assert sorted(named) == sorted({key[:2] for key in fixed})
    assert not any(keys & missing for keys in fixes.values())
    left_over = re.search(r"No picture can put (\d+)", text)
    assert len(missing) == (int(left_over[1]) if left_over else 0)

    # Doing the whole list leaves wrong only what it said that it couldn't mend, or would spoil.
    with supplied([job["picture"] for job in jobs]):
        after, _ = model.survey(game)
    spoiled = [after[key][1] for key in set(after) - passing(after) - missing - others_missing]
    warned = sum(int(count) for job in jobs for count in re.findall(r"language in (\d+)", job["caution"]))
    assert len(spoiled) == warned, spoiled


def what_players_see(game):
    """The files that the game opens if links out of the art folder dangle, and if they lead back."""

    def opened():
        searches = (["art/" + path for path in paths] for _, paths in model.combinations(game).values())
        return [next((os.path.realpath(path) for path in paths if os.path.exists(path)), None) for paths in searches]

    dangling = opened()
    os.symlink(".", "mount")
    leading_back = opened()
    os.remove("mount")
    return dangling, leading_back


def check_unused(game):
    """Deleting the unused pictures changes nothing, and leaves only pictures that are shown."""
    results = model.resolve(model.combinations(game))  # An unused picture may be a copy's original.
    shown_before = what_players_see(game)
    lines = report.sections(run("report")[1]).get("Unused pictures", [])
    if lines == [report.CANT_TELL]:
        return
    for line in lines:
        os.remove("art/" + line.split()[0])
    assert what_players_see(game) == shown_before
    after = model.resolve(model.combinations(game))
    for key, (result, path, _) in results.items():
        # A picture may come right, once its unused hard link in another language is gone.
        assert after[key] == results[key] or (result, after[key][:2]) == ("wrong_language", ("ok", path))
    shown = {real(path) for _, path, _ in after.values() if path}
    for path in model.entries():
        if model.is_picture(game, path) and os.path.isfile("art/" + path) and os.path.getsize("art/" + path) > 0:
            assert real(path) in shown or real(path).startswith(".."), path


def check(seed):
    rng = random.Random(seed)
    game = games.Game(rng)
    game.write()
    games.build_art(rng, game.places)
    refusals = check_lone_cards(rng, game)
    if rng.random() < 0.6:
        game.add_sources(rng)
        game.write()
        refusals += check_linked_sources(rng, game)
    if game.translated_from:
        games.redraw_some(rng, sorted(min(names) for names in model.names_by_file().values()))
    results, originals = model.survey(game)
    possible = possible_fixes(game, results)
    fixes = {place: fixed for place, fixed in possible.items() if not mixes_up_faces(game, place, fixed)}
    reports = RULED_OUT if fixes != possible else ""
    for language in [None, rng.choice(list(game.languages))]:
        check_combinations(game, model.for_language(results, language), language)
        jobs = list(csv.DictReader(run("work", language)[1].splitlines()))
        text = run("report", language)[1]
        report.check(game, results, originals, jobs, text, language)
        check_work(game, results, originals, fixes, jobs, text, language)
        reports += text
    check_unused(game)
    return refusals + reports


# A check shows nothing unless some game gives it something to look at.
never_seen = {
    "no other card is in its hidden deck",
    "can't be a symbolic link",
    "PASSED.",
    "PASSED for",
    "FAILED for",
    "FAILED. Combinations missing: 0 ",
    "failing: 2 of 3",
    ") passes",
    "no back:",
    "no folder has backs/",
    "is an empty placeholder",
    "isn't a regular file",
    "leads out of the art folder",
    "isn't this language's own",
    "is a copy of",
    "still a copy of",
    "2 of 2 done",
    "No picture can put",
    "must be the same bytes",
    "no one picture can match",
    "needs a separate picture",
    "would show in the wrong language",
    "Faces shared between expansions",
    "(every edition)",
    "Links into another language",
    "(hard links)",
    "Broken links",
    "something else always comes first",
    report.CANT_TELL,
    RULED_OUT,
}

start = os.getcwd()
for seed in range(int(sys.argv[1]) if len(sys.argv) > 1 else 300):
    with tempfile.TemporaryDirectory(dir=start) as scratch:
        os.chdir(scratch)
        try:
            text = check(seed)
        except Exception:
            print(f"seed {seed} failed:\n{attempt('report').stdout}")
            raise
        os.chdir(start)
        never_seen = {words for words in never_seen if words not in text}
assert not never_seen, never_seen
