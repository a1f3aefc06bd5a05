"""Reads the program's report back, and compares each of its sections with the model."""
import os
import re

import model
from model import passing, real

CANT_TELL = "Can't tell which, while a card's search leads out of the art folder."


def sections(report):
    """Maps each section's title to its lines. The summary is a title with none."""
    blocks = [block.splitlines() for block in report.split("\n\n")]
    found = {title: [line.removeprefix("  ") for line in lines] for title, *lines in blocks}
    assert len(found) == len(blocks)
    return found


def under_headings(lines):
    """Pairs each line that isn't indented with the indented ones below it."""
    groups = []
    for line in lines:
        if line.startswith("  "):
            groups[-1][1].append(line[2:])
        else:
            groups.append((line, []))
    return groups


def views_in(line):
    language, names = re.fullmatch(r"in (\S+): (.+)", line).groups()
    return [(language, *name.split("/")) for name in names.split(", ")]


def check_summary(game, results, language, line):
    missing = len(results) - len(passing(results))
    decks = model.deck_failures(game, results)
    failing = sum(1 for views in decks.values() if views)
    scope = f" for {language}" if language else ""
    assert line == (
        f"{'FAILED' if missing or failing else 'PASSED'}{scope}. Combinations missing: {missing} of {len(results)}. "
        f"Hidden decks failing: {failing} of {len(decks)}."
    )


def check_translations(game, results, languages, lines):
    expected = []
    for language in filter(game.translated_from.get, languages):
        by_side = {}
        for key, (has_text, _) in model.combinations(game).items():
            if has_text and key[2] == language:
                by_side.setdefault(key[:2], set()).add(results[key][0])
        done = sum(words == {"ok"} for words in by_side.values())
        copied = sum("untranslated" in words for words in by_side.values())
        expected.append(f"{language} from {game.translated_from[language]}: {done} of {len(by_side)} done, {copied} still copied")
    assert lines == expected


def check_missing(game, results, originals, lines):
    """Each missing combination is listed once, under its own cause, and no other is."""
    cards = {card["card"]: card for card in game.cards}
    expected = []
    for (card, side, *view), (result, path, _) in results.items():
        subject = path if real(path) == path else f"{path} -> {real(path)}"
        causes = {
            "absent": f"no folder has {cards[card][side]}",
            "placeholder": f"{subject} is an empty placeholder",
            "not_a_file": f"{subject} isn't a regular file",
            "outside": f"{path} leads out of the art folder",
            "wrong_language": f"it bears text, and {subject} isn't this language's own",
            "untranslated": f"it bears text, and {subject} is a copy of {originals.get((card, side, *view))}",
        }
        if result != "ok":
            expected.append((f"{card}, {side}: {causes[result]}", tuple(view)))
    listed = [(cause, view) for cause, below in under_headings(lines) for line in below for view in views_in(line)]
    assert sorted(listed) == sorted(expected)


def check_decks(game, results, lines):
    """A deck shows each view that it fails in, with its cards grouped by their backs."""
    decks = model.deck_failures(game, results)
    for (heading, below), (deck, failures) in zip(under_headings(lines), decks.items(), strict=True):
        size = sum(card["hidden_deck"] == deck for card in game.cards)
        assert heading == f"{deck} ({size} card{'s' * (size != 1)}) {'FAILS' if failures else 'passes'}"
        listed, views = [], []
        for line, backs in under_headings(below):
            views += views_in(line)
            if backs:
                listed += [(view, backs) for view in views]
                views = []
        expected = [
            (view, [f"{results[cards[0], 'back', *view][2] or 'no back'}: {', '.join(cards)}" for cards in backs.values()])
            for view, backs in failures.items()
        ]
        assert not views and sorted(listed) == sorted(expected)


def check_shared_faces(game, results, lines):
    """Cards are listed if they're played together, with one face and different expansions."""

    def meet(a, b):
        return any((a["card"], "face", *view) in results and (b["card"], "face", *view) in results for view in game.views)

    expected = {}
    for card in game.cards:
        rivals = (other for other in game.cards if other["face"] == card["face"] and other["expansion"] != card["expansion"])
        if any(meet(card, other) for other in rivals):
            expected.setdefault(card["face"], []).append(f"{card['card']} ({card['expansion'] or 'every edition'})")
    assert lines == [f"{face}: {', '.join(cards)}" for face, cards in expected.items()]


def expected_notices(game, language):
    crossing, broken, outside, placeholders = [], [], [], []
    folders = [entry.name for entry in os.scandir("art") if entry.is_dir(follow_symlinks=False)]
    tops = [*folders, *game.languages, *game.shared]
    listed = [path for path in model.entries() if model.concerns(game, language, path)]
    for path in listed:
        if os.path.islink("art/" + path):
            held = f"{path} -> {os.readlink('art/' + path)}"
            start, end = path.split("/")[0], real(path).split("/")[0]
            if end == "..":
                outside.append(held)
            elif not os.path.exists("art/" + path):
                broken.append(held)
            elif start in tops and end in folders and end not in [start, *game.shared]:
                crossing.append(f"{path} -> {real(path)}")
        if os.path.isfile("art/" + path) and os.path.getsize("art/" + path) == 0 and model.is_picture(game, path):
            placeholders.append(path)
    for names in model.names_by_file().values():
        tops = {name.split("/")[0] for name in names}
        if len(tops) > 1 and tops & set(game.languages) and set(names) & set(listed):
            crossing.append(" = ".join(sorted(names)) + " (hard links)")
    return {
        "Links into another language": crossing,
        "Broken links": broken,
        "Links out of the art folder": outside,
        "Empty placeholders": placeholders,
    }


def check_no_quiet_crossing(game, results, lines):
    """If links take a search into another language, one that ends on its way there is listed."""
    ends = [line.split(" -> ")[1] for line in lines if " -> " in line]
    for _, path, _ in results.values():
        language, _, below = real(path).partition("/")
        if below and language in game.languages and not path.startswith(language + "/"):
            steps = [real(path[:at]) for at, char in enumerate(path + "/") if char == "/"]
            assert any(step in ends and step.split("/")[0] == language for step in steps), path


def with_names_sorted(line):
    names, marker, _ = line.partition(" (hard links)")
    return " = ".join(sorted(names.split(" = "))) + marker


def check_unused(game, results, language, lines):
    """A name is unused if it leads to a picture, and the game never opens it or a link to it."""

    def links_from(path):
        chain = [os.path.join(real(os.path.dirname(path)), os.path.basename(path))]
        while os.path.islink("art/" + chain[-1]):
            target = os.path.join("art", os.path.dirname(chain[-1]), os.readlink("art/" + chain[-1]))
            folder = os.path.relpath(os.path.realpath(os.path.dirname(target)), "art")
            chain.append(os.path.normpath(os.path.join(folder, os.path.basename(target))))
        return chain

    def is_filled(path):
        return os.path.isfile("art/" + path) and os.path.getsize("art/" + path) > 0 and not real(path).startswith("..")

    if any(result == "outside" for result, _, _ in results.values()):
        assert lines == [CANT_TELL]
        return

    tried = {path for _, paths in model.combinations(game).values() for path in paths}
    searched = {name for path in tried if is_filled(path) for name in links_from(path)}
    used = {name for _, path, _ in results.values() if is_filled(path) for name in links_from(path)}
    assert sorted(lines) == sorted(
        path + " (something else always comes first)" * (path in searched)
        for path in model.entries()
        if is_filled(path) and model.is_picture(game, path) and path not in used and model.concerns(game, language, path)
    )


def check_work(jobs, lines):
    """The report's work list is the sheet's, which is checked against the disk."""
    listed = [line.strip() for line in lines if not line.startswith("No picture can put")]
    expected = []
    for job in jobs:
        expected.append(f"{job['puts_right']}  {job['picture']}  ({job['for']})")
        expected += filter(None, job["caution"].split("; "))
    assert listed == expected


def check(game, results, originals, jobs, report, language):
    covered = model.for_language(results, language)
    found = sections(report)
    summary = next(iter(found))
    assert found.pop(summary) == []
    check_summary(game, covered, language, summary)
    assert "Translations" not in list(found)[1:]
    check_translations(game, covered, [language] if language else game.languages, found.pop("Translations", []))
    check_work(jobs, found.pop("Work list, by how many combinations each picture puts right", []))
    check_missing(game, covered, originals, found.pop("Missing combinations", []))
    check_decks(game, covered, found.pop("Hidden decks", []))
    check_shared_faces(game, results, found.pop("Faces shared between expansions", []))
    if language is None:
        check_no_quiet_crossing(game, results, found.get("Links into another language", []))
    for title, expected in expected_notices(game, language).items():
        assert sorted(map(with_names_sorted, found.pop(title, []))) == sorted(expected), title
    check_unused(game, results, language, found.pop("Unused pictures", []))
    assert not found
