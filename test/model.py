"""A plain model of the survey, for the game in the working folder.

It's written from the rules in NOTES.md, and leaves every link to the kernel.
"""
import functools
import itertools
import os

USUAL_ENDINGS = ".png .jpg .jpeg .webp .avif .gif .bmp .tga .tif .tiff .svg .dds .ktx .ktx2".split()


def real(path):
    return os.path.relpath(os.path.realpath("art/" + path), "art")


def entries():
    """Every real path in the art folder."""
    return [
        f"{folder}/{name}".removeprefix("art/")
        for folder, folders, files in os.walk("art")
        for name in folders + files
    ]


def names_by_file():
    names = {}
    for path in entries():
        if os.path.isfile("art/" + path) and not os.path.islink("art/" + path):
            names.setdefault(os.stat("art/" + path).st_ino, []).append(path)
    return names


def is_picture(game, path):
    def ending(name):
        name = os.path.basename(name)
        return name[name.rindex(".") :].lower() if "." in name else name

    listed = [ending(card[side]) for card in game.cards for side in ("face", "back") if card[side]]
    return ending(path) in USUAL_ENDINGS + listed


def combinations(game):
    """Maps each combination to whether it bears text, and the names that the game tries for it."""

    def search(name, language, edition, screen):
        lists = dict(language=game.languages[language], edition=game.editions[edition], screen=game.screens[screen])
        return [
            "{language}/{edition}/{screen}/".format(**dict(zip(game.priority, choice))) + name
            for choice in itertools.product(*(lists[axis] for axis in game.priority))
        ]

    return {
        (card["card"], side, *view): (card["text"] in (side, "yes"), search(card[side], *view))
        for card in game.cards
        for side in ("face", "back")
        for view in game.views
        if card[side] and card["expansion"] in ["", *game.editions[view[1]]]
    }


def resolve(wanted):
    """Maps each of these combinations to its result, where it was found, and its file, copy or not."""
    names = names_by_file()

    @functools.cache
    def judge(path, language):
        if real(path).startswith(".."):
            return "outside", path, ""
        if not os.path.exists("art/" + path):
            return None
        if not os.path.isfile("art/" + path):
            return "not_a_file", path, ""
        stat = os.stat("art/" + path)
        if stat.st_size == 0:
            return "placeholder", path, ""
        if language and not all(name.startswith(language + "/") for name in names[stat.st_ino]):
            return "wrong_language", path, ""
        return "ok", path, real(path)

    return {
        key: next(filter(None, (judge(path, has_text and key[2]) for path in paths)), ("absent", "", ""))
        for key, (has_text, paths) in wanted.items()
    }


def sources(game, language):
    source = game.translated_from.get(language)
    return [source, *sources(game, source)] if source else []


def linked_sources(game):
    return [source for language in game.languages for source in sources(game, language) if os.path.islink("art/" + source)]


def originals(game, results):
    """Maps each combination that `resolve` passes with a copy to that copy's original."""
    contents = {}
    for names in names_by_file().values():
        with open("art/" + names[0]) as file:
            contents.update(dict.fromkeys(names, file.read()))

    cards = {card["card"]: card for card in game.cards}
    found = {}
    for key in passing(results):
        card, side, language = cards[key[0]], key[1], key[2]
        listed = {name.strip() for name in card.get(side + "_same_in", "").split(";")}
        chain = [language, *sources(game, language)]
        matches = [
            [name for name in contents if name.startswith(source + "/") and contents[name] == contents[results[key][2]]]
            for source in chain[1:]
        ]
        is_copy = any(names and not listed >= set(chain[: at + 1]) for at, names in enumerate(matches))
        if is_copy and card["text"] in (side, "yes"):
            found[key] = min([*filter(None, matches)][-1], key=os.fsencode)
    return found


def survey(game):
    """Resolves every combination, with the copies untranslated. Also returns their originals."""
    results = resolve(combinations(game))
    copied = originals(game, results)
    return results | {key: ("untranslated", results[key][1], "") for key in copied}, copied


def passing(results):
    return {key for key, result in results.items() if result[0] == "ok"}


def for_language(results, language):
    """Keeps this language's combinations, or all of them if it's None."""
    return {key: result for key, result in results.items() if language in (None, key[2])}


def concerns(game, language, path):
    """Whether a survey of this language, or of all if it's None, lists a notice about this path."""
    if language is None:
        return True
    folders = [language, *game.shared]
    return any(path.startswith(folder + "/") for folder in folders) or (path in folders and os.path.islink("art/" + path))


def lone_cards(game):
    """The cards that are the only ones to name their hidden decks."""
    decks = [card["hidden_deck"] for card in game.cards]
    return [card for card in game.cards if card["hidden_deck"] and decks.count(card["hidden_deck"]) == 1]


def deck_backs(game, results):
    """Maps each deck to its views, and those to its cards by their backs' bytes, or by None."""
    decks = {card["hidden_deck"]: {} for card in game.cards if card["hidden_deck"]}
    deck_of = {card["card"]: card["hidden_deck"] for card in game.cards}
    for (card, side, *view), (result, _, path) in results.items():
        if side == "back" and deck_of[card]:
            contents = None
            if result == "ok":
                with open("art/" + path) as file:
                    contents = file.read()
            decks[deck_of[card]].setdefault(tuple(view), {}).setdefault(contents, []).append(card)
    return decks


def deck_failures(game, results):
    """Keeps just the views that each deck fails in."""
    return {
        deck: {view: backs for view, backs in views.items() if len(backs) > 1 or None in backs}
        for deck, views in deck_backs(game, results).items()
    }
