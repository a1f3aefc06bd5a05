"""Makes a random game in the working folder: its card list, its fallback order and its art."""
import contextlib
import csv
import itertools
import json
import os

AXES = ["language", "edition", "screen"]


def some_of(rng, names, least=1, most=None):
    return rng.sample(names, rng.randint(least, min(most or len(names), len(names))))


class Game:
    """Each game draws on only a few names, so that its cards, folders and links often meet."""

    def __init__(self, rng):
        languages = some_of(rng, ["en", "de", "de-AT", "fr"], most=3)
        expansions = some_of(rng, ["base", "seas", "skies"])
        resolutions = some_of(rng, ["1x", "2x", "2x.hd"], most=2)
        pictures = some_of(rng, ["a.png", "B.PNG", "backs/a.png", "backs/old/c.tex", "plain", "backs"], most=3)

        self.shared = some_of(rng, ["common", "icons"], least=0)
        self.languages = {}
        for name in languages:
            tops = some_of(rng, [top for top in languages + self.shared if top != name], least=0)
            tops.insert(rng.choice([0, 0, 0, len(tops)]), name)
            self.languages[name] = tops
        self.editions = {name: some_of(rng, expansions) for name in some_of(rng, ["classic", "voyage", "big"])}
        self.screens = {name: some_of(rng, resolutions) for name in some_of(rng, ["phone", "desk", "tv"])}
        self.priority = rng.sample(AXES, 3)
        self.translated_from = {}
        self.views = list(itertools.product(self.languages, self.editions, self.screens))

        self.in_play = sorted({name for names in self.editions.values() for name in names})
        self.pictures = pictures
        self.cards = [random_card(rng, name, self.in_play, pictures) for name in "ABCDE"[: rng.randint(1, 5)]]

        # No fallback order names store/.
        tops = languages + self.shared + ["store"]
        self.places = ["/".join(names) for names in itertools.product(tops, expansions, resolutions, pictures)]
        if rng.random() < 0.5:
            self.add_undrawn_back(rng)

    def add_undrawn_back(self, rng):
        """Adds cards to the hidden decks, with a new back that's drawn in few places or none."""
        for number in range(rng.randint(1, 3)):
            card = random_card(rng, f"N{number}", self.in_play, self.pictures)
            deck = rng.choice([other["hidden_deck"] for other in self.cards])
            self.cards.insert(rng.randint(0, len(self.cards)), {**card, "back": "new.png", "hidden_deck": deck})
        drawn = some_of(rng, self.places, least=0, most=2)
        self.places += ["/".join([*place.split("/")[:3], "new.png"]) for place in drawn]

    def add_partner(self, rng, card):
        """Adds another card to this one's hidden deck."""
        partner = random_card(rng, card["card"] + "2", self.in_play, self.pictures)
        partner.update(back=partner["back"] or card["back"], hidden_deck=card["hidden_deck"])
        self.cards.insert(rng.randint(0, len(self.cards)), partner)

    def add_sources(self, rng):
        """Has most languages translated from another, and some sides' words be the same in a few."""
        names = rng.sample(list(self.languages), len(self.languages))
        entries = [(name, rng.choice([names[at], *names[: at + 1]])) for at, name in enumerate(names[1:])]
        self.translated_from = dict(some_of(rng, entries, least=rng.choice([0, len(entries), len(entries)])))
        for side in some_of(rng, ["face", "back"], least=0):
            for card in self.cards:
                listed = some_of(rng, names, least=0) if card[side] and card["text"] in (side, "yes") else []
                card[side + "_same_in"] = rng.choice([";", " ; ", ";;"]).join(listed)

    def write(self):
        order = dict(languages=self.languages, editions=self.editions, screens=self.screens)
        if self.shared:
            order["shared"] = self.shared
        if self.priority != AXES:
            order["priority"] = self.priority
        if self.translated_from:
            order["translated_from"] = self.translated_from
        with open("order.json", "w") as file:
            json.dump(order, file)
        with open("cards.csv", "w") as file:
            writer = csv.DictWriter(file, self.cards[0].keys())
            writer.writeheader()
            writer.writerows(self.cards)


def random_card(rng, name, expansions, pictures):
    has_back = rng.random() < 0.75
    return dict(
        card=name,
        expansion=rng.choice(["", *expansions]),
        face=rng.choice(pictures),
        back=rng.choice(pictures) if has_back else "",
        text=rng.choice(["", "no", "face", "yes"] + ["back"] * has_back),
        hidden_deck=rng.choice(["", "events", "events", "loot", "roles"]) if has_back else "",
    )


def build_art(rng, places):
    os.mkdir("art")
    with open("elsewhere.png", "w") as file:
        file.write("outside")
    weights = {
        "file": rng.choice([6, 40]),
        "empty": 1,
        "link": 4,
        "folder link": 1,
        "link to a folder": 0.5,
        "link to a blob": 0.5,
        "hard link": 1,
        "hard link from outside": 0.5,
        "outside": 0.1,
        "link by mount": 0.1,
        "folder link by mount": 0.1,
        "pipe": 0.3,
        "folder": 0.3,
        "notes": 0.5,
    }
    files = []
    if rng.random() < 0.25:
        link_to_stand_in(rng, places)
    for _ in range(2 + int(len(places) * rng.choice([0.1, 0.5, 1.5]))):
        add_entry(rng, rng.choices(list(weights), weights.values())[0], places, files)

    # Random art is seldom complete, and some games have to pass.
    if rng.random() < 0.3:
        for place in places:
            add_entry(rng, "file", [place], files)

    # A top folder may be a link to its latest version.
    top = rng.choice(places).split("/")[0]
    if rng.random() < 0.15 and os.path.isdir("art/" + top):
        os.rename("art/" + top, f"art/{top}-v2")
        os.symlink(top + "-v2", "art/" + top)


def link_to_stand_in(rng, places):
    """Links several pictures to one that's empty or absent, and may be named like one of them."""
    top, _, _, name = rng.choice(places).split("/", 3)
    stand_in = "art/" + rng.choice([f"{top}/todo.png", f"{top}/{name}", f"{top}/not-{name}", os.path.basename(name)])
    for path in [stand_in] * rng.randint(0, 1) + ["art/" + place for place in some_of(rng, places, most=12)]:
        with contextlib.suppress(FileExistsError, NotADirectoryError, FileNotFoundError):  # Something's in the way.
            os.makedirs(os.path.dirname(path), exist_ok=True)
            if path == stand_in:
                open(path, "x").close()
            else:
                os.symlink(os.path.relpath(stand_in, os.path.realpath(os.path.dirname(path))), path)


def redraw_some(rng, paths):
    """Gives some files other bytes, of several sizes, so that not every picture is a copy."""
    for path in paths:
        if os.path.getsize("art/" + path) > 0 and rng.random() < 0.5:
            with open("art/" + path, "w") as file:
                file.write(rng.choice(["z", "zz", "xx", path[:2], path]))


def add_entry(rng, kind, places, files):
    path, other = ("art/" + rng.choice(places) for _ in range(2))
    if kind.startswith("folder link"):
        depth = rng.randint(2, min(path.count("/"), other.count("/")))
        path, other = ("/".join(name.split("/")[:depth]) for name in (path, other))
    elif kind == "link to a folder":
        other = "/".join(other.split("/")[: rng.randint(2, other.count("/"))])
    elif kind == "notes":
        path = os.path.dirname(path) + "/" + rng.choice([".gitkeep", "README.md"])
    folder = os.path.dirname(path)
    try:
        os.makedirs(folder, exist_ok=True)
    except OSError:
        return  # A broken link is in the way.
    if os.path.lexists(path):
        return

    if kind in ("file", "empty", "notes"):
        with open(path, "w") as file:
            file.write(rng.choice({"file": "xxxy", "empty": [""], "notes": ["", "x"]}[kind]))
        files.append(path)
    elif kind == "hard link" and files:
        os.link(rng.choice(files), path)
    elif kind == "hard link from outside":
        original = f"original-{len(files)}"
        with open(original, "w") as file:
            file.write(rng.choice(["", "x"]))
        os.link(original, path)
        files.append(path)
    elif kind == "link to a blob":
        blob = rng.choice(["art", folder]) + f"/blob-{len(files)}" + rng.choice(["", ".png"])
        with open(blob, "w") as file:
            file.write(rng.choice(["", "x"]))
        files.append(blob)
        os.symlink(os.path.abspath(blob), path)
    elif kind == "pipe":
        os.mkfifo(path)
    elif kind == "folder":
        os.mkdir(path)
    elif kind == "outside":
        os.symlink(os.path.abspath("elsewhere.png"), path)
    elif kind.endswith("by mount"):
        os.symlink(os.path.abspath("mount/" + other), path)  # A check may put something there.
    elif kind in ("link", "folder link", "link to a folder"):
        if kind == "link" and files and rng.random() < 0.5:
            other = rng.choice(files)
        relative = os.path.relpath(other, os.path.realpath(folder))
        ending = rng.choice(["", "", "/"]) if "folder" in kind else ""
        os.symlink(rng.choice([relative, "./" + relative, os.path.abspath(other)]) + ending, path)
