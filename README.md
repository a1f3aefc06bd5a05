# card-art

Works out which picture each card of a digital board game gets in every language, edition and
screen size. It lists what's missing, checks the backs of hidden decks, notices links into another
language, empty placeholders and unused pictures, and gives artists a work list.

    stet release -o out/card-art
    out/card-art example/cards.csv example/fallbacks.json example/art

The example has a few mistakes in it, so its report begins:

    FAILED. Combinations missing: 8 of 36. Hidden decks failing: 1 of 1.

    Work list, by how many combinations each picture puts right
      4  common/seas/2x/kraken.svg  (face of Kraken)
      2  de/seas/2x/storm.svg  (face of Storm)
           delete the link first, or saving will overwrite another picture
      2  de/base/1x/feast.svg  (face of Feast)

A *combination* is one side of a card in one language, edition and screen. Add
`--print combinations` to get what each of them resolves to, or `--print work` for just the work
list, both as CSV.

It exits with 0 if the art passes, 1 if a combination is missing or a deck fails, 2 if an input is
wrong or unreadable, and 3 if output was lost.

## What it reads
**The art folder** holds `LANGUAGE/EXPANSION/RESOLUTION/PICTURE`, as in `de/seas/2x/storm.svg`.

**The card list** is CSV with these columns. Any others are ignored.

| Column | Holds |
|-|-|
| `card` | the card's name |
| `expansion` | the expansion that it belongs to, or blank if it's in every edition |
| `face`, `back` | the pictures' file names. `back` may be blank |
| `text` | which sides bear text: `face`, `back`, `yes` for both, or `no` or blank |
| `hidden_deck` | the name of its hidden deck, or blank |

**The fallback order** gives the folders that the game tries for each name, best first:

    {
      "languages": { "en": ["en", "common"], "de": ["de", "common", "en"] },
      "shared": ["common"],
      "editions": { "classic": ["base"], "voyage": ["seas", "base"] },
      "screens": { "phone": ["1x", "2x"], "desk": ["2x"] }
    }

A language's own folder has its name, and `shared` names the folders that belong to no language.
The game tries every resolution before the next expansion, and every expansion before the next
language. That's `"priority": ["language", "edition", "screen"]`, which you can add and reorder.
NOTES.md has the finer rules.

## How sure it is
Proved, for any listing of the art folder:
- A side with text passes only with a file whose every name, hard links included, is in its own
  language's folder.
- Each side has exactly one outcome, a picture or "missing", in each language, edition and screen
  that has the card. That comes from the first folder in the search where its name leads to
  something, and a picture is always a regular file that isn't empty.
- A hidden deck passes exactly when, in each of those, its cards all have backs with one SHA-256.
- The survey passes exactly when nothing is missing and no deck fails.
- The work list is in order of its counts, and none is 0.

The compiler checks that the program only reads files. At run time it can read only the three paths
that it's given.

Only tested: reading the inputs, listing the folder, following its symbolic links, telling a path's
top folder, putting the search in order, that a language's own picture is never refused, hashing the
backs, the notices, the work list's counts, and all that's printed.
test/against_kernel.py builds random folders and compares the program with a model that leaves the
links to Linux. It also supplies each picture to check the counts, and deletes the unused ones.

With 5,000 two-sided cards in 192 settings, or 1.9 million combinations, a survey takes about 1.5 s
and 0.6 GB. If every picture is missing, it takes 6 s and 1.8 GB.
