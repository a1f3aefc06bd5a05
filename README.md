# card-art

Works out which picture each card of a digital board game gets in every language, edition and
screen size. It lists what's missing or was copied but never translated, checks the backs of hidden
decks, notices links into another language, empty placeholders, unused pictures and faces that are
shared between expansions, and gives artists a work list.

    stet release -o out/card-art
    out/card-art example/cards.csv example/fallbacks.json example/art

The example has a few mistakes in it, so its report begins:

    FAILED. Combinations missing: 8 of 36. Hidden decks failing: 1 of 1.

    Work list, by how many combinations each picture puts right
      4  common/seas/2x/kraken.svg  (face of Kraken)
      2  de/seas/2x/storm.svg  (face of Storm)
           delete the link first, or saving will overwrite another picture
      2  de/base/1x/feast.svg  (face of Feast)

A *combination* is one side of a card in one language, edition and screen. Add
`--print combinations` to get what each of them resolves to, or `--print work` for just the work
list, both as CSV.

It exits with 0 if the art passes, 1 if a combination is missing or a deck fails, 2 if an input is
wrong or unreadable, and 3 if output was lost. A closed pipe, as with `| head`, ends it with 141.

## Checking one language before its release
Add `--language NAME`, with a name from the fallback order's `languages`:

    out/card-art cards.csv fallbacks.json art --language fr

If French is ready, that exits with 0, however unfinished Spanish is:

    PASSED for fr. Combinations missing: 0 of 8. Hidden decks failing: 0 of 0.

    Translations
      fr from en: 3 of 3 done, 0 still copied

It works with every `--print`, so `--language es --print work` gives the Spanish translator just
their own jobs. Between equal counts, that list puts a picture in a shared folder first, so that
wordless art is drawn only once. A job still warns if it would spoil another language's text.

Links, placeholders and unused pictures are listed only for that language's folder and the shared
ones, and a picture that another language shows isn't called unused. The other languages are still
read, so a mistake or an unreadable file in one of them stops the survey with 2.

## What it reads
**The art folder** holds `LANGUAGE/EXPANSION/RESOLUTION/PICTURE`, as in `de/seas/2x/storm.svg`.

**The card list** is CSV with these columns. Any others are ignored, and so are blank rows. No two
columns may have the same heading.

| Column | Holds |
|-|-|
| `card` | the card's name |
| `expansion` | the expansion that it belongs to, or blank if it's in every edition |
| `face`, `back` | the pictures' file names. `back` may be blank |
| `text` | which sides bear text: `face`, `back`, `yes` for both, or `no` or blank |
| `hidden_deck` | the name of its hidden deck, or blank. A deck that only one card names is refused |
| `face_same_in`, `back_same_in` | the languages in which that side's words are the same as their source's, as in `es; pt`. These two columns may be left out |

**The fallback order** gives the folders that the game tries for each name, best first:

    {
      "languages": { "en": ["en", "common"], "de": ["de", "common", "en"] },
      "shared": ["common"],
      "editions": { "classic": ["base"], "voyage": ["seas", "base"] },
      "screens": { "phone": ["1x", "2x"], "desk": ["2x"] }
    }

A language's own folder has its name, and `shared` names the folders that belong to no language.
The game tries every resolution before the next expansion, and every expansion before the next
language. That's `"priority": ["language", "edition", "screen"]`, which you can add and reorder.
NOTES.md has the finer rules.

## Copies that were never translated
Add this to the fallback order if Spanish is translated from English, and Portuguese from Spanish:

    "translated_from": { "es": "en", "pt": "es" }

Portuguese's *sources* are then es and en. A side with text is missing, as `untranslated`, if its
file has the same bytes as any regular file in a source's folder, used or not. Say that Feast is the
only card, and its English picture has been copied to es/ and translated in pt/:

    FAILED. Combinations missing: 1 of 3. Hidden decks failing: 0 of 0.

    Translations
      es from en: 0 of 1 done, 1 still copied
      pt from es: 1 of 1 done, 0 still copied

    Work list, by how many combinations each picture puts right
      1  es/base/1x/feast.png  (face of Feast)
           still a copy of en/base/1x/feast.png

    Missing combinations
      Feast, face: it bears text, and es/base/1x/feast.png is a copy of en/base/1x/feast.png
        in es: classic/phone

Where the words really are the same, as on a card called Taxi, list the language in `face_same_in`
or `back_same_in`. With `pt`, Portuguese may match Spanish. With `es; pt`, both may match English
too. That never excuses a link or a fallback into another language.

A source's folder has to be a real one. If it's a symbolic link, as in en -> en-v2, the survey stops
with 2 and names it, rather than miss its copies.

## What it can't tell you
- Copies are found by their bytes, and not by their words. So a copy passes if its bytes have
  changed, as when it's exported again, or if its original's have, or if it came from a folder that
  isn't a source's. It also passes once its original is deleted, even one that's listed as unused.
- A deck's name that's misspelled in the same way on two or more cards still makes a separate deck.
  Check the names under `Hidden decks`.
- The survey can't tell whether a shared face is meant, as in a reprint. It names the cards under
  `Faces shared between expansions`, and they still pass.
- An empty work list doesn't mean that the decks pass, since it asks only for missing pictures.

## How sure it is
The proofs start from the cards and the fallback order as they were read, and from the listing of
the art folder. They end at the findings that get printed, and the exit code. Most are claims of
`gather` in src/findings.stet.

| Proved, for any such input | Where the proof stops, and tests take over |
|-|-|
| Each side of each card has exactly one outcome, a picture or "missing", in each language, edition and screen that has the card. It comes from the first folder in the search where the name leads to something. A picture is always a regular file that isn't empty. With no link on the way, a picture or a placeholder is always found, and an absent name leads to nothing. | Putting the search in order, joining a folder and a picture's name, and where a symbolic link leads. |
| A side with text passes with that picture exactly when all of the file's names in the art folder, hard links included, are in its own language's folder, and it isn't untranslated. A side without text always does. | Which file a symbolic link leads to. |
| A side with text that would otherwise pass is untranslated exactly when its file has the digest of one that was read in a source that the card list doesn't excuse. Before it passes, every regular file of its size in those sources has been read. A file is picked to be read for this only if its size could make such a match. | Working out each language's sources, reading the two columns, taking a file's SHA-256, which original is named, and the counts under `Translations`. |
| No survey is made while a source's folder is a symbolic link, or for a language that the fallback order doesn't have. | What the refusals name, and that other folders and languages are accepted. |
| The rules above decide each outcome, with `--language` or without. A survey covers the settings of just the language that was asked for, or all of them if none was. | That the report and the sheet print just those settings. |
| A hidden deck passes in a setting exactly when its cards there all have backs with one digest. Each digest was asked for by that back's own file. | Reading the file and taking its SHA-256. |
| No survey is made, so none passes, with a hidden deck that only one card names. | Reading each card's deck from the CSV, which card the refusal names, and that other lists are accepted. |
| A card is noticed for its face exactly when some edition has both it and a card of a different expansion with that face. | Putting those cards into the report's lines. |
| The survey passes exactly when nothing is missing and no deck fails in the settings that it covers. Once its command line is accepted, the program exits with 0 only if it passes, and with 1 only if it doesn't. | Choosing between 2 and 3 when something goes wrong. |
| A file that a combination stops at is never called unused, even if it's in the wrong language, or the combination is in one that wasn't asked for. Nothing is, while any search stops at a link out of the art folder. | That the links on the way to that file are all found, so that they aren't called unused either. |
| Every empty picture is noticed, even behind a link. So is every symbolic link that breaks, leaves the art folder, or leads from inside one top folder to something inside another that isn't shared. With `--language`, just those in its own folder or a shared one are kept, along with a link that stands for such a folder. | Where those links lead, the notices of hard links and of links such as de -> en, which hard links and unused pictures `--language` keeps, and which other names than the cards' own are pictures. |
| Each count on the work list is the number of missing combinations, in the settings covered, that would reach that picture first and could use it, less those of the lines above. None is 0, and no other picture that may be asked for would do better in its turn. What's left over is just what no such picture can put right. | Where a new file would be reached through a link, which new folders would stop a search, the order of equal counts, the cards that a job names, and its warnings. |
| In any group of settings, a digest matches a deck exactly when it's that of every back that the deck's cards pass with there. | Which settings a job's caution asks about. |
| A job never asks for a match with two decks that call for different backs. If none of its decks clash in that way, it asks for each that some picture can match. | Gathering what each of the job's decks calls for, the caution that stands in for requests that clash, and the wording. |

The compiler checks that the program only reads files. At run time it can read only the three paths
that it's given, and it checks that a file is still the one that was listed as it hashes it.
Nothing is proved about panics, time or memory.

Listing the folder, all that's printed and the rest of reading the inputs are only tested.
test/against_kernel.py builds random games on the real disk, each with its own languages, editions,
screens, decks, sources and links. It compares each section of the report, and both sheets, with a
model that leaves the links to Linux, for all languages and then for one. It also supplies each
picture to check the counts, and deletes the unused ones to see that the game opens the same files.

With 5,000 two-sided cards in 192 settings, or 1.9 million combinations, a survey takes about 2 s
and 0.75 GB. If every picture is missing, it takes 5 s and 1.9 GB. That's with 208 folders to search,
and memory grows with the cards times the folders. Looking for copies among 30,000 small pictures of
one size adds under 1 s. Large ones were hashed at about 0.7 GB a second, a piece at a time.
With `--language`, it takes about 2 s and 0.8 GB even if every picture is missing.
