# card-art

Works out which picture each card of a digital board game gets in every language, edition and
screen size. It lists what's missing or was copied but never translated, checks the backs of hidden
decks, notices links into another language, empty placeholders, unused pictures and faces that are
shared between expansions, and gives artists a work list.

    stet release -o out/card-art
    out/card-art example/cards.csv example/fallbacks.json example/art

The example has a few mistakes in it, so its report begins:

    FAILED. Combinations missing: 8 of 36. Hidden decks failing: 1 of 1.

    Work list, by how many combinations each picture puts right
      4  common/seas/2x/kraken.svg  (face of Kraken)
      2  de/seas/2x/storm.svg  (face of Storm)
           delete the link first, or saving will overwrite another picture
      2  de/base/1x/feast.svg  (face of Feast)

A *combination* is one side of a card in one language, edition and screen. Add
`--print combinations` to get what each of them resolves to, or `--print work` for just the work
list, both as CSV.

It exits with 0 if the art passes, 1 if a combination is missing or a deck fails, 2 if an input is
wrong or unreadable, and 3 if output was lost. A closed pipe, as with `| head`, ends it with 141.

## Cards that link to one stand-in
The work list never asks for a picture that would by itself put right both a face and any side with a
different picture name. So if the faces a.png, b.png and c.png each link to an empty or absent
todo.png, there's a job for each link, with a caution to delete it first, and none for todo.png.
That goes by every language's combinations, even with `--language`. The list's order and counts go by
the pictures that may still be asked for.

The exception is a picture whose path ends in the whole picture name of one of those sides. If a
reprint's b.png links to the original's empty a.png, one job for a.png does for both. Backs alone may
share a job too, and so may sides with one picture name.

## Checking one language before its release
Add `--language NAME`, with a name from the fallback order's `languages`:

    out/card-art cards.csv fallbacks.json art --language fr

If French is ready, that exits with 0, however unfinished Spanish is:

    PASSED for fr. Combinations missing: 0 of 8. Hidden decks failing: 0 of 0.

    Translations
      fr from en: 3 of 3 done, 0 still copied

It works with every `--print`, so `--language es --print work` gives the Spanish translator just
their own jobs. Between equal counts, that list puts a picture in a shared folder first, so that
wordless art is drawn only once. A job still warns if it would spoil another language's text.

A second `--language` is refused with 2, even with the same name. To check two, run a survey for each.

Links, placeholders and unused pictures are listed only for that language's folder and the shared
ones, and a picture that another language shows isn't called unused. The other languages are still
read, so a mistake or an unreadable file in one of them stops the survey with 2.

## What it reads
**The art folder** holds `LANGUAGE/EXPANSION/RESOLUTION/PICTURE`, as in `de/seas/2x/storm.svg`.

**The card list** is CSV with these columns. Any others are ignored. No two columns may have the same
heading. A row whose cells are all empty or spaces is ignored too, wherever it is and however many cells
it has. Any other row with no card's name is refused with its line number, which counts the blank rows.

| Column | Holds |
|-|-|
| `card` | the card's name |
| `expansion` | the expansion that it belongs to, or blank if it's in every edition |
| `face`, `back` | the pictures' file names. `back` may be blank |
| `text` | which sides bear text: `face`, `back`, `yes` for both, or `no` or blank |
| `hidden_deck` | the name of its hidden deck, or blank. A deck that only one card names is refused |
| `face_same_in`, `back_same_in` | the languages in which that side's words are the same as their source's, as in `es; pt`. These two columns may be left out |

A deck's name has to be typed in one way. `Age 1` with `AGE 1` or `Age1` is refused, and so is `Işık`
with `IŞIK`. Digits with a gap between them are separate numbers, so `Age 1 1` and `Age 11` are two decks.

**The fallback order** gives the folders that the game tries for each name, best first:

    {
      "languages": { "en": ["en", "common"], "de": ["de", "common", "en"] },
      "shared": ["common"],
      "editions": { "classic": ["base"], "voyage": ["seas", "base"] },
      "screens": { "phone": ["1x", "2x"], "desk": ["2x"] }
    }

A language's own folder has its name, and `shared` names the folders that belong to no language.
The game tries every resolution before the next expansion, and every expansion before the next
language. That's `"priority": ["language", "edition", "screen"]`, which you can add and reorder.
NOTES.md has the finer rules.

## Copies that were never translated
Add this to the fallback order if Spanish is translated from English, and Portuguese from Spanish:

    "translated_from": { "es": "en", "pt": "es" }

Portuguese's *sources* are then es and en. A side with text is missing, as `untranslated`, if its
file has the same bytes as any regular file in a source's folder, used or not. Say that Feast is the
only card, and its English picture has been copied to es/ and translated in pt/:

    FAILED. Combinations missing: 1 of 3. Hidden decks failing: 0 of 0.

    Translations
      es from en: 0 of 1 done, 1 still copied
      pt from es: 1 of 1 done, 0 still copied

    Work list, by how many combinations each picture puts right
      1  es/base/1x/feast.png  (face of Feast)
           still a copy of en/base/1x/feast.png

    Missing combinations
      Feast, face: it bears text, and es/base/1x/feast.png is a copy of en/base/1x/feast.png
        in es: classic/phone

Where the words really are the same, as on a card called Taxi, list the language in `face_same_in`
or `back_same_in`. With `pt`, Portuguese may match Spanish. With `es; pt`, both may match English
too. That never excuses a link or a fallback into another language.

A source's folder has to be a real one. If it's a symbolic link, as in en -> en-v2, the survey stops
with 2 and names it, rather than miss its copies.

## If the art changes during a survey
If something that the survey has listed is gone when it comes to look at it, it stops with 2 and names
it. It also stops if it opens a folder or a file that's no longer the one that it first looked at, or
if a file changes while it's read. Run it again once the art is at rest.

It takes no snapshot, though, so these changes can still go unseen, and the verdict can then be wrong:
- Something is added to a folder, or moved into one, whose names have already been read. If it's moved
  from a folder whose names haven't been, it's seen in neither place.
- Something is renamed or added while its folder's names are being read, and is listed by neither name.
- Something is replaced under the same name after that name is read, and before it's first looked at.
  Only the new one is seen.
- Something is changed, renamed or deleted after the survey's last look at it. Most files get only one
  look, since only hidden decks' backs and possible copies are read.
- A file is overwritten with as many bytes before it's read, so that only the new bytes are seen, or
  while it's read, if that leaves its modification time the same.

## What it can't tell you
- Copies are found by their bytes, and not by their words. So a copy passes if its bytes have
  changed, as when it's exported again, or if its original's have, or if it came from a folder that
  isn't a source's. It also passes once its original is deleted, even one that's listed as unused.
- A deck's name that's misspelled in the same way on two or more cards still makes a separate deck.
  Check the names under `Hidden decks`.
- The survey can't tell whether a shared face is meant, as in a reprint. It names the cards under
  `Faces shared between expansions`, and they still pass.
- An empty work list doesn't mean that the decks pass, since it asks only for missing pictures.

## How sure it is
The rules below are proved for any card list, fallback order and art folder. In them, a *setting* is
one language, edition and screen, and a *top folder* is one such as de/ or common/.

They all rely on these jobs, which are only tested:
- **Reading the inputs.** That includes the command line, blank rows, which sides bear text, each
  card's deck and which decks' names read the same, making a setting for every language, edition and
  screen, each setting's order of folders, and each language's sources.
- **Reading the disk.** That's reading a folder's names, finding what each one is, joining a folder
  to a picture's name, and taking a file's SHA-256. Two files count as the same bytes if they have
  the same SHA-256.
- **Following symbolic links.** Where one leads is only tested, and so is which links are on the way.
- **Printing.** The proofs reach the findings and the exit code, but not the text of the report, the
  sheets or a refusal.

| Proved | Only tested |
|-|-|
| Each side of each card gets exactly one picture, or is missing, in every setting that has the card. The search stops at the first folder where the name leads to something. With no link on the way, it never overlooks a file or finds one that isn't there. A picture is always a regular file that isn't empty. | |
| If the search finds a picture, a side without text passes. A side with text passes exactly when the file is in its own language's folder, has no hard link elsewhere in the art folder, and isn't untranslated. | |
| A side with text that would otherwise pass is untranslated exactly when it has the same bytes as a regular file in a source's folder, unless the card list allows that. What a link in that folder leads to doesn't count. A file is opened for this only if its size could make a match. | Which original is named, and the counts under `Translations`. |
| A hidden deck passes in a setting exactly when all of its cards there have backs that pass, and those are the same bytes. | |
| The survey passes exactly when nothing is missing and no deck fails. With `--language`, that's in just that language's settings, and the rules above are the same. Once its command line is accepted, the program exits with 0 only if the survey passes, and with 1 only if it doesn't. | Refusing a second `--language`, and choosing between 2 and 3 when something goes wrong. |
| No survey is made if only one card names some hidden deck, if a source's folder is itself a symbolic link, or if `--language` names a language that the fallback order doesn't have. | That good inputs are accepted. |
| No survey is made unless it has an entry for every name that was read from a folder, and has read the names of every folder among those entries. | That a name that's gone is refused and named, and noticing a folder that has been replaced. |
| A card's face is noticed as shared exactly when some edition also has a card of a different expansion with that face. | |
| A file that a search stops at is never called unused, even if it's in the wrong language, or only a language that wasn't asked for shows it. Nothing is called unused while any search stops at a link out of the art folder. | Which unused pictures `--language` lists. |
| Every empty picture is noticed, even behind a link. So is every symbolic link that's broken, leaves the art folder, or leads from inside one top folder to something inside another that isn't shared. `--language` keeps just those in its own folder or a shared one, or that stand for such a folder. | The notices of hard links, and of a top folder that links to another, as in de -> en. Which files count as pictures, besides those that cards name. |
| A job's count is how many missing combinations its picture would put right by itself, less those counted above it. With `--language`, it counts only that language's. No count is 0. Of the pictures that may be asked for, none would do better in its turn, and none would put right what's left over. | Which pictures are ruled out because their new folder would stop a search. The order of equal counts, the cards that a job names, and its warnings, such as that it would spoil another language's text. |
| No job's picture would by itself put right both a face and a side with a different picture name, going by every language, unless its path ends in the whole picture name of a side that it would put right. No other picture is ruled out on that account. | |
| The advice on hidden decks never asks one picture to match different backs, even across decks. If the decks don't clash, it asks for a match with each one that a picture can match. | Which decks and settings a job's advice goes by, and the caution that's given when decks clash. |

Doing every job isn't proved to make the survey pass, and sometimes it doesn't. A job's advice on
decks looks only at the settings that the job counts. So a shared back that's drawn for one language
can make the deck fail in another, with no warning. Survey all the languages again afterward.

The compiler checks that the program only reads files. At run time it can read only the three paths
that it's given, and it checks that a file is still the one that was listed as it hashes it.
Nothing is proved about panics, time or memory.

test/against_kernel.py builds random games on the real disk, each with its own languages, editions,
screens, decks, sources and links. It compares each section of the report, and both sheets, with a
model that leaves the links to Linux, for all languages and then for one. It also supplies each
picture to check the counts, and deletes the unused ones to see that the game opens the same files.
On a simulated disk, a test renames each thing in a small art folder at each moment of a survey.

With 5,000 two-sided cards in 192 settings, or 1.9 million combinations, a survey takes about 2 s
and 0.75 GB. If every picture is missing, it takes 5 s and 1.9 GB. That's with 208 folders to search,
and memory grows with the cards times the folders. Looking for copies among 30,000 small pictures of
one size adds under 1 s. Large ones were hashed at about 0.7 GB a second, a piece at a time.
With `--language`, it takes about 2 s and 0.8 GB even if every picture is missing.
