# Reviews

## 2027-01-07, at 6098cce
Two small bugs. Neither gives a wrong verdict, and nothing panicked.

**Tried.** `--language` with odd names, and with decks, copies and links. Doing one language's jobs,
then surveying another. Linked folders, chains of 40 and 41 links, hard links, a backup inside the
art folder, a path of 9,000 bytes, and names with newlines or bad UTF-8. CSV and JSON with a BOM,
repeats, blank rows or a cut-off end, and from pipes. A back that's replaced or edited while it's
read, and a full disk. 1,000 new seeds of test/against_kernel.py found nothing. README.md's times
hold, and 5,000 decks take under 2 s. Unreadable files weren't tried, since the review ran as root.

Unless a case says otherwise, the card list has the six usual columns, and the fallback order is:

    { "languages": { "en": ["en", "common"], "fr": ["fr", "common", "en"] }, "shared": ["common"],
      "editions": { "e": ["base"] }, "screens": { "s": ["1x"] } }

### Bugs, worst first
1. **If the shared folder is a link, every translator is asked to draw the same wordless picture.**
   - Input: the card `A,,a.png,,no,`, and `mkdir -p art/common-v2; ln -s common-v2 art/common`. Run
     `--print work` with `--language fr`, and then with `--language en`.
   - Right answer: both ask for the one shared picture, common-v2/base/1x/a.png, as the list for all
     languages does. It has the same count, the game opens it as common/base/1x/a.png, and with it the
     survey passes. README.md and the ticket put a picture in a shared folder first "so that wordless
     art is drawn only once". NOTES.md makes no exception for a link in that rule.
   - What it did: it asked for fr/base/1x/a.png, and then for en/base/1x/a.png. It asks for the French
     one too if only common/base is a link, to ../store/base.
2. **Some blank rows stop the survey.**
   - Input: a good card list with `,,,,,` above its headings, as a spreadsheet with an empty first row
     exports it. Or one with a row of ` ,,,,,`, which has a space in its first cell, or a line that's
     just a space.
   - Right answer: the same survey as without the row. README.md says that blank rows are ignored, and
     in a card's row a cell of spaces counts as blank.
   - What it did: it exited with 2, saying in turn "card: there's no column with this name", "a card
     has no name" and "a row has a different number of cells". The second gives no line to look at.

### For the owner to decide
Each of these was seen, follows the rules as they're written, and could hurt a user. Worst first.

1. **A link inside a source's folder hides copies.** With fr translated from en, let en/base link to
   ../en-v2/base, and copy its picture with text to fr/base/1x/. `--language fr` says `PASSED for fr.`
   and `1 of 1 done, 0 still copied`, and lists no link. Only a survey that covers English shows one.
   The refusal is just for a link at en itself. Should it cover this too?
2. **Cards that link to one empty placeholder get one job.** Let the wordless faces a.png, b.png and
   c.png in common/base/1x/ each link to an empty common/todo.png. The whole list is
   `6  common/todo.png  (face of A, B, C)`, with no caution. Once that's drawn the survey passes with no
   notice, and three cards have one face. Hard links to a placeholder get a job each. Should these?
3. **One language's job can break a hidden deck in another, with no warning.** Use the languages
   en: [en, common], de: [de, common, en] and fr: [fr, common], and a deck with the wordless backs
   a.png and b.png. en/ has both, and fr/ has only its own, different a.png. German passes.
   `--language fr` asks for common/base/1x/b.png, "the same bytes as the other backs". With that saved,
   the German deck fails, and has no job. The list for all languages asks for fr/base/1x/b.png, which
   is harmless. Should a job warn of this, or a shared folder not come first here?
4. **`--language` can drop a job's warning** (the first open question in NOTES.md). Use the priority
   screen, edition, language, the screens phone: [1x, 2x] and desk: [2x, 1x], a card with text, and
   only an empty fr/base/2x/a.png. The list for all languages asks for en/base/1x/a.png and
   fr/base/2x/a.png, and warns that the first "would show in the wrong language". The two languages'
   own lists ask for the same, with no warning. With both done, French phones show English. The ticket
   says that a job "still warns if another language's text would fall back to it".
5. **Deleting an unused picture can make a copy pass.** fr/ has a copy of en/old/a.png, and English
   has been redrawn since. The report calls the French untranslated, and en/old/a.png unused. Delete
   that, and the survey passes with English words in French. Should such an original be marked?
6. **Text passes with a file that's hard-linked from outside.** en/base/1x/a.png is a symbolic link to
   a file outside the art folder, and fr/base/1x/a.png is a hard link to the same file. `--language fr`
   passes, and names neither link.
7. **Other named gaps that pass a bad game.** A deck that's typed as Events on two cards and Event on
   two more passes with two different backs. Two expansions that each have a 1.png both show the first,
   with a notice, and the hidden one is called unused. A text file, such as a Git LFS pointer that was
   never fetched, passes as a picture, with no notice.
8. **Memory grows with the expansions.** 2,000 cards in 8 languages and 3 screens, with an edition of
   100 expansions, take 3.1 GB and 9 s, even with `--language`. With no art, it's 5 GB and 21 s.

## 2027-01-07, a second review, at 99c0c68
Three more bugs, of which two pass a game that should fail. Nothing panicked. The code is the same as
in the review above, so its findings still stand, and its usual card list and fallback order apply.

**Tried.** What that review left. Decks' names that are typed in two ways. Unreadable files and
folders, which stop the survey as NOTES.md says. Saving files and renaming folders during a survey.
Hard links in bulk. Dates from 1601 to past 9999, folders 1,500 deep, and few file descriptors. Closed
and non-blocking output, a repeated option, and the program's own sheet as its card list. CSV with CRs,
semicolons, stray quotes, blank headings or Latin-1, and JSON with nulls and misspelled keys. Each of
these took under 5 s: 128 editions, 300,000 files and links, 10,000 decks, and a deck of 50,000 cards.

### Bugs, worst first
1. **A deck that's typed with and without a space is checked in two halves, and passes.**
   - Input: the cards `A,,f.png,x.png,,Age 1`, `B,,f.png,x.png,,Age 1`, `C,,f.png,y.png,,Age1` and
     `D,,f.png,y.png,,Age1`, with three different pictures of those names in common/base/1x/.
   - Right answer: a refusal with 2, as for `AGE 1`, or `Age 1` with two spaces. NOTES.md says that a
     card list is refused if two decks' names "differ only in capitals, spacing, invisible marks".
   - What it did: `PASSED. Combinations missing: 0 of 16. Hidden decks failing: 0 of 2.`, and 0. So do
     `Sea Events` with `SeaEvents`, `海 1` with `海1`, and Turkish names that differ only in capitals,
     as `Işık` with `IŞIK`. (A test rightly keeps `1 11` and `11 1` apart.)
2. **A folder that's renamed during the survey is left out in silence, so a copy can pass.**
   - Input: add `"translated_from": { "fr": "en" }`, and use the card `A,,a.png,,yes,`. Let
     fr/base/1x/a.png be a copy of en/archive/a.png, and en/base/1x/a.png be different. Put 30,000
     other files in en/base/1x/, so that the survey takes 0.15 s. At a random moment in it, rename
     en/archive to en/archive-2026, once.
   - Right answer: 1, with the French untranslated, as it is both before and after the renaming. Or
     else 2, since NOTES.md says that the survey gives no verdict "if any folder can't be listed".
   - What it did: in 34 runs of 100 it said `PASSED.` and `1 of 1 done, 0 still copied`, with no notice
     and nothing on standard error, and exited with 0. The others rightly gave 2 or 1.
3. **Backs that are hard links of one file take a minute and a half, for 80 MB of art.**
   - Input: 1,000 cards in one hidden deck, each with its own name for a back with text, from b0.png
     to b999.png, and one wordless face. In each of 8 languages, b0.png is 10 MB, and the other 999
     are hard links to it, as a tool that removes duplicates would leave them.
   - Right answer: `PASSED.` in about a second, since there are only 8 backs to read. With symbolic
     links in place of the hard ones, it takes 0.2 s.
   - What it did: it gave that answer after 95 s, and after 90 s with `--language fr`.

### For the owner to decide
Each of these was seen, follows the rules as they're written, and could hurt a user. Worst first.

1. **One job can give two different cards one face, with no notice.** Use the editions voyage:
   [seas, base] and desert: [dunes, base], the cards `Kraken,seas,boss.png,,no,` and
   `Worm,dunes,boss.png,,no,`, and no art. The whole list is common/base/1x/boss.png, for the "face of
   Kraken, Worm", with no caution. With that drawn, the survey passes. The face isn't called shared,
   since no edition has both cards. Should it be, or should each get a job in its own expansion?
2. **`--language en --language fr` checks only French.** With English missing, it says `PASSED for fr.`
   and exits with 0, so a release script would ship both. Should a second `--language` be refused?
3. **Finished art is called unused while a placeholder hides it.** With the screen [1x, 2x], an empty
   fr/base/1x/a.png and the real French picture in fr/base/2x/, the list asks for the 1x to be drawn.
   The 2x is unused, as "something else always comes first", though it's the only French picture.
   Nothing says that deleting the placeholder would put it right. Should the report say so?
4. **A picture that an SVG shows is called unused.** If a card's a.svg has `<image href="photo.png"/>`,
   photo.png is listed, and deleting it would spoil the card. A French SVG that shows an English picture
   in that way passes. The example's art is SVG. Should README.md name this limit?
5. **A card whose `hidden_deck` was left blank by mistake isn't noticed.** Its back may differ from the
   rest of its deck, which still passes. The only sign is the count of cards under `Hidden decks`.
6. **A picture that can't be read passes,** unless it's a hidden deck's back or might be a
   copy. A face with mode 000 got no notice, though a game that's shipped so couldn't open it.
