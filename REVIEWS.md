# Reviews

## 2027-01-07, at 6098cce
Two small bugs. Neither gives a wrong verdict, and nothing panicked.

**Tried.** `--language` with odd names, and with decks, copies and links. Doing one language's jobs,
then surveying another. Linked folders, chains of 40 and 41 links, hard links, a backup inside the
art folder, a path of 9,000 bytes, and names with newlines or bad UTF-8. CSV and JSON with a BOM,
repeats, blank rows or a cut-off end, and from pipes. A back that's replaced or edited while it's
read, and a full disk. 1,000 new seeds of test/against_kernel.py found nothing. README.md's times
hold, and 5,000 decks take under 2 s. Unreadable files weren't tried, since the review ran as root.

Unless a case says otherwise, the card list has the six usual columns, and the fallback order is:

    { "languages": { "en": ["en", "common"], "fr": ["fr", "common", "en"] }, "shared": ["common"],
      "editions": { "e": ["base"] }, "screens": { "s": ["1x"] } }

### Bugs, worst first
1. **If the shared folder is a link, every translator is asked to draw the same wordless picture.**
   - Input: the card `A,,a.png,,no,`, and `mkdir -p art/common-v2; ln -s common-v2 art/common`. Run
     `--print work` with `--language fr`, and then with `--language en`.
   - Right answer: both ask for the one shared picture, common-v2/base/1x/a.png, as the list for all
     languages does. It has the same count, the game opens it as common/base/1x/a.png, and with it the
     survey passes. README.md and the ticket put a picture in a shared folder first "so that wordless
     art is drawn only once". NOTES.md makes no exception for a link in that rule.
   - What it did: it asked for fr/base/1x/a.png, and then for en/base/1x/a.png. It asks for the French
     one too if only common/base is a link, to ../store/base.
2. **Some blank rows stop the survey.**
   - Input: a good card list with `,,,,,` above its headings, as a spreadsheet with an empty first row
     exports it. Or one with a row of ` ,,,,,`, which has a space in its first cell, or a line that's
     just a space.
   - Right answer: the same survey as without the row. README.md says that blank rows are ignored, and
     in a card's row a cell of spaces counts as blank.
   - What it did: it exited with 2, saying in turn "card: there's no column with this name", "a card
     has no name" and "a row has a different number of cells". The second gives no line to look at.

### For the owner to decide
Each of these was seen, follows the rules as they're written, and could hurt a user. Worst first.

1. **A link inside a source's folder hides copies.** With fr translated from en, let en/base link to
   ../en-v2/base, and copy its picture with text to fr/base/1x/. `--language fr` says `PASSED for fr.`
   and `1 of 1 done, 0 still copied`, and lists no link. Only a survey that covers English shows one.
   The refusal is just for a link at en itself. Should it cover this too?
2. **Cards that link to one empty placeholder get one job.** Let the wordless faces a.png, b.png and
   c.png in common/base/1x/ each link to an empty common/todo.png. The whole list is
   `6  common/todo.png  (face of A, B, C)`, with no caution. Once that's drawn the survey passes with no
   notice, and three cards have one face. Hard links to a placeholder get a job each. Should these?
3. **One language's job can break a hidden deck in another, with no warning.** Use the languages
   en: [en, common], de: [de, common, en] and fr: [fr, common], and a deck with the wordless backs
   a.png and b.png. en/ has both, and fr/ has only its own, different a.png. German passes.
   `--language fr` asks for common/base/1x/b.png, "the same bytes as the other backs". With that saved,
   the German deck fails, and has no job. The list for all languages asks for fr/base/1x/b.png, which
   is harmless. Should a job warn of this, or a shared folder not come first here?
4. **`--language` can drop a job's warning** (the first open question in NOTES.md). Use the priority
   screen, edition, language, the screens phone: [1x, 2x] and desk: [2x, 1x], a card with text, and
   only an empty fr/base/2x/a.png. The list for all languages asks for en/base/1x/a.png and
   fr/base/2x/a.png, and warns that the first "would show in the wrong language". The two languages'
   own lists ask for the same, with no warning. With both done, French phones show English. The ticket
   says that a job "still warns if another language's text would fall back to it".
5. **Deleting an unused picture can make a copy pass.** fr/ has a copy of en/old/a.png, and English
   has been redrawn since. The report calls the French untranslated, and en/old/a.png unused. Delete
   that, and the survey passes with English words in French. Should such an original be marked?
6. **Text passes with a file that's hard-linked from outside.** en/base/1x/a.png is a symbolic link to
   a file outside the art folder, and fr/base/1x/a.png is a hard link to the same file. `--language fr`
   passes, and names neither link.
7. **Other named gaps that pass a bad game.** A deck that's typed as Events on two cards and Event on
   two more passes with two different backs. Two expansions that each have a 1.png both show the first,
   with a notice, and the hidden one is called unused. A text file, such as a Git LFS pointer that was
   never fetched, passes as a picture, with no notice.
8. **Memory grows with the expansions.** 2,000 cards in 8 languages and 3 screens, with an edition of
   100 expansions, take 3.1 GB and 9 s, even with `--language`. With no art, it's 5 GB and 21 s.
