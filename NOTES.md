# Notes

## Rules that must always hold
1. A card marked as bearing text never passes with another language's picture, even through a link.
2. A hidden deck passes only if all of its cards have backs, and those are the same byte for byte.
3. Every combination gets exactly one picture or is listed as missing.
4. The picture that a card gets is the first one in the fallback order, and is never an empty file.
5. The work list begins with the picture that puts the most right, and its counts are true.
6. A picture that the game shows is never called unused.
7. The survey changes nothing on the disk.
8. No survey passes with a hidden deck that only one card names.
9. When cards of different expansions have one face in the same edition, the report names them all.
10. No job tells an artist to match several different backs with one picture, even across decks.
11. A side with text never passes with a copy of a source's picture, unless the card list allows it.
12. In a survey of one language, each of its combinations has the same result as in a survey of all.
13. A survey exits with 0 only if every language that it was asked for passes.
14. A survey never gives a verdict after skipping something that it listed.
15. No job's picture would by itself put right both a face and a side with a different picture name,
    unless its path ends in the whole picture name of a side that it would put right.
16. Adding blank rows to a card list changes nothing but the line numbers in a refusal.

## Other rules
- An edition is a list of expansion folders. It has the cards of those expansions, and looks for
  every card's pictures in all of them, in order. So if two expansions each have a 001.png, both
  cards pass with the first.
- The game stops at the first name that's there. If that's a placeholder, or the wrong language, the
  combination is missing even though a good picture comes later.
- A side with text needs a file in its own language's folder, so a shared picture won't do.
- A regional variant, such as de-AT beside de, is another language.
- A file that's hard-linked into two languages passes for text in neither. The work list asks for
  both, though replacing one would put both right.
- A separate file in de/ counts as German, unless it's a copy of a file in one of German's sources.
  So does one that's hard-linked to a name outside the art folder, even if en/ links out to that name.
- A copy has the same bytes as any regular file at any depth in a source's folder, whether or not
  that's used or named like a picture. Links in that folder aren't followed.
- If any source's folder is itself a symbolic link, even a broken one, the survey stops with 2 and
  names that folder. It does so whichever language is asked for.
- Only a side that would otherwise pass is untranslated. The search stops at the copy, and a back
  that's untranslated fails its deck.
- A copy's original is in the furthest source that has its bytes, and is the first such path in byte
  order. An original that the game never shows is still called unused.
- To find copies, a side's file is opened only if a source that it may not match has files of the
  same size. Then all of those are needed too, even if the first one matches.
- `translated_from` is refused if it has a name that isn't a language, or makes a language one of
  its own sources.
- `face_same_in` and `back_same_in` are refused if an entry isn't a language, or is for a side that
  has no text or isn't there. Listing a language that has no source is allowed, and changes nothing.
- If the folder of a language that's no source is a link, as in de -> de-v2, its text is missing until
  the link is replaced by the folder.
- A link that dangles or loops counts as absent, so the game falls back past it.
- A folder, pipe or device with a picture's name stops the search, and the combination is missing.
- So does a link that leaves the art folder, since what's out there isn't surveyed. An absolute link
  stays inside only if it spells the art folder's real path.
- A file that's directly in the art folder belongs to no language, whatever it's called.
- Names match exactly, capitals included. A picture's name may have subfolders, but no `..`.
- A placeholder is a picture of 0 bytes, or a link to an empty file. Nothing checks that other
  pictures can be decoded, or opens any but a hidden deck's backs and what's needed to find copies.
- Only a name with a usual picture's extension, or one from the card list, can be called unused or
  a placeholder.
- A picture that the game shows in the wrong language, or untranslated, still counts as used.
- While a combination's search stops at a link out of the art folder, nothing is called unused, and
  the report says that it can't tell.
- In a blank row, any Unicode white space counts as a space, such as a tab, a no-break space or a line
  break in quotes. A row with something in just an ignored column isn't blank.
- A refusal's line is a line of the file, so it counts line breaks in quotes too. For a row with no
  card's name, it's the line on which that row starts.
- A card list is refused if two decks' names differ only in capitals, spacing, invisible marks or
  how an accent is encoded. Spacing of any kind is ignored, but digits of any script with spacing
  between them are separate numbers. An invisible mark isn't spacing. I, i, İ and ı are one letter.
- If it has no other mistake, a card list is refused if only one of its cards names some hidden deck,
  and the first such card is named. An edition may have just one card of a larger deck.
- A deck's backs are compared within one language, edition and screen, and may differ between them.
- A card's face is "shared between expansions" if some edition has both it and a card of a different
  expansion with exactly the same `face`. A blank expansion differs from every named one. Backs and
  the art folder play no part, and the notice is only in the report.
- Each shared face has one line, with its cards in the card list's order. The lines are in that
  order too, by the first card that each lists.
- A symbolic link is "into another language" if it's in any top folder, or stands for a language's
  or a shared one, and ends in another that isn't shared. Notices alone don't fail a survey.
- The work list asks only for missing pictures, and not for what a failing deck needs. If a deck's
  backs come in 1x and 2x and one card has neither, it may ask for just the 2x, and the deck then
  fails on phones with nothing left on the list.
- A work list count is what that picture puts right by itself, less what the lines above it do. It
  leaves out the other names of a hard link that it replaces, and the copies of an original that it
  replaces. Each new picture is taken to be unlike any other.
- No picture is asked for in place of a folder or a link to one. Nor is one whose new folder would
  stop a search that falls back today, as when a card's broken link leads there. That rules the
  folder out for every card's jobs, and what only such a picture could put right is left over until
  that's mended.
- Rule 15 goes only by the missing combinations that a picture would put right, and not by other sides
  that link to it. What only such a picture could put right is left over, as when two subfolders link
  to one. A picture that's ruled out plays no part in the order of equal counts.
- Between equal counts, the picture that spoils the fewest combinations comes first, then the one
  that's earliest in the fallback orders, and then the first by name. With `--language`, a picture in
  a shared folder comes ahead of all that.
- A job has a caution for each hidden deck that its count includes a back of. It goes by the backs
  that the deck's cards pass with today, in just the settings where the count includes one. If those
  aren't all the same bytes, it says that no one picture can match them. Otherwise it asks for a match.
- If a job would ask for a match with several decks, and the backs that those requests go by aren't
  all the same bytes, one caution stands for them all, where the first stood. It says that each deck
  needs a separate picture, and names them all, even one that has no back to go by yet.
- A job that replaces a file that's untranslated in some combination first says what it's a copy of.
  One that replaces only a symbolic link to that file doesn't, since the file stays.
- A job asks for a match with its deck even if that would make it a copy, as when a wordless back has
  a source's bytes. The next survey calls the result untranslated, unless `back_same_in` allows it.
- A job warns if it replaces a symbolic link, or a file with another name anywhere on the disk.
- A job warns if another language's text would fall back to it. The next survey lists the remedy.
- Under `Translations`, a side with text is done if it passes in every edition and screen that has it
  in that language, and still copied if it's untranslated in any.
- `--language` is refused unless it's exactly one of `languages`. A mistake in the card list or the
  fallback order is refused first, whichever language it concerns. A second `--language` is refused
  before any file is read.
- With `--language`, the summary, the exit code, `Translations`, `Missing combinations`, `Hidden decks`
  and the combinations sheet cover only that language. The work list puts right and counts only its
  combinations, but a job's warning counts any language's, and no job may stop any language's search.
- A job's warning counts only combinations that would otherwise be right, and one language's list puts
  no other's right. So with `--language en`, a job says nothing about a German side that has no picture
  yet, though German will fall back to it.
- With `--language`, a file that only another language needs still stops the survey with 2 if it can't
  be read, since the jobs' warnings and the unused pictures depend on every language.
- With `--language`, links, placeholders and unused pictures are listed only if they're in its own
  folder or any shared one, or are a link that stands for one of those. A symbolic link goes by where
  it is, and a line of hard links by any of its names. If de links to de-v2, what's in de-v2 is left out.
- With `--language`, a picture that only another language shows is still used, and the report still
  can't tell what's unused while another language's search stops at a link out of the art folder.
- If any folder can't be listed, or a hidden deck's back or a file that's needed to find copies can't
  be read or is seen to change, the survey stops with 2 and gives no verdict.
- A name that's gone when the survey looks at it stops the survey with 2, even if it's no picture, or
  is another language's. So does a folder that's replaced between its first look and its opening.
- A CSV cell that a spreadsheet would run as a formula gets a `'` in front.
- The report shows a name's control characters, and bytes that aren't UTF-8, as U+FFFD. The sheets
  keep control characters, and write such a byte as a private-use character.
