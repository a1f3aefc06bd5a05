# Notes

## Open questions about the spec
SPEC.md is a short brief. Where it can be read in two ways, the survey takes the one that can't pass
a card wrongly.

- **Does the game fall back past an empty placeholder?** Taken as no. It falls back "when one is
  absent", so it stops at the first name that's there. If that's a placeholder, or the wrong
  language, the combination is missing even though a good picture comes later.
- **May a side with text use a shared picture?** Taken as no, since nobody can tell what language
  its words are in. It needs a file in its own language's folder.
- **Is a regional variant, such as de-AT beside de, another language?** Taken as yes.
- **Whose picture is a file that's hard-linked into two languages?** The disk doesn't say, so it
  passes in neither.
- **Is a plain copy of another language's picture that language's?** Taken as no, since two
  languages can have the same words. A separate file in de/ counts as German.
- **How do editions relate to expansions?** An edition is a list of expansion folders. It has the
  cards of those expansions, and looks for every card's pictures in all of them, in order.

## Rules that must always hold
1. A card marked as bearing text never passes with another language's picture, even through a link.
2. A hidden deck passes only if all of its cards have backs, and those are the same byte for byte.
3. Every combination gets exactly one picture or is listed as missing.
4. The picture that a card gets is the first one in the fallback order, and is never an empty file.
5. The work list begins with the picture that puts the most right, and its counts are true.
6. A picture that the game shows is never called unused.
7. The survey changes nothing on the disk.
