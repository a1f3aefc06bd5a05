import sha256
import ./findings { Findings }
import ./sketch { long_heading, translated_order, tree_with_sizes }

// Each file is a path and its bytes. Also returns the files that were opened.
fn survey_of(rows: Str, files: [(Str, Str)]) -> (Findings, List<Text>) {
  order = fallbacks.parse(translated_order)
  sides = cards.parse(long_heading + rows, order)
  contents = Map.of_pairs(copy files)
  var opened = List<Text>()
  found = findings.gather(tree_with_sizes(files), order, sides, none, file => {
    opened.push(file)
    sha256.sha256(contents[file])
  })

  (found, opened)
}

// The original of the one face with text that's in Portuguese, if it's a copy.
fn original_among(others: [Str]) -> Text? {
  files = others.map(path => (path, "same")) + [("pt/base/1x/a.png", "same")]
  survey_of("A,,a.png,,face,,,", files).0.originals.get("pt/base/1x/a.png")
}

test "a copy is of any file in a source's folder, and of no other" {
  path = each("en/a.png", "es/base/1x/b.png", "en/old/2019/notes.txt", "en/.hidden")
  expect original_among([path]) == "{path}"
  expect original_among([each("en", "en-GB/a.png", "store/en/a.png", "pt/b.png")]) is none
}

test "the original is in the furthest source, and is first in byte order" {
  expect original_among(["es/a.png", "en/z.png"]) == "en/z.png"
  expect original_among(["en/a/b.png", "en/a.png", "en/a0.png"]) == "en/a.png"
  expect original_among(["en/a.png", "en/Z.png"]) == "en/Z.png"

  not_utf8 = system.decode_file_name(concat(["en/", [u8(0x80)]]))
  expect original_among(["en/é", not_utf8]) == "{not_utf8}"
}

test "only files that could match are opened, and each of them once" {
  rows = """
    A,,a.png,b.png,yes,events,,
    B,,c.png,b.png,back,events,,
    C,,d.png,,face,,,
    D,,e.png,,face,,es,
    """
  files: List<(Str, Str)> = [
    ("en/base/1x/a.png", "1"),
    ("en/base/1x/b.png", "22"),
    ("en/base/1x/c.png", "333"),
    ("en/base/1x/d.png", "4444"),
    ("en/spare.png", "5"),
    ("es/base/1x/a.png", "6"),
    ("es/base/1x/b.png", "77"),
    ("es/base/1x/c.png", "333"),    // It bears no text.
    ("es/base/1x/d.png", "88888"),  // No English file is this long.
    ("es/spare.png", "4444"),
    ("en/base/1x/e.png", "excused"),
    ("es/base/1x/e.png", "excused"),
    ("store/a.png", "1"),
  ]
  expect survey_of(rows, files).1.sorted() == [
    "en/base/1x/a.png",
    "en/base/1x/b.png",
    "en/spare.png",
    "es/base/1x/a.png",
    "es/base/1x/b.png",
  ]
}

test "an excuse is for just its own side of its own card" {
  files: List<(Str, Str)> = [("en/base/1x/a.png", "Taxi"), ("es/base/1x/a.png", "Taxi")]
  (found, _) = survey_of("A,,a.png,a.png,yes,,es,\nB,,a.png,a.png,yes,,,es", files)
  expect found.resolved.map(side => side.outcomes[1] is some(:picture(_, _)))
    == [true, false, false, true]
}
