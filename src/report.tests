import ./sketch { sides_of, small_game, tree_of }

// Files whose paths are equally long have the same bytes.
fn report_on(rows: Str, lines: [Str]) -> Text {
  text(
    findings.gather(tree_of(lines), small_game(), sides_of(rows), none, file => [u8(file.size); 32])
  )
}

test "notices alone don't fail the survey" {
  lines: List<Str> = [
    "en/base/1x/a.png",
    "en/base/2x/a.png",
    "de/base -> ../en/base",
    "de/seas -> gone",
    "de/old.png = en/base/1x/a.png",
    "de/vendor -> /mnt/vendor",
    "de/\u{1b}[2J.png empty",
  ]
  expect report_on("A,,a.png,,,", lines) == """
    PASSED. Combinations missing: 0 of 4. Hidden decks failing: 0 of 0.

    Links into another language
      de/base -> en/base
      en/base/1x/a.png = de/old.png (hard links)

    Broken links
      de/seas -> gone

    Links out of the art folder
      de/vendor -> /mnt/vendor

    Empty placeholders
      de/\u{fffd}[2J.png

    Unused pictures
      en/base/2x/a.png (something else always comes first)
      de/old.png

    """
}

test "each missing combination is listed under its cause" {
  lines: List<Str> = [
    "en/seas/1x/a.png pipe",
    "de/base/1x/a.png -> ../../todo",
    "de/todo empty",
    "en/base/1x/b.png",
  ]
  expect report_on("A,,a.png,b.png,yes,", lines).contains("""
    Missing combinations
      A, face: no folder has a.png
        in en: classic/phone
      A, face: en/seas/1x/a.png isn't a regular file
        in en: voyage/phone
      A, face: de/base/1x/a.png -> de/todo is an empty placeholder
        in de: classic/phone, voyage/phone
      A, back: it bears text, and en/base/1x/b.png isn't this language's own
        in de: classic/phone, voyage/phone

    """)
}

test "a link out of the art folder is named as the cause" {
  expect report_on("A,seas,a.png,,,", ["en/base/1x/a.png", "de/seas -> /mnt/seas"]).contains("""
    Missing combinations
      A, face: de/seas/1x/a.png leads out of the art folder
        in de: voyage/phone

    """)
}

test "a deck that fails shows which cards can be told apart" {
  rows = """
    A,,face.png,a.png,,events
    B,,face.png,b.png,,events
    C,seas,sea.png,odd.png,,events
    D,seas,sea.png,gone.png,,events
    E,,face.png,a.png,,loot
    F,,face.png,b.png,,loot
    """
  lines: List<Str> = [
    "en/base/1x/face.png",
    "en/base/1x/a.png",
    "en/base/1x/b.png",
    "en/seas/1x/sea.png",
    "en/seas/1x/odd.png",
  ]
  report = report_on(rows, lines)
  expect report.starts_with(
    "FAILED. Combinations missing: 2 of 40. Hidden decks failing: 1 of 2.\n"
  )
  expect report.ends_with("""
    Hidden decks
      events (4 cards) FAILS
        in en: voyage/phone
        in de: voyage/phone
          en/base/1x/a.png: A, B
          en/seas/1x/odd.png: C
          no back: D
      loot (2 cards) passes

    """)
}

test "the work list says what each picture is for, and what to beware of" {
  rows = """
    A,,a.png,back.png,face,events
    B,,b.png,back.png,,events
    C,,b.png,back.png,,events
    """
  lines: List<Str> = [
    "en/base/1x/a.png",
    "en/base/1x/b.png",
    "de/base/1x/a.png -> /game/art/en/base/1x/a.png",
  ]
  expect report_on(rows, lines).contains("""
    Work list, by how many combinations each picture puts right
      12  common/base/1x/back.png  (back of A, B, C)
            must be the same bytes as the other backs in events
       2  de/base/1x/a.png  (face of A)
            delete the link first, or saving will overwrite another picture

    """)
}

test "each deck that a job is for has its own caution" {
  rows = """
    A,,face.png,a.png,,events
    B,,face.png,odd.png,,events
    C,,face.png,new.png,,events
    D,,face.png,a.png,,loot
    E,,face.png,new.png,,loot
    """
  expect report_on(rows, ["en/base/1x/face.png", "en/base/1x/a.png", "en/base/1x/odd.png"])
    .contains("""
        8  common/base/1x/new.png  (back of C, E)
             no one picture can match all the other backs in events
             must be the same bytes as the other backs in loot

      """)
}

test "a job asks to match two decks whose backs have the same bytes" {
  rows = """
    A,,face.png,a.png,,events
    B,,face.png,new.png,,events
    C,,face.png,b.png,,loot
    D,,face.png,new.png,,loot
    """
  lines: List<Str> = ["en/base/1x/face.png", "en/base/1x/a.png", "en/base/1x/b.png"]
  expect report_on(rows, lines).contains("""
      8  common/base/1x/new.png  (back of B, D)
           must be the same bytes as the other backs in events
           must be the same bytes as the other backs in loot

    """)
}

test "the work list can't tell which of two hard links is wrong, and says so" {
  report = report_on("A,,a.png,,yes,", ["en/base/1x/a.png", "de/base/1x/a.png = en/base/1x/a.png"])
  expect report.count("if this name is the rightful one, replace only the others") == 2
}

test "the work list warns of a placeholder that's hard-linked within its own language" {
  lines: List<Str> = ["en/base/1x/a.png empty", "en/base/1x/b.png = en/base/1x/a.png"]
  expect report_on("A,,a.png,,,", lines).contains("""
      4  en/base/1x/a.png  (face of A)
           delete the link first, or saving will overwrite another picture

    Missing combinations
    """)
}

test "the work list owns up to what it can't put right" {
  expect report_on("A,,a.png,,yes,", ["en/base/1x/a.png", "de -> en"]).contains(
    "No picture can put 2 combinations right until the folders or their links are mended."
  )
}
