// These tests run the real main on a simulated machine.
import file_details
import io
import sim
import server/scenarios { CommandResult, main_host, run_command, start_command, write_file }
import ./sketch { heading, long_heading, small_order, translated_order }

const command = "cards.csv order.json art"

// Starts with a card, Storm, that has an English picture and no German one.
fn with_game(scene: fn()) {
  card_list = heading + "Storm,seas,storm.png,,face,\n"
  scenarios.run(
    main,
    autostart: false,
    files: [
      ("cards.csv", card_list),
      ("order.json", small_order),
      ("art/en/seas/2x/storm.png", "en"),
    ],
    scene,
  )
}

const english_only = """
  \{
    "languages": \{ "en": ["en"] },
    "editions": \{ "classic": ["base"] },
    "screens": \{ "phone": ["1x"] }
  }
  """

const two_editions = """
  \{
    "languages": \{ "en": ["en"] },
    "editions": \{ "classic": ["base"], "voyage": ["seas", "base"] },
    "screens": \{ "phone": ["1x"] }
  }
  """

const separate_editions = """
  \{
    "languages": \{ "en": ["en"] },
    "editions": \{ "voyage": ["seas", "base"], "solo": ["lone"] },
    "screens": \{ "phone": ["1x"] }
  }
  """

const two_screens = """
  \{
    "languages": \{ "en": ["en"] },
    "editions": \{ "classic": ["base"] },
    "screens": \{ "phone": ["1x", "2x"], "desk": ["2x"] }
  }
  """

const english_and_french = """
  \{
    "languages": \{ "en": ["en", "common"], "fr": ["fr", "common", "en"] },
    "shared": ["common"],
    "editions": \{ "classic": ["base"] },
    "screens": \{ "phone": ["1x"] }
  }
  """

// Starts with just these cards and pictures. Each picture is a path in the art folder and its
// bytes.
fn with_own_game(rows: Str, order: Str, pictures: [(Str, Str)], scene: fn()) {
  scenarios.run(main, autostart: false, () => {
    write_file("cards.csv", heading + rows)
    write_file("order.json", order)
    for (path, contents) in pictures { write_file("art/{path}", contents) }
    scene()
  })
}

fn refusal(message: Str) -> CommandResult {
  CommandResult { exit_code: 2, stderr: "card-art: {message}\n" }
}

test "every combination is listed, and one that's missing fails the survey" with scenarios {
  with_game(() => {
    expect run_command("{command} --print combinations") == CommandResult {
      exit_code: 1,
      stdout: """
        card,side,language,edition,screen,result,found_at,file
        Storm,face,en,voyage,phone,ok,en/seas/2x/storm.png,en/seas/2x/storm.png
        Storm,face,de,voyage,phone,wrong_language,en/seas/2x/storm.png,

        """,
    }

    write_file("art/de/base/1x/storm.png", "de")
    expect run_command(command) == CommandResult {
      stdout: "PASSED. Combinations missing: 0 of 2. Hidden decks failing: 0 of 0.\n",
    }
  })
}

test "doing the work list makes the survey pass" with scenarios {
  with_game(() => {
    expect run_command("{command} --print work") == CommandResult {
      exit_code: 1,
      stdout: "puts_right,picture,for,caution\n1,de/seas/1x/storm.png,face of Storm,\n",
    }

    write_file("art/de/seas/1x/storm.png", "de")
    expect run_command("{command} --print work")
      == CommandResult { stdout: "puts_right,picture,for,caution\n" }
  })
}

test "a link on the disk doesn't get English past the survey" with scenarios {
  with_game(() => {
    main_host().run_function(() => file_details.make_symlink("en", "art/de"))
    expect run_command(command).stdout
      .contains("de/seas/2x/storm.png -> en/seas/2x/storm.png isn't this language's own")
  })
}

test "backs that differ only in their last byte fail the survey" with scenarios {
  with_game(() => {
    write_file(
      "cards.csv",
      heading + "A,seas,storm.png,a.png,,events\nB,seas,storm.png,b.png,,events",
    )
    pattern = "wave".repeat(100_000)
    write_file("art/common/base/1x/a.png", pattern + "1")
    write_file("art/common/base/1x/b.png", pattern + "1")
    expect run_command(command).exit_code == 0
    write_file("art/common/base/1x/b.png", pattern + "2")
    expect run_command(command).exit_code == 1
    main_host().run_function(() => file_details.chmod("art/common/base/1x/b.png", 0))
    expect run_command(command) == refusal("art/common/base/1x/b.png: access is denied")
  })
}

test "a space that nobody can see doesn't take a card out of its deck" with scenarios {
  with_game(() => {
    write_file(
      "cards.csv",
      heading + "A,seas,storm.png,a.png,,events\nB,seas,storm.png,b.png,,events\u{a0}",
    )
    write_file("art/common/base/1x/a.png", "one back")
    write_file("art/common/base/1x/b.png", "another")
    expect run_command(command)
      == refusal("cards.csv: card B: type its hidden deck exactly as card A does, \"events\"")
  })
}

// Two cards of the first deck have one back, and two of the second have another.
fn survey_of_decks(first: Str, second: Str) -> CommandResult {
  rows = """
    A,,f.png,x.png,,{first}
    B,,f.png,x.png,,{first}
    C,,f.png,y.png,,{second}
    D,,f.png,y.png,,{second}
    """
  write_file("cards.csv", heading + rows)
  for (name, contents) in [("f", "face"), ("x", "red"), ("y", "blue")] {
    write_file("art/common/base/1x/{name}.png", contents)
  }

  run_command(command)
}

test "a deck that's typed in two ways doesn't pass in halves" with scenarios {
  (first, second) = each(("Age 1", "Age1"), ("Işık", "IŞIK"))
  with_own_game("", english_and_french, [], () => {
    expect survey_of_decks(first, second)
      == refusal("cards.csv: card C: type its hidden deck exactly as card A does, \"{first}\"")
  })
}

test "digits with a gap between them are separate numbers in a deck's name" with scenarios {
  with_own_game("", english_and_french, [], () => {
    expect survey_of_decks("Age 1 1", "Age 11") == CommandResult {
      stdout: """
        PASSED. Combinations missing: 0 of 16. Hidden decks failing: 0 of 2.

        Hidden decks
          Age 1 1 (2 cards) passes
          Age 11 (2 cards) passes

        """,
    }
  })
}

test "a misspelled deck doesn't let a marked card pass" with scenarios {
  rows = """
    Feast,base,f.png,b.png,no,events
    Raid,base,r.png,b.png,no,events
    Storm,base,s.png,old.png,no,evnets
    """
  pictures: List<(Str, Str)> = [
    ("en/base/1x/f.png", "f"),
    ("en/base/1x/r.png", "r"),
    ("en/base/1x/s.png", "s"),
    ("en/base/1x/b.png", "b"),
    ("en/base/1x/old.png", "old"),
  ]
  with_own_game(rows, two_editions, pictures, () => {
    expect run_command(command)
      == refusal("cards.csv: card Storm: no other card is in its hidden deck, \"evnets\"")
  })
}

test "a deck of two is accepted, though an edition has only one of them" with scenarios {
  rows = "Feast,base,f.png,b.png,no,events\nStorm,seas,s.png,b.png,no,events"
  pictures: List<(Str, Str)> = [
    ("en/base/1x/f.png", "f"),
    ("en/base/1x/b.png", "b"),
    ("en/seas/1x/s.png", "s"),
  ]
  with_own_game(rows, two_editions, pictures, () => {
    expect run_command(command) == CommandResult {
      stdout: """
        PASSED. Combinations missing: 0 of 6. Hidden decks failing: 0 of 1.

        Hidden decks
          events (2 cards) passes

        """,
    }
  })
}

test "a card that passes with another expansion's face is noticed" with scenarios {
  rows = "Harbour,base,001.png,,face,\nKraken,seas,001.png,,face,"
  with_own_game(rows, two_editions, [("en/base/1x/001.png", "001")], () => {
    expect run_command(command) == CommandResult {
      stdout: """
        PASSED. Combinations missing: 0 of 3. Hidden decks failing: 0 of 0.

        Faces shared between expansions
          001.png: Harbour (base), Kraken (seas)

        """,
    }
  })
}

test "shared faces come after the decks, by the first card that each line lists" with scenarios {
  rows = """
    Hermit,lone,z.png,,no,
    Coin,,m.png,,no,
    Ship,seas,z.png,b.png,no,events
    Cart,base,z.png,b.png,no,events
    Wagon,base,z.png,,no,
    Pearl,seas,m.png,,no,
    """
  pictures: List<(Str, Str)> = [
    ("en/base/1x/z.png", "z"),
    ("en/base/1x/m.png", "m"),
    ("en/base/1x/b.png", "b"),
    ("en/base/1x/spare.png", "spare"),
    ("en/lone/1x/z.png", "z"),
    ("en/lone/1x/m.png", "m"),
  ]
  with_own_game(rows, separate_editions, pictures, () => {
    expect run_command(command) == CommandResult {
      stdout: """
        PASSED. Combinations missing: 0 of 9. Hidden decks failing: 0 of 1.

        Hidden decks
          events (2 cards) passes

        Faces shared between expansions
          m.png: Coin (every edition), Pearl (seas)
          z.png: Ship (seas), Cart (base), Wagon (base)

        Unused pictures
          en/base/1x/spare.png

        """,
    }
  })
}

test "a face isn't shared within an expansion, across editions or with a back" with scenarios {
  rows = """
    Cart,base,001.png,b.png,no,
    Wagon,base,001.png,b.png,no,
    Hermit,lone,001.png,,no,
    Ship,seas,b.png,001.png,no,
    """
  pictures: List<(Str, Str)> = [
    ("en/base/1x/001.png", "001"),
    ("en/base/1x/b.png", "b"),
    ("en/lone/1x/001.png", "001"),
  ]
  with_own_game(rows, separate_editions, pictures, () => {
    expect run_command(command) == CommandResult {
      stdout: "PASSED. Combinations missing: 0 of 7. Hidden decks failing: 0 of 0.\n",
    }
  })
}

// Feast has a back for phones and one for desks. Storm, in the same deck, has neither.
fn with_two_sizes_of_back(text_mark: Str, phone_back: Str, scene: fn()) {
  rows = "Feast,base,f.png,fb.png,{text_mark},events\nStorm,base,s.png,sb.png,{text_mark},events"
  pictures: List<(Str, Str)> = [
    ("en/base/2x/f.png", "f"),
    ("en/base/2x/s.png", "s"),
    ("en/base/1x/fb.png", phone_back),
    ("en/base/2x/fb.png", "large"),
  ]
  with_own_game(rows, two_screens, pictures, scene)
}

test "a job doesn't ask one picture to match two different backs" with scenarios {
  with_two_sizes_of_back("no", "small", () => {
    expect run_command(command) == CommandResult {
      exit_code: 1,
      stdout: """
        FAILED. Combinations missing: 2 of 8. Hidden decks failing: 1 of 1.

        Work list, by how many combinations each picture puts right
          2  en/base/2x/sb.png  (back of Storm)
               no one picture can match all the other backs in events

        Missing combinations
          Storm, back: no folder has sb.png
            in en: classic/phone, classic/desk

        Hidden decks
          events (2 cards) FAILS
            in en: classic/phone
              en/base/1x/fb.png: Feast
              no back: Storm
            in en: classic/desk
              en/base/2x/fb.png: Feast
              no back: Storm

        """,
    }
  })
}

test "a job does ask one picture to match two files with the same bytes" with scenarios {
  with_two_sizes_of_back("no", "large", () => {
    expect run_command("{command} --print work") == CommandResult {
      exit_code: 1,
      stdout: """
        puts_right,picture,for,caution
        2,en/base/2x/sb.png,back of Storm,must be the same bytes as the other backs in events

        """,
    }
  })
}

test "a job's caution goes by the backs in the settings that it counts" with scenarios {
  with_two_sizes_of_back("back", "small", () => {
    write_file("order.json", two_screens.replace(`["en"]`, `["en"], "de": ["de"]`))
    write_file("art/de/base/2x/f.png", "f")
    write_file("art/de/base/2x/s.png", "s")
    write_file("art/de/base/2x/fb.png", "gross")
    expect run_command("{command} --print work") == CommandResult {
      exit_code: 1,
      stdout: """
        puts_right,picture,for,caution
        2,de/base/2x/sb.png,back of Storm,must be the same bytes as the other backs in events
        2,en/base/2x/sb.png,back of Storm,no one picture can match all the other backs in events

        """,
    }
  })
}

test "a job's caution leaves out the settings that an earlier job counts" with scenarios {
  with_two_sizes_of_back("no", "small", () => {
    // The second picture would do for phones too, where Feast has the small back.
    write_file("order.json", two_screens.replace(`"desk"`, `"watch": ["1x"], "desk"`))
    write_file("art/en/base/1x/f.png", "f")
    write_file("art/en/base/1x/s.png", "s")
    expect run_command("{command} --print work").stdout == """
      puts_right,picture,for,caution
      2,en/base/1x/sb.png,back of Storm,must be the same bytes as the other backs in events
      1,en/base/2x/sb.png,back of Storm,must be the same bytes as the other backs in events

      """
  })
}

test "a job doesn't ask one picture to match two decks whose backs differ" with scenarios {
  rows = """
    Feast,base,f.png,red.png,no,events
    Raid,base,f.png,new.png,no,events
    Gold,base,f.png,blue.png,no,loot
    Gem,base,f.png,new.png,no,loot
    """
  pictures: List<(Str, Str)> = [
    ("en/base/1x/f.png", "f"),
    ("en/base/1x/red.png", "red"),
    ("en/base/1x/blue.png", "blue"),
  ]
  with_own_game(rows, english_only, pictures, () => {
    expect run_command(command) == CommandResult {
      exit_code: 1,
      stdout: """
        FAILED. Combinations missing: 2 of 8. Hidden decks failing: 2 of 2.

        Work list, by how many combinations each picture puts right
          2  en/base/1x/new.png  (back of Raid, Gem)
               needs a separate picture for each of events, loot

        Missing combinations
          Raid, back: no folder has new.png
            in en: classic/phone
          Gem, back: no folder has new.png
            in en: classic/phone

        Hidden decks
          events (2 cards) FAILS
            in en: classic/phone
              en/base/1x/red.png: Feast
              no back: Raid
          loot (2 cards) FAILS
            in en: classic/phone
              en/base/1x/blue.png: Gold
              no back: Gem

        """,
    }
  })
}

test "faces that link to one stand-in get a job each" with scenarios {
  with_own_game("A,,a.png,,no,\nB,,b.png,,no,\nC,,c.png,,no,", english_and_french, [], () => {
    main_host().run_function(() => {
      io.make_folders("art/common/base/1x")
      for name in ["a", "b", "c"] {
        file_details.make_symlink("../../todo.png", "art/common/base/1x/{name}.png")
      }
    })

    if each(true, false) { write_file("art/common/todo.png", "") }
    caution = "\"delete the link first, or saving will overwrite another picture\""
    expect run_command("{command} --print work") == CommandResult {
      exit_code: 1,
      stdout: """
        puts_right,picture,for,caution
        2,common/base/1x/a.png,face of A,{caution}
        2,common/base/1x/b.png,face of B,{caution}
        2,common/base/1x/c.png,face of C,{caution}

        """,
    }
  })
}

test "faces with one picture name share a job" with scenarios {
  rows = "Raid,base,raid.png,,no,\nRaid again,base,raid.png,,no,"
  with_own_game(rows, english_and_french, [("common/base/1x/raid.png", "")], () => {
    expect run_command("{command} --print work") == CommandResult {
      exit_code: 1,
      stdout: """
        puts_right,picture,for,caution
        4,common/base/1x/raid.png,"face of Raid, Raid again",

        """,
    }
  })
}

test "a language that's among its own sources is refused" with scenarios {
  order = translated_order.replace(`"es": "en"`, `"en": "es", "es": "pt"`)
  with_own_game("Feast,base,feast.png,,face,", order, [("en/base/1x/feast.png", "Feast")], () => {
    expect run_command(command)
      == refusal("order.json: translated_from: es is among its own sources")
  })
}

// Feast has text, and is drawn in English and Portuguese. Its Spanish picture is left to the test.
fn with_feast(scene: fn()) {
  pictures: List<(Str, Str)> = [("en/base/1x/feast.png", "Feast"), ("pt/base/1x/feast.png", "Ceia")]
  with_own_game("Feast,base,feast.png,,face,", translated_order, pictures, scene)
}

test "a copy of a source's picture is missing until its bytes change" with scenarios {
  with_feast(() => {
    write_file("art/es/base/1x/feast.png", "Feast")
    expect run_command("{command} --print combinations") == CommandResult {
      exit_code: 1,
      stdout: """
        card,side,language,edition,screen,result,found_at,file
        Feast,face,en,classic,phone,ok,en/base/1x/feast.png,en/base/1x/feast.png
        Feast,face,es,classic,phone,untranslated,es/base/1x/feast.png,
        Feast,face,pt,classic,phone,ok,pt/base/1x/feast.png,pt/base/1x/feast.png

        """,
    }

    write_file("art/es/base/1x/feast.png", "Festa")
    expect run_command(command).exit_code == 0
  })
}

test "a copy behind a link is named with the link, and counts as used" with scenarios {
  with_feast(() => {
    write_file("art/es/base/1x/old.png", "Feast")
    main_host().run_function(() => file_details.make_symlink("old.png", "art/es/base/1x/feast.png"))
    expect run_command(command).stdout.ends_with("""
      Missing combinations
        Feast, face: it bears text, and es/base/1x/feast.png -> es/base/1x/old.png is a copy of en/base/1x/feast.png
          in es: classic/phone

      """)
  })
}

test "a link in a source's folder isn't followed to an original" with scenarios {
  with_feast(() => {
    write_file("art/es/base/1x/feast.png", "Fiesta")
    target: Path = each("../es", "../es/base/1x/feast.png")
    main_host().run_function(() => file_details.make_symlink(target, "art/en/spanish.png"))
    expect run_command(command).exit_code == 0
  })
}

test "a source's folder that's a link is refused, wherever it leads" with scenarios {
  pictures: List<(Str, Str)> = [
    ("v2/base/1x/feast.png", "Feast"),
    ("pt/base/1x/feast.png", "Feast"),
  ]
  with_own_game("Feast,base,feast.png,,face,", translated_order, pictures, () => {
    source = each("en", "es")
    target: Path = each("v2", "gone", "/mnt/art")
    main_host().run_function(() => file_details.make_symlink(target, "art/{source}"))
    expect run_command(command + each("", "/", " --language en", " --language pt"))
      == refusal("art/{source}: a source's folder can't be a symbolic link")
  })
}

test "a file that can't be read stops the survey only if it could be a match" with scenarios {
  with_feast(() => {
    write_file("art/es/base/1x/feast.png", "Fiesta")
    write_file("art/en/draft.png", "Supper!")
    locked: Path = each("art/en/draft.png", "art/es/base/1x/feast.png")
    main_host().run_function(() => file_details.chmod(locked, 0))
    expect run_command(command).exit_code == 0

    main_host().run_function(() => file_details.chmod(locked, 0o644))
    write_file("art/en/draft.png", "Supper")
    main_host().run_function(() => file_details.chmod(locked, 0))
    expect run_command(command) == refusal("{locked.display()}: access is denied")
  })
}

test "a language may match a source only if every one on the way is listed" with scenarios {
  card_list = """
    card,expansion,face,back,text,hidden_deck,face_same_in
    A,base,a.png,,face,,es ; pt;
    B,base,b.png,,face,,es
    C,base,c.png,,face,,pt
    D,base,d.png,,face,,pt
    E,base,e.png,,face,,
    F,base,f.png,,face,,pt
    """
  with_own_game("", translated_order, [], () => {
    write_file("cards.csv", card_list)

    // Each letter is the whole of a card's picture, in English, Spanish and then Portuguese.
    for letters in ["A A A", "B B B", "C c c", "D d D", "E e e", "F f"] {
      for at, letter in letters.words().list() {
        write_file("art/{["en", "es", "pt"][at]}/base/1x/{letter.lower_ascii()}.png", letter)
      }
    }

    expect run_command("{command} --print combinations") == CommandResult {
      exit_code: 1,
      stdout: """
        card,side,language,edition,screen,result,found_at,file
        A,face,en,classic,phone,ok,en/base/1x/a.png,en/base/1x/a.png
        A,face,es,classic,phone,ok,es/base/1x/a.png,es/base/1x/a.png
        A,face,pt,classic,phone,ok,pt/base/1x/a.png,pt/base/1x/a.png
        B,face,en,classic,phone,ok,en/base/1x/b.png,en/base/1x/b.png
        B,face,es,classic,phone,ok,es/base/1x/b.png,es/base/1x/b.png
        B,face,pt,classic,phone,untranslated,pt/base/1x/b.png,
        C,face,en,classic,phone,ok,en/base/1x/c.png,en/base/1x/c.png
        C,face,es,classic,phone,ok,es/base/1x/c.png,es/base/1x/c.png
        C,face,pt,classic,phone,ok,pt/base/1x/c.png,pt/base/1x/c.png
        D,face,en,classic,phone,ok,en/base/1x/d.png,en/base/1x/d.png
        D,face,es,classic,phone,ok,es/base/1x/d.png,es/base/1x/d.png
        D,face,pt,classic,phone,untranslated,pt/base/1x/d.png,
        E,face,en,classic,phone,ok,en/base/1x/e.png,en/base/1x/e.png
        E,face,es,classic,phone,ok,es/base/1x/e.png,es/base/1x/e.png
        E,face,pt,classic,phone,untranslated,pt/base/1x/e.png,
        F,face,en,classic,phone,ok,en/base/1x/f.png,en/base/1x/f.png
        F,face,es,classic,phone,ok,es/base/1x/f.png,es/base/1x/f.png
        F,face,pt,classic,phone,wrong_language,es/base/1x/f.png,

        """,
    }
  })
}

test "the card list doesn't excuse a link into another language" with scenarios {
  with_feast(() => {
    write_file("cards.csv", long_heading + "Feast,base,feast.png,,face,,es,")
    write_file("order.json", translated_order.replace(`"pt": "es"`, `"pt": "en"`))
    main_host().run_function(() => file_details.make_symlink("en", "art/es"))
    expect run_command("{command} --print combinations").stdout
      .contains("Feast,face,es,classic,phone,wrong_language,es/base/1x/feast.png,\n")
  })
}

test "a side without text can't be listed as the same" with scenarios {
  with_feast(() => {
    rows = "Feast,base,feast.png,,face,,es,\nHarbour,base,feast.png,feast.png,face,,,es"
    write_file("cards.csv", long_heading + rows)
    expect run_command(command)
      == refusal("cards.csv: card Harbour: back_same_in lists es, but it has no text on its back")
  })
}

test "a job that replaces a copy names its original" with scenarios {
  pictures: List<(Str, Str)> = [
    ("en/base/1x/feast.png", "Feast"),
    ("en/archive/z.png", "Feast"),
    ("es/base/1x/feast.png", "Feast"),
    ("pt/base/1x/feast.png", "Feast"),
    ("en/base/1x/raid.png", "Raid"),
    ("es/base/1x/raid.png", "Asalto"),
    ("pt/base/1x/raid.png", "Asalto"),
  ]
  rows = "Feast,base,feast.png,,face,\nRaid,base,raid.png,,face,"
  with_own_game(rows, translated_order, pictures, () => {
    expect run_command("{command} --print work") == CommandResult {
      exit_code: 1,
      stdout: """
        puts_right,picture,for,caution
        1,es/base/1x/feast.png,face of Feast,still a copy of en/archive/z.png
        1,pt/base/1x/feast.png,face of Feast,still a copy of en/archive/z.png
        1,pt/base/1x/raid.png,face of Raid,still a copy of es/base/1x/raid.png

        """,
    }
  })
}

test "a job that replaces only a link to a copy doesn't call it one" with scenarios {
  with_feast(() => {
    write_file("art/es/base/1x/old.png", "Feast")
    main_host().run_function(() => file_details.make_symlink("old.png", "art/es/base/1x/feast.png"))
    expect run_command(command).stdout.contains("""
        1  es/base/1x/feast.png  (face of Feast)
             delete the link first, or saving will overwrite another picture

      """)
  })
}

test "a job asks to match its deck, even if that would make it a copy" with scenarios {
  rows = "Feast,base,a.png,text.png,back,events\nRaid,base,a.png,plain.png,,events"
  pictures: List<(Str, Str)> = [
    ("en/base/1x/a.png", "a"),
    ("en/base/1x/text.png", "Event"),
    ("en/base/1x/plain.png", "Event"),
  ]
  with_own_game(rows, translated_order, pictures, () => {
    expect run_command("{command} --print work").stdout.contains(
      "1,es/base/1x/text.png,back of Feast,must be the same bytes as the other backs in events\n"
    )
    write_file("art/es/base/1x/text.png", "Event")
    expect run_command("{command} --print combinations").stdout
      .contains("Feast,back,es,classic,phone,untranslated,")
  })
}

test "the report says how far a translation has come" with scenarios {
  rows = """
    Feast,base,feast.png,,face,
    Raid,base,raid.png,,face,
    Storm,base,storm.png,,face,
    Market,base,market.png,,face,
    Harbour,base,harbour.png,,no,
    """
  order = """
    \{
      "languages": \{ "en": ["en"], "fr": ["fr", "en"] },
      "editions": \{ "classic": ["base"] },
      "screens": \{ "phone": ["1x", "2x"], "tablet": ["2x"], "desk": ["2x"] },
      "translated_from": \{ "fr": "en" }
    }
    """
  pictures: List<(Str, Str)> = [
    ("en/base/1x/feast.png", "Feast"),
    ("en/base/2x/feast.png", "FEAST"),
    ("fr/base/1x/feast.png", "Repas"),
    ("fr/base/2x/feast.png", "FEAST"),
    ("en/base/2x/raid.png", "RAID"),
    ("fr/base/2x/raid.png", "RAZZIA"),
    ("en/base/2x/storm.png", "STORM"),
    ("en/old/gale.png", "GALE"),
    ("fr/base/2x/storm.png", "GALE"),
    ("en/base/2x/market.png", "MARKET"),
    ("fr/base/2x/market.png", "MARCHE"),
    ("fr/base/1x/market.png", ""),
    ("en/base/2x/harbour.png", "boats"),
    ("fr/base/2x/harbour.png", "boats"),
  ]
  with_own_game(rows, order, pictures, () => {
    expect run_command(command) == CommandResult {
      exit_code: 1,
      stdout: """
        FAILED. Combinations missing: 6 of 30. Hidden decks failing: 0 of 0.

        Translations
          fr from en: 1 of 4 done, 2 still copied

        Work list, by how many combinations each picture puts right
          3  fr/base/2x/storm.png  (face of Storm)
               still a copy of en/old/gale.png
          2  fr/base/2x/feast.png  (face of Feast)
               still a copy of en/base/2x/feast.png
          1  fr/base/1x/market.png  (face of Market)

        Missing combinations
          Feast, face: it bears text, and fr/base/2x/feast.png is a copy of en/base/2x/feast.png
            in fr: classic/tablet, classic/desk
          Storm, face: it bears text, and fr/base/2x/storm.png is a copy of en/old/gale.png
            in fr: classic/phone, classic/tablet, classic/desk
          Market, face: fr/base/1x/market.png is an empty placeholder
            in fr: classic/phone

        Empty placeholders
          fr/base/1x/market.png

        Unused pictures
          en/old/gale.png

        """,
    }
  })
}

test "a back that's still a copy fails its deck" with scenarios {
  rows =
    "Feast,base,feast.png,event.png,back,events,,\nKraken,base,kraken.png,old.png,yes,events,de,"
  order = """
    \{
      "languages": \{ "en": ["en"], "de": ["de", "en"] },
      "editions": \{ "classic": ["base"] },
      "screens": \{ "phone": ["1x"] },
      "translated_from": \{ "de": "en" }
    }
    """
  pictures: List<(Str, Str)> = [
    ("en/base/1x/feast.png", "table"),
    ("en/base/1x/kraken.png", "Kraken"),
    ("de/base/1x/kraken.png", "Kraken"),
    ("en/base/1x/event.png", "Event"),
    ("en/base/1x/old.png", "Event"),
    ("de/base/1x/event.png", "Ereignis"),
    ("de/base/1x/old.png", "Event"),
  ]
  with_own_game("", order, pictures, () => {
    write_file("cards.csv", long_heading + rows)
    expect run_command(command) == CommandResult {
      exit_code: 1,
      stdout: """
        FAILED. Combinations missing: 1 of 8. Hidden decks failing: 1 of 1.

        Translations
          de from en: 2 of 3 done, 1 still copied

        Work list, by how many combinations each picture puts right
          1  de/base/1x/old.png  (back of Kraken)
               still a copy of en/base/1x/event.png
               must be the same bytes as the other backs in events

        Missing combinations
          Kraken, back: it bears text, and de/base/1x/old.png is a copy of en/base/1x/event.png
            in de: classic/phone

        Hidden decks
          events (2 cards) FAILS
            in de: classic/phone
              de/base/1x/event.png: Feast
              no back: Kraken

        """,
    }
  })
}

test "a language may match any that isn't its source, and keeps its place" with scenarios {
  order = """
    \{
      "languages": \{ "en": ["en"], "fr": ["fr"], "en-GB": ["en-GB"], "de": ["de"] },
      "editions": \{ "classic": ["base"] },
      "screens": \{ "phone": ["1x"] },
      "translated_from": \{ "de": "en", "fr": "en" }
    }
    """
  pictures: List<(Str, Str)> = [
    ("en/base/1x/taxi.png", "Cab"),
    ("fr/base/1x/taxi.png", "Taxi"),
    ("en-GB/base/1x/taxi.png", "Cab"),
    ("de/base/1x/taxi.png", "Taxi"),
    ("en/base/1x/bonus.png", "Bonus"),
    ("fr/base/1x/bonus.png", "Bonus"),
    ("en-GB/base/1x/bonus.png", "Bonus"),
    ("de/base/1x/bonus.png", "Bonus"),
  ]
  with_own_game("", order, pictures, () => {
    write_file("cards.csv", long_heading + "Taxi,base,taxi.png,bonus.png,yes,,,de;fr")
    expect run_command(command) == CommandResult {
      stdout: """
        PASSED. Combinations missing: 0 of 8. Hidden decks failing: 0 of 0.

        Translations
          fr from en: 2 of 2 done, 0 still copied
          de from en: 2 of 2 done, 0 still copied

        """,
    }
  })
}

// French is finished. Spanish has a copy and a placeholder.
fn with_unfinished_spanish(scene: fn()) {
  rows = """
    Feast,base,feast.png,,face,
    Raid,base,raid.png,,face,
    Storm,base,storm.png,,face,
    Harbour,base,harbour.png,,no,
    """
  order = """
    \{
      "languages": \{
        "en": ["en", "common"], "fr": ["fr", "common", "en"], "es": ["es", "common", "en"]
      },
      "shared": ["common"],
      "editions": \{ "classic": ["base"] },
      "screens": \{ "phone": ["1x", "2x"], "desk": ["2x"] },
      "translated_from": \{ "fr": "en", "es": "en" }
    }
    """
  pictures: List<(Str, Str)> = [
    ("common/base/2x/harbour.png", "boats"),
    ("en/base/2x/feast.png", "FEAST"),
    ("en/base/2x/raid.png", "RAID"),
    ("en/base/2x/storm.png", "STORM"),
    ("fr/base/2x/feast.png", "REPAS"),
    ("fr/base/2x/raid.png", "RAZZIA"),
    ("fr/base/2x/storm.png", "ORAGE"),
    ("es/base/2x/feast.png", "FEAST"),
    ("es/base/2x/raid.png", "ASALTO"),
    ("es/base/1x/raid.png", ""),
    ("es/base/2x/storm.png", "TORMENTA"),
  ]
  with_own_game(rows, order, pictures, scene)
}

test "a finished language passes while another is unfinished" with scenarios {
  with_unfinished_spanish(() => {
    expect run_command("{command} --language fr") == CommandResult {
      stdout: """
        PASSED for fr. Combinations missing: 0 of 8. Hidden decks failing: 0 of 0.

        Translations
          fr from en: 3 of 3 done, 0 still copied

        """,
    }

    expect run_command(command).exit_code == 1
  })
}

test "one language's report has only its own work and missing combinations" with scenarios {
  with_unfinished_spanish(() => {
    expect run_command("{command} --language es") == CommandResult {
      exit_code: 1,
      stdout: """
        FAILED for es. Combinations missing: 3 of 8. Hidden decks failing: 0 of 0.

        Translations
          es from en: 1 of 3 done, 1 still copied

        Work list, by how many combinations each picture puts right
          2  es/base/2x/feast.png  (face of Feast)
               still a copy of en/base/2x/feast.png
          1  es/base/1x/raid.png  (face of Raid)

        Missing combinations
          Feast, face: it bears text, and es/base/2x/feast.png is a copy of en/base/2x/feast.png
            in es: classic/phone, classic/desk
          Raid, face: es/base/1x/raid.png is an empty placeholder
            in es: classic/phone

        Empty placeholders
          es/base/1x/raid.png

        """,
    }
  })
}

test "one language's sheet has only its own combinations" with scenarios {
  with_unfinished_spanish(() => {
    expect run_command("{command} --print combinations --language fr") == CommandResult {
      stdout: """
        card,side,language,edition,screen,result,found_at,file
        Feast,face,fr,classic,phone,ok,fr/base/2x/feast.png,fr/base/2x/feast.png
        Feast,face,fr,classic,desk,ok,fr/base/2x/feast.png,fr/base/2x/feast.png
        Raid,face,fr,classic,phone,ok,fr/base/2x/raid.png,fr/base/2x/raid.png
        Raid,face,fr,classic,desk,ok,fr/base/2x/raid.png,fr/base/2x/raid.png
        Storm,face,fr,classic,phone,ok,fr/base/2x/storm.png,fr/base/2x/storm.png
        Storm,face,fr,classic,desk,ok,fr/base/2x/storm.png,fr/base/2x/storm.png
        Harbour,face,fr,classic,phone,ok,common/base/2x/harbour.png,common/base/2x/harbour.png
        Harbour,face,fr,classic,desk,ok,common/base/2x/harbour.png,common/base/2x/harbour.png

        """,
    }
  })
}

test "one language's work list has wordless art drawn in a shared folder" with scenarios {
  rows = "Feast,base,feast.png,,face,\nKraken,seas,kraken.png,,no,\nStorm,seas,storm.png,,face,"
  order = small_order.replace(`["1x", "2x"]`, `["1x", "2x"], "desk": ["2x"]`)
  with_own_game(rows, order, [("en/base/2x/feast.png", "FEAST")], () => {
    expect run_command("{command} --language de --print work") == CommandResult {
      exit_code: 1,
      stdout: """
        puts_right,picture,for,caution
        4,de/base/2x/feast.png,face of Feast,
        2,common/seas/2x/kraken.png,face of Kraken,
        2,de/seas/2x/storm.png,face of Storm,

        """,
    }
  })
}

test "a deck fails only for the language in which its backs differ" with scenarios {
  rows = "Feast,base,feast.png,a.png,back,events\nRaid,base,raid.png,b.png,back,events"
  order = """
    \{
      "languages": \{ "en": ["en", "common"], "de": ["de", "common", "en"] },
      "shared": ["common"],
      "editions": \{ "classic": ["base"] },
      "screens": \{ "phone": ["1x"] },
      "translated_from": \{ "de": "en" }
    }
    """
  pictures: List<(Str, Str)> = [
    ("common/base/1x/feast.png", "table"),
    ("common/base/1x/raid.png", "ships"),
    ("en/base/1x/a.png", "Event"),
    ("en/base/1x/b.png", "Event"),
    ("de/base/1x/a.png", "Ereignis"),
    ("de/base/1x/b.png", "Vorfall"),
  ]
  with_own_game(rows, order, pictures, () => {
    expect run_command("{command} --language en") == CommandResult {
      stdout: """
        PASSED for en. Combinations missing: 0 of 4. Hidden decks failing: 0 of 1.

        Hidden decks
          events (2 cards) passes

        """,
    }

    expect run_command("{command} --language de") == CommandResult {
      exit_code: 1,
      stdout: """
        FAILED for de. Combinations missing: 0 of 4. Hidden decks failing: 1 of 1.

        Translations
          de from en: 2 of 2 done, 0 still copied

        Hidden decks
          events (2 cards) FAILS
            in de: classic/phone
              de/base/1x/a.png: Feast
              de/base/1x/b.png: Raid

        """,
    }
  })
}

test "one language's notices are of its own folder and the shared ones" with scenarios {
  rows = "Feast,base,feast.png,,face,\nHarbour,base,001.png,,no,\nKraken,seas,001.png,,no,"
  order = """
    \{
      "languages": \{
        "en": ["en", "common"], "fr": ["fr", "common", "en"], "fr-CA": ["fr-CA", "common", "en"]
      },
      "shared": ["common"],
      "editions": \{ "voyage": ["seas", "base"] },
      "screens": \{ "phone": ["1x"] }
    }
    """
  pictures: List<(Str, Str)> = [
    ("common/seas/1x/001.png", "kraken"),
    ("common/base/1x/sketch.png", "sketch"),
    ("common/base/1x/todo.png", ""),
    ("en/base/1x/feast.png", "Feast"),
    ("en/base/1x/draft.png", "Draft"),
    ("en/base/1x/later.png", ""),
    ("fr/base/1x/feast.png", "Repas"),
    ("fr/base/1x/brouillon.png", "Brouillon"),
    ("fr-CA/base/1x/feast.png", ""),
    ("fr-CA/base/1x/essai.png", "Essai"),
    ("old/base/1x/feast.png", "Old"),
  ]
  with_own_game(rows, order, pictures, () => {
    expect run_command("{command} --language fr") == CommandResult {
      stdout: """
        PASSED for fr. Combinations missing: 0 of 3. Hidden decks failing: 0 of 0.

        Faces shared between expansions
          001.png: Harbour (base), Kraken (seas)

        Empty placeholders
          common/base/1x/todo.png

        Unused pictures
          common/base/1x/sketch.png
          fr/base/1x/brouillon.png

        """,
    }
  })
}

test "a name that isn't exactly a language is refused" with scenarios {
  with_game(() => {
    name = each("common", "DE", "d", "de-AT", "de/", "en,de", "")
    expect run_command("{command} --language={name} --print {each(Output.all).name}")
      == refusal("--language: \"{name}\" isn't one of en, de")
  })
}

test "a second --language is refused, however it's written" with scenarios {
  options = each(
    "--language en --language fr",
    "--language=fr --print work --language fr",
    "--language fr --language=xx --language fr",
  )
  rows = "Feast,base,feast.png,,face,"
  with_own_game(rows, english_and_french, [("fr/base/1x/feast.png", "REPAS")], () => {
    answer = run_command("{command} {options}")
    expect answer.exit_code == 2 and answer.stdout == ""
    expect answer.stderr.contains("--language")
  })
}

test "--print may still be repeated, and a file may be called --language" with scenarios {
  with_game(() => {
    work = run_command("{command} --language de --print work")
    expect work.exit_code == 1
    expect run_command("{command} --print report --language de --print work") == work
    write_file("--language", small_order)
    expect run_command("--language de --print work -- cards.csv --language art") == work
  })
}

// One option on the command line. A value is either joined to its option by =, or follows it.
type Typed = language(Asked, is_joined: Bool) | print(Output)

table Asked | is_ready: Bool {
  en        | true
  fr        | true
  es        | false
  xx        | false
}

test "a survey exits with 0 only if every language that it was asked for passes" (
  typed: List<Typed>,
) with scenarios {
  words = typed.map(option => match option {
    :language(asked, is_joined) => "--language{if is_joined { "=" } else { " " }}{asked.name}"
    :print(output) => "--print {output.name}"
  })

  asked = typed.filter_map(option => if option is :language(name, _) { some(name) } else { none })
  with_unfinished_spanish(() => {
    exit_code = run_command("{command} {words.join(" ")}").exit_code
    if exit_code == 0 {
      expect not asked.is_empty() and asked.all(name => name.is_ready)
    }

    if asked is [only] and only.is_ready { expect exit_code == 0 }
  })
}

test "another language's mistake, or a file of its that can't be read, still stops the survey"
    with scenarios {
  with_unfinished_spanish(() => {
    french = "{command} --language fr"
    main_host().run_function(() => file_details.chmod("art/es/base/2x/feast.png", 0))
    expect run_command(french) == refusal("art/es/base/2x/feast.png: access is denied")
    write_file("cards.csv", long_heading + "Harbour,base,harbour.png,,no,,es,")
    expect run_command(french)
      == refusal("cards.csv: card Harbour: face_same_in lists es, but it has no text on its face")
    write_file("order.json", small_order.replace(`["de", "common", "en"]`, `["en"]`))
    expect run_command("{command} --language en")
      == refusal("order.json: languages: de doesn't list its own folder")
  })
}

test "blank rows are ignored wherever they are, but count as lines" with scenarios {
  pictures: List<(Str, Str)> = [
    ("common/base/1x/harbour.png", "boats"),
    ("common/base/1x/raid.png", "axes"),
  ]
  with_own_game("", english_and_french, pictures, () => {
    harbour = "Harbour,base,harbour.png,,no,\n"
    write_file(
      "cards.csv",
      ",,,,,\n \n{heading} ,,,,,\n{harbour},,\n \nRaid,base,raid.png,,no,\n, ,,,,,,,\n",
    )
    expect run_command(command) == CommandResult {
      stdout: "PASSED. Combinations missing: 0 of 4. Hidden decks failing: 0 of 0.\n",
    }

    write_file("cards.csv", ",,,,,\n{heading}{harbour} ,,,,,\n,base,raid.png,,no,\n")
    expect run_command(command) == refusal("cards.csv: a card has no name, on line 5")
  })
}

test "input that can't be read or understood is named" with scenarios {
  with_game(() => {
    expect run_command("x order.json art") == refusal("x: no such file or folder")
    expect run_command("cards.csv order.json x") == refusal("x: no such file or folder")
    write_file("cards.csv", heading)
    expect run_command(command) == refusal("cards.csv: there are no cards")
    write_file("order.json", small_order.replace(`["common"]`, `["de"]`))
    expect run_command(command) == refusal("order.json: shared: de is a language")
  })
}

test "a folder that can't be listed isn't taken for an empty one" with scenarios {
  with_game(() => {
    write_file("art/de/base/1x/storm.png", "de")
    main_host().run_function(() => file_details.chmod("art/de/base", 0))
    expect run_command(command) == refusal("art/de/base: access is denied")
  })
}

// French has a copy of en/archive/a.png, and English has been redrawn since.
fn with_archived_original(scene: fn()) {
  order = english_and_french.replace(`"shared"`, `"translated_from": { "fr": "en" }, "shared"`)
  pictures: List<(Str, Str)> = [
    ("en/archive/a.png", "old"),
    ("en/base/1x/a.png", "redrawn"),
    ("fr/base/1x/a.png", "old"),
  ]
  with_own_game("A,,a.png,,yes,", order, pictures, scene)
}

// More than a survey of that game makes.
const many_operations = 90

test "renaming a folder during the survey doesn't make a copy pass" with scenarios {
  with_archived_original(() => {
    operation = each(1..=many_operations)
    (answer, renamed) = sim.pause_at_file_operation(
      operation,
      1m,
      () => run_command(command),
      _ => main_host().run_function(() => io.rename("art/en/archive", "art/en/archive-2026")),
    )

    if operation == many_operations { expect renamed is none }
    if answer.exit_code != 1 {
      expect answer == refusal("art/en/archive: no such file or folder")
        or answer == refusal("art/en/archive/a.png: no such file or folder")
    }
  })
}

test "a folder that's swapped for a new one is missed only before the survey first looks at it"
    with scenarios {
  with_archived_original(() => {
    var exit_codes = List<Int>()
    for operation in 1..=many_operations {
      (answer, swapped) = sim.pause_at_file_operation(
        operation,
        1m,
        () => run_command(command),
        _ => main_host().run_function(() => {
          io.rename("art/en/archive", "art/en/older")
          io.make_folders("art/en/archive")
        }),
      )

      exit_codes.push(answer.exit_code)
      if swapped is none { break }
      main_host().run_function(() => io.rename("art/en/older", "art/en/archive"))
    }

    // README.md names that moment, between reading the names in en/ and looking at the first.
    expect exit_codes.count(code => code == 0) == 1
    exit_codes.dedup()
    expect exit_codes == [1, 0, 2, 1]
  })
}

// The report shows all that's in this art folder, so if anything was skipped, it's neither the old
// report nor the new one.
test "whatever is renamed, at any moment, the survey sees it under one name or stops"
    with scenarios {
  with_archived_original(() => {
    write_file("art/en/archive/2025/b.png", "unused")
    main_host().run_function(() => file_details.make_symlink("nowhere", "art/fr/broken.png"))
    names = main_host().run_function(() => io.walk("art", _ => true).map(entry => "{entry.name}"))
    name = names[each(0..names.size)]
    old_answer = run_command(command)
    operation = each(1..=many_operations)
    (answer, renamed) = sim.pause_at_file_operation(
      operation,
      1m,
      () => run_command(command),
      _ => main_host()
        .run_function(() => { io.Folder.open_to_edit("art").rename(name, "{name}-old.png") }),
    )

    if operation == many_operations { expect renamed is none }
    if answer.exit_code == 2 {
      expect answer.stdout == "" and answer.stderr.starts_with("card-art: art/{name}")
    } else {
      expect answer == old_answer or answer == run_command(command)
    }
  })
}

test "a reader that goes away ends the tool with 141" with scenarios {
  with_game(() => {
    process = start_command(command)
    process.close_output()
    expect process.wait_for_exit(1m) == 141
  })
}
