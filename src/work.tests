import ./sketch { sides_of, small_game, small_order, tree_of }

fn work_for(
  rows: Str,
  lines: [Str],
  order: Fallbacks = small_game(),
  language: Text? = none,
) -> List<Text> {
  sides = sides_of(rows)
  art = tree_of(lines)
  resolved = survey.resolve_all(art, order, sides)
  list = plan(art, order, resolved, Places(resolved, order.views, PictureNames(sides)), language)
  var summary = list.jobs.map(job => {
    "{job.puts_right} {job.path}" + if job.spoils > 0 { " spoils {job.spoils}" } else { "" }
  })

  if list.left_over > 0 { summary.push("{list.left_over} left over") }
  summary
}

test "one shared picture does for a card without text, and each language needs its own with text" {
  expect work_for("A,,a.png,,yes,\nB,seas,b.png,,yes,\nC,,c.png,,,", []) == [
    "4 common/base/1x/c.png",
    "2 de/base/1x/a.png",
    "2 en/base/1x/a.png",
    "1 de/seas/1x/b.png",
    "1 en/seas/1x/b.png",
  ]
}

test "a back counts for every card that has it" {
  expect work_for("A,,a.png,b.png,,\nB,,a.png,b.png,,", ["en/base/2x/a.png"])
    == ["8 common/base/1x/b.png"]
}

test "a picture behind a placeholder would put nothing right" {
  expect work_for("A,,a.png,,,", ["de/base/1x/a.png empty"])
    == ["2 de/base/1x/a.png", "2 en/base/1x/a.png"]
}

test "a placeholder counts for all the links that lead to it" {
  lines: List<Str> = [
    "store/a.png empty",
    "en/base/1x/a.png -> ../../../store/a.png",
    "de/base/1x/a.png -> ../../../store/a.png",
  ]
  expect work_for("A,,a.png,,,", lines) == ["4 store/a.png"]
}

test "a stand-in isn't asked for if it would be a face and a side with another name" {
  (rows, stand_in, is_asked_for) = each(
    ("A,,a.png,,,\nB,,b.png,,,", "todo.png", false),
    ("A,,a.png,b.png,,", "todo.png", false),
    // That ends in a.png, but not as a whole name.
    ("A,,a.png,,,\nB,,b.png,,,", "extra.png", false),
    ("A,,a.png,,,\nB,,b.png,,,\nC,,c.png,,,", "c.png", false),  // It wouldn't put C right.
    ("A,,a.png,,,\nB,,b.png,,,", "a.png", true),
    ("A,,a.png,b.png,,", "b.png", true),
    ("A,,c.png,a.png,,\nB,,c.png,b.png,,", "todo.png", true),
    ("A,,a.png,a.png,,\nB,,a.png,,,", "todo.png", true),
  )
  path = "{each("", "store/")}{stand_in}"
  lines: List<Text> = [
    "{path} empty",
    "en/base/1x/a.png -> ../../../{path}",
    "en/base/1x/b.png -> ../../../{path}",
    "de/base/1x/a.png -> ../../../{path}",
    "de/base/1x/b.png -> ../../../{path}",
  ]
  jobs = work_for(rows, lines.map(line => line[..]))
  expect jobs.any(job => job.ends_with(" {path}")) == is_asked_for
  expect not jobs.any(job => job.ends_with("left over"))
}

test "a reprint that links to its original's placeholder shares its job" {
  lines: List<Str> = ["common/base/1x/a.png empty", "common/base/1x/b.png -> a.png"]
  expect work_for("A,,a.png,,,\nB,,b.png,,,", lines) == ["8 common/base/1x/a.png"]
}

test "a stand-in is ruled out by any language's combinations, but only those that it puts right" {
  lines: List<Str> = [
    "common/todo.png empty",
    "en/base/1x/a.png -> ../../../common/todo.png",
    "de/base/1x/a.png",
    "en/base/1x/b.png",
    "de/base/1x/b.png -> ../../../common/todo.png",
  ]
  expect work_for("A,,a.png,,,\nB,,b.png,,,", lines, language: "en") == ["2 en/base/1x/a.png"]

  // A shared picture can't put German text right.
  expect work_for("A,,a.png,,,\nB,,b.png,,yes,", lines, language: "en") == ["2 common/todo.png"]
}

test "what only a stand-in could put right is left over" {
  lines: List<Str> = [
    "en/base/1x/x -> ../../../store",
    "en/base/1x/y -> ../../../store",
    "store/a.png empty",
    "de -> en",
  ]
  expect work_for("A,,x/a.png,,,\nB,,y/a.png,,,", lines, language: "en")
    == ["1 en/seas/1x/x/a.png", "1 en/seas/1x/y/a.png", "2 left over"]
}

test "no picture can mend a folder that links to another language" {
  expect work_for("A,,a.png,,yes,", ["en/base/1x/a.png", "de -> en"]) == ["2 left over"]
}

test "a picture isn't asked for where a folder should be" {
  lines: List<Str> = ["de/base/1x/a.png -> ../../../common", "en/base/1x/a.png -> ../../../common"]
  expect work_for("A,,a.png,,,", lines) == ["4 en/base/1x/a.png"]
}

test "a picture isn't asked for if its new folder would stop the search at a broken link" {
  target = each("common", "common/", "common/base", "common/base/..")
  lines: List<Text> = ["de/base/1x/a.png -> ../../../{target}"]

  // With common/base/1x/a.png, German would find a folder first.
  expect work_for("A,,a.png,,,", lines.map(line => line[..])) == ["4 en/base/1x/a.png"]
}

test "a picture isn't asked for inside a name that the game tries first" {
  lines: List<Str> = ["de/base/2x -> 1x/a.png", "de/base/1x/b.png"]
  expect work_for("A,,a.png,,yes,", lines) == ["2 de/base/1x/a.png", "2 en/base/1x/a.png"]
  resolved = survey.resolve_all(tree_of(lines), small_game(), sides_of("A,,a.png,,yes,"))
  expect not Places(resolved, small_game().views, PictureNames([])).allows("de/base/1x/a.png/a.png")
}

test "a broken link that the game never tries keeps no picture off the list" {
  link = each(
    "attic/old.png -> ../de",
    "en/base/1x/old.png -> ../../../de",
    "en/base/2x/a.png -> ../../../de",  // Every search stops before this.
  )
  expect work_for("A,,a.png,,yes,", ["en/base/1x/a.png", link]) == ["2 de/base/1x/a.png"]
}

test "a picture isn't asked for if its new folder would hide another card's picture" {
  // With en/base/1x/sea/b.png, the game would find a folder for A, which passes today.
  expect work_for("A,,sea,,,\nB,,sea/b.png,,,", ["common/base/1x/sea"])
    == ["4 common/base/2x/sea/b.png"]
  expect work_for("A,,sea,,,\nB,,sea/b.png,,,", ["common/base/2x/sea"]) == ["4 left over"]
}

test "a picture may be asked for in the folder that a broken folder link is waiting for" {
  expect work_for("A,,a.png,,,", ["en/base -> ../store", "de/base -> ../store", "common empty"])
    == ["4 store/1x/a.png"]
}

test "of two equal pictures, the one that spoils nothing is asked for" {
  edition_first = fallbacks.parse(
    small_order.replace(`"shared"`, `"priority": ["edition", "language", "screen"], "shared"`)
  )
  expect work_for("A,seas,a.png,,yes,", ["de/base/1x/a.png"], edition_first)
    == ["1 en/base/1x/a.png"]
}

test "a picture that would spoil another language says so" {
  lines: List<Str> = ["de/base/2x/a.png", "de/base/1x -> ../../en/base/1x"]
  with_watch = fallbacks.parse(small_order.replace(`["1x", "2x"]`, `["1x", "2x"], "watch": ["1x"]`))

  // Only de classic/phone is spoiled, since the second job comes first for de voyage/phone.
  expect work_for("A,,a.png,,yes,", lines, with_watch)
    == ["4 en/base/1x/a.png spoils 1", "1 de/seas/1x/a.png", "1 left over"]
}

test "one language's list counts only its own combinations, even among those left over" {
  lines: List<Str> = ["en/base/1x/a.png", "de -> en"]
  rows = "A,,a.png,,yes,\nB,,b.png,,,"
  expect work_for(rows, lines, language: "en") == ["2 common/base/1x/b.png"]
  expect work_for(rows, lines, language: "de") == ["2 common/base/1x/b.png", "2 left over"]
}

test "a shared picture comes first only between equal counts, and only for one language" {
  rows = "A,,a.png,,yes,\nB,,b.png,,,\nC,seas,c.png,,,"
  expect work_for(rows, [], language: "de")
    == ["2 common/base/1x/b.png", "2 de/base/1x/a.png", "1 common/seas/1x/c.png"]

  english_only = fallbacks.parse(small_order.replace(`, "de": ["de", "common", "en"]`, ""))
  expect work_for(rows, [], english_only)
    == ["2 en/base/1x/a.png", "2 en/base/1x/b.png", "1 en/seas/1x/c.png"]
}

test "one language's list warns of what it would spoil in another" {
  screen_first = fallbacks.parse(
    small_order
      .replace(`"shared"`, `"priority": ["screen", "language", "edition"], "shared"`)
      .replace(`["1x", "2x"]`, `["1x", "2x"], "watch": ["1x"]`)
  )

  // German passes on phones. On watches it's missing anyway, so those aren't counted.
  expect work_for("A,,a.png,,yes,", ["de/base/2x/a.png"], screen_first, "en")
    == ["4 en/base/1x/a.png spoils 2"]
}

test "between equal counts for one language, being shared outranks spoiling nothing" {
  shared_first = fallbacks.parse(
    small_order.replace(`["de", "common", "en"]`, `["common", "de"]`).replace(`, "2x"`, "")
  )

  // German tries a broken link for A's text, which a shared picture for B would mend.
  lines: List<Str> = ["en/base/1x/a.png", "de/base/1x/a.png", "common/base/1x/a.png -> b.png"]
  expect work_for("A,,a.png,,yes,\nB,,b.png,,,", lines, shared_first, "en")
    == ["2 common/base/1x/b.png spoils 2"]
}

test "one language's list asks for no folder that would stop another's search" {
  // With common/base/1x/a.png, German would find a folder first.
  expect work_for("A,,a.png,,,", ["de/base/1x/a.png -> ../../../common"], language: "en")
    == ["2 en/base/1x/a.png"]
}
