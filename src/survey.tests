import ./sketch { sides_of, small_game, tree_of }

// What one card's face gets in en classic, en voyage, de classic and de voyage.
fn outcomes(row: Str, lines: [Str]) -> List<Text> {
  resolve_all(tree_of(lines), small_game(), sides_of(row))[0].outcomes
    .map(outcome => match outcome {
      none => "-"
      some(:picture(_, file)) => file
      some(:missing(:absent)) => "absent"
      some(:missing(:blocked(_, flaw))) => flaw.name
    })
}

const wordless = "A,,a.png,,no,"
const with_text = "A,,a.png,,yes,"
const english = "en/base/1x/a.png"
const german = "de/base/1x/a.png"

test "a card gets the first picture in each view's order" {
  expect outcomes(wordless, ["en/base/2x/a.png", "en/seas/2x/a.png", "de/seas/1x/a.png"])
    == ["en/base/2x/a.png", "en/seas/2x/a.png", "en/base/2x/a.png", "de/seas/1x/a.png"]
}

test "a card is only missing from the editions that have it" {
  expect outcomes("A,seas,a.png,,,", []) == ["-", "absent", "-", "absent"]
}

test "another language's picture passes only without text, however it's reached" {
  way = each(
    "de/other.png",  // It's reached by falling back.
    "{german} -> ../../../{english}",
    "{german} -> /game/art/{english}",
    "de/base -> ../en/base",
    "de -> en",
    "common -> en",
  )
  expect outcomes(wordless, [english, way]) == [english, english, english, english]
  expect outcomes(with_text, [english, way])
    == [english, english, "wrong_language", "wrong_language"]
}

test "a hard link between languages passes in neither" {
  expect outcomes(with_text, [english, "{german} = {english}"])
    .all(text => text == "wrong_language")
}

test "a side with text can't use a shared picture" {
  expect outcomes(with_text, ["common/base/1x/a.png"]).all(text => text == "wrong_language")
}

test "a file that's only named like a language isn't that language's" {
  lines: List<Str> = ["de", "common/base/1x/a.png -> ../../../de"]
  expect outcomes(with_text, lines).all(text => text == "wrong_language")
}

test "links within a language are fine" {
  lines: List<Str> = ["de/a.png", "de/b.png = de/a.png", "de/base/1x/a.png -> ../../b.png"]
  expect outcomes(with_text, lines) == ["absent", "absent", "de/b.png", "de/b.png"]
}

test "something unfit hides the good picture behind it" {
  (kind, flaw) = each(
    (" empty", "placeholder"),
    (" pipe", "not_a_file"),
    ("/inner.png", "not_a_file"),
    (" -> /etc/a.png", "outside"),
    (" -> ../../../en/base/1x/a.png", "wrong_language"),
  )
  expect outcomes(with_text, [english, german, "de/seas/1x/a.png{kind}"])[2..] == [german, flaw]
}

test "the game falls back past a broken link" {
  target = each("gone.png", "a.png")
  expect outcomes(with_text, [german, "de/seas/1x/a.png -> {target}"])[3] == german
}
