import ./sketch { sides_of, small_game, tree_of }
import ./survey

const card_list = """
  A,base,a.png,old.png,,events
  B,seas,b.png,new.png,,events
  C,base,c.png,c-back.png,,loot
  D,base,d.png,d-back.png,,
  E,seas,e.png,c-back.png,,loot
  """

// Whether each deck fails in en classic, en voyage, de classic and de voyage. Each file is a path
// and a number that stands for its bytes.
fn failures(files: [(Str, u8)]) -> List<(Text, List<Bool>)> {
  art = tree_of(files.map(((path, _)) => path))
  resolved = survey.resolve_all(art, small_game(), sides_of(card_list))
  needed = back_files(resolved)
  var digests = Map<Text, Digest>()
  for (path, contents) in files {
    if needed.has(path) { digests[path] = [contents; 32] }
  }

  check_all(resolved, 4, digests).map(deck => (deck.name, deck.fails_in))
}

test "different files with the same bytes pass, and each deck stands alone" {
  expect failures([
    ("en/base/1x/old.png", 1),
    ("en/seas/2x/new.png", 1),
    ("en/base/1x/c-back.png", 2),
  ]) == [("events", [false, false, false, false]), ("loot", [false, false, false, false])]
}

test "a deck fails only where the odd card is played" {
  files: List<(Str, u8)> = [
    ("en/base/1x/old.png", 1),
    ("en/seas/1x/new.png", 1),
    ("de/base/1x/old.png", 2),
  ]
  expect failures(files)[0].1 == [false, false, false, true]
}

test "a card with no back fails its deck, even in an edition where it's alone" {
  expect failures([("en/base/1x/old.png", 1)])
    == [("events", [false, true, false, true]), ("loot", [true, true, true, true])]
}

test "requests that no one picture can meet become one, where the first stood" {
  matches: Map<Text, Match> = Map.of_pairs([
    ("mixed", Match.no_picture),
    ("undrawn", Match.any_picture),
    ("red", Match.only([1; 32])),
    ("torn", Match.no_picture),
    ("blue", Match.only([2; 32])),
    ("also red", Match.only([1; 32])),
  ])
  expect advise(matches) == [
    :cannot_match("mixed"),
    :needs_separate(["undrawn", "red", "blue", "also red"]),
    :cannot_match("torn"),
  ]
}

test "a deck with no back to go by clashes with no other" {
  matches: Map<Text, Match> =
    Map.of_pairs([("undrawn", Match.any_picture), ("red", Match.only([1; 32]))])
  expect advise(matches) == [:must_match("undrawn"), :must_match("red")]
}
