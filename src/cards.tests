import random
import ./sketch { heading, long_heading, sides_of, small_game }

fn mistake_in(rows: Str, columns: Str = heading) -> Text {
  _ = parse(columns + rows, small_game()) catch e { return e.message }
  "no mistake"
}

test "a card has a face, and may have a back" {
  rows = """
    Map,,map.png,,,
     Storm , seas,storm.png,backs/event.png,face,events
    Raid,,raid.png,b.png,,events

    """
  expect sides_of(rows) == [
    Side { card: "Map", facing: :face, picture: "map.png" },
    Side { card: "Storm", facing: :face, picture: "storm.png", has_text: true, expansion: "seas" },
    Side {
      card: "Storm",
      facing: :back,
      picture: "backs/event.png",
      expansion: "seas",
      hidden_deck: "events",
    },
    Side { card: "Raid", facing: :face, picture: "raid.png" },
    Side { card: "Raid", facing: :back, picture: "b.png", hidden_deck: "events" },
  ]
}

test "the text column says which sides bear text" {
  (mark, expected) = each(
    ("", [false, false]),
    ("no", [false, false]),
    ("face", [true, false]),
    ("back", [false, true]),
    ("Yes", [true, true]),
  )
  expect sides_of("A,,a.png,b.png,{mark},").map(side => side.has_text) == expected
}

test "a card is in the editions that have its expansion" {
  views = sides_of("A,,a,,,\nB,base,b,,,\nC,seas,c,,,")
    .map(side => small_game().views.count(view => side.is_in(view)))
  expect views == [4, 4, 2]
}

test "a mistake is refused, and named" {
  expect mistake_in("") == "there are no cards"
  expect mistake_in(",,a,,,") == "a card has no name, on line 2"
  expect mistake_in("A,,a,,,\nA,,b,,,") == "card A: it's listed twice"
  expect mistake_in("A,,a,,x,") == "card A: text must be yes, face, back, no or blank"
  expect mistake_in("A,sea,a,,,") == "card A: no edition has the expansion sea"
  expect mistake_in("A,,a,,,events") == "card A: it's in a hidden deck, but has no back"
  expect mistake_in("A,,a,,back,") == "card A: its text is on the back, but it has no back"
}

// The ways that a name changes as it's typed again or pasted, while it still reads the same.
type Slip =
  | capitals
  | split_accents
  | leading(Blank)
  | trailing(Blank)
  | between(Blank)
  | hard_spaces

table Blank   | text: Str {
  space       | " "
  no_break    | "\u{a0}"
  wide        | "\u{3000}"
  line_break  | "\n"
  zero_width  | "\u{200b}"
  soft_hyphen | "\u{ad}"
  direction   | "\u{200e}"
  byte_order  | "\u{feff}"
}

fn Slip.apply(self, name: Str) -> Text {
  match self {
    :capitals => unicode.upper(name)
    :split_accents => unicode.nfd(name)
    :leading(blank) => blank.text + name
    :trailing(blank) => name + blank.text
    :between(blank) => {
      (first, some(rest)) = name.cut(' ') else return name
      "{first}{blank.text} {rest}"
    }
    :hard_spaces => name.replace(" ", "\u{a0}")
  }
}

test "names that read the same never make two hidden decks" (slips: List<Slip>) {
  name = each("sea events", "événements", "große Fahrt", "海 1")
  var retyped: Text = name
  for slip in slips { retyped = slip.apply(retyped) }
  rows = "A,,a,b,,{name}\nB,,a,b,,loot\nC,,a,b,,\"{retyped}\"\nD,,a,b,,loot"
  if retyped.trim_chars(" ") == name {
    expect sides_of(rows).filter_map(side => side.hidden_deck) == [name, "loot", name, "loot"]
  } else {
    expect mistake_in(rows) == "card C: type its hidden deck exactly as card A does, \"{name}\""
  }
}

// What a reader sees in a deck's name, and the ways to type each.
table Token   | is_number: Bool | spellings: Str {
  i           | false           | "i I İ ı I\u{307} i\u{307}"
  i_with_tail | false           | "į Į ı\u{328} İ\u{328}"
  s           | false           | "s S"
  s_with_tail | false           | "ş Ş s\u{327}"
  z           | false           | "z Z"
  z_with_dot  | false           | "ż Ż Z\u{307}"
  sea         | false           | "海"
  dash        | false           | "-"
  one         | true            | "1"
  eleven      | true            | "11 1\u{200b}1"
  arabic_one  | true            | "١"
}

// Types a name in a way that the seed picks, with any spacing around each of its tokens.
fn typed(name: [Token], seed: Int) -> Text {
  var rng = random.new(seed), text = ""
  for at, token in name {
    for _ in 0..rng.below(3) { text.add(Blank.all[rng.below(Blank.all.size)].text) }
    if token.is_number and at > 0 and name[at - 1].is_number {
      text.add([" ", "\u{a0}", "\t"][rng.below(3)])
    }

    spellings = token.spellings.words().list()
    text.add(spellings[rng.below(spellings.size)])
  }

  text
}

test "two names are one deck exactly when they read the same, however each is typed" (
  name: List<Token>,
  seed: Int,
  other_seed: Int,
) {
  ending = each(Token.all)
  other_ending = each(Token.all)
  first = "Deck" + typed(name + [ending, :one], seed)
  second = "deck" + typed(name + [other_ending, :one], other_seed)
  rows = "A,,a,b,,\"{first}\"\nB,,a,b,,\"{first}\"\nC,,a,b,,\"{second}\"\nD,,a,b,,\"{second}\""
  expect mistake_in(rows)
    == if ending == other_ending {
      "card C: type its hidden deck exactly as card A does, \"{first}\""
    } else {
      "no mistake"
    }
}

test "names that read differently are different hidden decks" {
  (first, second) =
    each(("age 1", "age 2"), ("1 11", "11 1"), ("١ ١", "١١"), ("schon", "schön"), ("海", "空"))
  rows = "A,,a,b,,{first}\nB,,a,b,,{second}\nC,,a,b,,{first}\nD,,a,b,,{second}"
  expect sides_of(rows).filter_map(side => side.hidden_deck) == [first, second, first, second]
}

test "the first card that's alone in its hidden deck is named" {
  expect mistake_in("A,,a,b,,events\nB,,a,b,,roles\nC,,a,b,,loot\nD,,a,b,,events")
    == "card B: no other card is in its hidden deck, \"roles\""
}

test "a deck that's typed in two ways is named before a card that's alone" {
  expect mistake_in("A,,a,b,,loot\nB,,a,b,,events\nC,,a,b,,Events")
    == "card C: type its hidden deck exactly as card B does, \"events\""
}

test "each side has its own list of languages whose words are the same" {
  sides = parse(long_heading + "A,,a,b,yes,,; de ;;en\u{a0};,de\nB,,a,b,no,, ; ,", small_game())
  expect sides.map(side => side.same_in.join("+")) == ["de+en", "de", "", ""]
}

test "only a language's words can be the same, and only on a side with text" {
  (row, problem) = each(
    ("A,,a,b,yes,,de;common,", "face_same_in lists common, which isn't a language"),
    ("A,,a,b,yes,,,de en", "back_same_in lists de en, which isn't a language"),
    ("A,,a,b,back,,de,", "face_same_in lists de, but it has no text on its face"),
    ("A,,a,b,face,,,de", "back_same_in lists de, but it has no text on its back"),
    ("A,,a,,yes,,,de", "back_same_in lists de, but it has no text on its back"),
  )
  expect mistake_in(row, long_heading) == "card A: {problem}"
}

test "a picture's name can't choose another folder" {
  name = each("", "../../../en/base/1x/a.png", "/a.png", "a/")
  expect mistake_in("A,,{name},,,") == "card A: \"{name}\" isn't a picture's name"
}

test "a misspelled heading doesn't turn a rule off" {
  misspelled = heading.replace(each("text", "hidden_deck", "expansion"), "other")
  expect parse(misspelled + "A,,a,b,yes,events\nB,,a,b,yes,events", small_game()) fails Mistake {
    ..,
  }
}

test "a spreadsheet's export is read, with its extra columns" {
  source = "\u{feff}card,artist,expansion,face,back,text,hidden_deck\r\n\"A, B\",Ann,,a,,,\r\n"
  expect parse(source, small_game()) == [Side { card: "A, B", facing: :face, picture: "a" }]
}

test "a spreadsheet's blank row is passed over, but not a card that has lost its name" {
  blank = each("", ",,,,,")
  expect sides_of("A,,a,,,\n{blank}\nB,,b,,,\n{blank}\n") == sides_of("A,,a,,,\nB,,b,,,")
  expect mistake_in(blank) == "there are no cards"
  expect mistake_in("A,,a,,,\n,,,,,events") == "a card has no name, on line 3"
}

table BlankCell | text: Str {
  empty         | ""
  spaces        | "  "
  tab           | "\t"
  no_break      | "\u{a0}"
  quoted        | "\"\""
  two_lines     | "\" \n\""
}

data BlankRow { above: u8, cells: List<BlankCell> }

// Returns the sides, or else the refusal and the line that it gives.
fn outcome_of(source: Str) -> (List<Side>, Text, Int?) {
  sides = parse(source, small_game()) catch e {
    (problem, some(rest)) = e.message.cut_text(", on line ") else return ([], e.message, none)
    (line, hint) = rest.cut(' ')
    return ([], problem + (hint else ""), line.to_int())
  }

  (sides, "", none)
}

test "blank rows change nothing but the line in a refusal" (blanks: List<BlankRow>) {
  headings = heading.trim_end()
  cases: List<(List<Str>, Int?)> = [  // The rows, and the one whose line is given.
    ([headings, "\"A\r\n \n,,\nZ\",,a,,,", "B,,b,,,"], none),
    ([headings], none),
    ([headings, "A,,a,,,", "A,,a,,,"], none),
    ([headings, "\"A\n\",,a,,,", " ,,b,,,", "C,,c,,,"], 2),
    ([headings + ",artist", ",,,,,,Ann"], 1),
    ([headings, "A,,a,,,", "B,,b"], 2),
    ([headings, "A,,a\"b,,,", "B,,b,,,"], 1),
    (["card,face", "A,a"], 0),
    (["card,card"], 0),
    (["\"card"], 0),
  ]
  (rows, faulty) = cases[each(0..cases.size)]
  (start, ending) = each(("", "\n"), ("\u{feff}", "\r\n"))

  var padded: Text = start, line: Int? = none
  for at in 0..=rows.size {
    for blank in blanks {
      if blank.above % (rows.size + 1) != at { continue }
      padded.add(blank.cells.map(cell => cell.text).join(",") + ending)
    }

    if at == faulty { line = padded.count("\n") + 1 }
    if rows.get(at) is some(row) { padded.add(row + ending) }
    if rows.get(at) == "\"card" { break }  // What follows would be inside the quotes.
  }

  (sides, problem, _) = outcome_of(start + rows.join(ending))
  expect outcome_of(padded) == (sides, problem, line)
}

test "a row may be of any length" {
  deck = "sea{" ".repeat(1 << 20)}events"
  expect sides_of("A,,a,b,,{deck}\nB,,a,b,,{deck}").size == 4
}

test "a picture is named like a usual one, or like one in the card list" {
  names = PictureNames(sides_of("A,,a.tex,plain,,"))
  expect names.is_picture(each("en/b.PNG", "en/b.tex", "en/plain"))
  expect not names.is_picture(each("en/.gitkeep", "README.md", "a.png/png", "LICENSE"))
}
