// The card list.
import csv
import unicode
import ./fallbacks { Fallbacks, Mistake, View, is_plain_name }

const dot_above = '\u{307}'  // İ is I with this accent.

pub type Facing = face | back

// One side of a card, which needs one picture in each view that has the card.
pub data Side {
  card: Text,
  facing: Facing,
  picture: Text,  // its path below a resolution's folder
  has_text: Bool = false,
  expansion: Text? = none,    // none if the card is in every edition
  hidden_deck: Text? = none,  // only a back has one
  same_in: List<Text> = [],   // the languages whose words really are the same as their source's
}

pub fn Side.is_in(self, view: View) -> Bool { view.includes(@expansion) }

// A column has to be there if misspelling its heading would turn a rule off. The last two needn't
// be, since they only excuse what a rule would catch.
data Row is csv.Csv {
  card: Text,
  expansion: Text,
  face: Text,
  back: Text,
  text: Text,
  hidden_deck: Text,
  face_same_in: Text = "",
  back_same_in: Text = "",
}

table TextMark | on_face: Bool | on_back: Bool {
  no           | false         | false
  face         | true          | false
  back         | false         | true
  yes          | true          | true
}

// Whether this side is in a hidden deck that no other card names.
pub spec fn is_alone_in_deck(side: Side, sides: [Side]) -> Bool {
  side.hidden_deck is not none and every other in sides {
    if other.hidden_deck == side.hidden_deck { other.card == side.card }
  }
}

pub fn parse(source: Str, fallbacks: Fallbacks) -> List<Side> {
  claim if succeeds {
    every side in result { not is_alone_in_deck(side, result) }
  }

  (cleared, row_lines) = clear_blank_rows(source)
  rows = csv.decode_with<Row>(
    cleared,
    csv.Options { max_row_bytes: source.size + 1 },  // The reader ends an unfinished last line.
    records: csv.RecordOptions {
      allow_missing: ["face_same_in", "back_same_in"],
      trim_cells: true,
    },
  ) catch e {
    fail Mistake { message: "{e}" }
  }

  if rows.is_empty() { fail Mistake { message: "there are no cards" } }

  var sides = List<Side>(), names = Set<Text>()
  card_lines = row_lines[1..]  // The first row is the headings.
  for at, row in rows {
    if row.card.is_empty() {
      fail Mistake { message: "a card has no name, on line {card_lines[at]}" }
    }

    if names.has(row.card) { fail row.mistake("it's listed twice") }
    names.add(row.card)
    sides.append(row.sides(fallbacks))
  }

  validate_deck_names(rows)
  validate_deck_sizes(sides)
  sides
}

// Turns each row that has nothing but spaces into empty lines, which the CSV reader counts and
// passes over. Also returns the line on which each other row starts.
fn clear_blank_rows(source: Str) -> (Text, List<Size>) {
  var lines = source.split('\n').list(), row_lines = List<Size>()
  var reader = csv.reader(source, ',')

  // Bad CSV is left for decoding to refuse, which may find a mistake in the headings first.
  while reader.next() catch _ { false } {
    if reader.row.all(cell => unicode.trim(cell).is_empty()) {
      line_breaks = reader.row.sum(cell => cell.count("\n"))
      for line in reader.line..=reader.line + line_breaks { lines[line - 1] = "" }
    } else {
      row_lines.push(reader.line)
    }
  }

  (lines.join("\n"), row_lines)
}

// A deck that's typed in two ways would be checked in two halves, and each could pass alone.
fn validate_deck_names(rows: [Row]) {
  for _, deck in rows.group_by(row => as_read(row.hidden_deck)) {
    first = deck[0]
    if deck.first_where(row => row.hidden_deck != first.hidden_deck) is some(odd) {
      fail odd.mistake(
        "type its hidden deck exactly as card {first.card} does, \"{first.hidden_deck}\""
      )
    }
  }
}

// A deck of one card hides nothing, and is most likely another deck misspelled.
fn validate_deck_sizes(sides: [Side]) {
  claim fails == any side in sides { is_alone_in_deck(side, sides) }

  by_deck = sides.group_by(side => side.hidden_deck)
  for side in sides {
    deck = side.hidden_deck else continue
    if by_deck[side.hidden_deck].all(other => other.card == side.card) {
      fail card_mistake(side.card, "no other card is in its hidden deck, \"{deck}\"")
    }
  }
}

// A name without what a reader would overlook: capitals, spacing and invisible marks. A gap stays
// only between two digits. Turkish pairs İ with i and I with ı, so all four are one letter.
fn as_read(name: Str) -> Text {
  visible = unicode.split_where(name, unicode.is_default_ignorable).join("")
  var key = "", base = ' ', has_gap = false  // `base` is the last character that's not an accent.
  for c in unicode.nfd(unicode.name_key(visible)).replace("ı", "i").chars {
    if c.is_space() {
      has_gap = true
      continue
    }

    if base == 'i' and c == dot_above { continue }
    if has_gap and unicode.is_digit(base) and unicode.is_digit(c) { key.push(' ') }
    key.push_char(c)
    has_gap = false
    if unicode.category(c) != :nonspacing_mark { base = c }
  }

  key
}

fn Row.sides(self, fallbacks: Fallbacks) -> List<Side> {
  mark = TextMark.from_name(unless_blank(@text)?.lower_ascii() else "no")
    else fail @mistake("text must be yes, face, back, no or blank")
  face = Side {
    card: @card,
    facing: :face,
    picture: @picture_path(@face),
    has_text: mark.on_face,
    expansion: unless_blank(@expansion),
    same_in: @same_in(:face, mark.on_face, fallbacks),
  }

  if not fallbacks.views.any(view => face.is_in(view)) {
    fail @mistake("no edition has the expansion {@expansion}")
  }

  back_same_in = @same_in(:back, mark.on_back and not @back.is_empty(), fallbacks)
  if @back.is_empty() {
    if not @hidden_deck.is_empty() { fail @mistake("it's in a hidden deck, but has no back") }
    if mark == :back { fail @mistake("its text is on the back, but it has no back") }
    return [face]
  }

  back = Side {
    ..face,
    facing: :back,
    picture: @picture_path(@back),
    has_text: mark.on_back,
    hidden_deck: unless_blank(@hidden_deck),
    same_in: back_same_in,
  }

  [face, back]
}

fn Row.same_in(self, facing: Facing, has_text: Bool, fallbacks: Fallbacks) -> List<Text> {
  cell = if facing == :face { @face_same_in } else { @back_same_in }
  var languages = List<Text>()
  for entry in cell.split(';') {
    name = unless_blank(unicode.trim(entry)) else continue
    listing = "{facing.name}_same_in lists {name}"
    if not fallbacks.languages.has(name) { fail @mistake("{listing}, which isn't a language") }
    if not has_text {
      fail @mistake("{listing}, but it has no text on its {facing.name}")
    }

    languages.push(name)
  }

  languages
}

fn Row.picture_path(self, cell: Str) -> Text {
  if not cell.split('/').all(is_plain_name) { fail @mistake("\"{cell}\" isn't a picture's name") }
  cell
}

fn Row.mistake(self, problem: Str) -> Mistake { card_mistake(@card, problem) }

fn card_mistake(card: Str, problem: Str) -> Mistake {
  Mistake { message: "card {card}: {problem}" }
}

fn unless_blank(cell: Str) -> Text? {
  if cell.is_empty() { none } else { cell }
}

const usual_endings = "png jpg jpeg webp avif gif bmp tga tif tiff svg dds ktx ktx2"

// Tells pictures from the other files in an art folder, such as README.md and .gitkeep.
pub type PictureNames { endings: Set<Text> }

pub fn PictureNames.new(sides: [Side]) -> PictureNames {
  // A card's own picture counts as one, whatever it's called and whichever folder it's in.
  claim every side in sides {
    every path: Text {
      if path.ends_with("/" + side.picture) { result.is_picture(path) }
    }
  }

  var endings = Set.of(usual_endings.words().map(word => ".{word}"))
  for side in sides { endings.add(ending(side.picture)) }
  prove every side in sides {
    every path: Text {
      if path.ends_with("/" + side.picture) { ending(path) == ending(side.picture) }
    }
  }

  PictureNames { endings }
}

pub fn PictureNames.is_picture(self, path: Str) -> Bool { @endings.has(ending(path)) }

// A file's extension with its dot, or its whole name if it has none.
fn ending(path: Str) -> Text {
  name = path.cut_last('/').1 else path
  if name.cut_last('.').1 is some(extension) { ".{extension.lower_ascii()}" } else { name }
}
