// The survey's results, for people to read.
import printf
import ./cards { Side }
import ./decks { Deck }
import ./findings { Findings }
import ./notices { Link, Notices }
import ./survey { Gap, Resolved, path_in }
import ./tree { Target }

pub fn text(found: Findings) -> Text {
  notices = found.notices
  lines = [summary(found)]
    + section("Translations", translation_lines(found))
    + section("Work list, by how many combinations each picture puts right", work_lines(found))
    + section("Missing combinations", found.resolved.flat_map(side => missing_lines(found, side)))
    + section("Hidden decks", found.decks.flat_map(deck => deck_lines(found, deck)))
    + section("Faces shared between expansions", shared_face_lines(found.shared_faces))
    + section(
      "Links into another language",
      link_lines(notices.crossing_links)
        + notices.crossing_hard_links.map(names => "{names.join(" = ")} (hard links)"),
    )
    + section("Broken links", link_lines(notices.broken_links))
    + section("Links out of the art folder", link_lines(notices.outside_links))
    + section("Empty placeholders", notices.placeholders)
    + section("Unused pictures", unused_lines(notices))

  // A file's name could otherwise forge a line, or send the terminal a command.
  lines.map(line => printf.replace_control_chars(line) + "\n").join("")
}

fn section(title: Str, lines: [Text]) -> List<Text> {
  if lines.is_empty() { [] } else { ["", "{title}"] + lines.map(line => "  {line}") }
}

fn summary(found: Findings) -> Text {
  total = found.resolved.sum(side => found.covered.count(view => side.outcomes[view] is not none))
  missing = found.resolved.sum(side => side.missing_count(found.covered))
  failed_decks = found.decks.count(deck => not deck.passes_in(found.covered))
  verdict = if found.passes() { "PASSED" } else { "FAILED" }
  scope = found.language.map(language => " for {language}") else ""
  "{verdict}{scope}. Combinations missing: {missing} of {total}. "
    + "Hidden decks failing: {failed_decks} of {found.decks.size}."
}

// A line for each language with a source, as in "es from en: 2 of 5 done, 1 still copied".
fn translation_lines(found: Findings) -> List<Text> {
  var views_by_pair = Map<(Text, Text), List<Size>>()
  for at in found.covered {
    view = found.fallbacks.views[at]
    source = view.sources.first() else continue
    views_by_pair.get_or_insert((view.language, source), []).push(at)
  }

  views_by_pair.map((pair, views) => "{pair.0} from {pair.1}: {progress(found.resolved, views)}")
}

fn progress(resolved: [Resolved], views: [Size]) -> Text {
  var total = 0, done = 0, copied = 0
  for found in resolved {
    if not found.side.has_text { continue }
    total += 1
    if views.all(at => found.outcomes[at] is not some(:missing(_))) { done += 1 }
    if views.any(at => found.outcomes[at] is some(:missing(:blocked(_, :untranslated)))) {
      copied += 1
    }
  }

  "{done} of {total} done, {copied} still copied"
}

fn work_lines(found: Findings) -> List<Text> {
  most = found.work.jobs.first()?.puts_right else 0
  width = "{most}".size
  var lines = List<Text>()
  for job in found.work.jobs {
    lines.push("{"{job.puts_right}".pad_start(width)}  {job.path}  ({found.purpose(job)})")
    lines.append(found.cautions(job).map(caution => "{" ".repeat(width)}    {caution}"))
  }

  if found.work.left_over > 0 {
    left_over = found.work.left_over.with_noun("combination", "combinations")
    lines.push("No picture can put {left_over} right until the folders or their links are mended.")
  }

  lines
}

fn missing_lines(found: Findings, resolved: Resolved) -> List<Text> {
  var views_by_gap = Map<Gap, List<Size>>()
  for view in found.covered {
    if resolved.outcomes[view] is some(:missing(gap)) {
      views_by_gap.get_or_insert(gap, []).push(view)
    }
  }

  var lines = List<Text>()
  for gap, views in views_by_gap {
    lines.push("{resolved.side.card}, {resolved.side.facing.name}: {explain(found, resolved, gap)}")
    lines.append(view_lines(found, views).map(line => "  {line}"))
  }

  lines
}

fn explain(found: Findings, resolved: Resolved, gap: Gap) -> Text {
  :blocked(folder, flaw) = gap else return "no folder has {resolved.side.picture}"
  name = path_in(found.fallbacks.folders[folder], resolved.side)
  real = real_path(resolved.lookups[folder].target) else name
  subject = if real == name { "{name}" } else { "{name} -> {real}" }
  match flaw {
    :placeholder => "{subject} is an empty placeholder"
    :not_a_file => "{subject} isn't a regular file"
    :outside => "{subject} leads out of the art folder"
    :wrong_language => "it bears text, and {subject} isn't this language's own"
    :untranslated => "it bears text, and {subject} is a copy of {found.originals[real]}"
  }
}

fn real_path(target: Target) -> Str? {
  match target {
    :picture(path) | :placeholder(path) | :folder(path) | :special(path) => path
    :nothing | :outside => none
  }
}

// A line for each language, as in "in de: classic/phone, voyage/phone".
fn view_lines(found: Findings, views: [Size]) -> List<Text> {
  var by_language = Map<Text, List<Text>>()
  for at in views {
    view = found.fallbacks.views[at]
    by_language.get_or_insert(view.language, []).push("{view.edition}/{view.screen}")
  }

  by_language.map((language, names) => "in {language}: {names.join(", ")}")
}

fn deck_lines(found: Findings, deck: Deck) -> List<Text> {
  var views_by_backs = Map<List<Text>, List<Size>>()
  for view in found.covered {
    if deck.fails_in[view] {
      views_by_backs.get_or_insert(back_lines(found, deck, view), []).push(view)
    }
  }

  verdict = if deck.passes_in(found.covered) { "passes" } else { "FAILS" }
  var lines: List<Text> = ["{deck.name} ({deck.backs.size.with_noun("card", "cards")}) {verdict}"]
  for backs, views in views_by_backs {
    lines.append(view_lines(found, views).map(line => "  {line}"))
    lines.append(backs.map(line => "    {line}"))
  }

  lines
}

// A line for each different back in a view, with one file that holds it and the cards that get it.
fn back_lines(found: Findings, deck: Deck, view: Size) -> List<Text> {
  var examples = Map<decks.Digest, Text>(), cards_by_back = Map<Text, List<Text>>()
  for at in deck.backs {
    back = found.resolved[at]
    label: Text = match back.outcomes[view] else continue {
      :picture(_, file) => examples.get_or_insert(found.digests[file], file)
      :missing(_) => "no back"
    }

    cards_by_back.get_or_insert(label, []).push(back.side.card)
  }

  cards_by_back.map((label, cards) => "{label}: {cards.join(", ")}")
}

// A line for each face, as in "001.png: Harbour (base), Kraken (seas)".
fn shared_face_lines(faces: [Side]) -> List<Text> {
  faces.group_by(face => face.picture).map((picture, sharing) => {
    names = sharing.map(face => "{face.card} ({face.expansion else "every edition"})")
    "{picture}: {names.join(", ")}"
  })
}

fn unused_lines(notices: Notices) -> List<Text> {
  pictures = notices.unused
    else return ["Can't tell which, while a card's search leads out of the art folder."]
  pictures.map(unused => {
    if unused.is_shadowed {
      "{unused.path} (something else always comes first)"
    } else {
      unused.path
    }
  })
}

fn link_lines(links: [Link]) -> List<Text> { links.map(link => "{link.path} -> {link.to}") }
