// Works out the picture for every combination of a card's side and a view.
import ./cards { Side }
import ./fallbacks { Fallbacks, View }
import ./tree { Lookup, Tree, is_in_folder }

// Why the first thing that the game finds won't do.
pub type Flaw = placeholder | not_a_file | outside | wrong_language | untranslated

// A `folder` is where the game stops looking, as a position in `Fallbacks.folders`. A `file` is the
// real path of what it shows.
pub type Outcome = picture(folder: Size, file: Text) | missing(Gap)
pub type Gap = absent | blocked(folder: Size, flaw: Flaw)

// Where the game stops looking, or none if it finds nothing.
pub fn Outcome.folder(self) -> Size? {
  if self is :picture(folder, _) | :missing(:blocked(folder, _)) { folder } else { none }
}

pub data Resolved {
  side: Side,
  lookups: List<Lookup>,     // what the side's picture leads to, in each of `Fallbacks.folders`
  outcomes: List<Outcome?>,  // for each view, or none where its edition doesn't have the card
}

pub fn Resolved.missing_count(self, views: [Size]) -> Size {
  views.count(view => @outcomes[view] is some(:missing(_)))
}

pub fn Resolved.leads_outside(self) -> Bool {
  @outcomes.any(outcome => outcome is some(:missing(:blocked(_, :outside))))
}

pub fn resolve_all(art: Tree, fallbacks: Fallbacks, sides: [Side]) -> List<Resolved> {
  // No side is left out, or resolved twice.
  claim result.size == sides.size
  claim every at, side in sides { result[at] == resolve(art, fallbacks, side) }
  claim every at, side in sides { result[at].side == side }
  claim every found in result { follows_the_rules(art, fallbacks, found) }
  claim every found in result { is_unmarked(found) }
  claim every found in result {
    every at, folder in fallbacks.folders {
      found.lookups[at] == art.look_up(path_in(folder, found.side))
    }
  }

  sides.map(side => resolve(art, fallbacks, side))
}

fn resolve(art: Tree, fallbacks: Fallbacks, side: Side) -> Resolved {
  // Every combination has exactly one outcome.
  claim result.side == side and result.outcomes.size == fallbacks.views.size
  claim every at, view in fallbacks.views {
    (result.outcomes[at] is not none)
      == (side.expansion is none or view.expansions.any(name => side.expansion == name))
  }

  // That's the outcome of looking for this side's picture in the view's folders.
  claim every at, folder in fallbacks.folders {
    result.lookups[at] == art.look_up(path_in(folder, side))
  }

  claim every at, view in fallbacks.views {
    if result.outcomes[at] is some(outcome) {
      outcome == choose(art, view, side.has_text, result.lookups)
    }
  }

  // No card passes with an empty file. A side with text passes only with a file that has no name,
  // not even a hard link, outside its own language's folder.
  claim every outcome in result.outcomes {
    if outcome is some(:picture(_, file)) { is_filled_file(art, file) }
  }

  claim every at, view in fallbacks.views {
    if side.has_text and result.outcomes[at] is some(:picture(_, file)) {
      is_only_in(art, file, view.language)
    }
  }

  claim follows_the_rules(art, fallbacks, result) and is_unmarked(result)

  lookups = fallbacks.folders.map(folder => art.look_up(path_in(folder, side)))
  outcomes = fallbacks.views.map(view => {
    if side.is_in(view) { some(choose(art, view, side.has_text, lookups)) } else { none }
  })

  Resolved { side, lookups, outcomes }
}

pub fn path_in(folder: Str, side: Side) -> Text { "{folder}/{side.picture}" }

// The game takes the first name that's there, good or bad. To go on to a better one would pass a
// card that players see wrongly.
fn choose(art: Tree, view: View, has_text: Bool, lookups: [Lookup]) -> Outcome {
  require view.search.all(at => at < lookups.size)
  claim (result == :missing(:absent)) == view.search.all(at => lookups[at].target is :nothing)
  claim if result is :picture(folder, _) | :missing(:blocked(folder, _)) {
    view.search.first_where(at => lookups[at].target is not :nothing) == folder
  }

  claim if result is :picture(folder, file) { lookups[folder].target == :picture(file) }

  // A picture is only ever refused for its language, and only for a side with text.
  claim if result is :missing(:blocked(folder, _)) and lookups[folder].target is :picture(file) {
    has_text and not is_only_in(art, file, view.language)
  }

  claim is_outcome_of(art, view, has_text, lookups, result)

  for folder in view.search {
    flaw: Flaw = match lookups[folder].target {
      :nothing => continue
      :picture(file) if has_text and not belongs_to(art, file, view.language) => :wrong_language
      :picture(file) => return :picture(folder, file)
      :placeholder(_) => :placeholder
      :folder(_) | :special(_) => :not_a_file
      :outside => :outside
    }

    return :missing(:blocked(folder, flaw))
  }

  :missing(:absent)
}

fn belongs_to(art: Tree, file: Str, language: Str) -> Bool {
  claim result == is_only_in(art, file, language)

  art.homes_of(file).all(home => home == language)
}

// Whether a side has the right outcome in each view that has its card, and none in the others.
pub spec fn follows_the_rules(art: Tree, fallbacks: Fallbacks, found: Resolved) -> Bool {
  side = found.side
  found.lookups.size == fallbacks.folders.size
    and found.outcomes.size == fallbacks.views.size
    and every at, view in fallbacks.views {
      if side.expansion is none or view.expansions.any(name => side.expansion == name) {
        found.outcomes[at] is some(outcome)
          and is_outcome_of(art, view, side.has_text, found.lookups, outcome)
      } else {
        found.outcomes[at] is none
      }
    }
}

// Whether nothing has been called a copy yet.
pub spec fn is_unmarked(found: Resolved) -> Bool {
  every outcome in found.outcomes { outcome is not some(:missing(:blocked(_, :untranslated))) }
}

// The first folder in a view's search where the name leads to something.
pub spec fn first_found(view: View, lookups: [Lookup]) -> Size? {
  view.search.first_where(at => at < lookups.size and lookups[at].target is not :nothing)
}

spec fn is_outcome_of(
  art: Tree,
  view: View,
  has_text: Bool,
  lookups: [Lookup],
  outcome: Outcome,
) -> Bool {
  folder = first_found(view, lookups) else return outcome == :missing(:absent)
  match lookups[folder].target {
    :picture(file) if has_text and not is_only_in(art, file, view.language) =>
      outcome == :missing(:blocked(folder, :wrong_language))
    // `copies.is_marked_rightly` says which of the two it is.
    :picture(file) => outcome == :picture(folder, file)
      or (has_text and outcome == :missing(:blocked(folder, :untranslated)))
    :placeholder(_) => outcome == :missing(:blocked(folder, :placeholder))
    :folder(_) | :special(_) => outcome == :missing(:blocked(folder, :not_a_file))
    :outside => outcome == :missing(:blocked(folder, :outside))
    :nothing => false
  }
}

pub spec fn is_filled_file(art: Tree, file: Str) -> Bool {
  art.nodes.get(file) is some(:file(_, size)) and size > 0
}

pub spec fn is_only_in(art: Tree, file: Str, language: Str) -> Bool {
  art.nodes.get(file) is some(:file(id, _)) and every path, node in art.nodes {
    if node is :file(other, _) and other == id { is_in_folder(path, language) }
  }
}
