// Checks that nobody can tell the cards of a hidden deck apart by their backs.
import ./survey { Outcome, Resolved }

// The SHA-256 of a file's bytes.
pub type Digest = [u8; 32]

// Which pictures have the same bytes as all of some backs.
pub type Match = any_picture | only(Digest) | no_picture

pub spec fn Match.admits(self, picture: Digest) -> Bool {
  self is :any_picture or (self is :only(digest) and digest == picture)
}

fn Match.narrowed_by(self, other: Match) -> Match {
  claim every picture: Digest {
    result.admits(picture) == (@admits(picture) and other.admits(picture))
  }

  if self is :any_picture { return other }
  if other is :any_picture or other == self { self } else { :no_picture }
}

pub data Deck {
  name: Text,
  backs: List<Size>,     // positions in the list of resolved sides
  fails_in: List<Bool>,  // for each view
  matches: List<Match>,  // for each view, with the backs that the cards pass with there
}

pub fn Deck.passes_in(self, views: [Size]) -> Bool { views.all(view => not @fails_in[view]) }

// Which pictures would match every back that the deck's cards pass with in these views.
pub fn Deck.match_in(self, views: [Size]) -> Match {
  claim every picture: Digest {
    result.admits(picture) == every view in views { @matches[view].admits(picture) }
  }

  var found = Match.any_picture
  for view in views { found = found.narrowed_by(@matches[view]) }
  found
}

// What to tell an artist about the decks that one new picture is a back in.
pub type Advice =
  | must_match(deck: Text)
  | cannot_match(deck: Text)
  | needs_separate(decks: List<Text>)

// `matches` says which pictures would do for each deck. The advice keeps its order.
pub fn advise(matches: Map<Text, Match>) -> List<Advice> {
  // No artist is asked to match different backs with one picture, even across decks.
  claim every a, first in matches {
    every b, second in matches {
      if result.has(:must_match(a)) and result.has(:must_match(b)) {
        first is not :no_picture and first.narrowed_by(second) is not :no_picture
      }
    }
  }

  // A request is only withheld if it can't be met, by itself or along with the others.
  claim every deck, found in matches {
    result.has(:cannot_match(deck)) == (found is :no_picture)
      and result.has(:must_match(deck)) == (found is not :no_picture and not has_a_clash(matches))
  }

  matchable = matches.keys().filter(deck => matches[deck] is not :no_picture)
  is_possible = backs_agree(matches)
  var advice = List<Advice>()
  for deck, found in matches {
    invariant every other, wanted in matches {
      advice.has(:cannot_match(other)) == (not _rest.has(other) and wanted is :no_picture)
        and advice.has(:must_match(other))
          == (not _rest.has(other) and wanted is not :no_picture and is_possible)
    }

    if found is :no_picture {
      advice.push(:cannot_match(deck))
    } else if is_possible {
      advice.push(:must_match(deck))
    } else if deck == matchable[0] {
      advice.push(:needs_separate(matchable))
    }
  }

  advice
}

fn backs_agree(matches: Map<Text, Match>) -> Bool {
  claim result == not has_a_clash(matches)

  var first: Digest? = none
  for _, found in matches {
    invariant every deck, seen in matches {
      if not _rest.has(deck) and seen is :only(digest) { first == digest }
    }

    invariant if first is some(digest) {
      any _, seen in matches { seen == :only(digest) }
    }

    :only(digest) = found else continue
    if first is none { first = digest }
    if first != digest { return false }
  }

  true
}

// Whether two decks each have one back to match, and those differ.
spec fn has_a_clash(matches: Map<Text, Match>) -> Bool {
  any _, first in matches {
    any _, second in matches { first is :only(a) and second is :only(b) and a != b }
  }
}

// The files whose digests `check_all` needs.
pub fn back_files(resolved: [Resolved]) -> Set<Text> {
  claim every back in resolved {
    every outcome in back.outcomes {
      if back.side.hidden_deck is not none and outcome is some(:picture(_, file)) {
        result.has(file)
      }
    }
  }

  var files = Set<Text>()
  for back in resolved {
    if back.side.hidden_deck is none { continue }
    for outcome in back.outcomes {
      if outcome is some(:picture(_, file)) { files.add(file) }
    }
  }

  files
}

pub fn check_all(resolved: [Resolved], view_count: Size, digests: Map<Text, Digest>) -> List<Deck> {
  // Every deck that a card names is checked.
  claim every back in resolved {
    if back.side.hidden_deck is some(name) { result.any(deck => deck.name == name) }
  }

  claim every deck in result { deck == check(deck.name, resolved, view_count, digests) }
  claim every deck in result { is_judged_rightly(deck, resolved, view_count, digests) }
  claim every deck in result { is_matched_rightly(deck, resolved, view_count, digests) }

  var checked = List<Deck>()
  for back in resolved {
    if back.side.hidden_deck is some(name) and not checked.any(deck => deck.name == name) {
      checked.push(check(name, resolved, view_count, digests))
    }
  }

  checked
}

fn check(name: Str, resolved: [Resolved], view_count: Size, digests: Map<Text, Digest>) -> Deck {
  require resolved.all(back => back.outcomes.size == view_count)

  claim result.name == name and is_judged_rightly(result, resolved, view_count, digests)
  claim is_matched_rightly(result, resolved, view_count, digests)

  var backs = List<Size>()
  for at, back in resolved {
    invariant every done in 0..at {
      if resolved[done].side.hidden_deck == name { backs.has(done) }
    }

    if back.side.hidden_deck == name { backs.push(at) }
  }

  fails_in = List.filled_by(view_count, view => not is_uniform(resolved, backs, view, digests))
  matches = List.filled_by(view_count, view => match_backs(resolved, backs, view, digests))
  Deck { name, backs, fails_in, matches }
}

fn match_backs(
  resolved: [Resolved],
  backs: [Size],
  view: Size,
  digests: Map<Text, Digest>,
) -> Match {
  require backs.all(back => back < resolved.size and view < resolved[back].outcomes.size)
  claim every picture: Digest {
    result.admits(picture) == every back in backs { fits(picture, resolved[back], view, digests) }
  }

  var found = Match.any_picture
  for back in backs {
    if resolved[back].outcomes[view] is some(:picture(_, file)) {
      found = found.narrowed_by(:only(digests[file]))
    }
  }

  found
}

fn is_uniform(resolved: [Resolved], backs: [Size], view: Size, digests: Map<Text, Digest>) -> Bool {
  require backs.all(back => back < resolved.size and view < resolved[back].outcomes.size)
  claim result == every a in backs {
    every b in backs {
      look_alike(resolved[a].outcomes[view], resolved[b].outcomes[view], digests)
    }
  }

  var first: Digest? = none
  for at, back in backs {
    invariant every done in backs[..at] {
      resolved[done].outcomes[view] is none
        or (resolved[done].outcomes[view] is some(:picture(_, file))
          and first is not none
          and digests.get(file) == first)
    }

    invariant first is none or any done in backs[..at] { resolved[done].outcomes[view] is not none }

    outcome = resolved[back].outcomes[view] else continue
    :picture(_, file) = outcome else return false
    if first is none { first = digests[file] }
    if first != digests[file] { return false }
  }

  true
}

// A deck passes in a view exactly when any two of its cards there have backs with the same bytes.
pub spec fn is_judged_rightly(
  deck: Deck,
  resolved: [Resolved],
  view_count: Size,
  digests: Map<Text, Digest>,
) -> Bool {
  deck.fails_in.size == view_count and every view, has_failed in deck.fails_in {
    has_failed != every a in resolved {
      every b in resolved {
        if a.side.hidden_deck == deck.name and b.side.hidden_deck == deck.name {
          view < a.outcomes.size
            and view < b.outcomes.size
            and look_alike(a.outcomes[view], b.outcomes[view], digests)
        }
      }
    }
  }
}

// A card that isn't in the edition can't give anything away. One with no back always does.
pub spec fn look_alike(a: Outcome?, b: Outcome?, digests: Map<Text, Digest>) -> Bool {
  a is none
    or b is none
    or (a is some(:picture(_, file_a))
      and b is some(:picture(_, file_b))
      and digests.has(file_a)
      and digests.get(file_a) == digests.get(file_b))
}

// A picture matches a deck in a view exactly when it fits each of the deck's backs there.
pub spec fn is_matched_rightly(
  deck: Deck,
  resolved: [Resolved],
  view_count: Size,
  digests: Map<Text, Digest>,
) -> Bool {
  deck.matches.size == view_count and every view, found in deck.matches {
    every picture: Digest {
      found.admits(picture) == every back in resolved {
        if back.side.hidden_deck == deck.name { fits(picture, back, view, digests) }
      }
    }
  }
}

// Whether a picture has the bytes of the back that this card passes with, if it passes with one.
spec fn fits(picture: Digest, back: Resolved, view: Int, digests: Map<Text, Digest>) -> Bool {
  if back.outcomes.get(view) is some(some(:picture(_, file))) {
    digests.get(file) == picture
  } else {
    true
  }
}
