// All that a survey found, which the report and the sheets are written from.
part proofs/findings

import ./cards { Facing, PictureNames, Side }
import ./copies
import ./decks { Deck, Digest }
import ./faces
import ./fallbacks { Fallbacks }
import ./notices { Notices }
import ./survey { Resolved }
import ./tree { Tree }
import ./work { Job, Places, WorkList }

pub data Findings {
  fallbacks: Fallbacks,
  language: Text?,      // the one that was asked for, or none for them all
  covered: List<Size>,  // the views that the verdict is about, as positions in `Fallbacks.views`
  resolved: List<Resolved>,
  digests: Map<Text, Digest>,  // of the hidden decks' backs and possible copies, by real path
  originals: Map<Text, Text>,  // of each file that's untranslated in some combination
  decks: List<Deck>,
  shared_faces: List<Side>,
  notices: Notices,
  work: WorkList,
}

// Every view is resolved, whichever language is asked for, since another may use that one's
// pictures. `digest_of` reads the file at a real path.
pub fn gather<E>(
  art: Tree,
  take fallbacks: Fallbacks,
  sides: [Side],
  take language: Text?,
  digest_of: fn(Str) -> Digest fails E,
) -> Findings {
  // The findings are about just these cards, this fallback order and this art folder.
  claim if succeeds {
    result.fallbacks == fallbacks and result.resolved.map(found => found.side) == sides
  }

  // They cover just the views of the language that was asked for.
  claim if succeeds {
    result.language == language and every at, view in fallbacks.views {
      result.covered.has(at) == (language is none or language == view.language)
    }
  }

  // Each outcome follows the same rules, whichever language that is.
  claim if succeeds {
    every found in result.resolved {
      survey.follows_the_rules(art, fallbacks, found) and every at, folder in fallbacks.folders {
        found.lookups[at] == art.look_up(survey.path_in(folder, found.side))
      }
    }
  }

  // Each digest was read from its own file, and each deck is judged by those.
  claim if succeeds {
    every file, digest in result.digests {
      any read_digest(path, _) returned answer { path == file and answer == digest }
    }
  }

  claim if succeeds {
    every side in sides {
      if side.hidden_deck is some(name) { result.decks.any(deck => deck.name == name) }
    }
  }

  claim if succeeds {
    every deck in result.decks {
      decks.is_judged_rightly(deck, result.resolved, fallbacks.views.size, result.digests)
        and decks.is_matched_rightly(deck, result.resolved, fallbacks.views.size, result.digests)
    }
  }

  // Every face that's shared between expansions in some edition is noticed, and no other is.
  claim if succeeds {
    result.shared_faces == sides.filter(side => faces.is_shared(side, sides, fallbacks.views))
  }

  // No side passes with an empty file, or with text that may be in another language.
  claim if succeeds {
    every found in result.resolved {
      every at, view in fallbacks.views {
        if found.outcomes[at] is some(:picture(_, file)) {
          survey.is_filled_file(art, file)
            and (not found.side.has_text or survey.is_only_in(art, file, view.language))
        }
      }
    }
  }

  // Of the sides that would pass, just those with a copy are untranslated.
  claim if succeeds {
    every found in result.resolved {
      copies.is_marked_rightly(found, fallbacks.views, result.digests)
    }
  }

  // No side passes with a copy that went unread.
  claim if succeeds {
    every found in result.resolved {
      copies.is_shown_to_differ(art, found, fallbacks.views, result.digests)
    }
  }

  // The survey passes exactly when nothing is missing, and no back gives a card away, in the
  // language that was asked for.
  claim if succeeds {
    if result.passes() returns verdict { verdict == is_ready_for(result, language) }
  }

  // A picture that the game shows, even in the wrong language, is never called unused. Nor is a
  // link that leads the game to it, and nor is anything if the game may show what the survey can't
  // see.
  claim if succeeds and result.notices.unused is some(pictures) {
    every unused in pictures {
      every found in result.resolved {
        every at, view in fallbacks.views {
          if found.outcomes[at] is not none
              and survey.first_found(view, found.lookups) is some(folder) {
            found.lookups[folder].target != :picture(unused.path)
              and found.lookups[folder].target != :outside
              and not found.lookups[folder].trail.has(unused.path)
          }
        }
      }
    }
  }

  claim if succeeds {
    result.notices
      == notices.find(art, fallbacks, result.resolved, PictureNames(sides))
        .for_language(art, fallbacks, language)
  }

  // The work list's counts are true, the best picture comes first, and none that would help is left
  // out.
  claim if succeeds {
    missing = work.missing_combinations(result.resolved, fallbacks.views, language)
    places = Places(result.resolved, fallbacks.views, PictureNames(sides))
    work.is_best_first(result.work, missing, places)
      and work.is_complete(result.work, missing, places)
  }

  // No job gives a card's face to a side that has another picture name, in any language, unless the
  // picture is named for one of them.
  claim if succeeds {
    every job in result.work.jobs {
      not work.mixes_up_faces(result.resolved, fallbacks.views, job.path)
    }
  }

  var resolved = survey.resolve_all(art, fallbacks, sides)

  files = decks.back_files(resolved).union(copies.files_to_compare(art, fallbacks.views, resolved))
  digests = Map.of(files.keys(), file => (file, read_digest(file, digest_of)))
  prove every file in files { digests.has(file) }
  spec unmarked = resolved
  originals = copies.mark_untranslated(edit resolved, fallbacks.views, digests)
  proof copies.passes_were_compared(art, fallbacks.views, unmarked, resolved, digests)
  prove every found in resolved { copies.is_marked_rightly(found, fallbacks.views, digests) }

  // A picture is on its own trail, so it counts as used along with the links that lead to it.
  prove every found in resolved {
    every lookup in found.lookups {
      if lookup.target is :picture(file) { lookup.trail.has(file) }
    }
  }

  hidden_decks = decks.check_all(resolved, fallbacks.views.size, digests)
  shared_faces = faces.find_shared(sides, fallbacks.views)
  names = PictureNames(sides)
  noticed = notices.find(art, fallbacks, resolved, names)
  proof notices.shown_pictures_are_used(art, fallbacks, resolved, names, noticed)
  work_list =
    work.plan(art, fallbacks, resolved, Places(resolved, fallbacks.views, names), language)
  listed = noticed.for_language(art, fallbacks, language)
  covered = fallbacks.views_for(language)
  gathered = Findings {
    fallbacks,
    language,
    covered,
    resolved,
    digests,
    originals,
    decks: hidden_decks,
    shared_faces,
    notices: listed,
    work: work_list,
  }

  proof passing_is_being_ready(gathered)
  gathered
}

spec fn is_ready_for(found: Findings, language: Text?) -> Bool {
  every at, view in found.fallbacks.views {
    if language is none or language == view.language { is_ready(found, at) }
  }
}

// Whether nothing is missing in this view, and no back gives a card away.
spec fn is_ready(found: Findings, view: Int) -> Bool {
  every a in found.resolved {
    a.outcomes.get(view) is some(outcome)
      and outcome is not some(:missing(_))
      and every b in found.resolved {
        if a.side.hidden_deck is not none and a.side.hidden_deck == b.side.hidden_deck {
          b.outcomes.get(view) is some(other) and decks.look_alike(outcome, other, found.digests)
        }
      }
  }
}

// A claim can't name the calls of a callback, so they go through this.
fn read_digest<E>(file: Str, digest_of: fn(Str) -> Digest fails E) -> Digest { digest_of(file) }

// Notices alone don't fail a survey.
pub fn Findings.passes(self) -> Bool {
  claim result == passes_where_covered(self)

  @decks.all(deck => deck.passes_in(@covered))
    and @resolved.all(side => side.missing_count(@covered) == 0)
}

// Says what a job's picture is for, as in "face of Storm".
pub fn Findings.purpose(self, job: Job) -> Text {
  var cards_by_facing = Map<Facing, List<Text>>()
  for at, _ in job.views_by_side {
    side = @resolved[at].side
    cards_by_facing.get_or_insert(side.facing, []).push(side.card)
  }

  cards_by_facing.map((facing, cards) => "{facing.name} of {cards.join(", ")}").join("; ")
}

// What the artist has to know before saving a job's picture.
pub fn Findings.cautions(self, job: Job) -> List<Text> {
  var cautions = List<Text>()
  if @originals.get(job.path) is some(original) { cautions.push("still a copy of {original}") }
  if job.replaces is not none {
    cautions.push("delete the link first, or saving will overwrite another picture")
  }

  if job.replaces == :hard_across_folders {
    cautions.push("it's a hard link: if this name is the rightful one, replace only the others")
  }

  var views_by_deck = Map<Text, List<Size>>()
  for at, views in job.views_by_side {
    name = @resolved[at].side.hidden_deck else continue
    views_by_deck.get_or_insert(name, []).extend(views)
  }

  var matches = Map<Text, decks.Match>()
  for name, views in views_by_deck {
    deck = @decks.first_where(deck => deck.name == name) else panic("every deck is checked")
    matches[name] = deck.match_in(views)
  }

  for advice in decks.advise(matches) {
    cautions.push(match advice {
      :must_match(name) => "must be the same bytes as the other backs in {name}"
      :cannot_match(name) => "no one picture can match all the other backs in {name}"
      :needs_separate(names) => "needs a separate picture for each of {names.join(", ")}"
    })
  }

  if job.spoils > 0 {
    spoiled = job.spoils.with_noun("combination", "combinations")
    cautions.push("would show in the wrong language in {spoiled}")
  }

  cautions
}
