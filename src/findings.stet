// All that a survey found, which the report and the sheets are written from.
import ./cards { Facing, PictureNames, Side }
import ./decks { Deck, Digest }
import ./fallbacks { Fallbacks }
import ./notices { Notices }
import ./survey { Resolved }
import ./tree { Tree }
import ./work { Job, WorkList }

pub data Findings {
  fallbacks: Fallbacks,
  resolved: List<Resolved>,
  digests: Map<Text, Digest>,  // of the hidden decks' backs, by real path
  decks: List<Deck>,
  notices: Notices,
  work: WorkList,
}

// `digest_of` reads the file at a real path.
pub fn gather<E>(
  art: Tree,
  take fallbacks: Fallbacks,
  sides: [Side],
  digest_of: fn(Str) -> Digest fails E,
) -> Findings {
  resolved = survey.resolve_all(art, fallbacks, sides)
  digests = Map.of(decks.back_files(resolved).keys(), file => (file, digest_of(file)))
  hidden_decks = decks.check_all(resolved, fallbacks.views.size, digests)
  names = PictureNames(sides)
  noticed = notices.find(art, fallbacks, resolved, names)
  work_list = work.plan(art, fallbacks, resolved, names)
  Findings { fallbacks, resolved, digests, decks: hidden_decks, notices: noticed, work: work_list }
}

// Notices alone don't fail a survey.
pub fn Findings.passes(self) -> Bool {
  claim result
    == (@decks.all(deck => deck.fails_in.all(has_failed => not has_failed))
      and @resolved.all(side => side.outcomes.all(outcome => outcome is not some(:missing(_)))))

  @decks.all(deck => deck.passes()) and @resolved.all(side => side.missing_count() == 0)
}

// Says what a job's picture is for, as in "face of Storm".
pub fn Findings.purpose(self, job: Job) -> Text {
  var cards_by_facing = Map<Facing, List<Text>>()
  for at in job.sides {
    side = @resolved[at].side
    cards_by_facing.get_or_insert(side.facing, []).push(side.card)
  }

  cards_by_facing.map((facing, cards) => "{facing.name} of {cards.join(", ")}").join("; ")
}

// What the artist has to know before saving a job's picture.
pub fn Findings.cautions(self, job: Job) -> List<Text> {
  var cautions = List<Text>()
  if job.replaces is not none {
    cautions.push("delete the link first, or saving will overwrite another picture")
  }

  if job.replaces == :hard {
    cautions.push("it's a hard link: if this name is the rightful one, replace only the others")
  }

  for at in job.sides {
    deck = @resolved[at].side.hidden_deck else continue
    cautions.push_unique("must be the same bytes as the other backs in {deck}")
  }

  if job.spoils > 0 {
    spoiled = job.spoils.with_noun("combination", "combinations")
    cautions.push("would show in the wrong language in {spoiled}")
  }

  cautions
}
