// All that a survey found, which the report and the sheets are written from.
import ./cards { PictureNames, Side }
import ./decks { Deck, Digest }
import ./fallbacks { Fallbacks }
import ./notices { Notices }
import ./survey { Resolved }
import ./tree { Tree }

pub data Findings {
  fallbacks: Fallbacks,
  resolved: List<Resolved>,
  digests: Map<Text, Digest>,  // of the hidden decks' backs, by real path
  decks: List<Deck>,
  notices: Notices,
}

// `digest_of` reads the file at a real path.
pub fn gather<E>(
  art: Tree,
  take fallbacks: Fallbacks,
  sides: [Side],
  digest_of: fn(Str) -> Digest fails E,
) -> Findings {
  resolved = survey.resolve_all(art, fallbacks, sides)
  digests = Map.of(decks.back_files(resolved).keys(), file => (file, digest_of(file)))
  hidden_decks = decks.check_all(resolved, fallbacks.views.size, digests)
  noticed = notices.find(art, fallbacks, resolved, PictureNames(sides))
  Findings { fallbacks, resolved, digests, decks: hidden_decks, notices: noticed }
}

// Notices alone don't fail a survey.
pub fn Findings.passes(self) -> Bool {
  claim result
    == (@decks.all(deck => deck.fails_in.all(has_failed => not has_failed))
      and @resolved.all(side => side.outcomes.all(outcome => outcome is not some(:missing(_)))))

  @decks.all(deck => deck.passes()) and @resolved.all(side => side.missing_count() == 0)
}
