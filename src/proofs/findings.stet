// The terms and the lemma that lead from `Findings.passes` to `gather`'s claim about it.
part of findings

spec fn passes_where_covered(found: Findings) -> Bool {
  every view in found.covered { passes_in(found, view) }
}

spec fn passes_in(found: Findings, view: Int) -> Bool {
  (every deck in found.decks { deck.fails_in.get(view) == false })
    and every side in found.resolved { side.outcomes.get(view) is not some(some(:missing(_))) }
}

proof fn passing_is_being_ready(found: Findings) {
  require every view in found.covered { view < found.fallbacks.views.size }
  require every at, view in found.fallbacks.views {
    found.covered.has(at) == (found.language is none or found.language == view.language)
  }

  require every a in found.resolved {
    a.outcomes.size == found.fallbacks.views.size
      and if a.side.hidden_deck is some(name) { found.decks.any(deck => deck.name == name) }
  }

  require every deck in found.decks {
    decks.is_judged_rightly(deck, found.resolved, found.fallbacks.views.size, found.digests)
  }

  claim passes_where_covered(found) == is_ready_for(found, found.language)

  prove every view in found.covered { passes_in(found, view) == is_ready(found, view) }
}
