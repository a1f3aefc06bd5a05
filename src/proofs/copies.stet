// The terms and lemmas that the proofs about copies use on their way.
part of copies

spec fn is_suspect(found: Resolved, views: [View], file: Str, source: Str) -> Bool {
  any at, view in views {
    found.outcomes.get(at) is some(some(:picture(_, shown)))
      and shown == file
      and is_barred(found.side, view, source)
  }
}

spec fn are_firsts(firsts: Map<(Text, Digest), Text>, digests: Map<Text, Digest>) -> Bool {
  (every key, path in firsts { is_in_folder(path, key.0) and digests.get(path) == key.1 })
    and every path, digest in digests {
      if top_folder(path) is some(folder) { firsts.has((folder, digest)) }
    }
}

proof fn rivals_are_needed(art: Tree, views: [View], resolved: [Resolved], file: Str, source: Str) {
  require any found in resolved { is_suspect(found, views, file, source) }
  claim every path, _ in art.nodes {
    if is_rival(art, file, source, path) {
      is_needed(art, views, resolved, file) and is_needed(art, views, resolved, path)
    }
  }
}

pub proof fn passes_were_compared(
  art: Tree,
  views: [View],
  before: [Resolved],
  after: [Resolved],
  digests: Map<Text, Digest>,
) {
  require after.size == before.size
  require every at, found in after { has_copies_marked(found, before[at], views, digests) }
  require every found in before {
    every at, view in views {
      if found.outcomes.get(at) is some(some(:picture(_, file))) {
        every path, _ in art.nodes {
          if could_match(art, found.side, view, file, path) {
            digests.has(file) and digests.has(path)
          }
        }
      }
    }
  }

  claim every found in after { is_shown_to_differ(art, found, views, digests) }
}
