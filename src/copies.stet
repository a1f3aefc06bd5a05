// Finds the sides with text whose pictures are still copies of a source language's.
part proofs/copies

import system
import ./cards { Side }
import ./decks { Digest }
import ./fallbacks { View }
import ./survey { Resolved }
import ./tree { Tree, is_in_folder, top_folder }

// The first source whose folder is itself a link. No copy of what's behind it would be found.
pub fn linked_source(art: Tree, views: [View]) -> Text? {
  claim (result is none) == every view in views {
    every source in view.sources { art.nodes.get(source) is not some(:link(_)) }
  }

  views
    .flat_map(view => view.sources)
    .first_where(source => art.nodes.get(source) is some(:link(_)))
}

// The sources whose files this side's picture mustn't match, nearest first. The card list excuses a
// source only if it lists every language on the way there.
fn barred_sources(side: Side, view: View) -> [Text] {
  claim every source: Text { result.has(source) == is_barred(side, view, source) }

  if not side.has_text { return [] }
  if not side.same_in.has(view.language) { return view.sources }
  last_excused = view.sources.find_where(source => not side.same_in.has(source)) else return []
  view.sources[last_excused + 1..]
}

// The files whose digests `mark_untranslated` needs. Files of different sizes can't match, so most
// are never opened.
pub fn files_to_compare(art: Tree, views: [View], resolved: [Resolved]) -> Set<Text> {
  // Both files of each pair that could match are compared, and no other file is.
  claim every found in resolved {
    every at, view in views {
      if found.outcomes.get(at) is some(some(:picture(_, file))) {
        every path, _ in art.nodes {
          if could_match(art, found.side, view, file, path) {
            result.has(file) and result.has(path)
          }
        }
      }
    }
  }

  claim every name in result { is_needed(art, views, resolved, name) }

  by_size = source_files(art, views)
  suspects = find_suspects(views, resolved)
  prove every suspect in suspects {
    any view in views { view.sources.has(suspect.1) }
  }

  var files = Set<Text>(), sought = Set<(Text, Int)>()
  for done, (file, source) in suspects {
    invariant every key in sought {
      by_size.get(key) is some(paths) and every path in paths { files.has(path) }
    }

    invariant every earlier in suspects[..done] {
      every path, _ in art.nodes {
        if is_rival(art, earlier.0, earlier.1, path) { files.has(earlier.0) and files.has(path) }
      }
    }

    invariant every name in files {
      any suspect in suspects {
        any path, _ in art.nodes {
          is_rival(art, suspect.0, suspect.1, path) and (name == suspect.0 or name == path)
        }
      }
    }

    key = (source, art.size_of(file))
    prove any view in views { view.sources.has(source) }
    prove every path, _ in art.nodes {
      if is_rival(art, file, source, path) { by_size.get(key) is some(paths) and paths.has(path) }
    }

    paths = by_size.get(key) else continue
    prove every path in paths { is_rival(art, file, source, path) }
    prove is_rival(art, file, source, paths[0])
    files.add(file)
    if not sought.has(key) { files.extend(paths) }
    sought.add(key)
  }

  prove every suspect in suspects {
    every path, _ in art.nodes {
      if is_rival(art, suspect.0, suspect.1, path) {
        is_needed(art, views, resolved, suspect.0) and is_needed(art, views, resolved, path)
      }
    }
  } by {
    rivals_are_needed(art, views, resolved, suspect.0, suspect.1)
  }

  files
}

// Each file that a side passes with so far, paired with each source that it mustn't match there.
fn find_suspects(views: [View], resolved: [Resolved]) -> List<(Text, Text)> {
  claim every file: Text {
    every source: Text {
      result.has((file, source)) == any found in resolved { is_suspect(found, views, file, source) }
    }
  }

  var suspects = Set<(Text, Text)>()
  for done, found in resolved {
    invariant every file: Text {
      every source: Text {
        suspects.has((file, source))
          == any earlier in resolved[..done] { is_suspect(earlier, views, file, source) }
      }
    }

    spec had = suspects
    for at, view in views {
      invariant every file: Text {
        every source: Text {
          suspects.has((file, source))
            == (had.has((file, source)) or is_suspect(found, views[..at], file, source))
        }
      }

      some(:picture(_, shown)) = found.outcomes[at] else continue
      barred = barred_sources(found.side, view)
      spec before = suspects
      for step, language in barred {
        invariant every file: Text {
          every source: Text {
            suspects.has((file, source))
              == (before.has((file, source)) or (file == shown and barred[..step].has(source)))
          }
        }

        suspects.add((shown, language))
      }
    }
  }

  suspects.keys()
}

// The regular files in the sources' folders, by their source and their size.
fn source_files(art: Tree, views: [View]) -> Map<(Text, Int), List<Text>> {
  claim every path, node in art.nodes {
    every view in views {
      every source in view.sources {
        if node is :file(_, size) and is_in_folder(path, source) {
          result.get((source, size)) is some(paths) and paths.has(path)
        }
      }
    }
  }

  claim every key, paths in result {
    paths.size > 0 and every path in paths {
      is_in_folder(path, key.0) and art.nodes.get(path) is some(:file(_, size)) and size == key.1
    }
  }

  sources = Set.of(views.flat_map(view => view.sources))
  var files = Map<(Text, Int), List<Text>>()
  for path, node in art.nodes {
    if node is :file(_, size) and top_folder(path) is some(source) and sources.has(source) {
      files.get_or_insert((source, size), []).push(path)
    }
  }

  files
}

// Makes each combination that passes with a copy missing instead. Returns each such copy's
// original, both by real path.
pub fn mark_untranslated(
  edit resolved: List<Resolved>,
  views: [View],
  digests: Map<Text, Digest>,
) -> Map<Text, Text> {
  claim resolved.size == (old resolved).size
  claim every at, found in resolved { has_copies_marked(found, (old resolved)[at], views, digests) }

  firsts = first_paths(digests)
  var originals = Map<Text, Text>()
  for edit found in resolved {
    for at, view in views {
      some(:picture(folder, file)) = found.outcomes[at] else continue
      original = original_of(file, barred_sources(found.side, view), digests, firsts) else continue
      originals[file] = original
      found.outcomes[at] = :missing(:blocked(folder, :untranslated))
    }
  }

  originals
}

// The first path in byte order that has each digest, in each top folder.
fn first_paths(digests: Map<Text, Digest>) -> Map<(Text, Digest), Text> {
  claim are_firsts(result, digests)

  var firsts = Map<(Text, Digest), Text>()
  for path, digest in digests {
    folder = top_folder(path) else continue
    edit first = firsts.get_or_insert((folder, digest), path)

    // A name that isn't UTF-8 would sort differently as text.
    if system.raw_name_bytes(path) < system.raw_name_bytes(first) { first = path }
  }

  firsts
}

// The file with the same bytes in the furthest of these sources that has one.
fn original_of(
  file: Str,
  sources: [Text],
  digests: Map<Text, Digest>,
  firsts: Map<(Text, Digest), Text>,
) -> Text? {
  proved require are_firsts(firsts, digests)
  claim (result is not none) == any source in sources { has_bytes_of(source, file, digests) }

  for source in reverse sources {
    digest = try digests.get(file)  // It has none if its size rules out a match.
    if firsts.get((source, digest)) is some(original) { return original }
  }

  none
}

// Whether this side bears text, and the card list doesn't let it match this source of the view's.
spec fn is_barred(side: Side, view: View, source: Str) -> Bool {
  side.has_text and any rank, name in view.sources {
    name == source
      and not (side.same_in.has(view.language)
        and every nearer in view.sources[..rank] { side.same_in.has(nearer) })
  }
}

// Whether `path` is a regular file of this one's size, in this source's folder.
spec fn is_rival(art: Tree, file: Str, source: Str, path: Str) -> Bool {
  art.nodes.get(file) is some(:file(_, size))
    and art.nodes.get(path) is some(:file(_, other_size))
    and size == other_size
    and is_in_folder(path, source)
}

// Whether only their bytes can tell that a side's file isn't a forbidden copy of `path`.
pub spec fn could_match(art: Tree, side: Side, view: View, file: Str, path: Str) -> Bool {
  any source in view.sources {
    is_barred(side, view, source) and is_rival(art, file, source, path)
  }
}

spec fn is_needed(art: Tree, views: [View], resolved: [Resolved], name: Str) -> Bool {
  any found in resolved {
    any at, view in views {
      found.outcomes.get(at) is some(some(:picture(_, file))) and any path, _ in art.nodes {
        could_match(art, found.side, view, file, path) and (name == file or name == path)
      }
    }
  }
}

spec fn has_bytes_of(source: Str, file: Str, digests: Map<Text, Digest>) -> Bool {
  any path, digest in digests { is_in_folder(path, source) and digests.get(file) == digest }
}

spec fn is_copy(side: Side, view: View, file: Str, digests: Map<Text, Digest>) -> Bool {
  any source in view.sources {
    is_barred(side, view, source) and has_bytes_of(source, file, digests)
  }
}

// Whether `after` is `before` with just its copies made missing.
spec fn has_copies_marked(
  after: Resolved,
  before: Resolved,
  views: [View],
  digests: Map<Text, Digest>,
) -> Bool {
  after.side == before.side
    and after.lookups == before.lookups
    and after.outcomes.size == before.outcomes.size
    and every at, outcome in before.outcomes {
      if outcome is some(:picture(folder, file))
          and views.get(at) is some(view)
          and is_copy(before.side, view, file, digests) {
        after.outcomes[at] == :missing(:blocked(folder, :untranslated))
      } else {
        after.outcomes[at] == outcome
      }
    }
}

// Whether a side never passes with a copy, and is only untranslated where it has one.
pub spec fn is_marked_rightly(found: Resolved, views: [View], digests: Map<Text, Digest>) -> Bool {
  every at, view in views {
    match found.outcomes.get(at) {
      some(some(:picture(_, file))) => not is_copy(found.side, view, file, digests)
      some(some(:missing(:blocked(folder, :untranslated)))) => found.lookups.get(folder)
          is some(lookup)
        and lookup.target is :picture(file)
        and is_copy(found.side, view, file, digests)
      else => true
    }
  }
}

// Whether each file that a side passes with was read, and is unlike all that it could be a copy of.
pub spec fn is_shown_to_differ(
  art: Tree,
  found: Resolved,
  views: [View],
  digests: Map<Text, Digest>,
) -> Bool {
  every at, view in views {
    if found.outcomes.get(at) is some(some(:picture(_, file))) {
      every path, _ in art.nodes {
        if could_match(art, found.side, view, file, path) {
          digests.get(file) is some(own) and digests.get(path) is some(other) and own != other
        }
      }
    }
  }
}
