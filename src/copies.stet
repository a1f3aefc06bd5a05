// Finds the sides with text whose pictures are still copies of a source language's.
import system
import ./cards { Side }
import ./decks { Digest }
import ./fallbacks { View }
import ./survey { Resolved }
import ./tree { Tree, top_folder }

// The sources whose files this side's picture mustn't match, nearest first. The card list excuses a
// source only if it lists every language on the way there.
fn barred_sources(side: Side, view: View) -> [Text] {
  if not side.has_text { return [] }
  if not side.same_in.has(view.language) { return view.sources }
  last_excused = view.sources.find_where(source => not side.same_in.has(source)) else return []
  view.sources[last_excused + 1..]
}

// The files whose digests `mark_untranslated` needs. Files of different sizes can't match, so most
// are never opened.
pub fn files_to_compare(art: Tree, views: [View], resolved: [Resolved]) -> Set<Text> {
  var files = Set<Text>(), sought = Set<(Text, Int)>()
  by_size = source_files(art, views)
  for found in resolved {
    for at, view in views {
      some(:picture(_, file)) = found.outcomes[at] else continue
      for source in barred_sources(found.side, view) {
        key = (source, art.size_of(file))
        if by_size.has(key) {
          files.add(file)
          sought.add(key)
        }
      }
    }
  }

  for key in sought { files.extend(by_size[key]) }
  files
}

// The regular files in the sources' folders, by their source and their size.
fn source_files(art: Tree, views: [View]) -> Map<(Text, Int), List<Text>> {
  sources = Set.of(views.flat_map(view => view.sources))
  var files = Map<(Text, Int), List<Text>>()
  for path, node in art.nodes {
    if node is :file(_, size) and top_folder(path) is some(source) and sources.has(source) {
      files.get_or_insert((source, size), []).push(path)
    }
  }

  files
}

// Makes each combination that passes with a copy missing instead. Returns each such copy's
// original, both by real path.
pub fn mark_untranslated(
  edit resolved: List<Resolved>,
  views: [View],
  digests: Map<Text, Digest>,
) -> Map<Text, Text> {
  firsts = first_paths(digests)
  var originals = Map<Text, Text>()
  for edit found in resolved {
    for at, view in views {
      some(:picture(folder, file)) = found.outcomes[at] else continue
      original = original_of(file, barred_sources(found.side, view), digests, firsts) else continue
      originals[file] = original
      found.outcomes[at] = :missing(:blocked(folder, :untranslated))
    }
  }

  originals
}

// The first path in byte order that has each digest, in each top folder.
fn first_paths(digests: Map<Text, Digest>) -> Map<(Text, Digest), Text> {
  var firsts = Map<(Text, Digest), Text>()
  for path, digest in digests {
    folder = top_folder(path) else continue
    edit first = firsts.get_or_insert((folder, digest), path)

    // A name that isn't UTF-8 would sort differently as text.
    if system.raw_name_bytes(path) < system.raw_name_bytes(first) { first = path }
  }

  firsts
}

// The file with the same bytes in the furthest of these sources that has one.
fn original_of(
  file: Str,
  sources: [Text],
  digests: Map<Text, Digest>,
  firsts: Map<(Text, Digest), Text>,
) -> Text? {
  for source in reverse sources {
    digest = try digests.get(file)  // It has none if its size rules out a match.
    if firsts.get((source, digest)) is some(original) { return original }
  }

  none
}
