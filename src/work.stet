// The artists' work list: which pictures to supply, the most useful first.
//
// A *spot* is a real path at which a new picture would change what some combination gets.
import ./cards { PictureNames }
import ./fallbacks { Fallbacks }
import ./survey { Resolved }
import ./tree { Tree, top_folder }

pub type LinkKind = symbolic | hard | hard_across_folders

pub data Job {
  path: Text,           // where to save the picture, in place of any file or link that's there
  puts_right: Size,     // leaves out the combinations that an earlier job would put right too
  sides: List<Size>,    // whose combinations those are, as positions in the list of resolved sides
  replaces: LinkKind?,  // Writing through a link would change another picture.
  spoils: Size = 0,     // other languages' combinations with text that would fall back to it
}

pub data WorkList {
  jobs: List<Job>,
  left_over: Size,  // missing combinations that no picture can put right, as when de/ links to en/
}

// A combination that's missing, or that a picture in the wrong language could spoil.
type Need {
  side: Size,
  language: Text?,  // none if it has no text, so that any language will do
  is_missing: Bool,
  spots: List<Size>,  // in the order that the game reaches them, up to where it stops today
}

fn Need.accepts(self, path: Str) -> Bool {
  if @language is some(language) { top_folder(path) == language } else { true }
}

type Spot {
  path: Text,
  fixes: List<Size> = [],  // the missing needs that a picture here would put right
  risk: Size = 0,          // how many combinations that pass today it would spoil
  distance: Size = 0,      // how far down their fallback orders it is, for all that it fixes
}

// The paths at which a picture may be asked for.
pub type Places { names: PictureNames, not_folders: Set<Text> }

pub fn Places.new(art: Tree, names: PictureNames) -> Places {
  var not_folders = Set<Text>()
  for path, node in art.nodes {
    if node is not :link(_) { continue }
    end = art.look_up(path).dead_end else continue
    if names.is_picture(path) or names.is_picture(end) { not_folders.add(end) }
  }

  Places { names, not_folders }
}

// A link may dangle at a name that's meant for a folder, which is no place for a picture. Or it may
// dangle at one that's meant for a picture, and a new folder there would stop the game's search.
fn Places.allows(self, path: Str) -> Bool {
  for at, byte in path.bytes {
    if byte == '/' and @not_folders.has(path[..at]) { return false }
  }

  @names.is_picture(path)
}

pub fn plan(art: Tree, fallbacks: Fallbacks, resolved: [Resolved], places: Places) -> WorkList {
  // The jobs that put the most right come first, and none is pointless.
  claim every at in 1..result.jobs.size {
    result.jobs[at - 1].puts_right >= result.jobs[at].puts_right
  }

  claim every job in result.jobs { job.puts_right > 0 }

  (needs, paths) = find_needs(fallbacks, resolved, places)
  spots = rate_spots(needs, paths)

  // Each spot waits under the count that it last had. Counts only fall, so a spot that still has
  // the highest count when it's counted again is the best that's left.
  most = spots.map(spot => spot.fixes.size).max() else 0
  var waiting = List.filled(most + 1, List<Size>())
  for at, spot in spots { waiting[spot.fixes.size].push(at) }

  var jobs = List<Job>(), is_right = needs.map(need => not need.is_missing)
  for count in reverse 1..most + 1 {
    invariant every job in jobs { job.puts_right >= count }

    for at in waiting[count].sorted_by(
      at => (spots[at].risk, spots[at].distance, spots[at].path[..])
    ) {
      fixed = spots[at].fixes.filter(need => not is_right[need])
      if fixed.size != count {
        waiting[fixed.size].push(at)
        continue
      }

      for need in fixed { is_right[need] = true }
      sides = Set.of(fixed.map(need => needs[need].side)).keys()
      path = spots[at].path
      jobs.push(Job { path, puts_right: fixed.size, sides, replaces: link_at(art, path) })
    }
  }

  spoiled = count_spoiled(needs, is_right, paths, jobs)
  WorkList {
    jobs: jobs.map(job => Job { ..job, spoils: spoiled.get(job.path) else 0 }),
    left_over: is_right.count(right => not right),
  }
}

fn link_at(art: Tree, path: Str) -> LinkKind? {
  match art.nodes.get(path) {
    some(:link(_)) => :symbolic
    some(:file(id, _)) if art.homes[id].size > 1 => :hard_across_folders
    some(:file(id, _)) if art.hard_linked.has(id) => :hard
    some(:file(_, _) | :folder | :special) | none => none
  }
}

// Returns the needs, and the path of each spot that they name.
fn find_needs(
  fallbacks: Fallbacks,
  resolved: [Resolved],
  places: Places,
) -> (List<Need>, List<Text>) {
  var needs = List<Need>(), positions = Map<Text, Size>()
  for side, found in resolved {
    if not found.side.has_text and found.missing_count() == 0 { continue }

    spots_by_folder = found.lookups.map(lookup => {
      lookup.trail
        .filter(path => places.allows(path))
        .map(path => positions.get_or_insert(path, positions.size))
    })

    for at, view in fallbacks.views {
      outcome = found.outcomes[at] else continue
      is_missing = outcome is :missing(_)
      if not is_missing and not found.side.has_text { continue }

      var spots = List<Size>()
      for folder in view.search {
        for spot in spots_by_folder[folder] { spots.push_unique(spot) }
        if outcome.folder() == folder { break }
      }

      language = if found.side.has_text { some(view.language) } else { none }
      needs.push(Need { side, language, is_missing, spots })
    }
  }

  (needs, positions.keys())
}

fn rate_spots(needs: [Need], paths: [Text]) -> List<Spot> {
  var spots = paths.map(path => Spot { path })
  for index, need in needs {
    for distance, at in need.spots {
      edit spot = spots[at]
      if need.is_missing and need.accepts(spot.path) {
        spot.fixes.push(index)
        spot.distance += distance
      } else if not need.is_missing and not need.accepts(spot.path) {
        spot.risk += 1
      }
    }
  }

  spots
}

// Once every job is done, a combination gets the first new picture that the game reaches. This
// counts, by that picture's path, those that would have been right but for its language.
fn count_spoiled(needs: [Need], is_right: [Bool], paths: [Text], jobs: [Job]) -> Map<Text, Size> {
  planned = Set.of(jobs.map(job => job.path))
  is_planned = paths.map(path => planned.has(path))
  var spoiled = Map<Text, Size>()
  for at, need in needs {
    first = need.spots.first_where(spot => is_planned[spot]) else continue
    if is_right[at] and not need.accepts(paths[first]) {
      spoiled.get_or_insert(paths[first], 0) += 1
    }
  }

  spoiled
}
