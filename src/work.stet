// The artists' work list: which pictures to supply, the most useful first.
//
// A *spot* is a real path at which a new picture would change what some combination gets.
part proofs/work

import ./cards { PictureNames, Side }
import ./fallbacks { Fallbacks, View }
import ./survey { Resolved }
import ./tree { Lookup, Tree, is_in_folder, top_folder }

pub type LinkKind = symbolic | hard | hard_across_folders

pub data Job {
  path: Text,           // where to save the picture, in place of any file or link that's there
  puts_right: Size,     // leaves out the combinations that an earlier job would put right too
  replaces: LinkKind?,  // Writing through a link would change another picture.
  spoils: Size = 0,     // other languages' combinations with text that would fall back to it

  // The combinations that `puts_right` counts, as positions among the resolved sides and the views.
  views_by_side: Map<Size, List<Size>>,
}

pub data WorkList {
  jobs: List<Job>,
  left_over: Size,  // missing combinations that no picture can put right, as when de/ links to en/
}

// What one combination asks of a new picture.
type Need {
  side: Size,
  view: Size,
  language: Text?,    // none if it has no text, so that any language will do
  spots: List<Size>,  // in the order that the game reaches them, up to where it stops today
}

fn Need.accepts(self, path: Str) -> Bool {
  claim result == takes(self, path)

  if @language is some(language) { top_folder(path) == language } else { true }
}

type Needs {
  missing: List<Need>,
  at_risk: List<Need>,  // These pass, but a picture in the wrong language could spoil them.
  paths: List<Text>,    // of each spot that they name
}

type Spot {
  path: Text,
  fixes: List<Size> = [],  // the missing needs that a picture here would put right
  risk: Size = 0,          // how many combinations that pass today it would spoil
  distance: Size = 0,      // how far down their fallback orders it is, for all that it fixes
}

// A spot that's on the work list, and those of its fixes that no earlier one has.
type Pick { spot: Size, fixed: List<Size> }

// The paths at which a picture may be asked for.
pub type Places { names: PictureNames, not_folders: Set<Text>, stand_ins: Set<Text> }

pub fn Places.new(resolved: [Resolved], views: [View], names: PictureNames) -> Places {
  // A folder is ruled out exactly if some combination looks for a picture there, and falls back.
  claim identical(result.names, names)
  claim every path: Text {
    result.not_folders.has(path) == any found in resolved {
      any folder, lookup in found.lookups {
        falls_back_past(found, views, folder) and lookup.dead_end == path
      }
    }
  }

  claim every path: Text {
    result.stand_ins.has(path) == mixes_up_faces(resolved, views, path)
  }

  var not_folders = Set<Text>()
  for found in resolved {
    is_passed = passed_folders(found, views)
    for folder, lookup in found.lookups {
      if is_passed[folder] and lookup.dead_end is some(end) { not_folders.add(end) }
    }
  }

  Places { names, not_folders, stand_ins: find_stand_ins(resolved, views) }
}

// The paths at which one picture would mix up faces, as when several cards link to one todo.png.
fn find_stand_ins(resolved: [Resolved], views: [View]) -> Set<Text> {
  claim every path: Text { result.has(path) == mixes_up_faces(resolved, views, path) }

  // The picture name of one face that each path would put right, and isn't named for. Only a link
  // leads to such a path, so there are few.
  var face_at = Map<Text, Text>()
  for at, found in resolved {
    invariant has_faces(face_at, resolved[..at], views)

    if found.side.facing != :face { continue }
    paths = paths_that_help(found, views, path => not is_named_for(path, found.side))
    spec had = face_at
    for done, path in paths {
      invariant every other: Text {
        face_at.get(other)
          == if paths[..done].has(other) { some(found.side.picture) } else { had.get(other) }
      }

      face_at[path] = found.side.picture
    }
  }

  var mixed = Set<Text>(), named = Set<Text>()
  for at, found in resolved {
    invariant every path: Text {
      named.has(path)
        == (face_at.has(path) and any earlier in resolved[..at] {
          helps(earlier, views, path) and ends_in_name(path, earlier.side)
        })
    }

    invariant every path: Text {
      mixed.has(path)
        == (face_at.get(path) is some(face) and any earlier in resolved[..at] {
          helps(earlier, views, path) and earlier.side.picture != face
        })
    }

    paths = paths_that_help(found, views, path => face_at.has(path))
    spec were_named = named
    spec were_mixed = mixed
    for done, path in paths {
      invariant every other: Text {
        named.has(other)
          == (were_named.has(other)
            or (paths[..done].has(other) and ends_in_name(other, found.side)))
      }

      invariant every other: Text {
        mixed.has(other)
          == (were_mixed.has(other)
            or (paths[..done].has(other) and face_at.get(other) != found.side.picture))
      }

      if is_named_for(path, found.side) { named.add(path) }
      if face_at[path] != found.side.picture { mixed.add(path) }
    }
  }

  mixed.difference(named)
}

// Whether a path ends in a side's whole picture name.
fn is_named_for(path: Str, side: Side) -> Bool {
  claim result == ends_in_name(path, side)

  path.strip_suffix(side.picture) is some(folder) and (folder.is_empty() or folder.ends_with("/"))
}

// Of the paths that are wanted, those where a picture would put this side right in some view.
fn paths_that_help(found: Resolved, views: [View], is_wanted: fn(Str) -> Bool) -> List<Text> {
  claim every path: Text {
    result.has(path) == (is_wanted(path) and helps(found, views, path))
  }

  var paths = Set<Text>()
  for at, lookup in found.lookups {
    invariant every path: Text {
      paths.has(path)
        == (is_wanted(path) and any earlier in found.lookups[..at] { earlier.trail.has(path) })
    }

    spec had = paths
    for done, path in lookup.trail {
      invariant every other: Text {
        paths.has(other)
          == (had.has(other) or (is_wanted(other) and lookup.trail[..done].has(other)))
      }

      if is_wanted(path) { paths.add(path) }
    }
  }

  paths.keys().filter(path => would_help(found, views, path))
}

fn would_help(found: Resolved, views: [View], path: Str) -> Bool {
  claim result == helps(found, views, path)

  for at, view in views {
    if found.outcomes[at] is not some(:missing(_)) { continue }
    if found.side.has_text and top_folder(path) != view.language { continue }
    for folder in view.search {
      if found.lookups[folder].trail.has(path) { return true }
      if found.lookups[folder].target is not :nothing { break }
    }
  }

  false
}

// Whether one of a side's combinations gets as far as this folder, and finds nothing there.
spec fn falls_back_past(found: Resolved, views: [View], folder: Int) -> Bool {
  any at, view in views {
    found.outcomes.get(at) is some(some(_)) and any step, tried in view.search {
      tried == folder and finds_nothing(view.search[..step + 1], found.lookups)
    }
  }
}

fn passed_folders(found: Resolved, views: [View]) -> List<Bool> {
  claim result.size == found.lookups.size
  claim every folder, passed in result { passed == falls_back_past(found, views, folder) }

  var is_passed = List.filled(found.lookups.size, false)
  for at, view in views {
    if found.outcomes[at] is none { continue }
    for step, folder in view.search {
      invariant finds_nothing(view.search[..step], found.lookups)
      invariant every other, passed in is_passed {
        passed
          == (falls_back_past(found, views[..at], other)
            or any tried in view.search[..step] { tried == other })
      }

      if found.lookups[folder].target is not :nothing { break }
      is_passed[folder] = true
    }
  }

  is_passed
}

// A link may dangle at a name that's meant for a folder, which is no place for a picture. And a new
// folder where the game looks for a picture would stop its search.
fn Places.allows(self, path: Str) -> Bool {
  claim result
    == (@names.is_picture(path) and not @stand_ins.has(path) and every folder in @not_folders {
      not (path.starts_with(folder) and path.get(folder.size) == '/')
    })

  for at, byte in path.bytes {
    if byte == '/' and @not_folders.has(path[..at]) { return false }
  }

  @names.is_picture(path) and not @stand_ins.has(path)
}

pub spec data Combination { found: Resolved, view: View }

// Those of this language, or of every language if it's none.
pub spec fn missing_combinations(
  resolved: [Resolved],
  views: [View],
  language: Text?,
) -> [Combination] {
  resolved.flat_map(found => missing_in(found, views, language))
}

spec fn missing_in(found: Resolved, views: [View], language: Text?) -> [Combination] {
  view = views.last() else return []
  at = views.size - 1
  is_missing = found.outcomes.get(at) is some(some(:missing(_)))
    and (language is none or language == view.language)
  missing_in(found, views[..at], language)
    + if is_missing { [Combination { found, view }] } else { [] }
}

// Whether the game would open a new file at this path before anything that's there today.
spec fn comes_first(search: [Size], lookups: [Lookup], path: Str) -> Bool {
  any at, folder in search {
    lookups.get(folder) is some(lookup)
      and lookup.trail.has(path)
      and finds_nothing(search[..at], lookups)
  }
}

spec fn finds_nothing(search: [Size], lookups: [Lookup]) -> Bool {
  every folder in search {
    lookups.get(folder) is some(lookup) and lookup.target is :nothing
  }
}

spec fn is_put_right_by(wanted: Combination, path: Str) -> Bool {
  comes_first(wanted.view.search, wanted.found.lookups, path)
    and (not wanted.found.side.has_text or is_in_folder(path, wanted.view.language))
}

// Whether a picture at this path would by itself put one of a side's combinations right, in any
// language.
spec fn helps(found: Resolved, views: [View], path: Str) -> Bool {
  any at, view in views {
    found.outcomes.get(at) is some(some(:missing(_)))
      and is_put_right_by(Combination { found, view }, path)
  }
}

// Whether a picture at this path would put right both a face and a side with another picture name,
// though the path doesn't end in the whole name of any side that it would put right.
pub spec fn mixes_up_faces(resolved: [Resolved], views: [View], path: Str) -> Bool {
  (any face in resolved {
    face.side.facing == :face and helps(face, views, path) and any other in resolved {
      other.side.picture != face.side.picture and helps(other, views, path)
    }
  })
    and every found in resolved {
      if helps(found, views, path) { not ends_in_name(path, found.side) }
    }
}

spec fn ends_in_name(path: Str, side: Side) -> Bool {
  path == side.picture or path.ends_with("/" + side.picture)
}

spec fn is_done_by(wanted: Combination, jobs: [Job]) -> Bool {
  any job in jobs { is_put_right_by(wanted, job.path) }
}

// How many combinations a picture at this path puts right that none of the earlier jobs does.
spec fn worth(missing: [Combination], earlier: [Job], path: Str) -> Int {
  missing.count(wanted => is_put_right_by(wanted, path) and not is_done_by(wanted, earlier))
}

// Whether each job's count is true, and no other picture would have put more right in its turn.
pub spec fn is_best_first(list: WorkList, missing: [Combination], places: Places) -> Bool {
  every at, job in list.jobs {
    places.allows(job.path)
      and job.puts_right == worth(missing, list.jobs[..at], job.path)
      and every path: Text {
        if places.allows(path) { worth(missing, list.jobs[..at], path) <= job.puts_right }
      }
  }
}

// Whether the list leaves over only what no picture can put right, and says how much that is.
pub spec fn is_complete(list: WorkList, missing: [Combination], places: Places) -> Bool {
  list.left_over == missing.count(wanted => not is_done_by(wanted, list.jobs))
    and every path: Text {
      if places.allows(path) { worth(missing, list.jobs, path) == 0 }
    }
}

// With a language, the list puts only that one right, but still minds what it does to the others.
pub fn plan(
  art: Tree,
  fallbacks: Fallbacks,
  resolved: [Resolved],
  places: Places,
  language: Text?,
) -> WorkList {
  // The jobs that put the most right come first, and none is pointless.
  claim every at in 1..result.jobs.size {
    result.jobs[at - 1].puts_right >= result.jobs[at].puts_right
  }

  claim every job in result.jobs { job.puts_right > 0 }
  claim is_best_first(result, missing_combinations(resolved, fallbacks.views, language), places)
  claim is_complete(result, missing_combinations(resolved, fallbacks.views, language), places)

  needs = find_needs(fallbacks, resolved, places, language)
  spots = rate_spots(needs)

  // The other languages aren't counted, so nothing else would get wordless art drawn just once.
  favored: List<Text> = if language is none { [] } else { fallbacks.shared }
  (picks, is_right) = pick_best_first(spots, needs.missing.size, favored)
  spoiled = count_spoiled(needs, is_right, picks)
  jobs = picks.map(pick => Job {
    path: needs.paths[pick.spot],
    puts_right: pick.fixed.size,
    replaces: link_at(art, needs.paths[pick.spot]),
    spoils: spoiled.get(pick.spot) else 0,
    views_by_side: views_by_side(needs.missing, pick.fixed),
  })

  list = WorkList { jobs, left_over: is_right.count(right => not right) }
  spec missing = missing_combinations(resolved, fallbacks.views, language)
  proof picks_are_best_first(needs, missing, places, spots, picks, list)
  proof picks_are_complete(needs, missing, places, spots, picks, is_right, list)
  list
}

// Between equal counts, a spot in a `favored` top folder comes first. Also returns whether the
// picks put each missing need right.
fn pick_best_first(spots: [Spot], need_count: Size, favored: [Text]) -> (List<Pick>, List<Bool>) {
  proved require every spot in spots {
    every need in spot.fixes { need < need_count }
  }

  claim every at in 1..result.0.size { result.0[at - 1].fixed.size >= result.0[at].fixed.size }
  claim every pick in result.0 { pick.fixed.size > 0 }
  claim each_is_best(spots, result.0)
  claim every spot in spots { gain(spots, result.0, spot) == 0 }
  claim marks_fixed(spots, result.0, result.1) and result.1.size == need_count

  // Each spot waits under the count that it last had. Counts only fall, so a spot that still has
  // the highest count when it's counted again is the best that's left.
  most = spots.map(spot => spot.fixes.size).max() else 0
  var waiting = List.filled(most + 1, List<Size>())
  for at, spot in spots {
    invariant every done in 0..at { waiting[spots[done].fixes.size].has(done) }

    waiting[spot.fixes.size].push(at)
  }

  var picks = List<Pick>(), is_right = List.filled(need_count, false)

  // The count that each spot waits under, which is never less than it's worth now.
  spec var last_count = spots.map(spot => Int(spot.fixes.size))
  for count in reverse 1..most + 1 {
    invariant each_is_best(spots, picks) and marks_fixed(spots, picks, is_right)
    invariant last_count.size == spots.size and waiting.size == most + 1
    invariant every at, spot in spots {
      0 <= gain(spots, picks, spot) <= last_count[at] < count
        and (last_count[at] == 0 or waiting[last_count[at]].has(at))
    }

    queue = waiting[count].sorted_by(at => {
      spot = spots[at]
      is_favored = top_folder(spot.path) is some(folder) and favored.has(folder)
      (not is_favored, spot.risk, spot.distance, spot.path[..])
    })

    for turn, at in queue {
      invariant each_is_best(spots, picks) and marks_fixed(spots, picks, is_right)
      invariant every other, spot in spots {
        0 <= gain(spots, picks, spot) <= last_count[other] <= count
          and if last_count[other] == count {
            queue[turn..].has(other)
          } else {
            last_count[other] == 0 or waiting[last_count[other]].has(other)
          }
      }

      fixed = spots[at].fixes.filter(need => not is_right[need])
      proof counting_again(spots, picks, is_right, spots[at])

      // That's just what the spot is worth now.
      prove fixed.size == gain(spots, picks, spots[at])
      if fixed.size != count {
        waiting[fixed.size].push(at)
        spec last_count = last_count.with_item_at(at, fixed.size)
        continue
      }

      spec was_right = is_right
      for done, need in fixed {
        invariant every other, right in is_right {
          right == (was_right[other] or fixed[..done].has(other))
        }

        is_right[need] = true
      }

      proof adding_a_pick(spots, picks, Pick { spot: at, fixed })
      picks.push(Pick { spot: at, fixed })
      spec last_count = last_count.with_item_at(at, 0)
    }
  }

  (picks, is_right)
}

fn views_by_side(needs: [Need], fixed: [Size]) -> Map<Size, List<Size>> {
  var views = Map<Size, List<Size>>()
  for at in fixed { views.get_or_insert(needs[at].side, []).push(needs[at].view) }
  views
}

fn link_at(art: Tree, path: Str) -> LinkKind? {
  match art.nodes.get(path) {
    some(:link(_)) => :symbolic
    some(:file(id, _)) if art.homes[id].size > 1 => :hard_across_folders
    some(:file(id, _)) if art.hard_linked.has(id) => :hard
    some(:file(_, _) | :folder | :special) | none => none
  }
}

fn find_needs(
  fallbacks: Fallbacks,
  resolved: [Resolved],
  places: Places,
  language: Text?,
) -> Needs {
  claim describes_all(result, missing_combinations(resolved, fallbacks.views, language), places)

  var missing = List<Need>(), at_risk = List<Need>(), numbering = Numbering {}
  for side, found in resolved {
    // There's a need for each missing combination of the earlier sides, in the same order.
    invariant numbers_all(
      numbering,
      places,
      missing,
      missing_combinations(resolved[..side], fallbacks.views, language),
    )

    proof one_more_side(resolved, fallbacks.views, language, side)
    is_ever_missing = found.outcomes.any(outcome => outcome is some(:missing(_)))
    if not found.side.has_text and not is_ever_missing { continue }

    spec earlier = missing_combinations(resolved[..side], fallbacks.views, language)
    spots_by_folder = numbering.spots_by_folder(found.lookups, places)
    for at, view in fallbacks.views {
      invariant numbers_all(
        numbering,
        places,
        missing,
        earlier + missing_in(found, fallbacks.views[..at], language),
      )

      outcome = found.outcomes[at] else continue
      is_missing = outcome is :missing(_)
      if not is_missing and not found.side.has_text { continue }
      if is_missing and not view.is_for(language) { continue }

      written_in = if found.side.has_text { some(view.language) } else { none }
      spots = spots_reached(view.search, found.lookups, spots_by_folder)
      need = Need { side, view: at, language: written_in, spots }
      proof one_more_need(numbering, places, spots_by_folder, need, Combination { found, view })
      if is_missing { missing.push(need) } else { at_risk.push(need) }
    }
  }

  needs = Needs { missing, at_risk, paths: numbering.positions.keys() }

  // A spot's number is its path's position in the list.
  proof keys_are_paths(
    numbering,
    places,
    needs,
    missing_combinations(resolved, fallbacks.views, language),
  )
  needs
}

// Gives each spot a position, in the order that they're met.
type Numbering { positions: Map<Text, Size> = Map() }
  claim every at, entry in @positions.entry_list() { entry.value == at }

fn Numbering.spots_by_folder(edit self, lookups: [Lookup], places: Places) -> List<List<Size>> {
  claim @extends(old self) and if (old self).has_only(places) { @has_only(places) }
  claim result.size == lookups.size
  claim every at, spots in result { @numbers_trail(places, spots, lookups[at].trail) }

  var by_folder = List<List<Size>>()
  for lookup in lookups {
    invariant every at, spots in by_folder {
      at < lookups.size and @numbers_trail(places, spots, lookups[at].trail)
    }

    by_folder.push(@spots_on(lookup.trail, places))
  }

  by_folder
}

fn Numbering.spots_on(edit self, trail: [Text], places: Places) -> List<Size> {
  claim @extends(old self) and if (old self).has_only(places) { @has_only(places) }
  claim @numbers_trail(places, result, trail)

  var spots = List<Size>()
  for at, path in trail {
    invariant @numbers_trail(places, spots, trail[..at])

    if places.allows(path) { spots.push(@positions.get_or_insert(path, @positions.size)) }
  }

  spots
}

fn spots_reached(search: [Size], lookups: [Lookup], spots_by_folder: [List<Size>]) -> List<Size> {
  claim result.all_distinct(spot => spot)
  claim every spot: Size {
    result.has(spot) == is_reached(search, lookups, spots_by_folder, spot)
  }

  var spots = List<Size>()
  for at, folder in search {
    // The folders so far had nothing.
    invariant spots.all_distinct(spot => spot) and finds_nothing(search[..at], lookups)

    // So the game would reach each of their spots.
    invariant every spot: Size {
      spots.has(spot) == is_reached(search[..at], lookups, spots_by_folder, spot)
    }

    spec had = spots
    for done, spot in spots_by_folder[folder] {
      invariant every other: Size {
        spots.has(other) == (had.has(other) or spots_by_folder[folder][..done].has(other))
      }

      spots.push_unique(spot)
    }

    if lookups[folder].target is not :nothing { break }
  }

  spots
}

fn rate_spots(needs: Needs) -> List<Spot> {
  proved require every need in needs.missing { need.spots.all_distinct(spot => spot) }
  claim are_rated(result, needs.paths, needs.missing)

  var spots = needs.paths.map(path => Spot { path })
  for index, need in needs.missing {
    // Each spot lists just those of the earlier needs that it meets.
    invariant are_rated(spots, needs.paths, needs.missing[..index])

    for distance, at in need.spots {
      invariant every other, spot in spots {
        spot.path == needs.paths[other]
          and spot.fixes
            == met_by(needs.missing[..index], other, spot.path)
              + if need.spots[..distance].any(each => each == other) and takes(need, spot.path) {
                [index]
              } else {
                []
              }
      }

      edit spot = spots[at]
      if need.accepts(spot.path) {
        spot.fixes.push(index)
        spot.distance += distance
      }
    }
  }

  for need in needs.at_risk {
    for at in need.spots {
      if not need.accepts(spots[at].path) { spots[at].risk += 1 }
    }
  }

  spots
}

// Once every job is done, a combination gets the first new picture that the game reaches. This
// counts, by that picture's spot, those that would have been right but for its language.
fn count_spoiled(needs: Needs, is_right: [Bool], picks: [Pick]) -> Map<Size, Int> {
  var is_planned = List.filled(needs.paths.size, false)
  for pick in picks { is_planned[pick.spot] = true }

  var spoiled = Map<Size, Int>()
  for at, need in needs.missing {
    if is_right[at] and need.spoiler(needs.paths, is_planned) is some(spot) {
      spoiled.increment(spot)
    }
  }

  for need in needs.at_risk {
    if need.spoiler(needs.paths, is_planned) is some(spot) { spoiled.increment(spot) }
  }

  spoiled
}

fn Need.spoiler(self, paths: [Text], is_planned: [Bool]) -> Size? {
  first = try @spots.first_where(spot => is_planned[spot])
  if @accepts(paths[first]) { none } else { first }
}
