// The terms and lemmas that the work list's proof uses on the way to `plan`'s claims.
part of work

spec fn is_fixed(spots: [Spot], picks: [Pick], need: Int) -> Bool {
  any pick in picks {
    pick.spot < spots.size and spots[pick.spot].fixes.any(fix => fix == need)
  }
}

// How many needs a spot puts right that none of these picks does.
spec fn gain(spots: [Spot], picks: [Pick], spot: Spot) -> Int {
  spot.fixes.count(need => not is_fixed(spots, picks, need))
}

spec fn marks_fixed(spots: [Spot], picks: [Pick], is_right: [Bool]) -> Bool {
  every need, right in is_right { right == is_fixed(spots, picks, need) }
}

// Whether a pick has its true count, and no spot would put more right after the earlier picks.
spec fn is_best(spots: [Spot], earlier: [Pick], pick: Pick) -> Bool {
  pick.spot < spots.size
    and pick.fixed.size == gain(spots, earlier, spots[pick.spot])
    and every spot in spots { gain(spots, earlier, spot) <= pick.fixed.size }
}

spec fn each_is_best(spots: [Spot], picks: [Pick]) -> Bool {
  every at, pick in picks { is_best(spots, picks[..at], pick) }
}

proof fn counting_again(spots: [Spot], picks: [Pick], is_right: [Bool], spot: Spot) {
  require marks_fixed(spots, picks, is_right), every need in spot.fixes { need < is_right.size }
  claim spot.fixes.count(need => not is_right[need]) == gain(spots, picks, spot)
}

proof fn adding_a_pick(spots: [Spot], picks: [Pick], pick: Pick) {
  require each_is_best(spots, picks), is_best(spots, picks, pick)
  claim each_is_best(spots, picks + [pick])
  claim gain(spots, picks + [pick], spots[pick.spot]) == 0
  claim every spot in spots {
    0 <= gain(spots, picks + [pick], spot) <= gain(spots, picks, spot)
  }
}

spec fn Numbering.has_only(self, places: Places) -> Bool {
  every path, _ in @positions { places.allows(path) }
}

// Whether this keeps the older positions, and gives every other path a new one.
spec fn Numbering.extends(self, older: Numbering) -> Bool {
  older.positions.size <= @positions.size
    and (every path, at in older.positions { @positions.get(path) == at })
    and every path, at in @positions { older.positions.has(path) or at >= older.positions.size }
}

spec fn Numbering.names(self, spots: [Size], path: Str) -> Bool {
  @positions.get(path) is some(at) and spots.has(at)
}

spec fn Numbering.numbers_trail(self, places: Places, spots: [Size], trail: [Text]) -> Bool {
  (every at in spots { at < @positions.size }) and every path: Text {
    @names(spots, path) == (places.allows(path) and trail.has(path))
  }
}

spec fn is_reached(search: [Size], lookups: [Lookup], by_folder: [List<Size>], spot: Size) -> Bool {
  any at, folder in search {
    by_folder.get(folder) is some(spots)
      and spots.has(spot)
      and finds_nothing(search[..at], lookups)
  }
}

spec fn has_language_of(need: Need, wanted: Combination) -> Bool {
  if wanted.found.side.has_text {
    need.language == wanted.view.language
  } else {
    need.language is none
  }
}

spec fn numbers_need(
  numbering: Numbering,
  places: Places,
  need: Need,
  wanted: Combination,
) -> Bool {
  has_language_of(need, wanted)
    and need.spots.all_distinct(spot => spot)
    and (every at in need.spots { at < numbering.positions.size })
    and every path: Text {
      numbering.names(need.spots, path)
        == (places.allows(path) and comes_first(wanted.view.search, wanted.found.lookups, path))
    }
}

spec fn numbers_all(
  numbering: Numbering,
  places: Places,
  needs: [Need],
  missing: [Combination],
) -> Bool {
  needs.size == missing.size
    and every at, need in needs { numbers_need(numbering, places, need, missing[at]) }
}

spec fn describes(paths: [Text], places: Places, need: Need, wanted: Combination) -> Bool {
  has_language_of(need, wanted)
    and need.spots.all_distinct(spot => spot)
    and (every at, path in paths {
      need.spots.any(spot => spot == at)
        == comes_first(wanted.view.search, wanted.found.lookups, path)
    })
    and every path: Text {
      if places.allows(path) and comes_first(wanted.view.search, wanted.found.lookups, path) {
        paths.has(path)
      }
    }
}

// Whether there's a need for each missing combination, and a spot for each path that could help.
spec fn describes_all(needs: Needs, missing: [Combination], places: Places) -> Bool {
  needs.missing.size == missing.size
    and (every path in needs.paths { places.allows(path) })
    and every at, need in needs.missing { describes(needs.paths, places, need, missing[at]) }
}

proof fn one_more_side(resolved: [Resolved], views: [View], language: Text?, side: Int) {
  require 0 <= side < resolved.size
  claim missing_combinations(resolved[..side + 1], views, language)
    == missing_combinations(resolved[..side], views, language)
      + missing_in(resolved[side], views, language)
  claim if every outcome in resolved[side].outcomes { outcome is not some(:missing(_)) } {
    missing_in(resolved[side], views, language).size == 0
  }
}

proof fn one_more_need(
  numbering: Numbering,
  places: Places,
  by_folder: [List<Size>],
  need: Need,
  wanted: Combination,
) {
  require by_folder.size == wanted.found.lookups.size
  require every at, spots in by_folder {
    numbering.numbers_trail(places, spots, wanted.found.lookups[at].trail)
  }

  require has_language_of(need, wanted), need.spots.all_distinct(spot => spot)
  require every spot: Size {
    need.spots.has(spot) == is_reached(wanted.view.search, wanted.found.lookups, by_folder, spot)
  }

  claim numbers_need(numbering, places, need, wanted)
}

proof fn keys_are_paths(
  numbering: Numbering,
  places: Places,
  needs: Needs,
  missing: [Combination],
) {
  require needs.paths == numbering.positions.keys(), numbering.has_only(places)
  require numbers_all(numbering, places, needs.missing, missing)
  claim describes_all(needs, missing, places)

  // Each path is at the position that it was given.
  prove every at, path in needs.paths { numbering.positions.get(path) == at }
}

spec fn takes(need: Need, path: Str) -> Bool {
  if need.language is some(language) { is_in_folder(path, language) } else { true }
}

spec fn meets(need: Need, spot: Int, path: Str) -> Bool {
  need.spots.any(each => each == spot) and takes(need, path)
}

// The positions of the needs that a picture at this spot would put right.
spec fn met_by(needs: [Need], spot: Int, path: Str) -> [Int] {
  claim every at in result { 0 <= at < needs.size }
  claim every at, need in needs { result.has(at) == meets(need, spot, path) }

  last = needs.last() else return []
  at = needs.size - 1
  met_by(needs[..at], spot, path) + if meets(last, spot, path) { [at] } else { [] }
}

spec fn are_rated(spots: [Spot], paths: [Text], needs: [Need]) -> Bool {
  spots.size == paths.size and every at, spot in spots {
    spot.path == paths[at] and spot.fixes == met_by(needs, at, spot.path)
  }
}

spec fn are_jobs_of(jobs: [Job], spots: [Spot], picks: [Pick]) -> Bool {
  jobs.size == picks.size and every at, pick in picks {
    pick.spot < spots.size
      and jobs[at].path == spots[pick.spot].path
      and jobs[at].puts_right == pick.fixed.size
  }
}

proof fn fixed_is_done(
  needs: Needs,
  missing: [Combination],
  places: Places,
  spots: [Spot],
  picks: [Pick],
  jobs: [Job],
) {
  require describes_all(needs, missing, places),
    are_rated(spots, needs.paths, needs.missing),
    are_jobs_of(jobs, spots, picks)
  claim every at, wanted in missing { is_fixed(spots, picks, at) == is_done_by(wanted, jobs) }
}

proof fn count_met(
  needs: [Need],
  missing: [Combination],
  spots: [Spot],
  picks: [Pick],
  jobs: [Job],
  spot: Int,
  path: Str,
) {
  require needs.size == missing.size
  require every at, wanted in missing {
    meets(needs[at], spot, path) == is_put_right_by(wanted, path)
      and is_fixed(spots, picks, at) == is_done_by(wanted, jobs)
  }

  claim met_by(needs, spot, path).count(need => not is_fixed(spots, picks, need))
    == worth(missing, jobs, path)

  if needs.size > 0 {
    count_met(needs[..needs.size - 1], missing[..needs.size - 1], spots, picks, jobs, spot, path)
  }
}

proof fn gain_is_worth(
  needs: Needs,
  missing: [Combination],
  places: Places,
  spots: [Spot],
  picks: [Pick],
  jobs: [Job],
) {
  require describes_all(needs, missing, places),
    are_rated(spots, needs.paths, needs.missing),
    are_jobs_of(jobs, spots, picks)
  claim every spot in spots { gain(spots, picks, spot) == worth(missing, jobs, spot.path) }
  claim every path: Text {
    if places.allows(path) and not needs.paths.has(path) { worth(missing, jobs, path) == 0 }
  }

  fixed_is_done(needs, missing, places, spots, picks, jobs)
  prove every at, spot in spots { gain(spots, picks, spot) == worth(missing, jobs, spot.path) } by {
    count_met(needs.missing, missing, spots, picks, jobs, at, spot.path)
  }
}

proof fn picks_are_best_first(
  needs: Needs,
  missing: [Combination],
  places: Places,
  spots: [Spot],
  picks: [Pick],
  list: WorkList,
) {
  require describes_all(needs, missing, places), are_rated(spots, needs.paths, needs.missing)
  require are_jobs_of(list.jobs, spots, picks), each_is_best(spots, picks)
  claim is_best_first(list, missing, places)

  prove every at, job in list.jobs {
    job.puts_right == worth(missing, list.jobs[..at], job.path) and every path: Text {
      if places.allows(path) { worth(missing, list.jobs[..at], path) <= job.puts_right }
    }
  } by {
    gain_is_worth(needs, missing, places, spots, picks[..at], list.jobs[..at])
  }
}

proof fn picks_are_complete(
  needs: Needs,
  missing: [Combination],
  places: Places,
  spots: [Spot],
  picks: [Pick],
  is_right: [Bool],
  list: WorkList,
) {
  require describes_all(needs, missing, places), are_rated(spots, needs.paths, needs.missing)
  require are_jobs_of(list.jobs, spots, picks),
    every spot in spots { gain(spots, picks, spot) == 0 }
  require is_right.size == missing.size,
    marks_fixed(spots, picks, is_right),
    list.left_over == is_right.count(right => not right)
  claim is_complete(list, missing, places)

  gain_is_worth(needs, missing, places, spots, picks, list.jobs)
  fixed_is_done(needs, missing, places, spots, picks, list.jobs)
}

// Whether each path that would put right a face, and isn't named for it, has one such face's name.
spec fn has_faces(face_at: Map<Text, Text>, resolved: [Resolved], views: [View]) -> Bool {
  (every path, name in face_at {
    any found in resolved {
      found.side.facing == :face and found.side.picture == name and helps(found, views, path)
    }
  })
    and every found in resolved {
      every path: Text {
        if found.side.facing == :face
            and helps(found, views, path)
            and not ends_in_name(path, found.side) {
          face_at.has(path)
        }
      }
    }
}
