// The terms and lemmas that the work list's proof uses on the way to `plan`'s claims.
part of work

spec fn is_fixed(spots: [Spot], picks: [Pick], need: Int) -> Bool {
  any pick in picks {
    pick.spot < spots.size and spots[pick.spot].fixes.any(fix => fix == need)
  }
}

// How many needs a spot puts right that none of these picks does.
spec fn gain(spots: [Spot], picks: [Pick], spot: Spot) -> Int {
  spot.fixes.count(need => not is_fixed(spots, picks, need))
}

spec fn marks_fixed(spots: [Spot], picks: [Pick], is_right: [Bool]) -> Bool {
  every need, right in is_right { right == is_fixed(spots, picks, need) }
}

// Whether a pick has its true count, and no spot would put more right after the earlier picks.
spec fn is_best(spots: [Spot], earlier: [Pick], pick: Pick) -> Bool {
  pick.spot < spots.size
    and pick.fixed.size == gain(spots, earlier, spots[pick.spot])
    and every spot in spots { gain(spots, earlier, spot) <= pick.fixed.size }
}

spec fn each_is_best(spots: [Spot], picks: [Pick]) -> Bool {
  every at, pick in picks { is_best(spots, picks[..at], pick) }
}

proof fn counting_again(spots: [Spot], picks: [Pick], is_right: [Bool], spot: Spot) {
  require marks_fixed(spots, picks, is_right), every need in spot.fixes { need < is_right.size }
  claim spot.fixes.count(need => not is_right[need]) == gain(spots, picks, spot)
}

proof fn adding_a_pick(spots: [Spot], picks: [Pick], pick: Pick) {
  require each_is_best(spots, picks), is_best(spots, picks, pick)
  claim each_is_best(spots, picks + [pick])
  claim gain(spots, picks + [pick], spots[pick.spot]) == 0
  claim every spot in spots {
    0 <= gain(spots, picks + [pick], spot) <= gain(spots, picks, spot)
  }
}
