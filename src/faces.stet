// Finds the cards of different expansions that have one face, so that one may show the other's.
import ./cards { Side }
import ./fallbacks { View }

// The faces are in the card list's order.
pub fn find_shared(sides: [Side], views: [View]) -> List<Side> {
  claim result == sides.filter(side => is_shared(side, sides, views))

  expansions = expansions_by_face(sides)
  prove every side in sides {
    if side.facing == :face {
      expansions.get(side.picture) is some(others)
        and meets_another(side, others, views) == is_shared(side, sides, views)
    }
  }

  sides.filter(
    side => side.facing == :face and meets_another(side, expansions[side.picture], views)
  )
}

fn expansions_by_face(sides: [Side]) -> Map<Text, List<Text?>> {
  claim every side in sides {
    if side.facing == :face {
      result.get(side.picture) is some(expansions) and expansions.has(side.expansion)
    }
  }

  claim every picture, expansions in result {
    every expansion in expansions {
      any side in sides {
        side.facing == :face and side.picture == picture and side.expansion == expansion
      }
    }
  }

  var by_face = Map<Text, List<Text?>>()
  for side in sides {
    if side.facing == :face {
      by_face.get_or_insert(side.picture, []).push_unique(side.expansion)
    }
  }

  by_face
}

// Whether some edition has both this card and one of these expansions, other than its own.
fn meets_another(side: Side, expansions: [Text?], views: [View]) -> Bool {
  expansions.any(other => {
    other != side.expansion and views.any(view => side.is_in(view) and view.includes(other))
  })
}

// Whether some edition has both this face and the same one on a card of a different expansion.
pub spec fn is_shared(side: Side, sides: [Side], views: [View]) -> Bool {
  side.facing == :face and any other in sides {
    other.facing == :face
      and other.picture == side.picture
      and other.expansion != side.expansion
      and any view in views { is_played(side, view) and is_played(other, view) }
  }
}

spec fn is_played(side: Side, view: View) -> Bool {
  side.expansion is none or view.expansions.any(name => side.expansion == name)
}
