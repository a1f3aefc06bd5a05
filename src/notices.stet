// Things in the art folder that deserve a look, whether or not they spoil a combination.
import ./cards { PictureNames }
import ./fallbacks { Fallbacks }
import ./survey { Resolved }
import ./tree { FileId, Tree }

// A symbolic link, and the real path that it leads to or, if it leads to none, the target it holds.
pub data Link { path: Text, to: Text }

pub data Unused {
  path: Text,
  is_shadowed: Bool,  // It's in a card's fallback order, but something always comes before it.
}

pub data Notices {
  crossing_links: List<Link> = [],
  crossing_hard_links: List<List<Text>> = [],  // each has all the names of one file
  broken_links: List<Link> = [],
  outside_links: List<Link> = [],
  placeholders: List<Text> = [],
  unused: List<Unused>? = [],  // none if there's no telling what the game shows
}

pub fn find(art: Tree, fallbacks: Fallbacks, resolved: [Resolved], names: PictureNames) -> Notices {
  var notices = Notices {
    crossing_hard_links: crossing_hard_links(art, fallbacks),
    unused: unused_pictures(art, fallbacks, resolved, names),
  }

  for path, node in art.nodes {
    if node is :file(_, 0) and names.is_picture(path) { notices.placeholders.push(path) }
    :link(held) = node else continue
    match art.look_up(path).target {
      :nothing => notices.broken_links.push(Link { path, to: held })
      :outside => notices.outside_links.push(Link { path, to: held })
      :picture(to) | :placeholder(to) | :folder(to) | :special(to) => {
        if crosses(fallbacks, path, to) { notices.crossing_links.push(Link { path, to }) }
      }
    }
  }

  notices
}

// A top folder that the fallback order doesn't name may be a language too, so only a shared one is
// a safe place to lead.
fn crosses(fallbacks: Fallbacks, link: Str, destination: Str) -> Bool {
  from = link.cut('/').0
  to = destination.cut('/').0
  is_searched = fallbacks.languages.has(from) or fallbacks.shared.has(from)
  is_searched and to != from and not fallbacks.shared.has(to)
}

fn crossing_hard_links(art: Tree, fallbacks: Fallbacks) -> List<List<Text>> {
  var groups = Map<FileId, List<Text>>()
  for path, node in art.nodes {
    :file(id, _) = node else continue
    homes = art.homes[id]
    if homes.size > 1 and fallbacks.languages.any(language => homes.has(language)) {
      groups.get_or_insert(id, []).push(path)
    }
  }

  groups.values()
}

// A picture counts as used even where it's the wrong language, since the game still shows it.
fn unused_pictures(
  art: Tree,
  fallbacks: Fallbacks,
  resolved: [Resolved],
  names: PictureNames,
) -> List<Unused>? {
  // A link that leaves the art folder may dangle, so that the game goes on to a later picture. It
  // may also lead back in, to any picture at all.
  if resolved.any(side => side.leads_outside()) { return none }

  var used = Set<Text>(), searched = Set<Text>()
  for side in resolved {
    var is_taken = List.filled(side.lookups.size, false), is_searched = copy is_taken
    for at, view in fallbacks.views {
      outcome = side.outcomes[at] else continue
      if outcome.folder() is some(folder) { is_taken[folder] = true }
      for folder in view.search { is_searched[folder] = true }
    }

    for folder, lookup in side.lookups {
      if is_taken[folder] { used.extend(lookup.trail) }
      if is_searched[folder] and lookup.target is :picture(_) { searched.extend(lookup.trail) }
    }
  }

  art.nodes.keys()
    .filter(
      path => not used.has(path)
        and names.is_picture(path)
        and art.look_up(path).target is :picture(_)
    )
    .map(path => Unused { path, is_shadowed: searched.has(path) })
}
