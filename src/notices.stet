// Things in the art folder that deserve a look, whether or not they spoil a combination.
import ./cards { PictureNames }
import ./fallbacks { Fallbacks }
import ./survey { Resolved }
import ./tree { FileId, Tree, is_in_folder, top_folder }

// A symbolic link, and the real path that it leads to or, if it leads to none, the target it holds.
pub data Link { path: Text, to: Text }

pub data Unused {
  path: Text,
  is_shadowed: Bool,  // It's in a card's fallback order, but something always comes before it.
}

pub data Notices {
  crossing_links: List<Link> = [],
  crossing_hard_links: List<List<Text>> = [],  // each has all the names of one file
  broken_links: List<Link> = [],
  outside_links: List<Link> = [],
  placeholders: List<Text> = [],
  unused: List<Unused>? = [],  // none if there's no telling what the game shows
}

pub fn find(art: Tree, fallbacks: Fallbacks, resolved: [Resolved], names: PictureNames) -> Notices {
  claim result.unused == unused_pictures(art, fallbacks, resolved, names)

  // Every picture's name that opens an empty file is a placeholder, and nothing else is.
  claim every path: Text {
    result.placeholders.has(path)
      == (names.is_picture(path) and match art.nodes.get(path) {
        some(:file(_, size)) => size == 0
        some(:link(_)) => art.look_up(path).target is :placeholder(_)
        some(:folder | :special) | none => false
      })
  }

  // So is every symbolic link that leads into another language.
  claim every path, node in art.nodes {
    if node is :link(_)
        and art.look_up(path).target is :picture(to)
          | :placeholder(to)
          | :folder(to)
          | :special(to) {
      result.crossing_links.has(Link { path, to }) == crosses(art, fallbacks, path, to)
    }
  }

  claim every path, node in art.nodes {
    if node is :link(to) {
      result.broken_links.has(Link { path, to }) == (art.look_up(path).target is :nothing)
        and result.outside_links.has(Link { path, to }) == (art.look_up(path).target is :outside)
    }
  }

  var notices = Notices {
    crossing_hard_links: crossing_hard_links(art, fallbacks),
    unused: unused_pictures(art, fallbacks, resolved, names),
  }

  for path, node in art.nodes {
    if node is :file(_, 0) and names.is_picture(path) { notices.placeholders.push(path) }
    :link(held) = node else continue
    target = art.look_up(path).target
    if target is :placeholder(_) and names.is_picture(path) { notices.placeholders.push(path) }
    match target {
      :nothing => notices.broken_links.push(Link { path, to: held })
      :outside => notices.outside_links.push(Link { path, to: held })
      :picture(to) | :placeholder(to) | :folder(to) | :special(to) => {
        if crosses(art, fallbacks, path, to) { notices.crossing_links.push(Link { path, to }) }
      }
    }
  }

  notices
}

// Keeps what's in this language's own folder or a shared one, or everything if it's none.
pub fn Notices.for_language(self, art: Tree, fallbacks: Fallbacks, language: Text?) -> Notices {
  // Nothing more is called unused.
  claim if result.unused is some(kept) {
    @unused is some(pictures) and every unused in kept { pictures.has(unused) }
  }

  // Of the other notices, just those that concern the language are kept.
  claim every link: Link {
    is_kept = concerns(art, fallbacks, language, link.path)
    result.crossing_links.has(link) == (is_kept and @crossing_links.has(link))
      and result.broken_links.has(link) == (is_kept and @broken_links.has(link))
      and result.outside_links.has(link) == (is_kept and @outside_links.has(link))
  }

  claim every path: Text {
    result.placeholders.has(path)
      == (concerns(art, fallbacks, language, path) and @placeholders.has(path))
  }

  claim if language is none { result == self }

  own = language else return self
  Notices {
    crossing_links: @crossing_links.filter(link => is_about(art, fallbacks, own, link.path)),
    crossing_hard_links: @crossing_hard_links.filter(
      names => names.any(name => is_about(art, fallbacks, own, name))
    ),
    broken_links: @broken_links.filter(link => is_about(art, fallbacks, own, link.path)),
    outside_links: @outside_links.filter(link => is_about(art, fallbacks, own, link.path)),
    placeholders: @placeholders.filter(path => is_about(art, fallbacks, own, path)),
    unused: @unused.map(
      pictures => pictures.filter(unused => is_about(art, fallbacks, own, unused.path))
    ),
  }
}

fn is_about(art: Tree, fallbacks: Fallbacks, language: Text, path: Str) -> Bool {
  claim result == concerns(art, fallbacks, language, path)

  is_link = art.nodes.get(path) is some(:link(_))
  folder = top_folder(path) else return is_link and (path == language or fallbacks.shared.has(path))
  folder == language or fallbacks.shared.has(folder)
}

// Whether a survey of this language lists a notice about this path.
spec fn concerns(art: Tree, fallbacks: Fallbacks, language: Text?, path: Str) -> Bool {
  own = language else return true
  is_within(art, own, path) or any folder in fallbacks.shared { is_within(art, folder, path) }
}

// Whether a path is in this top folder, or is a link that stands for it.
spec fn is_within(art: Tree, folder: Str, path: Str) -> Bool {
  is_in_folder(path, folder)
    or (path == folder and not path.has('/') and art.nodes.get(path) is some(:link(_)))
}

// A top folder that the fallback order doesn't name may be a language too, so only a shared one is
// a safe place to lead.
fn crosses(art: Tree, fallbacks: Fallbacks, link: Str, destination: Str) -> Bool {
  // A link from inside one top folder into another counts, unless that one is shared.
  claim every own: Text {
    every other: Text {
      if is_in_folder(link, own) and is_in_folder(destination, other) {
        result == (own != other and not fallbacks.shared.has(other))
      }
    }
  }

  from = link.cut('/').0
  to = destination.cut('/').0
  starts_in_a_folder = link.has('/') or fallbacks.languages.has(link) or fallbacks.shared.has(link)
  ends_in_a_folder = destination.has('/') or art.nodes.get(destination) == :folder
  starts_in_a_folder and ends_in_a_folder and to != from and not fallbacks.shared.has(to)
}

fn crossing_hard_links(art: Tree, fallbacks: Fallbacks) -> List<List<Text>> {
  var groups = Map<FileId, List<Text>>()
  for path, node in art.nodes {
    :file(id, _) = node else continue
    homes = art.homes[id]
    if homes.size > 1 and fallbacks.languages.any(language => homes.has(language)) {
      groups.get_or_insert(id, []).push(path)
    }
  }

  groups.values()
}

// Whether one of a side's combinations stops in this folder.
spec fn stops_in(side: Resolved, view_count: Size, folder: Int) -> Bool {
  any at in 0..view_count {
    side.outcomes.get(at) is some(some(:picture(stop, _) | :missing(:blocked(stop, _))))
      and stop == folder
  }
}

// Whether one of a side's combinations stops at this name, or is led to it by links.
spec fn reaches(side: Resolved, view_count: Size, path: Str) -> Bool {
  any folder, lookup in side.lookups {
    stops_in(side, view_count, folder) and lookup.trail.has(path)
  }
}

// A picture counts as used even where it's the wrong language, since the game still shows it.
fn unused_pictures(
  art: Tree,
  fallbacks: Fallbacks,
  resolved: [Resolved],
  names: PictureNames,
) -> List<Unused>? {
  claim (result is none) == any side in resolved {
    any outcome in side.outcomes { outcome is some(:missing(:blocked(_, :outside))) }
  }

  claim if result is some(pictures) {
    every path: Text {
      pictures.any(picture => picture.path == path)
        == (art.nodes.has(path)
          and names.is_picture(path)
          and art.look_up(path).target is :picture(_)
          and every side in resolved { not reaches(side, fallbacks.views.size, path) })
    }
  }

  // A link that leaves the art folder may dangle, so that the game goes on to a later picture. It
  // may also lead back in, to any picture at all.
  if resolved.any(side => side.leads_outside()) { return none }

  var used = Set<Text>(), searched = Set<Text>()
  for done, side in resolved {
    invariant every path: Text {
      used.has(path)
        == any earlier in resolved[..done] { reaches(earlier, fallbacks.views.size, path) }
    }

    var is_taken = List.filled(side.lookups.size, false), is_searched = copy is_taken
    for at, view in fallbacks.views {
      invariant is_taken.size == side.lookups.size
      invariant every folder, taken in is_taken { taken == stops_in(side, at, folder) }

      outcome = side.outcomes[at] else continue
      if outcome.folder() is some(folder) { is_taken[folder] = true }
      for folder in view.search { is_searched[folder] = true }
    }

    spec used_before = used
    for folder, lookup in side.lookups {
      invariant every path: Text {
        used.has(path)
          == (used_before.has(path) or any earlier in 0..folder {
            is_taken[earlier] and side.lookups[earlier].trail.has(path)
          })
      }

      if is_taken[folder] { used.extend(lookup.trail) }
      if is_searched[folder] and lookup.target is :picture(_) { searched.extend(lookup.trail) }
    }
  }

  art.nodes.keys()
    .filter(
      path => not used.has(path)
        and names.is_picture(path)
        and art.look_up(path).target is :picture(_)
    )
    .map(path => Unused { path, is_shadowed: searched.has(path) })
}

// A search stops at the first thing that it finds, even if that won't do, so that isn't unused.
pub proof fn shown_pictures_are_used(
  art: Tree,
  fallbacks: Fallbacks,
  resolved: [Resolved],
  names: PictureNames,
  noticed: Notices,
) {
  require noticed.unused == unused_pictures(art, fallbacks, resolved, names)
  require every found in resolved { survey.follows_the_rules(art, fallbacks, found) }
  claim if noticed.unused is some(pictures) {
    every unused in pictures {
      every found in resolved {
        every at, view in fallbacks.views {
          if found.outcomes[at] is not none
              and survey.first_found(view, found.lookups) is some(folder) {
            found.lookups[folder].target != :outside
              and not found.lookups[folder].trail.has(unused.path)
          }
        }
      }
    }
  }
}
