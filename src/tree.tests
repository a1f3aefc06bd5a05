import ./sketch { tree_of }

// Where de/link leads when it holds `target`.
fn through_link(target: Str) -> Target {
  tree_of(["en/base/a.png", "de/b.png", "de/base -> ../en/base", "de/link -> {target}"])
    .look_up("de/link").target
}

test "a name is what's there" {
  art = tree_of(["en/a.png", "en/b.png empty", "en/c.png pipe"])
  expect art.look_up("en/a.png").target == :picture("en/a.png")
  expect art.look_up("en/b.png").target == :placeholder("en/b.png")
  expect art.look_up("en/c.png").target == :special("en/c.png")
  expect art.look_up("en").target == :folder("en")
  expect art.look_up(each("en/d.png", "de/a.png", "en/A.png", "en/a.png/x")).target == :nothing
}

test "a link leads to the real file, however it's spelled" {
  target = each(
    "../en/base/a.png",
    "base/a.png",
    ".//base/./a.png",
    "base/../base/a.png",  // `..` is the parent of where a link led, so this is in en.
    "/game/art/en/base/a.png",
    "../../art/en/base/a.png",
    "../../../../../game/art/de/base/a.png",
  )
  expect through_link(target) == :picture("en/base/a.png")
}

test "a link that dangles or loops leads to nothing" {
  expect through_link(each("gone.png", "link", "b.png/", "gone/../b.png", "base/../b.png"))
    == :nothing
}

test "a link that leaves the art folder isn't followed" {
  expect through_link(each("/etc/passwd", "../..", "/", "../../art2/de/b.png")) == :outside
}

test "40 links are followed, and 41 aren't" {
  lines = ["0"] + List.filled_by(41, i => "{i + 1} -> {i}")
  art = tree_of(lines.map(line => line[..]))
  expect art.look_up("40").target == :picture("0")
  expect art.look_up("41").target == :nothing
}

test "the trail has each place where a new file would be found" {
  art = tree_of(["de/base -> ../en/base", "en/base/a.png -> ../new/a.png", "fr"])
  expect art.look_up("de/base/a.png").trail == ["en/base/a.png", "en/new/a.png"]
  expect art.look_up("de/base/2x/b.png").trail == ["en/base/2x/b.png"]
  expect art.look_up(each("fr/a.png", "de/base")).trail == []
}

test "a file is at home wherever it has a hard link" {
  art = tree_of(["en/a.png", "en/b.png = en/a.png", "de/a.png = en/a.png", "de/c.png"])
  expect art.homes.values() == [["en", "de"], ["de"]]
}
