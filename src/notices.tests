import ./sketch { sides_of, small_game, tree_of }
import ./survey

// The card list has A, which bears text, and B, which is only in the voyage edition.
fn notices_of(lines: [Str]) -> Notices {
  art = tree_of(lines)
  sides = sides_of("A,,a.png,,yes,\nB,seas,b.png,,,")
  find(art, small_game(), survey.resolve_all(art, small_game(), sides), PictureNames(sides))
}

test "a tidy folder has no notices" {
  expect notices_of([
    "README.md",
    "en/seas/1x/.gitkeep empty",
    "en/base/1x/a.png",
    "en/seas/1x/a.png = en/base/1x/a.png",
    "common/base/1x/b.png",
    "de/base/1x/b.png -> ../../../common/base/1x/b.png",
  ]) == Notices {}
}

test "a link into another language is noticed, even if no card minds" {
  expect notices_of([
    "en/b.png",
    "fr/b.png",
    "common/b.png -> ../en/b.png",
    "de/b.png -> ../common/b.png",
    "de/french -> ../fr",
    "de/own -> .",
  ]).crossing_links
    == [
      Link { path: "common/b.png", to: "en/b.png" },
      Link { path: "de/b.png", to: "en/b.png" },
      Link { path: "de/french", to: "fr" },
    ]
}

test "a link into another language is noticed behind a linked folder" {
  expect notices_of([
    "en/base/1x/b.png",
    "de -> de-v2",
    "de-v2/base/1x/b.png -> ../../../en/base/1x/b.png",
  ]).crossing_links
    == [
      Link { path: "de", to: "de-v2" },
      Link { path: "de-v2/base/1x/b.png", to: "en/base/1x/b.png" },
    ]
}

test "a name that's directly in the art folder is in no language" {
  expect notices_of([
    "logo.png",
    "en/a.png",
    "de/logo.png -> ../logo.png",
    "de/top -> ..",
    "preview.png -> en/a.png",
  ]).crossing_links == []
}

test "a hard link into another language is noticed" {
  expect notices_of(["en/a.png", "en/b.png", "de/a.png = en/a.png"]).crossing_hard_links
    == [["en/a.png", "de/a.png"]]
}

test "placeholders, and links that lead nowhere or out, are noticed" {
  expect notices_of(["de/x.png empty", "de/y.png -> gone.png", "de/z.png -> /mnt/z.png"])
    == Notices {
      broken_links: [Link { path: "de/y.png", to: "gone.png" }],
      outside_links: [Link { path: "de/z.png", to: "/mnt/z.png" }],
      placeholders: ["de/x.png"],
    }
}

test "a link to an empty file is a placeholder, whatever that file is called" {
  expect notices_of([
    "store/todo empty",
    "de/x.png -> ../store/todo",
    "de/notes -> ../store/todo",
  ]).placeholders == ["de/x.png"]
}

test "a picture is unused if it's misnamed, or always comes too late" {
  expect notices_of([
    "en/base/1x/a.png",
    "en/base/2x/a.png",
    "en/base/1x/B.png",
    "en/base/1x/c.png -> a.png",
  ]).unused
    == [
      Unused { path: "en/base/2x/a.png", is_shadowed: true },
      Unused { path: "en/base/1x/B.png", is_shadowed: false },
      Unused { path: "en/base/1x/c.png", is_shadowed: false },
    ]
}

test "a picture is used through any links, and in the wrong language" {
  expect notices_of([
    "store/1.png",
    "store/2.png -> 1.png",
    "store/1x/a.png -> ../2.png",
    "de/base -> ../store",
  ]).unused == []
}

test "nothing is called unused while a search leads out of the art folder" {
  // If /mnt/seas has no a.png, the game shows the one in en/base.
  expect notices_of(["en/base/1x/a.png", "en/seas -> /mnt/seas", "de/seas -> /mnt/seas"]).unused
    is none

  // If /mnt/alias is another name for the art folder, the game shows the one in store.
  expect notices_of(["store/a.png", "en/base/1x/a.png -> /mnt/alias/store/a.png"]).unused is none
}

test "a link out that the game never reaches doesn't hide the unused pictures" {
  expect notices_of(["en/base/1x/a.png", "en/base/2x/a.png -> /mnt/a.png", "en/old.png"]).unused
    == [Unused { path: "en/old.png", is_shadowed: false }]
}

fn notices_for(language: Str, lines: [Str]) -> Notices {
  notices_of(lines).for_language(tree_of(lines), small_game(), language)
}

test "one language's symbolic links go by where they are" {
  expect notices_for("de", [
    "en/notes",
    "de/notes",
    "de/english -> ../en/notes",
    "en/german -> ../de/notes",
    "common/english -> ../en/notes",
    "de/broken -> ../en/gone",
    "en/broken -> ../de/gone",
    "de/vendor -> /mnt",
    "de-AT/vendor -> /mnt",
    "de/x.png -> ../common/todo",
    "common/todo empty",
    "en/x.png -> ../common/todo",
  ])
    == Notices {
      crossing_links: [
        Link { path: "de/english", to: "en/notes" },
        Link { path: "common/english", to: "en/notes" },
      ],
      broken_links: [Link { path: "de/broken", to: "../en/gone" }],
      outside_links: [Link { path: "de/vendor", to: "/mnt" }],
      placeholders: ["de/x.png"],
    }
}

test "one language's links include those that stand for its folder or a shared one" {
  lines: List<Str> = ["en/notes", "de -> en", "common -> gone", "de-AT -> gone"]
  broken_links: List<Link> = [Link { path: "common", to: "gone" }]
  expect notices_for("de", lines)
    == Notices { crossing_links: [Link { path: "de", to: "en" }], broken_links }
  expect notices_for("en", lines) == Notices { broken_links }
}

test "one language's hard links go by any of their names" {
  lines: List<Str> = ["en/a", "de/a = en/a", "en/b", "common/b = en/b", "en/c", "old/c = en/c"]
  expect notices_for("de", lines).crossing_hard_links == [["en/a", "de/a"], ["en/b", "common/b"]]

  // A file called de isn't German's folder.
  expect notices_for("de", ["en/a", "de = en/a"]) == Notices {}
}

test "a picture that only another language shows isn't called unused" {
  lines: List<Str> = ["de/base/1x/a.png", "de/a.png", "en/base/1x/a.png -> ../../../de/a.png"]
  expect notices_for("de", lines + ["de/base/1x/b.png", "common/base/1x/b.png"]).unused == []

  // English may be led back in, to de/a.png.
  expect notices_for("de", ["de/base/1x/a.png", "de/a.png", "en -> /mnt/en"])
    == Notices { unused: none }
}
