import ./sketch { sides_of, small_game, tree_of }

type Unreadable {}

const card_list = "A,,face.png,a.png,,events\nB,,face.png,b.png,,events\nC,,face.png,c.png,,"

fn linked_backs() -> Tree {
  tree_of([
    "common/base/1x/face.png",
    "common/base/1x/c.png",
    "store/1.png",
    "store/22.png",
    "common/base/1x/a.png -> ../../../store/1.png",
    "common/base/1x/b.png -> ../../../store/22.png",
  ])
}

test "each hidden back's real file is read once, and no other is" {
  var asked = List<Text>()
  found = gather(linked_backs(), small_game(), sides_of(card_list), none, file => {
    asked.push(file)
    [u8(file.size); 32]
  })

  expect asked == ["store/1.png", "store/22.png"]
  expect not found.passes()
}

test "there's no verdict if a back can't be read" {
  expect gather(linked_backs(), small_game(), sides_of(card_list), none, file => {
    if file == "store/22.png" { fail Unreadable {} }
    [0; 32]
  }) fails Unreadable {}
}
