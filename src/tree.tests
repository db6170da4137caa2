import ./helpers { place, tree_of }

fn house() -> Tree {
  tree_of(["hall", "hall/box", "hall/box/lid -> ..", "hall/boxes", "shed"])
}

test "a room that's moved takes its doors along, and leaves a room with a longer name" {
  expect house().relocated(place("hall/box"), place("shed/box"))
    == tree_of(["hall", "hall/boxes", "shed", "shed/box", "shed/box/lid -> .."])
}

test "a copy has the same doors, and the original stays" {
  copied = house().duplicated(place("hall/box"), place("box"))
  expect copied.things.size == house().things.size + 2
  expect copied.things.get(place(each("box/lid", "hall/box/lid"))) == :door("..")
}

test "a room can't go inside itself, over something else, or where there's no room" {
  expect not house().can_put(place("hall"), place(each("hall/box/hall", "shed", "attic/hall", "")))
}

test "a name is used only once in a room" {
  var rooms = house()
  expect not rooms.add(place("hall"), "box", :door(".."))
  expect rooms == house()
}

test "differences name a missing room, but not all that was in it" {
  expect house().differences(tree_of(["attic", "shed -> attic"])) == [
    Difference { place: place("attic"), kind: :extra },
    Difference { place: place("hall"), kind: :missing },
    Difference { place: place("shed"), kind: :different },
  ]
}
