import ./helpers { place, tree_of }

// Where a door in /hall/box leads if it has this target.
fn door_to(target: Str) -> Destination {
  tree = tree_of([
    "hall",
    "hall/box",
    "hall/box/lid -> {target}",
    "hall/far -> ../garden/shed",
    "garden",
    "garden/shed",
    "garden/treasure.txt",
  ])
  follow(tree, place("hall/box"), "lid")
}

test "directions start from the door's own room" {
  expect door_to("..") == :room(place("hall"))
  expect door_to("../..") == :room([])
  expect door_to(each("../../garden", ".././..//garden/")) == :room(place("garden"))
}

test "after another door, up is from where that door led" {
  expect door_to("../far/..") == :room(place("garden"))
}

test "a door that leaves the maze is a wall, even if it would come back" {
  expect door_to(each("../../..", "../../../rooms/hall", "/", "/hall")) == :wall(:leaves_maze)
}

test "a door that loops is a wall" {
  expect door_to(each("lid", "../box/lid", "lid/lid")) == :wall(:loops)
}

test "every name on the way has to be there, and can't be a file" {
  expect door_to("../attic/..") == :wall(:no_room(place("hall/attic")))
  expect door_to("../../garden/treasure.txt") == :wall(:no_room(place("garden/treasure.txt")))
}

test "forty doors in a row can be followed, and forty-one can't" {
  var tree = tree_of(["0"])
  for number in 1..=41 { expect tree.add([], "{number}", :door("{number - 1}")) }
  expect follow(tree, [], "40") == :room(place("0"))
  expect follow(tree, [], "41") == :wall(:loops)
}

test "moving a room changes where its door leads" {
  tree = tree_of(["a", "a/box", "a/box/lid -> ../gold", "b", "b/gold"])
  expect follow(tree, place("a/box"), "lid") is :wall(_)
  moved = tree.relocated(place("a/box"), place("b/box"))
  expect follow(moved, place("b/box"), "lid") == :room(place("b/gold"))
}
