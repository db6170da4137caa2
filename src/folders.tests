import system { FakeDisk }
import ./helpers { place, tree_of }

with Fs, Disk, FileInfo, FileControl = FakeDisk.new()

fn house() -> Tree {
  tree_of(["a", "a/b", "a/b/treasure.txt", "a/out -> ../../../x", "a/loop -> loop", "c"])
}

test "a tree reads back as it was written, walls and all" {
  folder = io.Folder.open_or_create("game")
  write_room(folder, "rooms", house(), [])
  expect file_details.link_target("game/rooms/a/out") == "../../../x".bytes
  expect read_tree(folder, "rooms") == house()
}

test "one room can be written by itself" {
  folder = io.Folder.open_or_create("game")
  write_room(folder, "b", house(), place("a/b"))
  expect read_tree(folder, "b") == tree_of(["treasure.txt"])
}

test "another file is clutter, and so is a treasure that was written in" {
  folder = io.Folder.open_or_create("game")
  write_room(folder, "rooms", house(), [])
  path = each("c/diary", "a/b/treasure.txt")
  folder.save("rooms/{path}", "mine")
  expect read_tree(folder, "rooms").things.get(place(path)) == :clutter
}
