import system { FakeDisk }
import ./helpers { place, tree_of }

with Fs, Disk, FileInfo, FileControl = FakeDisk.new()

fn house() -> Tree {
  tree_of(["a", "a/b", "a/b/treasure.txt", "a/out -> ../../../x", "a/loop -> loop", "c"])
}

test "a tree reads back as it was written, walls and all" {
  folder = io.Folder.open_or_create("game")
  write_room(folder, "rooms", house(), [])
  expect file_details.link_target("game/rooms/a/out") == "../../../x".bytes
  expect read_tree(folder, "rooms") == house()
}

test "one room can be written by itself" {
  folder = io.Folder.open_or_create("game")
  write_room(folder, "b", house(), place("a/b"))
  expect read_tree(folder, "b") == tree_of(["treasure.txt"])
}

test "another file is clutter, and so is a treasure that was written in" {
  folder = io.Folder.open_or_create("game")
  write_room(folder, "rooms", house(), [])
  path = each("c/diary", "a/b/treasure.txt")
  folder.save("rooms/{path}", "mine")
  expect read_tree(folder, "rooms").things.get(place(path)) == :clutter
}

test "a hidden file is left out, in any room, even if it can't be read" {
  folder = io.Folder.open_or_create("game")
  write_room(folder, "rooms", house(), [])
  room = each("rooms", "rooms/a/b", "rooms/c")
  name = each(".directory", ".treasure.txt", "...", system.decode_file_name(['.', 0xff]))
  folder.save("{room}/{name}", treasure_picture, mode: each(0o644, 0o200))
  expect read_tree(folder, "rooms") == house()
}

test "a folder, a link or a pipe is read, even if its name begins with a dot" {
  folder = io.Folder.open_or_create("game")
  write_room(folder, "rooms", Tree(), [])
  folder.make_folders("rooms/.den")
  folder.save("rooms/.den/.directory", "")
  file_details.make_symlink_below(folder, "rooms/.link", ".den/.directory")
  file_details.make_pipe("game/rooms/.pipe", 0o644)

  var expected = tree_of([".den", ".link -> .den/.directory"])
  expect expected.add([], ".pipe", :clutter)
  expect read_tree(folder, "rooms") == expected
}

test "nested rooms take a few trips down each, even past Linux's longest path" {
  name = "a".repeat(each(1, 100, 255))
  depth = 80
  var nest = Tree(), room = Place()
  for _ in 0..depth {
    expect nest.add(room, name, :room)
    room.push(name)
  }

  folder = io.Folder.open_or_create("game")
  write_room(folder, "rooms", nest, [])
  expect read_tree(folder, "rooms") == nest
  remove_room(folder, "rooms/{name}", nest, [name])
  expect read_tree(folder, "rooms") == Tree()

  one_trip_to_each = depth * (depth + 1) / 2
  expect Disk.open.calls.size <= 6 * one_trip_to_each
}
