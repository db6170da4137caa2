import file_details
import system { FakeDisk }
import ./drawing { parse_drawing }
import ./helpers { wardrobe }
import ./paths { room_path }
import ./session { build, open, read_snapshot, stop_at_each_change }
import ./trouble { Setback }

with Fs, Disk, FileInfo, FileControl = FakeDisk.new()

// A shell stays in its room wherever that's moved to, as an open folder does.
fn shell_in_a_copy() -> io.Folder {
  furnished = wardrobe().replace("room wardrobe", "room wardrobe\n      room box\n        treasure")
  build("g", parse_drawing(furnished)).play(:carry_copy("wardrobe", "window"))
  io.Folder.open_to_edit("g/rooms/castle/tower/wardrobe")
}

fn restart_after<E>(meddle: fn() fails E) {
  var opened = open("g")
  meddle()
  opened.restart()
}

test "a file that's saved in a copy once a restart has begun is kept" {
  shell = shell_in_a_copy()
  expect restart_after(() => shell.save("diary", "mine")) fails Setback {
    progress: :done,
    cause: :trouble(:left_in_copy(".maze/undone")),
  }

  expect open("g") fails :left_in_copy(".maze/undone")
  expect read_snapshot("g") fails :left_in_copy(".maze/undone")
  expect shell.read("diary") == "mine".bytes

  io.rename("g/.maze/undone/diary", "diary")
  expect open("g").game.moves.is_empty()
}

test "an undo that says it was done stays done, even if the copy is made again by hand" {
  shell = shell_in_a_copy()
  copied = copy open("g").game
  expect restart_after(() => shell.save("diary", "mine")) fails Setback { progress: :done, .. }

  io.rename("g/.maze/undone", "fetched")
  room = copied.here + ["wardrobe"]
  folders.write_room(io.Folder.open_to_edit("g"), room_path(room), copied.tree, room)
  expect read_snapshot("g") fails :changed_by_hand(_)
  expect open("g").check_untouched() fails :changed_by_hand(_)
  expect open("g").game.moves.is_empty()
}

table Belonging         | path: Str {
  file                  | "diary"
  file_further_in       | "box/diary"
  empty_folder          | "den"
  link                  | "shortcut"
  folder_with_dot       | ".den"
  link_with_dot         | ".shortcut"
  note_on_treasure      | "box/treasure.txt"
  file_in_place_of_door | "back"
  link_in_place_of_door | "back"
  file_in_place_of_room | "box"
}

fn Belonging.leave_in(self, room: io.Folder) {
  room.remove_tree(@path)
  match self {
    :empty_folder | :folder_with_dot => room.make_folders(@path)
    :link | :link_with_dot | :link_in_place_of_door =>
      file_details.make_symlink_below(room, @path, "mine")
    else => room.save(@path, "mine")
  }
}

fn open_and_restart() { open("g").restart() }

test "wherever an undo stops, what's then left in the copy is kept" {
  belonging = each(Belonging.all)
  shell = shell_in_a_copy()
  stop_at_each_change(30, () => open("g").undo())

  // It may be too late, if the undo has removed the room that it was meant for.
  belonging.leave_in(shell) catch io.Error { reason: :missing, .. } { return }
  left = shell.stat(belonging.path)
  expect read_snapshot("g") fails :changed_by_hand(_) | :left_in_copy(".maze/undone")
  expect open_and_restart() fails :changed_by_hand(_) | :left_in_copy(".maze/undone")
  expect left is not none and shell.stat(belonging.path) == left

  if io.exists("g/.maze/undone") {
    shell.remove(belonging.path)
    expect open("g").game.moves.is_empty()
    expect io.list_names("g/.maze") == ["game.json"]
  }
}

test "wherever an undo stops, hidden files from before and after are kept, and play goes on" {
  shell = shell_in_a_copy()
  shell.save("box/.diary", "before")
  stop_at_each_change(40, () => open("g").undo())

  shell.save(".directory", "after")
  snapshot = read_snapshot("g")
  expect snapshot.game == open("g").game
  open_and_restart()
  expect open("g").game == snapshot.opening
  expect io.list_names("g/.maze") == ["game.json", "hidden"]
  expect io.walk("g/.maze/hidden", _ => true).map(entry => entry.name)
    == ["1", "1/.directory", "1/box", "1/box/.diary"]
  expect io.read_text("g/.maze/hidden/1/box/.diary") == "before"
  expect io.read_text("g/.maze/hidden/1/.directory") == "after"
}

test "a hidden file doesn't let another file in an undone copy go unnoticed" {
  belonging = each(Belonging.all)
  shell = shell_in_a_copy()
  shell.save(".directory", "")
  expect restart_after(() => belonging.leave_in(shell)) fails Setback {
    progress: :done,
    cause: :trouble(:left_in_copy(".maze/undone")),
  }

  expect open("g") fails :left_in_copy(".maze/undone")
  expect read_snapshot("g") fails :left_in_copy(".maze/undone")

  shell.remove(belonging.path)
  expect read_snapshot("g").game.moves.is_empty()
  expect open("g").game.moves.is_empty()
  expect io.list_names("g/.maze/hidden/1") == [".directory"]
}

test "a power cut brings no door or treasure back into a kept copy, to pass for mine" {
  shell_in_a_copy().save("box/.diary", "mine")
  open("g").undo()
  Disk.restart(each(0..20))
  expect open("g").game.moves.is_empty()
}

test "what's beside the kept copies doesn't stop play" {
  _ = build("g", parse_drawing(wardrobe()))
  Fs.files[each("g/.maze/hidden", "g/.maze/hidden/.directory", "g/.maze/hidden/3")] = []
  expect open("g") succeeds
}

type Kind = file | folder | link | pipe

test "a game opens only if its kept copies hold nothing but folders and hidden files" {
  kind = each(Kind.all)
  name = each("mine", ".mine", "treasure.txt")
  room = each("1", "1/box/den", "7/.den")
  _ = build("g", parse_drawing(wardrobe()))
  kept = io.Folder.open_or_create("g/.maze/hidden")
  kept.make_folders(room)
  path = "{room}/{name}"
  match kind {
    :file => kept.save(path, "mine")
    :folder => kept.make_folders(path)
    :link => file_details.make_symlink_below(kept, path, "elsewhere")
    :pipe => {
      file_details.make_pipe("g/.maze/hidden/pipe", 0o644)
      kept.rename("pipe", path, durable: false)
    }
  }

  if kind is :link | :pipe or (kind is :file and name != ".mine") {
    expect open("g") fails Trouble.left_in_copy(".maze/hidden/{room.cut('/').0}")
    expect read_snapshot("g") fails Trouble.left_in_copy(".maze/hidden/{room.cut('/').0}")
    kept.rename(path, "fetched", durable: false)
  }

  expect read_snapshot("g").game == open("g").game
}
