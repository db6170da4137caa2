import file_details
import system { FakeDisk }
import ./helpers { wardrobe }
import ./tree { Difference }

with Fs, Disk, FileInfo, FileControl = FakeDisk.new()

// Leaves the game in g as a crash would, while this move was being made or undone.
fn crash_during(move: Move, folders_have_moved: Bool) {
  var crashed = build("g", parse_drawing(wardrobe()))
  if folders_have_moved { crashed.play(move) }
  crashed.save([], half_move: :in_doubt(move))
}

test "a file that's left in a room after a crash is kept, and the move is settled once it's gone" {
  move: Move = each(:carry("wardrobe", "window"), :carry_copy("wardrobe", "window"))
  (has_moved, diary) = each(
    (false, "g/rooms/house/bedroom/wardrobe/diary"),
    (true, "g/rooms/castle/tower/wardrobe/diary"),
  )
  crash_during(move, has_moved)
  Fs.files[diary] = copy "mine".bytes

  expect read_snapshot("g") fails :changed_by_hand(_)
  expect open("g").undo() fails :changed_by_hand(_)
  expect open("g").restart() fails :changed_by_hand(_)
  expect open("g").play(:walk("window")) fails :changed_by_hand(_)
  expect Fs.files.get(diary) == "mine".bytes

  io.Folder.open_to_edit(".").remove(diary)
  recovered = open("g")
  expect recovered.check_untouched() succeeds
  expect recovered.game.moves == if has_moved { [move] } else { [] }
}

test "a carry counts at once, though a file that was saved meanwhile stops play" {
  notes = Difference { place: ["notes.txt"], kind: :extra }
  {
    var opened = build("g", parse_drawing(wardrobe()))
    Fs.files["g/rooms/notes.txt"] = []
    expect opened.play(:carry("wardrobe", "window")) fails Setback {
      progress: :done,
      cause: :trouble(:changed_by_hand([notes])),
    }
  }

  expect open("g").game.here == ["castle", "tower"]
  expect open("g").check_untouched() fails Trouble.changed_by_hand([notes])
}

// A shell stays in its room wherever that's moved to, as an open folder does.
fn shell_in_a_copy() -> io.Folder {
  furnished = wardrobe().replace("room wardrobe", "room wardrobe\n      room box\n        treasure")
  build("g", parse_drawing(furnished)).play(:carry_copy("wardrobe", "window"))
  io.Folder.open_to_edit("g/rooms/castle/tower/wardrobe")
}

fn restart_after<E>(meddle: fn() fails E) {
  var opened = open("g")
  meddle()
  opened.restart()
}

test "a file that's saved in a copy once a restart has begun is kept" {
  shell = shell_in_a_copy()
  expect restart_after(() => shell.save("diary", "mine")) fails Setback {
    progress: :done,
    cause: :trouble(:left_in_copy(".maze/undone")),
  }

  expect open("g") fails :left_in_copy(".maze/undone")
  expect read_snapshot("g") fails :left_in_copy(".maze/undone")
  expect shell.read("diary") == "mine".bytes

  io.rename("g/.maze/undone/diary", "diary")
  expect open("g").game.moves.is_empty()
}

test "an undo that says it was done stays done, even if the copy is made again by hand" {
  shell = shell_in_a_copy()
  copied = copy open("g").game
  expect restart_after(() => shell.save("diary", "mine")) fails Setback { progress: :done, .. }

  io.rename("g/.maze/undone", "fetched")
  room = copied.here + ["wardrobe"]
  folders.write_room(io.Folder.open_to_edit("g"), room_path(room), copied.tree, room)
  expect read_snapshot("g") fails :changed_by_hand(_)
  expect open("g").check_untouched() fails :changed_by_hand(_)
  expect open("g").game.moves.is_empty()
}

test "a restart that the disk stops partway says that some moves were undone" {
  var opened = build("g", parse_drawing(wardrobe()))
  opened.play(:walk("window"))
  before = Fs.changes_tried
  opened.play(:walk("slide"))
  Fs.failing_changes = [Fs.changes_tried - before]  // Undoing a walk takes as many as making one.
  expect opened.restart() fails Setback { progress: :partly_undone, cause: :disk(_) }
}

test "a folder that still holds an undone copy isn't empty" {
  Fs.files["g/.maze/undone/diary"] = copy "mine".bytes
  expect build("g", parse_drawing(wardrobe())) fails :folder_in_use
}

test "build changes nothing where a saved game may have a move, or can't be read" {
  drawing = wardrobe()
  (path, contents) = each(
    (saved_path, json.encode(Saved { drawing, moves: [:walk("window")] })),
    (saved_path, json.encode(Saved { drawing, unsettled: :carry("wardrobe", "window") })),
    (saved_path, json.encode(Saved { drawing: "moves many" })),
    (saved_path, "["),
    (saved_path, ""),
    (".maze/game.json/diary", "mine"),
    (".maze/hidden/2/box/.diary", "mine"),
    (".maze", "mine"),
  )
  Fs.files["g/{path}"] = copy contents.bytes
  before = Fs.files
  expect build("g", parse_drawing(drawing)) fails :folder_in_use
  expect Fs.files == before and io.list_names("g") == [".maze"]
}

table Belonging         | path: Str {
  file                  | "diary"
  file_further_in       | "box/diary"
  empty_folder          | "den"
  link                  | "shortcut"
  folder_with_dot       | ".den"
  link_with_dot         | ".shortcut"
  note_on_treasure      | "box/treasure.txt"
  file_in_place_of_door | "back"
  link_in_place_of_door | "back"
  file_in_place_of_room | "box"
}

fn Belonging.leave_in(self, room: io.Folder) {
  room.remove_tree(@path)
  match self {
    :empty_folder | :folder_with_dot => room.make_folders(@path)
    :link | :link_with_dot | :link_in_place_of_door =>
      file_details.make_symlink_below(room, @path, "mine")
    else => room.save(@path, "mine")
  }
}

// The test is run once for each change that the work makes, with the disk failing at that one.
fn stop_at_each_change(max_changes: Int, work: fn() fails io.Error | Refusal | Setback | Trouble) {
  changes = each(0..=max_changes)
  Fs.failing_changes = [changes]
  work() catch io.Error(_) | Setback { cause: :disk(_), .. } {}

  // The last run gets through all the work, so every change has had a turn.
  if changes == max_changes { expect not Fs.failing_changes.is_empty() }
  Fs.failing_changes = []
}

fn open_and_restart() { open("g").restart() }

test "wherever an undo stops, what's then left in the copy is kept" {
  belonging = each(Belonging.all)
  shell = shell_in_a_copy()
  stop_at_each_change(30, () => open("g").undo())

  // It may be too late, if the undo has removed the room that it was meant for.
  belonging.leave_in(shell) catch io.Error { reason: :missing, .. } { return }
  left = shell.stat(belonging.path)
  expect read_snapshot("g") fails :changed_by_hand(_) | :left_in_copy(".maze/undone")
  expect open_and_restart() fails :changed_by_hand(_) | :left_in_copy(".maze/undone")
  expect left is not none and shell.stat(belonging.path) == left

  if io.exists("g/.maze/undone") {
    shell.remove(belonging.path)
    expect open("g").game.moves.is_empty()
    expect io.list_names("g/.maze") == ["game.json"]
  }
}

test "wherever an undo stops, hidden files from before and after are kept, and play goes on" {
  shell = shell_in_a_copy()
  shell.save("box/.diary", "before")
  stop_at_each_change(40, () => open("g").undo())

  shell.save(".directory", "after")
  snapshot = read_snapshot("g")
  expect snapshot.game == open("g").game
  open_and_restart()
  expect open("g").game == snapshot.opening
  expect io.list_names("g/.maze") == ["game.json", "hidden"]
  expect io.walk("g/.maze/hidden", _ => true).map(entry => entry.name)
    == ["1", "1/.directory", "1/box", "1/box/.diary"]
  expect io.read_text("g/.maze/hidden/1/box/.diary") == "before"
  expect io.read_text("g/.maze/hidden/1/.directory") == "after"
}

test "a hidden file doesn't let another file in an undone copy go unnoticed" {
  belonging = each(Belonging.all)
  shell = shell_in_a_copy()
  shell.save(".directory", "")
  expect restart_after(() => belonging.leave_in(shell)) fails Setback {
    progress: :done,
    cause: :trouble(:left_in_copy(".maze/undone")),
  }

  expect open("g") fails :left_in_copy(".maze/undone")
  expect read_snapshot("g") fails :left_in_copy(".maze/undone")

  shell.remove(belonging.path)
  expect read_snapshot("g").game.moves.is_empty()
  expect open("g").game.moves.is_empty()
  expect io.list_names("g/.maze/hidden/1") == [".directory"]
}

test "a power cut brings no door or treasure back into a kept copy, to pass for mine" {
  shell_in_a_copy().save("box/.diary", "mine")
  open("g").undo()
  Disk.restart(each(0..20))
  expect open("g").game.moves.is_empty()
}

test "what's beside the kept copies doesn't stop play" {
  _ = build("g", parse_drawing(wardrobe()))
  Fs.files[each("g/.maze/hidden", "g/.maze/hidden/.directory", "g/.maze/hidden/3")] = []
  expect open("g") succeeds
}

type Kind = file | folder | link | pipe

test "a game opens only if its kept copies hold nothing but folders and hidden files" {
  kind = each(Kind.all)
  name = each("mine", ".mine", "treasure.txt")
  room = each("1", "1/box/den", "7/.den")
  _ = build("g", parse_drawing(wardrobe()))
  kept = io.Folder.open_or_create("g/.maze/hidden")
  kept.make_folders(room)
  path = "{room}/{name}"
  match kind {
    :file => kept.save(path, "mine")
    :folder => kept.make_folders(path)
    :link => file_details.make_symlink_below(kept, path, "elsewhere")
    :pipe => {
      file_details.make_pipe("g/.maze/hidden/pipe", 0o644)
      kept.rename("pipe", path, durable: false)
    }
  }

  if kind is :link | :pipe or (kind is :file and name != ".mine") {
    expect open("g") fails Trouble.left_in_copy(".maze/hidden/{room.cut('/').0}")
    expect read_snapshot("g") fails Trouble.left_in_copy(".maze/hidden/{room.cut('/').0}")
    kept.rename(path, "fetched", durable: false)
  }

  expect read_snapshot("g").game == open("g").game
}

test "after a crash, a hidden file doesn't change whether the move counts" {
  move: Move = each(:carry("wardrobe", "window"), :carry_copy("wardrobe", "window"))
  (has_moved, room) = each((false, "house/bedroom"), (true, "castle/tower"))
  crash_during(move, has_moved)
  io.Folder.open_to_edit("g/rooms").save("{room}/wardrobe/.directory", "", mode: each(0o644, 0o200))

  moves: List<Move> = if has_moved { [move] } else { [] }
  expect read_snapshot("g").game.moves == moves
  expect open("g").game.moves == moves
  expect open("g").play(:walk("wardrobe")) succeeds
}

fn count_opens(work: fn() fails io.Error | Trouble) -> Int {
  before = Disk.open.calls.size
  work()
  Disk.open.calls.size - before
}

// Opening one would fail if it's another user's, as the swap file of a parent's editor may be.
test "tidying up after a crash opens no hidden file" {
  move: Move = each(:carry("wardrobe", "window"), :carry_copy("wardrobe", "window"))
  crash_during(move, folders_have_moved: true)
  without = count_opens(() => { _ = open("g") })

  open("g").save([], half_move: :in_doubt(move))
  Fs.files["g/rooms/castle/garden/.treasure.txt.swp"] = []
  expect count_opens(() => { _ = open("g") }) == without
}

test "wherever a move or an undo stops, a snapshot changes nothing, and is the game that's opened next" {
  move: Move = each(:carry("wardrobe", "window"), :carry_copy("wardrobe", "window"))
  _ = build("g", parse_drawing(wardrobe()))
  stop_at_each_change(60, () => {
    open("g").play(move)
    open("g").undo()
  })

  Fs.failing_changes = [0]
  snapshot = read_snapshot("g")
  expect Fs.failing_changes == [0]
  Fs.failing_changes = []
  expect snapshot.game == open("g").game
}

type Obstacle = tower_read_only | tower_removed | place_taken

fn Obstacle.put_in_place(self) {
  folder = io.Folder.open_to_edit("g")
  match self {
    :tower_read_only => file_details.chmod("g/rooms/castle/tower", 0o555)
    :tower_removed => folder.rename("rooms/castle/tower", "tower")
    :place_taken => {
      for path in ["rooms/castle/tower/wardrobe", "rooms/house/bedroom/wardrobe", undone_path] {
        folder.make_folders(path)
      }
    }
  }
}

test "whatever stops a room from moving, the game's own files are left as they were" {
  move: Move = each(:carry("wardrobe", "window"), :carry_copy("wardrobe", "window"))
  is_undo = each(false, true)
  var opened = build("g", parse_drawing(wardrobe()))
  if is_undo { opened.play(move) }
  each(Obstacle.all).put_in_place()

  before = (io.read_text("g/.maze/game.json"), io.list_names("g/.maze"))
  if is_undo {
    expect opened.undo() fails io.Error(_) | Trouble(_)
  } else {
    expect opened.play(move) fails io.Error(_) | Trouble(_)
  }

  expect (io.read_text("g/.maze/game.json"), io.list_names("g/.maze")) == before
}

test "a saved game can't be edited to go through a wall, or past the allowance" {
  (ways, reason) = each(
    ("skylight", "skylight is a wall, because it would leave the maze"),
    ("window slide window slide", "there are no moves left"),
  )
  moves: List<Move> = ways.words().map(way => Move.walk(way))
  build("g", parse_drawing(wardrobe())).save(moves, half_move: none)
  expect open("g") fails Trouble.damaged(reason)
}
