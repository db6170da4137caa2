import file_details
import system { FakeDisk }
import ./helpers { wardrobe }
import ./tree { Difference }

with Fs, Disk, FileInfo, FileControl = FakeDisk.new()

// The test is run once for each change that the work makes, with the disk failing at that one.
pub fn stop_at_each_change(
  max_changes: Int,
  work: fn() fails io.Error | Refusal | Setback | Trouble,
) {
  changes = each(0..=max_changes)
  Fs.failing_changes = [changes]
  work() catch io.Error(_) | Setback { cause: :disk(_), .. } {}

  // The last run gets through all the work, so every change has had a turn.
  if changes == max_changes { expect not Fs.failing_changes.is_empty() }
  Fs.failing_changes = []
}

// Building and opening.

test "a folder that still holds an undone copy isn't empty" {
  Fs.files["g/.maze/undone/diary"] = copy "mine".bytes
  expect build("g", parse_drawing(wardrobe())) fails :folder_in_use
}

test "build changes nothing where a saved game may have a move, or can't be read" {
  drawing = wardrobe()
  (path, contents) = each(
    (saved_path, json.encode(Saved { drawing, moves: [:walk("window")] })),
    (saved_path, json.encode(Saved { drawing, unsettled: :carry("wardrobe", "window") })),
    (saved_path, json.encode(Saved { drawing: "moves many" })),
    (saved_path, "["),
    (saved_path, ""),
    (".maze/game.json/diary", "mine"),
    (".maze/hidden/2/box/.diary", "mine"),
    (".maze", "mine"),
  )
  Fs.files["g/{path}"] = copy contents.bytes
  before = Fs.files
  expect build("g", parse_drawing(drawing)) fails :folder_in_use
  expect Fs.files == before and io.list_names("g") == [".maze"]
}

test "a saved game can't be edited to go through a wall, or past the allowance" {
  (ways, reason) = each(
    ("skylight", "skylight is a wall, because it would leave the maze"),
    ("window slide window slide", "there are no moves left"),
  )
  moves: List<Move> = ways.words().map(way => Move.walk(way))
  build("g", parse_drawing(wardrobe())).save(moves, half_move: none)
  expect open("g") fails Trouble.damaged(reason)
}

// Moves that meet trouble.

test "a carry counts at once, though a file that was saved meanwhile stops play" {
  notes = Difference { place: ["notes.txt"], kind: :extra }
  {
    var opened = build("g", parse_drawing(wardrobe()))
    Fs.files["g/rooms/notes.txt"] = []
    expect opened.play(:carry("wardrobe", "window")) fails Setback {
      progress: :done,
      cause: :trouble(:changed_by_hand([notes])),
    }
  }

  expect open("g").game.here == ["castle", "tower"]
  expect open("g").check_untouched() fails Trouble.changed_by_hand([notes])
}

test "a restart that the disk stops partway says that some moves were undone" {
  var opened = build("g", parse_drawing(wardrobe()))
  opened.play(:walk("window"))
  before = Fs.changes_tried
  opened.play(:walk("slide"))
  Fs.failing_changes = [Fs.changes_tried - before]  // Undoing a walk takes as many as making one.
  expect opened.restart() fails Setback { progress: :partly_undone, cause: :disk(_) }
}

type Obstacle = tower_read_only | tower_removed | place_taken

fn Obstacle.put_in_place(self) {
  folder = io.Folder.open_to_edit("g")
  match self {
    :tower_read_only => file_details.chmod("g/rooms/castle/tower", 0o555)
    :tower_removed => folder.rename("rooms/castle/tower", "tower")
    :place_taken => {
      for path in ["rooms/castle/tower/wardrobe", "rooms/house/bedroom/wardrobe", undone_path] {
        folder.make_folders(path)
      }
    }
  }
}

test "whatever stops a room from moving, the game's own files are left as they were" {
  move: Move = each(:carry("wardrobe", "window"), :carry_copy("wardrobe", "window"))
  is_undo = each(false, true)
  var opened = build("g", parse_drawing(wardrobe()))
  if is_undo { opened.play(move) }
  each(Obstacle.all).put_in_place()

  before = (io.read_text("g/.maze/game.json"), io.list_names("g/.maze"))
  if is_undo {
    expect opened.undo() fails io.Error(_) | Trouble(_)
  } else {
    expect opened.play(move) fails io.Error(_) | Trouble(_)
  }

  expect (io.read_text("g/.maze/game.json"), io.list_names("g/.maze")) == before
}

// Recovering from a crash.

// Leaves the game in g as a crash would, while this move was being made or undone.
fn crash_during(move: Move, folders_have_moved: Bool) {
  var crashed = build("g", parse_drawing(wardrobe()))
  if folders_have_moved { crashed.play(move) }
  crashed.save([], half_move: :in_doubt(move))
}

test "a file that's left in a room after a crash is kept, and the move is settled once it's gone" {
  move: Move = each(:carry("wardrobe", "window"), :carry_copy("wardrobe", "window"))
  (has_moved, diary) = each(
    (false, "g/rooms/house/bedroom/wardrobe/diary"),
    (true, "g/rooms/castle/tower/wardrobe/diary"),
  )
  crash_during(move, has_moved)
  Fs.files[diary] = copy "mine".bytes

  expect read_snapshot("g") fails :changed_by_hand(_)
  expect open("g").undo() fails :changed_by_hand(_)
  expect open("g").restart() fails :changed_by_hand(_)
  expect open("g").play(:walk("window")) fails :changed_by_hand(_)
  expect Fs.files.get(diary) == "mine".bytes

  io.Folder.open_to_edit(".").remove(diary)
  recovered = open("g")
  expect recovered.check_untouched() succeeds
  expect recovered.game.moves == if has_moved { [move] } else { [] }
}

test "after a crash, a hidden file doesn't change whether the move counts" {
  move: Move = each(:carry("wardrobe", "window"), :carry_copy("wardrobe", "window"))
  (has_moved, room) = each((false, "house/bedroom"), (true, "castle/tower"))
  crash_during(move, has_moved)
  io.Folder.open_to_edit("g/rooms").save("{room}/wardrobe/.directory", "", mode: each(0o644, 0o200))

  moves: List<Move> = if has_moved { [move] } else { [] }
  expect read_snapshot("g").game.moves == moves
  expect open("g").game.moves == moves
  expect open("g").play(:walk("wardrobe")) succeeds
}

fn count_opens(work: fn() fails io.Error | Trouble) -> Int {
  before = Disk.open.calls.size
  work()
  Disk.open.calls.size - before
}

// Opening one would fail if it's another user's, as the swap file of a parent's editor may be.
test "tidying up after a crash opens no hidden file" {
  move: Move = each(:carry("wardrobe", "window"), :carry_copy("wardrobe", "window"))
  crash_during(move, folders_have_moved: true)
  without = count_opens(() => { _ = open("g") })

  open("g").save([], half_move: :in_doubt(move))
  Fs.files["g/rooms/castle/garden/.treasure.txt.swp"] = []
  expect count_opens(() => { _ = open("g") }) == without
}

test "wherever a move or an undo stops, a snapshot changes nothing, and is the game that's opened next" {
  move: Move = each(:carry("wardrobe", "window"), :carry_copy("wardrobe", "window"))
  _ = build("g", parse_drawing(wardrobe()))
  stop_at_each_change(60, () => {
    open("g").play(move)
    open("g").undo()
  })

  Fs.failing_changes = [0]
  snapshot = read_snapshot("g")
  expect Fs.failing_changes == [0]
  Fs.failing_changes = []
  expect snapshot.game == open("g").game
}
