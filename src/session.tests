import system { FakeDisk }
import ./helpers { wardrobe }

with Fs, Disk, FileInfo, FileControl = FakeDisk.new()

// Leaves the game in g as a crash would, while this move was being made or undone.
fn crash_during(move: Move, folders_have_moved: Bool) {
  var crashed = build("g", parse_drawing(wardrobe()))
  if folders_have_moved { crashed.play(move) }
  crashed.save([], unsettled: move)
}

test "a file that's left in a room after a crash is kept, and the move is settled once it's gone" {
  move: Move = each(:carry("wardrobe", "window"), :carry_copy("wardrobe", "window"))
  (has_moved, diary) = each(
    (false, "g/rooms/house/bedroom/wardrobe/diary"),
    (true, "g/rooms/castle/tower/wardrobe/diary"),
  )
  crash_during(move, has_moved)
  Fs.files[diary] = copy "mine".bytes

  expect open("g").undo() fails :changed_by_hand(_)
  expect open("g").restart() fails :changed_by_hand(_)
  expect open("g").play(:walk("window")) fails :changed_by_hand(_)
  expect Fs.files.get(diary) == "mine".bytes

  io.Folder.open_to_edit(".").remove(diary)
  recovered = open("g")
  expect recovered.check_untouched() succeeds
  expect recovered.game.moves == if has_moved { [move] } else { [] }
}

// A shell stays in its room wherever that's moved to, as an open folder does.
fn shell_in_a_copy() -> io.Folder {
  build("g", parse_drawing(wardrobe())).play(:carry_copy("wardrobe", "window"))
  io.Folder.open_to_edit("g/rooms/castle/tower/wardrobe")
}

test "a file that's saved in a copy once a restart has begun is kept" {
  shell = shell_in_a_copy()
  var opened = open("g")
  shell.save("diary", "mine")
  opened.restart() catch Trouble(_) {}
  expect shell.read("diary") == "mine".bytes
}

test "a saved game can't be edited to go through a wall, or past the allowance" {
  (ways, reason) = each(
    ("skylight", "skylight is a wall, because it would leave the maze"),
    ("window slide window slide", "there are no moves left"),
  )
  moves: List<Move> = ways.words().map(way => Move.walk(way))
  build("g", parse_drawing(wardrobe())).save(moves, unsettled: none)
  expect open("g") fails Trouble.damaged(reason)
}
