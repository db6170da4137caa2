// Building a drawn maze as a new game.
part of session

pub fn build(path: Path, drawing: Drawing) -> Session {
  claim if succeeds { identical(result.game, drawing.opening) }
  claim if succeeds { identical(result.drawing, drawing) }

  // No file is saved unless there was no saved game, or it was read and had no move at all.
  claim before io.Folder.save(_, _, _) {
    io.Folder.exists(_, saved_path) returned false
      or any json.decode_saved<Saved>(_) returned saved {
        saved.moves.is_empty() and saved.unsettled is none
      }
  }

  folder = io.Folder.open_or_create(path)
  lock = folder.lock()
  if is_in_use(folder) { fail Trouble.folder_in_use }

  folder.make_folders(own_folder)
  folder.remove_tree(scratch_path)
  folders.write_room(folder, scratch_path, drawing.opening.tree, [])
  saved_game.write(folder, drawing, [], half_move: none)
  folder.rename_new(scratch_path, rooms_path)
  real_tree = folders.read_tree(folder, rooms_path)
  Session { folder, lock, drawing, game: drawing.opening, real_tree }
}

// A build that was cut short leaves only the game's own folder, with no sign of play in it.
fn is_in_use(folder: io.Folder) -> Bool {
  if folder.list().any(entry => entry.name != own_folder or entry.stat.kind is not :folder)
      or undone_copies.has_remains(folder) {
    return true
  }

  if not folder.exists(saved_path) { return false }
  (saved, _) = saved_game.read(folder) catch _ { return true }
  not saved.moves.is_empty() or saved.half_move() is not none
}
