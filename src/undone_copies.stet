// Clears away a copy that an undo has moved out of the maze, to `undone_path`. Only what the game
// put in the copy is removed. Its hidden files are kept, and anything else is left for its owner.
import io
import ./folders
import ./paths { hidden_path, undone_path }
import ./shell
import ./tree { Tree }
import ./trouble { Trouble }

// The copy was made from the room `original` of this tree. It's safe to call this again after a
// crash or a failure, or if there's no copy.
pub fn clear_away(folder: io.Folder, tree: Tree, original: [Text]) {
  // Nothing is put away without a word unless the check found only hidden files.
  claim before keep_hidden_files(_) { last folders.can_remove_room returned true }

  folders.remove_room(folder, undone_path, tree, original)
  if not folder.exists(undone_path) { return }
  check_can_clear_away(folder, tree, original)

  remaining = folders.room_paths(undone_path, folders.read_tree(folder, undone_path))
  shell.check_not_in(folder, remaining)

  // A door that a power cut brought back would pass for something of the player's.
  folder.sync_all(remaining)
  keep_hidden_files(folder)
  check_kept(folder)
}

// A shell or an editor may have saved something in the copy since the rooms were read.
pub fn check_can_clear_away(folder: io.Folder, tree: Tree, original: [Text]) {
  if not folders.can_remove_room(folder, undone_path, tree, original) {
    fail Trouble.left_in_copy(undone_path)
  }
}

// A hidden file mustn't hold up an undo, but it may be a diary or an editor's unsaved work. One
// rename takes them all, even while a file manager is writing more.
fn keep_hidden_files(folder: io.Folder) {
  // No file is removed or replaced, not even one that was kept earlier.
  claim never uses files except [files.read, io.Folder.make_folders, io.Folder.rename_new]

  folder.make_folders(hidden_path)
  var number = 1
  while folder.exists("{hidden_path}/{number}") { number += 1 }
  folder.rename_new(undone_path, "{hidden_path}/{number}")
}

// A shell or an editor that was left in a copy goes on saving there after it's been put away.
pub fn check_kept(folder: io.Folder) {
  if folder.stat(hidden_path)?.kind != :folder { return }

  for number in folder.list_names(hidden_path).filter_map(name => name.to_int()).sorted() {
    path = "{hidden_path}/{number}"
    for file in files_below(folder, path) {
      if not folders.is_hidden_file(last_name(file.name), file.stat) {
        fail Trouble.left_in_copy(path)
      }
    }
  }
}

// Whether a copy is waiting to be cleared away, or any file has been kept from one.
pub fn has_remains(folder: io.Folder) -> Bool {
  folder.exists(undone_path) or not files_below(folder, hidden_path).is_empty()
}

// All that's below `top` at any depth, apart from folders, each named by its path from `top`.
// There's nothing unless `top` is a folder.
fn files_below(folder: io.Folder, top: Str) -> List<io.Entry> {
  if folder.stat(top)?.kind != :folder { return [] }
  folder.walk(top, _ => true).filter(entry => entry.stat.kind is not :folder)
}

fn last_name(path: Str) -> Str { path.cut_last('/').1 else path }
