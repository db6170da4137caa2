// The runtime won't rename a folder that holds the working folder. So a command that would move the
// player's shell is refused before it begins to.
import io
import unix { FileInfo }
import ./paths { room_path }
import ./tree { Change, Tree }
import ./trouble { Trouble }

const max_path_bytes = 4095  // This limit is Linux's.

// Fails if the shell is anywhere in a room that one of these changes moves or removes.
pub fn check_not_moved_by(folder: io.Folder, tree: Tree, changes: [Change]) {
  rooms = changes.filter_map(change => change.vacated())
  moving = tree.things.keys().filter(place => rooms.any(room => place.starts_with(room)))
  check_not_in(folder, moving.map(place => room_path(place)))
}

pub fn check_not_in(folder: io.Folder, paths: [Text]) {
  if is_in(folder, paths) { fail Trouble.shell_in_room }
}

// Whether the program was run from one of these paths in `folder`. A working folder whose path is
// too long to be read is taken to be any of them that's so long.
fn is_in(folder: io.Folder, paths: [Text]) -> Bool {
  if paths.is_empty() { return false }

  top = match FileInfo.real_path_of(folder.handle) {
    :ok(path) => "{path.trim_suffix("/")}/"
    :failed(reason) => fail folder.error("", reason)
  }

  shell = io.real_path(".") catch error {
    return match error.reason {
      :missing => false
      :denied | :invalid => paths.any(path => top.size + path.size > max_path_bytes)
      else => fail error
    }
  }

  paths.any(path => shell == top + path)
}
