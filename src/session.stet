// A game on disk. Its folder holds the maze itself in rooms/, and the game's own files in .maze/.
import io
import json { Json }
import ./drawing { Drawing, parse_drawing }
import ./folders
import ./game { Game }
import ./tree { Tree }

pub const rooms_path = "rooms"
const own_folder = ".maze"
const saved_path = ".maze/game.json"

// Rooms are put together here, so that they appear in the maze whole, by one rename.
const scratch_path = ".maze/scratch"

data Saved { drawing: Text }

Saved is Json { is_saved = true }

pub type Trouble = folder_in_use | no_game | damaged(Text)

pub fn Trouble.message(self) -> Text {
  match self {
    :folder_in_use => "a maze needs a new or empty folder to be built in"
    :no_game => "no maze has been built in that folder"
    :damaged(reason) => "the game's {saved_path} is damaged: {reason}"
  }
}

// An open game. Other commands on the same game wait until it's dropped.
pub type Session {
  folder: io.Folder,
  lock: io.Lock,
  pub readonly drawing: Drawing,
  pub readonly game: Game,
  pub readonly real_tree: Tree,  // the game's tree, unless someone has changed the folders by hand
}

pub fn build(path: Path, drawing: Drawing) {
  folder = io.Folder.open_or_create(path)
  _lock = folder.lock()

  // A build that was cut short leaves only the game's own folder.
  if folder.list_names().any(name => name != own_folder) { fail Trouble.folder_in_use }

  folder.make_folders(own_folder)
  folder.remove_tree(scratch_path)
  folders.write_room(folder, scratch_path, drawing.opening.tree, [])
  folder.save(saved_path, json.encode(Saved { drawing: drawing.text }))
  folder.rename_new(scratch_path, rooms_path)
}

pub fn open(path: Path) -> Session {
  folder = io.Folder.open_to_edit(path) catch io.Error { reason: :missing, .. } {
    fail Trouble.no_game
  }

  lock = folder.lock()
  if not folder.exists(rooms_path) or not folder.exists(saved_path) { fail Trouble.no_game }

  contents = folder.read(saved_path)
  saved = json.decode_saved<Saved>(contents) catch e { fail Trouble.damaged("{e}") }
  drawing = parse_drawing(saved.drawing) catch e { fail Trouble.damaged(e.message()) }
  real_tree = folders.read_tree(folder, rooms_path)
  Session { folder, lock, game: drawing.opening, drawing, real_tree }
}
