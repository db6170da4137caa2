// Where things are in a game's folder. The maze itself is in rooms/, and the game's own files are
// in .maze/.
import ./folders

pub const rooms_path = "rooms"
pub const own_folder = ".maze"
pub const saved_path = ".maze/game.json"

// Rooms are put together here, so that they appear in the maze whole, by one rename.
pub const scratch_path = ".maze/scratch"

// A copy that's undone leaves the maze by one rename too, and is taken apart here.
pub const undone_path = ".maze/undone"

// The hidden files of each undone copy are kept here, in a numbered folder.
pub const hidden_path = ".maze/hidden"

pub fn room_path(place: [Text]) -> Text { folders.path_of(rooms_path, place) }
