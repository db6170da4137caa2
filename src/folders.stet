// Writes a tree as real folders and links, reads one back, and removes what was written. No link is
// ever followed.
import file_details
import io
import system
import unix { FileControl }
import ./game { treasure_name }
import ./tree { Place, Thing, Tree }

const treasure_picture = """
     ________
    /_______/|
    |   o   ||   You found the treasure!
    |_______|/

  """

// Makes the folder `top`, and fills it with all that the tree has inside `room`.
pub fn write_room(folder: io.Folder, top: Str, tree: Tree, room: [Text]) {
  folder.make_folders(top, durable: false)

  for place in places_from(tree, room) {
    path = path_of(top, place[room.size..])
    match tree.things[place] {
      :room => make_room(folder, path)
      :door(target) => make_link(folder, path, target)
      :treasure => folder.save_new(path, treasure_picture, durable: false)
      :clutter => panic("a drawn maze has no clutter")
    }
  }

  folder.sync_tree(top)
}

// Removes what's left of all that `write_room` made. Anything else stays, and so does `top` then.
pub fn remove_room(folder: io.Folder, top: Str, tree: Tree, room: [Text]) {
  require not room.is_empty()

  for place in reverse places_from(tree, room) {
    path = path_of(top, place[room.size..])
    stat = folder.stat(path) else continue
    folder.with_parent(path, (parent, name) => {
      thing = read_thing(parent, io.Entry { name, stat })
      if thing != tree.things[place] { return }

      if thing is :room {
        _ = parent.remove_folder_if_empty(name, durable: place == room)
      } else {
        parent.remove(name, durable: false)
      }
    })
  }
}

// Whether `remove_room` would leave nothing but hidden files, and the folders that they're in.
pub fn can_remove_room(folder: io.Folder, top: Str, tree: Tree, room: [Text]) -> Bool {
  stat = folder.stat(top) else return true
  stat.kind is :folder
    and read_tree(folder, top).things.all((place, thing) => tree.things.get(room + place) == thing)
}

// A room and all that's inside it. Sorting puts each room before its contents.
fn places_from(tree: Tree, room: [Text]) -> List<Place> {
  tree.things.keys().filter(place => place.starts_with(room)).sorted()
}

// Given a path that's too long for one call, make_folders goes down afresh for each folder on it.
fn make_room(folder: io.Folder, path: Str) {
  folder.with_parent(path, (parent, name) => parent.make_folders(name, durable: false))
}

// A door that leaves the maze is still made, since carrying its room may bring it back inside. The
// library's usual calls refuse such a link.
fn make_link(folder: io.Folder, path: Str, target: Str) {
  folder.with_parent(path, (parent, name) => {
    if FileControl.any_link_in(target, parent.handle, name) is :failed(reason) { fail reason }
  })
}

// Hidden files are no part of the maze, so they're left out.
pub fn read_tree(folder: io.Folder, top: Str) -> Tree {
  var tree = Tree(), unread: List<Place> = [[]]
  while unread.pop() is some(room) {
    opened = folder.subfolder(path_of(top, room))
    for entry in opened.list() {
      if is_hidden_file(entry.name, entry.stat) { continue }

      thing = read_thing(opened, entry)
      if thing is :room { unread.push((copy room) + [entry.name]) }
      if not tree.add(room, entry.name, thing) { fail opened.error(entry.name, :changed) }
    }
  }

  tree
}

// File managers and editors leave these behind. A drawing can't make one, as its names have no
// dots.
pub fn is_hidden_file(name: Str, stat: io.Stat) -> Bool {
  stat.kind is :file and name.starts_with(".")
}

fn read_thing(room: io.Folder, entry: io.Entry) -> Thing {
  match entry.stat.kind {
    :folder => :room
    :link => :door(system.decode_file_name(file_details.link_target_in(room, entry.name)))
    :file if is_treasure(room, entry) => :treasure
    else => :clutter
  }
}

// A treasure that someone has written in counts as their file, so that an undo can't remove it.
fn is_treasure(room: io.Folder, file: io.Entry) -> Bool {
  file.name == treasure_name
    and file.stat.size == treasure_picture.size
    and room.read(file.name) == treasure_picture.bytes
}

// The paths of `top`, and of each room of the tree that it holds.
pub fn room_paths(top: Str, tree: Tree) -> List<Text> {
  tree.things.keys().filter(place => tree.is_room(place)).map(room => path_of(top, room)) + [top]
}

pub fn path_of(top: Str, place: [Text]) -> Text {
  if place.is_empty() { top } else { "{top}/{place.join("/")}" }
}
