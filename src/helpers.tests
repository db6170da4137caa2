// Short ways for tests to write places and trees.
import ./tree { Place, Thing, Tree }

pub fn place(path: Str) -> Place {
  path.split('/').filter(name => not name.is_empty()).map(name => "{name}")
}

// Each line is a room ("a/b"), a door ("a/red -> ../b") or a treasure ("a/treasure.txt").
pub fn tree_of(lines: [Str]) -> Tree {
  var built = Tree.new()
  for line in lines {
    (path, target) = line.cut_text(" -> ")
    var room = place(path)
    name = room.pop() else panic("a line has a name")
    thing: Thing = match target {
      some(text) => :door(text)
      none => if name == "treasure.txt" { :treasure } else { :room }
    }

    expect built.add(room, name, thing)
  }

  built
}

const wardrobe_file: [u8] = embed "../mazes/wardrobe.maze"

pub fn wardrobe() -> Text { wardrobe_file.utf8() else panic("the example is text") }
