// What the player is shown.
import printf
import ./doors { Destination, follow }
import ./game { Game }
import ./tree { Place, Tree, rooms_surround, show_place }

// One line of the map. Its margin holds the branches that are drawn to the left of the thing.
type Row { place: Place, margin: Text }
  claim @margin.char_count() == 3 * @place.size

// Draws every room, and where each door leads now.
pub fn draw_map(tree: Tree, here: [Text]) -> Text {
  claim any lines: List<Text> {
    rows = outline(tree)
    result == lines.join("\n")
      and lines.size == rows.size + 1
      and lines[0] == "/{marker([], here)}"
      and every index, row in rows {
        lines[index + 1] == "{row.margin}{describe(tree, row.place)}{marker(row.place, here)}"
      }
  }

  var lines: List<Text> = ["/{marker([], here)}"]
  rows = outline(tree)
  for index, row in rows {
    invariant lines.size == index + 1 and lines[0] == "/{marker([], here)}"
    invariant every at, done in rows[..index] {
      lines[at + 1] == "{done.margin}{describe(tree, done.place)}{marker(done.place, here)}"
    }

    lines.push("{row.margin}{describe(tree, row.place)}{marker(row.place, here)}")
  }

  lines.join("\n")
}

fn outline(tree: Tree) -> List<Row> {
  // The map has all that's in the maze and nothing else, with each thing under its own room.
  claim every place, _ in tree.things { is_listed(result, place) }
  claim every row in result { tree.things.has(row.place) }
  claim is_nested(result)

  var rows = List<Row>()
  add_contents(edit rows, tree, contents_of(tree), [], "")
  rows
}

spec fn is_listed(rows: [Row], place: [Text]) -> Bool {
  any row in rows { row.place == place }
}

// The row above a thing is its room, or something else in that room.
spec fn is_nested(rows: [Row]) -> Bool {
  every index, row in rows { room_of(row.place).is_prefix_of(last_place(rows[..index])) }
}

spec fn last_place(rows: [Row]) -> [Text] {
  if rows.size == 0 { [] } else { rows[rows.size - 1].place }
}

spec fn lists_contents(contents: Map<Place, List<Text>>, tree: Tree) -> Bool {
  (every room, names in contents {
    every name in names { tree.things.has(room + [name]) }
  })
    and every place, _ in tree.things {
      contents.get(room_of(place)) is some(names) and names.has(place[place.size - 1])
    }
}

// The names in each room that isn't empty.
fn contents_of(tree: Tree) -> Map<Place, List<Text>> {
  claim lists_contents(result, tree)

  var contents = Map<Place, List<Text>>()
  places = places_in_order(tree)
  for index, place in places {
    invariant every room, names in contents {
      every name in names { tree.things.has(room + [name]) }
    }

    invariant every done in places[..index] {
      contents.get(room_of(done)) is some(names) and names.has(done[done.size - 1])
    }

    contents.get_or_insert(place[..place.size - 1], []).push(place[place.size - 1])
  }

  contents
}

fn add_contents(
  edit rows: List<Row>,
  tree: Tree,
  contents: Map<Place, List<Text>>,
  room: [Text],
  margin: Str,
) {
  proved require lists_contents(contents, tree) and margin.char_count() == 3 * room.size
  proved require every row in rows { tree.things.has(row.place) }
  proved require is_nested(rows) and room.is_prefix_of(last_place(rows))

  claim (old rows).is_prefix_of(rows)
  claim every row in rows { tree.things.has(row.place) }
  claim is_nested(rows) and room.is_prefix_of(last_place(rows))
  claim every place, _ in tree.things {
    if place.size > room.size and room.is_prefix_of(place) { is_listed(rows, place) }
  }

  prove every place, _ in tree.things {
    if place.size > room.size and room.is_prefix_of(place) {
      contents.get(room) is some(names) and names.has(place[room.size])
    }
  } by {
    if place.size > room.size + 1 { rooms_surround(tree, place, room.size + 1) }
  }

  names = contents.get(room) else return
  for index, name in names {
    invariant every row in rows { tree.things.has(row.place) }
    invariant is_nested(rows) and room.is_prefix_of(last_place(rows))
    invariant every place, _ in tree.things {
      if place.size > room.size
          and room.is_prefix_of(place)
          and names[..index].has(place[room.size]) {
        is_listed(rows, place)
      }
    }

    (branch, trunk) = if index == names.size - 1 { ("└─ ", "   ") } else { ("├─ ", "│  ") }
    place = room + [name]
    rows.push(Row { place, margin: "{margin}{branch}" })
    add_contents(edit rows, tree, contents, place, "{margin}{trunk}")
  }
}

fn marker(place: [Text], here: [Text]) -> Str {
  if place == here { "  ◀ you are here" } else { "" }
}

// Describes the player's own room.
pub fn look(game: Game) -> Text {
  // Between the first line and the last is all that's in the room, and nothing else.
  claim any lines: List<Text> {
    result == lines.join("\n")
      and lines.size >= 2
      and lines[0] == "You are in {show_place(game.here)}."
      and lines[lines.size - 1] == status(game)
      and every place, _ in game.tree.things {
        if room_of(place) == game.here { lines.has("  {describe(game.tree, place)}") }
      }
      and every line in lines[1..lines.size - 1] {
        any place, _ in game.tree.things {
          room_of(place) == game.here and line == "  {describe(game.tree, place)}"
        }
      }
  }

  var lines: List<Text> = ["You are in {show_place(game.here)}."]
  places = places_in_order(game.tree)
  for index, place in places {
    invariant lines.size >= 1 and lines[0] == "You are in {show_place(game.here)}."
    invariant every done in places[..index] {
      if room_of(done) == game.here { lines.has("  {describe(game.tree, done)}") }
    }

    invariant every line in lines[1..] {
      any done, _ in game.tree.things {
        room_of(done) == game.here and line == "  {describe(game.tree, done)}"
      }
    }

    if place[..place.size - 1] == game.here { lines.push("  {describe(game.tree, place)}") }
  }

  lines.push(status(game))
  lines.join("\n")
}

spec fn room_of(place: [Text]) -> [Text] { place[..max(place.size - 1, 0)] }

// A room's doors are listed before the rooms inside it.
fn places_in_order(tree: Tree) -> List<Place> {
  claim every place, _ in tree.things { result.has(place) }
  claim every place in result { tree.things.has(place) }

  tree.things.keys().sorted_by(place => (tree.is_room(place), place[..]))
}

// Describes one thing in a room. It may have been made by hand, with any bytes in its name.
fn describe(tree: Tree, place: [Text]) -> Text {
  require tree.things.has(place)

  // A door is shown with where it leads from the room that it's in now.
  claim if tree.things.get(place) is some(:door(target)) {
    name = place[place.size - 1]
    result == printf.replace_control_chars(
      describe_door(name, target, follow(tree, room_of(place), name))
    )
  }

  name = place[place.size - 1]
  printf.replace_control_chars(match tree.things[place] {
    :room => "{name}/"
    :door(target) => describe_door(name, target, follow(tree, place[..place.size - 1], name))
    :treasure => "★ the treasure"
    :clutter => "{name} (not part of the maze)"
  })
}

fn describe_door(name: Str, target: Str, destination: Destination) -> Text {
  claim result.starts_with(name)
  claim match destination {
    :room(place) => result.ends_with(" → /{place.join("/")}")
    :wall(wall) => result.ends_with(" ✗ wall: {wall.reason()}")
  }

  match destination {
    :room(place) => "{name} ({show_directions(target)}) → {show_place(place)}"
    :wall(wall) => "{name} ({show_directions(target)}) ✗ wall: {wall.reason()}"
  }
}

// Turns "../../garden" back into "up 2, into garden".
fn show_directions(target: Str) -> Text {
  parts = target.split('/').list()
  if parts.any(part => part is "" | ".") { return target }  // No drawing makes such a link.

  var phrases = List<Text>()
  for run in parts.chunks_by(part => part == "..") {
    match run {
      [".."] => phrases.push("up")
      ["..", ..] => phrases.push("up {run.size}")
      else => for name in run { phrases.push("into {name}") }
    }
  }

  phrases.join(", ")
}

pub fn status(game: Game) -> Text {
  if game.is_won() {
    "You found the treasure in {count_moves(game.moves.size)}!"
  } else if game.moves_left() == 0 {
    "No moves left. You can undo, or restart."
  } else {
    "{count_moves(game.moves_left())} left."
  }
}

pub fn count_moves(count: Int) -> Text { count.with_noun("move", "moves") }
