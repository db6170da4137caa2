// What the player is shown.
import printf
import ./doors { follow }
import ./game { Game }
import ./tree { Place, Tree, show_place }

// Draws every room, and where each door leads now.
pub fn draw_map(tree: Tree, here: [Text]) -> Text {
  var contents = Map<Place, List<Text>>()
  for place in places_in_order(tree) {
    contents.get_or_insert(place[..place.size - 1], []).push(place[place.size - 1])
  }

  var lines: List<Text> = ["/{marker([], here)}"]
  draw_contents(edit lines, tree, contents, [], here, "")
  lines.join("\n")
}

fn draw_contents(
  edit lines: List<Text>,
  tree: Tree,
  contents: Map<Place, List<Text>>,
  room: [Text],
  here: [Text],
  margin: Str,
) {
  names = contents.get(room) else return
  for index, name in names {
    (branch, trunk) = if index == names.size - 1 { ("└─ ", "   ") } else { ("├─ ", "│  ") }
    place = room + [name]
    lines.push("{margin}{branch}{describe(tree, room, name)}{marker(place, here)}")
    draw_contents(edit lines, tree, contents, place, here, "{margin}{trunk}")
  }
}

fn marker(place: [Text], here: [Text]) -> Str {
  if place == here { "  ◀ you are here" } else { "" }
}

// Describes the player's own room.
pub fn look(game: Game) -> Text {
  var lines: List<Text> = ["You are in {show_place(game.here)}."]
  for place in places_in_order(game.tree) {
    if place[..place.size - 1] == game.here {
      lines.push("  {describe(game.tree, game.here, place[place.size - 1])}")
    }
  }

  lines.push(status(game))
  lines.join("\n")
}

// A room's doors are listed before the rooms inside it.
fn places_in_order(tree: Tree) -> List<Place> {
  tree.things.keys().sorted_by(place => (tree.is_room(place), place[..]))
}

// Describes one thing in a room. It may have been made by hand, with any bytes in its name.
fn describe(tree: Tree, room: [Text], name: Text) -> Text {
  printf.replace_control_chars(match tree.things[room + [name]] {
    :room => "{name}/"
    :door(target) => match follow(tree, room, name) {
      :room(place) => "{name} ({show_directions(target)}) → {show_place(place)}"
      :wall(wall) => "{name} ({show_directions(target)}) ✗ wall: {wall.reason()}"
    }
    :treasure => "★ the treasure"
    :clutter => "{name} (not part of the maze)"
  })
}

// Turns "../../garden" back into "up 2, into garden".
fn show_directions(target: Str) -> Text {
  parts = target.split('/').list()
  if parts.any(part => part is "" | ".") { return target }  // No drawing makes such a link.

  var phrases = List<Text>()
  for run in parts.chunks_by(part => part == "..") {
    match run {
      [".."] => phrases.push("up")
      ["..", ..] => phrases.push("up {run.size}")
      else => for name in run { phrases.push("into {name}") }
    }
  }

  phrases.join(", ")
}

pub fn status(game: Game) -> Text {
  if game.is_won() {
    "You found the treasure in {count_moves(game.moves.size)}!"
  } else if game.moves_left() == 0 {
    "No moves left. You can undo, or restart."
  } else {
    "{count_moves(game.moves_left())} left."
  }
}

pub fn count_moves(count: Int) -> Text { count.with_noun("move", "moves") }
