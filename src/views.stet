// What the player is shown.
import printf
import ./doors { Destination, follow }
import ./game { Game }
import ./tree { Place, Tree, show_place }

// Draws every room, and where each door leads now.
pub fn draw_map(tree: Tree, here: [Text]) -> Text {
  var contents = Map<Place, List<Text>>()
  for place in places_in_order(tree) {
    contents.get_or_insert(place[..place.size - 1], []).push(place[place.size - 1])
  }

  var lines: List<Text> = ["/{marker([], here)}"]
  draw_contents(edit lines, tree, contents, [], here, "")
  lines.join("\n")
}

fn draw_contents(
  edit lines: List<Text>,
  tree: Tree,
  contents: Map<Place, List<Text>>,
  room: [Text],
  here: [Text],
  margin: Str,
) {
  names = contents.get(room) else return
  for index, name in names {
    (branch, trunk) = if index == names.size - 1 { ("└─ ", "   ") } else { ("├─ ", "│  ") }
    place = room + [name]
    lines.push("{margin}{branch}{describe(tree, place)}{marker(place, here)}")
    draw_contents(edit lines, tree, contents, place, here, "{margin}{trunk}")
  }
}

fn marker(place: [Text], here: [Text]) -> Str {
  if place == here { "  ◀ you are here" } else { "" }
}

// Describes the player's own room.
pub fn look(game: Game) -> Text {
  // Between the first line and the last is all that's in the room, and nothing else.
  claim any lines: List<Text> {
    result == lines.join("\n")
      and lines.size >= 2
      and lines[0] == "You are in {show_place(game.here)}."
      and lines[lines.size - 1] == status(game)
      and every place, _ in game.tree.things {
        if room_of(place) == game.here { lines.has("  {describe(game.tree, place)}") }
      }
      and every line in lines[1..lines.size - 1] {
        any place, _ in game.tree.things {
          room_of(place) == game.here and line == "  {describe(game.tree, place)}"
        }
      }
  }

  var lines: List<Text> = ["You are in {show_place(game.here)}."]
  places = places_in_order(game.tree)
  for index, place in places {
    invariant lines.size >= 1 and lines[0] == "You are in {show_place(game.here)}."
    invariant every done in places[..index] {
      if room_of(done) == game.here { lines.has("  {describe(game.tree, done)}") }
    }

    invariant every line in lines[1..] {
      any done, _ in game.tree.things {
        room_of(done) == game.here and line == "  {describe(game.tree, done)}"
      }
    }

    if place[..place.size - 1] == game.here { lines.push("  {describe(game.tree, place)}") }
  }

  lines.push(status(game))
  lines.join("\n")
}

spec fn room_of(place: [Text]) -> [Text] { place[..max(place.size - 1, 0)] }

// A room's doors are listed before the rooms inside it.
fn places_in_order(tree: Tree) -> List<Place> {
  claim every place, _ in tree.things { result.has(place) }
  claim every place in result { tree.things.has(place) }

  tree.things.keys().sorted_by(place => (tree.is_room(place), place[..]))
}

// Describes one thing in a room. It may have been made by hand, with any bytes in its name.
fn describe(tree: Tree, place: [Text]) -> Text {
  require tree.things.has(place)

  // A door is shown with where it leads from the room that it's in now.
  claim if tree.things.get(place) is some(:door(target)) {
    name = place[place.size - 1]
    result == printf.replace_control_chars(
      describe_door(name, target, follow(tree, room_of(place), name))
    )
  }

  name = place[place.size - 1]
  printf.replace_control_chars(match tree.things[place] {
    :room => "{name}/"
    :door(target) => describe_door(name, target, follow(tree, place[..place.size - 1], name))
    :treasure => "★ the treasure"
    :clutter => "{name} (not part of the maze)"
  })
}

fn describe_door(name: Str, target: Str, destination: Destination) -> Text {
  claim result.starts_with(name)
  claim match destination {
    :room(place) => result.ends_with(" → /{place.join("/")}")
    :wall(wall) => result.ends_with(" ✗ wall: {wall.reason()}")
  }

  match destination {
    :room(place) => "{name} ({show_directions(target)}) → {show_place(place)}"
    :wall(wall) => "{name} ({show_directions(target)}) ✗ wall: {wall.reason()}"
  }
}

// Turns "../../garden" back into "up 2, into garden".
fn show_directions(target: Str) -> Text {
  parts = target.split('/').list()
  if parts.any(part => part is "" | ".") { return target }  // No drawing makes such a link.

  var phrases = List<Text>()
  for run in parts.chunks_by(part => part == "..") {
    match run {
      [".."] => phrases.push("up")
      ["..", ..] => phrases.push("up {run.size}")
      else => for name in run { phrases.push("into {name}") }
    }
  }

  phrases.join(", ")
}

pub fn status(game: Game) -> Text {
  if game.is_won() {
    "You found the treasure in {count_moves(game.moves.size)}!"
  } else if game.moves_left() == 0 {
    "No moves left. You can undo, or restart."
  } else {
    "{count_moves(game.moves_left())} left."
  }
}

pub fn count_moves(count: Int) -> Text { count.with_noun("move", "moves") }
