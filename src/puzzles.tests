// Random mazes with a way to win them, for tests to draw from.
import random { Rng }
import ./game { Game, Move }
import ./helpers { tree_of }
import ./tree { Place, Thing, Tree }

// The game is put together beside the text, and isn't read from it.
pub data Puzzle { text: Text, title: Text, opening: Game, won: Game }

// Most of these could be taken for a keyword or a number, or for one another.
pub const awkward_names = """
  hall Hall up room rooms door start treasure solution moves title walk carry copy two 2 a-b_c _
  The küche बगीचा 🐉 \u{feff}x
  """

const titles: List<Text> = ["Our Maze", "solution", "# 1:  the  🐉, and then?", "moves 2"]

data Item { place: Place, thing: Thing, line: Text }

pub fn random_puzzle(seed: u64) -> Puzzle {
  var rng = random.new(seed)
  loop {
    if try_puzzle(edit rng) is some(puzzle) { return puzzle }
  }
}

// Wanders through a maze, and then hides the treasure where it would have been found last.
fn try_puzzle(edit rng: Rng) -> Puzzle? {
  var names = awkward_names.words().map(word => "{word}"), items = List<Item>()
  rng.shuffle(edit names)
  names.truncate(4)
  furnish(edit rng, edit items, names, [])

  rooms = items.filter(item => item.thing is :room).map(item => item.place) + [Place()]
  start = pick(edit rng, rooms)
  moves = wander(edit rng, Game(tree_with(items), start, 1 + rng.below(8)), names)
  vault = try rooms.max_by(room => moves_to_win(items + [treasure_in(room)], start, moves))
  items.push(treasure_in(vault))
  needed = moves_to_win(items, start, moves)
  if needed == 0 { return none }

  title = pick(edit rng, titles)
  opening = Game(tree_with(items), start, needed + rng.below(2))
  text = "title {title}\nmoves {opening.allowance}\n{lines_of(items, start, [])}"
  Puzzle { text, title, opening, won: play_until_won(opening, moves) }
}

fn pick<T: Copy>(edit rng: Rng, choices: [T]) -> T { choices[rng.below(choices.size)] }

fn furnish(edit rng: Rng, edit items: List<Item>, names: [Text], room: Place) {
  for name in names {
    place = room + [name]
    if rng.below(4) > room.size {
      items.push(Item { place, thing: :room, line: "room {name}" })
      furnish(edit rng, edit items, names, place)
    } else if rng.below(2) == 0 {
      levels = rng.below(room.size + 2)
      var parts = List.filled(levels, Text("..")), phrases = List<Text>()
      if levels > 0 {
        phrases.push(pick(edit rng, ["up {levels}", "up {levels} rooms"]))
      }

      for _ in 0..max(rng.below(3), 1 - levels) {
        next = pick(edit rng, names)
        parts.push(next)
        phrases.push(pick(edit rng, ["into {next}", "and through the {next}"]))
      }

      line = "door {name}: {phrases.join(", ")}"
      items.push(Item { place, thing: :door(parts.join("/")), line })
    }
  }
}

fn treasure_in(room: Place) -> Item {
  Item { place: room + ["treasure.txt"], thing: :treasure, line: "treasure" }
}

fn tree_with(items: [Item]) -> Tree {
  var built = Tree()
  for item in items {
    var room = copy item.place
    name = room.pop() else panic("an item has a name")
    expect built.add(room, name, item.thing)
  }

  built
}

fn lines_of(items: [Item], start: Place, room: Place) -> Text {
  indent = "  ".repeat(room.size)
  var text = ""
  for item in items.filter(item => item.place[..item.place.size - 1] == room) {
    text.add("{indent}{item.line}\n{lines_of(items, start, item.place)}")
  }

  if room == start { "{text}{indent}start\n" } else { text }
}

// Tries moves at random, and keeps the legal ones. Walks are legal far more often than the rest.
fn wander(edit rng: Rng, take game: Game, names: [Text]) -> List<Move> {
  for _ in 0..200 {
    (room, way) = (pick(edit rng, names), pick(edit rng, names))
    move: Move = match rng.below(11) {
      0 => :walk(way)
      1..=5 => :carry(room, way)
      else => :carry_copy(room, way)
    }

    _ = game.play(move) catch _ { continue }
  }

  game.moves
}

fn play_until_won(take game: Game, moves: [Move]) -> Game {
  for move in moves {
    if game.is_won() { break }
    _ = game.play(move) catch _ { panic("a treasure is in nobody's way") }
  }

  game
}

// It's 0 if the moves don't win.
fn moves_to_win(items: [Item], start: Place, moves: [Move]) -> Int {
  game = play_until_won(Game(tree_with(items), start, moves.size), moves)
  if game.is_won() { game.moves.size } else { 0 }
}

// Walking wins most random puzzles. Here the way to the treasure is a gate whose directions visit
// boxes, which may have to be fetched first. It can't always be won.
pub fn gated_game(seed: u64, allowance: Size) -> Game {
  var rng = random.new(seed)
  rooms: List<Text> = ["a", "b", "c"]
  boxes: List<Text> = ["p", "q"]
  var lines = rooms + ["vault", "vault/treasure.txt"], gate = ""
  for room in rooms {
    for door in ["x", "y"] { lines.push("{room}/{door} -> ../{pick(edit rng, rooms)}") }
  }

  for box in boxes {
    path = "{pick(edit rng, rooms[..2])}/{box}"
    lines.extend([path, "{path}/lid -> {pick(edit rng, ["..", "../x", "../../c"])}"])
    gate.add("{pick(edit rng, rooms)}/{pick(edit rng, boxes)}/../../")
  }

  lines.push("{pick(edit rng, rooms)}/gate -> ../{gate}vault")
  Game(tree_of(lines.map(line => line[..])), ["a"], allowance)
}

// The same game with 200 rooms that nobody can reach, so that a search is free to give up.
pub fn padded(opening: Game) -> Game {
  var tree = copy opening.tree
  for number in 0..200 { expect tree.add([], "spare{number}", :room) }
  Game(tree, opening.here, opening.allowance)
}

// Boxes that can be copied without end, and a corridor of this many rooms before the treasure.
pub fn playroom(corridor: Int) -> Text {
  var text = "moves 1000\nroom r0\n start\n"
  for box in ["a", "b", "c", "d", "e"] { text.add(" room {box}\n  door out: up\n") }
  for number in 1..=corridor + 1 { text.add(" door on: up into r{number}\nroom r{number}\n") }
  "{text} treasure\n"
}

test "the puzzles have long solutions, with every kind of move" {
  solutions = List.filled_by(40, seed => random_puzzle(u64(seed)).won.moves)
  expect solutions.count(moves => moves.size >= 4) >= 5
  expect solutions.count(moves => moves.any(move => move is :carry(_, _))) >= 5
  expect solutions.count(moves => moves.any(move => move is :carry_copy(_, _))) >= 5
}
