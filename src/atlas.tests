import random
import ./helpers { place, tree_of }
import ./model { legal_moves }
import ./puzzles { random_puzzle }

fn Atlas.place_of(self, tree: u32, spot: Spot) -> Place {
  if spot == top { return [] }
  item = @trees.key_at(tree)[spot]
  @place_of(tree, item.room) + [@text_of(item)]
}

fn expect_same(atlas: Atlas, position: Position, game: Game) {
  items = atlas.trees.key_at(position.tree)
  places = game.tree.things.keys().sorted_by(each => (each.size, each[..]))
  expect atlas.place_of(position.tree, position.here) == game.here
  expect items.size == places.size + 1
  for index, each in places {
    expect atlas.place_of(position.tree, Spot(index + 1)) == each
    expect atlas.labels[items[index + 1].label].kind == atlas.kind_of(game.tree.things[each])
  }
}

// Tries every move, legal or not, in the atlas and by the real rules.
fn expect_same_moves(opening: Game, game: Game) {
  var (atlas, history) = chart(opening, game.moves)
  position = history[game.moves.size]
  expect_same(atlas, position, game)

  var choices = List<Choice>()
  for way in atlas.contents(position) {
    choices.push(:walk(way))
    for room in atlas.rooms(position) {
      choices.extend([:carry(room, way), :carry_copy(room, way)])
    }
  }

  for choice in choices {
    match (atlas.after(position, choice), game.after(atlas.move_of(position, choice))) {
      (some(packed), some(real)) => expect_same(atlas, packed, real)
      (packed, real) => expect packed is none and real is none
    }
  }

  expect choices.count(choice => atlas.after(position, choice) is not none)
    == legal_moves(game).size
}

test "every move does what the real rules say, all through a random game" (seed: u64) {
  drawn = random_puzzle(seed).opening
  opening = Game(drawn.tree, drawn.here, 8)
  var rng = random.new(seed), game = copy opening
  while not game.is_won() and game.moves_left() > 0 {
    expect_same_moves(opening, game)
    (_, after) = rng.choice(legal_moves(game)) else break
    game = after
  }
}

fn names_of_ways(tree: Tree, room: Str) -> List<Text> {
  var (atlas, history) = chart(Game(tree, place(room), 1), [])
  atlas.ways(history[0]).map(way => atlas.move_of(history[0], :walk(way)).way())
}

test "doors that go through one another lead where the real rules say" {
  targets = [
    "x", "y", "z/..", "box", "../hall/y/../z", "../..", "/hall", "treasure.txt", "attic/..",
  ]
  for x in targets {
    for y in targets {
      for z in targets {
        tree = tree_of([
          "hall",
          "hall/box",
          "hall/box/treasure.txt",
          "hall/x -> {x}",
          "hall/y -> {y}",
          "hall/z -> {z}",
          "hall/w -> x/treasure.txt",
        ])
        game = Game(tree, place("hall"), 1)
        expect_same_moves(game, game)
      }
    }
  }
}

test "a way may take forty links, counting a door each time that it's used" {
  tree = tree_of([
    "a",
    "a/b",
    "a/c",
    "same -> a/..",
    "x -> {"same/".repeat(39)}a/b",
    "y -> {"same/".repeat(40)}a/c",
  ])
  expect names_of_ways(tree, "") == ["a", "same", "x"]
  expect_same_moves(Game(tree, [], 1), Game(tree, [], 1))
}

test "directions may pass more things than the cache holds" {
  var lines = List<Text>()
  for number in 0..300 { lines.extend(["{number}", "{number}/x -> ../{number + 1}"]) }

  lines.extend([
    "300",
    "far -> {List.filled_by(300, number => "{number}/../").join("")}260{"/x".repeat(30)}",
  ])
  game = Game(tree_of(lines.map(line => line[..])), [], 1)
  (atlas, history) = chart(game, [:walk("far")])
  expect atlas.place_of(history[1].tree, history[1].here) == ["290"]
}

test "of the ways to one room, only the first by code point is listed" {
  tree = tree_of(["a", "a/🐉 -> ..", "a/\u{ff5e} -> ..", "a/b", "a/Z -> b", "a/c -> b"])
  expect names_of_ways(tree, "a") == ["Z", "\u{ff5e}"]
}

test "a position is the same however it was reached" {
  tree = tree_of(["a", "a/box", "a/x -> ../b", "b", "b/x -> ../a"])
  (_, history) = chart(Game(tree, place("a"), 2), [:carry("box", "x"), :carry("box", "x")])
  expect history[0] == history[2] and history[0].tree != history[1].tree
}
