import ./helpers { place, tree_of }

// The box's lid only leads to the vault once the box is in the garden.
fn small_game(allowance: Size = 9) -> Game {
  tree = tree_of([
    "hall",
    "hall/box",
    "hall/box/lid -> ../../vault",
    "hall/red -> ../park/garden",
    "hall/sky -> ../..",
    "hall/mirror -> mirror",
    "hall/same -> ../hall",
    "park",
    "park/garden",
    "park/vault",
    "park/vault/treasure.txt",
  ])
  Game.new(tree, place("hall"), allowance)
}

test "carrying or copying the box opens the way to the treasure" {
  var game = small_game(allowance: 3)
  first: Move = each(:carry("box", "red"), :carry_copy("box", "red"))
  _ = game.play(first)
  expect game.tree.is_room(place("hall/box")) == (first is :carry_copy(_, _))
  expect game.play(:walk("box")) == :nothing
  expect not game.is_won()
  _ = game.play(:walk("lid"))
  expect game.is_won()
  expect game.play(:walk("lid")) fails :already_won
}

test "the allowance runs out" {
  var game = small_game(allowance: 1)
  _ = game.play(:carry("box", "red"))
  expect game.play(:walk("box")) fails :out_of_moves
}

test "a refused move says why, and costs nothing" {
  var game = small_game()
  expect game.play(:walk("sky")) fails :wall(_, :leaves_maze)
  expect game.play(:carry("box", "mirror")) fails :wall(_, :loops)
  expect game.play(:walk(each("..", ".", "", "box/lid", "park"))) fails :no_such_way(_)
  expect game.play(:carry(each("red", "hall"), "box")) fails :no_such_room(_)
  expect game.play(:carry("box", "box")) fails :inside_itself(_)
  expect game.play(:carry_copy("box", "box")) fails :inside_itself(_)
  expect game.play(:carry("box", "same")) fails :name_taken(_)
  expect game == small_game()
}

test "a replay gives each move's change, and says which move is refused" {
  var changes = List<Change>()
  moves: List<Move> = [:carry("box", "red"), :walk("box"), :walk("lid")]
  expect replay(small_game(), moves, change => changes.push(change)).is_won()
  expect changes == [:relocate(place("hall/box"), place("park/garden/box")), :nothing, :nothing]
  expect replay(small_game(allowance: 2), moves) fails RefusedMove {
    number: 3,
    move: :walk("lid"),
    refusal: :out_of_moves,
  }
}
