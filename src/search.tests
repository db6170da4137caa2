import ./atlas { chart }
import ./drawing { parse_drawing }
import ./game { Game }
import ./helpers { place, tree_of, wardrobe }
import ./model
import ./phrases { show_move }
import ./puzzles { gated_game, random_puzzle }

fn win_of(game: Game, means: Means = :any_move) -> List<Move>? {
  (atlas, history) = chart(game, [])
  Search(atlas, means).shortest_win(history[0], game.allowance)
}

fn shown(win: List<Move>?) -> Text? { (try win).map(show_move).join(", ") }

fn expect_same_as_model(game: Game) {
  expect win_of(game) == model.shortest_win(game)
  expect win_of(game, :walking_alone) == model.shortest_win(game, walking_alone: true)
}

test "the shortest win is the model's, whatever the names" (seed: u64) {
  drawn = random_puzzle(seed).opening
  for allowance in 0..=4 {
    expect_same_as_model(Game(drawn.tree, drawn.here, allowance))
  }
}

test "the shortest win is the model's, where rooms have to be carried and copied" {
  games = List.filled_by(300, seed => gated_game(u64(seed), allowance: 4))
  for game in games { expect_same_as_model(game) }

  wins = games.filter_map(game => win_of(game))
  expect games.size - wins.size >= 20
  expect wins.count(win => win.any(move => move is :carry(_, _))) >= 20
  expect wins.count(win => win.any(move => move is :carry_copy(_, _))) >= 20
}

test "a win may take the whole allowance, and no more" {
  drawn = parse_drawing(wardrobe()).opening
  expect shown(win_of(drawn)) == "carry wardrobe through window, walk wardrobe, walk back"
  expect win_of(drawn, :walking_alone) is none
  expect win_of(Game(drawn.tree, drawn.here, 2)) is none
}

test "a tie goes by the room's name before the way's" {
  tree = tree_of([
    "hall",
    "hall/x -> ../east/post",
    "hall/y -> ../west/post",
    "hall/a",
    "hall/a/lid -> ../../gold",
    "hall/b",
    "hall/b/lid -> ../../silver",
    "east",
    "east/post",
    "east/silver",
    "east/silver/treasure.txt",
    "west",
    "west/post",
    "west/gold",
    "west/gold/treasure.txt",
  ])
  expect shown(win_of(Game(tree, place("hall"), 9))) == "carry a through y, walk a, walk lid"
}

test "a search ends when it runs out of positions, whatever the allowance" {
  tree = tree_of(["a", "a/box", "a/x -> ../b", "b", "b/x -> ../a", "c", "c/treasure.txt"])
  expect win_of(Game(tree, place("a"), 1 << 56), each(Means.all)) is none
}
