import ./atlas { chart }
import ./drawing { parse_drawing }
import ./game { Game }
import ./helpers { place, tree_of, wardrobe }
import ./model
import ./phrases { show_move }
import ./puzzles { gated_game, padded, playroom, random_puzzle }

fn win_of(game: Game, means: Means = :any_move, limit: Int? = none) -> List<Move>? {
  (atlas, history) = chart(game, [])
  Search(atlas, means, limit).shortest_win(history[0], game.allowance)
}

fn shown(win: List<Move>?) -> Text? { (try win).map(show_move).join(", ") }

fn expect_same_as_model(game: Game) {
  expect win_of(game) == model.shortest_win(game)
  expect win_of(game, :walking_alone) == model.shortest_win(game, walking_alone: true)
}

test "the shortest win is the model's, whatever the names" (seed: u64) {
  drawn = random_puzzle(seed).opening
  for allowance in 0..=4 {
    expect_same_as_model(Game(drawn.tree, drawn.here, allowance))
  }
}

test "the shortest win is the model's, where rooms have to be carried and copied" {
  games = List.filled_by(300, seed => gated_game(u64(seed), allowance: 4))
  for game in games { expect_same_as_model(game) }

  wins = games.filter_map(game => win_of(game))
  expect games.size - wins.size >= 20
  expect wins.count(win => win.any(move => move is :carry(_, _))) >= 20
  expect wins.count(win => win.any(move => move is :carry_copy(_, _))) >= 20
}

test "a win may take the whole allowance, and no more" {
  drawn = parse_drawing(wardrobe()).opening
  expect shown(win_of(drawn)) == "carry wardrobe through window, walk wardrobe, walk back"
  expect win_of(drawn, :walking_alone) is none
  expect win_of(Game(drawn.tree, drawn.here, 2)) is none
}

test "a tie goes by the room's name before the way's" {
  tree = tree_of([
    "hall",
    "hall/x -> ../east/post",
    "hall/y -> ../west/post",
    "hall/a",
    "hall/a/lid -> ../../gold",
    "hall/b",
    "hall/b/lid -> ../../silver",
    "east",
    "east/post",
    "east/silver",
    "east/silver/treasure.txt",
    "west",
    "west/post",
    "west/gold",
    "west/gold/treasure.txt",
  ])
  expect shown(win_of(Game(tree, place("hall"), 9))) == "carry a through y, walk a, walk lid"
}

test "a search ends when it runs out of positions, whatever the allowance" {
  tree = tree_of(["a", "a/box", "a/x -> ../b", "b", "b/x -> ../a", "c", "c/treasure.txt"])
  expect win_of(Game(tree, place("a"), 1 << 56), each(Means.all)) is none
}

test "a search may give up with 201 rooms and doors, and not with 200, whatever the treasures" {
  count = each(200, 201)
  var lines: List<Text> = ["a", "a/x -> ../b", "b"]
  for number in 3..count { lines.extend(["r{number}", "r{number}/treasure.txt"]) }
  game = Game(tree_of(lines.map(line => line[..])), place("a"), 5)
  if count == 200 {
    expect win_of(game, limit: 0) is none
  } else {
    expect win_of(game, limit: 0) fails GaveUp { too_few: 0 }
  }
}

test "a search with no work to spare gives up at its 20,001st position" {
  (atlas, history) = chart(parse_drawing(playroom(corridor: 20)).opening, [])
  var search = Search(atlas, :any_move, limit: 0)
  expect search.shortest_win(history[0], 1000) fails GaveUp { .. }
  expect search.visits.size == 20_001
}

test "wherever a search gives up, the moves that it calls too few are too few" (seed: u64) {
  game = padded(gated_game(seed, allowance: 5))
  truth = win_of(game)
  var limit = 0
  loop {
    win = win_of(game, limit: limit) catch gave_up {
      expect gave_up.too_few < (truth?.size else game.allowance)
      limit += 100 + limit / 4
      continue
    }

    expect win == truth
    break
  }
}
