// What a search can tell a builder.
import ./atlas { chart }
import ./game { Game, Move, is_at_treasure, replayed }
import ./phrases { show_move }
import ./search { Means, Search }
import ./views { count_moves }

pub type NoAdvice =
  | unwinnable(allowance: Int)
  | unsolved(too_few: Int, walk: List<Move>?, allowance: Int)

pub fn NoAdvice.message(self) -> Text {
  match self {
    :unwinnable(allowance) => "this maze can't be won in {count_moves(allowance)}"
    :unsolved(too_few, walk, allowance) =>
      "{too_many_ways(too_few)}. {describe_walk(walk, allowance)}"
  }
}

fn too_many_ways(too_few: Int) -> Text {
  "there are too many ways to try, but {too_few.with_noun("move is", "moves are")} surely too few"
}

pub data Solution { moves: List<Move>, walk: List<Move>?, allowance: Int }

pub fn Solution.report(self) -> Text {
  "The shortest win takes {count_moves(@moves.size)}. The maze allows {@allowance.with_commas()}.\n"
    + @moves.map(move => "  {show_move(move)}\n").join("")
    + describe_walk(@walk, @allowance)
}

fn describe_walk(walk: List<Move>?, allowance: Int) -> Text {
  match walk {
    some(moves) => "Walking alone wins in {count_moves(moves.size)}."
    none => "Walking alone can't win in {count_moves(allowance)}."
  }
}

// Every move is legal, so there aren't too many, and the last one finds a treasure.
spec fn wins(opening: Game, moves: [Move]) -> Bool {
  replayed(opening, moves) is some(game) and is_at_treasure(game)
}

pub fn solve(opening: Game, max_work: Int = search.max_work) -> Solution uses nothing {
  claim if succeeds {
    wins(opening, result.moves) and result.moves.size <= opening.allowance
  }

  claim if succeeds and result.walk is some(walk) { wins(opening, walk) }

  // Walking needs no limit, since it has only one position for each room.
  walk = find_win(opening, :walking_alone, limit: none) catch _ { panic("there's no limit") }
  win = find_win(opening, :any_move, max_work) catch gave_up {
    fail NoAdvice.unsolved(gave_up.too_few, walk, opening.allowance)
  }

  moves = win else fail NoAdvice.unwinnable(opening.allowance)
  Solution { moves, walk, allowance: opening.allowance }
}

fn find_win(opening: Game, means: Means, limit: Int?) -> List<Move>? {
  claim if succeeds and result is some(moves) { wins(opening, moves) }

  (atlas, history) = chart(opening, [])
  moves = try Search(atlas, means, limit).shortest_win(history[0], opening.allowance)
  confirm(opening, moves)
  moves
}

// The search has its own version of the rules, so each win is played by the real ones too.
fn confirm(opening: Game, moves: [Move]) {
  claim wins(opening, moves)

  var game = copy opening
  for index, move in moves {
    invariant identical(replayed(opening, moves[..index]), some(game))

    _ = game.play(move) catch _ { panic("the search only makes legal moves") }
  }

  if not game.is_won() { panic("the search's win ends at a treasure") }
}
