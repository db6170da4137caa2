// What a search can tell a builder.
import ./atlas { chart }
import ./game { Game, Move, is_at_treasure, replayed }
import ./phrases { show_move }
import ./search { Means, Search }
import ./views { count_moves }

pub type NoAdvice = unwinnable(allowance: Int)

pub fn NoAdvice.message(self) -> Text {
  match self {
    :unwinnable(allowance) => "this maze can't be won in {count_moves(allowance)}"
  }
}

pub data Solution { moves: List<Move>, walk: List<Move>?, allowance: Int }

pub fn Solution.report(self) -> Text {
  "The shortest win takes {count_moves(@moves.size)}. The maze allows {@allowance.with_commas()}.\n"
    + @moves.map(move => "  {show_move(move)}\n").join("")
    + describe_walk(@walk, @allowance)
}

fn describe_walk(walk: List<Move>?, allowance: Int) -> Text {
  match walk {
    some(moves) => "Walking alone wins in {count_moves(moves.size)}."
    none => "Walking alone can't win in {count_moves(allowance)}."
  }
}

// Every move is legal, so there aren't too many, and the last one finds a treasure.
spec fn wins(opening: Game, moves: [Move]) -> Bool {
  replayed(opening, moves) is some(game) and is_at_treasure(game)
}

pub fn solve(opening: Game) -> Solution uses nothing {
  claim if succeeds {
    wins(opening, result.moves) and result.moves.size <= opening.allowance
  }

  claim if succeeds and result.walk is some(walk) { wins(opening, walk) }

  walk = find_win(opening, :walking_alone)
  moves = find_win(opening, :any_move) else fail NoAdvice.unwinnable(opening.allowance)
  Solution { moves, walk, allowance: opening.allowance }
}

fn find_win(opening: Game, means: Means) -> List<Move>? {
  claim if result is some(moves) { wins(opening, moves) }

  (atlas, history) = chart(opening, [])
  moves = try Search(atlas, means).shortest_win(history[0], opening.allowance)
  confirm(opening, moves)
  moves
}

// The search has its own version of the rules, so each win is played by the real ones too.
fn confirm(opening: Game, moves: [Move]) {
  claim wins(opening, moves)

  var game = copy opening
  for index, move in moves {
    invariant identical(replayed(opening, moves[..index]), some(game))

    _ = game.play(move) catch _ { panic("the search only makes legal moves") }
  }

  if not game.is_won() { panic("the search's win ends at a treasure") }
}
