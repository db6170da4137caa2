// What a search can tell a builder, or a player who's stuck.
import ./atlas { chart }
import ./game { Game, Move, Refusal, is_at_treasure, replay, replayed, wins }
import ./phrases { show_move }
import ./search { Means, Search }
import ./views { count_moves }

pub type NoAdvice =
  | unwinnable(allowance: Int)
  | unsolved(too_few: Int, walk: List<Move>?, allowance: Int)
  | no_hint(too_few: Int)

pub fn NoAdvice.message(self) -> Text {
  match self {
    :unwinnable(allowance) => "this maze can't be won in {count_moves(allowance)}"
    :unsolved(too_few, walk, allowance) =>
      "{too_many_ways(too_few)}. {describe_walk(walk, allowance)}"
    :no_hint(too_few) => "{too_many_ways(too_few)} from here"
  }
}

fn too_many_ways(too_few: Int) -> Text {
  "there are too many ways to try, but {too_few.with_noun("move is", "moves are")} surely too few"
}

pub data Solution { moves: List<Move>, walk: List<Move>?, allowance: Int }

pub fn Solution.report(self) -> Text {
  "The shortest win takes {count_moves(@moves.size)}. The maze allows {@allowance.with_commas()}.\n"
    + @moves.map(move => "  {show_move(move)}\n").join("")
    + describe_walk(@walk, @allowance)
}

fn describe_walk(walk: List<Move>?, allowance: Int) -> Text {
  match walk {
    some(moves) => "Walking alone wins in {count_moves(moves.size)}."
    none => "Walking alone can't win in {count_moves(allowance)}."
  }
}

pub type Hint = make(move: Move, distance: Int) | undo(count: Int)

pub fn Hint.report(self) -> Text {
  match self {
    :make(move, distance) => "Try: {show_move(move)}\nThe treasure is {count_moves(distance)} away."
    :undo(count) => "You can't win from here. Undo {count_moves(count)}."
  }
}

pub fn solve(opening: Game, max_work: Int = search.max_work) -> Solution uses nothing {
  claim if succeeds {
    wins(opening, result.moves) and result.moves.size <= opening.allowance
  }

  claim if succeeds and result.walk is some(walk) { wins(opening, walk) }

  // A search that gave up never passes for an answer.
  claim (fails NoAdvice(:unsolved(_, _, _))) == (Search.nearest_win failed _)

  // Walking needs no limit, since it has only one position for each room.
  walk = find_win(opening, :walking_alone, limit: none) catch _ { panic("there's no limit") }
  win = find_win(opening, :any_move, max_work) catch gave_up {
    fail NoAdvice.unsolved(gave_up.too_few, walk, opening.allowance)
  }

  moves = win else fail NoAdvice.unwinnable(opening.allowance)
  Solution { moves, walk, allowance: opening.allowance }
}

fn find_win(opening: Game, means: Means, limit: Int?) -> List<Move>? {
  claim if succeeds and result is some(moves) { wins(opening, moves) }

  (atlas, history) = chart(opening, [])
  win = try Search(atlas, means, limit).nearest_win(history, opening.allowance)
  confirm(opening, win.moves)
  win.moves
}

pub fn hint(opening: Game, game: Game, max_work: Int = search.max_work) -> Hint uses nothing {
  proved require identical(replayed(opening, game.moves), some(game))

  claim is_at_treasure(game) == fails Refusal(_)
  claim (fails NoAdvice(:no_hint(_))) == (Search.nearest_win failed _)

  // Doing what it says never leaves the player without a way to win.
  claim if succeeds {
    any confirm(_, moves) returned _ {
      wins(opening, moves) and match result {
        :make(move, distance) =>
          (game.moves + [move]).is_prefix_of(moves) and moves.size == game.moves.size + distance
        :undo(count) =>
          0 < count <= game.moves.size and game.moves[..game.moves.size - count].is_prefix_of(moves)
      }
    }
  }

  if game.is_won() { fail Refusal.already_won }

  (atlas, history) = chart(opening, game.moves)
  found = Search(atlas, :any_move, max_work).nearest_win(history, game.moves_left()) catch gave_up {
    fail NoAdvice.no_hint(gave_up.too_few)
  }

  win = found else fail NoAdvice.unwinnable(game.allowance)
  confirm(opening, game.moves[..game.moves.size - win.undos] + win.moves)
  if win.undos == 0 { :make(win.moves[0], win.moves.size) } else { :undo(win.undos) }
}

// The search has its own version of the rules, so each win is played by the real ones too.
fn confirm(opening: Game, moves: [Move]) {
  claim wins(opening, moves)

  game = replay(opening, moves) catch _ { panic("the search only makes legal moves") }
  if not game.is_won() { panic("the search's win ends at a treasure") }
}
