// Recording a maze's solution, and sharing a maze whose solution works.
import io
import ./drawing { Drawing, parse_drawing }
import ./game { Game, Move, Refusal, RefusedMove, is_at_treasure, replay, wins }
import ./phrases { show_move }
import ./session

pub type Unsolved =
  | game_not_won
  | none_recorded
  | refused(number: Int, move: Move, refusal: Refusal)
  | stops_short

pub fn Unsolved.message(self) -> Text {
  match self {
    :game_not_won => "find the treasure first, and then record how you did it"
    :none_recorded => "this maze has no solution yet, so win it and record how"
    :refused(number, move, refusal) =>
      "the solution fails at move {number}, {show_move(move)}: {refusal.message()}"
    :stops_short => "the solution ends without reaching the treasure"
  }
}

spec fn is_solved(drawing: Drawing) -> Bool { wins(drawing.opening, drawing.solution) }

// An opening holds the rooms, doors, treasures, start and allowance.
spec fn is_same_maze(one: Drawing, other: Drawing) -> Bool {
  one.title == other.title and one.opening == other.opening
}

// Writes a won game's moves into a drawing's file, in place of any earlier solution.
pub fn record(won: Game, file: Path) {
  claim never uses files except [io.update]
  claim if succeeds { io.update(file) returned _ }

  if not won.is_won() { fail Unsolved.game_not_won }

  io.update(file, contents => {
    claim if succeeds {
      contents is some(before)
        and before.utf8() is some(text)
        and result == with_moves(text, won.moves).bytes
    }

    bytes = contents else fail io.error(file, :missing)
    with_moves(bytes.utf8() else fail io.error(file, :not_utf8), won.moves).into_bytes()
  })
}

// A drawing's text with these moves as its solution, provided that they win.
fn with_moves(text: Str, moves: List<Move>) -> Text {
  // The new text can be read, and is the same maze with that solution, which wins it.
  claim if succeeds { parse_drawing(result) succeeds }
  claim if succeeds {
    is_same_maze(parse_drawing(result), parse_drawing(text))
      and parse_drawing(result).solution == moves
  }

  claim if succeeds { is_solved(parse_drawing(result)) }

  var drawing = parse_drawing(text)
  drawing.solution = moves

  // This text replaces what may be the only copy of the drawing.
  recorded = drawing.with_solution()
  again = read_back(recorded, drawing)

  // The file may have been edited since the game was built, or may be another maze.
  replay_in_memory(again)
  recorded
}

// Reads a text that was just written from this drawing. Only a bug could make them differ.
fn read_back(text: Str, drawing: Drawing) -> Drawing {
  again = parse_drawing(text) catch _ { panic("a drawing can be read back") }
  if again.title != drawing.title
      or again.opening != drawing.opening
      or again.solution != drawing.solution {
    panic("a drawing reads back as it was written")
  }

  again
}

fn replay_in_memory(drawing: Drawing) {
  claim if succeeds { is_solved(drawing) }

  game = replay(drawing.opening, drawing.solution) catch RefusedMove { number, move, refusal } {
    fail Unsolved.refused(number, move, refusal)
  }

  if not game.is_won() { fail Unsolved.stops_short }
}

// Saves a copy of a drawing for a friend. What's replayed is the very text that they'll get.
pub fn share(drawing: Drawing, file: Path) {
  claim never uses files except [check, io.save_new]
  claim if succeeds { io.save_new(file) returned _ }

  // The friend gets this very maze, with its own solution, which wins it.
  claim before io.save_new(_, saved, _) {
    any check(text) returned _ {
      gift = parse_drawing(text)
      text.bytes == saved
        and is_same_maze(gift, drawing)
        and gift.solution == drawing.solution
        and is_solved(gift)
    }
  }

  sealed = drawing.with_sealed_solution()
  _ = read_back(sealed, drawing)
  _ = check(sealed)
  io.save_new(file, sealed)
}

// Returns the won game that this drawing's solution ends in.
pub fn check(text: Str) -> Game {
  claim if succeeds { is_end_of_solution(result, parse_drawing(text)) }
  claim if succeeds { is_solved(parse_drawing(text)) }

  drawing = parse_drawing(text)
  io.with_temp_folder(folder => replay_in_folders(drawing, folder))
}

// This game has made just the solution's moves, within the allowance, and stands at a treasure.
spec fn is_end_of_solution(game: Game, drawing: Drawing) -> Bool {
  is_at_treasure(game)
    and game.moves == drawing.opening.moves + drawing.solution
    and drawing.solution.size <= drawing.opening.allowance
}

fn replay_in_folders(drawing: Drawing, folder: Path) -> Game {
  claim if succeeds { is_end_of_solution(result, drawing) and is_solved(drawing) }

  if drawing.solution.is_empty() { fail Unsolved.none_recorded }

  var built = session.build(folder, drawing)
  for index, move in drawing.solution {
    built.play(move) catch Refusal(refusal) { fail Unsolved.refused(index + 1, move, refusal) }
  }

  if not built.game.is_won() { fail Unsolved.stops_short }
  built.game
}
