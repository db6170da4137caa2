// Recording a maze's solution, and sharing a maze whose solution works.
import io
import ./drawing { Drawing, parse_drawing }
import ./game { Game, Move, Refusal }
import ./phrases { show_move }
import ./session

pub type Unsolved =
  | game_not_won
  | none_recorded
  | refused(number: Int, move: Move, refusal: Refusal)
  | stops_short

pub fn Unsolved.message(self) -> Text {
  match self {
    :game_not_won => "find the treasure first, and then record how you did it"
    :none_recorded => "this maze has no solution yet, so win it and record how"
    :refused(number, move, refusal) =>
      "the solution fails at move {number}, {show_move(move)}: {refusal.message()}"
    :stops_short => "the solution ends without reaching the treasure"
  }
}

// Writes a won game's moves into a drawing's file, in place of any earlier solution.
pub fn record(won: Game, file: Path) {
  if not won.is_won() { fail Unsolved.game_not_won }

  io.update(file, contents => {
    bytes = contents else fail io.error(file, :missing)
    with_moves(bytes.utf8() else fail io.error(file, :not_utf8), won.moves).into_bytes()
  })
}

// A drawing's text with these moves as its solution, provided that they win.
fn with_moves(text: Str, moves: List<Move>) -> Text {
  // The new text can be read, and is the same maze with that solution.
  claim if succeeds { parse_drawing(result) succeeds }
  claim if succeeds {
    parse_drawing(result).title == parse_drawing(text).title
      and parse_drawing(result).opening == parse_drawing(text).opening
      and parse_drawing(result).solution == moves
  }

  var drawing = parse_drawing(text)
  drawing.solution = moves

  // The file may have been edited since the game was built, or may be another maze.
  replay_in_memory(drawing)

  // This text replaces what may be the only copy of the drawing.
  recorded = drawing.with_solution()
  if not reads_as(recorded, drawing) { panic("a drawing reads back as it was written") }
  recorded
}

fn reads_as(text: Str, drawing: Drawing) -> Bool {
  again = parse_drawing(text) catch _ { return false }
  again.title == drawing.title
    and again.opening == drawing.opening
    and again.solution == drawing.solution
}

fn replay_in_memory(drawing: Drawing) {
  var game = copy drawing.opening
  for index, move in drawing.solution {
    _ = game.play(move) catch refusal { fail Unsolved.refused(index + 1, move, refusal) }
  }

  if not game.is_won() { fail Unsolved.stops_short }
}

// Saves a copy of a drawing for a friend. What's replayed is the very text that they'll get.
pub fn share(drawing: Drawing, file: Path) {
  claim never uses files except [check, io.save_new]

  sealed = drawing.with_sealed_solution()
  _ = check(sealed)
  io.save_new(file, sealed)
}

// Returns the won game that this drawing's solution ends in.
pub fn check(text: Str) -> Game {
  claim if succeeds { is_won_by_solution(result, parse_drawing(text)) }

  drawing = parse_drawing(text)
  io.with_temp_folder(folder => replay_in_folders(drawing, folder))
}

spec fn is_won_by_solution(game: Game, drawing: Drawing) -> Bool {
  game.tree.things.get(game.here + ["treasure.txt"]) == :treasure
    and game.moves == drawing.opening.moves + drawing.solution
    and drawing.solution.size <= drawing.opening.allowance
}

fn replay_in_folders(drawing: Drawing, folder: Path) -> Game {
  claim if succeeds { is_won_by_solution(result, drawing) }

  if drawing.solution.is_empty() { fail Unsolved.none_recorded }

  var replay = session.build(folder, drawing)
  for index, move in drawing.solution {
    replay.play(move) catch Refusal(refusal) { fail Unsolved.refused(index + 1, move, refusal) }
  }

  if not replay.game.is_won() { fail Unsolved.stops_short }
  replay.game
}
