// Recording a maze's solution.
import io
import ./drawing { Drawing, parse_drawing }
import ./game { Game, Move, Refusal }
import ./phrases { show_move }

pub type Unsolved = game_not_won | refused(number: Int, move: Move, refusal: Refusal) | stops_short

pub fn Unsolved.message(self) -> Text {
  match self {
    :game_not_won => "find the treasure first, and then record how you did it"
    :refused(number, move, refusal) =>
      "the solution fails at move {number}, {show_move(move)}: {refusal.message()}"
    :stops_short => "the solution ends without reaching the treasure"
  }
}

// Writes a won game's moves into a drawing's file, in place of any earlier solution.
pub fn record(won: Game, file: Path) {
  if not won.is_won() { fail Unsolved.game_not_won }

  io.update(file, contents => {
    bytes = contents else fail io.error(file, :missing)
    var drawing = parse_drawing(bytes.utf8() else fail io.error(file, :not_utf8))
    drawing.solution = won.moves

    // The file may have been edited since the game was built, or may be another maze.
    replay_in_memory(drawing)
    drawing.with_solution().into_bytes()
  })
}

fn replay_in_memory(drawing: Drawing) {
  var game = copy drawing.opening
  for index, move in drawing.solution {
    _ = game.play(move) catch refusal { fail Unsolved.refused(index + 1, move, refusal) }
  }

  if not game.is_won() { fail Unsolved.stops_short }
}
