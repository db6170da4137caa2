// The file game.json, which holds a game's drawing and its moves.
import io
import json { Json }
import ./drawing { Drawing, parse_drawing }
import ./game { Game, Move, replay, replayed }
import ./paths { saved_path }
import ./trouble { Trouble }

// A move that comes after the saved ones, and is only half made or half undone.
pub type HalfMove =
  | in_doubt(Move)  // its room may or may not have moved, so the folders say whether it counts
  | undone(Move)    // it doesn't count, but its copy has still to be cleared away

pub fn HalfMove.move(self) -> Move {
  match self {
    :in_doubt(move) | :undone(move) => move
  }
}

pub data Saved {
  drawing: Text,
  moves: List<Move> = [],
  unsettled: Move? = none,  // these two fields are how the file spells a HalfMove
  is_undone: Bool = false,
}

pub Saved is Json { is_saved = true }

pub fn Saved.half_move(self) -> HalfMove? {
  move = try @unsettled
  if @is_undone { :undone(move) } else { :in_doubt(move) }
}

pub fn write(folder: io.Folder, drawing: Drawing, moves: List<Move>, half_move: HalfMove?) {
  saved = Saved {
    drawing: drawing.text,
    moves,
    unsettled: half_move?.move(),
    is_undone: half_move is some(:undone(_)),
  }

  folder.save(saved_path, json.encode(saved))
}

pub fn read(folder: io.Folder) -> (Saved, Drawing) {
  contents = folder.read(saved_path)
  saved = json.decode_saved<Saved>(contents) catch e { fail Trouble.damaged("{e}") }
  drawing = parse_drawing(saved.drawing) catch e { fail Trouble.damaged(e.message()) }
  (saved, drawing)
}

// Saved moves were legal when they were made, so one that's refused means that the file is damaged.
pub fn replay_saved(opening: Game, moves: [Move]) -> Game {
  claim if succeeds { identical(replayed(opening, moves), some(result)) }

  replay(opening, moves) catch refused { fail Trouble.damaged(refused.refusal.message()) }
}
