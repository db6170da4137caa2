// A game on disk, and how it's opened. paths.stet says where things are in its folder, and
// moves.stet gives the order of a move's steps.
part building, moves, recovery

import io
import json
import ./drawing { Drawing, parse_drawing }
import ./folders
import ./game { Game, Move, Refusal, is_legal, replay, replayed }
import ./paths {
  hidden_path, own_folder, room_path, rooms_path, saved_path, scratch_path, undone_path,
}
import ./saved_game { HalfMove, Saved, replay_saved }
import ./shell
import ./tree { Change, Tree }
import ./trouble { Setback, Trouble }
import ./undone_copies

// An open game. Other commands on the same game wait until it's dropped.
pub type Session {
  folder: io.Folder,
  lock: io.Lock,
  pub readonly drawing: Drawing,
  pub readonly game: Game,
  pub readonly real_tree: Tree,  // the game's tree, unless someone has changed the folders by hand
}
  // The game depends on nothing but the drawing and the moves that haven't been undone.
  claim identical(replayed(@drawing.opening, @game.moves), some(@game))

pub fn open(path: Path) -> Session {
  // The game is the saved one. Only a move that a crash left unsettled may be added to it.
  claim if succeeds {
    any json.decode_saved<Saved>(_) returned saved {
      identical(result.drawing, parse_drawing(saved.drawing))
        and (result.game.moves == saved.moves
          or (saved.unsettled is some(move)
            and result.game.moves == saved.moves + [move]
            and result.real_tree == result.game.tree))
    }
  }

  folder = io.Folder.open_to_edit(path) catch io.Error { reason: :missing, .. } {
    fail Trouble.no_game
  }

  lock = folder.lock()
  var (session, saved) = load(folder, lock)
  if saved.half_move() is some(half_move) { session.recover_on_disk(half_move) }
  session
}

// A game as it stood when it was read. It holds no lock.
pub type Snapshot { pub readonly opening: Game, pub readonly game: Game }
  claim identical(replayed(@opening, @game.moves), some(@game))

// The game that a move would start from, or the same trouble. After a crash, nothing is tidied up.
pub fn read_snapshot(path: Path) -> Snapshot {
  claim never uses files except [files.read, io.Folder.lock]
  claim if succeeds {
    any load(_, _) returned loaded { loaded.0.real_tree == result.game.tree }
  }

  folder = io.Folder.open_to_read(path) catch io.Error { reason: :missing, .. } {
    fail Trouble.no_game
  }

  lock = folder.lock(shared: true)
  var (session, saved) = load(folder, lock)
  if saved.half_move() is some(half_move) { session.recover_in_memory(half_move) }
  session.check_untouched()
  Snapshot { opening: session.drawing.opening, game: session.game }
}

// Returns the game without any half move, and all that was saved.
fn load(take folder: io.Folder, take lock: io.Lock) -> (Session, Saved) {
  if not folder.exists(rooms_path) or not folder.exists(saved_path) { fail Trouble.no_game }
  undone_copies.check_kept(folder)

  (saved, drawing) = saved_game.read(folder)
  game = replay_saved(drawing.opening, saved.moves)
  real_tree = folders.read_tree(folder, rooms_path)
  (Session { folder, lock, drawing, game, real_tree }, saved)
}

pub fn Session.check_untouched(self) {
  claim succeeds == (@real_tree == @game.tree)

  if @real_tree != @game.tree {
    fail Trouble.changed_by_hand(@game.tree.differences(@real_tree))
  }
}

// Makes this the saved game, so that the folders no longer decide whether a move counts.
fn Session.settle(edit self, take game: Game) {
  proved require identical(replayed(@drawing.opening, game.moves), some(game))

  @folder.remove_tree(scratch_path)
  @save(game.moves, half_move: none)
  @game = game
}

fn Session.save(self, moves: List<Move>, half_move: HalfMove?) {
  saved_game.write(@folder, @drawing, moves, half_move)
}
