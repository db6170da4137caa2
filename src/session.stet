// A game on disk. Its folder holds the maze itself in rooms/, and the game's own files in .maze/.
part moves

import io
import json
import ./drawing { Drawing, parse_drawing }
import ./folders
import ./game { Game, Move, Refusal, is_legal, replay, replayed }
import ./paths {
  hidden_path, own_folder, room_path, rooms_path, saved_path, scratch_path, undone_path,
}
import ./saved_game { HalfMove, Saved, replay_saved }
import ./shell
import ./tree { Change, Tree }
import ./trouble { Setback, Trouble }
import ./undone_copies

// An open game. Other commands on the same game wait until it's dropped.
pub type Session {
  folder: io.Folder,
  lock: io.Lock,
  pub readonly drawing: Drawing,
  pub readonly game: Game,
  pub readonly real_tree: Tree,  // the game's tree, unless someone has changed the folders by hand
}
  // The game depends on nothing but the drawing and the moves that haven't been undone.
  claim identical(replayed(@drawing.opening, @game.moves), some(@game))

pub fn build(path: Path, drawing: Drawing) -> Session {
  claim if succeeds { identical(result.game, drawing.opening) }
  claim if succeeds { identical(result.drawing, drawing) }

  // No file is saved unless there was no saved game, or it was read and had no move at all.
  claim before io.Folder.save(_, _, _) {
    io.Folder.exists(_, saved_path) returned false
      or any json.decode_saved<Saved>(_) returned saved {
        saved.moves.is_empty() and saved.unsettled is none
      }
  }

  folder = io.Folder.open_or_create(path)
  lock = folder.lock()
  if is_in_use(folder) { fail Trouble.folder_in_use }

  folder.make_folders(own_folder)
  folder.remove_tree(scratch_path)
  folders.write_room(folder, scratch_path, drawing.opening.tree, [])
  saved_game.write(folder, drawing, [], half_move: none)
  folder.rename_new(scratch_path, rooms_path)
  real_tree = folders.read_tree(folder, rooms_path)
  Session { folder, lock, drawing, game: drawing.opening, real_tree }
}

// A build that was cut short leaves only the game's own folder, with no sign of play in it.
fn is_in_use(folder: io.Folder) -> Bool {
  if folder.list().any(entry => entry.name != own_folder or entry.stat.kind is not :folder)
      or undone_copies.has_remains(folder) {
    return true
  }

  if not folder.exists(saved_path) { return false }
  (saved, _) = saved_game.read(folder) catch _ { return true }
  not saved.moves.is_empty() or saved.half_move() is not none
}

pub fn open(path: Path) -> Session {
  // The game is the saved one. Only a move that a crash left unsettled may be added to it.
  claim if succeeds {
    any json.decode_saved<Saved>(_) returned saved {
      identical(result.drawing, parse_drawing(saved.drawing))
        and (result.game.moves == saved.moves
          or (saved.unsettled is some(move)
            and result.game.moves == saved.moves + [move]
            and result.real_tree == result.game.tree))
    }
  }

  folder = io.Folder.open_to_edit(path) catch io.Error { reason: :missing, .. } {
    fail Trouble.no_game
  }

  lock = folder.lock()
  var (session, saved) = load(folder, lock)
  if saved.half_move() is some(half_move) { session.recover(half_move) }
  session
}

// A game as it stood when it was read. It holds no lock.
pub type Snapshot { pub readonly opening: Game, pub readonly game: Game }
  claim identical(replayed(@opening, @game.moves), some(@game))

// The game that a move would start from, or the same trouble. After a crash, nothing is tidied up.
pub fn read_snapshot(path: Path) -> Snapshot {
  claim never uses files except [files.read, io.Folder.lock]
  claim if succeeds {
    any load(_, _) returned loaded { loaded.0.real_tree == result.game.tree }
  }

  folder = io.Folder.open_to_read(path) catch io.Error { reason: :missing, .. } {
    fail Trouble.no_game
  }

  lock = folder.lock(shared: true)
  (session, saved) = load(folder, lock)
  var game = session.game
  if saved.half_move() is some(half_move) and session.recovered(half_move) is some(recovered) {
    if half_move.move() is :carry_copy(room, _) {
      undone_copies.check_can_clear_away(session.folder, game.tree, game.here + [room])
    }

    game = recovered
  }

  check_same(game.tree, session.real_tree)
  Snapshot { opening: session.drawing.opening, game }
}

// Returns the game without any unsettled move, and all that was saved.
fn load(take folder: io.Folder, take lock: io.Lock) -> (Session, Saved) {
  if not folder.exists(rooms_path) or not folder.exists(saved_path) { fail Trouble.no_game }
  undone_copies.check_kept(folder)

  (saved, drawing) = saved_game.read(folder)
  game = replay_saved(drawing.opening, saved.moves)
  real_tree = folders.read_tree(folder, rooms_path)
  (Session { folder, lock, drawing, game, real_tree }, saved)
}

// After a crash, the real folders say whether the unsettled move counts. If they match neither
// side, it stays unsettled until someone has put them back.
fn Session.recovered(self, half_move: HalfMove) -> Game? {
  :in_doubt(move) = half_move else return @game
  after = replay_saved(@game, [move])
  if @real_tree == after.tree { after } else if @real_tree == @game.tree { @game } else { none }
}

fn Session.recover(edit self, half_move: HalfMove) {
  claim identical(@drawing, old @drawing)
  claim @game.moves == old @game.moves
    or (@game.moves == old @game.moves + [half_move.move()] and @real_tree == @game.tree)

  game = @recovered(half_move) else return

  // The run that was cut short may not have synced its rename.
  @sync_folders()
  if half_move.move() is :carry_copy(room, _) {
    undone_copies.clear_away(@folder, @game.tree, @game.here + [room])
  }

  @settle(game)
}

// sync_tree would open the hidden files too, and fail on one that only another user may read.
fn Session.sync_folders(self) {
  @folder.sync_all(folders.room_paths(rooms_path, @real_tree) + [hidden_path, own_folder, ""])
}

pub fn Session.check_untouched(self) {
  claim succeeds == (@real_tree == @game.tree)

  check_same(@game.tree, @real_tree)
}

fn check_same(expected: Tree, real: Tree) {
  claim succeeds == (expected == real)

  if expected != real { fail Trouble.changed_by_hand(expected.differences(real)) }
}

// Makes this the saved game, so that the folders no longer decide whether a move counts.
fn Session.settle(edit self, take game: Game) {
  proved require identical(replayed(@drawing.opening, game.moves), some(game))

  @folder.remove_tree(scratch_path)
  @save(game.moves, half_move: none)
  @game = game
}

fn Session.save(self, moves: List<Move>, half_move: HalfMove?) {
  saved_game.write(@folder, @drawing, moves, half_move)
}
