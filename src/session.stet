// A game on disk. Its folder holds the maze itself in rooms/, and the game's own files in .maze/.
import io
import json
import ./drawing { Drawing, parse_drawing }
import ./folders
import ./game { Game, Move, Refusal, is_legal, replay, replayed }
import ./paths {
  hidden_path, own_folder, room_path, rooms_path, saved_path, scratch_path, undone_path,
}
import ./saved_game { HalfMove, Saved, replay_saved }
import ./shell
import ./tree { Change, Tree }
import ./trouble { Setback, Trouble }
import ./undone_copies

// An open game. Other commands on the same game wait until it's dropped.
pub type Session {
  folder: io.Folder,
  lock: io.Lock,
  pub readonly drawing: Drawing,
  pub readonly game: Game,
  pub readonly real_tree: Tree,  // the game's tree, unless someone has changed the folders by hand
}
  // The game depends on nothing but the drawing and the moves that haven't been undone.
  claim identical(replayed(@drawing.opening, @game.moves), some(@game))

pub fn build(path: Path, drawing: Drawing) -> Session {
  claim if succeeds { identical(result.game, drawing.opening) }
  claim if succeeds { identical(result.drawing, drawing) }

  // No file is saved unless there was no saved game, or it was read and had no move at all.
  claim before io.Folder.save(_, _, _) {
    io.Folder.exists(_, saved_path) returned false
      or any json.decode_saved<Saved>(_) returned saved {
        saved.moves.is_empty() and saved.unsettled is none
      }
  }

  folder = io.Folder.open_or_create(path)
  lock = folder.lock()
  if is_in_use(folder) { fail Trouble.folder_in_use }

  folder.make_folders(own_folder)
  folder.remove_tree(scratch_path)
  folders.write_room(folder, scratch_path, drawing.opening.tree, [])
  saved_game.write(folder, drawing, [], half_move: none)
  folder.rename_new(scratch_path, rooms_path)
  real_tree = folders.read_tree(folder, rooms_path)
  Session { folder, lock, drawing, game: drawing.opening, real_tree }
}

// A build that was cut short leaves only the game's own folder, with no sign of play in it.
fn is_in_use(folder: io.Folder) -> Bool {
  if folder.list().any(entry => entry.name != own_folder or entry.stat.kind is not :folder)
      or undone_copies.has_remains(folder) {
    return true
  }

  if not folder.exists(saved_path) { return false }
  (saved, _) = saved_game.read(folder) catch _ { return true }
  not saved.moves.is_empty() or saved.half_move() is not none
}

pub fn open(path: Path) -> Session {
  // The game is the saved one. Only a move that a crash left unsettled may be added to it.
  claim if succeeds {
    any json.decode_saved<Saved>(_) returned saved {
      identical(result.drawing, parse_drawing(saved.drawing))
        and (result.game.moves == saved.moves
          or (saved.unsettled is some(move)
            and result.game.moves == saved.moves + [move]
            and result.real_tree == result.game.tree))
    }
  }

  folder = io.Folder.open_to_edit(path) catch io.Error { reason: :missing, .. } {
    fail Trouble.no_game
  }

  lock = folder.lock()
  var (session, saved) = load(folder, lock)
  if saved.half_move() is some(half_move) { session.recover(half_move) }
  session
}

// A game as it stood when it was read. It holds no lock.
pub type Snapshot { pub readonly opening: Game, pub readonly game: Game }
  claim identical(replayed(@opening, @game.moves), some(@game))

// The game that a move would start from, or the same trouble. After a crash, nothing is tidied up.
pub fn read_snapshot(path: Path) -> Snapshot {
  claim never uses files except [files.read, io.Folder.lock]
  claim if succeeds {
    any load(_, _) returned loaded { loaded.0.real_tree == result.game.tree }
  }

  folder = io.Folder.open_to_read(path) catch io.Error { reason: :missing, .. } {
    fail Trouble.no_game
  }

  lock = folder.lock(shared: true)
  (session, saved) = load(folder, lock)
  var game = session.game
  if saved.half_move() is some(half_move) and session.recovered(half_move) is some(recovered) {
    if half_move.move() is :carry_copy(room, _) {
      undone_copies.check_can_clear_away(session.folder, game.tree, game.here + [room])
    }

    game = recovered
  }

  check_same(game.tree, session.real_tree)
  Snapshot { opening: session.drawing.opening, game }
}

// Returns the game without any unsettled move, and all that was saved.
fn load(take folder: io.Folder, take lock: io.Lock) -> (Session, Saved) {
  if not folder.exists(rooms_path) or not folder.exists(saved_path) { fail Trouble.no_game }
  undone_copies.check_kept(folder)

  (saved, drawing) = saved_game.read(folder)
  game = replay_saved(drawing.opening, saved.moves)
  real_tree = folders.read_tree(folder, rooms_path)
  (Session { folder, lock, drawing, game, real_tree }, saved)
}

// After a crash, the real folders say whether the unsettled move counts. If they match neither
// side, it stays unsettled until someone has put them back.
fn Session.recovered(self, half_move: HalfMove) -> Game? {
  :in_doubt(move) = half_move else return @game
  after = replay_saved(@game, [move])
  if @real_tree == after.tree { after } else if @real_tree == @game.tree { @game } else { none }
}

fn Session.recover(edit self, half_move: HalfMove) {
  claim identical(@drawing, old @drawing)
  claim @game.moves == old @game.moves
    or (@game.moves == old @game.moves + [half_move.move()] and @real_tree == @game.tree)

  game = @recovered(half_move) else return

  // The run that was cut short may not have synced its rename.
  @sync_folders()
  if half_move.move() is :carry_copy(room, _) {
    undone_copies.clear_away(@folder, @game.tree, @game.here + [room])
  }

  @settle(game)
}

// sync_tree would open the hidden files too, and fail on one that only another user may read.
fn Session.sync_folders(self) {
  @folder.sync_all(folders.room_paths(rooms_path, @real_tree) + [hidden_path, own_folder, ""])
}

pub fn Session.play(edit self, move: Move) {
  claim if succeeds { @real_tree == @game.tree and is_saved(@game) }
  claim if succeeds or fails Setback(_) { @game.moves == old @game.moves + [move] }
  claim if succeeds { identical((old @game).after(move), some(@game)) }
  claim if fails and not fails Setback(_) { identical(@game, old @game) }
  claim @game.allowance == old @game.allowance
  claim identical(@drawing, old @drawing)

  // A move that's refused writes no file.
  claim never uses files except [
    files.read,
    Session.save,
    Session.change_folders,
    Session.finish,
    Session.settle,
  ]
  claim if old @real_tree != old @game.tree or not is_legal(old @game, move) {
    fails and wrote_nothing()
  }

  claim if fails Refusal(_) { not is_legal(old @game, move) }
  claim if fails Trouble(:shell_in_room) { wrote_nothing() }

  @check_untouched()

  var after = @game
  change = after.play(move)
  if change is :nothing { return @settle(after) }

  shell.check_not_moved_by(@folder, @game.tree, [change])
  @save(@game.moves, half_move: :in_doubt(move))
  @change_folders(change)
  @finish(after, change, move)
}

// The last move becomes unsettled again, and then its change is reversed.
pub fn Session.undo(edit self) {
  claim if succeeds { @real_tree == @game.tree and is_saved(@game) }
  claim identical(@drawing, old @drawing)
  claim if fails and not fails Setback(_) { identical(@game, old @game) }

  // The tree, the player's room and the moves left are as they were before the last move. By
  // Session's own claim, that game too was what these earlier moves lead to.
  claim if succeeds or fails Setback(_) {
    made = old @game.moves
    made.size > 0 and identical(replayed(@drawing.opening, made[..made.size - 1]), some(@game))
  }

  // If the player has left anything in a room, no file is written.
  claim never uses files except [
    files.read,
    Session.save,
    Session.change_folders,
    Session.finish,
    Session.settle,
  ]
  claim if old @real_tree != old @game.tree { fails and wrote_nothing() }
  claim if fails Trouble(:shell_in_room) { wrote_nothing() }

  @check_untouched()

  var moves = copy @game.moves
  last = moves.pop() else fail Trouble.nothing_to_undo
  before = replay_saved(@drawing.opening, moves)
  var after = copy before
  change = after.play(last) catch _ { panic("the last move was legal when the game was opened") }
  if change is :nothing { return @settle(before) }

  shell.check_not_moved_by(@folder, @game.tree, [change.reversed()])
  @save(moves, half_move: :in_doubt(last))
  @change_folders(change.reversed())
  @finish(before, change.reversed(), last)
}

pub fn Session.restart(edit self) {
  claim if succeeds {
    identical(@game, old @drawing.opening) and @real_tree == @game.tree
  }

  // No move is taken away unless the failure says so.
  claim if fails and not fails Setback(_) { identical(@game, old @game) }

  @check_untouched()
  shell.check_not_moved_by(@folder, @game.tree, @changes_made().map(change => change.reversed()))

  made = @game.moves.size
  while not @game.moves.is_empty() {
    invariant @game.moves.size < made or identical(@game, old @game)

    @undo() catch failure {
      // The undo's own failure is true of the whole restart if it took back no move, or every move.
      if @game.moves.size == made or @game.moves.is_empty() { fail failure }
      fail Setback(:partly_undone, () => fail failure)
    }
  }
}

fn Session.changes_made(self) -> List<Change> {
  var changes = List<Change>()
  _ = replay(@drawing.opening, @game.moves, change => changes.push(change)) catch _ {
    panic("the moves were legal when the game was opened")
  }

  changes
}

pub fn Session.check_untouched(self) {
  claim succeeds == (@real_tree == @game.tree)

  check_same(@game.tree, @real_tree)
}

fn check_same(expected: Tree, real: Tree) {
  claim succeeds == (expected == real)

  if expected != real { fail Trouble.changed_by_hand(expected.differences(real)) }
}

// If the room won't move, the game is settled as it was. Otherwise the same change, made later by
// hand, would pass for the unsettled move.
fn Session.change_folders(edit self, change: Change) {
  claim identical(@game, old @game) and identical(@drawing, old @drawing)
  claim if fails Trouble(trouble) { trouble is :changed_by_hand(_) }

  @move_room(change) catch error {
    // A failing disk may only say so after the rename, and then the folders have to decide.
    if error.reason is :other | :full | :read_only
        and folders.read_tree(@folder, rooms_path) != @game.tree {
      fail error
    }

    @settle(@game)
    @check_again()
    fail error
  }
}

// Each change reaches the maze by a single rename, so a crash leaves all of it or none.
fn Session.move_room(self, change: Change) {
  match change {
    :nothing => {}
    :relocate(from, to) => @folder.rename_new(room_path(from), room_path(to))
    :duplicate(from, to) => {
      folders.write_room(@folder, scratch_path, @game.tree, from)
      @folder.rename_new(scratch_path, room_path(to))
    }
    :discard(duplicate, _) => @folder.rename_new(room_path(duplicate), undone_path)
  }
}

// Once its room has moved, a move or an undo counts, whatever else is found to have changed.
fn Session.finish(edit self, take game: Game, change: Change, move: Move) {
  proved require identical(replayed(@drawing.opening, game.moves), some(game))

  claim identical(@game, old game) and identical(@drawing, old @drawing)
  claim if succeeds { @real_tree == @game.tree and is_saved(@game) }

  @game = game
  {
    if change is :discard(_, original) {
      undone_copies.clear_away(@folder, game.tree, original) catch failure {
        @save(game.moves, half_move: :undone(move))
        fail failure
      }
    }

    @settle(game)
    @check_again()
  } catch failure {
    fail Setback(:done, () => fail failure)
  }
}

fn Session.check_again(edit self) {
  @real_tree = folders.read_tree(@folder, rooms_path)
  @check_untouched()
}

// Makes this the saved game, so that the folders no longer decide whether a move counts.
fn Session.settle(edit self, take game: Game) {
  proved require identical(replayed(@drawing.opening, game.moves), some(game))

  @folder.remove_tree(scratch_path)
  @save(game.moves, half_move: none)
  @game = game
}

fn Session.save(self, moves: List<Move>, half_move: HalfMove?) {
  saved_game.write(@folder, @drawing, moves, half_move)
}

spec fn wrote_nothing() -> Bool {
  Session.save never called
    and Session.change_folders never called
    and Session.finish never called
    and Session.settle never called
}

// The next command will start from this game.
spec fn is_saved(game: Game) -> Bool {
  last Session.save(_, moves, half_move) returned _ and moves == game.moves and half_move is none
}
