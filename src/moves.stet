// Making moves on disk, and taking them back.
part of session

pub fn Session.play(edit self, move: Move) {
  claim if succeeds { @real_tree == @game.tree and is_saved(@game) }
  claim if succeeds or fails Setback(_) { @game.moves == old @game.moves + [move] }
  claim if succeeds { identical((old @game).after(move), some(@game)) }
  claim if fails and not fails Setback(_) { identical(@game, old @game) }
  claim @game.allowance == old @game.allowance
  claim identical(@drawing, old @drawing)

  // A move that's refused writes no file.
  claim never uses files except [
    files.read,
    Session.save,
    Session.rename_room,
    undone_copies.clear_away,
    Session.settle,
  ]
  claim if old @real_tree != old @game.tree or not is_legal(old @game, move) {
    fails and wrote_nothing()
  }

  claim if fails Refusal(_) { not is_legal(old @game, move) }
  claim if fails Trouble(:shell_in_room) { wrote_nothing() }

  @check_untouched()

  var after = @game
  change = after.play(move)
  if change is :nothing { return @settle(after) }
  @change_rooms(after, change, move)
}

pub fn Session.undo(edit self) {
  claim if succeeds { @real_tree == @game.tree and is_saved(@game) }
  claim identical(@drawing, old @drawing)
  claim if fails and not fails Setback(_) { identical(@game, old @game) }

  // The tree, the player's room and the moves left are as they were before the last move. By
  // Session's own claim, that game too was what these earlier moves lead to.
  claim if succeeds or fails Setback(_) {
    made = old @game.moves
    made.size > 0 and identical(replayed(@drawing.opening, made[..made.size - 1]), some(@game))
  }

  // If the player has left anything in a room, no file is written.
  claim never uses files except [
    files.read,
    Session.save,
    Session.rename_room,
    undone_copies.clear_away,
    Session.settle,
  ]
  claim if old @real_tree != old @game.tree { fails and wrote_nothing() }
  claim if fails Trouble(:shell_in_room) { wrote_nothing() }

  @check_untouched()

  var moves = copy @game.moves
  last = moves.pop() else fail Trouble.nothing_to_undo
  before = replay_saved(@drawing.opening, moves)
  var after = copy before
  change = after.play(last) catch _ { panic("the last move was legal when the game was opened") }
  if change is :nothing { return @settle(before) }
  @change_rooms(before, change.reversed(), last)
}

pub fn Session.restart(edit self) {
  claim if succeeds {
    identical(@game, old @drawing.opening) and @real_tree == @game.tree
  }

  // No move is taken away unless the failure says so.
  claim if fails and not fails Setback(_) { identical(@game, old @game) }

  @check_untouched()
  shell.check_not_moved_by(@folder, @game.tree, @changes_made().map(change => change.reversed()))

  made = @game.moves.size
  while not @game.moves.is_empty() {
    invariant @game.moves.size < made or identical(@game, old @game)

    @undo() catch failure {
      // The undo's own failure is true of the whole restart if it took back no move, or every move.
      if @game.moves.size == made or @game.moves.is_empty() { fail failure }
      fail Setback(:partly_undone, () => fail failure)
    }
  }
}

fn Session.changes_made(self) -> List<Change> {
  var changes = List<Change>()
  _ = replay(@drawing.opening, @game.moves, change => changes.push(change)) catch _ {
    panic("the moves were legal when the game was opened")
  }

  changes
}

// Goes on to `game` by making `move`, or back to it by undoing that. A walk changes no room, and
// only needs settling. Any other move takes these steps, in either direction:
// 1. It's refused if the player's shell would have to move.
// 2. It's saved as in doubt. After a crash, recovery.stet asks the folders whether it counts.
// 3. Its room is moved by a single rename, so a crash leaves all of the change or none.
// 4. From here on it counts, whatever else goes wrong, so any failure is a Setback.
// 5. If it was a copy and is being undone, that copy is cleared away.
// 6. The game is settled, and the rooms are read again in case someone changed them meanwhile.
fn Session.change_rooms(edit self, take game: Game, change: Change, move: Move) {
  proved require identical(replayed(@drawing.opening, game.moves), some(game))

  claim identical(@drawing, old @drawing)
  claim if succeeds { @real_tree == @game.tree and is_saved(@game) }
  claim if succeeds or fails Setback(_) { identical(@game, old game) }
  claim if fails and not fails Setback(_) { identical(@game, old @game) }

  shell.check_not_moved_by(@folder, @game.tree, [change])
  earlier_moves = if game.moves.size < @game.moves.size { game.moves } else { @game.moves }
  @save(earlier_moves, half_move: :in_doubt(move))
  @rename_room(change) catch error {
    @abandon_move(error)
    fail error
  }

  @game = game
  {
    if change is :discard(_, original) { @clear_away_copy(original, move) }
    @settle(@game)
    @reread_rooms()
    @check_untouched()
  } catch failure {
    fail Setback(:done, () => fail failure)
  }
}

fn Session.rename_room(self, change: Change) {
  match change {
    :nothing => {}
    :relocate(from, to) => @folder.rename_new(room_path(from), room_path(to))
    :duplicate(from, to) => {
      folders.write_room(@folder, scratch_path, @game.tree, from)
      @folder.rename_new(scratch_path, room_path(to))
    }
    :discard(duplicate, _) => @folder.rename_new(room_path(duplicate), undone_path)
  }
}

// If the room won't move, the game is settled as it was. Otherwise the same change, made later by
// hand, would pass for the move that's in doubt.
fn Session.abandon_move(edit self, error: io.Error) {
  claim identical(@game, old @game) and identical(@drawing, old @drawing)
  claim if fails Trouble(trouble) { trouble is :changed_by_hand(_) }

  // A failing disk may only say so after the rename, and then the folders have to decide.
  if error.reason is :other | :full | :read_only
      and folders.read_tree(@folder, rooms_path) != @game.tree {
    return
  }

  @settle(@game)
  @reread_rooms()
  @check_untouched()
}

// If this fails, the next command tries again. The move is no longer in doubt, so it stays undone
// even if its copy is put back by hand.
fn Session.clear_away_copy(self, original: [Text], move: Move) {
  undone_copies.clear_away(@folder, @game.tree, original) catch failure {
    @save(@game.moves, half_move: :undone(move))
    fail failure
  }
}

fn Session.reread_rooms(edit self) { @real_tree = folders.read_tree(@folder, rooms_path) }

spec fn wrote_nothing() -> Bool {
  Session.save never called
    and Session.rename_room never called
    and undone_copies.clear_away never called
    and Session.settle never called
}

// The next command will start from this game.
spec fn is_saved(game: Game) -> Bool {
  last Session.save(_, moves, half_move) returned _ and moves == game.moves and half_move is none
}
