// Dealing with the half move that a crash or a failure left in the saved game.
part of session

// The real folders say whether a move that's in doubt counts. If they match neither side, this is
// none, and the move stays in doubt until someone has put them back.
fn Session.decide_game(self, half_move: HalfMove) -> Game? {
  :in_doubt(move) = half_move else return @game
  after = replay_saved(@game, [move])
  if @real_tree == after.tree { after } else if @real_tree == @game.tree { @game } else { none }
}

fn Session.recover_on_disk(edit self, half_move: HalfMove) {
  claim identical(@drawing, old @drawing)
  claim @game.moves == old @game.moves
    or (@game.moves == old @game.moves + [half_move.move()] and @real_tree == @game.tree)

  game = @decide_game(half_move) else return

  // The run that was cut short may not have synced its rename.
  @sync_folders()
  if half_move.move() is :carry_copy(room, _) {
    undone_copies.clear_away(@folder, @game.tree, @game.here + [room])
  }

  @settle(game)
}

// Comes to the same game as `recover_on_disk`, or finds the same thing left in a copy, but writes
// nothing.
fn Session.recover_in_memory(edit self, half_move: HalfMove) {
  game = @decide_game(half_move) else return
  if half_move.move() is :carry_copy(room, _) {
    undone_copies.check_can_clear_away(@folder, @game.tree, @game.here + [room])
  }

  @game = game
}

// sync_tree would open the hidden files too, and fail on one that only another user may read.
fn Session.sync_folders(self) {
  @folder.sync_all(folders.room_paths(rooms_path, @real_tree) + [hidden_path, own_folder, ""])
}
