// A slow and plain search that asks the real rules about every move, for tests to compare with.
import ./game { Game, Move }

// Every legal move with the game that it leads to, in the order that settles ties.
pub fn legal_moves(game: Game) -> List<(Move, Game)> {
  names = game.tree.things.keys()
    .filter(place => place[..place.size - 1] == game.here)
    .map(place => place[place.size - 1])
    .sorted_by(name => name.char_list().map(char => Int(char)))
  moves = names.map(way => Move.walk(way))
    + names.flat_map(room => names.map(way => Move.carry(room, way)))
    + names.flat_map(room => names.map(way => Move.carry_copy(room, way)))
  moves.filter_map(move => game.after(move).map(after => (move, after)))
}

// Tries every game of one move, then of two, and so on. It remembers no positions.
pub fn shortest_win(game: Game, walking_alone: Bool = false) -> List<Move>? {
  for length in 1..=game.moves_left() {
    if first_win(game, length, walking_alone) is some(win) { return win }
  }

  none
}

fn first_win(game: Game, length: Int, walking_alone: Bool) -> List<Move>? {
  if game.is_won() { return List<Move>() }
  if length == 0 { return none }

  for (move, after) in legal_moves(game) {
    if walking_alone and move is not :walk(_) { continue }
    if first_win(after, length - 1, walking_alone) is some(rest) { return [move] + rest }
  }

  none
}
