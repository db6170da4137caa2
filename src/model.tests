// A slow and plain search that asks the real rules about every move, for tests to compare with.
import ./game { Game, Move }

// Every legal move with the game that it leads to, in the order that settles ties.
pub fn legal_moves(game: Game) -> List<(Move, Game)> {
  names = game.tree.things.keys()
    .filter(place => place[..place.size - 1] == game.here)
    .map(place => place[place.size - 1])
    .sorted_by(name => name.char_list().map(char => Int(char)))
  moves = names.map(way => Move.walk(way))
    + names.flat_map(room => names.map(way => Move.carry(room, way)))
    + names.flat_map(room => names.map(way => Move.carry_copy(room, way)))
  moves.filter_map(move => game.after(move).map(after => (move, after)))
}
