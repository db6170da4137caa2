// The rules of play.
import ./doors { Wall, follow }
import ./tree { Change, Place, Tree, show_place, turns_into }

pub const treasure_name = "treasure.txt"

// Every move takes the player one step, by a way: a door, or a room inside the player's own.
pub type Move = walk(way: Text) | carry(room: Text, way: Text) | carry_copy(room: Text, way: Text)

pub type Refusal =
  | already_won
  | out_of_moves
  | no_such_way(Text)
  | no_such_room(Text)
  | wall(door: Text, wall: Wall)
  | inside_itself(Text)
  | name_taken(Place)

pub type Game {
  pub readonly tree: Tree,
  pub readonly here: Place,
  pub readonly allowance: Size,
  pub readonly moves: List<Move>,
}
  // The player is always in a room of the maze, and never gets an extra move.
  claim @tree.is_room(@here)
  claim @moves.size <= @allowance

pub fn Move.way(self) -> Text {
  match self {
    :walk(way) | :carry(_, way) | :carry_copy(_, way) => way
  }
}

pub fn Refusal.message(self) -> Text {
  match self {
    :already_won => "the treasure has already been found"
    :out_of_moves => "there are no moves left"
    :no_such_way(name) => "there's no door or room called {name} here"
    :no_such_room(name) => "there's no room called {name} here to pick up"
    :wall(door, wall) => "{door} is a wall, because {wall.reason()}"
    :inside_itself(room) => "{room} can't go inside itself"
    :name_taken(place) => "there's already a {show_place(place)}"
  }
}

pub fn Game.new(take tree: Tree, take start: Place, allowance: Size) -> Game {
  require tree.is_room(start)

  Game { tree, here: start, allowance, moves: [] }
}

pub fn Game.is_won(self) -> Bool { @tree.things.get(@here + [treasure_name]) == :treasure }

pub fn Game.moves_left(self) -> Int { @allowance - @moves.size }

pub spec fn is_at_treasure(game: Game) -> Bool {
  game.tree.things.get(game.here + ["treasure.txt"]) == :treasure
}

// A way that the map shows as open can be taken while the game lasts. Any room inside the player's
// own can come along, unless it would go inside itself or onto something of its name.
pub spec fn is_legal(game: Game, move: Move) -> Bool {
  if is_at_treasure(game) or game.moves.size >= game.allowance { return false }

  match move {
    :walk(way) => follow(game.tree, game.here, way) is :room(_)
    :carry(room, way) | :carry_copy(room, way) => follow(game.tree, game.here, way) is :room(there)
      and game.tree.things.get(game.here + [room]) == :room
      and not (game.here + [room]).is_prefix_of(there)
      and game.tree.things.get(there + [room]) is none
  }
}

// Makes a move, and returns the change that the real folders need.
pub fn Game.play(edit self, move: Move) -> Change {
  claim never panics
  claim succeeds == is_legal(old self, move)
  claim if fails { identical(self, old self) }
  claim @allowance == old @allowance
  claim if succeeds { @moves == old @moves + [move] }

  // The player arrives where the map said.
  claim if succeeds { follow(old @tree, old @here, move.way()) == :room(@here) }

  // The room that the player named goes, or is copied, from where they were to where they are.
  claim if succeeds {
    match (move, result) {
      (:walk(_), :nothing) => true
      (:carry(room, _), :relocate(from, to)) | (:carry_copy(room, _), :duplicate(from, to)) =>
        from == old @here + [room] and to == @here + [room]
      else => false
    }
  }

  // The change is all that happened to the tree, and its reverse gives back the exact tree.
  claim if succeeds { turns_into(old @tree, result, @tree) }
  claim if succeeds { turns_into(@tree, result.reversed(), old @tree) }

  if @is_won() { fail Refusal.already_won }
  if @moves_left() == 0 { fail Refusal.out_of_moves }

  destination = @destination_of(move.way())
  change: Change = match move {
    :walk(_) => :nothing
    :carry(room, _) => {
      (from, to) = @route_for(room, destination)
      @tree = @tree.relocated(from, to)
      :relocate(from, to)
    }
    :carry_copy(room, _) => {
      (from, to) = @route_for(room, destination)
      @tree = @tree.duplicated(from, to)
      :duplicate(from, to)
    }
  }

  @here = destination
  @moves.push(move)
  change
}

// For claims, which can't call a method that edits. It's none if the move is refused.
pub fn Game.after(self, move: Move) -> Game? {
  var game = copy self
  _ = game.play(move) catch _ { return none }
  game
}

// The game that these moves lead to, or none if one of them is refused.
pub spec fn replayed(opening: Game, moves: [Move]) -> Game? {
  claim if result is some(game) {
    game.moves == opening.moves + moves and game.allowance == opening.allowance
  }

  last = moves.last() else return opening
  before = try replayed(opening, moves[..moves.size - 1])
  before.after(last)
}

// Every move is legal, so there aren't too many, and the last one finds a treasure.
pub spec fn wins(opening: Game, moves: [Move]) -> Bool {
  replayed(opening, moves) is some(game) and is_at_treasure(game)
}

// Moves are numbered from 1.
pub data RefusedMove { number: Int, move: Move, refusal: Refusal }

// Makes these moves in memory, and returns the game that they lead to.
pub fn replay(opening: Game, moves: [Move], on_change: fn(take Change) = ignore_change) -> Game {
  claim if succeeds { identical(replayed(opening, moves), some(result)) }

  var game = copy opening
  for index, move in moves {
    invariant identical(replayed(opening, moves[..index]), some(game))

    change = game.play(move) catch refusal { fail RefusedMove { number: index + 1, move, refusal } }
    on_change(change)
  }

  game
}

pub fn ignore_change(take _change: Change) {}

fn Game.destination_of(self, way: Text) -> Place {
  match follow(@tree, @here, way) {
    :room(place) => place
    :wall(wall) if @tree.things.get(@here + [way]) is some(:door(_)) => fail Refusal.wall(way, wall)
    :wall(_) => fail Refusal.no_such_way(way)
  }
}

// Where a room inside the player's own is now, and where it would be put down.
fn Game.route_for(self, room: Text, destination: Place) -> (Place, Place) {
  from = @here + [room]
  to = destination + [room]
  if @tree.things.get(from) != :room { fail Refusal.no_such_room(room) }
  if destination.starts_with(from) { fail Refusal.inside_itself(room) }
  if not @tree.is_free(to) { fail Refusal.name_taken(to) }
  (from, to)
}
