// Looks for the shortest win, breadth first. Moves are tried in the order that settles ties, so
// the first win that's found is the one to show.
import ./atlas { Atlas, Choice, Position }
import ./game { Move }

pub type Means = any_move | walking_alone

// A position's index in `Search.visits`.
type Id = u32

// A move, and the position at its other end.
data Link { choice: Choice, id: Id }

data Visit {
  moves_left: Int = 0,  // the most that it's been reached with
  arrival: Link? = none,
}

pub type Search { atlas: Atlas, means: Means, visits: Map<Position, Visit> = Map() }

pub fn Search.new(take atlas: Atlas, means: Means) -> Search { Search { atlas, means } }

// Returns none if there's no win in this many moves.
pub fn Search.shortest_win(edit self, start: Position, moves: Int) -> List<Move>? {
  first = @id_of(start)
  @visits.value_at(first).moves_left = moves

  var level: List<Id> = [first], moves_left = moves
  while moves_left > 0 and not level.is_empty() {
    // Taking a room along is no help on the last move, and loses the tie to a walk.
    for id in level {
      if @atlas.winning_way(@visits.key_at(id)) is some(way) {
        return @retrace(Link { choice: :walk(way), id })
      }
    }

    moves_left -= 1
    if moves_left > 0 { level = @next_level(level, moves_left) }
  }

  none
}

fn Search.id_of(edit self, position: Position) -> Id {
  Id(@visits.position_or_insert(position, Visit {}))
}

fn Search.next_level(edit self, level: [Id], moves_left: Int) -> List<Id> {
  var next = List<Id>()
  for id in level {
    for exit in @find_exits(@visits.key_at(id)) {
      edit visit = @visits.value_at(exit.id)
      if visit.moves_left >= moves_left { continue }
      visit.moves_left = moves_left
      visit.arrival = Link { choice: exit.choice, id }
      next.push(exit.id)
    }
  }

  next
}

fn Search.find_exits(edit self, position: Position) -> List<Link> {
  ways = @atlas.ways(position)
  rooms = if @means is :any_move { @atlas.rooms(position) } else { List() }
  var exits = List<Link>()
  for way in ways { @try_move(edit exits, position, :walk(way)) }
  for room in rooms {
    for way in ways { @try_move(edit exits, position, :carry(room, way)) }
  }

  for room in rooms {
    for way in ways { @try_move(edit exits, position, :carry_copy(room, way)) }
  }

  exits
}

fn Search.try_move(edit self, edit exits: List<Link>, position: Position, choice: Choice) {
  if @atlas.after(position, choice) is some(after) {
    exits.push(Link { choice, id: @id_of(after) })
  }
}

fn Search.retrace(self, last: Link) -> List<Move> {
  var moves = List<Move>(), next: Link? = last
  while next is some(link) {
    moves.push(@atlas.move_of(@visits.key_at(link.id), link.choice))
    next = @visits.value_at(link.id).arrival
  }

  moves.reversed()
}
