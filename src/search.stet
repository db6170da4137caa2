// Looks for the shortest win, breadth first. Moves are tried in the order that settles ties, so
// the first win that's found is the one to show.
import ./atlas { Atlas, Choice, Position }
import ./game { Move }

// A search never gives up before it has reached more positions than this, or a larger one.
const sure_positions = 20_000
const sure_rooms_and_doors = 200

// After that, it gives up once it has done this much work. Each job counts for at least the bytes
// that it keeps, and at least one for every 10 ns or so that it takes.
pub const max_work = 500_000_000
const work_per_move = 250
const work_per_visit = 4

pub type Means = any_move | walking_alone

// There's surely no win in `too_few` moves. Nothing is known about more.
pub data GaveUp { too_few: Int }

// A position's index in `Search.visits`.
type Id = u32

// A move, and the position at its other end.
data Link { choice: Choice, id: Id }

data Visit {
  moves_left: Int = 0,  // the most that it's been reached with
  arrival: Link? = none,
}

pub type Search {
  atlas: Atlas,
  means: Means,
  limit: Int?,  // on the work, its atlas's included
  visits: Map<Position, Visit> = Map(),
  work: Int = 0,
  is_large: Bool = false,  // whether it's past the sure limits
  too_few: Int = 0,
}

pub fn Search.new(take atlas: Atlas, means: Means, limit: Int?) -> Search {
  Search { atlas, means, limit }
}

// Returns none if there's no win in this many moves.
pub fn Search.shortest_win(edit self, start: Position, moves: Int) -> List<Move>? {
  first = @id_of(start)
  @visits.value_at(first).moves_left = moves
  @too_few = 0

  var level: List<Id> = [first], moves_left = moves
  while moves_left > 0 and not level.is_empty() {
    // Taking a room along is no help on the last move, and loses the tie to a walk.
    for id in level {
      if @atlas.winning_way(@visits.key_at(id)) is some(way) {
        return @retrace(Link { choice: :walk(way), id })
      }

      @spend(work_per_visit)
    }

    @too_few += 1
    moves_left -= 1
    if moves_left > 0 { level = @next_level(level, moves_left) }
  }

  none
}

fn Search.id_of(edit self, position: Position) -> Id {
  known = @visits.size
  id = @visits.position_or_insert(position, Visit {})
  if id == known and not @is_large {
    @is_large =
      @visits.size > sure_positions or @atlas.count_rooms_and_doors(position) > sure_rooms_and_doors
  }

  Id(id)
}

fn Search.next_level(edit self, level: [Id], moves_left: Int) -> List<Id> {
  var next = List<Id>()
  for id in level {
    for exit in @find_exits(@visits.key_at(id)) {
      edit visit = @visits.value_at(exit.id)
      if visit.moves_left >= moves_left { continue }
      visit.moves_left = moves_left
      visit.arrival = Link { choice: exit.choice, id }
      next.push(exit.id)
    }
  }

  next
}

fn Search.find_exits(edit self, position: Position) -> List<Link> {
  ways = @atlas.ways(position)
  rooms = if @means is :any_move { @atlas.rooms(position) } else { List() }
  var exits = List<Link>()
  for way in ways { @try_move(edit exits, position, :walk(way)) }
  for room in rooms {
    for way in ways { @try_move(edit exits, position, :carry(room, way)) }
  }

  for room in rooms {
    for way in ways { @try_move(edit exits, position, :carry_copy(room, way)) }
  }

  exits
}

fn Search.try_move(edit self, edit exits: List<Link>, position: Position, choice: Choice) {
  if @atlas.after(position, choice) is some(after) {
    exits.push(Link { choice, id: @id_of(after) })
  }

  @spend(work_per_move)
}

fn Search.spend(edit self, work: Int) {
  @work += work
  if @is_large and @limit is some(limit) and @work + @atlas.work > limit {
    fail GaveUp { too_few: @too_few }
  }
}

fn Search.retrace(self, last: Link) -> List<Move> {
  var moves = List<Move>(), next: Link? = last
  while next is some(link) {
    moves.push(@atlas.move_of(@visits.key_at(link.id), link.choice))
    next = @visits.value_at(link.id).arrival
  }

  moves.reversed()
}
