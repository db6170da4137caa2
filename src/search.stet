// Looks for the shortest win, breadth first. Moves are tried in the order that settles ties, so
// the first win that's found is the one to show.
import ./atlas { Atlas, Choice, Position }
import ./game { Move }

// A search never gives up before it has reached more positions than this, or a larger one.
const sure_positions = 20_000
const sure_rooms_and_doors = 200

// After that, it gives up once it has done this much work. Each job counts for at least the bytes
// that it keeps, and at least one for every 10 ns or so that it takes. A job counts the same in any
// search, and following a hint leaves only some of the jobs, so the next hint can't give up.
pub const max_work = 500_000_000
const work_per_move = 250
const work_per_visit = 4

pub type Means = any_move | walking_alone

// There's surely no win in `too_few` moves. Nothing is known about more.
pub data GaveUp { too_few: Int }

pub data Win { undos: Int, moves: List<Move> }

// A position's index in `Search.visits`.
type Id = u32

// A move, and the position at its other end.
data Link { choice: Choice, id: Id }

data Visit {
  moves_left: Int = 0,  // the most that it's been reached with
  arrival: Link? = none,
  exits: List<Link>? = none,  // only looked for once it's known that no move from here wins
}

pub type Search {
  atlas: Atlas,
  means: Means,
  limit: Int?,  // on the work, its atlas's included
  visits: Map<Position, Visit> = Map(),
  expanded: Int = 0,  // how many visits have their exits
  hopeless: Int = 0,  // no number of moves wins from an id below this
  work: Int = 0,
  is_large: Bool = false,  // whether it's past the sure limits
  too_few: Int = 0,
}

pub fn Search.new(take atlas: Atlas, means: Means, limit: Int?) -> Search {
  Search { atlas, means, limit }
}

// The shortest win after the fewest undos, or none if no undo helps. The last position is the
// player's, and has `moves_left`.
pub fn Search.nearest_win(edit self, history: [Position], moves_left: Int) -> Win? {
  // A search that gave up has no answer.
  claim fails == Search.spend failed _

  for undos in 0..history.size {
    start = history[history.size - 1 - undos]
    win = @shortest_win(start, moves_left + undos) catch gave_up {
      fail if undos == 0 { gave_up } else { GaveUp { too_few: moves_left } }
    }

    if win is some(moves) { return Win { undos, moves } }
  }

  none
}

// Returns none if there's no win in this many moves. Only then can it be called again, and it
// doesn't repeat what's been tried.
fn Search.shortest_win(edit self, start: Position, moves: Int) -> List<Move>? {
  first = @id_of(start)
  if not @reach(first, moves, arrival: none) { return none }

  @too_few = 0
  var level: List<Id> = [first], moves_left = moves
  while moves_left > 0 and not level.is_empty() {
    // Taking a room along is no help on the last move, and loses the tie to a walk.
    for id in level {
      if @visits.value_at(id).exits is none
          and @atlas.winning_way(@visits.key_at(id)) is some(way) {
        return @retrace(Link { choice: :walk(way), id })
      }

      @spend(work_per_visit)
    }

    @too_few += 1
    moves_left -= 1
    if moves_left > 0 { level = @next_level(level, moves_left) }
  }

  if @expanded == @visits.size { @hopeless = @visits.size }
  none
}

fn Search.id_of(edit self, position: Position) -> Id {
  known = @visits.size
  id = @visits.position_or_insert(position, Visit {})
  if id == known and not @is_large {
    @is_large =
      @visits.size > sure_positions or @atlas.count_rooms_and_doors(position) > sure_rooms_and_doors
  }

  Id(id)
}

fn Search.next_level(edit self, level: [Id], moves_left: Int) -> List<Id> {
  var next = List<Id>()
  for id in level {
    exits = @visits.value_at(id).exits.take() else @find_exits(@visits.key_at(id))
    for exit in exits {
      if @reach(exit.id, moves_left, Link { choice: exit.choice, id }) { next.push(exit.id) }
    }

    @spend(work_per_visit * exits.size)
    @visits.value_at(id).exits = exits
  }

  next
}

// Returns false if the position has already been reached with as many moves left.
fn Search.reach(edit self, id: Id, moves_left: Int, arrival: Link?) -> Bool {
  edit visit = @visits.value_at(id)
  if id < @hopeless or visit.moves_left >= moves_left { return false }

  visit.moves_left = moves_left
  visit.arrival = arrival
  true
}

fn Search.find_exits(edit self, position: Position) -> List<Link> {
  ways = @atlas.ways(position)
  rooms = if @means is :any_move { @atlas.rooms(position) } else { List() }
  var exits = List<Link>()
  for way in ways { @try_move(edit exits, position, :walk(way)) }
  for room in rooms {
    for way in ways { @try_move(edit exits, position, :carry(room, way)) }
  }

  for room in rooms {
    for way in ways { @try_move(edit exits, position, :carry_copy(room, way)) }
  }

  @expanded += 1
  exits
}

fn Search.try_move(edit self, edit exits: List<Link>, position: Position, choice: Choice) {
  if @atlas.after(position, choice) is some(after) {
    exits.push(Link { choice, id: @id_of(after) })
  }

  @spend(work_per_move)
}

fn Search.spend(edit self, work: Int) {
  @work += work
  if @is_large and @limit is some(limit) and @work + @atlas.work > limit {
    fail GaveUp { too_few: @too_few }
  }
}

fn Search.retrace(self, last: Link) -> List<Move> {
  var moves = List<Move>(), next: Link? = last
  while next is some(link) {
    moves.push(@atlas.move_of(@visits.key_at(link.id), link.choice))
    next = @visits.value_at(link.id).arrival
  }

  moves.reversed()
}
