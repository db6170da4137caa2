// The rules of play again, on trees that are packed small enough for a search to keep millions.
// A Game spells out every thing's whole place, so just one can take megabytes.
import ./doors { max_links, steps_of }
import ./game { Game, Move, treasure_name }
import ./tree { Place, Thing, Tree }

// A thing's index in its packed tree.
pub type Spot = u32

const top: Spot = 0

// What each job adds to an atlas's work. See `search.max_work`.
const work_per_item = 10
const work_per_door = 80
const work_per_step = 4

// Positions are equal exactly when their trees and the player's rooms are.
pub data Position { tree: u32, here: Spot }

// A move, by the spots of what it names.
pub type Choice = walk(way: Spot) | carry(room: Spot, way: Spot) | carry_copy(room: Spot, way: Spot)

// A name's index among the maze's sorted names.
type Name = u32

// All that stays the same about a thing, wherever it's carried or copied.
data Label { name: Name, kind: Kind }
type Kind = room | door(List<Step>) | treasure | clutter
type Step = up | into(Name) | nowhere

// A packed tree begins with a placeholder for the top. The rest is sorted by room and then by name.
data Item { room: Spot, label: u32 }

// Where a way leads, and how many links that takes.
data Landing { room: Spot, links: u32 }

// A door that's been followed as far as one of its steps.
data Trail { door: Spot, step: Int = 0, at: Landing }
type Progress = wall | arrived(Landing) | paused(Trail, next_door: Spot)

pub type Atlas {
  names: List<Text>,
  labels: List<Label> = [],
  trees: Map<List<Item>, ()> = Map(),
  landings: Map<(u32, Spot), Landing?> = Map(),  // by tree and door, with none for a wall
  pub readonly work: Int = 0,
}

// Returns an atlas of this maze, with the opening's position and the one after each legal move.
pub fn chart(opening: Game, moves: [Move]) -> (Atlas, List<Position>) {
  names = Set.of(opening.tree.things.map((place, _) => place[place.size - 1])).keys().sorted()
  var atlas = Atlas { names }
  var position = atlas.pack(opening.tree, opening.here), history: List<Position> = [position]
  for move in moves {
    choice = atlas.choice_of(position, move) else panic("a legal move names what's in the room")
    position = atlas.after(position, choice) else panic("the move is legal")
    history.push(position)
  }

  // A search's work mustn't depend on the moves that led up to it.
  atlas.landings.clear()
  atlas.work = 0
  (atlas, history)
}

fn Atlas.pack(edit self, tree: Tree, here: Place) -> Position {
  var items: List<Item> = [Item { room: top, label: 0 }]
  var spots = Map.of_pairs([(Place(), top)]), labeled = Map<(Name, Thing), ()>()
  for place in tree.things.keys().sorted_by(place => (place.size, place[..])) {
    name = @name_of(place[place.size - 1]) else panic("every name is listed")
    label = u32(labeled.position_or_insert((name, tree.things[place]), ()))
    spots[place] = Spot(items.size)
    items.push(Item { room: spots[place[..place.size - 1]], label })
  }

  @labels = labeled.map(((name, thing), _) => Label { name, kind: @kind_of(thing) })
  Position { tree: u32(@trees.position_or_insert(items, ())), here: spots[here] }
}

fn Atlas.name_of(self, text: Str) -> Name? {
  index = @names.partition_point(name => name < text)
  if @names.get(index) == text { Name(index) } else { none }
}

fn Atlas.kind_of(self, thing: Thing) -> Kind {
  match thing {
    :room => :room
    :treasure => :treasure
    :clutter => :clutter
    :door(target) => :door(steps_of(target).map(step => match step {
      :up => Step.up
      :into(text) if @name_of(text) is some(name) => Step.into(name)
      :into(_) | :outside => Step.nowhere
    }))
  }
}

fn Atlas.choice_of(self, position: Position, move: Move) -> Choice? {
  way = try @find_here(position, move.way())
  match move {
    :walk(_) => :walk(way)
    :carry(room, _) => :carry(try @find_here(position, room), way)
    :carry_copy(room, _) => :carry_copy(try @find_here(position, room), way)
  }
}

pub fn Atlas.move_of(self, position: Position, choice: Choice) -> Move {
  items = @trees.key_at(position.tree)
  match choice {
    :walk(way) => :walk(@text_of(items[way]))
    :carry(room, way) => :carry(@text_of(items[room]), @text_of(items[way]))
    :carry_copy(room, way) => :carry_copy(@text_of(items[room]), @text_of(items[way]))
  }
}

fn Atlas.text_of(self, item: Item) -> Text { @names[@labels[item.label].name] }

// The spot where a room has this name, or would have it.
fn Atlas.seek(self, items: [Item], room: Spot, name: Name) -> Spot {
  Spot(
    1 + items[1..].partition_point(item => {
      item.room < room or (item.room == room and @labels[item.label].name < name)
    })
  )
}

fn Atlas.find(self, items: [Item], room: Spot, name: Name) -> Spot? {
  spot = @seek(items, room, name)
  item = try items.get(spot)
  if item.room == room and @labels[item.label].name == name { spot } else { none }
}

// As `find`, with a cache, since long directions in a small maze pass the same things many times.
inline fn Atlas.find_again(
  self,
  edit found: [Spot; 256],
  items: [Item],
  room: Spot,
  name: Name,
) -> Spot? {
  edit spot = found[(31 * Int(room) + name) % found.size]
  if spot == top or items[spot].room != room or @labels[items[spot].label].name != name {
    spot = try @find(items, room, name)
  }

  spot
}

fn Atlas.find_here(self, position: Position, text: Str) -> Spot? {
  @find(@trees.key_at(position.tree), position.here, try @name_of(text))
}

fn Atlas.contents(self, position: Position) -> List<Spot> {
  items = @trees.key_at(position.tree)
  first = @seek(items, position.here, 0)
  List.filled_by(@seek(items, position.here + 1, 0) - first, index => Spot(first + index))
}

// The rooms inside the player's own, in order of name.
pub fn Atlas.rooms(self, position: Position) -> List<Spot> {
  items = @trees.key_at(position.tree)
  @contents(position).filter(spot => @labels[items[spot].label].kind is :room)
}

pub fn Atlas.count_rooms_and_doors(self, position: Position) -> Int {
  @trees.key_at(position.tree)[1..].count(item => @labels[item.label].kind is :room | :door(_))
}

// The open ways, in order of name. Of several that lead to the same room, only the first is listed.
pub fn Atlas.ways(edit self, position: Position) -> List<Spot> {
  var reached = Set<Spot>()
  @contents(position).filter(way => {
    @follow(position.tree, way) is some(room) and reached.add(room)
  })
}

// The first way that leads to a treasure.
pub fn Atlas.winning_way(edit self, position: Position) -> Spot? {
  name = try @name_of(treasure_name)
  for way in @contents(position) {
    room = @follow(position.tree, way) else continue
    items = @trees.key_at(position.tree)
    spot = @find(items, room, name) else continue
    if @labels[items[spot].label].kind is :treasure { return way }
  }

  none
}

// As doors.follow, but each door of a tree is only followed once, however many others go through
// it.
fn Atlas.follow(edit self, tree: u32, way: Spot) -> Spot? {
  @work += work_per_step
  match @labels[@trees.key_at(tree)[way].label].kind {
    :room => return way
    :treasure | :clutter => return none
    :door(_) => {}
  }

  if not @landings.has((tree, way)) { @explore(tree, way) }
  @landings[(tree, way)]?.room
}

// A chain of doors can be too long to follow by recursion.
fn Atlas.explore(edit self, tree: u32, door: Spot) {
  var trails: List<Trail> = [@set_out(tree, door)]
  while trails.pop() is some(trail) {
    match @advance(tree, trail) {
      :wall => {}
      :arrived(landing) => @landings[(tree, trail.door)] = landing
      :paused(paused, next_door) => trails.extend([paused, @set_out(tree, next_door)])
    }
  }
}

// A door is a wall until its trail arrives, which is right if the trail comes back to that door.
fn Atlas.set_out(edit self, tree: u32, door: Spot) -> Trail {
  item = @trees.key_at(tree)[door]
  @work += work_per_door + work_per_step * @directions(item).size
  @landings[(tree, door)] = none
  Trail { door, at: Landing { room: item.room, links: 1 } }
}

fn Atlas.directions(self, door: Item) -> [Step] {
  :door(steps) = @labels[door.label].kind else panic("a trail begins at a door")
  steps
}

fn Atlas.advance(self, tree: u32, trail: Trail) -> Progress {
  items = @trees.key_at(tree)
  steps = @directions(items[trail.door])
  var room = trail.at.room, links = trail.at.links, found = [top; 256]
  for step in trail.step..steps.size {
    match steps[step] {
      :nowhere => return :wall
      :up => room = if room == top { return :wall } else { items[room].room }
      :into(name) => {
        spot = @find_again(edit found, items, room, name) else return :wall
        match @labels[items[spot].label].kind {
          :room => room = spot
          :treasure | :clutter => return :wall
          :door(_) => {
            known = @landings.get((tree, spot)) else return :paused(
              Trail { door: trail.door, step, at: Landing { room, links } },
              spot,
            )

            landing = known else return :wall
            room = landing.room
            links += landing.links
            if links > max_links { return :wall }
          }
        }
      }
    }
  }

  :arrived(Landing { room, links })
}

// The position that a move leads to, or none if it's refused. What's taken along has to be a room.
pub fn Atlas.after(edit self, position: Position, choice: Choice) -> Position? {
  match choice {
    :walk(way) => Position { ..position, here: try @follow(position.tree, way) }
    :carry(room, way) | :carry_copy(room, way) => {
      destination = try @follow(position.tree, way)
      items = @trees.key_at(position.tree)
      if not @can_put(items, room, destination) { return none }

      (changed, here) = @put(items, room, destination, keeps_original: choice is :carry_copy(_, _))
      @work += work_per_item * changed.size
      Position { tree: u32(@trees.position_or_insert(changed, ())), here }
    }
  }
}

fn Atlas.can_put(self, items: [Item], room: Spot, destination: Spot) -> Bool {
  if @find(items, destination, @labels[items[room].label].name) is not none { return false }

  var outer = destination
  while outer > room { outer = items[outer].room }
  outer != room
}

// Packs the tree afresh with a room put down in it, and returns the destination's new spot too.
fn Atlas.put(
  self,
  items: [Item],
  room: Spot,
  destination: Spot,
  keeps_original: Bool,
) -> (List<Item>, Spot) {
  starts = content_starts(items)
  gap = @seek(items, destination, @labels[items[room].label].name)

  // Each new item has the spot of its new room, and the old spot that it comes from.
  var placed: List<(Spot, Spot)> = [(top, top)], next = top, here = top
  while next < placed.size {
    source = placed[next].1
    if source == destination { here = next }
    for spot in starts[source]..=starts[source + 1] {
      if source == destination and spot == gap { placed.push((next, room)) }
      if spot < starts[source + 1] and (keeps_original or spot != room) {
        placed.push((next, spot))
      }
    }

    next += 1
  }

  (placed.map(((outer, source)) => Item { room: outer, label: items[source].label }), here)
}

// The contents of the room at a spot are at `result[spot]..result[spot + 1]`.
fn content_starts(items: [Item]) -> List<Spot> {
  var starts = List<Spot>()
  for spot in 1..items.size { starts.grow_to(items[spot].room + 1, Spot(spot)) }
  starts.grow_to(items.size + 1, Spot(items.size))
  starts
}
