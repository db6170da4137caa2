// A maze's folders, links and files as one value, and the changes that moves make to them.

// The names that lead down to something from the top of the maze. The top itself is `[]`.
pub type Place = List<Text>

pub type Thing =
  | room                // a folder
  | door(target: Text)  // a symbolic link, such as ../../garden
  | treasure
  | clutter  // anything else, which only a person can have put there

// A change acts on a room together with all that's inside it.
pub type Change =
  | nothing
  | relocate(from: Place, to: Place)
  | duplicate(from: Place, to: Place)
  | discard(duplicate: Place, original: Place)

pub fn Change.reversed(self) -> Change {
  match self {
    :nothing => :nothing
    :relocate(from, to) => :relocate(to, from)
    :duplicate(from, to) => :discard(to, from)
    :discard(duplicate, original) => :duplicate(original, duplicate)
  }
}

// The room that this change moves or removes.
pub fn Change.vacated(self) -> Place? {
  match self {
    :nothing | :duplicate(_, _) => none
    :relocate(room, _) | :discard(room, _) => room
  }
}

// The top of the maze is always a room, and isn't listed.
pub type Tree { pub readonly things: Map<Place, Thing> }
  // Everything is inside a room.
  claim every place, _ in @things {
    place.size > 0 and is_room_in(@things, place[..place.size - 1])
  }

spec fn is_room_in(things: Map<Place, Thing>, place: [Text]) -> Bool {
  place.size == 0 or things.get(place) == :room
}

// Writes a place as the player sees it, such as /hall/wardrobe.
pub fn show_place(place: [Text]) -> Text { "/{place.join("/")}" }

pub fn Tree.new() -> Tree { Tree { things: Map() } }

pub fn Tree.is_room(self, place: [Text]) -> Bool {
  claim result == is_room_in(@things, place)

  place.is_empty() or @things.get(place) == :room
}

// Puts a thing in a room. Returns false if the room already has something of that name.
pub fn Tree.add(edit self, room: [Text], name: Text, take thing: Thing) -> Bool {
  require @is_room(room)

  place = room + [name]
  if @things.has(place) { return false }
  @things[place] = thing
  true
}

// Whether there's nothing at this place or below it.
pub fn Tree.is_free(self, place: [Text]) -> Bool {
  claim result == every other, _ in @things { not other.starts_with(place) }
  claim if place.size > 0 { result == (@things.get(place) is none) }

  prove every other, _ in @things {
    if 0 < place.size < other.size and place.is_prefix_of(other) { @things.get(place) == :room }
  } by {
    rooms_surround(self, other, place.size)
  }

  not @things.any((other, _) => other.starts_with(place))
}

// Each place on the way down to a thing is a room.
pub proof fn rooms_surround(tree: Tree, place: [Text], depth: Int) {
  require tree.things.get(place) is not none, 0 < depth < place.size
  decreases place.size

  claim tree.things.get(place[..depth]) == :room

  if depth < place.size - 1 { rooms_surround(tree, place[..place.size - 1], depth) }
}

// Whether a room, or its copy, can be put down so that its place is `to`.
pub fn Tree.can_put(self, from: [Text], to: [Text]) -> Bool {
  @things.get(from) == :room
    and not to.is_empty()
    and @is_room(to[..to.size - 1])
    and @is_free(to)
    and not to.starts_with(from)
}

pub data Difference { place: Place, kind: DifferenceKind }
pub type DifferenceKind = missing | extra | different

// How another tree differs from this one, leaving out the contents of a room that itself differs.
pub fn Tree.differences(self, other: Tree) -> List<Difference> {
  var places = (@things.keys() + other.things.keys()).sorted()
  places.dedup()
  places.filter_map(place => {
    room = place[..place.size - 1]
    if not @is_room(room) or not other.is_room(room) { return none }
    kind: DifferenceKind = match (@things.get(place), other.things.get(place)) {
      (_, none) => :missing
      (none, _) => :extra
      (some(ours), some(theirs)) => if ours == theirs { return none } else { :different }
    }

    some(Difference { place, kind })
  })
}

// What each change means: the thing that's at `place` once the change has been made.
pub spec fn thing_after(tree: Tree, change: Change, place: [Text]) -> Thing? {
  match change {
    :relocate(from, to) | :duplicate(from, to) if to.is_prefix_of(place) =>
      tree.things.get(from + place[to.size..])
    :relocate(gone, _) | :discard(gone, _) if gone.is_prefix_of(place) => none
    else => tree.things.get(place)
  }
}

pub spec fn turns_into(before: Tree, change: Change, after: Tree) -> Bool {
  every place: [Text] {
    after.things.get(place) == thing_after(before, change, place)
  }
}

// Nothing is lost on the way: all that was in the room is in it at its new place.
spec fn arrives_whole(before: Tree, from: [Text], to: [Text], after: Tree) -> Bool {
  every place, thing in before.things {
    if from.is_prefix_of(place) { after.things.get(to + place[from.size..]) == thing }
  }
}

// Copies a room, as `cp -a` does.
pub fn Tree.duplicated(self, from: Place, to: Place) -> Tree {
  require @can_put(from, to)

  claim turns_into(self, :duplicate(from, to), result)
  claim turns_into(result, :discard(to, from), self)
  claim arrives_whole(self, from, to, result)

  var things = copy @things
  for place, thing in @things {
    invariant every other: [Text] {
      things.get(other)
        == if not other.starts_with(to) {
          @things.get(other)
        } else if _rest.has(from + other[to.size..]) {
          none
        } else {
          @things.get(from + other[to.size..])
        }
    }

    if place.starts_with(from) { things[(copy to) + place[from.size..]] = thing }
  }

  Tree { things }
}

// Moves a room, as `mv` does.
pub fn Tree.relocated(self, from: Place, to: Place) -> Tree {
  require @can_put(from, to)

  claim turns_into(self, :relocate(from, to), result)
  claim turns_into(result, :relocate(to, from), self)
  claim arrives_whole(self, from, to, result)

  var things = @duplicated(from, to).things
  things.retain((place, _) => not place.starts_with(from))
  after = Tree { things }
  proof moving_back_restores(self, from, to, after)
  after
}

proof fn moving_back_restores(before: Tree, from: Place, to: Place, after: Tree) {
  require turns_into(before, :relocate(from, to), after), arrives_whole(before, from, to, after)
  require every place, _ in before.things { not to.is_prefix_of(place) }

  claim turns_into(after, :relocate(to, from), before)
}
