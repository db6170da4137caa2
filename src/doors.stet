// Works out where a door leads, by the rules that Linux follows for a symbolic link.
import ./tree { Place, Tree, show_place }

// Linux gives up on a path after following this many links, whether or not they form a loop.
pub const max_links = 40

pub type Destination = room(Place) | wall(Wall)

pub type Wall =
  | leaves_maze
  | loops
  | no_room(Place)  // the directions name this place, and it's neither a room nor a door

// One part of a link's target. `outside` is the slash that an absolute target begins with.
pub type Step = up | into(Text) | outside

pub fn Wall.reason(self) -> Text {
  match self {
    :leaves_maze => "it would leave the maze"
    :loops => "it goes round and round"
    :no_room(place) => "there's no room {show_place(place)}"
  }
}

pub fn steps_of(target: Str) -> List<Step> {
  if target.starts_with("/") { return [:outside] }

  var steps = List<Step>()
  for part in target.split('/') {
    match part {
      "" | "." => {}
      ".." => steps.push(:up)
      else => steps.push(:into(part))
    }
  }

  steps
}

// The rules of path_resolution(7), except that the top of the maze has nothing above it.
spec fn leads_to(tree: Tree, here: [Text], steps: [Step], links_left: Int) -> [Text]? {
  decreases (max(links_left, 0), steps.size)

  step = steps.first() else return here
  match step {
    :outside => none
    :up if here.size == 0 => none
    :up => leads_to(tree, here[..here.size - 1], steps[1..], links_left)
    :into(name) => match tree.things.get(here + [name]) {
      some(:room) => leads_to(tree, here + [name], steps[1..], links_left)
      some(:door(target)) if links_left > 0 =>
        leads_to(tree, here, steps_of(target) + steps[1..], links_left - 1)
      else => none
    }
  }
}

// Where `cd -P WAY` would end up from this room. A way is a door, or a room inside this one.
pub fn follow(tree: Tree, room: [Text], way: Text) -> Destination {
  require tree.is_room(room)

  claim terminates
  claim if result is :room(place) { tree.is_room(place) }
  claim match result {
    :room(place) => leads_to(tree, room, [:into(way)], 40) == place
    :wall(_) => leads_to(tree, room, [:into(way)], 40) is none
  }

  var here: Place = copy room, steps: List<Step> = [:into(way)], links_left = max_links
  while not steps.is_empty() {
    invariant tree.is_room(here) and links_left >= 0
    invariant leads_to(tree, here, steps, links_left) == leads_to(tree, room, [:into(way)], 40)
    decreases (links_left, steps.size)

    match steps.remove(0) {
      :outside => return :wall(:leaves_maze)
      :up => if here.pop() is none { return :wall(:leaves_maze) }
      :into(name) => match tree.things.get((copy here) + [name]) {
        some(:room) => here.push(name)
        some(:door(target)) => {
          if links_left == 0 { return :wall(:loops) }
          links_left -= 1
          steps = steps_of(target) + steps
        }
        some(:treasure | :clutter) | none => return :wall(:no_room(here + [name]))
      }
    }
  }

  :room(here)
}
