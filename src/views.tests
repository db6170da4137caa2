import ./drawing { parse_drawing }
import ./helpers { place, tree_of, wardrobe }

test "the map shows every room and door" {
  game = parse_drawing(wardrobe()).opening
  expect status(game) == "3 moves left."
  expect draw_map(game.tree, game.here) == """
    /
    ├─ castle/
    │  ├─ garden/
    │  │  └─ ★ the treasure
    │  └─ tower/
    │     └─ slide (up 2, into house, into bedroom) → /house/bedroom
    └─ house/
       └─ bedroom/  ◀ you are here
          ├─ mirror (into mirror) ✗ wall: it goes round and round
          ├─ skylight (up 3) ✗ wall: it would leave the maze
          ├─ window (up 2, into castle, into tower) → /castle/tower
          └─ wardrobe/
             └─ back (up 2, into garden) ✗ wall: there's no room /house/garden
    """
}

test "a link that was made by hand is shown safely" {
  expect draw_map(tree_of(["a\u{1b} -> /etc"]), [])
    == "/  ◀ you are here\n└─ a\u{fffd} (/etc) ✗ wall: it would leave the maze"
}

test "look lists what's in the room, and not what's further in or in a room of the same name" {
  tree =
    tree_of(["a", "a/a", "a/a/x -> ../..", "a/x -> ..", "a/y -> x/x", "b", "b/a", "b/a/z -> .."])
  expect look(Game(tree, place("a"), 0)) == """
    You are in /a.
      x (up) → /
      y (into x, into x) ✗ wall: there's no room /x
      a/
    No moves left. You can undo, or restart.
    """
}
