// Playing at the prompt.
import server/scenarios { CommandResult, run_command, write_file }
import ../main { output_of, prompt_help, refusal, with_drawing, with_game }
import ./drawings { toy_shop }

test "play goes on after a mistake, and stops at quit" with scenarios {
  with_game(() => {
    typed = "jump\nwalk mirror\nundo\n\ncarry the wardrobe through the window\nquit\nwalk slide\n"
    outcome = run_command("play g", input: typed)
    expect outcome.exit_code == 0
    expect outcome.stdout.lines().filter(line => line.starts_with("Sorry")) == [
      "Sorry, a move is: walk DOOR, carry ROOM through DOOR, or copy ROOM through DOOR.",
      "Sorry, mirror is a wall, because it goes round and round.",
      "Sorry, there's no move to undo.",
    ]
    expect output_of("look g").starts_with("You are in /castle/tower.")
  })
}

test "the prompt explains each kind of mistake, and none costs a move" with scenarios {
  opening = """
    The Toy Shop
    /
    ├─ shop/  ◀ you are here
    │  ├─ loft (up 2) ✗ wall: it would leave the maze
    │  ├─ mirror (into mirror) ✗ wall: it goes round and round
    │  ├─ spin (up, into shop) → /shop
    │  ├─ street (up, into square) → /square
    │  └─ crate/
    │     └─ hatch (up, into bank) ✗ wall: there's no room /shop/bank
    └─ square/
       └─ bank/
          └─ ★ the treasure
    2 moves left.

    """
  typed = """
    undo
    jump
    walk loft
    walk mirror
    walk bank
    carry spin through street
    carry crate into crate
    copy crate through spin
    help
    copy the crate through the street
    walk crate
    walk hatch
    undo

    """
  answers = """
    Sorry, there's no move to undo.
    Sorry, a move is: walk DOOR, carry ROOM through DOOR, or copy ROOM through DOOR.
    Sorry, loft is a wall, because it would leave the maze.
    Sorry, mirror is a wall, because it goes round and round.
    Sorry, there's no door or room called bank here.
    Sorry, there's no room called spin here to pick up.
    Sorry, crate can't go inside itself.
    Sorry, there's already a /shop/crate.
    {prompt_help}
    You are in /square.
      bank/
      crate/
    1 move left.
    You are in /square/crate.
      hatch (up, into bank) → /square/bank
    No moves left. You can undo, or restart.
    Sorry, there are no moves left.
    You are in /square.
      bank/
      crate/
    1 move left.

    """
  with_drawing(() => {
    write_file("shop.maze", toy_shop)
    expect output_of("build shop.maze game") == opening
    expect run_command("play game", input: typed)
      == CommandResult { exit_code: 0, stdout: "{opening}\n{prompt_help}\n{answers}" }
    expect run_command("record game shop.maze")
      == refusal("find the treasure first, and then record how you did it")
  })
}
