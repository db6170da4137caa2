// Playing at the prompt.
import server/scenarios { run_command }
import ../main { output_of, with_game }

test "play goes on after a mistake, and stops at quit" with scenarios {
  with_game(() => {
    typed = "jump\nwalk mirror\nundo\n\ncarry the wardrobe through the window\nquit\nwalk slide\n"
    outcome = run_command("play g", input: typed)
    expect outcome.exit_code == 0
    expect outcome.stdout.lines().filter(line => line.starts_with("Sorry")) == [
      "Sorry, a move is: walk DOOR, carry ROOM through DOOR, or copy ROOM through DOOR.",
      "Sorry, mirror is a wall, because it goes round and round.",
      "Sorry, there's no move to undo.",
    ]
    expect output_of("look g").starts_with("You are in /castle/tower.")
  })
}
