// Hints for a game that's being played.
import server/scenarios { CommandResult, check_concurrent, run_command, write_file }
import ../main { output_of, prompt_help, refusal, with_drawing, with_game }
import ./drawings { locked, long_way }

const long_way_map = """
  /
  ├─ castle/
  │  ├─ garden/
  │  │  └─ ★ the treasure
  │  ├─ hall/
  │  │  └─ arch (up, into yard) → /castle/yard
  │  ├─ tower/
  │  │  └─ stairs (up, into hall) → /castle/hall
  │  └─ yard/
  │     ├─ gate (up, into garden) → /castle/garden
  │     └─ well (up 2, into cellar) → /cellar
  ├─ cellar/
  └─ house/
     └─ bedroom/  ◀ you are here
        ├─ skylight (up 3, into rooms, into castle, into garden) ✗ wall: it would leave the maze
        ├─ window (up 2, into castle, into tower) → /castle/tower
        └─ wardrobe/
           └─ back (up 2, into garden) ✗ wall: there's no room /house/garden
  """

test "a hint shows the next move or how many to undo, until the game is won" with scenarios {
  opening = "The Long Way Round\n{long_way_map}\n5 moves left.\n"
  typed = """
    walk window
    hint
    walk stairs
    walk arch
    walk well
    hint
    restart
    carry wardrobe through window
    walk stairs
    walk arch
    hint
    walk gate
    hint
    quit

    """
  answers = """
    You are in /castle/tower.
      stairs (up, into hall) → /castle/hall
    4 moves left.
    Try: walk stairs
    The treasure is 3 moves away.
    You are in /castle/hall.
      arch (up, into yard) → /castle/yard
    3 moves left.
    You are in /castle/yard.
      gate (up, into garden) → /castle/garden
      well (up 2, into cellar) → /cellar
    2 moves left.
    You are in /cellar.
    1 move left.
    You can't win from here. Undo 1 move.
    You are in /house/bedroom.
      skylight (up 3, into rooms, into castle, into garden) ✗ wall: it would leave the maze
      window (up 2, into castle, into tower) → /castle/tower
      wardrobe/
    5 moves left.
    You are in /castle/tower.
      stairs (up, into hall) → /castle/hall
      wardrobe/
    4 moves left.
    You are in /castle/hall.
      arch (up, into yard) → /castle/yard
    3 moves left.
    You are in /castle/yard.
      gate (up, into garden) → /castle/garden
      well (up 2, into cellar) → /cellar
    2 moves left.
    Try: walk gate
    The treasure is 1 move away.
    You are in /castle/garden.
      ★ the treasure
    You found the treasure in 4 moves!
    Sorry, the treasure has already been found.

    """
  with_drawing(() => {
    write_file("ours.maze", long_way)
    expect output_of("build ours.maze game") == opening
    write_file("ours.maze", "")
    expect output_of("hint game")
      == "Try: carry wardrobe through window\nThe treasure is 3 moves away.\n"
    expect run_command("play game", input: typed)
      == CommandResult { exit_code: 0, stdout: "{opening}\n{prompt_help}\n{answers}" }
    expect run_command("hint game") == refusal("the treasure has already been found")
  })
}

test "with no moves left, a hint says how many to undo" with scenarios {
  opening = "The Maze of Moving Rooms\n{long_way_map}\n3 moves left.\n"
  typed = "copy wardrobe through window\nwalk stairs\nwalk arch\nhint\nundo\nundo\nhint\nquit\n"
  answers = """
    You are in /castle/tower.
      stairs (up, into hall) → /castle/hall
      wardrobe/
    2 moves left.
    You are in /castle/hall.
      arch (up, into yard) → /castle/yard
    1 move left.
    You are in /castle/yard.
      gate (up, into garden) → /castle/garden
      well (up 2, into cellar) → /cellar
    No moves left. You can undo, or restart.
    You can't win from here. Undo 2 moves.
    You are in /castle/hall.
      arch (up, into yard) → /castle/yard
    1 move left.
    You are in /castle/tower.
      stairs (up, into hall) → /castle/hall
      wardrobe/
    2 moves left.
    Try: walk wardrobe
    The treasure is 2 moves away.

    """
  with_drawing(() => {
    write_file("tight.maze", long_way.replace("title The Long Way Round\nmoves 5", "moves 3"))
    expect output_of("build tight.maze game") == opening
    expect run_command("play game", input: typed)
      == CommandResult { exit_code: 0, stdout: "{opening}\n{prompt_help}\n{answers}" }
  })
}

test "if no undo helps, a hint is refused with the whole allowance" with scenarios {
  message = "this maze can't be won in 1,000,000 moves"
  with_drawing(() => {
    write_file("w.maze", locked)
    _ = output_of("build w.maze g")
    _ = output_of("walk g out")
    expect run_command("hint g") == refusal(message)
    room = output_of("look g")
    expect run_command("play g", input: "hint\nlook\n").stdout
      .ends_with("Sorry, {message}.\n{room}")
  })
}

test "a hint is refused as a move is, after a change by hand or with no game" with scenarios {
  folder = each("g", "h", ".")
  with_game(() => {
    write_file("g/rooms/house/diary", "mine")
    outcome = run_command("hint {folder}")
    expect outcome.exit_code == 1 and outcome == run_command("walk {folder} window")
  })
}

test "a hint during a move is for the game before it or after it" with scenarios {
  set_time_limit(120s)
  command = each("carry g wardrobe window", "copy g wardrobe window")
  with_game(() => check_concurrent(command, "hint g", reads: ["map g"]))
}
