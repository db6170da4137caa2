// A file is saved in the rooms while a command is changing them.
import server/scenarios { CommandResult, read_file, run_command, write_file }
import ../main { output_of, refusal, run_meddled, with_drawing }

test "whenever a file is saved during a command, it changes nothing or says what was done"
    with scenarios {
  set_time_limit(120s)
  (earlier, verb, names) = each(
    ("", "carry", "wardrobe window"),
    ("", "copy", "wardrobe window"),
    ("carry wardrobe window", "undo", ""),
    ("copy wardrobe window", "undo", ""),
    ("carry wardrobe window\nwalk slide", "restart", ""),
    ("walk window\nwalk slide\ncarry wardrobe window", "restart", ""),
  )
  message = "the rooms were changed by hand, so put them back to play on: rooms/notes.txt is extra"
  with_drawing(() => {
    var operation = 0, seen = Set<Text>()
    loop {
      operation += 1
      game = "g{operation}"
      _ = output_of("build w.maze {game}")
      _ = run_command("play {game}", input: earlier)
      before = read_file("{game}/.maze/game.json")
      outcome = run_meddled("{verb} {game} {names}", operation, () => {
        write_file("{game}/rooms/notes.txt", "mine")
      }) else break

      seen.add(outcome.stderr)
      expect output_of("map {game}").ends_with("Careful: {message}\n")
      scenarios.remove_file("{game}/rooms/notes.txt")
      room = output_of("look {game}")
      expect outcome
        == if read_file("{game}/.maze/game.json") == before {
          refusal(message)
        } else if outcome.exit_code == 0 {
          CommandResult { stdout: room }
        } else if verb == "restart" and not room.ends_with("3 moves left.\n") {
          refusal("some moves were undone, but {message}")
        } else {
          refusal("that was done, but {message}")
        }
    }

    expect seen.size == 3
  })
}

test "the prompt says that a move was done, and goes on" with scenarios {
  with_drawing(() => {
    var operation = 0
    loop {
      operation += 1
      game = "g{operation}"
      _ = output_of("build w.maze {game}")
      outcome = run_meddled("play {game}", operation, input: "carry wardrobe window\nmap\n", () => {
        write_file("{game}/rooms/notes.txt", "mine")
      }) else panic("some operation comes during the carry")

      expect outcome.exit_code == 0
      if outcome.stdout.contains("Sorry, that was done, but the rooms were changed by hand") {
        expect outcome.stdout.contains("tower/  ◀ you are here")
        break
      }
    }
  })
}
