// A file is saved in the rooms while a command is changing them.
import server/scenarios { CommandResult, read_file, run_command, write_file }
import ../main { for_each_file_operation, found_extra, output_of, refusal, run_meddled }

test "whenever a file is saved during a command, it changes nothing or says what was done"
    with scenarios {
  set_time_limit(120s)
  (earlier, verb, names) = each(
    ("", "carry", "wardrobe window"),
    ("", "copy", "wardrobe window"),
    ("carry wardrobe window", "undo", ""),
    ("copy wardrobe window", "undo", ""),
    ("carry wardrobe window\nwalk slide", "restart", ""),
    ("walk window\nwalk slide\ncarry wardrobe window", "restart", ""),
  )
  message = found_extra("notes.txt")
  var seen = Set<Text>()
  for_each_file_operation((game, operation) => {
    _ = run_command("play {game}", input: earlier)
    before = read_file("{game}/.maze/game.json")
    outcome = run_meddled("{verb} {game} {names}", operation, () => {
      write_file("{game}/rooms/notes.txt", "mine")
    }) else return false

    seen.add(outcome.stderr)
    expect output_of("map {game}").ends_with("Careful: {message}\n")
    scenarios.remove_file("{game}/rooms/notes.txt")
    room = output_of("look {game}")
    expect outcome
      == if read_file("{game}/.maze/game.json") == before {
        refusal(message)
      } else if outcome.exit_code == 0 {
        CommandResult { stdout: room }
      } else if verb == "restart" and not room.ends_with("3 moves left.\n") {
        refusal("some moves were undone, but {message}")
      } else {
        refusal("that was done, but {message}")
      }

    true
  })

  expect seen.size == 3
}

test "the prompt says that a move was done, and goes on" with scenarios {
  for_each_file_operation((game, operation) => {
    outcome = run_meddled("play {game}", operation, input: "carry wardrobe window\nmap\n", () => {
      write_file("{game}/rooms/notes.txt", "mine")
    }) else panic("some operation comes during the carry")

    expect outcome.exit_code == 0
    was_done = outcome.stdout.contains("Sorry, that was done, but the rooms were changed by hand")
    if was_done { expect outcome.stdout.contains("tower/  ◀ you are here") }
    not was_done
  })
}
