// Building a maze, and the folders that it won't be built in.
import server/scenarios { check_all_or_nothing, read_file, run_command, write_file }
import ../main { output_of, refusal, with_drawing, with_game }
import ./drawings { attic_with_tin }

test "a maze is built and mapped" with scenarios {
  with_drawing(() => {
    built = output_of("build w.maze g")
    expect built.contains("window (up 2, into castle, into tower) → /castle/tower")
    expect output_of("map g") == built
    expect read_file("g/rooms/castle/garden/treasure.txt") is not none
  })
}

test "bad input is explained" with scenarios {
  with_game(() => {
    write_file("bad.maze", "moves 1\nmoves 2")
    expect run_command("build bad.maze h") == refusal("line 2: a maze has only one line like this")
    expect run_command(each("map h", "map .")) == refusal("no maze has been built in that folder")
    expect run_command("map").exit_code == 2
    write_file("g/.maze/game.json", "[")
    expect run_command("map g").stderr.contains("game.json is damaged")
  })
}

test "whatever fails, a maze is built whole or not at all" with scenarios {
  with_drawing(() => check_all_or_nothing("build w.maze g", reads: ["map g"]))
}

const folder_in_use = "a maze needs a new or empty folder to be built in"

test "a build doesn't touch a folder that's in use" with scenarios {
  with_game(() => {
    expect run_command(each("build w.maze g", "build w.maze .")) == refusal(folder_in_use)
  })
}

test "a folder that holds a hidden file isn't empty enough to build in" with scenarios {
  with_drawing(() => {
    write_file("g/.directory", "")
    expect run_command("build w.maze g") == refusal(folder_in_use)
  })
}

const tiny_drawing = `"drawing":"moves 1\nroom hall\n  start\n  room vault\n    treasure\n"`

test "build spares a won game whose rooms have gone, and an undone copy's files" with scenarios {
  (moves, has_kept_file) = each((`[{"walk":"vault"}]`, false), ("[]", true))
  saved = "\{{tiny_drawing},\"moves\":{moves}}"
  with_drawing(() => {
    write_file("attic.maze", attic_with_tin)
    write_file("game/.maze/game.json", saved)
    if has_kept_file { write_file("game/.maze/hidden/1/.diary", "day 1\n") }
    expect run_command("build attic.maze game") == refusal(folder_in_use)
    expect read_file("game/.maze/game.json") == saved
  })
}

test "what a cut-short build leaves is built over" with scenarios {
  with_drawing(() => {
    write_file("attic.maze", attic_with_tin)
    write_file("game/.maze/game.json", "\{{tiny_drawing},\"moves\":[]}")
    write_file("game/.maze/scratch/hall/vault/treasure.txt", "")
    expect output_of("build attic.maze game") == """
      The Attic
      /
      ├─ house/
      │  └─ attic/  ◀ you are here
      │     ├─ ladder (up 2, into yard) → /yard
      │     └─ trunk/
      │        └─ tin/
      └─ yard/
         └─ shed/
            └─ ★ the treasure
      3 moves left.

      """
  })
}
