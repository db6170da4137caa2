// What's kept of a copy that's undone.
import server/scenarios { check_all_or_nothing, read_file, run_command, write_file }
import ../helpers { wardrobe }
import ../main {
  for_each_file_operation, output_of, refusal, run_meddled, win, with_drawing, with_game,
}
import ./drawings { attic_with_tin }

test "a copy with hidden files in it is undone, and they're kept each time" with scenarios {
  command = each("undo", "restart")
  with_game(() => {
    (room, map) = (output_of("look g"), output_of("map g"))
    for number in 1..=2 {
      _ = output_of("copy g wardrobe window")
      write_file("g/rooms/castle/tower/wardrobe/.diary", "day {number}")
      expect output_of("{command} g") == room
      expect output_of("map g") == map
    }

    expect read_file("g/.maze/hidden/1/.diary") == "day 1"
    expect read_file("g/.maze/hidden/2/.diary") == "day 2"
    expect read_file("g/rooms/house/bedroom/wardrobe/.diary") is none
  })
}

test "whatever fails, a copy with a hidden file in it is undone whole or not at all"
    with scenarios {
  set_time_limit(120s)
  with_game(() => {
    _ = output_of("copy g wardrobe window")
    write_file("g/rooms/castle/tower/wardrobe/.diary", "mine")
    check_all_or_nothing("undo g", reads: ["map g"])
  })
}

fn left_in(folder: Str) -> Text {
  "something of yours was in an undone copy, so move it out of the game's .maze/{folder}"
}

test "a story that's saved in a kept copy stops play until it's moved out" with scenarios {
  with_drawing(() => {
    write_file("attic.maze", attic_with_tin)
    _ = output_of("build attic.maze game")
    expect output_of("copy game trunk ladder")
      == "You are in /yard.\n  shed/\n  trunk/\n2 moves left.\n"
    write_file("game/rooms/yard/trunk/tin/.directory", "[Dolphin]\n")
    expect output_of("undo game")
      == "You are in /house/attic.\n  ladder (up 2, into yard) → /yard\n  trunk/\n3 moves left.\n"
    write_file("game/.maze/hidden/1/tin/.diary", "day 1\n")
    expect output_of("walk game ladder") == "You are in /yard.\n  shed/\n2 moves left.\n"

    write_file("game/.maze/hidden/10/poem.txt", "A poem.\n")
    write_file("game/.maze/hidden/2/list.txt", "A list.\n")
    expect run_command("hint game") == refusal(left_in("hidden/2"))
    write_file("game/.maze/hidden/1/tin/story.txt", "Once upon a time\n")
    expect run_command("walk game shed") == refusal(left_in("hidden/1"))

    for file in ["1/tin/story.txt", "2/list.txt", "10/poem.txt"] {
      scenarios.remove_file("game/.maze/hidden/{file}")
    }

    expect output_of("walk game shed").ends_with("You found the treasure in 2 moves!\n")
  })
}

test "every command on a game is refused while a kept copy holds something of mine" with scenarios {
  with_game(() => {
    win()
    map = output_of("map g")
    write_file("g/.maze/hidden/1/story.txt", "mine")
    for command in ["play", "map", "look", "hint", "undo", "restart"].map(verb => "{verb} g")
        + ["walk g back", "carry g wardrobe window", "copy g wardrobe window", "record g w.maze"] {
      expect run_command(command) == refusal(left_in("hidden/1"))
    }

    scenarios.remove_file("g/.maze/hidden/1/story.txt")
    expect output_of("map g") == map and read_file("w.maze") == wardrobe()
  })
}

test "whenever a story is saved in a copy that's being undone, I'm told where it is"
    with scenarios {
  set_time_limit(120s)
  var seen = Set<Text>()
  for_each_file_operation((game, operation) => {
    _ = output_of("copy {game} wardrobe window")
    write_file("{game}/rooms/castle/tower/wardrobe/.directory", "")
    outcome = run_meddled("undo {game}", operation, () => {
      write_file("{game}/{find_copy(game)}/story.txt", "saved in {find_copy(game)}")
    }) else return false

    folder = find_copy(game)
    seen.add(folder)
    story = read_file("{game}/{folder}/story.txt") else panic("the story is kept")
    look = run_command("look {game}")
    expect look.stderr.contains(folder)

    scenarios.remove_file("{game}/{folder}/story.txt")
    if output_of("look {game}").ends_with("2 moves left.\n") {
      expect outcome == look
    } else if outcome.exit_code == 0 {
      expect story == "saved in .maze/hidden/1"
    } else {
      expect outcome == refusal("that was done, but {left_in(folder.trim_prefix(".maze/"))}")
    }

    true
  })

  expect seen.size == 3
}

// Where a shell that was left in the copied wardrobe is now.
fn find_copy(game: Str) -> Text {
  ["rooms/castle/tower/wardrobe", ".maze/undone", ".maze/hidden/1"].first_where(
    folder => read_file("{game}/{folder}/.directory") is not none
  ) else panic("a hidden file is never removed")
}
