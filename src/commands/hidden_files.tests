// Hidden files in the rooms.
import server/scenarios { read_file, run_command, write_file }
import ../main { found_extra, output_of, refusal, with_drawing, with_game }
import ./drawings { attic }

test "hidden files don't stop play, and any other file still does" with scenarios {
  opening = """
    The Attic
    /
    ├─ house/
    │  └─ attic/  ◀ you are here
    │     ├─ ladder (up 2, into yard) → /yard
    │     └─ trunk/
    │        └─ lid (up 2, into shed) ✗ wall: there's no room /house/shed
    └─ yard/
       └─ shed/
          └─ ★ the treasure
    3 moves left.

    """
  in_attic =
    "You are in /house/attic.\n  ladder (up 2, into yard) → /yard\n  trunk/\n3 moves left.\n"
  with_drawing(() => {
    write_file("attic.maze", attic)
    expect output_of("build attic.maze game") == opening
    write_file("game/rooms/house/attic/.directory", "[Dolphin]\nViewMode=1\n")
    expect output_of("look game") == in_attic
    write_file("game/rooms/.DS_Store", "")
    write_file("game/rooms/yard/shed/.treasure.txt.swp", "b0VIM\n")
    expect output_of("map game") == opening
    expect output_of("hint game") == "Try: walk ladder\nThe treasure is 2 moves away.\n"
    expect output_of("carry game trunk ladder")
      == "You are in /yard.\n  shed/\n  trunk/\n2 moves left.\n"
    write_file("game/rooms/yard/.hidden", "trunk\n")
    expect output_of("walk game shed")
      == "You are in /yard/shed.\n  ★ the treasure\nYou found the treasure in 2 moves!\n"
    expect output_of("restart game") == in_attic

    write_file("game/rooms/yard/notes.txt", "Try the shed.\n")
    message = found_extra("yard/notes.txt")
    expect run_command("walk game ladder") == refusal(message)
    expect output_of("map game").ends_with("\nCareful: {message}\n")
  })
}

test "a hidden file is carried with its room, and stays in one that's copied" with scenarios {
  (here, there) = ("g/rooms/house/bedroom/wardrobe/.diary", "g/rooms/castle/tower/wardrobe/.diary")
  with_game(() => {
    write_file(here, "mine")
    _ = output_of("carry g wardrobe window")
    expect read_file(here) is none and read_file(there) == "mine"
    _ = output_of("undo g")
    _ = output_of("copy g wardrobe window")
    expect read_file(here) == "mine" and read_file(there) is none
  })
}

test "at the prompt, hidden files change nothing that's printed" with scenarios {
  typed = "look\nmap\nhint\nundo\nwalk .directory\ncarry wardrobe window\nrestart\n"
  with_game(() => {
    _ = output_of("copy g wardrobe window")
    without = run_command("play g", input: typed)
    _ = output_of("copy g wardrobe window")
    for room in [".", "house/bedroom", "house/bedroom/wardrobe", "castle/tower/wardrobe"] {
      write_file("g/rooms/{room}/.directory", "")
    }

    expect run_command("play g", input: typed) == without
  })
}
