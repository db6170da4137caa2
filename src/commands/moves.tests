// Walking, carrying, copying and undoing, as single commands.
import server/scenarios {
  check_all_or_nothing, check_concurrent, read_file, run_command, write_file,
}
import ../main { found_extra, output_of, refusal, with_game }

test "the wardrobe is carried to where its door works" with scenarios {
  with_game(() => {
    _ = output_of("carry g wardrobe window")
    expect output_of("walk g wardrobe") == """
      You are in /castle/tower/wardrobe.
        back (up 2, into garden) → /castle/garden
      1 move left.

      """
    expect output_of("walk g back").ends_with("You found the treasure in 3 moves!\n")
  })
}

test "bumping into a wall costs nothing" with scenarios {
  with_game(() => {
    before = output_of("map g")
    expect run_command(each("walk g skylight", "carry g wardrobe skylight"))
      == refusal("skylight is a wall, because it would leave the maze")
    expect output_of("map g") == before
  })
}

test "undo takes back one move, and restart all of them, even after a win" with scenarios {
  with_game(() => {
    opening = output_of("map g")
    _ = output_of(each("carry g wardrobe window", "copy g wardrobe window"))
    in_wardrobe = output_of("walk g wardrobe")
    _ = output_of("walk g back")
    expect output_of("undo g") == in_wardrobe
    _ = output_of("restart g")
    expect output_of("map g") == opening
    expect run_command("undo g") == refusal("there's no move to undo")
  })
}

test "after a change by hand, the map shows it and play waits" with scenarios {
  with_game(() => {
    write_file("g/rooms/house/diary", "mine")
    expect output_of("map g").contains("diary (not part of the maze)")
    expect run_command("walk g window") == refusal(found_extra("house/diary"))
  })
}

test "undo doesn't remove a copy that someone has put a file in" with scenarios {
  with_game(() => {
    _ = output_of("copy g wardrobe window")
    write_file("g/rooms/castle/tower/wardrobe/diary", "mine")
    expect run_command(each("undo g", "restart g")).stderr.contains("diary is extra")
    expect read_file("g/rooms/castle/tower/wardrobe/diary") == "mine"
  })
}

test "whatever fails, a move is made whole or not at all" with scenarios {
  command = each("walk g window", "carry g wardrobe window", "copy g wardrobe window")
  with_game(() => check_all_or_nothing(command, reads: ["map g"]))
}

test "whatever fails, a move is undone whole or not at all" with scenarios {
  with_game(() => {
    _ = output_of(each("carry g wardrobe window", "copy g wardrobe window"))
    check_all_or_nothing("undo g", reads: ["map g"])
  })
}

test "two commands at once act as if one ran after the other" with scenarios {
  set_time_limit(120s)
  first = each("carry g wardrobe window", "copy g wardrobe window")
  second = each("walk g wardrobe", "copy g wardrobe window", "undo g", "map g")
  with_game(() => check_concurrent(first, second, reads: ["map g"]))
}
