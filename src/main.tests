// These tests run the real main on a simulated machine.
import server/scenarios {
  CommandResult, check_all_or_nothing, check_concurrent, read_file, run_command, write_file,
}
import sim
import ./helpers { wardrobe }
import ./layouts { Layout }

fn with_drawing(scene: fn()) {
  scenarios.run(main, autostart: false, files: [("w.maze", wardrobe().bytes)], scene)
}

// Starts with the wardrobe maze built in the folder g.
fn with_game(scene: fn()) {
  with_drawing(() => {
    _ = output_of("build w.maze g")
    scene()
  })
}

fn output_of(arguments: Str) -> Text {
  outcome = run_command(arguments)
  expect (outcome.exit_code, outcome.stderr) == (0, "")
  outcome.stdout
}

fn refusal(message: Str) -> CommandResult {
  CommandResult { exit_code: 1, stderr: "maze: {message}\n" }
}

test "a maze is built and mapped" with scenarios {
  with_drawing(() => {
    built = output_of("build w.maze g")
    expect built.contains("window (up 2, into castle, into tower) → /castle/tower")
    expect output_of("map g") == built
    expect read_file("g/rooms/castle/garden/treasure.txt") is not none
  })
}

test "a build doesn't touch a folder that's in use" with scenarios {
  with_game(() => {
    expect run_command(each("build w.maze g", "build w.maze ."))
      == refusal("a maze needs a new or empty folder to be built in")
  })
}

test "bad input is explained" with scenarios {
  with_game(() => {
    write_file("bad.maze", "moves 1\nmoves 2")
    expect run_command("build bad.maze h") == refusal("line 2: a maze has only one line like this")
    expect run_command(each("map h", "map .")) == refusal("no maze has been built in that folder")
    expect run_command("map").exit_code == 2
    write_file("g/.maze/game.json", "[")
    expect run_command("map g").stderr.contains("game.json is damaged")
  })
}

test "whatever fails, a maze is built whole or not at all" with scenarios {
  with_drawing(() => check_all_or_nothing("build w.maze g", reads: ["map g"]))
}

test "the wardrobe is carried to where its door works" with scenarios {
  with_game(() => {
    _ = output_of("carry g wardrobe window")
    expect output_of("walk g wardrobe") == """
      You are in /castle/tower/wardrobe.
        back (up 2, into garden) → /castle/garden
      1 move left.

      """
    expect output_of("walk g back").ends_with("You found the treasure in 3 moves!\n")
  })
}

test "bumping into a wall costs nothing" with scenarios {
  with_game(() => {
    before = output_of("map g")
    expect run_command(each("walk g skylight", "carry g wardrobe skylight"))
      == refusal("skylight is a wall, because it would leave the maze")
    expect output_of("map g") == before
  })
}

test "after a change by hand, the map shows it and play waits" with scenarios {
  with_game(() => {
    write_file("g/rooms/house/diary", "mine")
    expect output_of("map g").contains("diary (not part of the maze)")
    expect run_command("walk g window") == refusal(
      "the rooms were changed by hand, so put them back to play on: rooms/house/diary is extra"
    )
  })
}

test "whatever fails, a move is made whole or not at all" with scenarios {
  command = each("walk g window", "carry g wardrobe window", "copy g wardrobe window")
  with_game(() => check_all_or_nothing(command, reads: ["map g"]))
}

test "two commands at once act as if one ran after the other" with scenarios {
  set_time_limit(120s)
  first = each("carry g wardrobe window", "copy g wardrobe window")
  second = each("walk g wardrobe", "copy g wardrobe window", "undo g", "map g")
  with_game(() => check_concurrent(first, second, reads: ["map g"]))
}

test "undo takes back one move, and restart all of them, even after a win" with scenarios {
  with_game(() => {
    opening = output_of("map g")
    _ = output_of(each("carry g wardrobe window", "copy g wardrobe window"))
    in_wardrobe = output_of("walk g wardrobe")
    _ = output_of("walk g back")
    expect output_of("undo g") == in_wardrobe
    _ = output_of("restart g")
    expect output_of("map g") == opening
    expect run_command("undo g") == refusal("there's no move to undo")
  })
}

test "undo doesn't remove a copy that someone has put a file in" with scenarios {
  with_game(() => {
    _ = output_of("copy g wardrobe window")
    write_file("g/rooms/castle/tower/wardrobe/diary", "mine")
    expect run_command(each("undo g", "restart g")).stderr.contains("diary is extra")
    expect read_file("g/rooms/castle/tower/wardrobe/diary") == "mine"
  })
}

test "whatever fails, a move is undone whole or not at all" with scenarios {
  with_game(() => {
    _ = output_of(each("carry g wardrobe window", "copy g wardrobe window"))
    check_all_or_nothing("undo g", reads: ["map g"])
  })
}

fn win(first_move: Str = "carry") {
  _ = output_of("{first_move} g wardrobe window")
  _ = output_of("walk g wardrobe")
  _ = output_of("walk g back")
}

test "recording replaces the solution, and keeps the rest of the drawing" with scenarios {
  with_game(() => {
    for verb in ["carry", "copy"] {
      _ = output_of("restart g")
      win(first_move: verb)
      expect output_of("record g w.maze") == "Recorded a solution of 3 moves.\n"
      expect read_file("w.maze")
        == "{wardrobe()}\nsolution\n  {verb} wardrobe through window\n  walk wardrobe\n  walk back\n"
    }
  })
}

test "a drawing that's indented with tabs is recorded and shared" with scenarios {
  ours = """
    title Our First Maze
    moves 2

    room hall
    \tstart
    \troom cupboard
    \t\tdoor secret: up two rooms and into the garden
    room garden
    \ttreasure

    """
  recorded = "{ours}\nsolution\n\twalk cupboard\n\twalk secret\n"
  with_drawing(() => {
    write_file("ours.maze", ours)
    expect output_of("build ours.maze game") == """
      Our First Maze
      /
      ├─ garden/
      │  └─ ★ the treasure
      └─ hall/  ◀ you are here
         └─ cupboard/
            └─ secret (up 2, into garden) → /garden
      2 moves left.

      """
    expect output_of("walk game cupboard")
      == "You are in /hall/cupboard.\n  secret (up 2, into garden) → /garden\n1 move left.\n"
    expect output_of("walk game secret")
      == "You are in /garden.\n  ★ the treasure\nYou found the treasure in 2 moves!\n"

    // The file has no solution at first, and then a readable one.
    for _ in 0..2 {
      expect output_of("record game ours.maze") == "Recorded a solution of 2 moves.\n"
    }

    expect output_of("share ours.maze gift.maze")
      == "The solution works. Give gift.maze to a friend!\n"
    expect output_of("record game gift.maze") == "Recorded a solution of 2 moves.\n"
    expect output_of("check gift.maze") == "The solution reaches the treasure in 2 moves.\n"
    expect read_file("ours.maze") == recorded and read_file("gift.maze") == recorded
  })
}

// What a text's lines say, whatever their layout.
fn wording(text: Str) -> List<Text> {
  text.lines().filter(line => not line.is_blank()).map(line => "{line.trim()}")
}

test "however it's typed, a recorded drawing is the same maze, and can be shared" (layout: Layout)
    with scenarios {
  solution = "\nsolution\n  carry wardrobe through window\n  walk wardrobe\n  walk back\n"
  unsolved = Layout { ..layout, old_solution: :absent }.typed(wardrobe())
  with_drawing(() => {
    write_file("w.maze", layout.typed(wardrobe()))
    opening = output_of("build w.maze g")
    win()
    expect output_of("record g w.maze") == "Recorded a solution of 3 moves.\n"
    recorded = read_file("w.maze") else panic("the drawing is still there")
    expect wording(recorded) == wording(unsolved + solution)
    if layout.blank is :space {
      expect recorded == "{unsolved.lines().join("\n").trim_end()}\n{solution}"
    }

    expect output_of("build w.maze h") == opening
    _ = output_of("check w.maze")
    _ = output_of("share w.maze gift.maze")
    _ = output_of("record g w.maze")
  })
}

test "only moves that win the drawing are recorded" with scenarios {
  with_game(() => {
    expect run_command("record g w.maze")
      == refusal("find the treasure first, and then record how you did it")

    win()
    harder = wardrobe().replace("moves 3", "moves 2")
    write_file("w.maze", harder)
    expect run_command("record g w.maze")
      == refusal("the solution fails at move 3, walk back: there are no moves left")
    expect read_file("w.maze") == harder
  })
}

test "a drawing that record refuses is untouched" with scenarios {
  tabbed = wardrobe().replace("  ", "\t")
  (text, message) = each(
    (tabbed + "  room shed\n", "line 19: indent with spaces or with tabs, but not both"),
    (tabbed + "solution\n  walk x\n", "line 20: indent with spaces or with tabs, but not both"),
    (tabbed + "solution d2Fs\n", "line 19: the sealed solution is damaged"),
    (tabbed.replace("\t\ttreasure", "treasure"), "the solution ends without reaching the treasure"),
  )
  with_game(() => {
    win()
    write_file("w.maze", text)
    expect run_command("record g w.maze") == refusal(message)
    expect read_file("w.maze") == text
  })
}

test "whatever fails, a solution is recorded whole or not at all" with scenarios {
  with_game(() => {
    win()
    check_all_or_nothing("record g w.maze")
  })
}

test "a shared maze is the same maze, with its solution sealed" with scenarios {
  with_game(() => {
    opening = output_of("map g")
    win()
    _ = output_of("record g w.maze")
    _ = output_of("share w.maze gift.maze")
    expect read_file("gift.maze") is some(gift) and not gift.contains("carry")
    expect output_of("check gift.maze") == "The solution reaches the treasure in 3 moves.\n"
    expect output_of("build gift.maze h") == opening
    expect run_command("share w.maze w.maze").exit_code == 1
    expect read_file("w.maze") is some(original) and original.contains("carry")
  })
}

test "a maze isn't shared unless its solution works" with scenarios {
  solved = wardrobe() + "solution\n carry wardrobe window\n walk wardrobe\n walk back\n"
  (text, message) = each(
    (wardrobe(), "this maze has no solution yet, so win it and record how"),
    (solved.replace("walk back", ""), "the solution ends without reaching the treasure"),
    (solved.replace("moves 3", "moves 2"), "move 3, walk back: there are no moves left"),
    (solved.replace("room garden", "room yard"), "there's no room /castle/garden"),
    (solved + " walk on", "move 4, walk on: the treasure has already been found"),
  )
  with_drawing(() => {
    write_file("w.maze", text)
    outcome = run_command("share w.maze gift.maze")
    expect outcome.exit_code == 1 and outcome.stderr.ends_with("{message}\n")
    expect read_file("gift.maze") is none
  })
}

test "play goes on after a mistake, and stops at quit" with scenarios {
  with_game(() => {
    typed = "jump\nwalk mirror\nundo\n\ncarry the wardrobe through the window\nquit\nwalk slide\n"
    outcome = run_command("play g", input: typed)
    expect outcome.exit_code == 0
    expect outcome.stdout.lines().filter(line => line.starts_with("Sorry")) == [
      "Sorry, a move is: walk DOOR, carry ROOM through DOOR, or copy ROOM through DOOR.",
      "Sorry, mirror is a wall, because it goes round and round.",
      "Sorry, there's no move to undo.",
    ]
    expect output_of("look g").starts_with("You are in /castle/tower.")
  })
}

// Its recorded solution doesn't win.
const long_way = """
  title The Long Way Round
  moves 5
  room house
    room bedroom
      start
      door window: up 2, into castle, into tower
      door skylight: up 3, into rooms, into castle, into garden
      room wardrobe
        door back: up 2, into garden
  room castle
    room tower
      door stairs: up, into hall
    room hall
      door arch: up, into yard
    room yard
      door gate: up, into garden
      door well: up 2, into cellar
    room garden
      treasure
  room cellar
  solution
    walk window

  """

test "solve shows the shortest win, and whether walking wins too" with scenarios {
  with_drawing(() => {
    write_file("ours.maze", long_way)
    expect output_of("solve ours.maze") == """
      The shortest win takes 3 moves. The maze allows 5.
        carry wardrobe through window
        walk wardrobe
        walk back
      Walking alone wins in 4 moves.

      """
    expect read_file("ours.maze") == long_way
  })
}

test "solve settles a tie by code point, and isn't put off by a large allowance" with scenarios {
  lanterns = """
    moves 1000
    room cottage
      start
      door path: up, into woods, into west
      door Trail: up, into woods, into west
      room lantern
    room woods
      room west
        door bridge: up, into east
      room east
        door bridge: up, into west
        door gate: into lantern, up, through bridge, into lantern, up 3, into cave
    room cave
      treasure

    """
  with_drawing(() => {
    write_file("lanterns.maze", lanterns)
    expect output_of("solve lanterns.maze") == """
      The shortest win takes 3 moves. The maze allows 1,000.
        carry lantern through Trail
        copy lantern through bridge
        walk gate
      Walking alone can't win in 1,000 moves.

      """
  })
}

test "solve counts a single move" with scenarios {
  with_drawing(() => {
    write_file("w.maze", "moves 1\nstart\nroom b\n treasure\nroom a\n treasure")
    expect output_of("solve w.maze")
      == "The shortest win takes 1 move. The maze allows 1.\n  walk a\nWalking alone wins in 1 move.\n"
  })
}

const locked = """
  moves 1000000
  room hall
    start
    door out: up, into yard
  room yard
    door in: up, into hall
    door mirror: through mirror
  room vault
    treasure

  """

test "solve refuses a maze that can't be won, and a bad drawing" with scenarios {
  (text, message) = each(
    (locked, "this maze can't be won in 1,000,000 moves"),
    ("moves 1\nmoves 2", "line 2: a maze has only one line like this"),
  )
  with_drawing(() => {
    write_file("w.maze", text)
    expect run_command("solve w.maze") == refusal(message)
  })
}

const long_way_map = """
  /
  ├─ castle/
  │  ├─ garden/
  │  │  └─ ★ the treasure
  │  ├─ hall/
  │  │  └─ arch (up, into yard) → /castle/yard
  │  ├─ tower/
  │  │  └─ stairs (up, into hall) → /castle/hall
  │  └─ yard/
  │     ├─ gate (up, into garden) → /castle/garden
  │     └─ well (up 2, into cellar) → /cellar
  ├─ cellar/
  └─ house/
     └─ bedroom/  ◀ you are here
        ├─ skylight (up 3, into rooms, into castle, into garden) ✗ wall: it would leave the maze
        ├─ window (up 2, into castle, into tower) → /castle/tower
        └─ wardrobe/
           └─ back (up 2, into garden) ✗ wall: there's no room /house/garden
  """

const prompt_help = """
  walk DOOR                go through a door, or into a room inside yours
  carry ROOM through DOOR  walk, and take a room along
  copy ROOM through DOOR   walk, and take a copy of a room along
  These cost no move: look, map, hint, undo, restart, help, quit
  """

test "a hint shows the next move or how many to undo, until the game is won" with scenarios {
  opening = "The Long Way Round\n{long_way_map}\n5 moves left.\n"
  typed = """
    walk window
    hint
    walk stairs
    walk arch
    walk well
    hint
    restart
    carry wardrobe through window
    walk stairs
    walk arch
    hint
    walk gate
    hint
    quit

    """
  answers = """
    You are in /castle/tower.
      stairs (up, into hall) → /castle/hall
    4 moves left.
    Try: walk stairs
    The treasure is 3 moves away.
    You are in /castle/hall.
      arch (up, into yard) → /castle/yard
    3 moves left.
    You are in /castle/yard.
      gate (up, into garden) → /castle/garden
      well (up 2, into cellar) → /cellar
    2 moves left.
    You are in /cellar.
    1 move left.
    You can't win from here. Undo 1 move.
    You are in /house/bedroom.
      skylight (up 3, into rooms, into castle, into garden) ✗ wall: it would leave the maze
      window (up 2, into castle, into tower) → /castle/tower
      wardrobe/
    5 moves left.
    You are in /castle/tower.
      stairs (up, into hall) → /castle/hall
      wardrobe/
    4 moves left.
    You are in /castle/hall.
      arch (up, into yard) → /castle/yard
    3 moves left.
    You are in /castle/yard.
      gate (up, into garden) → /castle/garden
      well (up 2, into cellar) → /cellar
    2 moves left.
    Try: walk gate
    The treasure is 1 move away.
    You are in /castle/garden.
      ★ the treasure
    You found the treasure in 4 moves!
    Sorry, the treasure has already been found.

    """
  with_drawing(() => {
    write_file("ours.maze", long_way)
    expect output_of("build ours.maze game") == opening
    write_file("ours.maze", "")
    expect output_of("hint game")
      == "Try: carry wardrobe through window\nThe treasure is 3 moves away.\n"
    expect run_command("play game", input: typed)
      == CommandResult { exit_code: 0, stdout: "{opening}\n{prompt_help}\n{answers}" }
    expect run_command("hint game") == refusal("the treasure has already been found")
  })
}

test "with no moves left, a hint says how many to undo" with scenarios {
  opening = "The Maze of Moving Rooms\n{long_way_map}\n3 moves left.\n"
  typed = "copy wardrobe through window\nwalk stairs\nwalk arch\nhint\nundo\nundo\nhint\nquit\n"
  answers = """
    You are in /castle/tower.
      stairs (up, into hall) → /castle/hall
      wardrobe/
    2 moves left.
    You are in /castle/hall.
      arch (up, into yard) → /castle/yard
    1 move left.
    You are in /castle/yard.
      gate (up, into garden) → /castle/garden
      well (up 2, into cellar) → /cellar
    No moves left. You can undo, or restart.
    You can't win from here. Undo 2 moves.
    You are in /castle/hall.
      arch (up, into yard) → /castle/yard
    1 move left.
    You are in /castle/tower.
      stairs (up, into hall) → /castle/hall
      wardrobe/
    2 moves left.
    Try: walk wardrobe
    The treasure is 2 moves away.

    """
  with_drawing(() => {
    write_file("tight.maze", long_way.replace("title The Long Way Round\nmoves 5", "moves 3"))
    expect output_of("build tight.maze game") == opening
    expect run_command("play game", input: typed)
      == CommandResult { exit_code: 0, stdout: "{opening}\n{prompt_help}\n{answers}" }
  })
}

test "if no undo helps, a hint is refused with the whole allowance" with scenarios {
  message = "this maze can't be won in 1,000,000 moves"
  with_drawing(() => {
    write_file("w.maze", locked)
    _ = output_of("build w.maze g")
    _ = output_of("walk g out")
    expect run_command("hint g") == refusal(message)
    room = output_of("look g")
    expect run_command("play g", input: "hint\nlook\n").stdout
      .ends_with("Sorry, {message}.\n{room}")
  })
}

test "a hint is refused as a move is, after a change by hand or with no game" with scenarios {
  folder = each("g", "h", ".")
  with_game(() => {
    write_file("g/rooms/house/diary", "mine")
    outcome = run_command("hint {folder}")
    expect outcome.exit_code == 1 and outcome == run_command("walk {folder} window")
  })
}

test "a hint during a move is for the game before it or after it" with scenarios {
  set_time_limit(120s)
  command = each("carry g wardrobe window", "copy g wardrobe window")
  with_game(() => check_concurrent(command, "hint g", reads: ["map g"]))
}

const attic = """
  title The Attic
  moves 3
  room house
    room attic
      start
      door ladder: up two rooms and into the yard
      room trunk
        door lid: up two rooms and into the shed
  room yard
    room shed
      treasure

  """

test "hidden files don't stop play, and any other file still does" with scenarios {
  opening = """
    The Attic
    /
    ├─ house/
    │  └─ attic/  ◀ you are here
    │     ├─ ladder (up 2, into yard) → /yard
    │     └─ trunk/
    │        └─ lid (up 2, into shed) ✗ wall: there's no room /house/shed
    └─ yard/
       └─ shed/
          └─ ★ the treasure
    3 moves left.

    """
  in_attic =
    "You are in /house/attic.\n  ladder (up 2, into yard) → /yard\n  trunk/\n3 moves left.\n"
  with_drawing(() => {
    write_file("attic.maze", attic)
    expect output_of("build attic.maze game") == opening
    write_file("game/rooms/house/attic/.directory", "[Dolphin]\nViewMode=1\n")
    expect output_of("look game") == in_attic
    write_file("game/rooms/.DS_Store", "")
    write_file("game/rooms/yard/shed/.treasure.txt.swp", "b0VIM\n")
    expect output_of("map game") == opening
    expect output_of("hint game") == "Try: walk ladder\nThe treasure is 2 moves away.\n"
    expect output_of("carry game trunk ladder")
      == "You are in /yard.\n  shed/\n  trunk/\n2 moves left.\n"
    write_file("game/rooms/yard/.hidden", "trunk\n")
    expect output_of("walk game shed")
      == "You are in /yard/shed.\n  ★ the treasure\nYou found the treasure in 2 moves!\n"
    expect output_of("restart game") == in_attic

    write_file("game/rooms/yard/notes.txt", "Try the shed.\n")
    message =
      "the rooms were changed by hand, so put them back to play on: rooms/yard/notes.txt is extra"
    expect run_command("walk game ladder") == refusal(message)
    expect output_of("map game").ends_with("\nCareful: {message}\n")
  })
}

test "a hidden file is carried with its room, and stays in one that's copied" with scenarios {
  (here, there) = ("g/rooms/house/bedroom/wardrobe/.diary", "g/rooms/castle/tower/wardrobe/.diary")
  with_game(() => {
    write_file(here, "mine")
    _ = output_of("carry g wardrobe window")
    expect read_file(here) is none and read_file(there) == "mine"
    _ = output_of("undo g")
    _ = output_of("copy g wardrobe window")
    expect read_file(here) == "mine" and read_file(there) is none
  })
}

test "a folder that holds a hidden file isn't empty enough to build in" with scenarios {
  with_drawing(() => {
    write_file("g/.directory", "")
    expect run_command("build w.maze g")
      == refusal("a maze needs a new or empty folder to be built in")
  })
}

test "a copy with hidden files in it is undone, and they're kept each time" with scenarios {
  command = each("undo", "restart")
  with_game(() => {
    (room, map) = (output_of("look g"), output_of("map g"))
    for number in 1..=2 {
      _ = output_of("copy g wardrobe window")
      write_file("g/rooms/castle/tower/wardrobe/.diary", "day {number}")
      expect output_of("{command} g") == room
      expect output_of("map g") == map
    }

    expect read_file("g/.maze/hidden/1/.diary") == "day 1"
    expect read_file("g/.maze/hidden/2/.diary") == "day 2"
    expect read_file("g/rooms/house/bedroom/wardrobe/.diary") is none
  })
}

test "at the prompt, hidden files change nothing that's printed" with scenarios {
  typed = "look\nmap\nhint\nundo\nwalk .directory\ncarry wardrobe window\nrestart\n"
  with_game(() => {
    _ = output_of("copy g wardrobe window")
    without = run_command("play g", input: typed)
    _ = output_of("copy g wardrobe window")
    for room in [".", "house/bedroom", "house/bedroom/wardrobe", "castle/tower/wardrobe"] {
      write_file("g/rooms/{room}/.directory", "")
    }

    expect run_command("play g", input: typed) == without
  })
}

test "whatever fails, a copy with a hidden file in it is undone whole or not at all"
    with scenarios {
  set_time_limit(120s)
  with_game(() => {
    _ = output_of("copy g wardrobe window")
    write_file("g/rooms/castle/tower/wardrobe/.diary", "mine")
    check_all_or_nothing("undo g", reads: ["map g"])
  })
}

fn left_in(folder: Str) -> Text {
  "something of yours was in an undone copy, so move it out of the game's .maze/{folder}"
}

const attic_with_tin = attic.replace("door lid: up two rooms and into the shed", "room tin")

test "a story that's saved in a kept copy stops play until it's moved out" with scenarios {
  with_drawing(() => {
    write_file("attic.maze", attic_with_tin)
    _ = output_of("build attic.maze game")
    expect output_of("copy game trunk ladder")
      == "You are in /yard.\n  shed/\n  trunk/\n2 moves left.\n"
    write_file("game/rooms/yard/trunk/tin/.directory", "[Dolphin]\n")
    expect output_of("undo game")
      == "You are in /house/attic.\n  ladder (up 2, into yard) → /yard\n  trunk/\n3 moves left.\n"
    write_file("game/.maze/hidden/1/tin/.diary", "day 1\n")
    expect output_of("walk game ladder") == "You are in /yard.\n  shed/\n2 moves left.\n"

    write_file("game/.maze/hidden/10/poem.txt", "A poem.\n")
    write_file("game/.maze/hidden/2/list.txt", "A list.\n")
    expect run_command("hint game") == refusal(left_in("hidden/2"))
    write_file("game/.maze/hidden/1/tin/story.txt", "Once upon a time\n")
    expect run_command("walk game shed") == refusal(left_in("hidden/1"))

    for file in ["1/tin/story.txt", "2/list.txt", "10/poem.txt"] {
      scenarios.remove_file("game/.maze/hidden/{file}")
    }

    expect output_of("walk game shed").ends_with("You found the treasure in 2 moves!\n")
  })
}

test "every command on a game is refused while a kept copy holds something of mine" with scenarios {
  with_game(() => {
    win()
    map = output_of("map g")
    write_file("g/.maze/hidden/1/story.txt", "mine")
    for command in ["play", "map", "look", "hint", "undo", "restart"].map(verb => "{verb} g")
        + ["walk g back", "carry g wardrobe window", "copy g wardrobe window", "record g w.maze"] {
      expect run_command(command) == refusal(left_in("hidden/1"))
    }

    scenarios.remove_file("g/.maze/hidden/1/story.txt")
    expect output_of("map g") == map and read_file("w.maze") == wardrobe()
  })
}

// Runs a command, and meddles just before its nth file operation. It's none if there are fewer.
fn run_meddled(
  command: Str,
  operation: Int,
  input: [u8] = [],
  meddle: concurrent fn(),
) -> CommandResult? {
  (outcome, meddled) =
    sim.pause_at_file_operation(operation, 1m, () => run_command(command, input), _ => meddle())
  if meddled is none { none } else { outcome }
}

test "whenever a story is saved in a copy that's being undone, I'm told where it is"
    with scenarios {
  set_time_limit(120s)
  with_drawing(() => {
    var operation = 0, seen = Set<Text>()
    loop {
      operation += 1
      game = "g{operation}"
      _ = output_of("build w.maze {game}")
      _ = output_of("copy {game} wardrobe window")
      write_file("{game}/rooms/castle/tower/wardrobe/.directory", "")
      outcome = run_meddled("undo {game}", operation, () => {
        write_file("{game}/{find_copy(game)}/story.txt", "saved in {find_copy(game)}")
      }) else break

      folder = find_copy(game)
      seen.add(folder)
      story = read_file("{game}/{folder}/story.txt") else panic("the story is kept")
      look = run_command("look {game}")
      expect look.stderr.contains(folder)

      scenarios.remove_file("{game}/{folder}/story.txt")
      if output_of("look {game}").ends_with("2 moves left.\n") {
        expect outcome == look
      } else if outcome.exit_code == 0 {
        expect story == "saved in .maze/hidden/1"
      } else {
        expect outcome == refusal("that was done, but {left_in(folder.trim_prefix(".maze/"))}")
      }
    }

    expect seen.size == 3
  })
}

// Where a shell that was left in the copied wardrobe is now.
fn find_copy(game: Str) -> Text {
  ["rooms/castle/tower/wardrobe", ".maze/undone", ".maze/hidden/1"].first_where(
    folder => read_file("{game}/{folder}/.directory") is not none
  ) else panic("a hidden file is never removed")
}

test "whenever a file is saved during a command, it changes nothing or says what was done"
    with scenarios {
  set_time_limit(120s)
  (earlier, verb, names) = each(
    ("", "carry", "wardrobe window"),
    ("", "copy", "wardrobe window"),
    ("carry wardrobe window", "undo", ""),
    ("copy wardrobe window", "undo", ""),
    ("carry wardrobe window\nwalk slide", "restart", ""),
    ("walk window\nwalk slide\ncarry wardrobe window", "restart", ""),
  )
  message = "the rooms were changed by hand, so put them back to play on: rooms/notes.txt is extra"
  with_drawing(() => {
    var operation = 0, seen = Set<Text>()
    loop {
      operation += 1
      game = "g{operation}"
      _ = output_of("build w.maze {game}")
      _ = run_command("play {game}", input: earlier)
      before = read_file("{game}/.maze/game.json")
      outcome = run_meddled("{verb} {game} {names}", operation, () => {
        write_file("{game}/rooms/notes.txt", "mine")
      }) else break

      seen.add(outcome.stderr)
      expect output_of("map {game}").ends_with("Careful: {message}\n")
      scenarios.remove_file("{game}/rooms/notes.txt")
      room = output_of("look {game}")
      expect outcome
        == if read_file("{game}/.maze/game.json") == before {
          refusal(message)
        } else if outcome.exit_code == 0 {
          CommandResult { stdout: room }
        } else if verb == "restart" and not room.ends_with("3 moves left.\n") {
          refusal("some moves were undone, but {message}")
        } else {
          refusal("that was done, but {message}")
        }
    }

    expect seen.size == 3
  })
}

test "the prompt says that a move was done, and goes on" with scenarios {
  with_drawing(() => {
    var operation = 0
    loop {
      operation += 1
      game = "g{operation}"
      _ = output_of("build w.maze {game}")
      outcome = run_meddled("play {game}", operation, input: "carry wardrobe window\nmap\n", () => {
        write_file("{game}/rooms/notes.txt", "mine")
      }) else panic("some operation comes during the carry")

      expect outcome.exit_code == 0
      if outcome.stdout.contains("Sorry, that was done, but the rooms were changed by hand") {
        expect outcome.stdout.contains("tower/  ◀ you are here")
        break
      }
    }
  })
}

const tiny_drawing = `"drawing":"moves 1\nroom hall\n  start\n  room vault\n    treasure\n"`

test "build spares a won game whose rooms have gone, and an undone copy's files" with scenarios {
  (moves, has_kept_file) = each((`[{"walk":"vault"}]`, false), ("[]", true))
  saved = "\{{tiny_drawing},\"moves\":{moves}}"
  with_drawing(() => {
    write_file("attic.maze", attic_with_tin)
    write_file("game/.maze/game.json", saved)
    if has_kept_file { write_file("game/.maze/hidden/1/.diary", "day 1\n") }
    expect run_command("build attic.maze game")
      == refusal("a maze needs a new or empty folder to be built in")
    expect read_file("game/.maze/game.json") == saved
  })
}

test "what a cut-short build leaves is built over" with scenarios {
  with_drawing(() => {
    write_file("attic.maze", attic_with_tin)
    write_file("game/.maze/game.json", "\{{tiny_drawing},\"moves\":[]}")
    write_file("game/.maze/scratch/hall/vault/treasure.txt", "")
    expect output_of("build attic.maze game") == """
      The Attic
      /
      ├─ house/
      │  └─ attic/  ◀ you are here
      │     ├─ ladder (up 2, into yard) → /yard
      │     └─ trunk/
      │        └─ tin/
      └─ yard/
         └─ shed/
            └─ ★ the treasure
      3 moves left.

      """
  })
}
