// Recording a solution, checking it and sharing the maze.
import server/scenarios { check_all_or_nothing, read_file, run_command, write_file }
import ../helpers { wardrobe }
import ../layouts { Layout }
import ../main { output_of, refusal, win, with_drawing, with_game }
import ./drawings { toy_shop }

test "recording replaces the solution, and keeps the rest of the drawing" with scenarios {
  with_game(() => {
    for verb in ["carry", "copy"] {
      _ = output_of("restart g")
      win(first_move: verb)
      expect output_of("record g w.maze") == "Recorded a solution of 3 moves.\n"
      expect read_file("w.maze")
        == "{wardrobe()}\nsolution\n  {verb} wardrobe through window\n  walk wardrobe\n  walk back\n"
    }
  })
}

test "a drawing that's indented with tabs is recorded and shared" with scenarios {
  ours = """
    title Our First Maze
    moves 2

    room hall
    \tstart
    \troom cupboard
    \t\tdoor secret: up two rooms and into the garden
    room garden
    \ttreasure

    """
  recorded = "{ours}\nsolution\n\twalk cupboard\n\twalk secret\n"
  with_drawing(() => {
    write_file("ours.maze", ours)
    expect output_of("build ours.maze game") == """
      Our First Maze
      /
      ├─ garden/
      │  └─ ★ the treasure
      └─ hall/  ◀ you are here
         └─ cupboard/
            └─ secret (up 2, into garden) → /garden
      2 moves left.

      """
    expect output_of("walk game cupboard")
      == "You are in /hall/cupboard.\n  secret (up 2, into garden) → /garden\n1 move left.\n"
    expect output_of("walk game secret")
      == "You are in /garden.\n  ★ the treasure\nYou found the treasure in 2 moves!\n"

    // The file has no solution at first, and then a readable one.
    for _ in 0..2 {
      expect output_of("record game ours.maze") == "Recorded a solution of 2 moves.\n"
    }

    expect output_of("share ours.maze gift.maze")
      == "The solution works. Give gift.maze to a friend!\n"
    expect output_of("record game gift.maze") == "Recorded a solution of 2 moves.\n"
    expect output_of("check gift.maze") == "The solution reaches the treasure in 2 moves.\n"
    expect read_file("ours.maze") == recorded and read_file("gift.maze") == recorded
  })
}

// What a text's lines say, whatever their layout.
fn wording(text: Str) -> List<Text> {
  text.lines().filter(line => not line.is_blank()).map(line => "{line.trim()}")
}

test "however it's typed, a recorded drawing is the same maze, and can be shared" (layout: Layout)
    with scenarios {
  solution = "\nsolution\n  carry wardrobe through window\n  walk wardrobe\n  walk back\n"
  unsolved = Layout { ..layout, old_solution: :absent }.typed(wardrobe())
  with_drawing(() => {
    write_file("w.maze", layout.typed(wardrobe()))
    opening = output_of("build w.maze g")
    win()
    expect output_of("record g w.maze") == "Recorded a solution of 3 moves.\n"
    recorded = read_file("w.maze") else panic("the drawing is still there")
    expect wording(recorded) == wording(unsolved + solution)
    if layout.blank is :space {
      expect recorded == "{unsolved.lines().join("\n").trim_end()}\n{solution}"
    }

    expect output_of("build w.maze h") == opening
    _ = output_of("check w.maze")
    _ = output_of("share w.maze gift.maze")
    _ = output_of("record g w.maze")
  })
}

test "only moves that win the drawing are recorded" with scenarios {
  with_game(() => {
    expect run_command("record g w.maze")
      == refusal("find the treasure first, and then record how you did it")

    win()
    harder = wardrobe().replace("moves 3", "moves 2")
    write_file("w.maze", harder)
    expect run_command("record g w.maze")
      == refusal("the solution fails at move 3, walk back: there are no moves left")
    expect read_file("w.maze") == harder
  })
}

test "a drawing that record refuses is untouched" with scenarios {
  tabbed = wardrobe().replace("  ", "\t")
  (text, message) = each(
    (tabbed + "  room shed\n", "line 19: indent with spaces or with tabs, but not both"),
    (tabbed + "solution\n  walk x\n", "line 20: indent with spaces or with tabs, but not both"),
    (tabbed + "solution d2Fs\n", "line 19: the sealed solution is damaged"),
    (tabbed.replace("\t\ttreasure", "treasure"), "the solution ends without reaching the treasure"),
  )
  with_game(() => {
    win()
    write_file("w.maze", text)
    expect run_command("record g w.maze") == refusal(message)
    expect read_file("w.maze") == text
  })
}

test "whatever fails, a solution is recorded whole or not at all" with scenarios {
  with_game(() => {
    win()
    check_all_or_nothing("record g w.maze")
  })
}

test "a shared maze is the same maze, with its solution sealed" with scenarios {
  with_game(() => {
    opening = output_of("map g")
    win()
    _ = output_of("record g w.maze")
    _ = output_of("share w.maze gift.maze")
    expect read_file("gift.maze") is some(gift) and not gift.contains("carry")
    expect output_of("check gift.maze") == "The solution reaches the treasure in 3 moves.\n"
    expect output_of("build gift.maze h") == opening
    expect run_command("share w.maze w.maze").exit_code == 1
    expect read_file("w.maze") is some(original) and original.contains("carry")
  })
}

test "a maze isn't shared unless its solution works" with scenarios {
  solved = wardrobe() + "solution\n carry wardrobe window\n walk wardrobe\n walk back\n"
  (text, message) = each(
    (wardrobe(), "this maze has no solution yet, so win it and record how"),
    (solved.replace("walk back", ""), "the solution ends without reaching the treasure"),
    (solved.replace("moves 3", "moves 2"), "move 3, walk back: there are no moves left"),
    (solved.replace("room garden", "room yard"), "there's no room /castle/garden"),
    (solved + " walk on", "move 4, walk on: the treasure has already been found"),
  )
  with_drawing(() => {
    write_file("w.maze", text)
    outcome = run_command("share w.maze gift.maze")
    expect outcome.exit_code == 1 and outcome.stderr.ends_with("{message}\n")
    expect read_file("gift.maze") is none
  })
}

test "share names the move that meets a wall, and never replaces a file" with scenarios {
  with_drawing(() => {
    write_file("shop.maze", toy_shop + "solution\n  walk crate\n  walk hatch\n")
    expect run_command("share shop.maze gift.maze") == refusal(
      "the solution fails at move 2, walk hatch: hatch is a wall, because there's no room /shop/bank"
    )

    write_file("shop.maze", toy_shop + "solution\n  walk street\n  walk bank\n")
    write_file("gift.maze", "Mine.\n")
    outcome = run_command("share shop.maze gift.maze")
    expect outcome.exit_code == 1 and outcome.stdout == "" and outcome.stderr.contains("gift.maze")
    expect read_file("gift.maze") == "Mine.\n"
  })
}
