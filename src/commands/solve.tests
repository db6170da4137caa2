// Finding the shortest win of a drawing.
import server/scenarios { read_file, run_command, write_file }
import ../main { output_of, refusal, with_drawing }
import ./drawings { locked, long_way, toy_shop }

test "solve shows the shortest win, and whether walking wins too" with scenarios {
  with_drawing(() => {
    write_file("ours.maze", long_way)
    expect output_of("solve ours.maze") == """
      The shortest win takes 3 moves. The maze allows 5.
        carry wardrobe through window
        walk wardrobe
        walk back
      Walking alone wins in 4 moves.

      """
    expect read_file("ours.maze") == long_way
  })
}

test "solve settles a tie by code point, and isn't put off by a large allowance" with scenarios {
  lanterns = """
    moves 1000
    room cottage
      start
      door path: up, into woods, into west
      door Trail: up, into woods, into west
      room lantern
    room woods
      room west
        door bridge: up, into east
      room east
        door bridge: up, into west
        door gate: into lantern, up, through bridge, into lantern, up 3, into cave
    room cave
      treasure

    """
  with_drawing(() => {
    write_file("lanterns.maze", lanterns)
    expect output_of("solve lanterns.maze") == """
      The shortest win takes 3 moves. The maze allows 1,000.
        carry lantern through Trail
        copy lantern through bridge
        walk gate
      Walking alone can't win in 1,000 moves.

      """
  })
}

test "solve counts a single move" with scenarios {
  with_drawing(() => {
    write_file("w.maze", "moves 1\nstart\nroom b\n treasure\nroom a\n treasure")
    expect output_of("solve w.maze")
      == "The shortest win takes 1 move. The maze allows 1.\n  walk a\nWalking alone wins in 1 move.\n"
  })
}

test "solve refuses a maze that can't be won, and a bad drawing" with scenarios {
  (text, message) = each(
    (locked, "this maze can't be won in 1,000,000 moves"),
    ("moves 1\nmoves 2", "line 2: a maze has only one line like this"),
    (toy_shop + "solution d2Fs\n", "line 14: the sealed solution is damaged"),
  )
  with_drawing(() => {
    write_file("w.maze", text)
    expect run_command("solve w.maze") == refusal(message)
  })
}
