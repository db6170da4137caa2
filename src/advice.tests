import ./drawing { parse_drawing }
import ./puzzles { playroom }

fn refusal_of(drawing: Str, max_work: Int) -> Text {
  opening = parse_drawing(drawing).opening
  _ = solve(opening, max_work) catch reason { return reason.message() }
  panic("the maze was solved")
}

test "when solve gives up, it says what it knows" {
  expect refusal_of(playroom(corridor: 20), max_work: 0)
    == "there are too many ways to try, but 5 moves are surely too few. Walking alone wins in 21 moves."
  expect refusal_of(playroom(corridor: 1000), max_work: 1000)
    == "there are too many ways to try, but 1 move is surely too few. "
      + "Walking alone can't win in 1,000 moves."
}
