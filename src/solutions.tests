import system { FakeDisk, FakeEnv }
import unix { FakeProcess }
import ./layouts { Layout }
import ./puzzles { Puzzle, random_puzzle }

with Fs, Disk, FileInfo, FileControl = FakeDisk.new()
with Env = FakeEnv.new(), Process = FakeProcess.new()

fn expect_solved(file: Path, puzzle: Puzzle) {
  drawing = parse_drawing(io.read_text(file))
  expect drawing.title == puzzle.title
  expect drawing.opening == puzzle.opening
  expect drawing.solution == puzzle.won.moves
}

fn comments_in(text: Str) -> List<Text> {
  text.lines().map(line => "{line.trim()}").filter(line => line.starts_with("#"))
}

test "any maze, however it's typed, is the same once it's recorded and shared" (
  seed: u64,
  layout: Layout,
) {
  puzzle = random_puzzle(seed)
  typed = layout.typed(puzzle.text)
  io.save("ours.maze", typed)

  record(puzzle.won, "ours.maze")
  expect_solved("ours.maze", puzzle)

  share(parse_drawing(io.read_text("ours.maze")), "gift.maze")
  expect_solved("gift.maze", puzzle)
  gift = io.read_text("gift.maze")
  expect comments_in(gift) == comments_in(typed)
  expect check(gift) == puzzle.won
}

test "no maze is recorded or shared with one move too few" (seed: u64) {
  puzzle = random_puzzle(seed)
  moves = puzzle.won.moves
  var drawing = parse_drawing(puzzle.text)
  drawing.solution = copy moves[..moves.size - 1]
  expect share(drawing, "gift.maze") fails :stops_short | :none_recorded

  if moves.size > 1 {
    harder = puzzle.text.replace("\nmoves {puzzle.opening.allowance}", "\nmoves {moves.size - 1}")
    io.save("ours.maze", harder)
    expect record(puzzle.won, "ours.maze") fails :refused(_, _, :out_of_moves)
    expect io.read_text("ours.maze") == harder

    drawing = Drawing { ..parse_drawing(harder), solution: moves }
    expect share(drawing, "gift.maze") fails :refused(_, _, :out_of_moves)
  }

  expect not io.exists("gift.maze")
}

test "record doesn't make a drawing that's missing, or touch a file that isn't text" {
  won = random_puzzle(1).won
  expect record(won, "ours.maze") fails io.Error { reason: :missing, .. }
  expect not io.exists("ours.maze")

  io.save("photo", [0xff, 0xd8])
  expect record(won, "photo") fails io.Error { reason: :not_utf8, .. }
  expect io.read("photo") == [0xff, 0xd8]
}
