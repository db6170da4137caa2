// Runs the real main on a simulated machine, for the tests in commands/.
import sim
import server/scenarios { CommandResult, run_command }
import ./helpers { wardrobe }

pub fn with_drawing(scene: fn()) {
  scenarios.run(main, autostart: false, files: [("w.maze", wardrobe().bytes)], scene)
}

// Starts with the wardrobe maze built in the folder g.
pub fn with_game(scene: fn()) {
  with_drawing(() => {
    _ = output_of("build w.maze g")
    scene()
  })
}

pub fn output_of(arguments: Str) -> Text {
  outcome = run_command(arguments)
  expect (outcome.exit_code, outcome.stderr) == (0, "")
  outcome.stdout
}

pub fn refusal(message: Str) -> CommandResult {
  CommandResult { exit_code: 1, stderr: "maze: {message}\n" }
}

pub fn found_extra(path: Str) -> Text {
  "the rooms were changed by hand, so put them back to play on: rooms/{path} is extra"
}

pub fn win(first_move: Str = "carry") {
  _ = output_of("{first_move} g wardrobe window")
  _ = output_of("walk g wardrobe")
  _ = output_of("walk g back")
}

pub const prompt_help = """
  walk DOOR                go through a door, or into a room inside yours
  carry ROOM through DOOR  walk, and take a room along
  copy ROOM through DOOR   walk, and take a copy of a room along
  These cost no move: look, map, hint, undo, restart, help, quit
  """

// Gives a scene each number from 1 on, with a newly built game, for as long as it returns true.
pub fn for_each_file_operation(scene: fn(Str, Int) -> Bool) {
  with_drawing(() => {
    var operation = 0
    loop {
      operation += 1
      game = "g{operation}"
      _ = output_of("build w.maze {game}")
      if not scene(game, operation) { break }
    }
  })
}

// Runs a command, and meddles just before its nth file operation. It's none if there are fewer.
pub fn run_meddled(
  command: Str,
  operation: Int,
  input: [u8] = [],
  meddle: concurrent fn(),
) -> CommandResult? {
  (outcome, meddled) =
    sim.pause_at_file_operation(operation, 1m, () => run_command(command, input), _ => meddle())
  if meddled is none { none } else { outcome }
}
