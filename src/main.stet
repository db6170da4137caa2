// The command line.
import cli
import io
import printf
import ./advice
import ./drawing { Drawing, parse_drawing }
import ./game
import ./player { act }
import ./session
import ./solutions
import ./trouble
import ./views

// A maze is shared only after its solution has been replayed to the treasure.
claim before io.save_new(_, saved, _) {
  any solutions.check(text) returned _ { text.bytes == saved }
}

// A folder that has been in the maze may hold something of the player's, so it's never removed
// wholesale. Only the scratch folder is, and nothing is moved there.
claim before io.Folder.remove_tree(_, path, _) { path == ".maze/scratch" }
claim before io.Folder.rename_new(_, _, to, _, _) { not to.starts_with(".maze/scratch") }

// A puzzle of real folders and links, where moving a room changes where its doors lead.
type Command =
  | build(drawing: cli.File, game: cli.File)  // build a drawn maze in a new folder
  | play(game: cli.File)  // play at a prompt
  | map(game: cli.File)  // show every room, and where each door leads
  | look(game: cli.File)  // show the room that you're in
  | hint(game: cli.File)  // show what to try next
  | walk(game: cli.File, way: Text)  // go through a door, or into a room inside yours
  | carry(game: cli.File, room: Text, way: Text)  // walk, and take a room along
  | carry_copy(game: cli.File, room: Text, way: Text)  // walk, and take a copy of a room along
  | undo(game: cli.File)  // take back the last move
  | restart(game: cli.File)  // take back every move
  | solve(drawing: cli.File)  // find the shortest win of a drawn maze
  | record(game: cli.File, drawing: cli.File)  // write a won game's moves into its drawing
  | check(drawing: cli.File)  // replay a drawing's solution, without showing it
  | share(drawing: cli.File, new_file: cli.File)  // check a drawing, and save a copy for a friend

Command is cli.Cli { carry_copy as "copy" }

fn run(command: Command) {
  // What's shared is the drawing in the file that was named.
  claim before solutions.share(gift, file) {
    command is :share(source, target)
      and file == target.path()
      and any io.read_text(path, _) returned text {
        path == source.path() and gift == parse_drawing(text)
      }
  }

  match command {
    :build(drawing, game) => {
      built = session.build(game.path(), read_drawing(drawing.path()))
      Console.print(player.show_map(built))
    }
    :play(game) => player.play(game.path())
    :map(game) => act(game.path(), :map)
    :look(game) => act(game.path(), :look)
    :hint(game) => player.hint(game.path())
    :walk(game, way) => act(game.path(), :move(:walk(way)))
    :carry(game, room, way) => act(game.path(), :move(:carry(room, way)))
    :carry_copy(game, room, way) => act(game.path(), :move(:carry_copy(room, way)))
    :undo(game) => act(game.path(), :undo)
    :restart(game) => act(game.path(), :restart)
    :solve(drawing) => solve(drawing.path())
    :record(game, drawing) => record(game.path(), drawing.path())
    :check(drawing) => {
      won = solutions.check(io.read_text(drawing.path()))
      Console.print("The solution reaches the treasure in {views.count_moves(won.moves.size)}.")
    }
    :share(drawing, new_file) => {
      solutions.share(read_drawing(drawing.path()), new_file.path())
      Console.print("The solution works. Give {new_file} to a friend!")
    }
  }
}

fn read_drawing(file: Path) -> Drawing { parse_drawing(io.read_text(file)) }

fn solve(file: Path) {
  claim never uses files except [files.read]

  Console.print(advice.solve(read_drawing(file).opening).report())
}

fn record(folder: Path, file: Path) {
  // Success is reported only once this game's moves are in this file.
  claim before Console.print(_) {
    any session.open(path) returned opened {
      path == folder and solutions.record(opened.game, file) returned _
    }
  }

  opened = session.open(folder)
  solutions.record(opened.game, file)
  Console.print("Recorded a solution of {views.count_moves(opened.game.moves.size)}.")
}

fn main() -> u8 {
  command = cli.read<Command>("maze") catch e { return cli.report(e) }
  run(command) catch e {
    message = match e {
      io.Error(error) => "{error}"
      advice.NoAdvice(reason) => reason.message()
      drawing.BadDrawing(bad) => bad.message()
      game.Refusal(refusal) => refusal.message()
      solutions.Unsolved(unsolved) => unsolved.message()
      trouble.Setback(setback) => setback.message()
      trouble.Trouble(trouble) => trouble.message()
    }

    io.print_error("maze: {printf.replace_control_chars(message)}")
    return 1
  }

  0
}
