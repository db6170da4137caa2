// The command line.
import cli
import io
import printf
import ./drawing { parse_drawing }
import ./session { Session }
import ./views

// A puzzle of real folders and links, where moving a room changes where its doors lead.
type Command =
  | build(drawing: cli.File, game: cli.File)  // build a drawn maze in a new folder
  | map(game: cli.File)                       // show every room, and where each door leads

Command is cli.Cli

fn run(command: Command) {
  match command {
    :build(drawing, game) => {
      session.build(game.path(), parse_drawing(io.read_text(drawing.path())))
      Console.print(show_map(session.open(game.path())))
    }
    :map(game) => Console.print(show_map(session.open(game.path())))
  }
}

fn show_map(opened: Session) -> Text {
  map = views.draw_map(opened.real_tree, opened.game.here)
  "{opened.drawing.title}\n{map}\n{views.status(opened.game)}"
}

fn main() -> u8 {
  command = cli.read<Command>("maze") catch e { return cli.report(e) }
  run(command) catch e {
    message = match e {
      io.Error(error) => "{error}"
      drawing.BadDrawing(bad) => bad.message()
      session.Trouble(trouble) => trouble.message()
    }

    io.print_error("maze: {printf.replace_control_chars(message)}")
    return 1
  }

  0
}
