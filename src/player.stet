// What a player does to a built game, as a single command or at a prompt.
import io
import printf
import system
import ./advice { NoAdvice }
import ./game { Move, Refusal }
import ./phrases { BadPhrase, parse_move }
import ./session { Session }
import ./trouble { Setback, Trouble }
import ./views

pub type Action = map | look | move(Move) | undo | restart

const help = """
  walk DOOR                go through a door, or into a room inside yours
  carry ROOM through DOOR  walk, and take a room along
  copy ROOM through DOOR   walk, and take a copy of a room along
  These cost no move: look, map, hint, undo, restart, help, quit
  """

pub fn act(folder: Path, action: Action) {
  claim if succeeds { Console.print called }
  claim before Console.print(text) {
    if action is :map { show_map returned text } else { show_room returned text }
  }

  // The game is unlocked before the printing, so that a pager doesn't hold up other commands.
  Console.print(respond(session.open(folder), action))
}

fn respond(take opened: Session, action: Action) -> Text {
  match action {
    :map => return show_map(opened)
    :look => opened.check_untouched()
    :move(move) => opened.play(move)
    :undo => opened.undo()
    :restart => opened.restart()
  }

  show_room(opened)
}

// The game's tree describes the real doors only while it's what the folders hold.
fn show_room(opened: Session) -> Text {
  proved require opened.real_tree == opened.game.tree

  claim result == views.look(opened.game)

  views.look(opened.game)
}

// The map is drawn from the real folders, so it's true even after they were changed by hand.
pub fn show_map(opened: Session) -> Text {
  claim result.starts_with(
    "{opened.drawing.title}\n{views.draw_map(opened.real_tree, opened.game.here)}\n"
  )

  map = "{opened.drawing.title}\n{views.draw_map(opened.real_tree, opened.game.here)}"
  opened.check_untouched() catch trouble {
    return "{map}\nCareful: {printf.replace_control_chars(trouble.message())}"
  }

  "{map}\n{views.status(opened.game)}"
}

// The game isn't locked during the search, which may take seconds.
pub fn hint(folder: Path) {
  claim never uses files except [files.read, io.Folder.lock]

  snapshot = session.read_snapshot(folder)
  Console.print(advice.hint(snapshot.opening, snapshot.game).report())
}

// The game is opened afresh for each line, so that it sees what other windows have done.
pub fn play(folder: Path) {
  act(folder, :map)
  Console.print("\n{help}")
  while read_reply() is some(reply) {
    match reply {
      "" => {}
      "quit" => return
      "help" => Console.print(help)
      else => try_reply(folder, reply)
    }
  }
}

fn read_reply() -> Text? {
  if Terminal.is_terminal(:input) { io.write_stdout("\n> ") }
  line = try io.read_stdin_line(system.no_limit)
  "{line.utf8_lossy().trim()}"
}

// A mistake gets an answer, and play goes on. A failure of the disk ends it.
fn try_reply(folder: Path, reply: Str) {
  obey(folder, reply) catch e {
    reason = match e {
      BadPhrase(phrase) => "{phrase.message}"
      NoAdvice(no_advice) => no_advice.message()
      Refusal(refusal) => refusal.message()
      Setback(setback) => if setback.cause is :disk(_) { fail setback } else { setback.message() }
      Trouble(trouble) => trouble.message()
      io.Error(error) => fail error
    }

    Console.print("Sorry, {printf.replace_control_chars(reason)}.")
  }
}

fn obey(folder: Path, reply: Str) {
  if reply == "hint" { hint(folder) } else { act(folder, parse_action(reply)) }
}

fn parse_action(reply: Str) -> Action {
  match reply {
    "map" => :map
    "look" => :look
    "undo" => :undo
    "restart" => :restart
    else => :move(parse_move(reply))
  }
}
