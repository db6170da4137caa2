// Reads the text file that a maze is drawn in. README.md describes it.
import codec
import ./game { Game, Move, treasure_name }
import ./phrases { parse_count, parse_directions, parse_move, parse_name, show_move }
import ./tree { Place, Thing, Tree }

pub data Drawing {
  text: Text,         // as it was written, less the solution
  indent_char: Char,  // what the text is indented with
  title: Text,
  opening: Game,
  solution: List<Move>,  // empty if none has been recorded
} where opening.moves.is_empty()

pub data BadDrawing { line_number: Int?, reason: Text }

table Mistake   | message: Str {
  unknown_line  | "a line begins with title, moves, room, door, start, treasure or solution"
  mixed_indents | "indent with spaces or with tabs, but not both"
  bad_door      | "a door looks like: door red: up two rooms and into the garden"
  bad_allowance | "the allowance is 1 or more, as in: moves 5"
  bad_title     | "a title is some ordinary text, as in: title The Old Castle"
  broken_seal   | "the sealed solution is damaged"
  repeated      | "a maze has only one line like this"
  name_taken    | "this room already has something of that name"
  no_allowance  | "the maze needs an allowance, as in: moves 5"
  no_start      | "the maze needs a start line in one of its rooms"
  no_treasure   | "the maze needs a treasure line in one of its rooms"
  starts_won    | "the start and the treasure can't be in the same room"
}

pub fn BadDrawing.message(self) -> Text {
  if @line_number is some(number) { "line {number}: {@reason}" } else { @reason }
}

pub fn parse_drawing(text: Str) -> Drawing {
  var reader = Reader { tree: Tree() }
  for index, line in text.trim_prefix("\u{feff}").lines() {
    reader.read_line(line) catch e {
      reason = match e {
        Mistake(mistake) => mistake.message
        phrases.BadPhrase(phrase) => phrase.message
      }

      fail BadDrawing { line_number: index + 1, reason }
    }
  }

  reader.finish() catch mistake {
    fail BadDrawing { line_number: none, reason: mistake.message }
  }
}

pub fn Drawing.with_solution(self) -> Text {
  indent = if @indent_char == ' ' { "  " } else { "{@indent_char}" }
  "{@text}\nsolution\n" + @solution.map(move => "{indent}{show_move(move)}\n").join("")
}

// The seal only keeps a friend from reading the answer by accident.
pub fn Drawing.with_sealed_solution(self) -> Text {
  "{@text}\nsolution {codec.base64(@solution.map(show_move).join("\n"))}\n"
}

fn unseal(seal: Str) -> List<Move> {
  bytes = codec.from_base64(seal) else fail Mistake.broken_seal
  text = bytes.utf8() else fail Mistake.broken_seal
  text.lines().map(line => parse_move(line)) catch _ { fail Mistake.broken_seal }
}

type Reader {
  text: Text = "",
  tree: Tree,
  title: Text? = none,
  allowance: Size? = none,
  start: Place? = none,
  open_rooms: List<OpenRoom> = [],  // the rooms around the current line, outermost first
  indent_byte: u8? = none,
  solution: List<Move>? = none,
  solution_indent: Int? = none,  // set while the solution's lines are being read
}

data OpenRoom { name: Text, indent: Int }

fn Reader.read_line(edit self, line: Str) {
  content = line.trim()
  if content.is_empty() or content.starts_with("#") { return @text.add("{line}\n") }

  indent = @measure_indent(line)
  if @solution_indent is some(outer) and indent > outer and edit @solution is some(moves) {
    return moves.push(parse_move(content))
  }

  @solution_indent = none
  @open_rooms.retain(open => open.indent < indent)
  keyword = content.words().first() else panic("the line isn't blank")
  rest = content.trim_prefix(keyword).trim()
  if keyword == "solution" {
    set_once(edit @solution, if rest.is_empty() { List<Move>() } else { unseal(rest) })
    @solution_indent = indent
  } else {
    @read_maze_line(keyword, rest, indent)
    @text.add("{line}\n")
  }
}

fn Reader.read_maze_line(edit self, keyword: Str, rest: Str, indent: Int) {
  match keyword {
    "title" => {
      if rest.is_empty() or rest.chars.any(c => c.is_unsafe_to_print()) { fail Mistake.bad_title }
      set_once(edit @title, "{rest}")
    }
    "moves" => set_once(edit @allowance, parse_count(rest) else fail Mistake.bad_allowance)
    "room" => {
      name = parse_name(rest)
      @add(name, :room)
      @open_rooms.push(OpenRoom { name, indent })
    }
    "door" => {
      (name, some(directions)) = rest.cut(':') else fail Mistake.bad_door
      @add(parse_name(name.trim()), :door(parse_directions(directions)))
    }
    "start" if rest.is_empty() => {
      room = @room()
      set_once(edit @start, room)
    }
    "treasure" if rest.is_empty() => @add(treasure_name, :treasure)
    else => fail Mistake.unknown_line
  }
}

// Editors disagree on a tab's width, so a mix could nest rooms differently from how it looks.
fn Reader.measure_indent(edit self, line: Str) -> Int {
  indent = line.size - line.trim_start().size
  for byte in line.bytes[..indent] {
    if replace(edit @indent_byte, byte) is some(earlier) and earlier != byte {
      fail Mistake.mixed_indents
    }
  }

  indent
}

fn Reader.room(self) -> Place { @open_rooms.map(open => open.name) }

fn Reader.add(edit self, name: Text, take thing: Thing) {
  room = @room()
  if not @tree.add(room, name, thing) { fail Mistake.name_taken }
}

fn set_once<T>(edit slot: T?, take value: T) {
  if slot is not none { fail Mistake.repeated }
  slot = value
}

fn Reader.finish(take self) -> Drawing {
  allowance = @allowance else fail Mistake.no_allowance
  start = @start else fail Mistake.no_start
  if not @tree.things.any((_, thing) => thing is :treasure) { fail Mistake.no_treasure }

  opening = Game(@tree, start, allowance)
  if opening.is_won() { fail Mistake.starts_won }
  Drawing {
    text: "{@text.trim_end()}\n",
    indent_char: Char(@indent_byte else panic("the start or the treasure is indented")),
    title: @title else "The Maze of Moving Rooms",
    opening,
    solution: @solution else [],
  }
}
