// The ways that someone might have typed a drawing, for tests to draw from.

pub data Layout {
  blank: Blank,
  margin: Few,  // blanks before every line
  step: Step,   // more blanks for each room that the line is in
  line_end: LineEnd,
  has_byte_order_mark: Bool,
  ends_last_line: Bool,
  old_solution: OldSolution,
  old_solution_at: u8,
  comments: List<Comment>,
}

pub type Few = Int where 0 <= it <= 2
pub type Step = Int where 1 <= it <= 4
pub type OldSolution = absent | readable | sealed
pub data Comment { at: u8, blank: Blank, indent: Few, is_empty_line: Bool }

pub table Blank   | text: Str {
  space           | " "
  tab             | "\t"
  form_feed       | "\u{c}"
  carriage_return | "\r"
}

pub table LineEnd | text: Str {
  unix            | "\n"
  windows         | "\r\n"
  untidy          | " \t\r\r\n"
}

fn Layout.line(self, depth: Int, content: Str) -> Text {
  @blank.text.repeat(@margin + depth * @step) + content
}

// The original is indented with two spaces for each room.
pub fn Layout.typed(self, original: Str) -> Text {
  var lines = List<Text>()
  originals = original.lines() + [""]
  for index, line in originals {
    depth = (line.size - line.trim_start().size) / 2
    has_solution = index == Int(@old_solution_at) % originals.size
    if has_solution and @old_solution is :sealed { lines.push(@line(depth, "solution d2FsayB4")) }
    if has_solution and @old_solution is :readable { lines.push(@line(depth, "solution")) }
    for number, comment in @comments {
      if index == Int(comment.at) % originals.size {
        words = if comment.is_empty_line { "" } else { "# Hint {number}." }
        lines.push(comment.blank.text.repeat(comment.indent) + words)
      }
    }

    if has_solution and @old_solution is :readable { lines.push(@line(depth + 1, "walk x")) }
    lines.push(@line(depth, line.trim()))
  }

  text = (if @has_byte_order_mark { "\u{feff}" } else { "" }) + lines.join(@line_end.text)
  if @ends_last_line { text } else { text.trim_end() }
}
