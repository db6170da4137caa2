import ./helpers { place, tree_of, wardrobe }

const small = "moves 2\nroom a\n  start\n  room b\n    treasure\n  door red: up\nroom c\n"

fn complaint(text: Str) -> Text {
  _ = parse_drawing(text) catch e { return e.message() }
  "none"
}

test "indents put things in rooms, whichever editor wrote them" {
  text = each(small, small.replace("  ", "\t"), "\u{feff}" + small.replace("\n", "\r\n\r\n# x\r\n"))
  tree = tree_of(["a", "a/b", "a/b/treasure.txt", "a/red -> ..", "c"])
  expect parse_drawing(text).opening == Game(tree, place("a"), 2)
}

expect parse_drawing(wardrobe()).title == "The Wandering Wardrobe"

test "a mistake is reported with its line" {
  (line, mistake) = each(
    ("cellar", Mistake.unknown_line),
    ("treasure chest", Mistake.unknown_line),
    ("\troom d", Mistake.mixed_indents),
    ("door blue up", Mistake.bad_door),
    ("moves 0", Mistake.bad_allowance),
    ("title \u{1b}[2J", Mistake.bad_title),
    ("solution d2Fs", Mistake.broken_seal),
    ("moves 3", Mistake.repeated),
    ("  start", Mistake.repeated),
    ("door c: up", Mistake.name_taken),
  )
  expect complaint(small + line) == "line 8: {mistake.message}"
}

expect complaint(small + "room ../out") == "line 8: {phrases.BadPhrase.bad_name.message}"

test "a maze needs an allowance, a start and a treasure somewhere else" {
  expect complaint("") == Mistake.no_allowance.message
  expect complaint(small.replace("start", "")) == Mistake.no_start.message
  expect complaint(small.replace("treasure", "")) == Mistake.no_treasure.message
  expect complaint(small.replace("    treasure", "  treasure")) == Mistake.starts_won.message
}

test "a damaged drawing is read or refused, without a panic" (position: u16, patch: Text) {
  text = wardrobe()
  at = Int(position) % text.size
  _ = complaint("{text[..at]}{patch}{text[at + 1..]}")
}

test "a solution is kept apart from the rest, wherever it stands" {
  drawing = parse_drawing("solution\n  walk red\n  # A hint.\n  carry c a\n" + small)
  expect drawing.solution == [:walk("red"), :carry("c", "a")]
  expect drawing.text == "  # A hint.\n" + small
  expect parse_drawing(drawing.with_solution()) == drawing
  expect parse_drawing(drawing.with_sealed_solution()) == drawing
}
