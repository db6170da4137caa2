import ./puzzles { awkward_names }

test "directions become a relative link" {
  expect parse_directions("up two rooms and into the garden") == "../../garden"
  expect parse_directions("up") == ".."
  expect parse_directions("into box, through lid, then up 3") == "box/lid/../../.."
  expect parse_directions("up one room into up") == "../up"
}

test "directions that make no sense are refused" {
  expect parse_directions(
    each("", "and", "garden", "up 0", "up -1", "into", "into the", "../a")
  ) fails :bad_directions
  expect parse_directions(each("into /etc", "into ..", "into a/b")) fails :bad_name
}

test "directions have to fit in a link" {
  expect parse_directions("up 1364 into abc").size == 4095
  expect parse_directions(each("up 1364 into abcd", "up 99999999999")) fails :long_directions
}

test "a name is safe as a file's name and on a terminal" {
  name = each("hall", "Room_2", "küche", "बगीचा", "🐉")
  expect parse_name(name) == name
  expect parse_name(each("", "-x", "treasure.txt", "a b", "a\u{1b}", "a\u{202e}")) fails :bad_name
  expect parse_name(each(".directory", ".", "a.b")) fails :bad_name
  expect parse_name("the") fails :joining_word
  expect parse_name("a".repeat(256)) fails :long_name
}

test "a move can be written in full or in short" {
  expect parse_move(each("walk red", "walk through the red", " walk  into red ")) == :walk("red")
  expect parse_move(each("carry box red", "carry the box through red")) == :carry("box", "red")
  expect parse_move(
    each("", "walk", "walk a b", "carry box", "copy a into", "jump a")
  ) fails :bad_move
}

test "a move reads back as it was shown" {
  move: Move = each(:walk("walk"), :carry("a", "b"), :carry_copy("up", "copy"))
  expect parse_move(show_move(move)) == move
}

test "a name that looks like a keyword is still a name, wherever it stands" {
  for name in awkward_names.words() {
    moves: List<Move> = [:walk(name), :carry(name, name), :carry_copy(name, name)]
    for move in moves { expect parse_move(show_move(move)) == move }
    expect parse_directions("up into {name} up through {name}") == "../{name}/../{name}"
  }
}
