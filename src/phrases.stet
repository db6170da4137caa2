// The phrases that people write: names, a door's directions, and moves.
import ./game { Move }

// Linux's limits on a file's name and on a link's target.
const max_name_bytes = 255
const max_target_bytes = 4095

// These join a phrase together, so they can't be names.
const joining_words: List<Text> = ["the", "and", "then", "into", "through"]

const number_words: List<Text> = [
  "one", "two", "three", "four", "five", "six", "seven", "eight", "nine", "ten",
]

pub table BadPhrase | message: Str {
  bad_name          | "a name is one word of letters, digits, - and _, such as broom-cupboard"
  joining_word      | "the, and, then, into and through can't be names"
  long_name         | "that name is too long for Linux"
  bad_directions    | "directions look like: up two rooms and into the garden"
  long_directions   | "those directions are too long for Linux"
  bad_move          | "a move is: walk DOOR, carry ROOM through DOOR, or copy ROOM through DOOR"
}

pub fn parse_name(word: Str) -> Text {
  if word.is_empty() or word.starts_with("-") { fail BadPhrase.bad_name }
  if not word.chars.all(is_name_char) { fail BadPhrase.bad_name }
  if joining_words.has(word) { fail BadPhrase.joining_word }
  if word.size > max_name_bytes { fail BadPhrase.long_name }
  word
}

// Any alphabet will do, and so will emoji.
fn is_name_char(char: Char) -> Bool {
  if Int(char) < 128 { return char is 'a'..='z' | 'A'..='Z' | '0'..='9' | '-' | '_' }
  not char.is_space() and not char.is_unsafe_to_print()
}

// Reads a count of one or more, such as "3" or "three".
pub fn parse_count(word: Str) -> Size? {
  if number_words.find(word) is some(index) { return index + 1 }
  count = try Size.of(try word.parse_digits(10))
  if count == 0 { none } else { count }
}

// Turns "up two rooms and into the garden" into the link target "../../garden".
pub fn parse_directions(text: Str) -> Text {
  var words = Words(text), parts = List<Text>()
  while words.next() is some(word) {
    match word {
      "and" | "then" => {}
      "up" => {
        levels = words.next_count() else 1
        if parts.size + levels > max_target_bytes { fail BadPhrase.long_directions }
        parts.grow_by(levels, "..")
        words.skip_any(["room", "rooms"])
      }
      "into" | "through" => parts.push(words.next_name() else fail BadPhrase.bad_directions)
      else => fail BadPhrase.bad_directions
    }
  }

  target = parts.join("/")
  if target.is_empty() { fail BadPhrase.bad_directions }
  if target.size > max_target_bytes { fail BadPhrase.long_directions }
  target
}

// Reads "carry the box through red", or just "carry box red".
pub fn parse_move(text: Str) -> Move {
  var words = Words(text)
  verb = words.next() else fail BadPhrase.bad_move
  var names = List<Text>()
  while not words.rest.is_empty() {
    words.skip_any(["into", "through"])
    names.push(words.next_name() else fail BadPhrase.bad_move)
  }

  match (verb[..], names[..]) {
    ("walk", [way]) => :walk(way)
    ("carry", [room, way]) => :carry(room, way)
    ("copy", [room, way]) => :carry_copy(room, way)
    else => fail BadPhrase.bad_move
  }
}

pub fn show_move(move: Move) -> Text {
  match move {
    :walk(way) => "walk {way}"
    :carry(room, way) => "carry {room} through {way}"
    :carry_copy(room, way) => "copy {room} through {way}"
  }
}

// The words of a phrase that haven't been read yet.
type Words { rest: Deque<Text> }

fn Words.new(text: Str) -> Words {
  var rest = Deque<Text>()
  for word in text.replace(",", " ").words() { rest.push_back(word) }
  Words { rest }
}

fn Words.next(edit self) -> Text? { @rest.pop_front() }

fn Words.skip_any(edit self, choices: [Str]) {
  if @rest.first() is some(word) and choices.has(word) { _ = @next() }
}

fn Words.next_name(edit self) -> Text? {
  @skip_any(["the"])
  parse_name(try @next())
}

fn Words.next_count(edit self) -> Size? {
  count = try parse_count(try @rest.first())
  _ = @next()
  count
}
