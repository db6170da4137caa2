import random
import ./drawing { parse_drawing }
import ./model
import ./puzzles { gated_game, padded, playroom }

fn refusal_of(drawing: Str, max_work: Int) -> Text {
  opening = parse_drawing(drawing).opening
  _ = solve(opening, max_work) catch reason { return reason.message() }
  panic("the maze was solved")
}

test "when solve gives up, it says what it knows" {
  expect refusal_of(playroom(corridor: 20), max_work: 0)
    == "there are too many ways to try, but 5 moves are surely too few. Walking alone wins in 21 moves."
  expect refusal_of(playroom(corridor: 1000), max_work: 1000)
    == "there are too many ways to try, but 1 move is surely too few. "
      + "Walking alone can't win in 1,000 moves."
}

// The opening, and the game after each of some random moves that don't win.
fn blunder(opening: Game, seed: u64) -> List<Game> {
  var rng = random.new(seed), games: List<Game> = [opening]
  for made in 0..rng.below(opening.allowance + 1) {
    (_, after) = rng.choice(model.legal_moves(games[made])) else break
    if after.is_won() { break }
    games.push(after)
  }

  games
}

fn model_hint(games: [Game]) -> Hint? {
  for undos, game in games.reversed() {
    win = model.shortest_win(game) else continue
    return if undos == 0 { :make(win[0], win.size) } else { :undo(undos) }
  }

  none
}

test "a hint is the model's" {
  var hints = List<Hint>()
  for seed in 0..300 {
    games = blunder(gated_game(u64(seed), allowance: 4), u64(seed))
    game = games[games.size - 1]
    if model_hint(games) is some(expected) {
      expect hint(games[0], game) == expected
      hints.push(expected)
    } else {
      expect hint(games[0], game) fails NoAdvice.unwinnable(4)
    }
  }

  expect hints.count(each => each is :make(_, _)) >= 10
  expect hints.count(each => each is :undo(1)) >= 10
  expect hints.count(each => each is :undo(2..=4)) >= 10
}

test "hints lead to the treasure, even if the first one only just didn't give up" {
  for seed in 0..60 {
    opening = padded(gated_game(u64(seed), allowance: 5))
    var games = blunder(opening, u64(seed))
    first = hint(opening, games[games.size - 1]) catch NoAdvice(:unwinnable(_)) { continue }

    var too_little = 0, enough = 1 << 24
    while too_little + 1 < enough {
      work = (too_little + enough) / 2
      given = hint(opening, games[games.size - 1], work) catch NoAdvice(:no_hint(too_few)) {
        expect too_few <= games[games.size - 1].moves_left()
        if first is :make(_, distance) { expect too_few < distance }
        too_little = work
        continue
      }

      expect given == first
      enough = work
    }

    if first is :undo(count) { games.truncate(games.size - count) }
    var game = copy games[games.size - 1]
    while not game.is_won() {
      :make(move, _) = hint(opening, game, enough) else panic("a hint led to a dead end")
      _ = game.play(move)
    }
  }
}

test "a hint that gives up among the undos doesn't say that the maze can't be won" {
  drawn = parse_drawing(playroom(corridor: 20)).opening
  opening = Game(drawn.tree, drawn.here, 15)
  game = opening.after(:walk("on")) else panic("the corridor is open")
  expect hint(opening, game, max_work: 0) fails NoAdvice.no_hint(14)
  expect NoAdvice.no_hint(14).message()
    == "there are too many ways to try, but 14 moves are surely too few from here"
}
