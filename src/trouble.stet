// What can go wrong with a game on disk, and how the player is told.
import io
import ./paths { room_path, saved_path }
import ./tree { Difference }

pub type Trouble =
  | folder_in_use
  | no_game
  | nothing_to_undo
  | damaged(Text)
  | changed_by_hand(List<Difference>)
  | left_in_copy(path: Text)
  | shell_in_room

pub fn Trouble.message(self) -> Text {
  match self {
    :folder_in_use => "a maze needs a new or empty folder to be built in"
    :no_game => "no maze has been built in that folder"
    :nothing_to_undo => "there's no move to undo"
    :damaged(reason) => "the game's {saved_path} is damaged: {reason}"
    :changed_by_hand(differences) => {
      list = differences.map(each => "{room_path(each.place)} is {each.kind.name}").join(", ")
      "the rooms were changed by hand, so put them back to play on: {list}"
    }
    :left_in_copy(path) =>
      "something of yours was in an undone copy, so move it out of the game's {path}"
    :shell_in_room => "your shell is in a room that has to move, so cd out of it first"
  }
}

// What went wrong once a command had already changed the game.
pub data Setback { progress: Progress, cause: Cause }
pub type Cause = trouble(Trouble) | disk(io.Error)

pub table Progress | words: Str {
  done             | "that was done"
  partly_undone    | "some moves were undone"
}

// Takes a failure that was caught, as `() => fail failure`, since a value can't have several types.
pub fn Setback.new(
  progress: Progress,
  raise: fn() -> never fails Setback | Trouble | io.Error,
) -> Setback {
  cause: Cause = raise() catch failure {
    match failure {
      Setback(setback) => setback.cause
      Trouble(trouble) => :trouble(trouble)
      io.Error(error) => :disk(error)
    }
  }

  Setback { progress, cause }
}

pub fn Setback.message(self) -> Text {
  reason = match @cause {
    :trouble(trouble) => trouble.message()
    :disk(error) => "{error}"
  }

  "{@progress.words}, but {reason}"
}
