// The game.json that earlier versions wrote, and that this one has to go on writing.
import json
import server/scenarios { read_file, run_command, write_file }
import ../main { found_extra, output_of, refusal, with_drawing }
import ./drawings { toy_shop }

const saved_path = "game/.maze/game.json"
const the_copy = `{"carry_copy":["crate","street"]}`

fn saved_with(fields: Str) -> Text { "\{\"drawing\":{json.encode(toy_shop)},{fields}}" }

fn with_copied_crate(scene: fn()) {
  with_drawing(() => {
    write_file("shop.maze", toy_shop)
    _ = output_of("build shop.maze game")
    _ = output_of("copy game crate street")
    scene()
  })
}

test "an unsettled copy counts if it's there, unless it was saved as undone" with scenarios {
  with_copied_crate(() => {
    write_file(saved_path, saved_with("\"moves\":[],\"unsettled\":{the_copy}"))
    expect output_of("look game") == "You are in /square.\n  bank/\n  crate/\n1 move left.\n"
    expect read_file(saved_path) == saved_with("\"moves\":[{the_copy}],\"is_undone\":false")

    write_file(saved_path, saved_with("\"moves\":[],\"unsettled\":{the_copy},\"is_undone\":true"))
    expect run_command("look game") == refusal(found_extra("square/crate"))
  })
}

test "a copy that can't be cleared away is saved as undone" with scenarios {
  with_copied_crate(() => {
    write_file("game/rooms/square/crate/.directory", "")
    write_file("game/.maze/hidden", "in the way")
    expect run_command("undo game").stderr.starts_with("maze: that was done, but")
    expect read_file(saved_path)
      == saved_with("\"moves\":[],\"unsettled\":{the_copy},\"is_undone\":true")
  })
}
