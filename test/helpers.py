"""What the scripts share: running the built program, and meddling with a saved game."""
import json
import os
import subprocess
from contextlib import contextmanager
from pathlib import Path

PROGRAM = os.environ["PROGRAM"]
MAZES = Path(__file__).resolve().parent.parent / "mazes"


def maze(command, *operands, shell=".", typed=""):
    """Returns the exit code, the output and the errors. The operands go after the command's first
    word, so maze("walk window", game) runs `maze walk GAME window`."""
    verb, *names = command.split()
    done = subprocess.run([PROGRAM, verb, *operands, *names], cwd=shell, input=typed.encode(),
                          capture_output=True)
    return done.returncode, done.stdout.decode(), done.stderr.decode()


def output_of(command, *operands, code=0):
    outcome = maze(command, *operands)
    assert outcome[0] == code, (command, operands, outcome)
    return outcome[1]


def draw(name, allowance, lines):
    """Saves NAME.maze, with a treasure in a room called vault as well as these lines."""
    drawing = name + ".maze"
    Path(drawing).write_text("\n".join([f"moves {allowance}", "room vault", " treasure", *lines]))
    return drawing


def build(drawing, game):
    return output_of("build", drawing, game)


@contextmanager
def editing_saved(game):
    file = Path(game, ".maze/game.json")
    saved = json.loads(file.read_text())
    yield saved
    file.write_text(json.dumps(saved))


def unsettle_last_move(game):
    """Leaves the game as a crash would, just after that move's folders were changed."""
    with editing_saved(game) as saved:
        if saved.get("moves") and not saved.get("unsettled"):  # A hint leaves one unsettled.
            saved["unsettled"] = saved["moves"].pop()
