#!/usr/bin/env python3
"""Runs commands from a shell that's inside the maze, which the simulated machine can't do."""
import os
import random
import shutil
import subprocess
from collections import Counter
from pathlib import Path

from helpers import MAZES, build, maze, output_of, unsettle_last_move

WARDROBE = (MAZES / "wardrobe.maze").read_text()
BOXES = """moves 6
room hall
  start
  door out: up, into yard
  room box
    door out: up
    room tin
      door out: up
  room boxé
    door out: up
room yard
  door out: up, into hall
room vault
  treasure
"""
GAME = Path("game").absolute()
BEDROOM, TOWER = GAME / "rooms/house/bedroom", GAME / "rooms/castle/tower"
BY_HAND = "maze: the rooms were changed by hand, so put them back to play on: "
CD_OUT = "your shell is in a room that has to move, so cd out of it first"


def start(*moves, drawing=WARDROBE):
    shutil.rmtree(GAME, ignore_errors=True)
    Path("drawing").write_text(drawing, encoding="utf-8")
    build("drawing", GAME)
    for move in moves:
        output_of(move, GAME)


def check_carry_by_hand():
    start()
    before = maze("look", GAME)
    assert maze("carry wardrobe window", GAME, shell=BEDROOM / "wardrobe")[0] == 1
    os.rename(BEDROOM / "wardrobe", TOWER / "wardrobe")
    differences = "rooms/castle/tower/wardrobe is extra, rooms/house/bedroom/wardrobe is missing\n"
    assert maze("look", GAME) == (1, "", BY_HAND + differences), maze("look", GAME)
    os.rename(TOWER / "wardrobe", BEDROOM / "wardrobe")
    assert maze("look", GAME) == before


def check_undo_by_hand():
    start("copy wardrobe window")
    assert maze("undo", GAME, shell=TOWER / "wardrobe")[0] == 1
    shutil.rmtree(TOWER / "wardrobe")
    assert maze("look", GAME) == (1, "", BY_HAND + "rooms/castle/tower/wardrobe is missing\n")


def check_win_is_kept():
    start("carry wardrobe window", "walk wardrobe", "walk back")
    won = maze("look", GAME)
    outcome = maze("restart", GAME, shell=TOWER / "wardrobe")
    assert maze("look", GAME) == won, maze("look", GAME)
    assert outcome == (1, "", f"maze: {CD_OUT}\n"), outcome

    code, output, errors = maze("play", GAME, shell=TOWER / "wardrobe", typed="restart\nlook\n")
    assert (code, errors) == (0, "") and output.endswith(f"Sorry, {CD_OUT}.\n{won[1]}"), output
    assert maze("record drawing", GAME)[0] == 0


def check_odd_shells():
    """A removed folder and another game's wardrobe are outside, and a link hides nothing."""
    start()
    copy_over(GAME, "game2")
    assert maze("carry wardrobe window", GAME, shell="game2/rooms/house/bedroom/wardrobe")[0] == 0
    os.symlink(GAME, "link")
    outcome = maze("undo", Path("link").absolute(), shell=TOWER / "wardrobe")
    assert outcome[2] == f"maze: {CD_OUT}\n"
    os.mkdir("gone")
    done = subprocess.run(["sh", "-c", 'rmdir ../gone && exec "$PROGRAM" undo "$0"', GAME],
                          cwd="gone", capture_output=True)
    assert (done.returncode, done.stderr) == (0, b""), done


def check_shell_in_undone_copy():
    """The undo was cut short, and what's left of the copy still has to be put away."""
    start("copy wardrobe window")
    undone = GAME / ".maze/undone"
    unsettle_last_move(GAME)
    os.rename(TOWER / "wardrobe", undone)
    (undone / ".directory").touch()
    assert maze("look", GAME, shell=undone) == (1, "", f"maze: {CD_OUT}\n")
    assert maze("look", GAME)[1].endswith("3 moves left.\n")


def check_long_paths():
    """The deepest room's path is around the longest that Linux can tell the program."""
    for size in range(4093, 4099):
        box = GAME / "rooms/yard/box"
        rest = size - len(bytes(box))
        names = ["a" * 99] * (rest // 100 - 1) + ["a" * (99 + rest % 100)]
        nest = "".join(f"{' ' * depth}room {name}\n" for depth, name in enumerate(names, 4))
        start("carry box out", "walk box", drawing=BOXES.replace("room box\n", "room box\n" + nest))
        before = maze("look", GAME)
        shell = os.open("/".join(names), os.O_DIRECTORY, dir_fd=os.open(box, os.O_DIRECTORY))
        code, _, errors = maze("restart", GAME, shell=f"/proc/{os.getpid()}/fd/{shell}")
        assert code == 1 and errors.endswith(f"maze: {CD_OUT}\n"), (size, errors)
        assert maze("look", GAME) == before


def folders():
    return {folder: os.stat(folder).st_ino for folder, _, _ in os.walk(GAME)}


def everything():
    paths = [os.path.join(folder, name) for folder, *names in os.walk(GAME) for name in sum(names, [])]
    return {path: (os.lstat(path).st_ino, os.lstat(path).st_ctime_ns) for path in paths}


def copy_over(source, target):
    shutil.rmtree(target, ignore_errors=True)
    shutil.copytree(source, target, symlinks=True)


def folders_moved_by(command):
    """Runs it from outside, a restart as single undos, and watches which folders leave their path."""
    before, moved = folders(), set()
    while maze("undo" if command == "restart" else command, GAME)[0] == 0:
        moved |= {folder for folder, _ in before.items() - folders().items()}
        if command != "restart":
            break
    return moved


def check_from_every_folder(command, seen):
    copy_over(GAME, "before")
    moved = folders_moved_by(command)
    copy_over("before", GAME)
    usual = maze(command, GAME), maze("map", GAME)
    copy_over("before", GAME)
    for shell in folders():
        before = everything()
        outcome = maze(command, GAME, shell=shell)
        seen[command.split()[0], shell in moved] += usual[0][0] == 0
        if shell in moved:
            assert outcome == (1, "", f"maze: {CD_OUT}\n"), (command, shell, outcome)
            assert everything() == before, (command, shell)
        else:
            assert (outcome, maze("map", GAME)) == usual, (command, shell, outcome)
            copy_over("before", GAME)


def check_random_games():
    rng, seen = random.Random(1), Counter()
    moves = [f"{verb} {room} {way}" for verb in ["carry", "copy"]
             for room in ["box", "boxé", "tin"] for way in ["out", "box", "boxé", "tin"]]
    moves += ["walk out", "walk box"]
    for _ in range(6):
        start(drawing=BOXES)
        for _ in range(5):
            move = next(move for move in rng.sample(moves, len(moves)) if maze(move, GAME)[0] == 0)
            for command in ["undo", "restart"]:
                check_from_every_folder(command, seen)
            maze("undo", GAME)
            check_from_every_folder(move, seen)
            maze(move, GAME)
    assert all(seen[verb, is_moved] >= 10
               for verb in ["carry", "undo", "restart"] for is_moved in [False, True]), seen


check_random_games()
check_carry_by_hand()
check_undo_by_hand()
check_win_is_kept()
check_odd_shells()
check_long_paths()
check_shell_in_undone_copy()
