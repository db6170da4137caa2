#!/usr/bin/env python3
"""Runs commands from a shell that's inside the maze, which the simulated machine can't do."""
import os
import shutil
import subprocess
from pathlib import Path

WARDROBE = (Path(__file__).parent / "../mazes/wardrobe.maze").read_text()
GAME = Path("game").absolute()
BEDROOM, TOWER = GAME / "rooms/house/bedroom", GAME / "rooms/castle/tower"
BY_HAND = "maze: the rooms were changed by hand, so put them back to play on: "
CD_OUT = "your shell is in a room that has to move, so cd out of it first"


def maze(command, shell=".", typed=""):
    verb, *names = command.split()
    done = subprocess.run([os.environ["PROGRAM"], verb, GAME, *names], cwd=shell, input=typed,
                          capture_output=True, encoding="utf-8")
    return done.returncode, done.stdout, done.stderr


def start(*moves):
    shutil.rmtree(GAME, ignore_errors=True)
    Path("drawing").write_text(WARDROBE)
    subprocess.run([os.environ["PROGRAM"], "build", "drawing", GAME], check=True, capture_output=True)
    for move in moves:
        assert maze(move)[0] == 0, move


def check_carry_by_hand():
    start()
    before = maze("look")
    assert maze("carry wardrobe window", shell=BEDROOM / "wardrobe")[0] == 1
    os.rename(BEDROOM / "wardrobe", TOWER / "wardrobe")
    differences = "rooms/castle/tower/wardrobe is extra, rooms/house/bedroom/wardrobe is missing\n"
    assert maze("look") == (1, "", BY_HAND + differences), maze("look")
    os.rename(TOWER / "wardrobe", BEDROOM / "wardrobe")
    assert maze("look") == before


def check_undo_by_hand():
    start("copy wardrobe window")
    assert maze("undo", shell=TOWER / "wardrobe")[0] == 1
    shutil.rmtree(TOWER / "wardrobe")
    assert maze("look") == (1, "", BY_HAND + "rooms/castle/tower/wardrobe is missing\n")


def check_win_is_kept():
    start("carry wardrobe window", "walk wardrobe", "walk back")
    won = maze("look")
    outcome = maze("restart", shell=TOWER / "wardrobe")
    assert maze("look") == won, maze("look")
    assert outcome == (1, "", f"maze: {CD_OUT}\n"), outcome

    code, output, errors = maze("play", shell=TOWER / "wardrobe", typed="restart\nlook\n")
    assert (code, errors) == (0, "") and output.endswith(f"Sorry, {CD_OUT}.\n{won[1]}"), output
    assert maze("record drawing")[0] == 0


check_carry_by_hand()
check_undo_by_hand()
check_win_is_kept()
