#!/usr/bin/env python3
"""Plays two games alike, while hidden files come and go in one of them, and compares them."""
import os
import random
import threading
from collections import Counter
from contextlib import suppress
from pathlib import Path

from helpers import MAZES, build, maze, unsettle_last_move

COMMANDS = ["look", "map", "hint", "undo", "undo", "restart", "walk wardrobe", "walk back",
            "walk slide", "carry wardrobe window", "copy wardrobe window", "copy wardrobe window"]


def rooms(game):
    return sorted(room for room, _, _ in os.walk(game + "/rooms"))


def browse(game, stop):
    """Like a file manager, this holds a room open, and saves by renaming a temporary file."""
    rng = random.Random(0)
    while not stop.is_set():
        try:
            room = os.open(rng.choice(rooms(game)), os.O_DIRECTORY)
        except FileNotFoundError:  # The room has just been moved.
            continue
        with suppress(FileNotFoundError):  # Undo has removed it.
            for _ in range(20):
                os.close(os.open(".directory.new", os.O_CREAT, 0o644, dir_fd=room))
                os.rename(".directory.new", ".directory", src_dir_fd=room, dst_dir_fd=room)
                if rng.random() < 0.7:
                    os.remove(".directory", dir_fd=room)
        os.close(room)


def play(rng):
    seen, diaries = Counter(), []
    for turn in range(1000):
        if rng.random() < 0.2:
            diaries.append(f".diary{turn}")
            Path(rng.choice(rooms("browsed")), diaries[-1]).write_text("mine")
        if rng.random() < 0.3:
            unsettle_last_move("browsed")
        command = rng.choice(COMMANDS)
        expected, got = maze(command, "plain"), maze(command, "browsed")
        assert got == expected, (turn, command, got, expected)
        seen[command.split()[0]] += expected[0] == 0
    assert min(seen.values()) >= 10, seen
    return diaries


for game in ["plain", "browsed"]:
    build(MAZES / "wardrobe.maze", game)

stop = threading.Event()
file_manager = threading.Thread(target=browse, args=("browsed", stop))
file_manager.start()
try:
    diaries = play(random.Random(1))
    assert file_manager.is_alive()
finally:
    stop.set()
    file_manager.join()

kept = [name for _, _, names in os.walk("browsed") for name in names if name.startswith(".diary")]
assert sorted(kept) == sorted(diaries), (kept, diaries)
assert os.listdir("browsed/.maze/hidden")
