#!/usr/bin/env python3
"""Plays random mazes, and compares the program with the kernel, mv and cp.

A twin of each maze is changed by `mv` and `cp -a`, and has to stay the same as the game's own
folders. The kernel says where each door leads, and so which moves are legal.
"""
import base64
import ctypes
import errno
import itertools
import os
import random
import re
import shutil
import struct
import subprocess
from collections import Counter
from pathlib import Path

from helpers import build, draw, output_of

ROOMS = ["a", "b", "c", "d"]
DOORS = ["x", "y", "z"]
OPENAT2, RESOLVE_BENEATH = 437, 8
libc = ctypes.CDLL(None, use_errno=True)
seen = Counter()


def build_drawn(game, lines, allowance=99):
    # No door can name the vault, so its treasure is never found by accident.
    return build(draw(game, allowance, lines), game)


def snapshot(top, with_inodes=False):
    found = {}
    for folder, folders, files in os.walk(top):
        for name in folders + files:
            path = os.path.join(folder, name)
            stat = os.lstat(path)
            target = os.readlink(path) if os.path.islink(path) else None
            found[path[len(top):]] = (target, stat.st_mode, stat.st_ino if with_inodes else None)
    return found


def kernel_follow(top, place):
    """Returns a room such as /a/b, or else why there's none."""
    how = struct.pack("QQQ", os.O_PATH | os.O_DIRECTORY, 0, RESOLVE_BENEATH)
    folder = os.open(top, os.O_PATH)
    while True:
        opened = libc.syscall(OPENAT2, folder, f".{place}".encode(), how, ctypes.c_size_t(len(how)))
        error = ctypes.get_errno()
        if opened >= 0 or error != errno.EAGAIN:  # A rename anywhere on the machine can cause that.
            break
    os.close(folder)
    if opened < 0:
        return {errno.ELOOP: "loops", errno.ENOENT: "missing", errno.EXDEV: "leaves"}[error]
    real = os.readlink(f"/proc/self/fd/{opened}")
    os.close(opened)
    return real[len(os.path.realpath(top)):] or "/"


def door_shown(description):
    """Returns what kernel_follow should, or None if this isn't a door."""
    if "→" in description:
        return description.split("→ ")[1]
    if "wall" in description:
        reason = description.split("wall: ")[1]
        return "leaves" if "leave" in reason else "loops" if "round" in reason else "missing"


def doors_on_map(game):
    doors, place = {}, []
    drawn = output_of("map", game)
    for margin, name, rest in re.findall(r"^([│ ]*)[├└]─ (\w+)(.*)$", drawn, re.M):
        place = place[:len(margin) // 3] + [name]
        if door_shown(rest):
            doors["/" + "/".join(place)] = door_shown(rest)
    return doors


def check_map(game):
    top = game + "/rooms"
    doors = doors_on_map(game)
    assert set(doors) == {place for place, (target, _, _) in snapshot(top).items() if target}
    for place, shown in doors.items():
        real = kernel_follow(top, place)
        assert shown == real, (game, place, shown, real)
        seen["open" if shown.startswith("/") else shown] += 1


def check_room(output, top, here, status):
    """Checks what look, a move, undo or restart printed."""
    first, *things, last = output.splitlines()
    assert (first, last) == (f"You are in {here}.", status), (top, output, here, status)
    shown = [(line.split()[0], door_shown(line)) for line in things]
    real = []
    for entry in os.scandir(top + here):
        if entry.is_symlink():
            real.append((entry.name, kernel_follow(top, os.path.join(here, entry.name))))
        else:
            real.append((entry.name + "/" if entry.is_dir() else "★", None))
    assert sorted(shown) == sorted(real), (top, output, real)


def random_room(rng, depth, treasure_odds):
    indent = " " * depth
    if depth and treasure_odds and rng.random() < treasure_odds:
        yield f"{indent}treasure"
    for door in DOORS:
        steps = ["up"] * rng.randint(0, depth + 1)
        steps += [rng.choice(["up"] + [f"into {name}" for name in ROOMS * 2 + DOORS])
                  for _ in range(rng.randint(0 if steps else 1, 2))]
        yield f"{indent}door {door}: {', '.join(steps)}"
    for room in rng.sample(ROOMS, [4, 2, 1, 0][depth]):
        yield f"{indent}room {room}"
        yield from random_room(rng, depth + 1, treasure_odds)


def legal_moves(twin, here):
    """Maps each (verb, room, way) that's legal while the game lasts to the room where it ends."""
    moves = {}
    for room, way in itertools.product(ROOMS, ROOMS + DOORS):
        there = kernel_follow(twin, os.path.join(here, way))
        if not there.startswith("/"):
            continue
        moves["walk", room, way] = there
        source, target = os.path.join(here, room), os.path.join(there, room)
        if (os.path.isdir(twin + source) and not os.path.lexists(twin + target)
                and not target.startswith(source + "/")):
            moves["carry", room, way] = moves["copy", room, way] = there
    return moves


def count_moves(count):
    return "1 move" if count == 1 else f"{count} moves"


class RandomGame:
    def __init__(self, seed, allowance, treasure_odds):
        self.rng, self.allowance = random.Random(seed), allowance
        self.game, self.top, self.twin = f"game{seed}", f"game{seed}/rooms", f"twin{seed}"
        lines = ["start", *random_room(self.rng, 0, treasure_odds)]
        self.opening = (build_drawn(self.game, lines, allowance), snapshot(self.top))
        self.drawing = Path(self.game + ".maze").read_text()
        subprocess.run(["cp", "-a", self.top, self.twin], check=True)
        self.here, self.has_undone = "/", False
        self.history = []  # each move as a drawing has it, with the room and the view before it

    def is_won(self):
        return os.path.exists(f"{self.twin}{self.here}/treasure.txt")

    def is_over(self):
        return self.is_won() or len(self.history) == self.allowance

    def check_output(self, output):
        if self.is_won():
            status = f"You found the treasure in {count_moves(len(self.history))}!"
        elif self.is_over():
            status = "No moves left. You can undo, or restart."
        else:
            status = f"{count_moves(self.allowance - len(self.history))} left."
        check_room(output, self.top, self.here, status)

    def look(self):
        output = output_of("look", self.game)
        self.check_output(output)
        return output, snapshot(self.top, with_inodes=True)

    def move(self):
        legal = legal_moves(self.twin, self.here)
        any_move = list(itertools.product(["walk", "carry", "copy"], ROOMS, ROOMS + DOORS))
        with_a_room = [move for move in legal if move[0] != "walk"]
        choices = self.rng.choice([any_move, list(legal), with_a_room, with_a_room])
        verb, room, way = move = self.rng.choice(choices or list(legal) or any_move)
        is_legal = move in legal and not self.is_over()

        before = self.look()
        names = [way] if verb == "walk" else [room, way]
        output = output_of(verb, self.game, *names, code=0 if is_legal else 1)
        if is_legal:
            seen[verb] += 1
            seen["after-undo"] += self.has_undone
            self.history.append((f"{verb} {' through '.join(names)}", self.here, before))
            source, self.here = os.path.join(self.here, room), legal[move]
            if verb != "walk":
                tool = ["mv"] if verb == "carry" else ["cp", "-a"]
                subprocess.run([*tool, self.twin + source, self.twin + self.here], check=True)
            self.check_output(output)
            check_map(self.game)
        else:
            if move in legal:
                seen["after-win" if self.is_won() else "out-of-moves"] += 1
            assert self.look() == before, self.game
        assert snapshot(self.top) == snapshot(self.twin), self.game

    def go_back(self, command):
        kept = len(self.history) - 1 if command == "undo" else 0
        _, self.here, before = self.history[kept]
        del self.history[kept:]
        output = output_of(command, self.game)
        assert (output, snapshot(self.top, with_inodes=True)) == before, self.game
        shutil.rmtree(self.twin)
        subprocess.run(["cp", "-a", self.top, self.twin], check=True)
        self.has_undone = True
        seen[command] += 1

    def record_and_share(self):
        ours, gift, friend = Path(self.game + ".maze"), Path("gift.maze"), "friend"
        before = ours.read_bytes()
        output_of("record", self.game, ours, code=0 if self.is_won() else 1)
        if not self.is_won():
            assert ours.read_bytes() == before, self.game
            return

        moves = [move for move, _, _ in self.history]
        solution = "".join(f"  {move}\n" for move in moves)
        assert ours.read_text() == f"{self.drawing}\n\nsolution\n{solution}", self.game
        output_of("share", ours, gift)
        seal = base64.b64encode("\n".join(moves).encode()).decode()
        assert gift.read_text() == f"{self.drawing}\n\nsolution {seal}\n", self.game
        assert output_of("check", gift).endswith(f" in {count_moves(len(moves))}.\n"), self.game
        assert (build(gift, friend), snapshot(friend + "/rooms")) == self.opening, self.game
        gift.unlink()
        shutil.rmtree(friend)
        seen["shared"] += 1

    def undo_all(self):
        while self.history:
            self.go_back("undo")
        output_of("undo", self.game, code=1)
        assert os.listdir(self.game + "/.maze") == ["game.json"]


def play_long_game(seed):
    game = RandomGame(seed, allowance=99, treasure_odds=0)
    for _ in range(30):
        game.move()
    game.undo_all()


def play_short_games(seed):
    """Wins or runs out of moves, goes back, and tries again."""
    game = RandomGame(seed, allowance=2 + seed % 5, treasure_odds=0.2)
    for _ in range(30):
        was_over = game.is_over()
        game.move()
        if was_over:
            game.record_and_share()
        if game.history and (was_over or game.rng.random() < 0.15):
            game.go_back(game.rng.choice(["undo", "undo", "restart"]))
    game.undo_all()


def check_long_chain():
    doors = [f"door d{n}: into d{n - 1}" for n in range(1, 43)]
    build_drawn("chain", ["start", "room d0", *doors])
    check_map("chain")


def check_changes_by_hand():
    build_drawn("hand", ["room a", " start", " room b", "  door x: up 2, into c", "room c"])
    os.rename("hand/rooms/a", "hand/rooms/c/a")
    os.symlink("./c//a/b/", "hand/rooms/y")
    check_map("hand")
    output_of("walk", "hand", "b", code=1)
    os.rename("hand/rooms/c/a", "hand/rooms/a")
    os.remove("hand/rooms/y")
    output_of("walk", "hand", "b")


for seed in range(15):
    play_long_game(seed)
for seed in range(15, 30):
    play_short_games(seed)
check_long_chain()
check_changes_by_hand()
print(dict(seen))
kinds = """walk carry copy open leaves loops missing
           undo restart after-undo after-win out-of-moves shared"""
assert all(seen[kind] >= 20 for kind in kinds.split()), seen
