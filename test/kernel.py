#!/usr/bin/env python3
"""Plays random mazes, and compares the program with the kernel, mv and cp.

A twin of each maze is changed by `mv` and `cp -a`, and has to stay the same as the game's own
folders. The kernel says where each door leads, and so which moves are legal.
"""
import ctypes
import errno
import itertools
import os
import random
import re
import struct
import subprocess
from collections import Counter

ROOMS = ["a", "b", "c", "d"]
DOORS = ["x", "y", "z"]
OPENAT2, RESOLVE_BENEATH = 437, 8
libc = ctypes.CDLL(None, use_errno=True)
seen = Counter()


def maze(*arguments, code=0):
    done = subprocess.run([os.environ["PROGRAM"], *arguments], capture_output=True, encoding="utf-8")
    assert done.returncode == code, (arguments, done)
    return done.stdout


def build(game, lines):
    with open(game + ".maze", "w") as file:
        # No door can name this room, so the treasure is never found by accident.
        file.write("\n".join(["moves 99", "room vault", " treasure", *lines]))
    maze("build", game + ".maze", game)


def snapshot(top, with_inodes=False):
    found = {}
    for folder, folders, files in os.walk(top):
        for name in folders + files:
            path = os.path.join(folder, name)
            stat = os.lstat(path)
            target = os.readlink(path) if os.path.islink(path) else None
            found[path[len(top):]] = (target, stat.st_mode, stat.st_ino if with_inodes else None)
    return found


def kernel_follow(top, place):
    """Returns a room such as /a/b, or else why there's none."""
    how = struct.pack("QQQ", os.O_PATH | os.O_DIRECTORY, 0, RESOLVE_BENEATH)
    folder = os.open(top, os.O_PATH)
    while True:
        opened = libc.syscall(OPENAT2, folder, f".{place}".encode(), how, ctypes.c_size_t(len(how)))
        error = ctypes.get_errno()
        if opened >= 0 or error != errno.EAGAIN:  # A rename anywhere on the machine can cause that.
            break
    os.close(folder)
    if opened < 0:
        return {errno.ELOOP: "loops", errno.ENOENT: "missing", errno.EXDEV: "leaves"}[error]
    real = os.readlink(f"/proc/self/fd/{opened}")
    os.close(opened)
    return real[len(os.path.realpath(top)):] or "/"


def doors_on_map(game):
    doors, place = {}, []
    for margin, name, rest in re.findall(r"^([│ ]*)[├└]─ (\w+)(.*)$", maze("map", game), re.M):
        place = place[:len(margin) // 3] + [name]
        path = "/" + "/".join(place)
        if "→" in rest:
            doors[path] = rest.split("→ ")[1]
        elif "wall" in rest:
            doors[path] = "leaves" if "leave" in rest else "loops" if "round" in rest else "missing"
    return doors


def check_map(game):
    top = game + "/rooms"
    doors = doors_on_map(game)
    assert set(doors) == {place for place, (target, _, _) in snapshot(top).items() if target}
    for place, shown in doors.items():
        real = kernel_follow(top, place)
        assert shown == real, (game, place, shown, real)
        seen["open" if shown.startswith("/") else shown] += 1


def random_room(rng, depth):
    indent = " " * depth
    for door in DOORS:
        steps = ["up"] * rng.randint(0, depth + 1)
        steps += [rng.choice(["up"] + [f"into {name}" for name in ROOMS * 2 + DOORS])
                  for _ in range(rng.randint(0 if steps else 1, 2))]
        yield f"{indent}door {door}: {', '.join(steps)}"
    for room in rng.sample(ROOMS, [4, 2, 1, 0][depth]):
        yield f"{indent}room {room}"
        yield from random_room(rng, depth + 1)


def legal_moves(twin, here):
    """Maps each legal (verb, room, way) to the room where it ends."""
    moves = {}
    for room, way in itertools.product(ROOMS, ROOMS + DOORS):
        there = kernel_follow(twin, os.path.join(here, way))
        if not there.startswith("/"):
            continue
        moves["walk", room, way] = there
        source, target = os.path.join(here, room), os.path.join(there, room)
        if (os.path.isdir(twin + source) and not os.path.lexists(twin + target)
                and not target.startswith(source + "/")):
            moves["carry", room, way] = moves["copy", room, way] = there
    return moves


def play_random_maze(seed):
    rng = random.Random(seed)
    game, top, twin = f"game{seed}", f"game{seed}/rooms", f"twin{seed}"
    build(game, ["start", *random_room(rng, 0)])
    subprocess.run(["cp", "-a", top, twin], check=True)
    here, history = "/", []
    for _ in range(30):
        legal = legal_moves(twin, here)
        any_move = list(itertools.product(["walk", "carry", "copy"], ROOMS, ROOMS + DOORS))
        with_a_room = [move for move in legal if move[0] != "walk"]
        choices = rng.choice([any_move, list(legal), with_a_room, with_a_room])
        verb, room, way = move = rng.choice(choices or list(legal) or any_move)
        is_legal = move in legal

        before = (maze("look", game), snapshot(top, with_inodes=True))
        names = [way] if verb == "walk" else [room, way]
        output = maze(verb, game, *names, code=0 if is_legal else 1)
        if is_legal:
            seen[verb] += 1
            history.append(before)
            source, here = os.path.join(here, room), legal[move]
            assert output.startswith(f"You are in {here}.\n"), (seed, output, here)
            if verb != "walk":
                tool = ["mv"] if verb == "carry" else ["cp", "-a"]
                subprocess.run([*tool, twin + source, twin + here], check=True)
            check_map(game)
        assert snapshot(top) == snapshot(twin), seed

    for before in reversed(history):
        assert (maze("undo", game), snapshot(top, with_inodes=True)) == before, seed
    assert os.listdir(game + "/.maze") == ["game.json"]


def check_long_chain():
    build("chain", ["start", "room d0", *(f"door d{n}: into d{n - 1}" for n in range(1, 43))])
    check_map("chain")


def check_changes_by_hand():
    build("hand", ["room a", " start", " room b", "  door x: up 2, into c", "room c"])
    os.rename("hand/rooms/a", "hand/rooms/c/a")
    os.symlink("./c//a/b/", "hand/rooms/y")
    check_map("hand")
    maze("walk", "hand", "b", code=1)
    os.rename("hand/rooms/c/a", "hand/rooms/a")
    os.remove("hand/rooms/y")
    maze("walk", "hand", "b")


for seed in range(15):
    play_random_maze(seed)
check_long_chain()
check_changes_by_hand()
print(dict(seen))
assert all(seen[kind] >= 20 for kind in "walk carry copy open leaves loops missing".split()), seen
