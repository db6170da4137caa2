#!/usr/bin/env python3
"""Runs solve and hint on the largest mazes that they have to answer, and on ones that they can't."""
import os
import subprocess

from helpers import MAZES, PROGRAM, build, draw, editing_saved

GAVE_UP = "maze: there are too many ways to try"
UNWINNABLE = "maze: this maze can't be won in 1,000,000 moves"
DETOUR = "into z up " * 800  # nearly the longest directions that Linux takes


def expect(arguments, answer, seconds=10):
    """Times the processor and not the clock, since other tests run alongside."""
    process = subprocess.Popen([PROGRAM, *arguments], encoding="utf-8",
                               stdout=subprocess.PIPE, stderr=subprocess.STDOUT)
    output = process.stdout.read()
    _, status, usage = os.wait4(process.pid, 0)
    spent, megabytes = usage.ru_utime + usage.ru_stime, usage.ru_maxrss // 1024
    print(*arguments, f"{spent:.1f} s, {megabytes} MB")
    assert output.startswith(answer), (arguments, output[:200])
    assert os.waitstatus_to_exitcode(status) == answer.startswith("maze: "), arguments
    assert spent < seconds and megabytes < 1000, arguments


def generous(name, *lines):
    return draw(name, 1_000_000, lines)


def played(drawing, ways):
    """Builds a game with these walks already made, which change no folder."""
    game = drawing.removesuffix(".maze")
    build(drawing, game)
    with editing_saved(game) as saved:
        saved["moves"] = [{"walk": way} for way in ways]
    return game


def boxes(count, *contents):
    lines = ["room hall", " start"]
    for number in range(count):
        lines += [f" room box{number}", "  door out: up", *contents]
    return lines


def ring(size, name=lambda number: f"r{number}", detour="", door=""):
    """Copies of its box can be left in any of the rooms, so a ring of 10 has 10,230 positions."""
    lines = []
    for number in range(size):
        lines += [f"room {name(number)}", f" {door}",
                  f" door on: up {detour} into {name((number + 1) % size)}"]
    return lines + [" room box"]


for maze, length in [("wardrobe", 3), ("lanterns", 3), ("lighthouse", 7)]:
    expect(["solve", MAZES / f"{maze}.maze"], f"The shortest win takes {length} moves.", seconds=1)

# Copies multiply in each of these, and no door leads to the treasure.
nest = [f"{' ' * depth}room {'x' * 255}" for depth in range(2, 90)]
long_doors = [f" door d{number}: up {DETOUR} into hall" for number in range(150)]
for drawing in [
    generous("few", *boxes(2)),
    generous("many", *boxes(90)),
    generous("crowded", *boxes(3000)),
    generous("heavy", *boxes(2, *(f"  door d{number}: up 99" for number in range(50_000)))),
    generous("deep", *boxes(2, *nest)),
    generous("winding", "room z", *boxes(2), *long_doors),
]:
    expect(["solve", drawing], GAVE_UP)
expect(["hint", played("many.maze", ["box0"])], GAVE_UP)

# These have few enough positions, each with nearly 200 rooms and doors. The second takes more work
# than a larger maze would be allowed.
long_nest = [f"{' ' * depth}room {'x' * 255}" for depth in range(165)]
long_names = ring(10, name=lambda number: f"{number:0255}")
expect(["solve", generous("named", *long_names, " start", *long_nest)], UNWINNABLE)
through_all = " ".join(f"through d{number}" for number in range(39))
detours = [f"door d{number}: {DETOUR}" for number in range(39)]
chain = [f"door c{number}: {DETOUR} through c{number + 1}" for number in range(115)]
slow_ring = ring(10, detour=through_all, door="door far: up through c0")
expect(["solve", generous("slow", *slow_ring, " start", "room z", *detours, *chain)], UNWINNABLE)

# Nearly all of this one's time goes on the 20,000 positions before it may give up.
slowest = generous("slowest", *ring(12, door="door far: up through c0"), " start", "room z", *chain)
expect(["solve", slowest], GAVE_UP)

# Size alone is no reason to give up.
corridor = [f"room r{number}\n door on: up into r{number + 1}" for number in range(100_000)]
corridor = ["room porch", " start", " door on: up into r0", *corridor, " door end: up into vault"]
expect(["solve", generous("corridor", *corridor)], "The shortest win takes 100,001 moves.")
links = [f"door d{number}: through d{number + 1}" for number in range(100_000)]
expect(["solve", generous("links", "start", *links)], "The shortest win takes 1 move.")

# The player jumped into a ring long ago. Each undo mustn't search all of it again.
pit = generous("pit", "room edge", " start", " door jump: up into r0", " door win: up into vault",
               *ring(10), *(f"room spare{number}" for number in range(200)))
expect(["hint", played(pit, ["jump"] + ["on"] * 100_000)],
       "You can't win from here. Undo 100,001 moves.")
