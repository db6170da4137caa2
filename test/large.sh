#!/bin/sh
# Builds, plays, records and shares a large maze.
set -e

# The box holds 2,000 rooms, and a nest of rooms whose path is longer than Linux takes in one call.
{
  printf 'moves 1\nroom vault\n treasure\nroom hall\n start\n door out: up into vault\n room box\n'
  for number in $(seq 2000); do printf '  room r%s\n   door back: up\n' "$number"; done
  for depth in $(seq 2 30); do printf '%*sroom %0250d\n' "$depth" '' 0; done
} > large.maze
"$PROGRAM" build large.maze large > before
for verb in carry copy; do
  "$PROGRAM" "$verb" large box out | grep 'found the treasure'
  "$PROGRAM" undo large
  "$PROGRAM" map large | cmp - before
done

# A hidden file in each room of the copy is kept, down to the bottom of the nest.
"$PROGRAM" copy large box out > /dev/null
python3 -c '
import os
for _, _, _, room in os.fwalk("large/rooms/vault/box"):
    os.close(os.open(".directory", os.O_CREAT, 0o644, dir_fd=room))'
"$PROGRAM" undo large
"$PROGRAM" map large | cmp - before
test "$(find large/.maze/hidden -name .directory | wc -l)" -eq 2030

# The same maze, with a tab for each space of its indents.
sed ':again; s/^\(\t*\) /\1\t/; t again' large.maze > tabbed.maze
"$PROGRAM" carry large box out
"$PROGRAM" record large tabbed.maze
"$PROGRAM" share tabbed.maze large-gift.maze
