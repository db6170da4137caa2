#!/bin/sh
# Plays README.md's example, and checks the mazes that come with a solution.
set -e
mazes=$(dirname "$0")/../mazes

cp "$mazes/wardrobe.maze" ours.maze
"$PROGRAM" build ours.maze game
"$PROGRAM" carry game wardrobe window
test -f game/rooms/castle/tower/wardrobe/back/treasure.txt
"$PROGRAM" walk game wardrobe
"$PROGRAM" walk game back
"$PROGRAM" record game ours.maze
"$PROGRAM" share ours.maze gift.maze

mkdir temporary
for maze in gift.maze "$mazes/lanterns.maze" "$mazes/lighthouse.maze"; do
  TMPDIR=$PWD/temporary "$PROGRAM" check "$maze"
done
rmdir temporary
