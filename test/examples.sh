#!/bin/sh
# Runs README.md's example as it's shown, and checks the mazes that come with a solution.
set -e
project=$(cd "$(dirname "$0")/.." && pwd)
cp -R "$project/mazes" mazes
cp "$PROGRAM" maze

awk '/^```/ { is_example = /console/; next } is_example' "$project/README.md" > shown
sed -n 's/^\$ //p' shown > commands
while read -r command; do
  echo "\$ $command"
  sh -c "$command" < /dev/null
done < commands > printed
diff shown printed
test -f game/rooms/castle/tower/wardrobe/back/treasure.txt

mkdir temporary
for maze in gift.maze mazes/lanterns.maze mazes/lighthouse.maze; do
  TMPDIR=$PWD/temporary ./maze check "$maze"
done
rmdir temporary
