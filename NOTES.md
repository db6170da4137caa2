# Notes

## Open questions
- Which rooms can the player carry? The spec doesn't say. Here it's any room directly inside the
  player's own, and the player takes it one step, as `mv ROOM WAY/ && cd WAY` would.
- Can the player walk without a door? Here, into a room inside their own, but never out of one.
  Otherwise the treasure could always be reached without a door.
- Is a door that leaves the maze still a real link? Here it is, since carrying its room may bring
  it back inside. The program never follows it out, but a shell's `cd` will.

## Rules that must always hold
1. The map always agrees with where the real links lead.
2. A door that would leave the maze or loop forever is a wall, so I'm always in a room of the maze.
3. Carrying or copying a room loses nothing in it, and never changes the directions on a door.
4. I never get more moves than the maze allows, and a move that's refused changes nothing.
5. Undo gives me back the exact tree.
6. A maze is shared only after its recorded solution has replayed to the treasure.
7. A crash never leaves half a move, and the game never removes anything that I put in a room.
