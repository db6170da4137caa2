# Notes

## Open questions
None.

## Rules that must always hold
1. The map always agrees with where the real links lead.
2. A door that would leave the maze or loop forever is a wall, so I'm always in a room of the maze.
3. Carrying or copying a room loses nothing in it, and never changes the directions on a door.
4. I never get more moves than the maze allows.
5. A command that's refused changes nothing, unless it says what was done or the disk failed. Even a
   crash never leaves half a move.
6. Undo gives me back the exact tree.
7. Undo never removes anything that I've left in a room, and puts nothing of mine but a hidden file
   away without telling me.
8. Any change by hand is noticed, except to a hidden file: an ordinary file whose name begins with a
   dot. So looking at the rooms in a file manager never changes where a door leads, or how many
   moves I have left.
9. `build` never replaces a game that has moves.
10. Whenever `record` says that it has recorded my solution, the file that it leaves is the same
    maze, with that solution, and can be shared. If it refuses, my drawing is untouched.
11. A maze is shared only after its recorded solution has replayed to the treasure.
12. What `solve` and `hint` say is true. A win that's shown really wins when I play it, and if I
    keep doing what the hints say, I reach the treasure within the allowance. "Shortest", "can't
    win" and "can't be won" are always true, and a search that gave up never passes for one of
    them.
13. `solve` and `hint` change nothing in my drawing or my game.

## Other rules

### Drawings
- The top of the maze, `/`, is a room too. Lines that aren't inside a room belong to it.
- A maze may have several treasures, and any of them wins.
- Names are compared as Linux compares them, so capitals matter, and ❤ and ❤️ are different names. A
  name can't begin with `-`, or be the, and, then, into or through.
- Comments and empty lines may be indented in any way.

### Doors and moves
- Linux follows at most 40 links in a path, so a door that needs more is a wall, as a loop is.
- A door that steps outside the maze is a wall even if it would come back, and so is an absolute
  link. Such a door stays a real link, since carrying its room may bring it back inside, but the
  program never follows it out.
- Without a door, the player never walks out of a room.
- A carry takes a room that's directly inside the player's own. Where the way leads is worked out
  before anything moves. The room is put down there, and the player arrives there, even if the way
  led through the carried room and so no longer leads there.
- A room can't be carried or copied into itself, or to a room that has something of its name.
- After a win there are no more moves, but undo works.
- The exact tree means every name, kind of file, link target and treasure, apart from hidden files.
  Undo doesn't put back folders' times, and a copy gets new times and the usual permissions.

### Your own files and your shell
- After a change by hand, `map` shows the folders as they are. `look`, `hint`, moves and undo list
  the differences when they refuse.
- If something other than a hidden file is saved in a copy while it's being undone, or after that
  was cut short, it's kept in the game's .maze/undone. Every command on that game says so, and is
  refused until it's moved out. Only a change to a door or a treasure, in the instant before that's
  removed, can be lost.
- An undone copy's hidden files stay in their folders, under the lowest free number in .maze/hidden,
  which the program never empties. What's put beside those numbered folders isn't looked at.
- While hidden files wait in .maze/undone to be put away, a command that would do that from a shell
  in there is refused, as it is from a room that has to move.
- The program can't tell where a shell is if its path has more than 4,095 bytes, and the runtime
  prints a line to say so. It's then taken to be in any moving room that holds so long a path.

### Failures
- A command exits with 1 if it's refused or fails, and with 2 for a wrong command line.
- A move or an undo that fails because of the disk may still have been made, whole. `look` tells.
- `restart` undoes one move at a time, so one that's interrupted leaves some moves made. If it only
  meets trouble once the last move is undone, it says "that was done, but".
- A file error ends the prompt. If it comes once a room has moved, or partway through a restart, its
  message begins with what was done.

### Solving and sharing
- `solve` says that walking alone wins only if it does so within the allowance. It never gives up on
  that question.
- When `hint` gives up, the moves that are surely too few count from where the player stands. If it
  was already looking for how many to undo, they're all the moves that are left.
- After a crash, `hint` answers for the game as the next command will find it, and leaves the
  tidying up to that command.
- `record` refuses moves that don't win the drawing as it's now written.
- `record` indents each move with two spaces, or with one tab if the drawing has tabs. It saves with
  Linux's line ends and no byte-order mark.
- `share` never replaces a file. Comments stay in a shared maze, so they can hold hints.
