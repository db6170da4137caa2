# Notes

## Open questions
None.

## Rules that must always hold
1. The map always agrees with where the real links lead.
2. A door that would leave the maze or loop forever is a wall, so I'm always in a room of the maze.
3. Carrying or copying a room loses nothing in it, and never changes the directions on a door.
4. I never get more moves than the maze allows, and a move that's refused changes nothing.
5. Undo gives me back the exact tree.
6. A maze is shared only after its recorded solution has replayed to the treasure.
7. A crash never leaves half a move, and undo never removes anything that I've left in a room.
8. Whenever `record` says that it has recorded my solution, the file that it leaves is the same
   maze, with that solution, and can be shared.
9. If `record` refuses, my drawing is untouched.
10. A win that `solve` shows really wins when I play it. If I keep doing what the hints say, I reach
    the treasure within the allowance.
11. "Shortest", "can't win" and "can't be won" are always true. A search that gave up never passes
    for one of them.
12. `solve` and `hint` change nothing in my drawing or my game.
13. Looking at the rooms in a file manager never changes where a door leads, or how many moves I
    have left.
14. Any change by hand is noticed, except to a hidden file: an ordinary file whose name begins with
    a dot.
15. Nothing of mine but a hidden file is put away without my being told.
16. `build` never replaces a game that has moves.
17. A command that's refused changes nothing, unless it says what was done or the disk failed.

## Other rules
- The player carries a room that's directly inside their own, one step a move, as
  `mv ROOM WAY/ && cd WAY` would.
- Without a door, the player walks into an inner room, but never out.
- A door that leaves the maze stays a real link, since carrying its room may bring it back inside.
  The program never follows it out.
- A maze has no largest size.
- Linux follows at most 40 links in a path, so a door that needs more is a wall, as a loop is.
- A door that steps outside the maze is a wall even if it would come back, and so is an absolute link.
- The top of the maze, `/`, is a room too. Lines that aren't inside a room belong to it.
- A room can't be carried or copied into itself, or to a room that has something of its name.
- A maze may have several treasures, and any of them wins. After a win there are no more moves,
  but undo works.
- The exact tree means every name, kind of file, link target and treasure, apart from hidden files.
  Undo doesn't put back folders' times, and a copy gets new times and the usual permissions.
- If the folders were changed by hand, even by one extra file, `map` shows them as they are. `look`,
  `hint`, moves and undo list the differences, and are refused until those are put back. Hidden files
  are neither shown nor listed.
- If something other than a hidden file is saved in a copy while it's being undone, or after that
  was cut short, it's kept in the game's .maze/undone. Every command on that game says so, and is
  refused until it's moved out. Only a change to a door or a treasure, in the instant before that's
  removed, can be lost.
- A copy doesn't get the original's hidden files, which are no part of the maze.
- An undone copy's hidden files are kept without a word, in their folders, under the lowest free
  number in .maze/hidden, which the program never empties. What's put beside those numbered folders
  isn't looked at.
- A move or an undo that fails because of the disk may still have been made, whole. `look` tells.
- `restart` undoes one move at a time, so one that's interrupted leaves some moves made. If it
  only meets trouble once the last move is undone, it says "that was done, but".
- A file error that comes once a room has moved, or partway through a restart, begins with what was
  done too. Like any file error, it ends the prompt.
- The program can't tell where a shell is if its path has more than 4,095 bytes, and the runtime
  prints a line to say so. It's then taken to be in any moving room that holds so long a path.
- While hidden files wait in .maze/undone to be put away, a command that would do that from a shell
  in there is refused, as it is from a room that has to move.
- `build` needs a new or empty folder, without even a hidden file. `share` never replaces a file.
- `record` refuses moves that don't win the drawing as it's now written.
- `record` indents each move with two spaces, or with one tab if the drawing has tabs. It saves with
  Linux's line ends and no byte-order mark.
- Comments stay in a shared maze, so they can hold hints.
- Capitals matter in names. A name can't begin with `-`, or be the, and, then, into or through.
- Names that only look alike, such as ❤ and ❤️, are different names, as they are to Linux.
- A drawing is indented with spaces or with tabs, and not both. Comments and empty lines don't count.
- `solve` says that walking alone wins only if it does so within the allowance. It never gives up on
  that question.
- When `hint` gives up, the moves that are surely too few count from where the player stands. If it
  was already looking for how many to undo, they're all the moves that are left.
- After a crash, `hint` answers for the game as the next command will find it, and leaves the
  tidying up to that command.
- A command exits with 1 if it's refused or fails, and with 2 for a wrong command line.
