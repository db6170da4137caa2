# The Maze of Moving Rooms

A puzzle for Linux, built from real folders and relative links. A door only knows its directions,
such as "up two rooms and into the garden", so carrying a room somewhere else changes where all its
doors lead.

    stet build && cp tmp/main maze
    cp mazes/wardrobe.maze ours.maze
    ./maze build ours.maze game

```
The Wandering Wardrobe
/
├─ castle/
│  ├─ garden/
│  │  └─ ★ the treasure
│  └─ tower/
│     └─ slide (up 2, into house, into bedroom) → /house/bedroom
└─ house/
   └─ bedroom/  ◀ you are here
      ├─ mirror (into mirror) ✗ wall: it goes round and round
      ├─ skylight (up 3) ✗ wall: it would leave the maze
      ├─ window (up 2, into castle, into tower) → /castle/tower
      └─ wardrobe/
         └─ back (up 2, into garden) ✗ wall: there's no room /house/garden
3 moves left.
```

`build` needs a new or empty folder. What a cut-short build leaves, which never has moves, may be
built over. Even with its rooms gone, a game's folder is still in use if its saved game has moves or
can't be read, or if it has kept files from an undone copy.

## Playing
`./maze play game` gives you a prompt. Reach the treasure before your moves run out.

| Type | To |
|-|-|
| `walk window` | go through a door, or into a room that's inside yours |
| `carry wardrobe through window` | walk, and take along a room that's inside yours |
| `copy wardrobe through window` | walk, and take along a copy of it |
| `look`, `map` | see your room, or the whole maze |
| `hint` | see the first move of the shortest win, or else how many moves to undo |
| `undo`, `restart` | get back one move, or all of them |

Each is a command too, and the rooms are really there, in game/rooms:

    ./maze carry game wardrobe window
    ls game/rooms/castle/tower/wardrobe/back/
    ./maze walk game wardrobe
    ./maze walk game back

A door is a wall if it would leave the maze, goes round and round, or names a room that isn't
there. Bumping into one costs nothing. Your shell doesn't know about walls, so `cd` through the
skylight really does take you out of the maze. A carry, an undo or a restart that would move or
remove the folder that you run it from is refused whole, so `cd` out of that room first.

Next, try mazes/lanterns.maze and mazes/lighthouse.maze.

### Hidden files
Open the rooms in a file manager or an editor whenever you like. The game ignores the hidden files
that those leave behind, such as `.directory`, `.DS_Store` or `.treasure.txt.swp`. That's any
ordinary file whose name begins with a dot, in any room.

A hidden file goes along when its room is carried, but a copy doesn't get it. If you undo a copy
that has some in it, they're kept in a numbered folder in game/.maze/hidden. A shell or an editor
that you left in the copy goes on saving there. So while such a folder holds anything but hidden
files and folders, every command on that game is refused, and says which one to move it out of. If
`look` works and you don't want the hidden files, you can delete game/.maze/hidden.

Anything else is a change by hand, and has to be put back before you play on: a file with any other
name, and a folder or a link, even one whose name begins with a dot.

If such a change is only noticed once a move or an undo has been made, that counts, and the message
begins with "that was done, but". A restart that's stopped partway begins with "some moves were
undone, but". Both exit with 1.

## Drawing a maze
Indent a line to put it inside a room, with spaces or with tabs but not both. A maze needs `moves`,
a `start` and a `treasure`.

    title Our First Maze
    moves 2

    # A line like this is a comment.
    room hall
      start
      room cupboard
        door secret: up two rooms and into the garden
    room garden
      treasure

Directions start from the door's own room, and are made of `up`, `up 2` (or `up two rooms`),
`into ROOM` and `through DOOR`. A name is one word of letters, digits, `-`, `_` or emoji.

## Solving it
`./maze solve ours.maze` finds the shortest win, or says that the maze can't be won. It builds
nothing, and ignores any recorded solution.

    The shortest win takes 3 moves. The maze allows 3.
      carry wardrobe through window
      walk wardrobe
      walk back
    Walking alone can't win in 3 moves.

Between equally short wins, the first move that differs decides: walk, then carry, then copy; then
the room's name; then the way's name, by Unicode code point.

Copies multiply, so `solve` and `hint` may give up with "there are too many ways to try", and say
how many moves are surely too few. That doesn't mean that the maze can't be won. A search gives up
once both of these are true:
- It has reached more than 20,000 positions, or one with more than 200 rooms and doors.
- It has done 500 million units of work. Trying a move counts about 250, and a carry or a copy adds
  10 for each thing in the maze. Working out where a door leads counts 80, and 4 for each step.

That's about a million tries in a small maze, and is the same on every computer. The mazes that we
tried gave up within 5 seconds and half a gigabyte.

## Sharing it
Win your maze, record how, and share it:

    ./maze record game ours.maze
    ./maze share ours.maze gift.maze
    ./maze check gift.maze

`record` writes your moves at the end of the drawing, one to a line, in place of any earlier
solution, and keeps your comments. `share` replays them in a freshly built maze, and only if they
win does it save gift.maze, with the solution scrambled. Your friend can `check` that it can be won
without seeing how.

**Careful: checking a stranger's maze can fill the temporary folder.** `check` and `share` build the
maze there, a maze has no largest size, and copies of copies grow quickly.

## What's proved, and what isn't
The proofs start from the maze as the program holds it in memory, once the drawing and the folders
have been read. Below, the "tree" is all its rooms, doors and treasures. Hidden files are no part of
it, or of what's in a room.

Proved:
- **Doors.** Following a door always ends, and ends where our statement of Linux's rules for links
  says. A door that leaves the maze or loops is a wall, and the player is always in a room of the
  maze.
- **The map** has a line for everything that was read from the folders and for nothing else, each
  under its own room, and shows every door with where it leads or as a wall. `look`, a move, `undo`
  and `restart` do the same for the player's room.
- **Moves.** The rules accept a move exactly when the game isn't won, a move is left, the way is
  open, and any room that comes along is inside yours and wouldn't go inside itself or onto
  something of its name. Nobody gets more moves than the allowance.
- A move that those rules refuse changes nothing and writes no file. If the folders that were read
  had been changed by hand, a move or an undo is refused before it writes anything. One that's
  refused for where your shell is has written nothing either, though finding your shell is only
  tested. In each case, opening the game may first tidy up after a crash or an unfinished undo.
- Carrying or copying a room brings all that's in it, with the same directions on every door, and
  changes nothing else.
- **Undo,** when it succeeds, gives back the game from before the last move: the exact tree, the
  player's room and the moves left. A `restart` that succeeds gives back the game as it was drawn.
- Moving an undone copy's hidden files to .maze/hidden removes and replaces no file. That the rest
  of the undo spares them is only tested.
- **`build`** saves a game only if it found none there, or read one that has no moves.
- **`solve` and `hint`** only read files, though `hint` also takes the game's lock. If the search
  gives up they're refused for that, and never give a win, a hint or "can't be won".

Checked on every call, and it's proved that these checks can't be skipped:
- Before a move or an undo, and after it, the tree that was last read from the folders has to be
  exactly the game's. The second check comes once the room has moved, so the move counts even if
  that fails.
- Before `record` saves its text, it reads it back. That has to give the same title, rooms, doors,
  treasures, start and allowance, with the game's moves as the solution, and they have to win it.
- Before `share` saves its text, it reads it back. That has to give the same maze and solution as
  the file that you named, and the solution has to replay to the treasure, within the allowance.
- Before `solve` gives a win, it's played by the rules, and has to reach the treasure within the
  allowance. So does a win that follows from a hint's move, or from its undos.

Only tested:
- That what you type reaches the right rule, so that `undo`, say, undoes and doesn't restart.
- That our rules for links are really Linux's, and that the folders are read, and read again after
  each change, as they really are. Random games are compared with the kernel's own answers, for the
  doors on the map and in each room, and with `mv` and `cp -a`. They win, run out of moves, undo,
  restart, play on, record and share. Their undos are compared down to the inode numbers.
- That a legal move, an undo, `record` and `share` go through on disk, and that the next command
  finds the game as the last one left it.
- That a carry, a copy, an undo or a restart during which you save a file either changes nothing or
  says what was done. A file is saved before each of its file operations in turn.
- That a room that won't move, such as a read-only one, leaves the saved game as it was, so that
  moving it by hand afterwards is noticed.
- That a command is refused whole from the folders that it would move, and works from all others.
- That a crash, a power cut, a full disk or a second command never leaves half a move.
- That undo doesn't remove a file, folder or link of yours, even one that you put in a copy while
  it's being undone, or after a crash. Such a thing is kept in the game's .maze/undone, and you're
  told. Hidden files go to .maze/hidden without a word, and you're told of anything but a folder
  that's saved beside them at the end of the undo or later. A change to a copy's door or treasure,
  in the instant before that's removed, is lost.
- That hidden files, and nothing else, are ignored. A game in which they keep coming and going has
  to print just what one without them does, even after a crash.
- That the file that `record` leaves can be shared, that both commands keep your comments, and that
  a drawing that `record` refuses is untouched. Generated mazes vary the names, rooms, doors, moves
  and layout.
- That "shortest", "can't win", "can't be won", "surely too few" and the fewest undos are true, and
  how ties go. The search has its own quicker version of the rules. On generated mazes, that's
  compared with the real rules move by move, and the answers with trying every game of up to four
  moves.
- That after one hint, the next ones lead on to the treasure and don't give up.
- When a search gives up, and the time and memory that it takes.
- Reading drawings and link targets, and the rest of what's printed, such as the map's words for a
  room or a treasure, a door's directions, why it's a wall, "you are here" and the count of moves.
