# The Maze of Moving Rooms

A puzzle for Linux, built from real folders and relative links. A door only knows its directions,
such as "up two rooms and into the garden", so carrying a room somewhere else changes where all its
doors lead.

    stet build && cp tmp/main maze
    cp mazes/wardrobe.maze ours.maze
    ./maze build ours.maze game

```
The Wandering Wardrobe
/
├─ castle/
│  ├─ garden/
│  │  └─ ★ the treasure
│  └─ tower/
│     └─ slide (up 2, into house, into bedroom) → /house/bedroom
└─ house/
   └─ bedroom/  ◀ you are here
      ├─ mirror (into mirror) ✗ wall: it goes round and round
      ├─ skylight (up 3) ✗ wall: it would leave the maze
      ├─ window (up 2, into castle, into tower) → /castle/tower
      └─ wardrobe/
         └─ back (up 2, into garden) ✗ wall: there's no room /house/garden
3 moves left.
```

## Playing
`./maze play game` gives you a prompt. Reach the treasure before your moves run out.

| Type | To |
|-|-|
| `walk window` | go through a door, or into a room that's inside yours |
| `carry wardrobe through window` | walk, and take along a room that's inside yours |
| `copy wardrobe through window` | walk, and take along a copy of it |
| `look`, `map` | see your room, or the whole maze |
| `undo`, `restart` | get back one move, or all of them |

Each is a command too, and the rooms are really there, in game/rooms:

    ./maze carry game wardrobe window
    ls game/rooms/castle/tower/wardrobe/back/
    ./maze walk game wardrobe
    ./maze walk game back

A door is a wall if it would leave the maze, goes round and round, or names a room that isn't
there. Bumping into one costs nothing. Your shell doesn't know about walls, so `cd` through the
skylight really does take you out of the maze. And `cd` out of a room before you carry it, or undo
the move that brought it, or you'll be told that access is denied.

Next, try mazes/lanterns.maze and mazes/lighthouse.maze.

## Drawing a maze
Indent a line to put it inside a room, with spaces or with tabs but not both. A maze needs `moves`,
a `start` and a `treasure`.

    title Our First Maze
    moves 2

    # A line like this is a comment.
    room hall
      start
      room cupboard
        door secret: up two rooms and into the garden
    room garden
      treasure

Directions start from the door's own room, and are made of `up`, `up 2` (or `up two rooms`),
`into ROOM` and `through DOOR`. A name is one word of letters, digits, `-`, `_` or emoji.

## Sharing it
Win your maze, record how, and share it:

    ./maze record game ours.maze
    ./maze share ours.maze gift.maze
    ./maze check gift.maze

`record` writes your moves at the end of the drawing, one to a line, in place of any earlier
solution, and keeps your comments. `share` replays them in a freshly built maze, and only if they
win does it save gift.maze, with the solution scrambled. Your friend can `check` that it can be won
without seeing how.

**Careful: checking a stranger's maze can fill the temporary folder.** `check` and `share` build the
maze there, a maze has no largest size, and copies of copies grow quickly.

## What's proved, and what isn't
The proofs start from the maze as the program holds it in memory, once the drawing and the folders
have been read.

Proved:
- **Doors.** Following a door always ends, and ends where our statement of Linux's rules for links
  says. A door that leaves the maze or loops is a wall, and the player is always in a room of the
  maze.
- **The map** has a line for everything that was read from the folders and for nothing else, each
  under its own room, and shows every door with where it leads or as a wall. `look`, a move, `undo`
  and `restart` do the same for the player's room.
- **Moves.** The rules accept a move exactly when the game isn't won, a move is left, the way is
  open, and any room that comes along is inside yours and wouldn't go inside itself or onto
  something of its name. Nobody gets more moves than the allowance. A move that the rules refuse
  changes nothing in the game, and writes no file, though opening the game first tidies up after
  any crash.
- Carrying or copying a room brings all that's in it, with the same directions on every door, and
  changes nothing else.
- **Undo,** when it succeeds, gives back the game from before the last move: the exact tree, the
  player's room and the moves left. A `restart` that succeeds gives back the game as it was drawn.
  If the folders that were read aren't the game's tree, undo refuses before it writes anything.

Checked on every call, and it's proved that these checks can't be skipped:
- Before a move or an undo, and after it, the tree that was last read from the folders has to be
  exactly the game's.
- Before `record` saves its text, it reads it back. That has to give the same title, rooms, doors,
  treasures, start and allowance, with the game's moves as the solution, and they have to win it.
- Before `share` saves its text, it reads it back. That has to give the same maze and solution as
  the file that you named, and the solution has to replay to the treasure, within the allowance.

Only tested:
- That what you type reaches the right rule, so that `undo`, say, undoes and doesn't restart.
- That our rules for links are really Linux's, and that the folders are read, and read again after
  each change, as they really are. Random games are compared with the kernel's own answers, for the
  doors on the map and in each room, and with `mv` and `cp -a`. They win, run out of moves, undo,
  restart, play on, record and share. Their undos are compared down to the inode numbers.
- That a legal move, an undo, `record` and `share` go through on disk, and that the next command
  finds the game as the last one left it.
- That a crash, a power cut, a full disk or a second command never leaves half a move.
- That undo doesn't remove a file, folder or link of yours, even one that you put in a copy while
  it's being undone, or after a crash. Such a thing is kept in the game's .maze/undone.
- That the file that `record` leaves can be shared, that both commands keep your comments, and that
  a drawing that `record` refuses is untouched. Generated mazes vary the names, rooms, doors, moves
  and layout.
- Reading drawings and link targets, and the rest of what's printed, such as the map's words for a
  room or a treasure, a door's directions, why it's a wall, "you are here" and the count of moves.
