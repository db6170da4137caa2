# The Maze of Moving Rooms

This is a puzzle for a parent and a child to make and play on Linux. You draw a maze in a text file,
and the program builds it from real folders and links. A door only knows its directions, such as "up
two rooms and into the garden", so carrying a room somewhere else changes where all its doors lead.
You win by reaching the treasure before your moves run out.

## Your first maze
Build the program with `stet build && cp tmp/main maze`. Then start with one of our drawings, and
build it in a new or empty folder. The program shows you the map.

```console
$ cp mazes/wardrobe.maze ours.maze
$ cat ours.maze
title The Wandering Wardrobe
moves 3

# The door at the back of the wardrobe looks for a garden that isn't there. Not yet.
room house
  room bedroom
    start
    door window: up two rooms, into the castle and into the tower
    door skylight: up three rooms
    door mirror: through the mirror
    room wardrobe
      door back: up two rooms and into the garden

room castle
  room tower
    door slide: up two rooms, into the house and into the bedroom
  room garden
    treasure
$ ./maze build ours.maze game
The Wandering Wardrobe
/
├─ castle/
│  ├─ garden/
│  │  └─ ★ the treasure
│  └─ tower/
│     └─ slide (up 2, into house, into bedroom) → /house/bedroom
└─ house/
   └─ bedroom/  ◀ you are here
      ├─ mirror (into mirror) ✗ wall: it goes round and round
      ├─ skylight (up 3) ✗ wall: it would leave the maze
      ├─ window (up 2, into castle, into tower) → /castle/tower
      └─ wardrobe/
         └─ back (up 2, into garden) ✗ wall: there's no room /house/garden
3 moves left.
```

Carry the wardrobe to the tower, where its back door does find a garden. The rooms are really there,
in game/rooms, so `ls` can look through that door before you walk through it.

```console
$ ./maze carry game wardrobe window
You are in /castle/tower.
  slide (up 2, into house, into bedroom) → /house/bedroom
  wardrobe/
2 moves left.
$ ls game/rooms/castle/tower/wardrobe/back/
treasure.txt
$ ./maze walk game wardrobe
You are in /castle/tower/wardrobe.
  back (up 2, into garden) → /castle/garden
1 move left.
$ ./maze walk game back
You are in /castle/garden.
  ★ the treasure
You found the treasure in 3 moves!
```

Now record how you won, and make a copy for a friend, who can check that it can be won.

```console
$ ./maze record game ours.maze
Recorded a solution of 3 moves.
$ ./maze share ours.maze gift.maze
The solution works. Give gift.maze to a friend!
$ ./maze check gift.maze
The solution reaches the treasure in 3 moves.
```

Next, draw your own maze, or try mazes/lanterns.maze and mazes/lighthouse.maze.

## Drawing a maze
A maze needs a `moves` line, a `start` and a `treasure`, and it may have a `title`. Indent a line to
put it inside a room, with spaces or with tabs but not both. A line that begins with `#` is a
comment.

A door's directions start from its own room, and are made of `up`, `up 2` (or `up two rooms`),
`into ROOM` and `through DOOR`. A name is one word of letters, digits, `-`, `_` or emoji.

## Playing
`./maze play game` gives you a prompt. Each of these also works as a command, as in the example.

| Type | To |
|-|-|
| `walk window` | go through a door, or into a room that's inside yours |
| `carry wardrobe through window` | walk, and take along a room that's inside yours |
| `copy wardrobe through window` | walk, and take along a copy of it |
| `look`, `map` | see your room, or the whole maze |
| `hint` | see the first move of the shortest win, or else how many moves to undo |
| `undo`, `restart` | get back one move, or all of them |

A door is a wall if it would leave the maze, goes round and round, or names a room that isn't
there. Bumping into one costs nothing.

## Solving a maze
`./maze solve ours.maze` shows the shortest win and whether walking alone can win, or says that the
maze can't be won. It builds nothing. It makes no use of a recorded solution, but it refuses a
drawing whose solution is malformed. Between equally short wins, the first move that differs
decides: walk, then carry, then copy; then the room's name; then the way's name, by Unicode code
point.

Copies multiply, so `solve` and `hint` may give up with "there are too many ways to try", and say
how many moves are surely too few. That doesn't mean that the maze can't be won. A search gives up
once both of these are true:
- It has reached more than 20,000 positions, or one with more than 200 rooms and doors.
- It has done 500 million units of work. Trying a move counts about 250, and a carry or a copy adds
  10 for each thing in the maze. Working out where a door leads counts 80, and 4 for each step.

That's about a million tries in a small maze, and is the same on every computer. Most of the mazes
that we tried gave up within 5 seconds and half a gigabyte. One whose doors have very long
directions took 18 to 26 seconds.

## Sharing a maze
`record` writes your winning moves at the end of the drawing, one to a line, in place of any earlier
solution, and keeps your comments. `share` replays them in a freshly built maze, and only if they
win does it save the gift, with the solution scrambled. `check` replays it without showing it.

**Be careful, since checking a stranger's maze can fill the temporary folder.** `check` and `share`
build the maze there, a maze has no largest size, and copies of copies grow quickly. If you stop
either with Ctrl-C, it leaves its folder behind in $TMPDIR or /tmp, for you to delete.

## Opening the rooms yourself
You can open the rooms in a shell, a file manager or an editor whenever you like.

**Your shell** doesn't know about walls, so `cd` through the skylight really does take you out of
the maze. A carry, an undo or a restart that would move or remove the folder that you run it from is
refused whole, so `cd` out of that room first.

**Hidden files,** such as `.directory` or `.treasure.txt.swp`, are ignored. A hidden file is any
ordinary file whose name begins with a dot. It goes along when its room is carried, but a copy
doesn't get it.

**Anything else is a change by hand,** and has to be put back before you play on. That includes a
folder or a link whose name begins with a dot. If such a change is only noticed once a move or an
undo has been made, that counts, and the message begins with "that was done, but". A restart that's
stopped partway begins with "some moves were undone, but". Both exit with 1.

**If you undo a copy that has hidden files in it,** they're kept in a numbered folder in
game/.maze/hidden. A shell or an editor that you left in the copy goes on saving there. So while
such a folder holds anything but hidden files and folders, every command on that game is refused,
and says which one to move it out of. If `look` works and you don't want the hidden files, you can
delete game/.maze/hidden.

**`build` refuses a folder that has anything in it,** except what a cut-short build leaves. Even
with its rooms gone, a game's folder is still in use if its saved game has moves or can't be read,
or if it has kept files from an undone copy.

## What's proved, and what's only tested
The proofs are about the maze in the program's memory, once the drawing and the folders have been
read. Hidden files are no part of it.

**These are proved:**
- Following a door always ends, where our statement of Linux's rules for links says. A door that
  leaves the maze or loops is a wall, and you're always in a room of the maze.
- The map shows just what was read from the folders, each thing under its own room, and each door
  with where it leads or as a wall. So does the view of your room.
- A move is legal exactly when the game isn't won, a move is left, the way is open, and any room
  that you take is inside yours and wouldn't go inside itself or onto something of its name. You
  never get more moves than the allowance.
- A carry or a copy brings all that's in the room, with the same directions on every door, and
  changes nothing else.
- An illegal move changes nothing and writes no file. A move or an undo is also refused without
  writing if the folders, as it read them, had been changed by hand, and one that's refused for
  where your shell is has written nothing. Opening the game may first tidy up after a crash or an
  unfinished undo, though.
- An undo that succeeds gives back the exact game from before the last move, and a restart that
  succeeds gives back the game as it was drawn.
- Moving an undone copy's hidden files to .maze/hidden removes and replaces no file.
- `build` saves a game only if it found none there, or read one that has no moves.
- `solve` and `hint` only read files, apart from `hint` taking the game's lock. A search that gave
  up never gives a win, a hint or "can't be won".

**These are checked on every call,** and it's proved that the checks can't be skipped:
- Before and after a move or an undo, what was last read from the folders has to match the game.
- `record` and `share` read their text back before they save it. It has to be the same maze with
  the same solution, which has to win within the allowance.
- The win behind an answer of `solve` or `hint` is played by the rules, and has to reach the
  treasure within the allowance.

**The rest is only tested,** including that:
- Drawings, links and commands are read rightly, and the other words that are printed are right.
- Our rules for links are really Linux's, and the real folders are read and changed as they should
  be. Random games are compared with the kernel's own answers, and with `mv` and `cp -a`.
- A crash, a power cut, a full disk or a second command never leaves half a move, and the next
  command finds the game as the last one left it.
- A command that meets a newly saved file or a room that won't move changes nothing, or says what
  was done. A command is refused from just the folders that it would move.
- Hidden files, and nothing else, are ignored, and undo removes nothing of yours. The exception is
  a change to a copy's door or treasure in the instant before that's removed, which is lost.
- What `record` leaves can be shared, your comments are kept, and a refused drawing is untouched.
- "Shortest", "can't win", "can't be won", "surely too few", ties and the fewest undos are right.
  On generated mazes, the answers are compared with trying every game of up to four moves.
- After one hint, the next ones lead on to the treasure. A search gives up when it should, and the
  tests' own mazes stay within limits on time and memory.

## Changing the program
Run `stet test --scripts` and `stet prove` to check a change. NOTES.md has the rules to keep. The
rules of play are in src/game.stet, and src/session.stet is the way into a game on disk. The tests
in src/commands run whole commands on a simulated machine, and those in test/ run the built program.
