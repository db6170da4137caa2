# Reviews

## 2027-01-08, at 14c6f83
Two small bugs. Each needs a file to be saved during the few milliseconds that a command takes.

### Bugs
Both begin with `maze build mazes/wardrobe.maze game`.

**1. A carry is refused, and yet it's made and costs a move.**
- Input: `maze carry game wardrobe window`, and create game/rooms/notes.txt while it runs. Then
  remove that file, and run `maze look game`. To get time for that, run the carry under
  `strace -f -e inject=renameat2:delay_enter=2000000`.
- Right answer: the carry succeeds, or it's refused and leaves the player in /house/bedroom with 3
  moves. By rule 4 in NOTES.md, a move that's refused changes nothing. The only exception given is
  a failure of the disk.
- What it did: it exited with 1 and the usual refusal, "the rooms were changed by hand, so put them
  back to play on: rooms/notes.txt is extra". Then `look` said "You are in /castle/tower" and "2
  moves left". While the file was there, `map` had the player in the bedroom, and listed the game's
  own carry as a change by hand to put back. With no strace, and the file saved at a random time in
  the first 6 ms, 34 of 300 carries were refused and made.

**2. An ordinary file that's saved during an undo is put among the hidden files, without a word.**
- Input: `maze copy game wardrobe window`, and create `.directory` in the copy. Have a shell in the
  copy write story.txt late in `maze undo game`. To get time for that, run the undo under
  `strace -f -e inject=renameat2:delay_enter=2000000:when=2`.
- Right answer: by NOTES.md, what's saved in a copy while it's being undone, other than a hidden
  file, is kept in .maze/undone, and every command says so until it's moved out.
- What it did: the file was saved in .maze/undone, but ended up as .maze/hidden/1/story.txt. The
  undo exited with 0, and no command mentioned it. README.md says that .maze/hidden can be deleted
  at any time. With no strace, and timed as above, this happened in 5 of 300 undos.

### For the owner to decide
README.md or NOTES.md names each of these gaps. I saw each one, and each could hurt a user.
- **Is .maze/hidden really safe to delete?** If a copy has a hidden file, a shell that's left in it
  goes on working after the undo, and all that it saves lands there unreported. This needs no luck
  with timing. An editor's unsaved work goes there too, and so does a diary whose name has a dot
  in front.
- **Should `check` limit a maze's size?** A 4 KB drawing, whose solution copies each of 20 rooms
  into all the later ones, made 139,000 folders and links (273 MB) in 30 s and was still going.
  Ctrl-C left them all in the temporary folder, which README.md doesn't mention.
- **May undo lose a last-instant change to a copy's treasure?** With the removal delayed by strace,
  a line that was added to treasure.txt was deleted with it, and the undo exited with 0.

### Wording that's a little off
- README.md says that `solve` ignores any recorded solution. If the solution is cut short or
  mistyped, `solve` refuses the drawing and names the line, as `build` and `record` do.
- NOTES.md says that a carry is as `mv ROOM WAY/ && cd WAY`. With `door out: into box, up 2, into
  vault`, `carry box out` arrives in the vault, where that `cd` would fail.

### Tried, with nothing else found
- 6,000 random mazes with awkward names, against a separate model: `solve` and its ties, 100,000
  hints, moves, undo, restart, `record` and `check`, with hidden files added at every turn. The
  folders and the map agreed with the model, and its open doors with the kernel.
- 2,382 kills, full disks and I/O errors, at the file calls of a copy, a carry, an undo and a
  restart. None left half a move, or lost a hidden file.
- Hidden files named `...`, with a line break, with 255 bytes or not in UTF-8, a hard link, and
  200,000 in one room. Folders, links and pipes with a dot, and a treasure renamed to have one.
- 4,000 drawings with odd spaces, line ends and stray solutions, through `record` and `share`.
- A game and a drawing reached by links, a drawing or a game inside a game, a game.json cut short,
  the map piped into `play`, 120 commands at once, and a crash with a path of over 4,096 bytes.
- A 2,500-room maze with a 742-move win, a restart after 1,000 carries, and an allowance of a
  trillion. No single move, hint, solve, check or restart took over 3 s.

Not tried: playing as a user other than root, or a real power cut.

## 2027-01-08, second review, at 835740d
Two small bugs. Neither needs luck with timing, and neither loses a file.

### Bugs
**1. After a carry is denied, moving that room by hand goes unnoticed and costs a move.**
- Input: the carry is denied because the shell is in the room, as README.md warns.

      maze build mazes/wardrobe.maze game
      (cd game/rooms/house/bedroom/wardrobe && maze carry ../../../.. wardrobe window)
      mv game/rooms/house/bedroom/wardrobe game/rooms/castle/tower/
      maze look game

- Right answer: `look` is refused with "the rooms were changed by hand", as it is without the denied
  carry. By rules 4 and 14 in NOTES.md, a refused move changes nothing, and any change by hand is
  noticed. Nothing crashed here, and the disk didn't fail.
- What it did: the carry exited with 1, but `look` exited with 0 and said "You are in /castle/tower"
  and "2 moves left". Putting the wardrobe back then counted as a change by hand, and `undo` was
  refused. Likewise, after a denied undo of a copy, `rm -r` of the copy went unnoticed and gave a
  move back. With a `look` between the carry and the `mv`, the answer is right.

**2. `solve` and `hint` can take 26 seconds to give up.**
- Input: `maze solve` on the drawing that this Python prints, or `maze hint` once it's built. It has
  187 rooms and doors, in 1.2 MB. It's contrived, so only a stranger's maze is likely to do this.

      print("moves 20\nroom vault\n treasure\nroom p\n room d")
      for i in range(155): print(f"door c{i}:", "into p into d up 2 " * 400, f"through c{i+1}")
      print("room hall\n start\n door c0: up through c0")
      for i in range(9): print(f" room box{i}\n  door out: up\n  door c0: up through c0")

- Right answer: the ticket for `solve` (1d48562) says that giving up comes within about ten seconds.
  README.md reports 5 seconds for the mazes that were tried.
- What it did: each gave up after 26 s of processor time. The "slowest" maze of test/search.py took
  2.3 s on the same machine.

### For the owner to decide
- **Should a `restart` that's denied still take back some moves?** Win the wardrobe maze, and run
  `restart` from a shell in the wardrobe. It says only that access is denied, but two of the three
  moves are undone, so the win can't be recorded. NOTES.md allows this for one that's interrupted.
  At the prompt, a carry that's denied in this way ends `play`.
- **Should `record` change a read-only drawing?** Run as root, it replaced one with mode 444. A hard
  link to that drawing kept the old text.
- **Should `build` take a folder that holds only .maze?** NOTES.md says that it needs an empty one.
  With a won game's rooms/ moved elsewhere, `build` replaced its saved drawing and moves without a
  word. It also deletes whatever is in .maze/scratch.

### Tried, with nothing else found
- Carry, copy, undo and restart from every folder of a game, by relative and absolute paths, inside
  and outside the temporary folder. Commands from a deleted folder, and with odd values of TMPDIR.
- 14,400 links made by hand, with `.`, doubled or trailing slashes, and files on the way. The map
  agreed with the kernel on all of them.
- Names and titles with joined emoji, flags, Persian, Thai, or the program's own words. Of the emoji
  that I tried, only the keycaps for # and * are refused as names.
- A game that's rebuilt under an open prompt, or copied by `cp -al` or `tar`. Drawings from pipes,
  a gift cut short at every byte, and 100 races each of three builds and of three shares.
- The prompt on a terminal, with Ctrl-C and Ctrl-D, and 20,000 lines of junk through a pipe.
- 2,100 commands while hidden files were being made, renamed and removed, on ext4 and on tmpfs.
- Rooms 1,100 deep, with a limit of 1,024 open files. A restart after 200 carries among 400 rooms
  took 5 s, and after 400 carries among 900 rooms it took 33 s.

Still not tried: playing as a user other than root, or a real power cut.
