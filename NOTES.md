# Notes

## Open questions
None.

## Rules that must always hold
1. The only complete copy of my file is never deleted, even if the power fails during the cleanup.
2. A leftover is deleted only when its bytes equal a surviving complete file, or the beginning of
   one. That file is never a recent leftover, and nor, except with `--keep`, is it another user's.
3. A temporary that's locked is left alone, whether the lock is on the file itself, or is a lock
   file or a marker that my rules name for it.
4. No file of mine is overwritten or added to, under any of its names.
5. Only leftovers are deleted or moved, except that `--keep` may move or delete one file's original
   and its waiting entries. So what's been set aside stays as it is until I deal with it.
6. A missing file is restored only from a complete copy, and never while a different complete file
   beside it may be a leftover of it. "May be" comes after the preferences among a name's readings
   that README.md gives. A recent leftover is a rival like any other. Rivals don't stop `--keep`.
7. Whatever is set aside comes with an explanation.
8. Nothing changes unless I ask for it.
9. Choosing a version never loses another. Even after a kill or a power cut, the bytes of the
   original and of every entry still equal or begin a file that's in place or waiting.
10. `--keep` puts only the complete entry that I named in place, and never while its file is in use.
    If it's interrupted and nothing else changes, running it again leaves that version in place.
11. With `--older-than`, a recent leftover stays just where it is, with all of its bytes.
12. Once a group's lines can't be written, no later group is changed.

## Other rules

### Names and contents
- No link is followed below the folder.
- A leftover of a leftover, such as a.txt~.tmp, belongs to the real file.
- A lone JSON number with nothing after it is incomplete, since it may have been cut short. The
  `json` check allows a byte-order mark, and doesn't check that strings are UTF-8.
- Of equal copies, the first by name is the one that's kept, except that older ones come before
  recent ones. If equal older copies begin a recent version, one is left. If that one is complete,
  the others are deleted in its favor, and so is a fragment that begins it.
- A group whose files are hard links to each other fares as it would with copies. Another program's
  lock on such a file is reported under the first of its names that the run tries.

### Locks
- Any application's lock guards the whole group. A `lock` that isn't a regular file counts as a
  marker, and a lock file that appears during a run stops a change even if nobody holds it yet.
- A lock file or a marker guards the file of each reading of its name, even where a leftover of that
  name would be given to just one of them.
- A folder is locked while a run or `--keep` handles its files. If another program or run has its
  lock, they're skipped, and the exit code is 3.

### Reasons and trouble
- An unclear leftover is the first reason that's given for leaving a group, and of several, the first
  by name is given. Different owners are the last reason, so a lock, or a file that can't be read, is
  reported first. Only a file's user counts, and not its Unix group.
- A lock on WHY.txt is reported before a writer, and either before another hard link. A preview
  foresees none of the three.
- Trouble with one file stops the rest of its group, and the other groups go on. If a sync fails
  just after a move, the file is reported as left, with the error, though it may have moved.
- A power cut may bring back a deleted leftover, or leave a moved one under both names. Running
  again is always safe.
- If a folder is moved while a run is inside it, the run may finish it in its new place.

### What's set aside
- A restored or set-aside file is renamed, so it keeps its own permissions, owner and times.
- If a set-aside file's name is taken, it gets a number, as in a.txt~.2. For an original that `--keep`
  replaces, that goes by the names when `--keep` began, including the chosen entry's.
- Folders named leftovers-set-aside below FOLDER aren't cleaned. A link or a file in place of a
  set-aside folder has nothing waiting in it, but it stops a restore. The missing file's leftovers
  are left, and the exit code is 3.
- The reminder comes after a preview too. A set-aside folder that can't be read is reported, isn't
  counted, and makes the exit code 3.
- In a folder that's skipped for its lock, what's waiting and what's recent are still counted.
- `--waiting` takes no locks. It lists an entry that it can't read with the error, and exits with 3.
  If it can't read the original, the heading is bare, and the entries aren't compared with it.

### `--keep`
- A name that `--waiting` had to make printable can be given as it really is. It can also be given as
  it was printed, unless another name in its folder prints the same.
- A reason calls an entry by its bare name.
- A marker in the set-aside folder that's named after an entry counts as a lock on that entry. So does
  one for the name that the original would get there, unless the marker is among what's deleted first.
- Nothing changes for a file whose own name the rules take for a leftover's, such as a.txt~ under
  `files *`.
- The chosen entry is put in place last, just after the original has gone. If the command is stopped
  after that, a set-aside folder may stay with nothing waiting in it.

### `--older-than`
- A leftover is recent if it was so when its folder was listed, or when it was examined. One that's
  written to during a run may instead be reported as left, because it's in use or has changed.
- A file with only recent leftovers isn't opened, and a folder with only recent ones isn't locked.
- `Too recent to touch` counts unclear leftovers too.
