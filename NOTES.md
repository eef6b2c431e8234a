# Notes

## Open questions
None.

## Rules that must always hold
1. The only complete copy of my file is never deleted, even if the power fails during the cleanup.
2. A leftover is deleted only when its bytes equal a surviving complete file, or the beginning of
   one.
3. A temporary that's locked is left alone, whether the lock is on the file itself, or is a lock
   file or a marker that my rules name for it.
4. Nothing of mine is overwritten, and only leftovers are deleted or moved, except that `--keep` may
   move or delete one file's original and its waiting entries.
5. A missing file is restored only from a complete copy, and never while a different complete file
   beside it may be a leftover of it. "May be" comes after the preferences among a name's readings
   that README.md gives. A recent leftover is a rival like any other. Rivals don't stop `--keep`.
6. Whatever is set aside comes with an explanation.
7. Nothing changes unless I ask for it.
8. What's been set aside stays as it is until I deal with it, by hand or with `--keep`.
9. No file of mine is ever added to, under any of its names.
10. Choosing a version never loses another. Even after a kill or a power cut, the bytes of the
    original and of every entry still equal or begin a file that's in place or waiting.
11. `--keep` puts only the complete entry that I named in place, and never while its file is in use.
12. With `--older-than`, a recent leftover stays just where it is, with all of its bytes.
13. Nothing is deleted in favor of a recent leftover or, except by `--keep`, another user's file.
14. Once a group's lines can't be written, no later group is changed.
15. If nothing else has changed, an interrupted `--keep` that's run again leaves my chosen version in
    place.

## Other rules
- A complete leftover that begins a longer complete file is redundant, so it's deleted.
- Of several different complete versions, none is restored, and all are set aside.
- An original that's there but incomplete isn't replaced by an ordinary run. A complete leftover of
  it is set aside.
- Only regular files are leftovers, and no link is followed below the folder. If the original is a
  link, a folder or a pipe, its leftovers are left.
- A leftover of a leftover, such as a.txt~.tmp, belongs to the real file.
- A leftover whose name could be for several files is the reason that's given for leaving their
  groups, before any other. Of several such leftovers, the first by name is given.
- Different owners are the last reason to leave a whole group, so a lock, or a file that can't be
  read, is reported first. Only a file's user counts, and not its Unix group.
- Lock files and markers are never leftovers, and a run never removes them. A `lock` that isn't a
  regular file counts as a marker. Any application's lock guards the whole group.
- A lock file or a marker that's named after a name with several readings guards the file of each
  reading, even where a leftover of that name would be given to just one of them.
- A backup whose original was deleted on purpose looks like any other, and is restored.
- A restored or set-aside file is renamed, so it keeps its own permissions, owner and times. Of equal
  copies, the first by name is the one that's kept, except that older ones come before recent ones.
- If a set-aside file's name is taken, it gets a number, as in a.txt~.2. Folders named
  leftovers-set-aside below FOLDER aren't cleaned, and only `--keep` removes anything from them.
- Nothing is set aside while its WHY.txt is locked, is open for writing or has another hard link.
  It's left, with the first of those reasons that applies. A preview doesn't foresee that.
- A lock file that appears during a run stops a change even if nobody holds it yet.
- A group whose files are hard links to each other fares as it would with copies. Another program's
  lock on such a file is reported under the first of its names that the run tries.
- A lone JSON number with nothing after it is incomplete, since it may have been cut short. The
  `json` check allows a byte-order mark, and doesn't check that strings are UTF-8.
- Trouble with one file stops the rest of its group, and the other groups go on. If a sync fails
  just after a move, the file is reported as left, with the error, though it may have moved.
- A power cut may bring back a deleted leftover, or leave a moved one under both names. Running
  again is always safe.
- If a folder is moved while a run is inside it, the run may finish it in its new place.
- Even a preview locks files, as that's how it notices other locks. `--waiting` doesn't.
- A folder is locked while its leftovers are handled. If another program or run has its lock, its
  leftovers are skipped, and the exit code is 3. The same goes for `--keep`.
- The reminder comes after a preview too, and counts what waits in a folder that's skipped for its
  lock. A set-aside folder that can't be read is reported, isn't counted, and makes the exit code 3.
- A link or a file in place of a set-aside folder has nothing waiting in it, but it stops a restore.
  The missing file's leftovers are left, and the exit code is 3.
- `--waiting` lists an entry that it can't read with the error, and exits with 3. If it can't read the
  original, the heading is bare, and the entries aren't compared with it.
- A name that `--waiting` had to make printable can be given to `--keep` as it really is. It can also
  be given as it was printed, unless another name in its folder prints the same.
- In a reason, `--keep` calls an entry by its bare name. A marker in the set-aside folder that's named
  after an entry counts as a lock on that entry. So does one for the name that the original would get
  there, unless the marker is among what's deleted first.
- `--keep` changes nothing for a file whose own name the rules take for a leftover's, such as a.txt~
  under `files *`.
- A replaced original is numbered if its name was taken when `--keep` began, even by the chosen entry.
- `--keep` puts the chosen entry in place last, just after the original has gone. If it's stopped
  between the two, the file is missing until the same command is run again. If it's stopped after
  that, a set-aside folder may stay with nothing waiting in it.
- A recent leftover that's in use, unclear or unreadable holds up its file's older ones, since a save
  that's under way may still need its backup. They're left, with 1, or with 3 if it's unreadable.
- A file with only recent leftovers isn't opened, and a folder with only recent ones isn't locked.
- `Too recent to touch` counts unclear leftovers too, and those in a folder that's skipped for its lock.
- Of equal older copies that begin a recent version, one is left, and if it's complete, the others are
  deleted in its favor. So is a fragment that begins it.
- A leftover is recent if it was so when its folder was listed, or when it was examined. One that's
  written to during a run may instead be reported as left, because it's in use or has changed.
