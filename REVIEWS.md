# Reviews

## 2027-01-07, of 4582f58

Two minor bugs, and neither loses a file. All cases use example.rules unless they say otherwise.

### Bugs

1. **A large, preallocated partial download of a JSON file takes minutes.**

       mkdir top; printf '[{"a":1},' > top/dump.json.part; truncate -s 64G top/dump.json.part
       tmp/main top --rules example.rules

   The file is sparse, as a download manager or a torrent client leaves it. The answer, ``set aside …
   fails `json` ``, should come at once, since nothing after the first zero byte can change it. The
   answer was right, but a preview took 119 s with 1 MB of JSON before the hole, and 40 s for 20 GiB
   of hole alone. Named dump.zip.part, the same file took 2 ms. It takes tens of GiB to matter.

2. **A file or a link in place of a set-aside folder stops a restore.**

       mkdir top; printf '[1]' > top/a.json.bak; touch top/leftovers-set-aside
       tmp/main top --rules example.rules --apply

   NOTES.md says that such a file or link "has nothing waiting in it", and `--waiting` prints
   `Waiting: 0.` So by README.md's table a.json.bak should be restored, with exit code 0. The program
   printed `leave      a.json.bak: top/leftovers-set-aside/a.json: it isn't a folder`, and exited
   with 3. A link fails likewise, even a dangling one, and so does either at
   leftovers-set-aside/a.json. If stopping is what's wanted, it's NOTES.md that's wrong.

### For the owner to decide

README.md or NOTES.md allows each of these. Each was seen, and could hurt a user.

- **A nightly run can delete the last stale copy in favor of a recent temporary.** With r.pdf
  missing, an old, complete r.pdf.bak was deleted because it begins a recent r.pdf.part. Nothing was
  restored, and the exit code was 0. If the browser then discards its file, no copy is left. This is
  the second open question in NOTES.md.
- **`--older-than` can turn a restore into a job for a person.** With a.json missing, an old
  a.json.bak of `[7` was set aside beside a recent a.json.part of `[2]`. Once that was old, it was set
  aside too, since the fragment was waiting. A single run would have restored it.
- **A recent leftover can still make the exit code 1.** An old, redundant a.json.bak was left while a
  recent a.json.part was open for writing, or a recent name was unclear. This is the first open
  question.
- **A fresh backup can look old.** After `mv a.json a.json~` on a month-old file, as some editors do
  to begin a save, `--older-than 7d` moved it straight back. Likewise, a backup brings back a file
  that was deleted on purpose.
- **`--keep` can make a private file readable.** An original with mode 600 was replaced by an entry
  with mode 644, and the report didn't mention it. It also deleted an empty file, TODO, that had been
  put in the set-aside folder by hand.
- **A broken file can be restored, with exit code 0.** That happened to a zip with zeros between its
  first and last records, as a download in several pieces leaves it, to a zip that was cut at the end
  of an inner one, and to an SVG that was cut just after an inner `</svg>`.
- **A backup can be restored beside a newer save.** A complete, locked .a.json.x1.tmp that was made
  after the folder was listed didn't stop a.json.bak. Nor, with `{name}.tmp` and `.{name}.tmp`, did a
  .a.json.tmp that was given to an existing .a.json.
- **Two kinds of hold don't protect a leftover.** One under a write lease was deleted after a wait of
  45 s, and one with an fcntl lock at offset 3 * 2^61 at once. Both were redundant.

### What else was tried, with no bug found

- 2,500 random folders with old and recent leftovers, hard links and waiting entries, through a
  preview, `--older-than --apply` and `--keep`, against a separate model of what may be lost or restored.
- 29 odd names, among them invalid UTF-8, control characters, 255 bytes, `-` and WHY.txt, through a
  restore, `--waiting` and `--keep`. Malformed AGEs, and times from 1901 to 2446. Rules with a
  byte-order mark, CRLF or huge numbers, and from a pipe.
- Real locks and writers, an original that's replaced just before a deletion, 600 runs beside a
  program that keeps saving, and 60 rounds of three runs at once that were killed and run again.
- A pipe, a link or a folder as WHY.txt, a FOLDER through a link, one cleaned folder inside another,
  and the report sent to a leftover's name or a full disk.
- 20,000 versions of one file (23 s to set aside), 20,000 groups (12 s), 20,000 folders (16 s), 3,000
  stale lock files, and JSON that's nested 50 million deep.

Not tried: a user other than root, network disks, mount points and real power cuts.

## 2027-01-07, a second look, of 9a27496

Four more bugs, and none loses a file's bytes. The code hasn't changed since the review above, so its
two bugs are still open. All cases use example.rules unless they say otherwise.

### Bugs

1. **A report that can't be written doesn't stop the run, and can be lost without a word.**

       mkdir top; printf '[1]' > top/a.json; printf '[2]' > top/a.json.bak
       tmp/main top --rules example.rules --apply > /dev/full

   README.md says "If its report can't be written, it stops there with 101". The program set the
   backup aside, printed nothing on standard error, and exited with 1. `--waiting` does the same, and
   a run with an unreadable file exits with 3. Only a run that would have exited with 0 gave 101, and
   it didn't stop either: of 20,000 groups with a redundant backup each, all 20,000 backups were
   deleted. In a trace of 3,000 such groups, the write failed just after the first. So a nightly run
   whose log is on a full disk makes every change and records none. A closed pipe does stop it.

2. **A wide `near-end` and a large file run the program out of memory.**

       printf 'application F\n partial {name}.part\nfiles *.mp4\n near-end moov 99999999999\n' > rules
       mkdir top; printf moov | tee top/a.mp4.part top/z.mp4.part > top/v.mp4.part
       truncate -s 40G top/v.mp4.part
       tmp/main top --rules rules --apply

   README.md sets no limit on BYTES, and a wide window is the only way to ask for a marker that may be
   anywhere, as an MP4's is. All three pass the check, and should be restored. At worst, by NOTES.md,
   trouble with one file stops only its own group. With 24 GiB of memory, the program restored a.mp4,
   and then died with `The program ran out of memory`, a stack trace and exit code 102, which README.md
   doesn't list. It never reached z.mp4.part. A preview of a 3 GiB file took 3 GiB of memory.

3. **Running an interrupted `--keep` again may not bring the file back.**

       printf 'application E\n temporary {name}.tmp .{name}.tmp\n backup {name}~\nfiles *.json\n json\n' > rules
       mkdir top; printf '[1]' > top/a.json; printf '[2]' > top/a.json~
       tmp/main top --rules rules --apply
       printf '[3' > top/.a.json.tmp
       keep='tmp/main top --rules rules --keep leftovers-set-aside/a.json/a.json~ --apply'
       strace -o /dev/null -e inject=renameat2:signal=KILL:when=2 $keep   # a kill between its moves
       $keep

   README.md and NOTES.md say that the file is missing until the same command is run again, so the
   last line should put `[2]` in place. It left both entries, with `.a.json.tmp may be a leftover of
   this file too`, and exited with 1, though that temporary hadn't stopped the first try. a.json stays
   missing until a person moves the temporary, or moves an entry back by hand.

4. **A FOLDER that goes through a link, and back up to the link's own folder, is refused.**

       mkdir -p top/releases/5; ln -s releases/5 top/current; printf '[1]' > top/a.json.bak
       tmp/main top/current/../.. --rules example.rules

   That's top, as `ls` shows, so it should preview a restore. The program exited with 2 and `access is
   denied`, after telling the user to add the place to package.stet. `top/current/..` works.

### For the owner to decide

README.md and NOTES.md don't rule these out. Each was seen, and could hurt a user. Other users here
are just owners of files, and "without privileges" is root with its capabilities dropped.

- **A run as root in a shared folder trusts every user's files.** In a folder with mode 1777, one
  user's only copy, an a.json.bak of `[1]` with mode 600, was deleted in favor of another user's
  a.json.part that had a newline more. That became a.json, still the other user's, with exit code 0.
  A private backup was also moved into a set-aside folder that belonged to another user, who could
  then remove it.
- **A run as root leaves set-aside folders that the file's owner can't change.** In a user's folder
  with mode 2770, they were root's, with mode 2755.
- **Without privileges, another user's partial is moved while it's open for writing.** README.md
  names this gap.
- **`--keep` can delete the original and then fail to put the entry in place.** Without privileges,
  that happened to another user's entry in a set-aside folder with mode 1777. No bytes were lost.
- **Ctrl-C loses the record of the group that's in hand.** In a group of 20,000, about 10,000 leftovers
  had been deleted and 5,000 set aside, and nothing had been printed.
- **WHY.txt can tell of moves that never happened.** Each try at a file that couldn't be moved added
  a line, and a failed `--keep` added `a.json: 3 bytes, replaced by a.json.bak`.
- **A preview's locks can last for more than "a moment".** During a 3 s preview of a 1.5 GB a.json,
  `flock -n` failed on both it and .a.json.lock, so a save that won't wait for its lock would fail.
- **A leftover is deleted though a link points to it.** live.json, a link to a redundant a.json.bak,
  was left dangling, with exit code 0.

### What else was tried, with no bug found

- 6,570 runs of the built program with EIO, EINTR or a kill injected at each file call in turn, in
  ordinary runs, `--keep` and `--waiting`. Some had the no-replace rename refused, as on NFS. No bytes
  were lost, no rival won, nothing was set aside without its line, and no failed sync was ignored.
  Running again gave the same files, apart from a spare waiting copy after a kill in the NFS case.
- Without privileges: unreadable rivals, originals, entries and folders, and read-only folders and
  notes. Limits on file size and open files, a closed standard output, and a writer that only has
  a mapping.
- 150 groups of 14 versions that differ or end around the edges of the 256 KiB chunks, against a model.
- 5,572 real files, nearly all PNG and SVG, which example.rules all took for complete.
- Numbered names near 255 bytes and names with the library's escape characters, through `--keep`. A
  WHY.txt with no last newline, 17 odd command lines, and rules reached through links.
- 500,000 files in one folder (1 s, or 14 s with 900 patterns), and names with many readings.

Still not tried: really running as another user, network disks, mount points and real power cuts.
