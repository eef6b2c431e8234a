# Reviews

## 2027-01-07, of 4582f58

Two minor bugs, and neither loses a file. All cases use example.rules unless they say otherwise.

### Bugs

1. **A large, preallocated partial download of a JSON file takes minutes.**

       mkdir top; printf '[{"a":1},' > top/dump.json.part; truncate -s 64G top/dump.json.part
       tmp/main top --rules example.rules

   The file is sparse, as a download manager or a torrent client leaves it. The answer, ``set aside …
   fails `json` ``, should come at once, since nothing after the first zero byte can change it. The
   answer was right, but a preview took 119 s with 1 MB of JSON before the hole, and 40 s for 20 GiB
   of hole alone. Named dump.zip.part, the same file took 2 ms. It takes tens of GiB to matter.

2. **A file or a link in place of a set-aside folder stops a restore.**

       mkdir top; printf '[1]' > top/a.json.bak; touch top/leftovers-set-aside
       tmp/main top --rules example.rules --apply

   NOTES.md says that such a file or link "has nothing waiting in it", and `--waiting` prints
   `Waiting: 0.` So by README.md's table a.json.bak should be restored, with exit code 0. The program
   printed `leave      a.json.bak: top/leftovers-set-aside/a.json: it isn't a folder`, and exited
   with 3. A link fails likewise, even a dangling one, and so does either at
   leftovers-set-aside/a.json. If stopping is what's wanted, it's NOTES.md that's wrong.

### For the owner to decide

README.md or NOTES.md allows each of these. Each was seen, and could hurt a user.

- **A nightly run can delete the last stale copy in favor of a recent temporary.** With r.pdf
  missing, an old, complete r.pdf.bak was deleted because it begins a recent r.pdf.part. Nothing was
  restored, and the exit code was 0. If the browser then discards its file, no copy is left. This is
  the second open question in NOTES.md.
- **`--older-than` can turn a restore into a job for a person.** With a.json missing, an old
  a.json.bak of `[7` was set aside beside a recent a.json.part of `[2]`. Once that was old, it was set
  aside too, since the fragment was waiting. A single run would have restored it.
- **A recent leftover can still make the exit code 1.** An old, redundant a.json.bak was left while a
  recent a.json.part was open for writing, or a recent name was unclear. This is the first open
  question.
- **A fresh backup can look old.** After `mv a.json a.json~` on a month-old file, as some editors do
  to begin a save, `--older-than 7d` moved it straight back. Likewise, a backup brings back a file
  that was deleted on purpose.
- **`--keep` can make a private file readable.** An original with mode 600 was replaced by an entry
  with mode 644, and the report didn't mention it. It also deleted an empty file, TODO, that had been
  put in the set-aside folder by hand.
- **A broken file can be restored, with exit code 0.** That happened to a zip with zeros between its
  first and last records, as a download in several pieces leaves it, to a zip that was cut at the end
  of an inner one, and to an SVG that was cut just after an inner `</svg>`.
- **A backup can be restored beside a newer save.** A complete, locked .a.json.x1.tmp that was made
  after the folder was listed didn't stop a.json.bak. Nor, with `{name}.tmp` and `.{name}.tmp`, did a
  .a.json.tmp that was given to an existing .a.json.
- **Two kinds of hold don't protect a leftover.** One under a write lease was deleted after a wait of
  45 s, and one with an fcntl lock at offset 3 * 2^61 at once. Both were redundant.

### What else was tried, with no bug found

- 2,500 random folders with old and recent leftovers, hard links and waiting entries, through a
  preview, `--older-than --apply` and `--keep`, against a separate model of what may be lost or restored.
- 29 odd names, among them invalid UTF-8, control characters, 255 bytes, `-` and WHY.txt, through a
  restore, `--waiting` and `--keep`. Malformed AGEs, and times from 1901 to 2446. Rules with a
  byte-order mark, CRLF or huge numbers, and from a pipe.
- Real locks and writers, an original that's replaced just before a deletion, 600 runs beside a
  program that keeps saving, and 60 rounds of three runs at once that were killed and run again.
- A pipe, a link or a folder as WHY.txt, a FOLDER through a link, one cleaned folder inside another,
  and the report sent to a leftover's name or a full disk.
- 20,000 versions of one file (23 s to set aside), 20,000 groups (12 s), 20,000 folders (16 s), 3,000
  stale lock files, and JSON that's nested 50 million deep.

Not tried: a user other than root, network disks, mount points and real power cuts.
