# leftovers

Sorts out the temporary, partial and backup files that interrupted saves leave behind, on Linux. It
groups them by the file that they were meant to become, checks whether their writers are still at
work, and compares their contents. Then it deletes redundant copies, restores missing originals, and
sets doubtful cases aside with an explanation.

    leftovers FOLDER --rules FILE            # shows what it would do, in FOLDER and below
    leftovers FOLDER --rules FILE --apply    # does it

`stet build` builds it as tmp/main. To try it:

    mkdir tmp/demo
    printf '{"a": 1}' > tmp/demo/.plan.json.x7.tmp
    printf '{"a"'     > tmp/demo/plan.json.part
    printf '{"b'      > tmp/demo/plan.json.bak
    tmp/main tmp/demo --rules example.rules --apply

which prints:

    plan.json (missing)
      restore    .plan.json.x7.tmp: Scripts temporary, 8 bytes, the only complete version
      delete     plan.json.part: Firefox partial, 4 bytes, equals or begins .plan.json.x7.tmp
      set aside  plan.json.bak: Scripts backup, 3 bytes, fails `json`, and isn't the beginning of any complete copy
    Done: restore 1, delete 1, set aside 1, leave 0.
    What was set aside is in leftovers-set-aside, beside each file.

It exits with 0 if nothing needs you, 1 if something is set aside or left, 2 for a mistake in the
command line or the rules, and 3 if a file or folder couldn't be read, locked or changed.

## What becomes of a leftover

| Verdict | When |
|-|-|
| leave | Any file of its group is in use: it has an flock or an fcntl lock, is open for writing, or has a marker. Or the rules can't tell what it was meant to be, or whether that's complete. Or an unclear leftover may be of the same file. |
| delete | Its bytes equal or begin a complete copy that's kept: the original, or another leftover of it. |
| restore | The original is missing, this is its only complete version, and none of its leftovers are waiting from an earlier run. |
| set aside | Otherwise. It moves to `leftovers-set-aside/FILE/`, beside the file, where WHY.txt gives the reason. |

A name can have several readings: with `{name}.tmp` and `.{name}.tmp`, .a.json.tmp fits both .a.json
and a.json. Files that a `files` line covers come first, and then those that exist. If several still
remain, the leftover is unclear. It's left, and so is every leftover of each of those files in that
folder, whatever its contents or locks, until you rename or remove it.

That only protects the files that remain. If .a.json exists and a.json doesn't, .a.json.tmp is given
to .a.json alone, and a.json may be restored from a backup without being compared with it.

## The rules file

example.rules is a starting point. Each line is a word and its values, and a line that begins with
`#` is a comment. A value in double quotes can have spaces, `\n`, `\r`, `\t`, `\"`, `\\` and `\xHH`.

| Line | Meaning |
|-|-|
| `application NAME` | The next lines say how this application names things. |
| &emsp;`temporary`, `partial` or `backup PATTERN…` | Its leftovers. |
| &emsp;`lock PATTERN…` | A file that it locks while it saves. One that nobody holds doesn't count. |
| &emsp;`marker PATTERN…` | A file whose mere presence means "in use". Remove a stale one yourself. |
| `files WILDCARD…` | Files with these names are complete if they pass all of the next lines. The first `files` line that matches applies. |
| &emsp;`begins-with TEXT`, `ends-with TEXT` | It has exactly these bytes there. |
| &emsp;`near-end TEXT BYTES` | It has the text within its last BYTES bytes. |
| &emsp;`min-size BYTES` | It's at least this large. |
| &emsp;`json` | It's one whole JSON document. |
| `skip WILDCARD…` | Folders with these names aren't entered. .git, .hg and .svn never are. |

In a pattern, `{name}` is the intended file, in the same folder. `{random}` is ASCII letters, digits
and underscores, `{number}` is digits, and `{random:6}` or `{number:6}` is exactly six of them. A
wildcard can have `*` and `?`.

A `lock` or a `marker` guards a file's whole group if its `{name}` is that file, or any name that
would be a leftover of it, such as plan.json.part or #plan.json.bak#. That leftover needn't be there.
If the name could be for several files, it guards each.

"Complete" means only what your checks say. If they let a truncated file pass, it may be restored.

## What's proved, and what's tested

Proved, where what's said of contents supposes that nobody rewrites a file while it's being read:
- A file is deleted only if its bytes equal or begin those of a kept file that passes the checks, and
  only after the kept file and its folder have been synced.
- A file is restored only if it passes the checks. The plan restores a version only if it's the
  only one that was found.
- A file is deleted or moved only after this program has taken both kinds of lock on it, and found no
  other. A hard link to the kept file is under that file's locks.
- Files are changed only by those deletions, by moves that refuse to replace anything, and by making
  folders and adding to a note in leftovers-set-aside. That's added to before a file is set aside.
- None of that happens without `--apply`.

Those proofs leave out the `json` check, which is tested against the library's parser. That the kept
file isn't the one being deleted is checked on every deletion.

Only tested: reading the rules, picking a file's checks, grouping by name, finding the versions, what
the report and the notes say, heeding lock files and markers, noticing writers that take no lock, and
that locks are held until the change is made. Whole runs are tested against a simple model, with a
kill, a power cut or a failing disk at their file operations, and beside other runs. Scripts try real
locks, and files of 2 GiB.

A program that takes no lock can still slip in between the last check and a deletion, since Linux
can't do both in one step. Lock files and markers are found when their folder is listed, so one
that's made later in the run isn't seen. And unless you're root, Linux doesn't say whether another
user's file is open, so only its locks count.
