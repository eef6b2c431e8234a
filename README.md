# leftovers

After a few crashes, a folder fills with the temporary, partial and backup files of saves that never
finished. `leftovers` is a Linux command that sorts them out. It groups them by the file that they were
meant to become, checks whether their writers are still at work, and compares their contents. Then it
deletes redundant copies, restores missing originals, and sets doubtful cases aside with an
explanation. It changes nothing unless you give it `--apply`.

## A first cleanup

You give it a folder, and a rules file that says how your applications name their leftovers and how to
recognize a complete file. example.rules knows Emacs, Firefox, Chrome and several common formats.

From the top of this project, these commands build the program as tmp/main, make three leftovers of a
missing plan.json, and clean them up:

    stet build
    mkdir tmp/demo
    printf '{"a": 1}' > tmp/demo/.plan.json.x7.tmp
    printf '{"a"'     > tmp/demo/plan.json.part
    printf '{"b'      > tmp/demo/plan.json.bak
    tmp/main tmp/demo --rules example.rules --apply

The last command prints this:

    plan.json (missing)
      restore    .plan.json.x7.tmp: Scripts temporary, 8 bytes, the only complete version
      delete     plan.json.part: Firefox partial, 4 bytes, equals or begins .plan.json.x7.tmp
      set aside  plan.json.bak: Scripts backup, 3 bytes, fails `json`, and isn't the beginning of any complete copy
    Done: restore 1, delete 1, set aside 1, leave 0.
    What was set aside is in leftovers-set-aside, beside each file.

In a folder of your own, leave out `--apply` at first, to see what it would do. These are all of the
ways to run it:

    leftovers FOLDER --rules FILE                             # shows what it would do, in FOLDER and below
    leftovers FOLDER --rules FILE --apply                     # does it
    leftovers FOLDER --rules FILE --older-than AGE [--apply]  # passes over recent leftovers
    leftovers FOLDER --rules FILE --waiting                   # lists what's been set aside
    leftovers FOLDER --rules FILE --keep PATH [--apply]       # makes one of those the file

It exits with 0 if nothing needs you, 1 if something is set aside, left or still waiting, 2 for a
mistake in the command line or the rules, and 3 if a file or folder couldn't be read, locked or
changed.

## What becomes of a leftover

The file that a leftover was meant to become is its *original*, and an original and its leftovers make
up a *group*. Each leftover gets the first of these verdicts that applies.

| Verdict | When |
|-|-|
| leave | The group is in use, or can't be judged safely, for one of the reasons below. |
| delete | Its bytes equal or begin a complete copy that's kept, which is the original or another leftover of it. |
| restore | The original is missing, this is its only complete version, and none of its leftovers are waiting from an earlier run. |
| set aside | None of those applies. It moves to `leftovers-set-aside/FILE/`, beside the file, where WHY.txt gives the reason. It *waits* there until you deal with it. |

A leftover is left where it is in each of these cases:
- A file of its group is in use. That file has an flock or an fcntl lock, is open for writing, or has a
  marker.
- The rules don't say how to recognize a complete file of its original's name.
- Its original is a link, a folder or a pipe, and not a regular file.
- Its name is [unclear](#unclear-names), or an unclear leftover may be of the same file.
- A file of its group has changed or appeared during the run, or can't be read or changed.
- The original and the leftovers don't all have one owner, which is reported as
  `its files belong to different users`. The owners of lock files, markers and waiting entries don't
  count.
- It would be set aside, but WHY.txt is locked or open for writing, or has another hard link, as it
  does after `cp -al`.

With `--older-than`, [recent leftovers](#a-nightly-cleanup) get no verdict, and can hold up others.

## The rules file

Start from a copy of example.rules. Each line is a word and its values, and a line that begins with
`#` is a comment. A value in double quotes can have spaces, `\n`, `\r`, `\t`, `\"`, `\\` and `\xHH`.

| Line | Meaning |
|-|-|
| `application NAME` | The next lines say how this application names things. |
| &emsp;`temporary`, `partial` or `backup PATTERN…` | Its leftovers. |
| &emsp;`lock PATTERN…` | A file that it locks while it saves. One that nobody holds doesn't count. |
| &emsp;`marker PATTERN…` | A file whose mere presence means "in use". Remove a stale one yourself. |
| `files WILDCARD…` | Files with these names are complete if they pass all of the next lines. The first `files` line that matches applies. |
| &emsp;`begins-with TEXT`, `ends-with TEXT` | It has exactly these bytes there. |
| &emsp;`near-end TEXT BYTES` | It has the text within its last BYTES bytes. A large BYTES takes no more memory. |
| &emsp;`min-size BYTES` | It's at least this large. |
| &emsp;`json` | It's one whole JSON document. |
| &emsp;`zip` | It ends as a zip archive does: with a record of 22 bytes that begins with `PK\x05\x06`, and then a comment of just the size that the record gives, from 0 to 65,535 bytes. |
| `skip WILDCARD…` | Folders with these names aren't entered, and nor are .git, .hg and .svn. One that you name as FOLDER is still cleaned. |

In a pattern, `{name}` is the intended file, in the same folder. `{random}` is ASCII letters, digits
and underscores, `{number}` is digits, and `{random:6}` or `{number:6}` is exactly six of them. A
wildcard can have `*` and `?`.

A `lock` or a `marker` guards a file's whole group if its `{name}` is that file, or any name that
would be a leftover of it, such as plan.json.part or #plan.json.bak#. That leftover needn't be there.
If the name could be for several files, it guards each.

## Dealing with what's been set aside

Say that a crash has left a broken file, and a good backup of it:

    mkdir tmp/crash
    printf '[1,'   > tmp/crash/a.json
    printf '[1,2]' > tmp/crash/a.json.bak

1. Clean up. A run never replaces an original, so this sets the backup aside:

       tmp/main tmp/crash --rules example.rules --apply

   Until you've dealt with it, each later run exits with 1, and ends with
   `Waiting from earlier runs: 1. List them with --waiting.`

2. See what's waiting:

       tmp/main tmp/crash --rules example.rules --waiting

       a.json (incomplete: fails `json`)
         leftovers-set-aside/a.json/a.json.bak: 5 bytes, complete, goes on from the original
       Waiting: 1.

3. Choose a version, by the path that's listed. Leave out `--apply` for a preview.

       tmp/main tmp/crash --rules example.rules --keep leftovers-set-aside/a.json/a.json.bak --apply

       a.json (incomplete: fails `json`)
         delete     a.json: 3 bytes, equals or begins a.json.bak
         restore    a.json.bak: 5 bytes, chosen by you
       Done: restore 1, delete 1, set aside 0, leave 0.

4. Versions that differ from the one in place go on waiting. Once you're sure that you don't want
   them, remove their folder, `leftovers-set-aside/FILE`, yourself. Here there are none, so tmp/crash
   has just a.json, and a run exits with 0.

### What `--waiting` lists

A file's *waiting* entries are everything directly in its set-aside folder, except WHY.txt. `--waiting`
changes nothing and ignores locks, and can't be given with `--keep` or `--apply`. It says whether each
entry is `complete`, fails a check or is `unchecked`, and whether it `equals or begins`, `goes on from`
or `differs from` the original.

### What `--keep` does

`--keep` takes a regular file that `--waiting` lists, spelled just so, and refuses any other PATH with
2. Write `--keep=PATH` if it begins with a dash. Leftovers beside the file stay as they are.

| Verdict | For |
|-|-|
| restore | The entry that you chose. |
| delete | The original, and any other entry, if it equals or begins that one. |
| set aside | Any other original, under its own name, or with a number if that's taken. WHY.txt says why. |
| leave | Any other entry. If none is left, the set-aside folder goes, with its WHY.txt. |

Nothing changes if a run would leave the file's group, if an entry is locked or open for writing, if
the one that you chose is incomplete, or if the original can't be added to WHY.txt. But owners don't
stop `--keep`.

If `--keep` is interrupted, run the same command again. So that both tries agree, it reads the names
beside its file as if that file were there.

## A nightly cleanup

A download that's paused holds no lock, so it looks like debris. With the program installed as
~/bin/leftovers, this line of a crontab only touches leftovers that haven't changed for a week:

    30 3 * * * ~/bin/leftovers ~/Downloads --rules ~/leftovers.rules --older-than 7d --apply

AGE is one to six digits and then `s`, `m`, `h` or `d`, for seconds, minutes, hours or days of 24
hours. `--older-than` can't be given with `--waiting` or `--keep`.

A leftover is *recent* if its modification time is later than AGE before the run began, or is in the
future. The original's age doesn't matter. Some programs set times back, so read the
[limits](#what-it-can-misjudge) before you rely on this.

A recent leftover stays where it is. It gets no line, and isn't in the summary or the exit code. It's
only counted, just before any reminder of what's waiting:

    Done: restore 0, delete 0, set aside 0, leave 0.
    Too recent to touch: 3.

Older leftovers get the usual verdicts, and for that a recent one is still part of its group. So an old
backup is set aside, and not restored, beside a recent version that's complete and differs. Older
leftovers are left while a recent one is in use, unclear or unreadable, or belongs to another user.

No deletion relies on a recent leftover, since its writer may yet discard it. An older one that equals
or begins a recent version is left, unless it also equals or begins a complete copy that's kept and
isn't recent:

    a.json (missing)
      leave      a.json.bak: equals or begins a.json.part, which is recent

## Less common cases

### Unclear names

A name can have several readings: with `{name}.tmp` and `.{name}.tmp`, .a.json.tmp fits both .a.json
and a.json. Files that a `files` line covers come first, and then those that exist. If several still
remain, the leftover is *unclear*. It's left, and so is every leftover of each of those files in that
folder, whatever its contents or locks, until you rename or remove it.

### A FOLDER that's been set aside

A FOLDER that is, or is inside, a folder named exactly `leftovers-set-aside` is refused with 2, in a
preview too. That goes by where it really is, however it's spelled or linked.

### A report that can't be written

If a group's lines can't be written, the run stops, so that group is the last one that's changed. Any
command whose report is lost says so on standard error and exits with 101, whatever its code would have
been. A closed pipe ends it quietly, with 141.

## What's proved, and what's tested

The proofs start from your rules as the program read them, and from each folder as it was listed.
What they say of a file's bytes holds if no other program rewrites or replaces that file during the
run. What they say of fcntl locks covers offsets below 2^61.

These things are proved of a run without `--keep`:
- Only a leftover is deleted or moved: a regular file whose name your rules give to just one file.
  It's never an original, a lock file or a marker.
- With `--older-than`, a recent leftover is never deleted or moved. That goes by its modification time
  at the last look before the change. It still counts as a leftover in the rules below.
- Nothing is deleted in favor of a recent leftover, or of another user's file. That's checked on every
  deletion, once both files are locked.
- "Complete" means passing every check of the first `files` line that matches the intended file.
  There's always at least one check.
- `json` passes just what RFC 8259's grammar does, with the differences that NOTES.md gives. No
  document passes once it's cut short, unless it only lost trailing spaces. `zip` passes just the
  files that end as the table of the rules file says.
- A leftover is deleted only if its bytes equal or begin those of a complete copy: the original, or
  another leftover of the same file. That copy and its folder are synced to the disk first.
- A leftover is restored only if it's complete, and nothing of its file is waiting from an earlier
  run. Every other file that may be a leftover of the same file has gone, is incomplete, or equals or
  begins it.
- Nothing of a group is deleted or moved if it has a marker or an unclear leftover. Nor is it if
  another program had locked its original, a leftover or a lock file when the group was examined.
- While a leftover is deleted or moved, this program holds an flock and a shared fcntl lock on it, and
  on any copy that the deletion relies on. It holds their lock files too, and the intended file's.
- At the last look before the change, the leftover was still the file that had been examined, with
  the same size and time.
- A leftover is set aside only after a line with its new name and its reason has been added to its
  own file's WHY.txt, and it moves into that note's folder.

These are proved of `--keep`, once it has found the entry that PATH names and those beside it:
- Only that entry is put in place, and only if it's complete by its file's checks.
- The one other file that may move is the original, to its set-aside folder. If it's to move, its new
  name and the reason are added to WHY.txt before it does, and before anything is deleted.
- Apart from WHY.txt, only the original or another entry is deleted, and only if its bytes equal or
  begin the chosen entry's. Both are locked meanwhile, and the chosen entry and its folders are synced
  to the disk first. At the last look, what's deleted still had the size and time that it had when the
  change was planned.
- Nothing changes if the file has a marker or an unclear leftover beside it, with names read as if the
  file were there. Nor does it if another program had locked the original, a leftover, a lock file or
  a regular entry when they were examined.
- The file's own lock files are held while any version is deleted or moved.
- WHY.txt is removed only after the entry is in place, and a look has found nothing else in its folder.

These are proved of every command:
- A WHY.txt is added to only if the last look found that it was missing, or had no other hard link.
- Files are changed only by those deletions, by moves that refuse to replace anything, by making and
  removing empty set-aside folders, and by adding to those notes. None of that happens without
  `--apply`.
- Once a write of the report has failed, the changes of no further group are begun.
- No check of completeness reads more at once than 128 KiB and the size of its own text.
- The comparison behind `--waiting` tells rightly whether an entry equals or begins the original, goes
  on from it, or differs.

Your only complete copy is never deleted, but just part of that rule is proved: that a complete copy
with all of the deleted bytes was read, locked and synced first. The program checks the rest on every
deletion, with or without `--keep`: that this copy isn't the one being deleted, and that it's still
in place and unchanged.

`stet prove --list-claims` prints the claims. The main ones are in src/main.stet, on `settle` in
src/settling.stet, on `carry_out` in src/plans.stet, on `choose` in src/keeping.stet, and in
src/actions.stet and src/completeness.stet. They take the library's file calls, output and wildcards on
trust, and that a lock lasts until its file is closed.

These things are only tested:
- That anything is done at all. The proofs say when a file mustn't be changed, and a program that
  left everything would meet them.
- Reading the rules file and its patterns, and which folders are entered or refused.
- Reading AGE as a length of time, counting recent leftovers, and finding an older copy to delete in
  favor of.
- That a group with several owners is left whole.
- Finding and counting what's waiting, which entry a PATH names, and markers among the entries.
- The report, the exit code, and the wording of a reason. That a group's lines are written before the
  next group is begun, and that a lost report is mentioned.
- How much memory a run takes in all, and that an interrupted `--keep` can finish.
- That a run never takes its own lock for another program's.
- Noticing writers that take no lock, locks at higher offsets, and files that appear during a run.
- What's left after a kill, a power cut or a failing disk, which are tried at a run's file
  operations, and what happens beside other runs.

Whole runs, `--older-than`, `--waiting` and `--keep` are tested against simple models, `json` against
the library's parser, and example.rules on archives and pictures that are cut at every byte. Scripts
try real locks and times, a report to a full disk, files of 2 GiB, and trees that are 3,000 folders
deep. The tests of the whole program are in src/scenes/, with a file for each subject, and the scripts
are in test/. Nothing has been tried on network disks, across mount points, in a real power cut or as a
user other than root.

## Limits

### What it can misjudge

- "Complete" means only what your checks say. If they let a truncated file pass, it may be restored.
  `zip` misses damage inside an archive, and a cut exactly at the end of an inner archive. In the same
  way, example.rules passes an SVG that's cut within 10 bytes after an inner `</svg>`.
- A backup brings back a file that was deleted on purpose.
- An unclear leftover only protects the files that remain among its readings. If .a.json exists and
  a.json doesn't, .a.json.tmp is given to .a.json alone, and a.json may be restored from a backup
  without being compared with it.
- **Age goes by the modification time alone, which some programs set back.** A file that `cp -p`,
  `rsync -t` or `wget` has just made can look years old, and so can a backup that's just been made by
  renaming the original.
- `--older-than` can turn a restore into a job for you. Once an old fragment is waiting, the complete
  version that was too recent that night is set aside too.

### What it can't notice

- A program that takes no lock can still slip in between the last check and a deletion or a move,
  since Linux can't do both in one step. So can one that makes its lock file just then.
- A hard link to a WHY.txt that's made in the instant before a line is added gets that line too.
- A file that's made after its folder was listed is looked up by name alone, so it's only seen if its
  pattern has no `{random}` or `{number}`. It has to be a lock file or a marker that's named after the
  intended file or a leftover that the change needs, or a leftover that's named directly after the
  file that's being restored. One that's made among the waiting entries isn't seen as a guard.
- A lock that's taken after a group was examined only stops the changes that need that file.
- An fcntl lock that begins at offset 3 * 2^61 or beyond isn't seen, though a file that's open for
  writing still is.
- A lease, such as a file server takes, isn't a lock. A run may wait 45 s for each, and then goes on.
- A set-aside folder that's mounted under another name isn't known for one.
- Unless you're root, Linux doesn't say whether another user's file is open, so only its locks count.

### What it can leave behind

- Links to a leftover that's deleted or moved are left dangling.
- A set-aside folder belongs to whoever made it. After a run as root, the file's owner may be unable to
  change it, and in a shared folder, another user who made it can remove what's set aside there.
- The entry that `--keep` puts in place keeps its own permissions, so a private file may become
  readable. An empty file that you've put among the entries is deleted, since it begins any other.
- `--keep` can delete or set aside the original, and then be unable to move another user's entry. No
  bytes are lost, but the file is missing.
- If `--keep` is interrupted, the file may be missing until you run the same command again.
- A group's lines are printed once it's done, so Ctrl-C or a kill loses those of the group in hand.
- WHY.txt is added to before a move, so it can tell of one that then failed.

### Where it's slow, or gets in the way

- A huge, sparse JSON partial is slow, since all of it is read: about 2 s for each GiB. `json` also
  takes a byte of memory for each bracket that's open.
- Even a preview holds locks while it reads a group, which can take seconds. A save that won't wait for
  its lock fails meanwhile.
- A FOLDER that goes through a link and back up, such as top/current/../.., may be refused with
  `access is denied`. Give its real path.
