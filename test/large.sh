#!/bin/sh
# Runs the built program, $PROGRAM, on files that are too large to hold in memory, and on a group
# that has more leftovers and lock files than it may keep open. It starts in an empty
# folder.
set -eu

cat > rules <<'END'
application editor
  temporary {name}.{random}.tmp
  lock {name}.lock
files *.txt
  ends-with .
files *.json
  json
files *.mp4
  near-end moov 99999999999
END

# Runs the program, and checks a line of its report, that something is left for a person, and that
# it stayed under 100 MB.
expect_line() {
  line=$1
  shift
  python3 - "$PROGRAM" --rules rules "$@" > out <<'END'
import resource, subprocess, sys
resource.setrlimit(resource.RLIMIT_NOFILE, (64, 64))
code = subprocess.call(sys.argv[1:])
assert code == 1, code
assert resource.getrusage(resource.RUSAGE_CHILDREN).ru_maxrss < 100_000
END
  grep -qxF "$line" out || { tail out; exit 1; }
}

expect_totals() { expect_line "Done: $2." "$1" --apply; }

# These are sparse, and the one that's set aside differs only beyond 2 GiB.
mkdir huge
for name in whole beginning different; do truncate -s 2G "huge/a.txt.$name.tmp"; done
printf 'ab.' >> huge/a.txt.whole.tmp
printf 'ab' >> huge/a.txt.beginning.tmp
printf 'ax' >> huge/a.txt.different.tmp
{ echo '['; yes '{"a": [1, 2]},' | head -n 10000000; echo '0]'; } > huge/b.json.1.tmp
expect_totals huge 'restore 2, delete 1, set aside 1, leave 0'
[ "$(tail -c 3 huge/a.txt)" = 'ab.' ]
[ -f huge/leftovers-set-aside/a.txt/a.txt.different.tmp ]

entry=leftovers-set-aside/a.txt/a.txt.different.tmp
printf '.' >> "huge/$entry"
expect_line "  $entry: 2,147,483,651 bytes, complete, differs from the original" huge --waiting
expect_line 'Done: restore 1, delete 0, set aside 1, leave 0.' huge --keep "$entry" --apply
[ "$(tail -qc 3 huge/a.txt huge/leftovers-set-aside/a.txt/a.txt)" = 'ax.ab.' ]

# A window that's wider than the file has its text at the very start, at the very end, or nowhere.
mkdir wide
printf moov > wide/first.mp4.1.tmp
for name in first last none; do truncate -s 2G "wide/$name.mp4.1.tmp"; done
printf moov >> wide/last.mp4.1.tmp
expect_totals wide 'restore 2, delete 0, set aside 1, leave 0'
[ -f wide/leftovers-set-aside/none.mp4/none.mp4.1.tmp ]

mkdir many
for i in $(seq 500); do
  printf 'version %s ends.' "$i" > "many/a.txt.whole$i.tmp"
  printf 'version %s e' "$i" > "many/a.txt.part$i.tmp"
  touch "many/a.txt.whole$i.tmp.lock" "many/a.txt.part$i.tmp.lock"
done
expect_totals many 'restore 0, delete 500, set aside 500, leave 0'
[ "$(ls many/leftovers-set-aside/a.txt | grep -c whole)" = 500 ]

for i in $(seq 500); do printf 'version 7 e' > "many/leftovers-set-aside/a.txt/copy$i"; done
expect_line 'Waiting: 1000.' many --waiting
expect_line 'Done: restore 1, delete 500, set aside 0, leave 499.' \
  many --keep leftovers-set-aside/a.txt/a.txt.whole7.tmp --apply

# Each older fragment is left, but for the one that begins the older version, which has recent rivals.
mkdir mixed
for i in $(seq 500); do
  printf 'version %s ends.' "$i" > "mixed/a.txt.whole$i.tmp"
  printf 'version %s e' "$i" > "mixed/a.txt.part$i.tmp"
done
touch -d '2 days ago' mixed/a.txt.part*.tmp mixed/a.txt.whole7.tmp
expect_line 'Done: restore 0, delete 1, set aside 1, leave 499.' mixed --older-than 1d --apply
[ "$(tail -n 1 out)" = 'Too recent to touch: 499.' ]
[ "$(ls mixed | grep -c whole)" = 499 ]
rm -r huge wide many mixed
