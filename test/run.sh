#!/bin/sh
# Runs the built program, $PROGRAM, on a real disk, beside real holders of locks. It starts in an
# empty folder.
set -eu

cat > rules <<'END'
application editor
  temporary {name}.tmp
  backup {name}~
  lock {name}.lock
files *.json
  json
END

# Runs the cleanup under the given command, if any, and checks its exit code and what it leaves.
expect() {
  expected_code=$1 expected_files=$2
  shift 2
  code=0
  "$@" "$PROGRAM" top --rules rules --apply > out 2>&1 || code=$?
  files=$(cd top && LC_ALL=C ls | paste -s -d ' ')
  if [ "$code" != "$expected_code" ] || [ "$files" != "$expected_files" ]; then
    echo "$*: expected $expected_code and '$expected_files', but got $code and '$files'"
    cat out
    exit 1
  fi
}

start_over() {
  rm -rf top
  mkdir top
  printf '[1, 2]' > top/a.json
  printf '[1' > top/a.json.tmp
}

# Each kind of lock protects a temporary for as long as it's held.
hold_range='
import fcntl, os, subprocess, sys
kind, mode = {"shared": (fcntl.LOCK_SH, "r"), "exclusive": (fcntl.LOCK_EX, "r+")}[sys.argv[1]]
with open("top/a.json.tmp", mode) as file:
    fcntl.lockf(file, kind, 1, int(os.environ.get("OFFSET", 1 << 30)))
    sys.exit(subprocess.call(sys.argv[2:]))
'
start_over
for kind in shared exclusive; do
  expect 1 'a.json a.json.tmp' flock "--$kind" top/a.json.tmp
  grep -q 'a.json.tmp is locked' out
  expect 1 'a.json a.json.tmp' python3 -c "$hold_range" "$kind"
  grep -q 'a.json.tmp is locked' out
done
expect 1 'a.json a.json.tmp' env OFFSET=$(((3 << 61) - 1)) python3 -c "$hold_range" shared
grep -q 'a.json.tmp is locked' out
expect 1 'a.json a.json.tmp' sh -c 'exec 7>> top/a.json.tmp; "$@" 7>&-; exit' sh
grep -q 'a.json.tmp is open for writing' out
expect 3 'a.json a.json.tmp' flock top
expect 1 'a.json a.json.lock a.json.tmp' flock top/a.json.lock
expect 0 'a.json a.json.lock'

# So does a lock file that's named after it, or after another leftover that isn't there.
for lock in a.json.tmp.lock a.json~.tmp.lock; do
  start_over
  expect 1 "a.json a.json.tmp $lock" flock "top/$lock"
  grep -qF "$lock is locked" out
  expect 0 "a.json $lock"
done

# A hard link to the original is a copy like any other, and so is a read-only one.
start_over
ln top/a.json top/a.json~
chmod 444 top/a.json top/a.json.tmp
expect 0 'a.json'

# A pipe isn't opened, whether it's named like a leftover or like an original.
start_over
mkfifo top/a.json~ top/b.json
printf '[]' > top/b.json~
expect 1 'a.json a.json~ b.json b.json~' timeout 20

# An original that's only a link to its leftover isn't a second copy.
start_over
mv top/a.json top/a.json.tmp
ln -s a.json.tmp top/a.json
expect 1 'a.json a.json.tmp'

# A name needn't be UTF-8.
start_over
odd=$(printf 'b\377.json')
printf '[3]' > "top/$odd.tmp"
printf '[4' > "top/$odd~"
expect 1 "a.json $odd leftovers-set-aside"
[ "$(cat "top/$odd" "top/leftovers-set-aside/$odd/$odd~")" = '[3][4' ]

# What's been set aside stays as it is, even when the run starts among it.
start_over
printf '[2]' > top/a.json.tmp
expect 1 'a.json leftovers-set-aside'
rules=$PWD/rules code=0
(cd top/leftovers-set-aside/a.json && "$PROGRAM" . --rules "$rules" --apply) > out 2> err || code=$?
[ "$code" = 2 ]
[ ! -s out ]
grep -q 'set aside for you to sort out' err
[ -f top/leftovers-set-aside/a.json/a.json.tmp ]

# Runs --keep on an entry under the given command, if any, and checks its exit code.
expect_keep() {
  expected_code=$1 entry=$2
  shift 2
  code=0
  "$@" "$PROGRAM" top --rules rules --keep "$entry" --apply > out 2>&1 || code=$?
  [ "$code" = "$expected_code" ] || { cat out; exit 1; }
}

# An entry isn't put back while it or its file has a lock. A pipe beside it isn't opened.
entry=leftovers-set-aside/a.json/a.json.tmp
mkfifo top/leftovers-set-aside/a.json/pipe
timeout 20 flock "top/$entry" "$PROGRAM" top --rules rules --waiting > out || [ $? = 1 ]
grep -qxF "  $entry: 3 bytes, complete, differs from the original" out
grep -qxF '  leftovers-set-aside/a.json/pipe: not a regular file' out
for name in a.json "$entry"; do
  expect_keep 1 "$entry" flock --shared "top/$name"
  grep -qxF "  leave      pipe: ${name##*/} is locked" out
done
expect_keep 1 "$entry" timeout 20
[ "$(cat top/a.json top/leftovers-set-aside/a.json/a.json)" = '[2][1, 2]' ]

# A name that isn't UTF-8 can be given as it is, or as it's listed.
for spelling in raw listed; do
  start_over
  printf '[3' > "top/$odd"
  printf '[3]' > "top/$odd~"
  expect 1 "a.json $odd leftovers-set-aside"
  entry=leftovers-set-aside/$odd/$odd~
  if [ "$spelling" = listed ]; then
    entry=$("$PROGRAM" top --rules rules --waiting | sed -n 's/^  \(.*\): 3 bytes.*/\1/p')
  fi
  expect_keep 0 "$entry"
  expect 0 "a.json $odd"
  [ "$(cat "top/$odd")" = '[3]' ]
done

# Age goes by the modification time alone, though all of these were made just now.
start_over
printf '[4' > top/paused.json.tmp
printf '[5]' > top/future.json.tmp
touch -d '25 hours ago' top/a.json.tmp
touch -d '23 hours ago' top/paused.json.tmp
touch -d 'next year' top/future.json.tmp
expect 0 'a.json future.json.tmp paused.json.tmp' sh -c '"$@" --older-than 1d' sh
[ "$(tail -n 1 out)" = 'Too recent to touch: 2.' ]
expect 1 'a.json future.json.tmp leftovers-set-aside' sh -c '"$@" --older-than 0s' sh
grep -qxF 'Too recent to touch: 1.' out
