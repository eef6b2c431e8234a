#!/bin/sh
# Runs the built program, $PROGRAM, with nowhere to write its report. It starts in an empty folder.
set -eu
trap 'rm -rf top' EXIT

cat > rules <<'END'
application editor
  backup {name}.bak
files *.json
  json
END

# Runs the program with its report going to a full disk, and checks that it says so.
expect_lost() {
  code=0
  "$PROGRAM" top --rules rules "$@" > /dev/full 2> err || code=$?
  if [ "$code" != 101 ] || [ "$(cat err)" != "leftovers: the report was lost: the disk is full" ]; then
    echo "$*: expected 101 and a message, but got $code and '$(cat err)'"
    exit 1
  fi
}

mkdir top
printf '[1]' > top/a.json
printf '[2]' > top/a.json.bak
expect_lost
expect_lost --apply
expect_lost --waiting
expect_lost --keep leftovers-set-aside/a.json/a.json.bak --apply

# Only the group whose lines were lost is changed.
rm -r top
mkdir top
for i in $(seq 3000); do
  printf '[1]' > "top/$i.json"
  printf '[1]' > "top/$i.json.bak"
done
expect_lost --apply
[ "$(ls top | grep -c bak)" = 2999 ]

# A closed pipe ends the run quietly, whether or not its signal is ignored. A shell calls both 141.
python3 - "$PROGRAM" top --rules rules --apply <<'END'
import os, signal, subprocess, sys
reader, writer = os.pipe()
os.close(reader)
for has_signal, code in [(True, -signal.SIGPIPE), (False, 141)]:
    run = subprocess.run(sys.argv[1:], stdout=writer, stderr=subprocess.PIPE, restore_signals=has_signal)
    assert (run.returncode, run.stderr) == (code, b""), run
END
[ "$(ls top | grep -c bak)" = 2997 ]
