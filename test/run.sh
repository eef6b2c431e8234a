#!/bin/sh
# Runs the built program, $PROGRAM, on a real disk. It starts in an empty folder.
set -eu

cat > rules <<'END'
application editor
  temporary {name}.tmp
files *.json
  json
END

mkdir top
printf '[1, 2]' > top/a.json.tmp
"$PROGRAM" top --rules rules > out
grep -q 'restore    a.json.tmp' out
[ "$(ls top)" = a.json.tmp ]
