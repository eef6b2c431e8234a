#!/bin/sh
# Runs the built program, $PROGRAM, on trees whose paths are longer than Linux takes in one call. It
# starts in an empty folder.
set -eu
trap 'rm -rf top' EXIT

cat > rules <<'END'
application editor
  backup {name}~
files *.json
  json
END

# Runs the cleanup, and checks how its report ends. The limit is on processor time, which a busy
# machine doesn't use up.
expect_quickly() {
  ending=$1
  shift
  (ulimit -t 10 && exec "$PROGRAM" top --rules rules "$@") > out
  [ "$(tail -n 1 out)" = "$ending" ]
}

python3 - <<'END'
import os
for name in ["top"] + ["d"] * 3000:
    os.mkdir(name)
    os.chdir(name)
END
expect_quickly 'Nothing was changed. With --apply: restore 0, delete 0, set aside 0, leave 0.'
