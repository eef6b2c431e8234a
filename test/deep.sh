#!/bin/sh
# Runs the built program, $PROGRAM, on trees whose paths are longer than Linux takes in one call. It
# starts in an empty folder.
set -eu
trap 'rm -rf top' EXIT

cat > rules <<'END'
application editor
  backup {name}~
files *.json
  json
END

# Runs the cleanup, and checks how its report ends. It may keep far fewer folders open than there
# are levels. The other limit is on processor time, which a busy machine doesn't use up.
expect_quickly() {
  ending=$1
  shift
  (ulimit -t 10 && ulimit -n 64 && exec "$PROGRAM" top --rules rules "$@") > out
  [ "$(tail -n 1 out)" = "$ending" ]
}

python3 - <<'END'
import os
for name in ["top"] + ["d"] * 3000:
    os.mkdir(name)
    os.chdir(name)
END
expect_quickly 'Nothing was changed. With --apply: restore 0, delete 0, set aside 0, leave 0.'

# Each level has a folder that comes before the next level, and one that comes after all below it.
# The last level has many, and some of each kind have a leftover.
rm -rf top
python3 - <<'END'
import os

def add_side(name, has_leftover):
    os.makedirs(name)
    if has_leftover:
        with open(name + "/a.json~", "w") as file:
            file.write("[]")

for level, name in enumerate(["top"] + ["middle"] * 2999):
    os.mkdir(name)
    os.chdir(name)
    add_side("first", level % 100 == 0)
    add_side("next", level % 100 == 0)
for number in range(1000):
    add_side(f"{number}/inner", number % 100 == 0)
END
expect_quickly 'Done: restore 70, delete 0, set aside 0, leave 0.' --apply
expect_quickly 'Nothing was changed. With --apply: restore 0, delete 0, set aside 0, leave 0.'

# What waits at the very bottom is listed, and can be put back.
python3 - <<'END'
import os
for name in ["top"] + ["middle"] * 2999:
    os.chdir(name)
os.makedirs("leftovers-set-aside/a.json")
with open("leftovers-set-aside/a.json/a.json~", "w") as file:
    file.write("[]")
END
"$PROGRAM" top --rules rules --waiting > out || [ $? = 1 ]
entry=$(sed -n 's/^  \(.*\): 2 bytes, complete$/\1/p' out)
expect_quickly 'Done: restore 1, delete 0, set aside 0, leave 0.' --keep "$entry" --apply
expect_quickly 'Waiting: 0.' --waiting
