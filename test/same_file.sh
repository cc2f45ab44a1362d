#!/bin/sh
# Checks that no command of the built program, $PROGRAM, writes to a file that it's reading, however
# the two are reached, and that it still works in each of those ways if they're different files.
set -eu
. "$(dirname "$0")/helpers.sh"

"$PROGRAM" scene scene.ppm --width 8 --height 8
"$PROGRAM" shoot scene.ppm shot.raw

# Makes the file `in` as a copy of the given one, and an empty file `out`, each with two links.
set_up() {
  rm -f in in.* out out.*
  cp "$1" in
  : > out
  for name in in out; do
    ln "$name" "$name.hard"
    ln -s "$name" "$name.soft"
  done
}

# Takes the file to read, a command line with IN and OUT, and ways to reach them that have an @.
try() {
  line=$(echo "$2" | sed "s|IN|$3|; s|@|in|; s|OUT|$4|")

  set_up "$1"
  same=$(echo "$line" | sed 's|@|in|') code=0
  eval "\"\$PROGRAM\" $same" 2> err || code=$?
  cmp -s in "$1" && cmp -s in.hard "$1" || fail "$same: it changed its input"
  [ "$code" = 2 ] && grep -q 'would overwrite the input' err || fail "$same: it wasn't rejected"

  set_up "$1"
  other=$(echo "$line" | sed 's|@|out|')
  eval "\"\$PROGRAM\" $other" && { [ -s out ] || [ -s out.hard ]; } || fail "$other: it didn't work"
}

for from in '@' '@.hard' '@.soft' '- < @' '- <> @' '/dev/stdin < @'; do
  for to in '@' './@' '@.hard' '@.soft' '- >> @' '- 1<> @' '/dev/stdout >> @'; do
    try scene.ppm 'shoot IN OUT' "$from" "$to"
    try shot.raw 'develop IN OUT' "$from" "$to"
  done

  for to in '>> @' '1<> @'; do
    try scene.ppm 'measure IN shot.raw OUT' "$from" "$to"
    try shot.raw 'measure scene.ppm IN OUT' "$from" "$to"
    try shot.raw 'card IN 0 0 8 8 --grey 80 OUT' "$from" "$to"
  done
done

# A device such as a terminal can be both streams, since what's written to it isn't what's read.
"$PROGRAM" develop - - < /dev/null > /dev/null 2> err || true
grep -q "it's truncated" err || fail "a device wasn't read: $(cat err)"
