#!/bin/sh
# Checks that the built program, $PROGRAM, never saves a picture over a raw file, however that's
# named, and that looking at an output doesn't get in the way of those that aren't ordinary files.
set -eu
. "$(dirname "$0")/helpers.sh"

"$PROGRAM" scene scene.ppm --width 8 --height 1200
"$PROGRAM" shoot scene.ppm shot.raw
"$PROGRAM" shoot scene.ppm good --exposure 50
head -c 8 good > cut

for old in good cut; do
  for command in 'scene @' 'develop shot.raw @' 'develop - @ < shot.raw' \
    'develop shot.raw @ --crop 1,1,2,2'; do
    for name in out out.hard out.soft out.softer '/dev/stdout >> out' '/dev/fd/3 3<> out'; do
      rm -f out out.*
      cp "$old" out
      ln out out.hard
      ln -s out out.soft
      ln -s out.soft out.softer
      line=$(echo "$command" | sed "s|@|$name|") code=0
      eval "\"\$PROGRAM\" $line" 2> err || code=$?
      [ "$code" = 2 ] && grep -q 'the output is a raw file' err || fail "$line: it wasn't rejected"
      cmp -s out "$old" && cmp -s out.hard "$old" || fail "$line: it changed the raw file"
    done
  done
done

"$PROGRAM" develop shot.raw picture.ppm
"$PROGRAM" develop shot.raw /dev/null || fail "a device wasn't written"
"$PROGRAM" develop shot.raw /dev/stdout | cmp -s - picture.ppm || fail "a pipe wasn't written"

mkfifo pipe
timeout 60 cmp -s pipe picture.ppm &
"$PROGRAM" develop shot.raw pipe && wait $! || fail "a named pipe wasn't written"

ln -s new.ppm dangling
"$PROGRAM" develop shot.raw dangling && cmp -s new.ppm picture.ppm || fail "a link wasn't followed"
