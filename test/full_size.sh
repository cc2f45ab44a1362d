#!/bin/sh
# Runs the built program, $PROGRAM, on twenty megapixels, and on the widest and on a very tall picture.
set -eu
. "$(dirname "$0")/helpers.sh"

# 20 megapixels take a fraction of a second, so this limit only catches a gross slowdown.
"$PROGRAM" scene scene.ppm --width 5472 --height 3656
"$PROGRAM" shoot scene.ppm shot.raw
timeout 10 "$PROGRAM" develop shot.raw picture.ppm
[ "$(wc -c < picture.ppm)" = "$(wc -c < scene.ppm)" ] || fail "the picture has the wrong size"

# A pipe gives the same picture, and one whose writer died is refused.
cat shot.raw | "$PROGRAM" develop - - | cmp - picture.ppm
code=0
head -c 29000000 shot.raw | "$PROGRAM" develop - cut.ppm 2> err || code=$?
[ "$code" = 1 ] && [ ! -e cut.ppm ] || fail "a truncated stream wasn't refused: $(cat err)"

# One core gives the same results as several, and so does a scene from a pipe.
STET_CORES=1 "$PROGRAM" develop shot.raw alone.ppm
cmp alone.ppm picture.ppm
"$PROGRAM" measure scene.ppm shot.raw > report
cat scene.ppm | "$PROGRAM" measure - shot.raw | cmp - report

# A file that's refused at its very end doesn't send a whole picture down a pipe.
sent=$({ cat shot.raw; echo; } | "$PROGRAM" develop - - 2> err | wc -c)
grep -q 'more data after its last row' err || fail "extra bytes weren't refused: $(cat err)"
[ "$sent" -lt "$(wc -c < picture.ppm)" ] || fail "a refused file gave a whole picture"

# A card's line undoes the lamp, at full size. Every byte of this scene is 116.
{ printf 'P6\n5472 3656\n255\n'; head -c $((3 * 5472 * 3656)) /dev/zero | tr '\0' t; } > scene.ppm
"$PROGRAM" shoot scene.ppm shot.raw --light 260,200,120 --stuck 0
line=$(timeout 10 "$PROGRAM" card shot.raw 0 0 5472 3656)
[ "$line" = "--light 260,200,120" ] || fail "the card gave $line"
timeout 10 "$PROGRAM" develop shot.raw picture.ppm $line
cmp picture.ppm scene.ppm

# On every species, the directed picture has under half of bilinear's error and false colour.
for seed in 0 1 2 3 4; do
  "$PROGRAM" scene scene.ppm --seed "$seed"
  for lamp in "" "--light 130,80,50"; do
    "$PROGRAM" shoot scene.ppm - $lamp | "$PROGRAM" measure scene.ppm - $lamp > report
    awk '$1 == "homogeneity" { error = $2; cast = $5 + 0 }
      $1 == "bilinear" { better = error > 0 && 2 * error < $2 && 2 * cast < $5 + 0 }
      END { exit !better }' report || fail "seed $seed $lamp: $(cat report)"
  done
done

for size in "--width 65535 --height 41" "--width 3 --height 500001"; do
  "$PROGRAM" scene scene.ppm $size
  "$PROGRAM" shoot scene.ppm shot.raw
  "$PROGRAM" develop shot.raw picture.ppm
  "$PROGRAM" measure scene.ppm shot.raw > report
  "$PROGRAM" develop shot.raw darker.ppm --exposure 50
  cat shot.raw | "$PROGRAM" develop - - --exposure 50 | cmp - darker.ppm
  [ "$(wc -c < picture.ppm)" = "$(wc -c < scene.ppm)" ] || fail "$size: the picture has the wrong size"
done
