#!/bin/sh
# Compares crops by the built program, $PROGRAM, with its whole picture of twenty megapixels, and
# checks that a small one takes under half of the processor time.
set -eu
. "$(dirname "$0")/helpers.sh"

"$PROGRAM" scene - --width 5472 --height 3648 | "$PROGRAM" shoot - shot.raw --exposure 200

# Prints a rectangle of picture.ppm, whose header has 17 bytes.
cut_out() {
  printf 'P6\n%s %s\n255\n' "$3" "$4"
  for y in $(seq "$2" $(($2 + $4 - 1))); do
    dd if=picture.ppm iflag=skip_bytes skip=$((17 + 3 * (5472 * y + $1))) bs=$((3 * $3)) count=1 status=none
  done
}

for options in "" "--method bilinear --curve vivid" "--exposure 40 --light 130,100,70"; do
  "$PROGRAM" develop shot.raw picture.ppm $options
  "$PROGRAM" develop shot.raw - --crop 0,0,5472,3648 $options | cmp - picture.ppm
  for crop in 2399,1501,500,500 0,0,1,1 5471,3647,1,1 4972,3630,500,18 1,1823,5471,10; do
    cut_out $(echo "$crop" | tr , ' ') > expected.ppm
    "$PROGRAM" develop shot.raw crop.ppm --crop "$crop" $options
    cmp crop.ppm expected.ppm || fail "the crop $crop differs, with '$options'"
    cat shot.raw | "$PROGRAM" develop - - --crop "$crop" $options | cmp - expected.ppm
  done
done

# A file that's refused at its very end doesn't send the whole of a crop at its top down a pipe.
sent=$({ cat shot.raw; echo; } | "$PROGRAM" develop - - --crop 0,0,500,500 2> err | wc -c)
grep -q 'more data after its last row' err || fail "extra bytes weren't refused: $(cat err)"
[ "$sent" -lt $((15 + 3 * 500 * 500)) ] || fail "a refused file gave a whole crop"

skip_without_gnu_time "its timings need GNU time"

# Prints the seconds of processor time that ten runs take.
seconds() {
  env time -f '%U %S' -o spent sh -ec 'for _ in $(seq 10); do "$@"; done' - \
    "$PROGRAM" develop shot.raw timed.ppm "$@"
  awk '{ print $1 + $2 }' spent
}

for method in homogeneity bilinear; do
  whole=$(seconds --method "$method")
  rm timed.ppm
  for corner in 0,0 2399,1501 4972,3148; do
    part=$(seconds --method "$method" --crop "$corner,500,500")
    awk "BEGIN { exit !(2 * $part < $whole) }" ||
      fail "$method crops at $corner took $part s, and whole pictures $whole s"
  done
done
