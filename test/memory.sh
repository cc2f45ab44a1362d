#!/bin/sh
# Checks that the built program, $PROGRAM, takes no more memory for a tall picture than for a short
# one of the same width, whether it streams or the cores share its files.
set -eu
. "$(dirname "$0")/helpers.sh"

skip_without_gnu_time "it needs GNU time"

# Each core has its own rows, so both pictures have to keep the same number of them busy.
export STET_CORES=4

# Runs the program, and adds its peak memory in KB to the file $peaks, under the given name.
measured() {
  name=$1
  shift
  env time -f "$name %M" -a -o "$peaks" "$PROGRAM" "$@"
}

run_every_command() {
  peaks=$3
  : > "$peaks"
  measured scene scene scene.ppm --width "$1" --height "$2"
  measured shoot shoot scene.ppm shot.raw
  measured shared-develop develop shot.raw picture.ppm
  cat shot.raw | measured piped-develop develop - - | cmp - picture.ppm
  measured shared-bilinear develop shot.raw picture.ppm --method bilinear
  cat shot.raw | measured piped-bilinear develop - - --method bilinear | cmp - picture.ppm
  measured shared-measure measure scene.ppm shot.raw > report
  cat shot.raw | measured piped-measure measure scene.ppm - | cmp - report
  measured shared-darker develop shot.raw picture.ppm --exposure 50
  cat shot.raw | measured piped-darker develop - - --exposure 50 | cmp - picture.ppm
  measured crop develop shot.raw picture.ppm --crop "1,1,$(($1 - 2)),$(($2 / 2))"

  # The whole picture is the card, so no photosite may be full.
  "$PROGRAM" shoot scene.ppm shot.raw --exposure 80 --stuck 0
  measured card card shot.raw 0 0 "$1" "$2" > report
  cat shot.raw | measured piped-card card - 0 0 "$1" "$2" | cmp - report
}

# The 2 MB of slack is for spare buffers, whose use depends on how the cores happen to take turns.
expect_no_growth() {
  run_every_command "$1" "$2" short
  run_every_command "$1" "$3" tall
  paste short tall | awk -v width="$1" '
    $4 > $2 + 2048 || $4 > 16384 { print "at width " width ", " $1 " went from " $2 " KB to " $4; bad = 1 }
    END { exit bad || NR != 13 }'
}

# Keeping a tenth of a byte for each pixel would show in the first, and four for each row in the
# second.
expect_no_growth 2000 2000 20000
expect_no_growth 8 20000 1000000
