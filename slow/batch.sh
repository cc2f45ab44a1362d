#!/bin/sh
# Times the built program, $PROGRAM, on a collector's batch: twenty photographs of twenty megapixels,
# each developed and then measured. Run it in a scratch folder with 3 GB free. It keeps the scenes
# and raw files for the next run, and prints a digest of the results, to compare builds by.
set -eu

for i in $(seq 0 19); do
  [ -e "shot$i.raw" ] && continue
  "$PROGRAM" scene "scene$i.ppm" --width 5472 --height 3648 --seed "$i"
  "$PROGRAM" shoot "scene$i.ppm" "shot$i.raw" --seed "$i" --exposure $((i < 15 ? 100 : 250))
done

milliseconds() { echo $(($(date +%s%N) / 1000000)); }

rm -f picture*.ppm
sync
start=$(milliseconds)
for i in $(seq 0 19); do "$PROGRAM" develop "shot$i.raw" "picture$i.ppm"; done
developed=$(milliseconds)
for i in $(seq 0 19); do "$PROGRAM" measure "scene$i.ppm" "shot$i.raw"; done > reports
measured=$(milliseconds)

echo "develop $((developed - start)) ms, measure $((measured - developed)) ms"
cat picture*.ppm reports | cksum
