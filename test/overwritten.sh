#!/bin/sh
# Keeps writing two shots over a raw file in turn, while the built program, $PROGRAM, develops and
# measures it. Each run has to give one shot's whole answer, or else exit with 1 and write nothing.
set -eu
. "$(dirname "$0")/helpers.sh"

for shot in a b; do
  [ $shot = a ] && seed=1 || seed=2
  "$PROGRAM" scene scene.ppm --width 2000 --height 1500 --seed $seed
  "$PROGRAM" shoot scene.ppm $shot.raw
done

for shot in a b; do
  "$PROGRAM" develop $shot.raw $shot.develop
  "$PROGRAM" measure scene.ppm $shot.raw > $shot.measure
done

cp a.raw shot.raw
(
  for _ in $(seq 3000); do
    [ -e finished ] && break
    for shot in b a; do dd if=$shot.raw of=shot.raw bs=256K conv=notrunc status=none; done
  done
) &

mixes=0
for _ in $(seq 40); do
  for command in develop measure; do
    : > out
    code=0
    case $command in
      develop) "$PROGRAM" develop shot.raw out 2> err || code=$? ;;
      measure) "$PROGRAM" measure scene.ppm shot.raw > out 2> err || code=$? ;;
    esac

    case $code in
      0) cmp -s out a.$command || cmp -s out b.$command ;;
      1) [ ! -s out ] ;;
      *) false ;;
    esac || mixes=$((mixes + 1))
  done
done

: > finished
wait
[ "$mixes" = 0 ] || fail "$mixes runs of 80 gave something else"
