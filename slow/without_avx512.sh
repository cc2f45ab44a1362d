#!/bin/sh
# Runs test/bit_for_bit.stet on a build that has no versions for AVX-512, as most laptops would run
# it. The gate only tries the versions that its own processor chooses. Run it in a scratch folder.
set -eu

project=$(cd "$(dirname "$0")/.." && pwd)
stet build "$project/src/main.stet" --no-avx512 -o darkroom
stet build "$project/test/bit_for_bit.stet" -o bit_for_bit
PROGRAM=$PWD/darkroom ./bit_for_bit
echo "the pictures match"
