#!/bin/sh
# Builds tests/stress/main.stet with optimizations and runs it, with and without the code for AVX-512.
# Each run checks its own results, and the plans have to be the same on any number of cores.
set -e
out=$(mktemp -d)
trap 'rm -r "$out"' EXIT

stet build tests/stress/main.stet -o "$out/widest"
stet build tests/stress/main.stet --no-avx512 -o "$out/narrow"

STET_CORES=1 "$out/widest" > "$out/one core" &
one_core=$!
STET_CORES=3 "$out/narrow" > "$out/three cores" &
three_cores=$!

status=0
(unset STET_CORES; "$out/widest") > "$out/all cores" || status=1
wait $one_core || status=1
wait $three_cores || status=1
[ $status = 0 ]

cat "$out/all cores"
diff "$out/all cores" "$out/one core"
diff "$out/all cores" "$out/three cores"
