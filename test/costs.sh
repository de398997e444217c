#!/bin/sh
# Builds the programs in tests/costs/ with optimizations and runs them.
set -e
out=$(mktemp -d)
trap 'rm -r "$out"' EXIT

stet build tests/costs/main.stet -o "$out/requests"
"$out/requests"

stet build tests/costs/batch_copies.stet -o "$out/widest"
stet build tests/costs/batch_copies.stet --no-avx512 -o "$out/narrow"
STET_CORES=1 "$out/widest"
STET_CORES=3 "$out/narrow"
(unset STET_CORES; "$out/widest")
