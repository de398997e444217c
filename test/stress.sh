#!/bin/sh
# Builds tests/stress.stet with optimizations and runs it, with and without the code for AVX-512.
set -e
out=$(mktemp -d)
trap 'rm -r "$out"' EXIT

stet build tests/stress.stet -o "$out/widest"
stet build tests/stress.stet --no-avx512 -o "$out/narrow"
"$out/widest"
"$out/narrow"
