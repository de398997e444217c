#!/bin/sh
# Builds tests/costs.stet with optimizations and runs it.
set -e
out=$(mktemp -d)
trap 'rm -r "$out"' EXIT

stet build tests/costs.stet -o "$out/costs"
"$out/costs"
