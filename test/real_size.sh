#!/bin/sh
# Runs twenty guests of 64 MiB through the built benchmark, which checks every byte that they hold.
set -e
folder=$(mktemp -d)
trap 'rm -r "$folder"' EXIT
stet build bench/main.stet -o "$folder/bench"
"$folder/bench" 64 > "$folder/out"
cat "$folder/out"

# Of 20 * 16384 pages, there remain 8192 common ones, 20 * 4096 private ones and one of zeros.
grep -qx '237567 of 327680 pages saved' "$folder/out"
grep -qx '237567 merges undone, 0 left' "$folder/out"
grep -qx '327680 merges by cloning' "$folder/out"
