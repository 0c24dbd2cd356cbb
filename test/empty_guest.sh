#!/bin/sh
# Checks the memory that an empty guest really takes, and that freed pages are really used again.
set -e
if [ ! -r /proc/self/status ]; then
  echo "it needs Linux to report a process's memory" > "$SKIP_FILE"
  exit 0
fi

folder=$(mktemp -d)
trap 'rm -r "$folder"' EXIT
stet build bench/limit.stet -o "$folder/limit"
"$folder/limit" 4096 1024 > "$folder/out"
cat "$folder/out"

peak_kib() { sed -n "s/^$1: \([0-9]*\) KiB at most.*/\1/p" "$folder/out"; }

twentieth=$((4096 * 1024 / 20))
[ "$(peak_kib empty)" -lt $twentieth ]
[ "$(peak_kib discarded)" -lt $((1024 * 1024 + twentieth)) ]
