#!/bin/sh
# Checks that small reads and writes stay cheap. It counts instructions, since times are too noisy.
set -e
if [ "$(uname -m)" != x86_64 ] || ! command -v valgrind > /dev/null; then
  echo "it needs valgrind, and its counts are for x86-64" > "$SKIP_FILE"
  exit 0
fi

folder=$(mktemp -d)
trap 'rm -r "$folder"' EXIT
stet build bench/words.stet -o "$folder/words"
[ "$("$folder/words" 50000000)" = 6374991808 ]

turns=1000000
valgrind --tool=callgrind --callgrind-out-file="$folder/counts" "$folder/words" $turns
each=$(($(sed -n 's/^summary: //p' "$folder/counts") / turns))
echo "$each instructions for each pair"

# That's what a pair took before a Host could have a limit.
[ $each -le 160 ]
