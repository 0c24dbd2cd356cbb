#!/bin/sh
# Checks that small reads and writes stay cheap. It counts instructions, since times are too noisy.
set -e
if [ "$(uname -m)" != x86_64 ] || ! command -v valgrind > /dev/null; then
  echo "it needs valgrind, and its counts are for x86-64" > "$SKIP_FILE"
  exit 0
fi

folder=$(mktemp -d)
trap 'rm -r "$folder"' EXIT
stet build bench/words.stet -o "$folder/words"
[ "$("$folder/words" pairs 50000000)" = 6374991808 ]

turns=1000000
status=0
expect_at_most() {
  valgrind -q --tool=callgrind --callgrind-out-file="$folder/counts" \
    "$folder/words" "$2" $turns > /dev/null
  each=$(($(sed -n 's/^summary: //p' "$folder/counts") / turns))
  echo "$2: $each instructions each, and at most $1 are allowed"
  [ $each -le "$1" ] || status=1
}

# These are what they took before a Host could have a limit.
expect_at_most 183 pairs
expect_at_most 121 writes

# These get a tenth more than that, since a page can now be empty, and the Host can be full.
expect_at_most 91 reads
expect_at_most 313 pairs_across_pages
exit $status
