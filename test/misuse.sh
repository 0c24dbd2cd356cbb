#!/bin/sh
# Checks that a program can't set the limit to anything but a number.
set -e
mkdir -p tmp
folder=$(mktemp -d tmp/misuse.XXXXXX)
trap 'rm -r "$folder"' EXIT

check_limit() {
  cat > "$folder/main.stet" <<END
import pagemerge

fn main() {
  var host = pagemerge.Host.new()
  host.set_limit($1)
}
END
  stet check "$folder/main.stet" > "$folder/out" 2>&1
}

# This shows that the others are refused for their limit alone.
check_limit 'pagemerge.Limit.of(-1) else 2' || { cat "$folder/out"; exit 1; }

for limit in 'none' 'pagemerge.Limit.of(-1)'; do
  if check_limit "$limit"; then
    echo "set_limit($limit) builds"
    exit 1
  fi

  cat "$folder/out"
  grep -q 'main.stet:5:.*type-mismatch' "$folder/out"
done
