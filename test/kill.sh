#!/bin/sh
# Kills the real program partway through batches that relocate every project.
set -eu
. "$(dirname "$0")/fill.sh"

"$PROGRAM" shop init --page-size 512 > /dev/null
fill 300 6 1

awk 'BEGIN { for (p = 1; p <= 300; p++) print "design duplicate " p " 1 Gloss" }' > grow
designs=300
for ms in $(seq 1 40); do
  "$PROGRAM" shop batch < grow > /dev/null &
  pid=$!
  sleep "$(printf '0.%03d' "$ms")"
  kill -9 "$pid" 2> /dev/null || true
  code=0
  wait "$pid" 2> /dev/null || code=$?

  # The batch was made whole, or else it was killed and none of it was.
  "$PROGRAM" shop check | tr -d , > out
  if [ "$code" != 137 ] || ! grep -q " $designs designs " out; then
    test "$code" = 0 || test "$code" = 137
    designs=$((designs + 300))
  fi
  grep -q "^ok: 300 projects $designs designs $((designs * 6)) cabinets " out
done
