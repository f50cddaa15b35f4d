#!/bin/sh
# Copies a real store while it's being edited, and kills copies partway through.
set -eu
. "$(dirname "$0")/fill.sh"

"$PROGRAM" shop init --page-size 512 > /dev/null
fill 1000 6 1 Round0

# Each round renames every project, and so ends with a checkpoint.
(
  for round in $(seq 1 30); do
    awk -v r="$round" 'BEGIN { for (p = 1; p <= 1000; p++) print "project set " p " --customer Round" r }' |
      "$PROGRAM" shop batch > /dev/null
  done
) &
editor=$!

is_whole() {
  "$PROGRAM" "$1" check | grep -q '^ok: 1,000 projects, 1,000 designs, 6,000 cabinets, '
  test "$("$PROGRAM" "$1" list | cut -d ' ' -f 3 | sort -u | wc -l)" = 1
}

for number in $(seq 1 20); do
  "$PROGRAM" shop copy "busy$number" > /dev/null
  is_whole "busy$number"
done
wait "$editor"

for ms in $(seq 1 40); do
  "$PROGRAM" shop copy "killed$ms" > /dev/null &
  pid=$!
  sleep "$(printf '0.%03d' "$ms")"
  kill -9 "$pid" 2> /dev/null || true
  code=0
  wait "$pid" 2> /dev/null || code=$?

  if ! "$PROGRAM" "killed$ms" check > /dev/null 2> err; then
    test "$code" = 137
    grep -q "there's no store" err
    "$PROGRAM" shop copy "killed$ms" > /dev/null
  fi
  is_whole "killed$ms"
done
