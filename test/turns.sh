#!/bin/sh
# Edits a store of 5,000 projects while three scripts list it in a loop.
set -eu

"$PROGRAM" shop init > /dev/null
awk 'BEGIN { for (p = 1; p <= 5000; p++) print "project add Old" }' |
  "$PROGRAM" shop batch > /dev/null

# Each loop goes on until it sees the last edit, and gives up after 40 seconds.
deadline=$(($(date +%s) + 40))
readers=
for reader in 1 2 3; do
  (
    while test "$(date +%s)" -lt "$deadline"; do
      "$PROGRAM" shop list > "list$reader"

      # The first project and the last are renamed together.
      first=$(head -n 1 "list$reader" | cut -d ' ' -f 3)
      test "$first" = "$(tail -n 1 "list$reader" | cut -d ' ' -f 3)"
      if test "$first" = New20,; then exit 0; fi
    done
    exit 1
  ) &
  readers="$readers $!"
done

for round in $(seq 1 20); do
  sleep 0.05
  printf 'project set %s --customer New%s\n' 1 "$round" 5000 "$round" |
    "$PROGRAM" shop batch > /dev/null
done

for pid in $readers; do wait "$pid"; done
