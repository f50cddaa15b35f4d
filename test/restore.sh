#!/bin/sh
# Restores a backup while a long batch is running on a real store, and another edit is waiting.
set -eu
. "$(dirname "$0")/fill.sh"

if ! test -d /proc/self/fd; then
  echo "it needs /proc, to see that an edit has begun" > "$SKIP_FILE"
  exit 0
fi

"$PROGRAM" shop init > /dev/null
fill 300 40 1
"$PROGRAM" shop copy monday > /dev/null

# Waits until that process has the store open, unless it has ended.
has_begun() {
  while test -e "/proc/$1/fd/0" && ! ls -l "/proc/$1/fd" 2> /dev/null | grep -q 'shop/rows$'; do
    sleep 0.01
  done
}

awk 'BEGIN { for (c = 1; c <= 2000; c++) print "cabinet reprice B" 2001 - c " 2" }' > prices
echo "project add Late" >> prices
"$PROGRAM" shop batch < prices > /dev/null &
batch=$!
has_begun "$batch"
"$PROGRAM" shop project add Later > /dev/null &
single=$!
has_begun "$single"

mv shop shop.old
"$PROGRAM" monday copy shop > /dev/null
cksum shop/* > restored
wait "$batch"
wait "$single"

cksum shop/* | cmp - restored
"$PROGRAM" shop check | grep -q '^ok: 300 projects, '
"$PROGRAM" shop.old check | grep -q '^ok: 302 projects, '
"$PROGRAM" shop.old fetch 300 | grep -q 'total 80.00$'
