#!/bin/sh
# Loads many projects, makes each of them grow, builds one very large project, and reprices them.
set -eu
. "$(dirname "$0")/fill.sh"

"$PROGRAM" shop init > /dev/null
fill 10000 10 189.50

# Every project about doubles, so many have to move, and yet each still takes one page of rows.
awk 'BEGIN { for (p = 1; p <= 10000; p++) print "design duplicate " p " 1 Gloss" }' |
  "$PROGRAM" shop batch > out
test "$(grep -c 'moved from' out)" -gt 1000
"$PROGRAM" shop list > out
test "$(grep -c ', 2 designs, 20 cabinets, page [0-9]*$' out)" = 10000
"$PROGRAM" shop fetch 7777 | tail -n 1 | grep -q '^read 2 pages: '

# The pages are at least three quarters full.
"$PROGRAM" shop pages | awk '{ used += $3 } END { exit !(used > 0.75 * 4090 * NR) }'

awk 'BEGIN {
  print "project add Hotel"
  for (d = 1; d <= 1000; d++) {
    print "design add last Room" d
    for (c = 1; c <= 100; c++) print "cabinet add last last B" c " 1"
  }
}' | "$PROGRAM" shop batch > /dev/null

# A page has room for one of those designs and not two, so that's 1,000 pages and the directory's.
"$PROGRAM" shop fetch last > out
tail -n 1 out | grep -q '^read 1,001 pages: '
awk '$2 == "cabinet" && $3 + 0 != ++seen { exit 1 } END { exit seen != 100000 }' out
"$PROGRAM" shop check | grep -q '^ok: 10,001 projects, 21,000 designs, 300,000 cabinets, '

# A copy has the same quotes, and so does one that's rescued with no directory or space map.
"$PROGRAM" shop list | sed 's/, pages* [-0-9,]*$//' > quotes
"$PROGRAM" shop copy backup > out
"$PROGRAM" backup check | sed 's/^ok:/copied:/' | cmp - out
rm backup/directory backup/space
"$PROGRAM" backup copy rescued --salvage | cmp - out
"$PROGRAM" rescued list | sed 's/, pages* [-0-9,]*$//' | cmp - quotes
"$PROGRAM" shop fetch 10001 | sed '$d' > out
"$PROGRAM" rescued fetch 10001 | sed '$d' | cmp - out

# B7 is once in every design. Its new price takes more bytes, and the quotes are otherwise the same.
"$PROGRAM" shop cabinet reprice B7 1000000 --from 2 > out
grep -q '^repriced 20,998 cabinets in 10,000 projects$' out
test "$(grep -c ': total was 1895.00, now 1001705.50$' out)" = 19998
test "$(grep -c '^project 10001, .*: total was 100.00, now 1000099.00$' out)" = 1000
"$PROGRAM" shop list | sed 's/, pages* [-0-9,]*$//' | cmp - quotes
"$PROGRAM" shop check > /dev/null
"$PROGRAM" shop cabinet reprice B7 1000000 | tail -n 1 | grep -q '^repriced 2 cabinets in 1 project$'
