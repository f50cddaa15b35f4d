#!/bin/sh
# Tries the built program, $PROGRAM, on real files. It runs in an empty folder.
set -eu

"$PROGRAM" shop init > /dev/null
"$PROGRAM" shop project add "Ada King" > /dev/null
"$PROGRAM" shop design add 1 "Oak shaker" > /dev/null
"$PROGRAM" shop cabinet add 1 1 B600 189.50 --quantity 2 > /dev/null
"$PROGRAM" shop fetch 1 > out
diff - out <<'END'
project 1: Ada King
  design 1: Oak shaker, total 379.00
    1. cabinet 1: 2 x B600 at 189.50
read 2 pages: directory 1, rows 1 (2 from the log)
END

code=0
"$PROGRAM" shop fetch 2 2> err || code=$?
test "$code" = 1
grep -q "there's no project 2" err
