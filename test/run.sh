#!/bin/sh
# Tests the output and exit codes of the built program, $PROGRAM. It runs in an empty folder.
set -eu

printf 'plank 4 m 100 N\nsupport 0 m\nsupport 4 m\nwalker 600 N\n' > plank.txt
"$PROGRAM" plank.txt --out plank.svg 2> err
grep -qF 'Worst bending: 650' err
"$PROGRAM" < plank.txt 2> err | cmp - plank.svg
"$PROGRAM" plank.txt --out /dev/stdout 2> err | cmp - plank.svg

code=0
cat plank.txt | "$PROGRAM" --out plank.txt 2> err || code=$?
test "$code" = 2
grep -qF 'walker 600 N' plank.txt

code=0
echo 'plank 4 m' | "$PROGRAM" 2> err || code=$?
test "$code" = 1
grep -qF 'line 1: expected a length and a weight' err
