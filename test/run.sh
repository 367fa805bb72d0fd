#!/bin/sh
# Tests the output and exit codes of the built program, $PROGRAM. It runs in an empty folder.
set -eu

printf 'show news 100\n0 ann start news\n10 bob start news\n' > pair
"$PROGRAM" pair --memory 5M > out
grep -q 'Saved .*(45,000,000 bytes)' out

code=0
"$PROGRAM" missing --memory 5M 2> err || code=$?
[ "$code" = 2 ]
grep -q 'no such file or folder' err

# The largest chunk that can be dumped, and one byte more.
printf 'show film 1\n0 ann start film\n' > one
[ "$("$PROGRAM" one --memory 0 --chunk 1000000000 --dump ann | wc -c)" -eq 1000000000 ]
code=0
"$PROGRAM" one --memory 0 --chunk 1000000001 --dump ann > out 2> err || code=$?
[ "$code" = 2 ]
[ ! -s out ]
grep -q 'film .* 1,000,000,000 bytes' err
