#!/bin/sh
# Tests the output and exit codes of the built program, $PROGRAM. It runs in an empty folder.
set -eu

echo 'person age "How old?" number 0..120' > form
"$PROGRAM" check form > out
echo 'age  person  a number from 0 to 120' | diff - out

code=0
"$PROGRAM" check missing 2> err || code=$?
[ "$code" = 2 ]
grep -q 'no such file or folder' err
