#!/bin/sh
# Runs the built program, $PROGRAM, on the example.
set -eu
examples=$(dirname "$0")/../examples

"$PROGRAM" "$examples/millbrook.json" > out
diff "$examples/millbrook.txt" out

code=0
"$PROGRAM" missing.json 2> err || code=$?
test "$code" = 2
grep -qF 'no such file or folder' err
