#!/bin/sh
# Runs the built program, $PROGRAM, on the example.
set -eu
examples=$(dirname "$0")/../examples

"$PROGRAM" "$examples/millbrook.json" > out
diff "$examples/millbrook.txt" out

code=0
"$PROGRAM" missing.json 2> err || code=$?
test "$code" = 2
grep -qF 'no such file or folder' err

# The warnings follow the report.
sed 's/"days":/"urgent": true, "days":/' "$examples/millbrook.json" > urgent.json
"$PROGRAM" urgent.json > out 2> err
"$PROGRAM" urgent.json > both 2>&1
grep -qF 'warning: urgent job' err
cat out err | diff - both

# A report that couldn't be written mustn't pass for one that was, and gets no warnings.
if [ -w /dev/full ]; then
  code=0
  "$PROGRAM" urgent.json > /dev/full 2> err || code=$?
  test "$code" = 3
  grep -qF 'the output is incomplete' err
  test "$(grep -c warning err)" = 0
fi
