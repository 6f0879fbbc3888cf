#!/bin/sh
# Runs the built program, $PROGRAM, in an empty folder.
set -eu

cat > pattern <<'END'
circumference 36cm
division C8
thread 1mm
band faces
  shape square
  around 8-way
  toward 6-way
  colors white crimson
END

"$PROGRAM" pattern views > report
grep -E '^faces +square +6 x 8-way +45 ' report
grep -q "</svg>" views/north.svg

code=0
"$PROGRAM" missing views 2> error || code=$?
[ "$code" = 2 ]
grep 'no such file or folder' error

# A report that can't be written is an error, and isn't silently lost.
if [ -w /dev/full ]; then
  code=0
  "$PROGRAM" pattern views > /dev/full 2> error || code=$?
  [ "$code" = 3 ]
fi
