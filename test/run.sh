#!/bin/sh
set -eu
# Runs the built program, $PROGRAM, in an empty folder.

cat > shop.txt <<END
gauge x 5 to 600 r 60 to 250
punch P88 angle 88 radius 0.8
die V16 angle 88 opening 16 height 100
END

"$PROGRAM" shop.txt > out
grep -q '^V16  *88  *16  *100$' out
