#!/bin/sh
set -eu
# Pipes setups through the built program, $PROGRAM. It runs in an empty folder.

cat > shop.txt <<END
gauge x 5 to 600 r 60 to 250
punch P88 angle 88 radius 0.8
die V16 angle 88 opening 16 height 100
END

tooling() { printf 'thickness 2\npunch P88\ndie V16\n'; }

{ tooling; echo 'bend 90 50 outside'; echo 'bend 90 48 inside'; } | "$PROGRAM" shop.txt > out
[ "$(tail -n 2 out | grep -c ' 48003  101000$')" = 2 ]

code=0
{ tooling; echo 'bend 90 700 outside'; } | "$PROGRAM" shop.txt > out || code=$?
[ "$code" = 1 ]
tail -n 1 out | grep -q '^Refused: B1 needs X 698003 '

# Positions that couldn't be printed are never passed off as a success.
code=0
{ tooling; echo 'bend 90 50 outside'; } > lines
"$PROGRAM" shop.txt < lines > /dev/full 2> errors || code=$?
[ "$code" = 2 ]
grep -q '^backgauge: ' errors

# Far more input than one read takes. A comment of 10 MB spans many reads, and with 3 bytes to each
# line after it, some read ends between a CR and its LF.
code=0
{
  head -c 10000000 /dev/zero | tr '\0' '#'
  printf '\r'
  yes "$(printf '#\r')" | head -n 200000
  printf 'oops\r'
} > lines
"$PROGRAM" shop.txt < lines 2> errors || code=$?
[ "$code" = 1 ]
grep -q '^line 200002: "oops" ' errors

# Far more bends than any part has. The whole setup is printed after each.
{ tooling; yes 'bend 90 50 outside' | head -n 500; } | "$PROGRAM" shop.txt > out
tail -n 1 out | grep -q '^ 500  B500 .* 48003  101000$'

# As many again, each starting at the one before, and then with the first moved to the end.
{ tooling; echo 'bend 90 50 outside'; seq -f 'bend 90 46 inside from B%g' 499; } > lines
"$PROGRAM" shop.txt < lines > out
tail -n 1 out | grep -q '^ 500  B500 .* inside from B499 .* 48003  104560$'

code=0
{ cat lines; echo order $(seq -f 'B%g' 2 500) B1; } | "$PROGRAM" shop.txt > out || code=$?
[ "$code" = 1 ]
[ "$(grep '^Refused' out)" = "Refused: B2 starts at B1, which isn't made yet." ]

# The same chain with a resolution, and then with a bend that would round below the shoulder.
echo 'resolution x 0.01 r 0.3' >> shop.txt
"$PROGRAM" shop.txt < lines > out
tail -n 1 out | grep -q '^ 500  B500 .* inside from B499 .* 48000  104700$'

code=0
{ cat lines; echo 'bend 90 50 outside lift -1'; } | "$PROGRAM" shop.txt > out || code=$?
[ "$code" = 1 ]
grep '^Refused' out > refusals
[ "$(wc -l < refusals)" -eq 1 ]
grep -q "^Refused: B501 needs R 99900 .*, once it's rounded.$" refusals
