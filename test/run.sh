#!/bin/sh
# Runs the built program, $PROGRAM, in an empty folder.
set -eu

# The ends of the seed's range, and the largest town.
for seed in -9223372036854775808 0 9223372036854775807; do
  "$PROGRAM" "$seed" --level hard -o sheet.svg
  grep -qF "Puzzle $seed, hard" sheet.svg
  test "$(tail -n 1 sheet.svg)" = '</svg>'
done

# Another run makes the same page.
"$PROGRAM" 7 -o sheet.svg
"$PROGRAM" 7 | cmp - sheet.svg

# The largest try, and an empty one.
"$PROGRAM" 3 --level hard --try ABCDEFGHJKLMNPQRSTUVWXYZ --hint -o mark.svg
test "$(grep -c "class='valve closed'" mark.svg)" = 25  # One is in the legend.
grep -qF '>Hint: open A.<' mark.svg
"$PROGRAM" 12 --try '' --words | grep -Fx 'You closed no valves.'

# The largest answer that a stuck valve is known to call for, and the largest try against it.
"$PROGRAM" 136 --level hard --stuck R | grep -F 'It can be done with just 10 valves.'
"$PROGRAM" 136 --level hard --stuck R --try ABCDEFGHJKLMNPQRSTUVWXYZ --hint -o mark.svg
test "$(grep -c "class='valve closed'" mark.svg)" = 24
grep -qF 'Y and Z. R is stuck open.<' mark.svg

code=0
"$PROGRAM" 7 -o missing/sheet.svg 2> err || code=$?
test "$code" = 1
grep -qF 'no such file or folder' err
test ! -e missing
