#!/bin/sh
# Pins whole sheets, keys and marks, byte for byte, so that none changes by accident.
# If this fails, mend the program and not the tables below.
set -eu

checksum() { "$PROGRAM" "$@" | cksum | cut -d ' ' -f 1; }

# Each row has a seed, a level, and the checksums of its whole sheet and key.
status=0
while read -r seed level pinned; do
  found="$(checksum "$seed" --level "$level") $(checksum "$seed" --level "$level" --key)"
  if [ "$found" != "$pinned" ]; then
    echo "seed $seed has a different $level sheet or key: $found"
    status=1
  fi
done <<'PAGES'
1 easy 1910778471 2960887786
2 easy 1526162597 783162457
3 easy 3241207389 685105866
11 easy 468432280 3029475390
8 medium 815367688 1652496588
12 medium 1015826981 3633961685
85 medium 1295467771 1863048515
-9223372036854775808 medium 2079555139 1334308874
3 hard 2561960189 782633246
18 hard 924983903 2237824303
PAGES

# Each row has a seed, a level, a try, the checksum of its whole mark, and perhaps --hint.
while read -r seed level letters pinned hint; do
  found=$(checksum "$seed" --level "$level" --try "$letters" $hint)
  if [ "$found" != "$pinned" ]; then
    echo "seed $seed has a different $level mark for $letters: $found"
    status=1
  fi
done <<'MARKS'
11 easy KE 2016660179 --hint
11 easy , 2057012697 --hint
12 medium GKLN 2748631255 --hint
12 medium GLMU 732223627 --hint
12 medium GLMUAB 2525511223 --hint
12 medium GLMUAB 3710951692
18 hard NQ 4010034666 --hint
MARKS

# Each row has a seed, a level, a stuck valve, and the checksums of its sheet, its key and a mark.
# There's a row for each wording that a key can have, and the rest of the row says which.
while read -r seed level letter sheet key mark wording; do
  set -- "$seed" --level "$level" --stuck "$letter"
  found="$(checksum "$@") $(checksum "$@" --key) $(checksum "$@" --try "AB$letter" --hint)"
  if [ "$found" != "$sheet $key $mark" ]; then
    echo "$* ($wording) has a different sheet, key or mark: $found"
    status=1
  fi
done <<'STUCK'
-10 easy B 3409326700 2843435841 2844295757 the fence takes too many valves
-10 easy H 1718501850 2302358282 988745064 the water has to be stopped farther out
-3 easy D 796047689 1056043710 1252169488 the fence is the answer
38 easy H 1592330867 3713825307 887361546 follow the path
-10 easy C 4111492173 120083332 4023794002 why mind the stuck valve
16 easy D 1911425248 3095267362 1960626970 the same, and the fence is the answer
1 hard U 274950979 2535063524 3736532033 the shortcut's letters take a whole line
STUCK

exit "$status"
