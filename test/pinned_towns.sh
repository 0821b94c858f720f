#!/bin/sh
# Sheets that are already printed need their keys, so a seed's town mustn't change by accident.
# If this fails, mend the program and not the table below.
set -eu
export LC_ALL=C

# Lists what a visitor needs from a sheet's map: where each pipe ends, and where each valve,
# landmark and burst is, with its letter or name. pinned_pages.sh pins the pictures too.
town() {
  sed -n "/<svg class='map'/,/<\/svg>/p" | tr -d '\n' |
    awk '{ gsub(/<g transform=|<path class=.pipe./, "\n&"); print }' |
    sed -nE \
      -e "s/^<path class='pipe' d='M ([0-9]+ [0-9]+) [^']* ([0-9]+ [0-9]+)'.*/pipe \1 \2/p" \
      -e "s/^<g transform='translate\(([0-9 ]+)\).*>([A-Za-z ]+)<\/text>.*/\2 \1/p" \
      -e "s/^<g transform='translate\(([0-9 ]+)\)'><g class='(burst|reservoir|building)'.*/\2 \1/p" |
    sort
}

# Each row has a seed, and the checksums of its easy, medium and hard towns.
status=0
while read -r seed pinned; do
  found=
  for level in easy medium hard; do
    found="$found $("$PROGRAM" "$seed" --level "$level" | town | cksum | cut -d ' ' -f 1)"
  done

  if [ "$found" != " $pinned" ]; then
    echo "seed $seed has a different town:$found"
    status=1
  fi
done <<'TOWNS'
0 2257694138 1586411803 247698422
1 1994960078 1579855101 1881003099
2 1318732413 2416670147 2059946574
3 2950639842 902035723 1515508463
4 2009273713 2402915347 697889499
5 2708180388 2405163379 727347795
6 1894774000 2563281187 581189281
7 755614119 2977965750 3607568608
8 2310679848 1619460617 3962764891
9 2837504617 3748803712 1841041195
12 3035108306 3789878148 3889975705
-1 3384801728 2823264625 1021632322
4294967297 2761428497 3852588566 1422158736
-9223372036854775808 3493873793 2454399011 1750124269
9223372036854775807 1066579783 4053742465 695448704
TOWNS

exit "$status"
