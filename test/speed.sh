#!/bin/sh
# Packs large patterns with the built program, and checks the time, the file and the creases.
set -e

# check SECONDS MAX_BYTES [CKSUM]: packs pattern.txt, which has to be sorted as unpack prints it.
# The checksum is of the file that the plain search in src/plain makes, far too slowly for a test.
check() {
  timeout "$1" "$PROGRAM" pack pattern.txt -o packed.cf
  "$PROGRAM" unpack packed.cf | cmp - pattern.txt
  size=$(wc -c < packed.cf)
  [ "$size" -le "$2" ] || { echo "expected at most $2 bytes, but got $size"; exit 1; }
  [ $# -eq 2 ] || [ "$(cksum < packed.cf)" = "$3 $size" ] || { echo "this isn't the plain search's file"; exit 1; }
}

"$PROGRAM" sample miura > pattern.txt
check 10 400 1447300230
"$PROGRAM" sample waterbomb > pattern.txt
check 10 520 2979983366
"$PROGRAM" sample tangle > pattern.txt
check 10 1600 2553968993

# These lines have little in common, so most searches for helpers come to nothing.
awk 'BEGIN { for (i = 1; i <= 500; i++) print "M 0 " 19 * i "/9973 1 " 1 + i * i * i % 9972 "/9973" }' > pattern.txt
check 20 4700 2195127285

# The largest sample nearly fills a sheet.
"$PROGRAM" sample tangle --size 45 > pattern.txt
check 120 15000 4264776731

# This has more lines than a sheet has room for.
awk 'BEGIN { for (i = 1; i <= 2100; i++) print "V 0 " i "/2111 1 " i "/2111" }' > pattern.txt
check 120 6000 587529153

# Two narrow fans, whose crossings are too close together for floats to tell apart.
awk 'BEGIN { for (y = 0; y <= 1; y++) for (i = 0; i < 250; i++) print "M 0 " y " 1/" 100000000 - i " " 1 - y }' > pattern.txt
check 10 2200 1674845224

# pleat CREASES: prints creases that all end on one rail. The plain search has no rails, so there's
# no checksum to compare.
pleat() { awk -v n="$1" 'BEGIN { for (i = 1; i <= n; i++) print "M " i "/2053 0 " i "/2053 1/4" }'; }

# The first two leave a sheet just enough room for a rail and its helper, and the rest don't.
for creases in 2041 2042; do pleat $creases > pattern.txt; check 120 5000; done
for creases in 2043 2044 2045; do pleat $creases > pattern.txt; check 120 20000; done
