#!/bin/sh
# Orders a closed room of four 100-foot walls, each full of the narrowest cabinets.
set -e

awk 'BEGIN {
  printf "{\"catalog\":{\"base\":[48],\"upper\":[48]},\"walls\":["
  for (wall = 0; wall < 4; wall++) {
    printf "%s{\"length\":19200,", wall ? "," : ""
    printf "\"corner\":{\"turn\":\"inside\",\"base\":\"dead\",\"upper\":\"dead\"},\"items\":["
    for (start = 240; start < 19200 - 240; start += 48) {
      item = "\"start\":" start ",\"width\":48,\"is_pinned\":false"
      printf "%s{\"kind\":\"upper\",\"depth\":224,%s}", (start > 240 ? "," : ""), item
      if (start >= 432 && start < 19200 - 432) printf ",{\"kind\":\"base\",\"depth\":416,%s}", item
    }
    printf "]}"
  }
  print "]}"
}' > largest.json

"$PROGRAM" largest.json --order > order.txt
grep -q '1528 x  3"  base cabinet' order.txt
grep -q '1560 x  3"  upper cabinet' order.txt
grep -q '4698" *in all' order.txt
test "$(grep -c '= 1200"$' order.txt)" = 8
if grep -q Warnings order.txt; then exit 1; fi
