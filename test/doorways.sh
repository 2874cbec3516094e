#!/bin/sh
# Orders a 100-foot galley, with the narrowest cabinets on one side and 1" doorways on the other.
set -e

awk '
function item(kind, start, width, depth) {
  printf "%s{\"kind\":\"%s\",\"start\":%d,", comma, kind, start
  printf "\"width\":%d,\"depth\":%d,\"is_pinned\":false}", width, depth
  comma = ","
}
function wall(before, size) {
  printf "%s{\"length\":%d,", before, size
  printf "\"corner\":{\"turn\":\"inside\",\"base\":\"nothing\",\"upper\":\"nothing\"},\"items\":["
  comma = ""
}
BEGIN {
  wall("{\"catalog\":{\"base\":[48],\"upper\":[48]},\"walls\":[", 19200)
  for (at = 0; at < 19200; at += 48) { item("base", at, 48, 416); item("upper", at, 48, 224) }
  wall("]},", 800)
  item("base_gap", 0, 800, 0); item("upper_gap", 0, 800, 0)
  wall("]},", 19200)
  for (at = 0; at < 19200; at += 16) item("doorway", at, 16, 0)
  print "]}]}"
}' > galley.json

# The walls are 50" apart, so each base cabinet blocks three doorways, and no upper one blocks any.
"$PROGRAM" galley.json --order > order.txt
test "$(grep -c ' blocks ' order.txt)" = 1200
test "$(grep -c 'base cabinet at .* blocks the doorway on wall 3 by 1"\.$' order.txt)" = 1200
