#!/bin/sh
# Pins all that 200 ordinary games print. Take a new checksum only when a game without --sharp is
# meant to change.
set -eu

awk 'BEGIN {
  for (i = 0; i < 100; i++) print "pockets\nr\np\n+30\nnotes\nnonsense\n560\nhelp\nutter nonsense"
}' > moves

for seed in $(seq 1 200); do "$PROGRAM" --seed "$seed" < moves; done > games

test "$(cksum < games)" = "1274420355 3944257"
