#!/bin/sh
# Without --sharp, every game plays as it did before there was a sharp game. The checksum was taken
# from that program. Take a new one only when the ordinary game is meant to change.
set -eu

awk 'BEGIN {
  for (i = 0; i < 100; i++) print "pockets\nr\np\n+30\nnotes\nnonsense\n560\nhelp\nutter nonsense"
}' > moves

for seed in $(seq 1 200); do "$PROGRAM" --seed "$seed" < moves; done > games
test "$(cksum < games)" = "3594937960 3892697"
