#!/bin/sh
# Without --sharp, every game plays as it did before there was a sharp game. The checksum was taken
# from that program. Take a new one only when the ordinary game is meant to change.
set -eu

awk 'BEGIN {
  for (i = 0; i < 100; i++) print "pockets\nr\np\n+30\nnotes\nnonsense\n560\nhelp\nutter nonsense"
}' > moves

for seed in $(seq 1 200); do "$PROGRAM" --seed "$seed" < moves; done > games

# The line that suggests --sharp is all that's new, and there's one for each win.
test "$(grep -c 'Try --sharp' games)" = "$(grep -c '^YOU WIN' games)"
test "$(grep -Fvx '(They were going easy on you. Try --sharp.)' games | cksum)" = "3594937960 3892697"
