#!/bin/sh
# Without --sharp, these games play as they did before there was a sharp game. The checksum was taken
# from that program. Take a new one only when the ordinary game is meant to change. Rule 10 in
# NOTES.md lists what has changed since, and of that, these games meet only the help's line for count.
set -eu

awk 'BEGIN {
  for (i = 0; i < 100; i++) print "pockets\nr\np\n+30\nnotes\nnonsense\n560\nhelp\nutter nonsense"
}' > moves

for seed in $(seq 1 200); do "$PROGRAM" --seed "$seed" < moves; done > games

# Two lines are new: one suggests --sharp after each win, and one lists count in each help.
challenge='(They were going easy on you. Try --sharp.)'
count_help="  count                list the mishaps that haven't come up yet"
test "$(grep -c 'Try --sharp' games)" = "$(grep -c '^YOU WIN' games)"
test "$(grep -Fxc "$count_help" games)" = "$(grep -c '^  notes  ' games)"
test "$(grep -Fvx -e "$challenge" -e "$count_help" games | cksum)" = "3594937960 3892697"
