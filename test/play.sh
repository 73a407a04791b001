#!/bin/sh
# Plays whole games through the built program, $PROGRAM, and checks the arithmetic on the screen.
set -eu

awk 'BEGIN { for (i = 0; i < 100; i++) print "p\nr\n+30\nnotes\nnonsense\nr\nutter nonsense" }' > moves

for seed in $(seq 1 100); do
  if [ "$seed" -le 50 ]; then sharp=; else sharp=--sharp; fi
  "$PROGRAM" --seed "$seed" $sharp < moves > game
  grep -Eq '^(YOU WIN|(SECOND|THIRD|LAST) OF FOUR)\.' game
  tr -d , < game | awk -v seed="$seed" '
    function wrong(what) { print "seed " seed ", line " NR ": " what; exit 1 }
    /TRAFFIC REPORT/ { in_report = 1; sum = 0; reports++; next }
    in_report && $1 == "=" {
      if ($2 != sum) wrong("the report does not add up")
      crossed += sum
      in_report = 0
    }
    in_report && substr($0, 1, 7) ~ /[0-9]/ { sum += $1 }
    / have crossed and / {
      if ($1 != crossed) wrong("a different number crossed than was reported")
      if ($1 + $5 != 5000) wrong("there are not five thousand cyclists")
    }
    END { if (reports < 5) wrong("too few lights") }
  '
done

# A seed replays its game.
"$PROGRAM" --seed 100 --sharp < moves | cmp - game
"$PROGRAM" --seed 50 < moves > game
"$PROGRAM" --seed 50 < moves | cmp - game

# Asking for the count at every prompt changes nothing else. Each answer ends with a second prompt.
awk '{ print "count"; print }' moves > counting
for seed in $(seq 1 50); do
  for sharp in '' --sharp; do
    "$PROGRAM" --seed "$seed" $sharp < moves > game
    "$PROGRAM" --seed "$seed" $sharp < counting > counted
    test "$(grep -c '^Mishaps that' counted)" = "$(grep -c '^> ' game)"
    sed '/^Mishaps that/,/^> /d' counted | cmp - game
  done
done

# Bytes that aren't text, and a line of ten million digits, are just not understood.
{
  printf '\n\377\376\000\n'
  head -c 10000000 /dev/zero | tr '\000' 7
  printf '\nquit\n'
} | "$PROGRAM" > game
test "$(grep -c 'Nobody caught that' game)" = 2

# Input that can't be read is reported, and isn't taken for quitting.
status=0
"$PROGRAM" < . > game 2> errors || status=$?
test "$status" = 1
grep -q 'standard input' errors
