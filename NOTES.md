# Notes

## Rules that must always hold
1. Those who have crossed and those still waiting always total five thousand. Nobody shares a place,
   and nobody who has crossed comes back.
2. The traffic report accounts for every cyclist, and its total is the number who really cross.
3. A bet is judged fairly: the last bidder wins if at least that many get through, and otherwise
   whoever called it nonsense does.
4. Winning never costs you a place or adds to your debt, and losing never gains you a place.
5. Every place of a lost stake is either slipped or owed, and until someone crosses, what they owe goes
   down only by what their own wins pay off.
6. Nobody sees another's secret before the light changes. The regulars don't peek, and nor can you.
   One person's secret sways another's move only through what's said aloud and, in a sharp game,
   through hands that the regulars have seen and learned. While they can't read you, your secret makes
   no difference to their moves. Reading anyone tells them only good or bad, and large or small.
7. A regular's habits follow what they really know, in the same way at every light of every game.
8. Your hands never lie, and are hidden at two lights at most.
9. At every light with a bet, you get a turn, and your first turn has room to raise. Until you've bid,
   the regulars don't call, and a bid of theirs leaves 10 for each person still to speak, up to and
   including you. One that would have been higher is cut to that limit. Once you've bid, they may bid
   all who are left.
10. A line that's refused, questioned or not understood never costs you your turn or shows your hands.
    Nor does asking for the count, which changes nothing that happens afterwards.
11. Every game ends.

## Other rules that a player would notice

### Bidding
- Whoever has no room to raise must call. Any bid or raise of yours is then told the least that it could
  be, and how many are left.
- A bare `raise N` that's refused for another reason isn't asked "by" or "to". `+N` is never questioned.
- In an ordinary game the regulars read no hands, and are swayed by bids, including your bluffs.
- Luck puts a regular's estimate out by up to 15 at each move.
- On bad news, when his lunch is out, the courier bids at least 540, and at least 50 above any
  standing bid, as far as the queue and rule 9 allow.

### Settling and crossing
- Only the bidder and the caller win or lose. Anyone they pass shifts by one place.
- A bet is settled as the queue rolls forward, before that green's cyclists cross, so the last bet
  counts. The winner moves first, and being passed by them counts as a place that the loser slipped.
- A winner first pays off what they owe, as far as the stake goes, and is waved forward by the rest.
  Places that they can't take at the front of the queue lapse.
- Everyone starts owing nothing. A debt moves nobody by itself, stops nobody crossing, and lapses when
  its owner crosses. It has no part in the ranking or in the regulars' tactics.
- A regular who has crossed takes no more part, and spots nothing. Those who cross on the same green
  are ranked by their order in the queue.

### Secrets and the count
- A secret lasts until the light changes. The traffic report then says who had spotted what.
- News that's worth 60 cyclists or more, either way, has a different habit from smaller news.
- For `count`, a mishap has come up once it's been in a traffic report, even at a light with no bet. So
  while the light is red, everyone's secret is still listed, including yours.
- The count says how many of the forty are left, and always has four rows: very good, good, bad and very
  bad, where "very" is 60 or more. Each runs from the best news to the worst, or says `none`.

### What you type
- In any line, a straight double quote or an exclamation mark is read as a space, and one full stop at
  the end is ignored.
- `raise by` and `raise to` aren't understood without a number, or with a sign before it. `count` has no
  short form, and isn't understood with a number after it. An ordinary game doesn't understand `pockets`.
- Between lights, any line but `notes`, `count`, `queue`, `help` or `quit` goes on to the next light.

### What's printed
- A bet's outcome gives, in order: anything that the winner paid off, the places that they really
  gained, the places that the loser slipped, and the loser's whole debt if it grew. The gain is left
  out if the whole stake went on the debt and there was none.
- A bet's margin has commas, as in "by 4,399". The traffic report's figures have none, as in "= 1010".
- The standings show a debt, as in "owing 19", and say "1 is waiting" of the last cyclist.
- No small talk is repeated.
- After you win an ordinary game, a line just above the replay line suggests `--sharp`. Quitting while
  you're ahead isn't a win.

### In a sharp game
- On news of 60 or more, you flex your fingers twice, or squeeze your brakes hard. At a light with a
  bet, you're told what you'd do, and whether the regulars know it. A call shows nothing.
- When a light at which your hands showed turns green, the regulars learn that habit in both strengths.
  That's announced once for each habit, after the outcome and before any crossings.
- The regulars read each other from the first light, even one who shows no habit. They read you once
  your hands have shown at this light, if they had already learned that habit. Otherwise they guess from
  your bids, and infer nothing from your pockets or from a gesture that's new to them.
- They take news that they read as 85 either way if it's large, and otherwise as 33. They add it in full
  to their estimate, in place of their guess from that person's bids.
- A call of theirs is "utter" when the bid is more than 30 over their estimate, whether or not they can
  read you.
- After `pockets` it's still your turn, and your hands are hidden until the light changes. It's spent
  even if you then call. A refusal costs nothing, and its reason is the first that applies: they're
  already hidden, they've been seen, or you've done it twice.
