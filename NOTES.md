# Notes

## Open questions about the spec
- Should the traffic report have commas too? In about one game in 8,000, a thousand get through, and it
  says "= 1010". To see it, use `--seed 3373`, and type `n` and `r` alternately until light 4 has changed.
  It stays that way for now, since rule 10 gave way only for the comma in a margin.

## Rules that must always hold
1. Those who have crossed and those still waiting always total five thousand. Nobody shares a place,
   and nobody who has crossed comes back.
2. The traffic report accounts for every cyclist, and its total is the number who really cross.
3. A bet is judged fairly: the last bidder wins if at least that many get through, and otherwise
   whoever called it nonsense does.
4. Winning never costs me a place or adds to my debt, and losing never gains me a place.
5. Nobody sees another's secret before the light changes. The regulars don't peek, and nor can I.
   One person's secret sways another's move only through what's said aloud and, in a sharp game,
   through hands that the regulars have seen and learned. While they can't read me, my secret makes no
   difference to their moves. Reading anyone tells them only good or bad, and large or small.
6. A regular's habits follow what they really know, in the same way at every light of every game.
7. Every game ends, and a line that is refused or not understood never costs me my turn.
8. Every place of a lost stake is either slipped or owed, and until someone crosses, what they owe goes
   down only by what their own wins pay off.
9. My hands never lie, and are hidden at two lights at most.
10. Without `--sharp`, every game plays as it did before there was a sharp game, apart from `count` and
    its line in the help, the room that the regulars leave for my first bid, `raise by`, `raise to`
    and the question between them, lines with double quotes, "1 is waiting", and the comma in a margin.
11. Asking for the count never costs me my turn, and changes nothing that happens afterwards.
12. At every light with a bet, I get a turn, and my first turn has room to raise.

## Other rules that a player would notice
- Bidding goes in queue order, front first. The opening bid is at least 10, and no bid may be more
  than the number waiting. Whoever has no room to raise must call, and any bid or raise of yours is
  then told the least that it could be, and how many are left.
- The regulars don't call until you've bid at that light. Until then, in both kinds of game, a regular's
  bid leaves 10 for each person still to speak, up to and including you. One that would have been higher
  is cut to that limit. Once you've bid, they may bid all who are left.
- `raise by` and `raise to` aren't understood without a number, or with a sign before it. A bare
  `raise N` that's questioned changes nothing and shows no hands.
- In an ordinary game the regulars read no hands, and are swayed by bids, including your bluffs.
- On bad news, when his lunch is out, the courier bids at least 540, and at least 50 above any
  standing bid, as far as the queue and that limit allow.
- Only the bidder and the caller win or lose. Anyone they pass shifts by one place.
- A bet is settled as the queue rolls forward, before that green's cyclists cross, so the last bet
  counts. The winner moves first, and is waved no further than the front of the queue.
- Everyone starts owing nothing. A loser slips no further than the back. If that's by fewer places
  than the stake, which is doubled after utter nonsense, the difference is added to what they owe.
  Being passed by the winner counts as a place slipped.
- A winner first pays off what they owe, as far as the stake goes, and is waved forward by the rest.
  Places that they can't take at the front lapse.
- A debt moves nobody by itself, stops nobody crossing, and lapses when its owner crosses. It has no
  part in the ranking or in the regulars' tactics. The standings show it, as in "owing 19".
- Doubling from the back, with no regard to any secret, needn't do worse than honest play.
- A bet's outcome gives, in order: anything that the winner paid off, the places that they really
  gained, the places that the loser slipped, and the loser's whole debt if it grew. The gain is left
  out if the whole stake went on the debt and there was none.
- There's no bet when 600 or fewer are waiting, or when all the regulars have crossed.
- A regular who has crossed takes no more part, and spots nothing. The game ends when you cross, and
  those who cross on the same green are ranked by their order in the queue.
- A secret lasts until the light changes. The traffic report then says who had spotted what.
- No mishap comes up twice until all forty have, and counting them is fair play. No small talk is
  repeated.
- For `count`, a mishap has come up once it's been in a traffic report, even at a light with no bet. So
  while the light is red, everyone's secret is still listed, including yours.
- The count says how many of the forty are left, and always has four rows: very good, good, bad and very
  bad, where "very" is 60 or more. Each runs from the best news to the worst, or says `none`.
- `count` has no short form, and isn't understood with a number after it.
- News that's worth 60 cyclists or more, either way, has a different habit from smaller news.
- In any line, a straight double quote or an exclamation mark is read as a space, and one full stop at
  the end is ignored.
- A bet's margin has commas, as in "by 4,399", and the standings say "1 is waiting" of the last cyclist.
- Between lights, any line but `notes`, `count`, `queue`, `help` or `quit` goes on to the next light.
  The end of the input is the same as `quit`.
- After you win an ordinary game, a line just above the replay line suggests `--sharp`. Quitting while
  you're ahead isn't a win.

### In a sharp game
- You flex your fingers on good news, twice if it's 60 or more. You squeeze your brakes on bad news,
  hard if it's 60 or more. At a light with a bet, you're told which you'd do, and whether they know it.
- Your hands show with your first accepted bid at a light. A call or a refused bid shows nothing.
- When a light at which they showed turns green, the regulars learn that habit, in both strengths, for
  the rest of the game. That's announced once for each, after the outcome and before any crossings.
- The regulars read each other from the first light, even one who shows no habit. They read you once
  your hands have shown at this light, if they had already learned that habit. Otherwise they guess from
  your bids, and infer nothing from your pockets or from a gesture that's new to them.
- They take news that they read as 85 either way if it's large, and otherwise as 33. They add it in full
  to their estimate, in place of their guess from that person's bids.
- A call of theirs is "utter" when the bid is more than 30 over their estimate, whether or not they can
  read you. As in an ordinary game, luck puts that estimate out by up to 15 at each move.
- `pockets`, at your turn and before your first bid, hides your hands until the light changes. It's still
  your turn. You may do it twice a game, and it's spent even if you then call.
- A refusal of `pockets` costs nothing. Its reason is the first that applies: they're already hidden,
  they've been seen, or you've done it twice. An ordinary game doesn't understand the word.
