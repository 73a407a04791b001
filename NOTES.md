# Notes

## Open questions about the spec
- "Nobody sees another's secret", yet the report "accounts for every cyclist", and habits "can be
  learned". We take it that a secret lasts until the light changes. The report then says who had
  spotted what, since otherwise there would be nothing to learn a habit from.
- You start last, and losers slip back. Nobody joins the five thousand, so a loser slips no further
  than the back of the queue, and whoever is last has no places to lose. So calling from the back is
  free. A player who ignores every secret, says "utter nonsense" near the back and otherwise raises by
  10 wins about 28% of games, against 26% for one who makes plain calls by their own secret, and 76%
  for one who reads hands. Should a loss at the back cost something, such as a debt of places?
- No mishap comes up twice in a game. So someone who has learned all forty can count them, and in
  about one game in six can work out a regular's exact secret from their hands at some light. We take
  that as fair deduction. Drawing from all forty at each light would stop it, but would repeat jokes.

## Rules that must always hold
1. Those who have crossed and those still waiting always total five thousand. Nobody shares a place,
   and nobody who has crossed comes back.
2. The traffic report accounts for every cyclist, and its total is the number who really cross.
3. A bet is judged fairly: the last bidder wins if at least that many get through, and otherwise
   whoever called it nonsense does.
4. Winning never costs me a place, and losing never gains me one.
5. Nobody sees another's secret before the light changes. The regulars don't peek, and nor can I.
   One person's secret sways another's move only through what's said aloud.
6. A regular's habits follow what they really know, in the same way at every light of every game.
7. Every game ends, and a line that is refused or not understood never costs me my turn.

## Other rules that a player would notice
- Bidding goes in queue order, front first. The opening bid is at least 10, and no bid may be more
  than the number waiting. Whoever has no room to raise must call.
- The regulars don't call until you've bid at that light, unless there's no room to raise.
- The regulars are swayed by bids, including your bluffs. They don't read each other's hands.
- Only the bidder and the caller win or lose. Anyone they pass shifts by one place.
- A bet is settled as the queue rolls forward, before that green's cyclists cross, so the last bet
  counts. The winner moves first, and is waved no further than the front of the queue.
- There's no bet when 600 or fewer are waiting, or when all the regulars have crossed.
- A regular who has crossed takes no more part, and spots nothing. The game ends when you cross, and
  those who cross on the same green are ranked by their order in the queue.
- No mishap comes up twice until all forty have, and no small talk is repeated.
- News that's worth 60 cyclists or more, either way, has a different habit from smaller news.
- Between lights, any line but `notes`, `queue`, `help` or `quit` goes on to the next light. The end
  of the input is the same as `quit`.
