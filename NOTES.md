# Notes

## Open questions about the spec
- Debts make a loss at the back cost something, but doubling from there still pays about as well as it
  did without them. A player who ignores every secret, says "utter nonsense" in the last ten places and
  otherwise raises by 10 wins 27% of 10,000 games, against 25% for one who makes plain calls by their
  own secret, and 79% for one who reads hands. Should that trick do worse? We take it that it needn't.

## Rules that must always hold
1. Those who have crossed and those still waiting always total five thousand. Nobody shares a place,
   and nobody who has crossed comes back.
2. The traffic report accounts for every cyclist, and its total is the number who really cross.
3. A bet is judged fairly: the last bidder wins if at least that many get through, and otherwise
   whoever called it nonsense does.
4. Winning never costs me a place or adds to my debt, and losing never gains me a place.
5. Nobody sees another's secret before the light changes. The regulars don't peek, and nor can I.
   One person's secret sways another's move only through what's said aloud.
6. A regular's habits follow what they really know, in the same way at every light of every game.
7. Every game ends, and a line that is refused or not understood never costs me my turn.
8. Every place of a lost stake is either slipped or owed, and until someone crosses, what they owe goes
   down only by what their own wins pay off.

## Other rules that a player would notice
- Bidding goes in queue order, front first. The opening bid is at least 10, and no bid may be more
  than the number waiting. Whoever has no room to raise must call, and any bid or raise of yours is
  then told the least that it could be, and how many are left.
- The regulars don't call until you've bid at that light, unless there's no room to raise.
- The regulars are swayed by bids, including your bluffs. They don't read each other's hands.
- On bad news, when his lunch is out, the courier bids at least 540, and at least 50 above any
  standing bid, as far as the queue allows.
- Only the bidder and the caller win or lose. Anyone they pass shifts by one place.
- A bet is settled as the queue rolls forward, before that green's cyclists cross, so the last bet
  counts. The winner moves first, and is waved no further than the front of the queue.
- Everyone starts owing nothing. A loser slips no further than the back. If that's by fewer places
  than the stake, which is doubled after utter nonsense, the difference is added to what they owe.
  Being passed by the winner counts as a place slipped.
- A winner first pays off what they owe, as far as the stake goes, and is waved forward by the rest.
  Places that they can't take at the front lapse.
- A debt moves nobody by itself, stops nobody crossing, and lapses when its owner crosses. It has no
  part in the ranking or in the regulars' tactics. The standings show it, as in "owing 19".
- A bet's outcome gives, in order: anything that the winner paid off, the places that they really
  gained, the places that the loser slipped, and the loser's whole debt if it grew. The gain is left
  out if the whole stake went on the debt and there was none.
- There's no bet when 600 or fewer are waiting, or when all the regulars have crossed.
- A regular who has crossed takes no more part, and spots nothing. The game ends when you cross, and
  those who cross on the same green are ranked by their order in the queue.
- A secret lasts until the light changes. The traffic report then says who had spotted what.
- No mishap comes up twice until all forty have, and counting them is fair play. No small talk is
  repeated.
- News that's worth 60 cyclists or more, either way, has a different habit from smaller news.
- Between lights, any line but `notes`, `queue`, `help` or `quit` goes on to the next light. The end
  of the input is the same as `quit`.
