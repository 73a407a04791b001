# Notes

## Open questions about the spec
- "Nobody sees another's secret", yet the report "accounts for every cyclist", and habits "can be
  learned". We take it that a secret lasts until the light changes. The report then says who had
  spotted what, since otherwise there would be nothing to learn a habit from.
- You start last, and losers slip back. Nobody joins the five thousand, so a loser slips no further
  than the back of the queue, and whoever is last has no places to lose.

## Rules that must always hold
1. Those who have crossed and those still waiting always total five thousand. Nobody shares a place,
   and nobody who has crossed comes back.
2. The traffic report accounts for every cyclist, and its total is the number who really cross.
3. A bet is judged fairly: the last bidder wins if at least that many get through, and otherwise
   whoever called it nonsense does.
4. Winning never costs me a place, and losing never gains me one.
5. Nobody sees another's secret before the light changes. The regulars don't peek, and nor can I.
6. A regular's habits follow what they really know, in the same way at every light of every game.
7. Every game ends, and a typing mistake never costs me my turn.
