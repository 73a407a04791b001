# How Many Make the Green

A bluffing game for the terminal. You are last of five thousand cyclists, and the light is red. You,
a nurse, a courier and an actuary bet on how many will get through the next green. The usual flow is
600, but each of you has privately spotted one thing that changes it. Winners are waved forward,
losers slip back, and you win by crossing before all three. A game is about nine lights.

    stet build
    tmp/main             # a new game
    tmp/main --seed 3    # the same game every time

Take turns raising the number until somebody calls it nonsense. The bidder wins if at least that many
get through. The stake is 20 places at the first light, and 20 more at each one after it.

| Type | To |
|-|-|
| `620` | bid that at least 620 will make it |
| `+30`, `raise` or `r` | raise by 30, or by the least allowed, which is 10 |
| `nonsense` or `n` | call the last bid |
| `utter nonsense` or `u` | call it, and double the stake |
| `notes` | compare what the regulars' hands did with what they turned out to know |
| `queue`, `help`, `quit` | see where everyone stands, read the rules, or get off and walk |

Mouths may lie, but hands don't. Some gestures mean nothing, and the rest mean the same in every game.

## What's proved
- Those who have crossed and those waiting always total five thousand, and no two players share a
  place.
- A traffic report's total is the usual flow plus every secret's effect, less any room that went
  unused because the queue ran out. Exactly that many cross. It's at least 120, or all who are left.
- A bid is accepted exactly when it raises by 10 or more and is no more than are waiting. A move that
  the rules refuse changes nothing. The regulars only choose moves that the rules allow.
- The bidder wins a bet if at least that many get through, and otherwise the caller does.
- Settling a bet never costs the winner a place or gains the loser one, and takes nobody over the
  line or back across it.
- Given a regular's news, the habit that's chosen shows correctly whether it's good or bad, and the
  courier's bids on bad news raise by at least 50, or as far as the queue allows.

## What's only tested
- Nobody sees another's secret. Bidding tactics are passed only the regular's own news and the spoken
  bids, and the text is made only from public events. Tests swap the secrets and search the screen.
- Each regular's habits come from their own secret, and show how large the news is.
- The right stake is applied, and the queue moves as a row of five thousand cyclists would.
- Reading what you type, everything that's printed, and that whole games end.
- Skill pays. In 400 simulated games each, a player who reads hands wins about three in four, one who
  ignores them about one in four, and one who always calls or always raises about one in seven.

That a bet is between two different people who are both still waiting is checked at run time.
