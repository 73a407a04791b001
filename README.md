# How Many Make the Green

This is a bluffing game for the terminal. You are last of five thousand cyclists, and the light is red.
To pass the time, you and three regulars (a nurse, a courier and an actuary) bet on how many will get
through the next green. The usual flow is 600, but each of you has privately spotted one mishap that
changes it. Winners are waved forward and losers slip back. The game ends when you cross, after about
nine lights, and you win by crossing before all three.

## One light
Build the game, and start it with a seed, which gives the same game every time.

    stet build
    tmp/main --seed 5

It prints the rules and waits. Press Enter, and then type `550` when it's your turn.

```text
> Press Enter to wait at the red light.


--- RED LIGHT 1 --------------------------------------------------------------

The usual flow is 600. You alone have spotted one small, very black cloud
(+57).

The actuary angles his mirror, then adjusts his left trouser clip.
The courier thumps his radio, then drums on his handlebars.
The nurse tightens her helmet, then clicks a pen.

The stake is 20 places. Bidding order: actuary, courier, nurse, you.
  The actuary: "470, all else being equal."
  The courier: "500. Sign here."
  The nurse: "520. This won't hurt."
> Say 530 or more, "nonsense" or "utter nonsense".
550
  You: "550."
  The actuary: "Nonsense. I say so professionally."

The light turns green. TRAFFIC REPORT:
    600           The usual flow.
    -47  actuary  A scarf was wound in. Its owner followed.
    +24  courier  Folding bicycles got through a gap by folding.
    +29  nurse    A woman avoided a conversation. Others used her slipstream.
    +57  you      It looked like rain. It was not rain.
  = 663           Made the green.

The bid of 550 was good, with 113 to spare.
You are waved forward 20 places.
The actuary slips back 3 places.
The actuary now owes 17 places.
```

Your news was good and so was the nurse's, since she tightened her helmet, so 550 was a safe bid.

## How to play
Run `tmp/main` for a new game. At each light you take turns, from the front of the queue to the back,
raising the number until somebody calls it nonsense. The first bid is at least 10, each raise is at least
10, and nobody may bid more than are waiting. The bidder wins if at least that many get through, and
otherwise the caller does. There's no bet when 600 or fewer are waiting, or all the regulars have crossed.

The stake is 20 places at the first light, and 20 more at each one after it. A loser with no room to slip
back owes the rest, and pays it out of later wins.

| Type | To |
|-|-|
| `620` or `raise to 620` | bid that at least 620 will make it |
| `+30`, `raise by 30` or `raise 30` | raise by 30 |
| `raise` | raise by 10 |
| `nonsense` or `n` | call the last bid |
| `utter nonsense` or `u` | call it, and double the stake |
| `pockets` or `p` | in a sharp game, hide your hands before your first bid, at two lights a game |
| `notes` | compare what the regulars' hands did with what they turned out to know |
| `count` | list which of the forty mishaps haven't been in a traffic report, since none comes up twice |
| `queue`, `help`, `quit` | see where everyone stands, read the rules, or get off and walk |

You can type `r` for `raise`. If a bid stands and N is more than that bid, a bare `raise N` asks whether
you meant "by" or "to".

Mouths may lie, but hands don't. Some gestures mean nothing, and the rest mean the same in every game.

For a harder game, run `tmp/main --sharp`. The regulars then read each other's hands, and are quicker to
say "utter nonsense". Your hands show with your first bid at a light: you flex your fingers on good news,
and squeeze your brakes on bad. Once they've seen a habit and the light has changed, they can read it for
the rest of the game.

If you leave by `quit` or Ctrl-D, you're told the seed, so that you can replay the game. Ctrl-C stops it
at once, without the seed.

## What's proved
`stet prove` proves these for every game. They're about the rules and the events that those announce,
and not about the words on the screen.

- **The queue.** Those who have crossed and those waiting always total five thousand, and no two players
  share a place.
- **The report.** Its total is the usual flow plus every secret's effect, or all who are left if that's
  fewer. Exactly that many cross.
- **Your turn.** Whenever there's a bet you get a turn, and your first turn has room to raise. The rules
  accept a bid exactly when it raises by 10 or more and is no more than the number waiting. They make a
  legal move as it was given, and a refused one changes nothing.
- **The bet.** A light with a bet changes only after a call on the last bid. The bidder wins if at least
  that many cross, and otherwise the caller does.
- **The stake.** It's 20 places times the number of the light, doubled by utter nonsense. Winning never
  costs a place or adds to a debt, and losing never gains a place. Each place that a loser doesn't slip
  is owed, and until they cross, only their own wins pay it off.
- **Hands.** At a light with a bet, each waiting regular shows their habit for their own news, if they
  have one, and no other. Your hands are true to your news, and the rules let you pocket them twice at most.
- **Secrets.** The code that chooses a regular's move is given that regular's own secret. In a sharp
  game it's also told whether others' news is good or bad, and large or small. It's told that of you only
  once your hands have shown a habit that the regulars had learned.
- **The count.** Asking for it changes nothing, and no mishap is struck off while the light is red.
- **The end.** Every legal move adds a bid or changes the light, and you cross within 42 lights. No move
  or light can crash or hang the rules in src/game.stet.

## What's only tested
`stet test --scripts` checks these on many games, but they aren't proved.

- **The words.** Reading what you type, and all that's printed, are only tested. A referee follows
  hundreds of whole games from the screen alone, and checks them against a queue of its own. That
  includes the reasons for refusals, the notebook, the count's rows, the order of crossing and your rank.
- **Other commands.** Tests check that typing `pockets` spends one and hides your hands, that a bare
  `raise N` is asked "by" or "to", and what any line but `count` does between lights.
- **Other leaks.** To check that a secret gets out in no other way, such as through the random numbers,
  tests swap one secret and compare the two games.
- **The regulars' judgment.** Tests cover what they make of bids and hands, when a call is "utter", and
  that their bids are cut no further than leaves you room.
- **Variety.** Fidgets mean nothing, no mishap or small talk is repeated, and the mishaps never run out.
- **Skill.** In simulated games, a player who reads hands wins about four in five, and one who ignores
  them about one in four. In a sharp game, the reader of hands wins a little over one in three.
- **Seeds.** A seed replays its game, and a checksum pins all that 200 ordinary games print.

Two things are checked as the game runs, and would stop it if they failed: that no line is answered after
the game is over, and that the notebook finds each regular's secret in the report.
