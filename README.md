# How Many Make the Green

A bluffing game for the terminal. You are last of five thousand cyclists, and the light is red. You,
a nurse, a courier and an actuary bet on how many will get through the next green. The usual flow is
600, but each of you has privately spotted one thing that changes it. Winners are waved forward,
losers slip back, and you win by crossing before all three. A game is about nine lights.

    stet build
    tmp/main             # a new game
    tmp/main --seed 3    # the same game every time
    tmp/main --sharp     # the regulars read hands too, including yours

Leave by `quit` or Ctrl-D to be told the seed, so that you can replay the game. Ctrl-C stops it at once,
without the seed.

Take turns raising the number until somebody calls it nonsense. The bidder wins if at least that many
get through. The stake is 20 places at the first light, and 20 more at each one after it. A loser with
no room to slip back owes the rest, and pays it out of later wins. Whenever there's a bet, the regulars
leave you a turn, with room to raise.

| Type | To |
|-|-|
| `620` or `raise to 620` | bid that at least 620 will make it |
| `+30`, `raise by 30` or `raise 30` | raise by 30 |
| `raise` or `r` | raise by the least allowed, which is 10 |
| `nonsense` or `n` | call the last bid |
| `utter nonsense` or `u` | call it, and double the stake |
| `pockets` or `p` | in a sharp game, hide your hands before you bid, at two lights a game |
| `notes` | compare what the regulars' hands did with what they turned out to know |
| `count` | list the mishaps that haven't been in a traffic report yet, since none comes up twice |
| `queue`, `help`, `quit` | see where everyone stands, read the rules, or get off and walk |

`r` will do for `raise`. A bare `raise N` raises by N, unless a bid stands and N is more than that bid.
Then it's refused, you're asked whether you meant "by" or "to", and it's still your turn. Any other
refusal of that raise comes first. `+N` is never questioned.

Mouths may lie, but hands don't. Some gestures mean nothing, and the rest mean the same in every game.

In a sharp game the regulars read each other's hands, and are quicker to say "utter nonsense". Yours
show with your first bid at a light: you flex your fingers on good news, and squeeze your brakes on
bad. Once they've seen a habit and the light has changed, they can read it for the rest of the game.

## What's proved
The proofs cover the game's rules and what it announces, but not the words: reading what you type and
printing the replies are only tested. So is what a line does between lights, unless it's `count`.

- **The queue.** Those who have crossed and those waiting always total five thousand, and no two
  players share a place. At a light with no bet, everyone keeps their place. The players who are
  announced as crossing are exactly those who have just crossed. The order of those announcements,
  and your rank at the end, are only tested.
- **The report.** Its total is the usual flow plus every secret's effect, less any room that went
  unused because the queue ran out. Exactly that many cross. It's at least 120, or all who are left.
- **Your turn.** A bid is accepted exactly when it raises by 10 or more and is no more than the number
  waiting. A legal move is made as you gave it, "utter" included, unless it's a bare `raise N` with N
  above a standing bid. That and any other line leave the game as it was, except that `pockets` may hide
  your hands in a sharp game. The rules find the true reason to refuse a bid: too low, too high, or no
  room to raise. Passing that reason on to you, or else asking "by" or "to", is only tested.
- **The bidding.** There's a stake exactly when more than 600 are waiting, with a regular among them.
  Whenever there is, you get a turn, and your first turn has room to raise. Those who are waiting speak
  in turn, front first. The regulars only choose legal moves. Until you've bid they don't call, and
  leave 10 for each person still to speak, up to and including you. It's only tested that a bid is cut
  no further than that, and that they may bid all who are left once you've bid.
- **The bet.** When there's a stake, the light doesn't change until somebody calls. The call is on the
  last bid that was announced, and the bet is always settled. The bidder wins if at least that many
  cross, and otherwise the caller does.
- **The stake.** It's announced as 20 places times the number of the light, and utter nonsense doubles
  it. The loser slips back that far. The winner pays off any debt, and moves forward by the rest. Each
  stops at the end of the queue, and goes at most one place extra, which allows for passing each other.
  Settling never costs the winner a place or gains the loser one. It moves nobody else by more than one
  place, and takes nobody over the line or back.
- **Debts.** Everyone starts owing nothing. Each place of the stake that a loser doesn't slip is added
  to their debt, and the new total is announced. A winner pays off theirs as far as the stake goes, and
  it never grows. Nothing else changes a debt until its owner crosses, when it lapses.
- **Habits.** Whenever there's a stake, every regular who is waiting shows their hands. They show the
  habit that goes with their own secret, if they have one for such news, and no other habit. A habit
  depends only on whether the news is good or bad, and large or small, and is the same in every game.
  On bad news the courier bids at least 540 and raises by at least 50, as far as the queue and the room
  that he has to leave you allow.
- **Secrets.** However long the bidding, the code that chooses a regular's move is given that
  regular's own secret, and the bidding is given the move that it chose. It's only tested that their
  call then stays plain or "utter", as they chose. The red light shows you your own secret, which is
  the one that the report then uses. No report goes out while the bidding is open.
- **Your hands.** In a sharp game they show once at a light, with your first accepted bid, unless
  they're in your pockets. Both that gesture and the warning of it are true to your secret. At the green,
  the regulars learn the habit that showed and no other. It's announced if it's new, and never forgotten.
  In an ordinary game there's no warning, and your hands never show.
- **Pockets.** You start with two, and the rules never give one back. They let you spend one exactly
  when you have one left and your hands are neither hidden nor seen. It hides them until the light
  changes. A refusal changes nothing, and has the first reason that applies. No other command spends
  one. It's only tested that typing `pockets` really spends one and hides your hands.
- **Reading.** In a sharp game, each regular has a true reading of every regular who is waiting. It says
  only good or bad, and large or small, which is no more than their hands show. They have one of you
  exactly when your hands have shown at this light and they had already learned that habit. In an
  ordinary game they have no readings. What they make of a reading is only tested.
- **The count.** Asking for it changes nothing, at your turn or between lights. No mishap is struck off
  while the light is red, and a traffic report strikes off exactly its own. It's only tested that `count`
  lists the right mishaps all through a game, in the right rows and order.
- **The end.** Every legal move adds a bid or changes the light, and you cross within 42 lights. No
  move or light can crash or hang the rules in src/game.stet.

## What's only tested
- **All that's printed, and reading what you type.** A referee (src/referee.tests) follows hundreds of
  whole games from the screen alone, with its own row of five thousand cyclists. It checks your
  secret, the gestures, stakes, bids, refusals, reports, places, debts, notebook, count and ending, in
  both kinds of game, with your hands and pockets in a sharp one. It fails on any extra line during
  play. Other tests check that the program prints just what the referee reads.
- **That you're taken at your word.** No wording of a number makes one bid when it could have meant
  another legal one, and whatever the game tells you to say is understood, quotes and all.
- **That a secret leaks in no other way,** such as through the random numbers. Tests swap one secret,
  at the deal and at each of your turns. Swapping yours must change nothing else before the green,
  and swapping a regular's must change only their hands, until they themselves say something different.
  In a sharp game, that's tested at the deal: of any swap of yours while they can't read you, and of
  anyone's for news that looks the same.
- That news which is read counts as 85 or 33, and that a sharp call is "utter" from 31 over the estimate.
- **That an ordinary game doesn't change.** test/ordinary.sh has a checksum of 200 whole games.
- That fidgets mean nothing, and that mishaps and small talk aren't repeated.
- That no game lasts until the forty mishaps run out, which the count relies on.
- **Skill pays.** In 400 simulated games each, a player who reads hands wins about four in five, one
  who ignores them about one in four, one who always raises about one in seven, and one who always says
  plain "nonsense" about one in ten. In a sharp game, that reader of hands wins a little over one in
  three without using pockets, and the others fewer than one in twenty.

## What's checked at run time
That a line is only answered before the game is over, and that the notebook finds each regular's
secret in the report. A failure of either would stop the program.
