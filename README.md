# How Many Make the Green

A bluffing game for the terminal. You are last of five thousand cyclists, and the light is red. You,
a nurse, a courier and an actuary bet on how many will get through the next green. The usual flow is
600, but each of you has privately spotted one thing that changes it. Winners are waved forward,
losers slip back, and you win by crossing before all three. A game is about nine lights.

    stet build
    tmp/main             # a new game
    tmp/main --seed 3    # the same game every time
    tmp/main --sharp     # the regulars read hands too, including yours

Take turns raising the number until somebody calls it nonsense. The bidder wins if at least that many
get through. The stake is 20 places at the first light, and 20 more at each one after it. A loser with
no room to slip back owes the rest, and pays it out of later wins.

| Type | To |
|-|-|
| `620` | bid that at least 620 will make it |
| `+30`, `raise 30` or `r 30` | raise by 30 |
| `raise` or `r` | raise by the least allowed, which is 10 |
| `nonsense` or `n` | call the last bid |
| `utter nonsense` or `u` | call it, and double the stake |
| `pockets` or `p` | in a sharp game, hide your hands before you bid, at two lights a game |
| `notes` | compare what the regulars' hands did with what they turned out to know |
| `count` | list the mishaps that haven't been in a traffic report yet, since none comes up twice |
| `queue`, `help`, `quit` | see where everyone stands, read the rules, or get off and walk |

Mouths may lie, but hands don't. Some gestures mean nothing, and the rest mean the same in every game.

In a sharp game the regulars read each other's hands, and are quicker to say "utter nonsense". Yours
show with your first bid at a light: you flex your fingers on good news, and squeeze your brakes on
bad. Once they've seen a habit and the light has changed, they can read it for the rest of the game.

## What's proved
The proofs cover the game from the command that a line was read as, to the events that the game
announces. They stop short of the words: reading a line and printing an event are only tested.

- **The queue.** Those who have crossed and those waiting always total five thousand, and no two
  players share a place. At a light with no bet, everyone keeps their place. The players who are
  announced as crossing are exactly those who have just crossed.
- **The report.** Its total is the usual flow plus every secret's effect, less any room that went
  unused because the queue ran out. Exactly that many cross. It's at least 120, or all who are left.
- **Your turn.** A bid is accepted exactly when it raises by 10 or more and is no more than are
  waiting in the queue. A legal move is made as you gave it, "utter" included. Any other line leaves
  the game as it was, except that `pockets` may hide your hands in a sharp game. The bidding refuses a
  bid as too high or too low only if it is and another would do, and otherwise because there's no room
  to raise. Passing that reason on to you is only tested.
- **The bidding.** There's a stake exactly when more than 600 are waiting, with a regular among them.
  Those who are waiting speak in turn, front first. The regulars only choose legal moves, and don't
  call until you've bid, unless there's no room to raise.
- **The bet.** A light that has a stake only changes after a call. That's on the last bid that was
  announced, and is always settled. The bidder wins if at least that many cross, and otherwise the
  caller does.
- **The stake.** It's announced as 20 places times the number of the light. Utter nonsense doubles
  it. The loser loses it, and the winner gains what's left of it after paying off their debt, as far as
  the ends of the queue allow, and with at most one place more for passing each other. Settling never
  costs the winner a place or gains the loser one, moves nobody else by more than one, and takes nobody
  over the line or back.
- **Debts.** Everyone starts owing nothing. Each place of the stake that a loser doesn't slip is added
  to their debt, and the new total is announced. A winner pays off theirs as far as the stake goes, and
  it never grows. Nothing else changes a debt until its owner crosses, when it lapses.
- **Habits.** Whenever there's a stake, every regular who is waiting shows their hands. These have the
  habit for that regular's own secret, if there is one, and no other habit. It goes by whether the news
  is good or bad and large or small, in the same way in every game. The courier's bids on bad news
  are at least 540, and raise by at least 50, or as far as the queue allows.
- **Secrets.** However long the bidding, the code that chooses a regular's move is given that
  regular's own secret, and the move is made as it was chosen. The red light shows you your own
  secret. It's the one that the report then uses, and no report goes out while the bidding is open.
- **Your hands.** In a sharp game they show once at a light, with your first accepted bid, unless
  they're in your pockets. Both that gesture and the warning of it are true to your secret. At the green,
  the regulars learn the habit that showed and no other. It's announced if it's new, and never forgotten.
  In an ordinary game there's no warning, and your hands never show.
- **Pockets.** You start with two, and never get one back. At your turn, one is spent exactly when you
  ask, have one left, and your hands are neither hidden nor seen. It hides them until the light changes.
  A refusal changes nothing, and the game picks the first reason that applies.
- **Reading.** In a sharp game, a regular's move is also given a true reading of each regular who is
  waiting: only good or bad, and large or small, which is no more than their hands show. It's given one
  of you exactly when your hands have shown at this light and the habit was already learned. In an
  ordinary game it's given none. What they make of a reading is only tested.
- **The count.** Asking for it changes nothing, at your turn or between lights. Nothing is struck off
  while the light is red, so the tally holds nobody's secret. When events are told to you, exactly the
  mishaps in their traffic report are struck off. The rest are put in order from the best news to the
  worst. Splitting them into the four rows is only tested.
- **The end.** Every legal move adds a bid or changes the light, and you cross within 42 lights. No
  move or light can crash or hang the rules in src/game.stet.

## What's only tested
- **All that's printed, and reading what you type.** A referee (src/referee.tests) follows hundreds of
  whole games from the screen alone, with its own row of five thousand cyclists. It checks your
  secret, the gestures, stakes, bids, refusals, reports, places, debts, notebook, count and ending, in
  both kinds of game, with your hands and pockets in a sharp one. It fails on any extra line during
  play. Other tests check that the program prints just what the referee reads.
- **That a secret leaks in no other way,** such as through the random numbers. Tests swap one secret,
  at the deal and at each of your turns. Swapping yours must change nothing else before the green,
  and swapping a regular's must change only their hands, until they themselves say something different.
  In a sharp game, that's tested at the deal: of any swap of yours while they can't read you, and of
  anyone's for news that looks the same.
- That news which is read counts as 85 or 33, and that a sharp call is "utter" from 31 over the estimate.
- **That an ordinary game plays as it did** before `--sharp` and `count`. test/ordinary.sh has a
  checksum of 200.
- That fidgets mean nothing, and that mishaps and small talk aren't repeated.
- That no game lasts until the forty mishaps run out, which the count relies on.
- **Skill pays.** In 400 simulated games each, a player who reads hands wins about four in five, one
  who ignores them about one in four, one who always raises about one in seven, and one who always says
  plain "nonsense" about one in ten. In a sharp game, that reader of hands wins a little over one in
  three without using pockets, and the others fewer than one in twenty.

## What's checked at run time
That a line is only answered before the game is over, and that the notebook finds each regular's
secret in the report. A failure of either would stop the program.
