# Reviews

## 2027-01-06, of 9fee228: no bug found

### What I tried
- **28,000 whole games** through the built program: seeds 0 to 1999, ordinary and sharp, in seven styles
  of play. A new referee, outside the project, kept its own row of five thousand and checked every
  tell, bid, refusal, report, place, debt, pocket, learned habit, count and ending. All agreed. They
  reached exact bids, no room to raise, winners at the very front, debts over 1,000, and games of 7 to
  10 lights. At least two mishaps were always left. The win rates were close to README.md's.
- **Odd input:** `Count!`, `c`, `count 3`, CR LF, tabs, full-width digits, `raise 0`, the largest raise,
  `pockets` twice, a 40 MB line, 200,000 counts in a row, the end of the input in the middle of a bet,
  one game piped into another, and negative, extreme, repeated and malformed seeds. Nothing crashed,
  and nothing took more than about a second.
- **The given cases.** The ticket's 5 and the 14 in turns.jsonl match exactly. Those in examples.jsonl
  differ only by the help's line for `count`, as they should.
- **Secrets.** I read how the deck, the random numbers, the notebook and the count are used, and found
  no leak. That part is from reading alone.
- **Six slips,** each in a scratch copy: `pockets` spends nothing and hides nothing, `notes` empties the
  tally, `count` ignores the tally, `notes` between lights restarts the game, a regular's "utter" is
  played as plain, and crossings are announced backwards. Each passed `stet prove` and failed
  `stet test`, so README.md should call those things only tested.

### For the owner to decide
Both are as NOTES.md says, so neither is a bug.
1. **A bet can be over before your turn comes.** With `--seed 277`, type `n` and `r` alternately. At
   light 8, the last, the nurse bids all 607 who are left, the actuary has to call, and you never speak.
   So you lose your last chance to move up. It happened in 60 of the 28,000 games.
2. **While the light is red, `count` lists your own mishap as not having come up.** With `--seed 3`,
   press Enter and type `count`. You've just spotted the shoelace (-9), and -9 is still listed, though no
   regular can hold it. You have to strike it off yourself. This is the open question in NOTES.md.

## 2027-01-06, of bbb746f: one slip of grammar, and no bug in the rules

### Bug
1. **The standings say "1 are waiting".** This is cosmetic, and the numbers are right.
   - Input: `--seed 600`, typing `n` and `r` alternately, starting with `n`, until light 8 has changed.
   - Right answer: "4,999 have crossed and 1 is waiting." The game uses the singular elsewhere, as in
     "1 place".
   - It prints "4,999 have crossed and 1 are waiting." That happened in 173 of 150,000 games.

### What I tried
I looked where the review above didn't.
- **Secrets, by measuring.** Over seeds 0 to 149,999, the first light's gestures said nothing about the
  first eight mishaps beyond what the habits should. The first small talk said nothing about the first
  twelve, and one seed's first deal said nothing about the next seed's.
- **The end of the deck.** Six of those seeds have luck bad enough for a tenth light with nearly the whole
  deck dealt. I played each in 600 random ways. They used up to 39 mishaps, and never repeated one.
- **The sharp regulars' tactics.** I worked out their estimate for 125,000 moves at which they could read
  everyone. Each choice of a raise, a call or "utter" was within the 15 that luck allows.
- **Winning without reading hands.** I tried 44 such strategies, including doubling every call, and then
  the best on 2,000 new seeds. None of those won more than 29% of ordinary games, or 8% of sharp ones.
- **A real terminal:** Ctrl-D and Ctrl-C during a bet, half a line, backspace, an arrow key, bytes that
  aren't UTF-8, suspending, hanging up and non-blocking input. Every prompt came before the wait for
  input, and nothing hung. Closed input, a folder as input and a full output device each gave an error.
- **Replays.** 500 games with no `--seed`, half of them sharp, each replayed exactly from its last line.

### For the owner to decide
Neither is a bug, and the two in the review above still stand.
1. **`raise 620` raises by 620, even if you meant "to 620".** With `--seed 3`, press Enter and type it.
   You bid 1,180, and the actuary calls it at double the stake. That's as README.md says, but
   `raise to 620` isn't understood, so a player may well try this next.
2. **Ctrl-C ends the game without printing its seed,** so a game that was started with no `--seed` can't
   then be replayed. `quit` and Ctrl-D do print it.
