# Reviews

## 2027-01-06, of 9fee228: no bug found

### What I tried
- **28,000 whole games** through the built program: seeds 0 to 1999, ordinary and sharp, in seven styles
  of play. A new referee, outside the project, kept its own row of five thousand and checked every
  tell, bid, refusal, report, place, debt, pocket, learned habit, count and ending. All agreed. They
  reached exact bids, no room to raise, winners at the very front, debts over 1,000, and games of 7 to
  10 lights. At least two mishaps were always left. The win rates were close to README.md's.
- **Odd input:** `Count!`, `c`, `count 3`, CR LF, tabs, full-width digits, `raise 0`, the largest raise,
  `pockets` twice, a 40 MB line, 200,000 counts in a row, the end of the input in the middle of a bet,
  one game piped into another, and negative, extreme, repeated and malformed seeds. Nothing crashed,
  and nothing took more than about a second.
- **The given cases.** The ticket's 5 and the 14 in turns.jsonl match exactly. Those in examples.jsonl
  differ only by the help's line for `count`, as they should.
- **Secrets.** I read how the deck, the random numbers, the notebook and the count are used, and found
  no leak. That part is from reading alone.
- **Six slips,** each in a scratch copy: `pockets` spends nothing and hides nothing, `notes` empties the
  tally, `count` ignores the tally, `notes` between lights restarts the game, a regular's "utter" is
  played as plain, and crossings are announced backwards. Each passed `stet prove` and failed
  `stet test`, so README.md should call those things only tested.

### For the owner to decide
Both are as NOTES.md says, so neither is a bug.
1. **A bet can be over before your turn comes.** With `--seed 277`, type `n` and `r` alternately. At
   light 8, the last, the nurse bids all 607 who are left, the actuary has to call, and you never speak.
   So you lose your last chance to move up. It happened in 60 of the 28,000 games.
2. **While the light is red, `count` lists your own mishap as not having come up.** With `--seed 3`,
   press Enter and type `count`. You've just spotted the shoelace (-9), and -9 is still listed, though no
   regular can hold it. You have to strike it off yourself. This is the open question in NOTES.md.
