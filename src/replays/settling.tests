// What follows a call: the traffic report, the bet's outcome, the debts and the standings.
import ./replay { replay }

test "a loser near the back slips as far as they can, and owes the rest" {
  expect replay(3, ["", "r"]).last_outcome() == """
    The bid of 590 was good, with 11 to spare.
    The courier is waved forward 20 places.
    The nurse slips back 1 place.
    The nurse now owes 19 places.

    601 have crossed and 4,399 are waiting.
      The courier  4,377th in the queue
      The actuary  4,397th in the queue
      You          4,398th in the queue
      The nurse    4,399th in the queue, owing 19
    """
}

test "a win pays off a debt, and the rest of it moves you forward" {
  expect replay(3, ["", "n", "", "u"]).last_outcome() == """
    The bid of 570 was nonsense, by 79.
    You pay off 20 places.
    You are waved forward 60 places.
    The courier slips back 1 place.
    The courier now owes 79 places.

    1,092 have crossed and 3,908 are waiting.
      You          3,848th in the queue
      The nurse    3,888th in the queue
      The actuary  3,907th in the queue
      The courier  3,908th in the queue, owing 79
    """
}

test "a win that all goes on a debt still gains the place of a loser who slips past" {
  expect replay(33, ["", "u", "", "u", "", "n"]).last_outcome() == """
    The bid of 630 was nonsense, by 64.
    You pay off 60 places.
    You are waved forward 1 place.
    The actuary slips back 1 place.
    The actuary now owes 59 places.

    1,752 have crossed and 3,248 are waiting.
      The courier  3,167th in the queue
      The nurse    3,208th in the queue
      You          3,247th in the queue, owing 60
      The actuary  3,248th in the queue, owing 59
    """
}

test "a win that all goes on a debt and gains nothing is only told as a payment" {
  expect replay(39, ["", "u", "", "500", "n", "", "500", "n"]).last_outcome() == """
    The bid of 590 was good, with 96 to spare.
    The nurse pays off 60 places.
    You slip back 60 places.

    1,567 have crossed and 3,433 are waiting.
      You          3,413th in the queue
      The actuary  3,431st in the queue
      The courier  3,432nd in the queue
      The nurse    3,433rd in the queue, owing 19
    """
}

test "debtors cross like anyone else, and what they owed lapses" {
  typed: List<Str> = ["", "570", "", "680", "", "551", "", "943", "", "u", "", "620", "", "537"]
  expect replay(108, typed).last_outcome() == """
    The bid of 640 was nonsense, by 124.
    The actuary pays off 135 places.
    The actuary is waved forward 5 places.
    The courier slips back 1 place.
    The courier now owes 237 places.

    4,540 have crossed and 460 are waiting.
      You          79th in the queue
      The actuary  455th in the queue
      The nurse    459th in the queue, owing 138
      The courier  460th in the queue, owing 237
    """
  expect replay(108, typed + [""]).last_reply().contains("""
    You cross the line.
    The actuary crosses the line.
    The nurse crosses the line.
    The courier crosses the line.

    5,000 have crossed and 0 are waiting.
      You          crossed 4,619th
      The actuary  crossed 4,995th
      The nurse    crossed 4,999th
      The courier  crossed 5,000th
    """)
  expect replay(108, typed + [""])
    .last_reply()
    .ends_with("it is all\nyours.\n(They were going easy on you. Try --sharp.)")
}

test "a bid that's out by thousands has a comma in its margin" {
  expect replay(3, ["", "5000"])
    .last_outcome()
    .starts_with("The bid of 5,000 was nonsense, by 4,399.\n")
  expect replay(3, ["", "pockets", "r by 4,440"], is_sharp: true)
    .last_reply()
    .contains("\nThe bid of 4,970 was nonsense, by 4,369.\n")
}

test "the last cyclist in the queue is waiting in the singular" {
  typed: List<Str> = [
    "n", "r", "n", "r", "n", "r", "n", "r",
    "n", "r", "n", "r", "n", "r", "n", "r", "n",
  ]
  expect replay(600, typed).last_reply().contains("\n4,999 have crossed and 1 is waiting.\n")
  expect replay(600, typed + ["queue"])
    .last_reply()
    .starts_with("4,999 have crossed and 1 is waiting.\n")
}

test "a bid of all who are left can be exactly right, and a winner at the front gains nothing" {
  typed: List<Str> = [
    "", "750", "", "481", "", "745", "", "570", "", "578", "u",
    "", "451", "", "546", "u", "", "622",
  ]
  expect replay(290, typed).last_outcome() == """
    The bid of 622 was exactly right, which is considered showing off.
    You win, but can get no nearer the line.
    The actuary slips back 82 places.
    The actuary now owes 78 places.
    You cross the line.
    The nurse crosses the line.
    The courier crosses the line.
    The actuary crosses the line.

    5,000 have crossed and 0 are waiting.
      You          crossed 4,379th
      The nurse    crossed 4,998th
      The courier  crossed 4,999th
      The actuary  crossed 5,000th
    """
}

test "when a thousand get through, the traffic report has no comma" {
  typed: List<Str> = ["n", "r", "n", "r", "n", "r", "n", "r", "n", "r", "n"]
  expect replay(3373, typed).last_reply().contains("""
       +107  nurse    A grandmother overtook. Nobody was prepared to allow it.
     = 1010           Made the green.

    The bid of 710 was good, with 300 to spare.
    """)
}
