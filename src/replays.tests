// Passages from particular games, word for word.
import ./replays/replay { replay }

test "a loser near the back slips as far as they can, and owes the rest" {
  expect replay(3, ["", "r"]).last_outcome() == """
    The bid of 590 was good, with 11 to spare.
    The courier is waved forward 20 places.
    The nurse slips back 1 place.
    The nurse now owes 19 places.

    601 have crossed and 4,399 are waiting.
      The courier  4,377th in the queue
      The actuary  4,397th in the queue
      You          4,398th in the queue
      The nurse    4,399th in the queue, owing 19
    """
}

test "a win pays off a debt, and the rest of it moves you forward" {
  expect replay(3, ["", "n", "", "u"]).last_outcome() == """
    The bid of 570 was nonsense, by 79.
    You pay off 20 places.
    You are waved forward 60 places.
    The courier slips back 1 place.
    The courier now owes 79 places.

    1,092 have crossed and 3,908 are waiting.
      You          3,848th in the queue
      The nurse    3,888th in the queue
      The actuary  3,907th in the queue
      The courier  3,908th in the queue, owing 79
    """
}

test "a win that all goes on a debt still gains the place of a loser who slips past" {
  expect replay(33, ["", "u", "", "u", "", "n"]).last_outcome() == """
    The bid of 630 was nonsense, by 64.
    You pay off 60 places.
    You are waved forward 1 place.
    The actuary slips back 1 place.
    The actuary now owes 59 places.

    1,752 have crossed and 3,248 are waiting.
      The courier  3,167th in the queue
      The nurse    3,208th in the queue
      You          3,247th in the queue, owing 60
      The actuary  3,248th in the queue, owing 59
    """
}

test "a win that all goes on a debt and gains nothing is only told as a payment" {
  expect replay(39, ["", "u", "", "500", "n", "", "500", "n"]).last_outcome() == """
    The bid of 590 was good, with 96 to spare.
    The nurse pays off 60 places.
    You slip back 60 places.

    1,567 have crossed and 3,433 are waiting.
      You          3,413th in the queue
      The actuary  3,431st in the queue
      The courier  3,432nd in the queue
      The nurse    3,433rd in the queue, owing 19
    """
}

test "debtors cross like anyone else, and what they owed lapses" {
  typed: List<Str> = ["", "570", "", "680", "", "551", "", "943", "", "u", "", "620", "", "537"]
  expect replay(108, typed).last_outcome() == """
    The bid of 640 was nonsense, by 124.
    The actuary pays off 135 places.
    The actuary is waved forward 5 places.
    The courier slips back 1 place.
    The courier now owes 237 places.

    4,540 have crossed and 460 are waiting.
      You          79th in the queue
      The actuary  455th in the queue
      The nurse    459th in the queue, owing 138
      The courier  460th in the queue, owing 237
    """
  expect replay(108, typed + [""]).last_reply().contains("""
    You cross the line.
    The actuary crosses the line.
    The nurse crosses the line.
    The courier crosses the line.

    5,000 have crossed and 0 are waiting.
      You          crossed 4,619th
      The actuary  crossed 4,995th
      The nurse    crossed 4,999th
      The courier  crossed 5,000th
    """)
  expect replay(108, typed + [""])
    .last_reply()
    .ends_with("it is all\nyours.\n(They were going easy on you. Try --sharp.)")
}

test "\"raise 30\" bids 30 more, and \"raise 9\" is refused as too low" {
  expect replay(3, ["", "raise 9"]).last_reply().starts_with("You have to say at least 570.\n")
  expect replay(3, ["", "raise 9", "raise 30"]).last_reply().starts_with("  You: \"590.\"\n")
}

test "with no room to raise, a bid is refused because the next would be more than are left" {
  typed: List<Str> = [
    "", "646", "", "423", "", "480", "", "678",
    "", "481", "", "655", "", "697", "", "726",
  ]
  expect replay(8980, typed + [each("100", "r 15", "5000")]).last_reply() == """
    The next bid would be at least 766, and only 760 are left.
    > There's no room to raise. Say "nonsense" or "utter nonsense".
    """
}

test "the courier opens boldly when his lunch is out" {
  reply = replay(3, ["", "r", ""]).last_reply()
  expect reply.contains("unwraps a long lunch")
  expect reply.contains("""
    The stake is 40 places. Bidding order: courier, actuary, you, nurse.
      The courier: "540. Easy."
    """)
}

test "quitting while you're ahead isn't a win" {
  expect replay(3, ["", "n", "", "u", "quit"]).last_reply()
    == "You get off and walk. It is much quicker."
}

test "an ordinary game doesn't understand pockets, and second place earns no challenge" {
  expect replay(201, ["", each("pockets", "p")]).last_reply().starts_with("Nobody caught that")
  typed: List<Str> = ["", "pockets", "p", "u", "", "u", "", "u", "", "u", "", "u", "", "u", "", "u"]
  expect replay(201, typed + ["", ""]).last_reply().ends_with("""
    SECOND OF FOUR. Only the courier crossed before you, and is being gracious
    about it, at length.
    """)
}

test "before the first light, the count lists all forty" {
  expect replay(3, ["count"]).last_reply() == """
    Mishaps that haven't come up yet: 40 of 40.
      Very good  +118, +107, +96, +89, +83, +77, +71, +66, +62
      Good       +57, +52, +47, +43, +38, +34, +29, +24, +19, +14, +9
      Bad        -9, -14, -19, -24, -29, -34, -38, -43, -47, -52, -57
      Very bad   -62, -66, -71, -77, -83, -89, -96, -107, -118

    > Press Enter to wait at the red light.
    """
}

test "a sharp game has the count too, and asking again gives the same" {
  typed: List<Str> = ["", "568", "count", " Count! ", "help", "", "551", "count"]
  expect replay(77, typed[..each(3, 4)], is_sharp: true).last_reply() == """
    Mishaps that haven't come up yet: 36 of 40.
      Very good  +118, +107, +96, +89, +77, +71, +66, +62
      Good       +57, +52, +47, +43, +38, +34, +29, +24, +14, +9
      Bad        -9, -14, -24, -29, -34, -38, -43, -47, -52, -57
      Very bad   -66, -71, -77, -83, -89, -96, -107, -118

    > Press Enter to wait at the red light.
    """
  expect replay(77, typed, is_sharp: true).last_reply() == """
    Mishaps that haven't come up yet: 32 of 40.
      Very good  +107, +96, +89, +77, +71, +66, +62
      Good       +57, +52, +47, +43, +38, +34, +29, +24, +9
      Bad        -9, -14, -24, -29, -34, -38, -43, -47, -52, -57
      Very bad   -66, -77, -83, -89, -107, -118

    > Press Enter to wait at the red light.
    """
}

test "once all the very good news has gone by, its row says none" {
  typed: List<Str> = ["", "u", "", "u", "", "u", "", "480", "u", "", "u", "", "u", "count"]
  expect replay(7, typed).last_reply() == """
    Mishaps that haven't come up yet: 16 of 40.
      Very good  none
      Good       +52, +43, +34, +29, +19, +9
      Bad        -9, -19, -29, -38, -57
      Very bad   -62, -66, -77, -107, -118

    > Press Enter to wait at the red light.
    """
}

test "mishaps at a light with no bet are counted like any others" {
  typed: List<Str> = [
    "", "641", "", "666", "", "622",
    "", "u", "", "u", "", "659", "", "627", "count",
  ]
  expect replay(49, typed).last_reply() == """
    Mishaps that haven't come up yet: 12 of 40.
      Very good  +107, +66, +62
      Good       +47
      Bad        -19, -24, -34, -47
      Very bad   -62, -89, -107, -118

    > Press Enter to wait at the red light.
    """
  expect replay(49, typed + [""]).last_reply().contains("nobody will take a bet")
  expect replay(49, typed + ["", "count"]).last_reply() == """
    Mishaps that haven't come up yet: 9 of 40.
      Very good  +107, +62
      Good       +47
      Bad        -19, -34, -47
      Very bad   -62, -89, -118

    > Press Enter to wait at the red light.
    """
}

test "\"c\" and \"count 3\" don't ask for the count" {
  typed: List<Str> = ["c", "u", "count 3", "u", "count", "notes", "count"]
  expect replay(24, typed[..each(5, 7)]).last_reply() == """
    Mishaps that haven't come up yet: 32 of 40.
      Very good  +118, +107, +96, +71, +66
      Good       +57, +52, +47, +43, +38, +34, +29, +24, +14, +9
      Bad        -9, -14, -19, -24, -29, -34, -38, -43, -47, -52, -57
      Very bad   -62, -66, -77, -83, -96, -118

    > Press Enter to wait at the red light.
    """
  expect replay(24, ["", each("c", "count 3")]).last_reply().starts_with("Nobody caught that")
}

test "the regulars leave you a bid when they would have bid all who are left" {
  typed: List<Str> = [
    "n", "r", "n", "r", "n", "r", "n", "r",
    "n", "r", "n", "r", "n", "r", "n", "r",
  ]
  expect replay(277, typed).last_reply().ends_with("""
    The stake is 160 places. Bidding order: courier, nurse, actuary, you.
      The courier: "550, mate."
      The nurse: "587. This won't hurt."
      The actuary: "597, all else being equal."
    > Say 607 or more, "nonsense" or "utter nonsense".
    """)
  expect replay(277, typed + ["607"])
    .last_reply()
    .starts_with("  You: \"607.\"\n  The courier: \"Nonsense. Return to sender.\"\n")
}

test "the courier's bold bid leaves you room too" {
  typed: List<Str> = [
    "", "u", "", "604", "", "666", "", "504",
    "", "570", "", "589", "", "541", "u", "",
  ]
  reply = replay(711, typed).last_reply()
  expect reply.contains("The courier unwraps a long lunch")
  expect reply.ends_with("""
    The stake is 160 places. Bidding order: actuary, courier, nurse, you.
      The actuary: "540, on balance."
      The courier: "584, mate."
      The nurse: "Let's try 594, shall we?"
    > Say 604 or more, "nonsense" or "utter nonsense".
    """)
  expect replay(711, typed + ["n"]).last_reply().contains("The bid of 594 was nonsense, by 36.")
}

test "a sharp opening bid leaves room for you, but not for those who speak after you" {
  typed: List<Str> = ["", "640", "", "u", "", "608", "n", "", "599", "", "u", "", "u", "", "n", ""]
  expect replay(614, typed, is_sharp: true).last_reply().ends_with("""
    The stake is 160 places. Bidding order: actuary, you, courier, nurse.
      The actuary: "596, all else being equal."
    > Say 606 or more, "nonsense" or "utter nonsense".
    """)
  expect replay(614, typed + ["r"], is_sharp: true).last_reply().starts_with("""
      You squeeze your brakes hard.
      You: "606."
      The courier: "Nonsense. Return to sender."
    """)
}

test "a bare raise by more than the standing bid is questioned, and it's still your turn" {
  prompt = `> Say 570 or more, "nonsense" or "utter nonsense".`
  var typed: List<Str> = [""]
  for (line, answer) in [
    ("raise 620", `By 620, or to 620? Say "raise by 620" or "raise to 620".`),
    ("r 561", `By 561, or to 561? Say "raise by 561" or "raise to 561".`),
    ("raise 5000", "There are only 5,000 cyclists left. People have counted."),
    ("raise to 565", "You have to say at least 570."),
    ("raise by 9", "You have to say at least 570."),
    ("raise to", `Nobody caught that over the traffic. Type "help" for what you can say.`),
  ] {
    typed.push(line)
    expect replay(3, typed).last_reply() == "{answer}\n{prompt}"
  }

  typed += ["raise to 620"]
  expect replay(3, typed).last_reply().starts_with("  You: \"620.\"\n")
  typed += [""]
  expect replay(3, typed)
    .last_reply()
    .ends_with("\n> Say 510 or more, \"nonsense\" or \"utter nonsense\".")
  typed += ["raise 500"]
  expect replay(3, typed).last_reply().starts_with("  You: \"1,000.\"\n")
}

test "\"raise by 30\" is understood, and a bare raise isn't questioned when you open" {
  expect replay(5, ["", "raise by 30"]).last_reply() == replay(5, ["", "+30"]).last_reply()
  expect replay(5, ["", "raise by 30", ""]).last_reply().contains("> You open.")
  expect replay(5, ["", "raise by 30", "", "raise 620"])
    .last_reply()
    .starts_with("  You: \"620.\"\n")
}

test "a raise that's questioned shows no hands, so you can still pocket them" {
  typed: List<Str> = ["", "r 1,000", "pockets", "r by 4,440"]
  expect replay(3, typed[..2], is_sharp: true).last_reply() == """
    By 1,000, or to 1,000? Say "raise by 1,000" or "raise to 1,000".
    > Say 540 or more, "nonsense" or "utter nonsense".
    """
  expect replay(3, typed[..3], is_sharp: true)
    .last_reply()
    .starts_with("You put your hands in your pockets.")
  expect replay(3, typed, is_sharp: true).last_reply().starts_with("  You: \"4,970.\"\n")
}

test "a word in quotes is understood, at your turn and between lights" {
  quoted: List<Str> = [`"queue"`, "", `"help"`, `"nonsense"`, "", `"Utter nonsense".`]
  plain: List<Str> = ["queue", "", "help", "nonsense", "", "utter nonsense"]
  for lines in 1..=6 {
    expect replay(3, quoted[..lines]).last_reply() == replay(3, plain[..lines]).last_reply()
  }

  expect replay(3, quoted[..4]).last_reply().starts_with(`  You: "Nonsense."`)
  expect replay(3, quoted).last_reply().starts_with(`  You: "Utter nonsense." (Stake doubled.)`)
}

test "the last cyclist in the queue is waiting in the singular" {
  typed: List<Str> = [
    "n", "r", "n", "r", "n", "r", "n", "r",
    "n", "r", "n", "r", "n", "r", "n", "r", "n",
  ]
  expect replay(600, typed).last_reply().contains("\n4,999 have crossed and 1 is waiting.\n")
  expect replay(600, typed + ["queue"])
    .last_reply()
    .starts_with("4,999 have crossed and 1 is waiting.\n")
}

test "a bid that's out by thousands has a comma in its margin" {
  expect replay(3, ["", "5000"])
    .last_outcome()
    .starts_with("The bid of 5,000 was nonsense, by 4,399.\n")
  expect replay(3, ["", "pockets", "r by 4,440"], is_sharp: true)
    .last_reply()
    .contains("\nThe bid of 4,970 was nonsense, by 4,369.\n")
}
