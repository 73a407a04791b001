// Passages from particular games, word for word.
import ./session { Session }

// All that's printed in reply to the last of these lines.
fn last_reply(seed: Int, typed: [Str], is_sharp: Bool = false) -> Text {
  var session = Session.new(seed, is_sharp), reply = List<Text>()
  for line in typed { reply = session.respond(line) }
  reply.join("\n")
}

// The outcome of the bet that the last of these lines ends, and the standings after it.
fn last_outcome(seed: Int, typed: [Str]) -> Text {
  last_reply(seed, typed)
    .split_text("\n\n")
    .list()
    .filter(paragraph => {
      paragraph.starts_with("The bid of") or paragraph.contains("have crossed")
    })
    .join("\n\n")
}

test "a loser near the back slips as far as they can, and owes the rest" {
  expect last_outcome(3, ["", "r"]) == """
    The bid of 590 was good, with 11 to spare.
    The courier is waved forward 20 places.
    The nurse slips back 1 place.
    The nurse now owes 19 places.

    601 have crossed and 4,399 are waiting.
      The courier  4,377th in the queue
      The actuary  4,397th in the queue
      You          4,398th in the queue
      The nurse    4,399th in the queue, owing 19
    """
}

test "a win pays off a debt, and the rest of it moves you forward" {
  expect last_outcome(3, ["", "n", "", "u"]) == """
    The bid of 570 was nonsense, by 79.
    You pay off 20 places.
    You are waved forward 60 places.
    The courier slips back 1 place.
    The courier now owes 79 places.

    1,092 have crossed and 3,908 are waiting.
      You          3,848th in the queue
      The nurse    3,888th in the queue
      The actuary  3,907th in the queue
      The courier  3,908th in the queue, owing 79
    """
}

test "a win that all goes on a debt still gains the place of a loser who slips past" {
  expect last_outcome(33, ["", "u", "", "u", "", "n"]) == """
    The bid of 630 was nonsense, by 64.
    You pay off 60 places.
    You are waved forward 1 place.
    The actuary slips back 1 place.
    The actuary now owes 59 places.

    1,752 have crossed and 3,248 are waiting.
      The courier  3,167th in the queue
      The nurse    3,208th in the queue
      You          3,247th in the queue, owing 60
      The actuary  3,248th in the queue, owing 59
    """
}

test "a win that all goes on a debt and gains nothing is only told as a payment" {
  expect last_outcome(39, ["", "u", "", "500", "n", "", "500", "n"]) == """
    The bid of 590 was good, with 96 to spare.
    The nurse pays off 60 places.
    You slip back 60 places.

    1,567 have crossed and 3,433 are waiting.
      You          3,413th in the queue
      The actuary  3,431st in the queue
      The courier  3,432nd in the queue
      The nurse    3,433rd in the queue, owing 19
    """
}

test "debtors cross like anyone else, and what they owed lapses" {
  typed: List<Str> = ["", "570", "", "680", "", "551", "", "943", "", "u", "", "620", "", "537"]
  expect last_outcome(108, typed) == """
    The bid of 640 was nonsense, by 124.
    The actuary pays off 135 places.
    The actuary is waved forward 5 places.
    The courier slips back 1 place.
    The courier now owes 237 places.

    4,540 have crossed and 460 are waiting.
      You          79th in the queue
      The actuary  455th in the queue
      The nurse    459th in the queue, owing 138
      The courier  460th in the queue, owing 237
    """
  expect last_reply(108, typed + [""]).contains("""
    You cross the line.
    The actuary crosses the line.
    The nurse crosses the line.
    The courier crosses the line.

    5,000 have crossed and 0 are waiting.
      You          crossed 4,619th
      The actuary  crossed 4,995th
      The nurse    crossed 4,999th
      The courier  crossed 5,000th
    """)
  expect last_reply(108, typed + [""])
    .ends_with("it is all\nyours.\n(They were going easy on you. Try --sharp.)")
}

test "\"raise 30\" bids 30 more, and \"raise 9\" is refused as too low" {
  expect last_reply(3, ["", "raise 9"]).starts_with("You have to say at least 570.\n")
  expect last_reply(3, ["", "raise 9", "raise 30"]).starts_with("  You: \"590.\"\n")
}

test "with no room to raise, a bid is refused because the next would be more than are left" {
  earlier: List<Str> = ["646", "423", "480", "678", "481", "655", "697", "726"]
  typed = earlier.flat_map(bid => ["", bid]) + [each("100", "r 15", "5000")]
  expect last_reply(8980, typed) == """
    The next bid would be at least 766, and only 760 are left.
    > There's no room to raise. Say "nonsense" or "utter nonsense".
    """
}

test "the courier opens boldly when his lunch is out" {
  reply = last_reply(3, ["", "r", ""])
  expect reply.contains("unwraps a long lunch")
  expect reply.contains("""
    The stake is 40 places. Bidding order: courier, actuary, you, nurse.
      The courier: "540. Easy."
    """)
}

test "quitting while you're ahead isn't a win" {
  expect last_reply(3, ["", "n", "", "u", "quit"]) == "You get off and walk. It is much quicker."
}

test "an ordinary game doesn't understand pockets, and second place earns no challenge" {
  expect last_reply(201, ["", each("pockets", "p")]).starts_with("Nobody caught that")
  typed: List<Str> = ["", "pockets", "p", "u", "", "u", "", "u", "", "u", "", "u", "", "u", "", "u"]
  expect last_reply(201, typed + ["", ""]).ends_with("""
    SECOND OF FOUR. Only the courier crossed before you, and is being gracious
    about it, at length.
    """)
}

test "before the first light, the count lists all forty" {
  expect last_reply(3, ["count"]) == """
    Mishaps that haven't come up yet: 40 of 40.
      Very good  +118, +107, +96, +89, +83, +77, +71, +66, +62
      Good       +57, +52, +47, +43, +38, +34, +29, +24, +19, +14, +9
      Bad        -9, -14, -19, -24, -29, -34, -38, -43, -47, -52, -57
      Very bad   -62, -66, -71, -77, -83, -89, -96, -107, -118

    > Press Enter to wait at the red light.
    """
}

test "a sharp game has the count too, and asking again gives the same" {
  typed: List<Str> = ["", "568", "count", " Count! ", "help", "", "551", "count"]
  expect last_reply(77, typed[..each(3, 4)], is_sharp: true) == """
    Mishaps that haven't come up yet: 36 of 40.
      Very good  +118, +107, +96, +89, +77, +71, +66, +62
      Good       +57, +52, +47, +43, +38, +34, +29, +24, +14, +9
      Bad        -9, -14, -24, -29, -34, -38, -43, -47, -52, -57
      Very bad   -66, -71, -77, -83, -89, -96, -107, -118

    > Press Enter to wait at the red light.
    """
  expect last_reply(77, typed, is_sharp: true) == """
    Mishaps that haven't come up yet: 32 of 40.
      Very good  +107, +96, +89, +77, +71, +66, +62
      Good       +57, +52, +47, +43, +38, +34, +29, +24, +9
      Bad        -9, -14, -24, -29, -34, -38, -43, -47, -52, -57
      Very bad   -66, -77, -83, -89, -107, -118

    > Press Enter to wait at the red light.
    """
}

test "once all the very good news has gone by, its row says none" {
  typed: List<Str> = ["", "u", "", "u", "", "u", "", "480", "u", "", "u", "", "u", "count"]
  expect last_reply(7, typed) == """
    Mishaps that haven't come up yet: 16 of 40.
      Very good  none
      Good       +52, +43, +34, +29, +19, +9
      Bad        -9, -19, -29, -38, -57
      Very bad   -62, -66, -77, -107, -118

    > Press Enter to wait at the red light.
    """
}

test "mishaps at a light with no bet are counted like any others" {
  moves: List<Str> = ["641", "666", "622", "u", "u", "659", "627"]
  typed = moves.flat_map(move => ["", move]) + ["count"]
  expect last_reply(49, typed) == """
    Mishaps that haven't come up yet: 12 of 40.
      Very good  +107, +66, +62
      Good       +47
      Bad        -19, -24, -34, -47
      Very bad   -62, -89, -107, -118

    > Press Enter to wait at the red light.
    """
  expect last_reply(49, typed + [""]).contains("nobody will take a bet")
  expect last_reply(49, typed + ["", "count"]) == """
    Mishaps that haven't come up yet: 9 of 40.
      Very good  +107, +62
      Good       +47
      Bad        -19, -34, -47
      Very bad   -62, -89, -118

    > Press Enter to wait at the red light.
    """
}

test "\"c\" and \"count 3\" don't ask for the count" {
  typed: List<Str> = ["c", "u", "count 3", "u", "count", "notes", "count"]
  expect last_reply(24, typed[..each(5, 7)]) == """
    Mishaps that haven't come up yet: 32 of 40.
      Very good  +118, +107, +96, +71, +66
      Good       +57, +52, +47, +43, +38, +34, +29, +24, +14, +9
      Bad        -9, -14, -19, -24, -29, -34, -38, -43, -47, -52, -57
      Very bad   -62, -66, -77, -83, -96, -118

    > Press Enter to wait at the red light.
    """
  expect last_reply(24, ["", each("c", "count 3")]).starts_with("Nobody caught that")
}

// "n" and "r" in turn, for this many lines.
fn calls_and_raises(lines: Size) -> List<Str> {
  List.filled_by(lines, at => if at % 2 == 0 { "n" } else { "r" })
}

test "the regulars leave you a bid when they would have bid all who are left" {
  typed = calls_and_raises(16)
  expect last_reply(277, typed).ends_with("""
    The stake is 160 places. Bidding order: courier, nurse, actuary, you.
      The courier: "550, mate."
      The nurse: "587. This won't hurt."
      The actuary: "597, all else being equal."
    > Say 607 or more, "nonsense" or "utter nonsense".
    """)
  expect last_reply(277, typed + ["607"])
    .starts_with("  You: \"607.\"\n  The courier: \"Nonsense. Return to sender.\"\n")
}

test "the courier's bold bid leaves you room too" {
  earlier: List<Str> = ["u", "604", "666", "504", "570", "589", "541"]
  typed = earlier.flat_map(move => ["", move]) + ["u", ""]
  reply = last_reply(711, typed)
  expect reply.contains("The courier unwraps a long lunch")
  expect reply.ends_with("""
    The stake is 160 places. Bidding order: actuary, courier, nurse, you.
      The actuary: "540, on balance."
      The courier: "584, mate."
      The nurse: "Let's try 594, shall we?"
    > Say 604 or more, "nonsense" or "utter nonsense".
    """)
  expect last_reply(711, typed + ["n"]).contains("The bid of 594 was nonsense, by 36.")
}

test "a sharp opening bid leaves room for you, but not for those who speak after you" {
  typed: List<Str> = ["", "640", "", "u", "", "608", "n", "", "599", "", "u", "", "u", "", "n", ""]
  expect last_reply(614, typed, is_sharp: true).ends_with("""
    The stake is 160 places. Bidding order: actuary, you, courier, nurse.
      The actuary: "596, all else being equal."
    > Say 606 or more, "nonsense" or "utter nonsense".
    """)
  expect last_reply(614, typed + ["r"], is_sharp: true).starts_with("""
      You squeeze your brakes hard.
      You: "606."
      The courier: "Nonsense. Return to sender."
    """)
}

test "a bare raise by more than the standing bid is questioned, and it's still your turn" {
  prompt = `> Say 570 or more, "nonsense" or "utter nonsense".`
  var session = Session.new(3)
  _ = session.respond("")
  for (line, answer) in [
    ("raise 620", `By 620, or to 620? Say "raise by 620" or "raise to 620".`),
    ("r 561", `By 561, or to 561? Say "raise by 561" or "raise to 561".`),
    ("raise 5000", "There are only 5,000 cyclists left. People have counted."),
    ("raise to 565", "You have to say at least 570."),
    ("raise by 9", "You have to say at least 570."),
    ("raise to", `Nobody caught that over the traffic. Type "help" for what you can say.`),
  ] {
    expect session.respond(line) == [answer, prompt]
  }

  expect session.respond("raise to 620")[0] == `  You: "620."`
  expect session.respond("").last() == `> Say 510 or more, "nonsense" or "utter nonsense".`
  expect session.respond("raise 500")[0] == `  You: "1,000."`
}

test "\"raise by 30\" is understood, and a bare raise isn't questioned when you open" {
  expect last_reply(5, ["", "raise by 30"]) == last_reply(5, ["", "+30"])
  expect last_reply(5, ["", "raise by 30", ""]).contains("> You open.")
  expect last_reply(5, ["", "raise by 30", "", "raise 620"]).starts_with("  You: \"620.\"\n")
}

test "a raise that's questioned shows no hands, so you can still pocket them" {
  typed: List<Str> = ["", "r 1,000", "pockets", "r by 4,440"]
  expect last_reply(3, typed[..2], is_sharp: true) == """
    By 1,000, or to 1,000? Say "raise by 1,000" or "raise to 1,000".
    > Say 540 or more, "nonsense" or "utter nonsense".
    """
  expect last_reply(3, typed[..3], is_sharp: true)
    .starts_with("You put your hands in your pockets.")
  expect last_reply(3, typed, is_sharp: true).starts_with("  You: \"4,970.\"\n")
}

test "a word in quotes is understood, at your turn and between lights" {
  quoted: List<Str> = [`"queue"`, "", `"help"`, `"nonsense"`, "", `"Utter nonsense".`]
  plain: List<Str> = ["queue", "", "help", "nonsense", "", "utter nonsense"]
  for lines in 1..=6 {
    expect last_reply(3, quoted[..lines]) == last_reply(3, plain[..lines])
  }

  expect last_reply(3, quoted[..4]).starts_with(`  You: "Nonsense."`)
  expect last_reply(3, quoted).starts_with(`  You: "Utter nonsense." (Stake doubled.)`)
}

test "the last cyclist in the queue is waiting in the singular" {
  typed = calls_and_raises(17)
  expect last_reply(600, typed).contains("\n4,999 have crossed and 1 is waiting.\n")
  expect last_reply(600, typed + ["queue"]).starts_with("4,999 have crossed and 1 is waiting.\n")
}

test "a bid that's out by thousands has a comma in its margin" {
  expect last_outcome(3, ["", "5000"]).starts_with("The bid of 5,000 was nonsense, by 4,399.\n")
  expect last_reply(3, ["", "pockets", "r by 4,440"], is_sharp: true)
    .contains("\nThe bid of 4,970 was nonsense, by 4,369.\n")
}
