// How the regulars bid, and the room that they leave for your first turn.
import ./replay { replay }

test "the courier opens boldly when his lunch is out" {
  reply = replay(3, ["", "r", ""]).last_reply()
  expect reply.contains("unwraps a long lunch")
  expect reply.contains("""
    The stake is 40 places. Bidding order: courier, actuary, you, nurse.
      The courier: "540. Easy."
    """)
}

test "the regulars leave you a bid when they would have bid all who are left" {
  typed: List<Str> = [
    "n", "r", "n", "r", "n", "r", "n", "r",
    "n", "r", "n", "r", "n", "r", "n", "r",
  ]
  expect replay(277, typed).last_reply().ends_with("""
    The stake is 160 places. Bidding order: courier, nurse, actuary, you.
      The courier: "550, mate."
      The nurse: "587. This won't hurt."
      The actuary: "597, all else being equal."
    > Say 607 or more, "nonsense" or "utter nonsense".
    """)
  expect replay(277, typed + ["607"])
    .last_reply()
    .starts_with("  You: \"607.\"\n  The courier: \"Nonsense. Return to sender.\"\n")
}

test "the courier's bold bid leaves you room too" {
  typed: List<Str> = [
    "", "u", "", "604", "", "666", "", "504",
    "", "570", "", "589", "", "541", "u", "",
  ]
  reply = replay(711, typed).last_reply()
  expect reply.contains("The courier unwraps a long lunch")
  expect reply.ends_with("""
    The stake is 160 places. Bidding order: actuary, courier, nurse, you.
      The actuary: "540, on balance."
      The courier: "584, mate."
      The nurse: "Let's try 594, shall we?"
    > Say 604 or more, "nonsense" or "utter nonsense".
    """)
  expect replay(711, typed + ["n"]).last_reply().contains("The bid of 594 was nonsense, by 36.")
}

test "a sharp opening bid leaves room for you, but not for those who speak after you" {
  typed: List<Str> = ["", "640", "", "u", "", "608", "n", "", "599", "", "u", "", "u", "", "n", ""]
  expect replay(614, typed, is_sharp: true).last_reply().ends_with("""
    The stake is 160 places. Bidding order: actuary, you, courier, nurse.
      The actuary: "596, all else being equal."
    > Say 606 or more, "nonsense" or "utter nonsense".
    """)
  expect replay(614, typed + ["r"], is_sharp: true).last_reply().starts_with("""
      You squeeze your brakes hard.
      You: "606."
      The courier: "Nonsense. Return to sender."
    """)
}
