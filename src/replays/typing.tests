// The ways to put a move, and why one is refused or questioned.
import ./replay { replay }

test "\"raise 30\" bids 30 more, and \"raise 9\" is refused as too low" {
  expect replay(3, ["", "raise 9"]).last_reply().starts_with("You have to say at least 570.\n")
  expect replay(3, ["", "raise 9", "raise 30"]).last_reply().starts_with("  You: \"590.\"\n")
}

test "\"raise by 30\" is understood, and a bare raise isn't questioned when you open" {
  expect replay(5, ["", "raise by 30"]).last_reply() == replay(5, ["", "+30"]).last_reply()
  expect replay(5, ["", "raise by 30", ""]).last_reply().contains("> You open.")
  expect replay(5, ["", "raise by 30", "", "raise 620"])
    .last_reply()
    .starts_with("  You: \"620.\"\n")
}

test "a bare raise by more than the standing bid is questioned, and it's still your turn" {
  prompt = `> Say 570 or more, "nonsense" or "utter nonsense".`
  var typed: List<Str> = [""]
  for (line, answer) in [
    ("raise 620", `By 620, or to 620? Say "raise by 620" or "raise to 620".`),
    ("r 561", `By 561, or to 561? Say "raise by 561" or "raise to 561".`),
    ("raise 5000", "There are only 5,000 cyclists left. People have counted."),
    ("raise to 565", "You have to say at least 570."),
    ("raise by 9", "You have to say at least 570."),
    ("raise to", `Nobody caught that over the traffic. Type "help" for what you can say.`),
  ] {
    typed.push(line)
    expect replay(3, typed).last_reply() == "{answer}\n{prompt}"
  }

  typed += ["raise to 620"]
  expect replay(3, typed).last_reply().starts_with("  You: \"620.\"\n")
  typed += [""]
  expect replay(3, typed)
    .last_reply()
    .ends_with("\n> Say 510 or more, \"nonsense\" or \"utter nonsense\".")
  typed += ["raise 500"]
  expect replay(3, typed).last_reply().starts_with("  You: \"1,000.\"\n")
}

test "with no room to raise, a bid is refused because the next would be more than are left" {
  typed: List<Str> = [
    "", "646", "", "423", "", "480", "", "678",
    "", "481", "", "655", "", "697", "", "726",
  ]
  expect replay(8980, typed + [each("100", "r 15", "5000")]).last_reply() == """
    The next bid would be at least 766, and only 760 are left.
    > There's no room to raise. Say "nonsense" or "utter nonsense".
    """
}

test "a word in quotes is understood, at your turn and between lights" {
  quoted: List<Str> = [`"queue"`, "", `"help"`, `"nonsense"`, "", `"Utter nonsense".`]
  plain: List<Str> = ["queue", "", "help", "nonsense", "", "utter nonsense"]
  for lines in 1..=6 {
    expect replay(3, quoted[..lines]).last_reply() == replay(3, plain[..lines]).last_reply()
  }

  expect replay(3, quoted[..4]).last_reply().starts_with(`  You: "Nonsense."`)
  expect replay(3, quoted).last_reply().starts_with(`  You: "Utter nonsense." (Stake doubled.)`)
}

test "\"bid\", \"?\", \"call\" and \"exit\" are understood" {
  typed: List<Str> = ["", "bid 620", "", "?", "call", "exit"]
  expect replay(3, typed[..2]).last_reply().starts_with("  You: \"620.\"\n")
  expect replay(3, typed[..4]).last_reply() == replay(3, typed[..3] + ["help"]).last_reply()
  expect replay(3, typed[..5]).last_reply().starts_with("  You: \"Nonsense.\"\n")
  expect replay(3, typed).last_reply() == "You get off and walk. It is much quicker."
}

test "when you open, there's nothing to call, and the least bid is 10" {
  typed: List<Str> = ["", "bid +30", "", "utter", "n", "9", "6,00", "r"]
  expect replay(5, typed).table_talk() == """
      The actuary: "470, all else being equal."
      The courier: "500. Sign here."
      The nurse: "520. This won't hurt."
      You: "550."
      The actuary: "Nonsense. I say so professionally."
    Nobody has said anything yet, so it can't be nonsense.
    Nobody has said anything yet, so it can't be nonsense.
    You have to say at least 10.
    Nobody caught that over the traffic. Type "help" for what you can say.
      You: "10."
      The courier: "500. Sign here."
      The nurse: "510, my love."
      The actuary: "I make it 520."
    """
}
