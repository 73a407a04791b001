// Your hands and pockets, and what the regulars learn from them. The referee checks the rest of
// the screen.
import ./replay { replay }

test "your hands show once, with your first accepted bid, and then it's too late to hide them" {
  typed: List<Str> = ["pockets", "+5", "r", "pockets", "r", "help"]
  expect replay(6, typed, is_sharp: true).table_talk() == """
    If you bid, you will squeeze your brakes hard. They don't know that one yet.
      The actuary: "620, all else being equal."
      The courier: "680. Sign here."
      The nurse: "720, my love."
    You have to say at least 730.
      You squeeze your brakes hard.
      You: "730."
      The actuary: "750, on balance."
      The courier: "760, mate."
      The nurse: "Let's try 770, shall we?"
    Too late. They have seen your hands.
      You: "780."
      The actuary: "I make it 790."
      The courier: "800. Sign here."
      The nurse: "Nonsense. Have you hit your head?"
    The regulars now know what it means when you squeeze your brakes.
    """
}

test "a call shows nothing, and a habit isn't read at the light where it's first seen" {
  expect replay(46, ["", "n", "", "628"], is_sharp: true).table_talk() == """
    If you bid, you will flex your fingers twice. They don't know that one yet.
      The actuary: "I make it 520."
      The courier: "550, mate."
      The nurse: "Let's try 560, shall we?"
      You: "Nonsense."
    If you bid, you will flex your fingers twice. They don't know that one yet.
      The nurse: "480, my love."
      The actuary: "I make it 520."
      The courier: "570. Easy."
      You flex your fingers twice.
      You: "628."
      The nurse: "638, my love."
      The actuary: "I make it 648."
      The courier: "Utter nonsense. Return to sender." (Stake doubled.)
    The regulars now know what it means when you flex your fingers.
    """
}

test "a raise that's questioned shows no hands, so you can still pocket them" {
  typed: List<Str> = ["", "r 1,000", "pockets", "r by 4,440"]
  expect replay(3, typed[..2], is_sharp: true).last_reply() == """
    By 1,000, or to 1,000? Say "raise by 1,000" or "raise to 1,000".
    > Say 540 or more, "nonsense" or "utter nonsense".
    """
  expect replay(3, typed[..3], is_sharp: true)
    .last_reply()
    .starts_with("You put your hands in your pockets.")
  expect replay(3, typed, is_sharp: true).last_reply().starts_with("  You: \"4,970.\"\n")
}

test "a habit that was learned in one strength is read in the other" {
  expect replay(458, ["", "580", "", "520"], is_sharp: true).table_talk() == """
    If you bid, you will squeeze your brakes. They don't know that one yet.
      The actuary: "500, all else being equal."
      The courier: "560. Sign here."
      The nurse: "570, my love."
      You squeeze your brakes.
      You: "580."
      The actuary: "590, all else being equal."
      The courier: "660. Easy."
      The nurse: "Utter nonsense. Have you hit your head?" (Stake doubled.)
    The regulars now know what it means when you squeeze your brakes.
    If you bid, you will squeeze your brakes hard. They know that one.
      The nurse: "460. This won't hurt."
      The actuary: "470, all else being equal."
      You squeeze your brakes hard.
      You: "520."
      The courier: "Utter nonsense. Return to sender." (Stake doubled.)
    """
}

test "pockets work twice, are spent even on a call, and teach the regulars nothing" {
  typed: List<Str> = ["", "pockets", "p", "r", "p", "803", "", "p", "n", "", "p", "r", "p"]
  expect replay(12, typed, is_sharp: true).table_talk() == """
    If you bid, you will flex your fingers twice. They don't know that one yet.
      The actuary: "560, all else being equal."
      The courier: "610, mate."
      The nurse: "Let's try 650, shall we?"
    You put your hands in your pockets. You can do that once more.
    Your hands are already in your pockets.
      You: "660."
      The actuary: "I make it 670."
      The courier: "680. Sign here."
      The nurse: "690, my love."
    Your hands are already in your pockets.
      You: "803."
      The actuary: "Nonsense. I say so professionally."
    If you bid, you will flex your fingers. They don't know that one yet.
      The actuary: "480, on balance."
      The courier: "550, mate."
      The nurse: "Let's try 560, shall we?"
    You put your hands in your pockets. That was the last time.
      You: "Nonsense."
    If you bid, you will squeeze your brakes hard. They don't know that one yet.
      The nurse: "Let's try 530, shall we?"
      The actuary: "540, on balance."
      The courier: "570. Easy."
    You have done that twice. Somebody has to hold the bicycle.
      You squeeze your brakes hard.
      You: "580."
      The nurse: "Let's try 590, shall we?"
      The actuary: "600, on balance."
      The courier: "610, mate."
    Too late. They have seen your hands.
    """
}

test "with your hands in your pockets, the same bid is believed" {
  expect replay(458, ["", "580", "", "p", "520"], is_sharp: true).table_talk() == """
    If you bid, you will squeeze your brakes. They don't know that one yet.
      The actuary: "500, all else being equal."
      The courier: "560. Sign here."
      The nurse: "570, my love."
      You squeeze your brakes.
      You: "580."
      The actuary: "590, all else being equal."
      The courier: "660. Easy."
      The nurse: "Utter nonsense. Have you hit your head?" (Stake doubled.)
    The regulars now know what it means when you squeeze your brakes.
    If you bid, you will squeeze your brakes hard. They know that one.
      The nurse: "460. This won't hurt."
      The actuary: "470, all else being equal."
    You put your hands in your pockets. You can do that once more.
      You: "520."
      The courier: "530. Sign here."
      The nurse: "540, my love."
      The actuary: "Nonsense. I say so professionally."
    """
}

test "a whole sharp game, in which both habits are learned and both pockets are used" {
  typed: List<Str> = [
    "", "685", "", "594", "634", "", "n", "", "u", "",
    "414", "", "p", "644", "", "494", "534", "", "p", "679", "",
  ]
  expect replay(121, typed, is_sharp: true).table_talk() == """
    If you bid, you will flex your fingers twice. They don't know that one yet.
      The actuary: "500, all else being equal."
      The courier: "560. Sign here."
      The nurse: "570, my love."
      You flex your fingers twice.
      You: "685."
      The actuary: "Utter nonsense. I say so professionally." (Stake doubled.)
    The regulars now know what it means when you flex your fingers.
    If you bid, you will flex your fingers. They know that one.
      You flex your fingers.
      You: "594."
      The courier: "604. Easy."
      The nurse: "614. This won't hurt."
      The actuary: "624, all else being equal."
      You: "634."
      The courier: "644, mate."
      The nurse: "Nonsense. Have you hit your head?"
    If you bid, you will flex your fingers. They know that one.
      The courier: "560. Sign here."
      You: "Nonsense."
    If you bid, you will squeeze your brakes. They don't know that one yet.
      The courier: "550, mate."
      The actuary: "560, all else being equal."
      The nurse: "570, my love."
      You: "Utter nonsense." (Stake doubled.)
    If you bid, you will squeeze your brakes. They don't know that one yet.
      You squeeze your brakes.
      You: "414."
      The courier: "550, mate."
      The actuary: "Utter nonsense. I say so professionally." (Stake doubled.)
    The regulars now know what it means when you squeeze your brakes.
    If you bid, you will flex your fingers twice. They know that one.
      The actuary: "470, all else being equal."
    You put your hands in your pockets. You can do that once more.
      You: "644."
      The nurse: "Utter nonsense. Have you hit your head?" (Stake doubled.)
    If you bid, you will squeeze your brakes. They know that one.
      You squeeze your brakes.
      You: "494."
      The actuary: "504, all else being equal."
      The courier: "514. Easy."
      The nurse: "524. This won't hurt."
      You: "534."
      The actuary: "544, on balance."
      The courier: "Nonsense. Return to sender."
    If you bid, you will flex your fingers. They know that one.
    You put your hands in your pockets. That was the last time.
      You: "679."
      The courier: "729. Easy."
      The actuary: "I make it 739."
      The nurse: "Utter nonsense. Have you hit your head?" (Stake doubled.)
    """
}

test "an ordinary game doesn't understand pockets" {
  expect replay(201, ["", each("pockets", "p")]).last_reply().starts_with("Nobody caught that")
}
