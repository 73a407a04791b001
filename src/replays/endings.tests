// How a game ends.
import ./replay { replay }

test "second place earns no challenge" {
  typed: List<Str> = ["", "pockets", "p", "u", "", "u", "", "u", "", "u", "", "u", "", "u", "", "u"]
  expect replay(201, typed + ["", ""]).last_reply().ends_with("""
    SECOND OF FOUR. Only the courier crossed before you, and is being gracious
    about it, at length.
    """)
}

test "quitting while you're ahead isn't a win" {
  expect replay(3, ["", "n", "", "u", "quit"]).last_reply()
    == "You get off and walk. It is much quicker."
}

test "you can come third at a light that's too short of cyclists for a bet" {
  typed: List<Str> = [
    "", "u", "", "u", "", "u", "", "u", "", "480",
    "", "480", "u", "", "u", "", "u", "",
  ]
  reply = replay(4, typed, is_sharp: true).last_reply()
  expect reply.contains("\nWith only 301 left, nobody will take a bet.")
  expect reply.ends_with("""
    5,000 have crossed and 0 are waiting.
      The nurse    crossed 4,839th
      The courier  crossed 4,880th
      You          crossed 4,999th
      The actuary  crossed 5,000th

    THIRD OF FOUR. You have beaten the actuary, who says that it was never a race.
    """)
}

test "once the regulars have all crossed, you wait alone and come last" {
  typed: List<Str> = [
    "", "u", "", "u", "", "u", "", "u",
    "", "u", "", "u", "", "u", "", "u", "",
  ]
  expect replay(22, typed).last_reply().ends_with("""
    There is nobody left to bet with. You think of a number anyway.

    The light turns green. TRAFFIC REPORT:
        600           The usual flow.
        -77  you      A wardrobe came open. There was a second student in it.
       -396           The supply of cyclists ran out.
      = 127           Made the green.

    You cross the line.

    5,000 have crossed and 0 are waiting.
      The nurse    crossed 4,639th
      The courier  crossed 4,678th
      The actuary  crossed 4,720th
      You          crossed 5,000th

    LAST OF FOUR. The regulars agree that you were a pleasure to play with, and
    ask whether you come this way every day.
    """)
}
