// How a game ends.
import ./replay { replay }

test "second place earns no challenge" {
  typed: List<Str> = ["", "pockets", "p", "u", "", "u", "", "u", "", "u", "", "u", "", "u", "", "u"]
  expect replay(201, typed + ["", ""]).last_reply().ends_with("""
    SECOND OF FOUR. Only the courier crossed before you, and is being gracious
    about it, at length.
    """)
}

test "quitting while you're ahead isn't a win" {
  expect replay(3, ["", "n", "", "u", "quit"]).last_reply()
    == "You get off and walk. It is much quicker."
}
