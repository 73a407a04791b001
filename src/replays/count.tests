// The count of the mishaps that haven't come up yet.
import ./replay { replay }

test "before the first light, the count lists all forty" {
  expect replay(3, ["count"]).last_reply() == """
    Mishaps that haven't come up yet: 40 of 40.
      Very good  +118, +107, +96, +89, +83, +77, +71, +66, +62
      Good       +57, +52, +47, +43, +38, +34, +29, +24, +19, +14, +9
      Bad        -9, -14, -19, -24, -29, -34, -38, -43, -47, -52, -57
      Very bad   -62, -66, -71, -77, -83, -89, -96, -107, -118

    > Press Enter to wait at the red light.
    """
}

test "a sharp game has the count too, and asking again gives the same" {
  typed: List<Str> = ["", "568", "count", " Count! ", "help", "", "551", "count"]
  expect replay(77, typed[..each(3, 4)], is_sharp: true).last_reply() == """
    Mishaps that haven't come up yet: 36 of 40.
      Very good  +118, +107, +96, +89, +77, +71, +66, +62
      Good       +57, +52, +47, +43, +38, +34, +29, +24, +14, +9
      Bad        -9, -14, -24, -29, -34, -38, -43, -47, -52, -57
      Very bad   -66, -71, -77, -83, -89, -96, -107, -118

    > Press Enter to wait at the red light.
    """
  expect replay(77, typed, is_sharp: true).last_reply() == """
    Mishaps that haven't come up yet: 32 of 40.
      Very good  +107, +96, +89, +77, +71, +66, +62
      Good       +57, +52, +47, +43, +38, +34, +29, +24, +9
      Bad        -9, -14, -24, -29, -34, -38, -43, -47, -52, -57
      Very bad   -66, -77, -83, -89, -107, -118

    > Press Enter to wait at the red light.
    """
}

test "once all the very good news has gone by, its row says none" {
  typed: List<Str> = ["", "u", "", "u", "", "u", "", "480", "u", "", "u", "", "u", "count"]
  expect replay(7, typed).last_reply() == """
    Mishaps that haven't come up yet: 16 of 40.
      Very good  none
      Good       +52, +43, +34, +29, +19, +9
      Bad        -9, -19, -29, -38, -57
      Very bad   -62, -66, -77, -107, -118

    > Press Enter to wait at the red light.
    """
}

test "mishaps at a light with no bet are counted like any others" {
  typed: List<Str> = [
    "", "641", "", "666", "", "622",
    "", "u", "", "u", "", "659", "", "627", "count",
  ]
  expect replay(49, typed).last_reply() == """
    Mishaps that haven't come up yet: 12 of 40.
      Very good  +107, +66, +62
      Good       +47
      Bad        -19, -24, -34, -47
      Very bad   -62, -89, -107, -118

    > Press Enter to wait at the red light.
    """
  expect replay(49, typed + [""]).last_reply().contains("nobody will take a bet")
  expect replay(49, typed + ["", "count"]).last_reply() == """
    Mishaps that haven't come up yet: 9 of 40.
      Very good  +107, +62
      Good       +47
      Bad        -19, -34, -47
      Very bad   -62, -89, -118

    > Press Enter to wait at the red light.
    """
}

test "\"c\" and \"count 3\" don't ask for the count" {
  typed: List<Str> = ["c", "u", "count 3", "u", "count", "notes", "count"]
  expect replay(24, typed[..each(5, 7)]).last_reply() == """
    Mishaps that haven't come up yet: 32 of 40.
      Very good  +118, +107, +96, +71, +66
      Good       +57, +52, +47, +43, +38, +34, +29, +24, +14, +9
      Bad        -9, -14, -19, -24, -29, -34, -38, -43, -47, -52, -57
      Very bad   -62, -66, -77, -83, -96, -118

    > Press Enter to wait at the red light.
    """
  expect replay(24, ["", each("c", "count 3")]).last_reply().starts_with("Nobody caught that")
}
