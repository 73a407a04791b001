import ./traffic { Report, Secret }

fn tally_after(mishaps: [Mishap]) -> Tally {
  var tally = Tally.new()
  for mishap in mishaps {
    tally.observe(:green(Report.new([Secret { holder: :you, mishap }], 5000)))
  }

  tally
}

test "each row runs from the best news to the worst, and an empty one says none" {
  left = [-52, -47, -43, -34, -29, -14, -9, 9, 19, 24, 38, 43, 57, 66, 89, 118]
  expect tally_after(Mishap.all.filter(mishap => not left.has(mishap.effect))).page() == [
    "Mishaps that haven't come up yet: 16 of 40.",
    "  Very good  +118, +89, +66",
    "  Good       +57, +43, +38, +24, +19, +9",
    "  Bad        -9, -14, -29, -34, -43, -47, -52",
    "  Very bad   none",
  ]
}

test "there are four rows even with nothing to list" {
  expect tally_after(Mishap.all).page() == [
    "Mishaps that haven't come up yet: 0 of 40.",
    "  Very good  none",
    "  Good       none",
    "  Bad        none",
    "  Very bad   none",
  ]
}

// The last light deals four cards at most. To run out, more than 36 would have to go before it.
test "even with the worst luck, everyone has crossed before the deck could run out" {
  drawn = each(37..=40)
  fewest_lights = drawn.ceil_div(4)
  worst_luck = Mishap.all.map(mishap => Int(mishap.effect)).sorted()[..drawn].sum()
  expect Mishap.all.size == 40 and 600 * fewest_lights + worst_luck >= 5000
}
