import random

test "good and bad luck cancel out, so the usual flow is also the average" {
  expect Mishap.all.sum(mishap => mishap.effect) == 0
}

test "every mishap is drawn once before any is drawn again" (seed: Int) {
  var rng = random.new(seed), deck = Deck.new()
  for _ in 0..2 {
    var drawn = Set<Mishap>()
    for _ in Mishap.all { drawn.add(deck.draw(edit rng)) }
    expect drawn.size == Mishap.all.size
  }
}
