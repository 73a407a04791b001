import random

test "a tell is always on show, beside a fidget" (regular: Regular, effect: Effect, seed: Int) {
  var rng = random.new(seed)
  hands = watch(regular, effect, edit rng)
  shown = Tell.all.filter(tell => hands.gestures.has(tell.text))
  expect shown.first() == hands.tell and shown.size <= 1
  expect hands.gestures[0] != hands.gestures[1]
}

test "the fidgets don't depend on the news" (
  regular: Regular,
  one: Effect,
  other: Effect,
  seed: Int,
) {
  var rng = random.new(seed), twin = random.new(seed)
  first = watch(regular, one, edit rng)
  second = watch(regular, other, edit twin)
  expect first.gestures[0] == second.gestures[0] or first.gestures[1] == second.gestures[1]
  expect rng.next() == twin.next()
}

test "a tell can come first or second, so its place doesn't give it away" {
  var rng = random.new(1)
  firsts = List.filled_by(100, _ => watch(:nurse, 30, edit rng).gestures[0])
  expect 30 <= firsts.count(gesture => gesture == "tightens her helmet") <= 70
}

fn tell_of(regular: Regular, effect: Effect) -> Tell? {
  var rng = random.new(1)
  watch(regular, effect, edit rng).tell
}

test "each regular's hands tell four kinds of news apart" {
  regular = each(Regular.all)
  expect Set.of([-60, -1, 1, 60].map(effect => tell_of(regular, effect))).size == 4
  for (mild, extreme) in [(-60, -120), (-1, -59), (1, 59), (60, 120)] {
    expect tell_of(regular, mild) == tell_of(regular, extreme)
  }
}
