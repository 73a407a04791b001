// You open, and the nurse and the courier follow.
fn after(numbers: [Int], waiting: Int = 5000) -> Bidding {
  var bidding = Bidding.new([:you, :nurse, :courier], waiting)
  for number in numbers { _ = bidding.play(:bid(number)) }
  bidding
}

test "the same bid is raised on good news and called on bad" (seed: Int) {
  expect choose(:nurse, 100, after([610]), seed, :ordinary) is :bid(_)
  expect choose(:nurse, -100, after([610]), seed, :ordinary) is :call(_)
}

test "an absurd bid is utter nonsense, whatever the news" (effect: Effect, seed: Int) {
  expect choose(:nurse, effect, after([2000]), seed, :ordinary) == :call(:utter)
  expect choose(:courier, effect, after([500, 2000]), seed, :ordinary) == :call(:utter)
}

test "the courier bids higher on bad news than on middling news" (seed: Int) {
  :bid(bluff) = choose(:courier, -60, after([500, 520]), seed, :ordinary) else panic("he called")
  :bid(honest) = choose(:courier, 10, after([500, 520]), seed, :ordinary) else panic("he called")
  expect bluff >= 570 and bluff > honest
}

test "a bold bid of yours raises a regular's hopes" {
  expect estimate(:nurse, 10, after([580]), :ordinary)
    > estimate(:nurse, 10, after([480]), :ordinary) + 50
}

test "nobody calls before you've had a turn" (effect: Effect, seed: Int) {
  var bidding = Bidding.new([:courier, :nurse, :you], 5000)
  _ = bidding.play(:bid(700))
  expect choose(:nurse, effect, bidding, seed, :ordinary) is :bid(_)
}

test "a bid is cut to leave 10 for each who speaks up to your first turn, and is otherwise the same" (
  regular: Regular,
  effect: Effect,
  seed: Int,
  spare: u8,
) {
  (players, left) = each(
    ([Person.nurse, :you, :courier, :actuary], 10),
    ([:nurse, :courier, :you, :actuary], 20),
    ([:nurse, :courier, :actuary, :you], 30),
  )
  waiting = 601 + Int(spare)
  var long = Bidding.new(players, 5000)
  var short = Bidding.new(players, waiting)
  var limit = waiting - left
  while long.turn() != :you {
    :bid(uncut) =
      choose(regular, effect, long, seed, :ordinary) else panic("nobody calls before your turn")
    expect choose(regular, effect, short, seed, :ordinary) == :bid(min(uncut, limit))
    _ = long.play(:bid(min(uncut, limit)))
    _ = short.play(:bid(min(uncut, limit)))
    limit += 10
  }
}

test "once you've bid, a regular may bid all who are left" (seed: Int) {
  expect choose(:courier, -10, after([560, 570], waiting: 605), seed, :ordinary) == :bid(605)
}

test "a regular who can't raise calls" (seed: Int) {
  expect choose(:nurse, 120, after([601], waiting: 605), seed, :ordinary) == :call(:plain)
}

test "news that's read counts in full, as 85 or 33, whatever that person has bid" {
  (outlook, news) = each((Outlook.dire, -85), (:poor, -33), (:fair, 33), (:splendid, 85))
  readings: List<Reading> = [
    Reading { person: :you, outlook },
    Reading { person: :nurse, outlook: :dire },  // She knows her own news exactly.
    Reading { person: :courier, outlook: :fair },
  ]
  for bidding in [after([480]), after([580]), after([500, 520, 700, 900])] {
    expect estimate(:nurse, -70, bidding, :sharp(readings)) == 600 - 70 + news + 33
  }
}

test "someone who can't be read is guessed from their bids, as in an ordinary game" {
  bidding = after([each(480, 530, 580)])
  readings = [Reading { person: :courier, outlook: :splendid }]
  expect estimate(:nurse, 10, bidding, :sharp(readings))
    == estimate(:nurse, 10, bidding, :ordinary) + 85
}

test "in a sharp game, all three say \"utter\" at just over 30 past their estimate" (seed: Int) {
  regular = each(Regular.all)
  readings: List<Reading> = [Reading { person: :you, outlook: :poor }]
  var rng = random.new(seed)
  expected = 600 + 20 - 33 + rng.between(-15, 15)
  (excess, scorn) = each((30, Move.call(:plain)), (31, :call(:utter)))

  var bidding = Bidding.new([:you, regular.person], 5000)
  _ = bidding.play(:bid(expected + excess))
  expect choose(regular, 20, bidding, seed, :sharp(readings)) == scorn
}
