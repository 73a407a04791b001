fn three_players() -> Bidding { Bidding.new([:actuary, :nurse, :you], 700) }

test "turns go round until somebody calls" {
  var bidding = three_players()
  for number in [500, 510, 600] { expect bidding.play(:bid(number)) is none }
  expect bidding.bids.map(bid => bid.bidder) == [:actuary, :nurse, :you]
  expect bidding.play(:call(:utter))
    == Bet { bid: Bid { bidder: :you, number: 600 }, caller: :actuary, scorn: :utter }
}

test "the standing bid is the last one, and only those who have spoken have bid" {
  var bidding = three_players()
  expect bidding.standing_bid() == 0 and not bidding.has_bid(:actuary)
  for number in [500, 510] { _ = bidding.play(:bid(number)) }
  expect bidding.standing_bid() == 510
  expect Person.all.filter(person => bidding.has_bid(person)) == [:nurse, :actuary]
}

test "a raise is added to the standing bid, unless it's too large to add up" {
  var bidding = three_players()
  _ = bidding.play(:bid(500))
  expect bidding.raise_by(30) == :bid(530)
  expect bidding.raise_by(Int.max_value()) fails :too_high(700)
  _ = bidding.play(:bid(695))
  expect bidding.raise_by(Int.max_value()) fails :no_room(705, 700)
}

test "a refused move says why" {
  var bidding = three_players()
  expect bidding.play(:call(:plain)) fails :nothing_to_call
  expect bidding.play(:bid(Int.min_value())) fails :too_low(10)
  _ = bidding.play(:bid(500))
  expect bidding.play(:bid(509)) fails :too_low(510)
  expect bidding.play(:bid(701)) fails :too_high(700)
  expect bidding.turn() == :nurse
}

test "with no room left to raise, the only move is to call" {
  var bidding = three_players()
  _ = bidding.play(:bid(695))
  expect bidding.play(:bid(each(100, 700, 705))) fails :no_room(705, 700)
  expect bidding.play(:call(:plain)) is not none
}

test "a bid that's exactly right wins" {
  bet = Bet { bid: Bid { bidder: :you, number: 600 }, caller: :nurse, scorn: :plain }
  expect bet.judge(600) == Verdict { winner: :you, loser: :nurse }
  expect bet.judge(599) == Verdict { winner: :nurse, loser: :you }
}
