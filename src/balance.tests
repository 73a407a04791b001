// Plays many games in a few styles, using only what a player is shown, to check that skill pays.
import ./bidding { Bidding, Move }
import ./game { Game, Scene }
import ./habits { Tell }

type Style = always_calls | always_raises | ignores_hands | reads_hands

// What a player who has learned the habits takes each to mean.
table meaning(tell: Tell) -> Int {
  :takes_pulse or :unwraps_lunch_with_napkin or :refits_left_clip => -85
  :unwraps_lunch or :adjusts_left_clip                            => -33
  :tightens_helmet or :adjusts_right_clip                         => 33
  :tightens_helmet_twice or :zips_bag or :refits_right_clip       => 85
}

fn read_hands(scene: Scene) -> Int {
  scene.hands.sum(hands => match hands.tell {
    some(tell) => meaning(tell)
    none => if hands.regular is :nurse { -33 } else { 33 }
  })
}

fn choose(style: Style, scene: Scene, bidding: Bidding) -> Move {
  standing = bidding.bids.last()?.number else return :bid(480)
  if not bidding.can_raise() { return :call(:plain) }
  own = 600 + scene.spotted.effect
  match style {
    :always_calls => :call(:plain)
    :always_raises => :bid(bidding.least_bid())
    :ignores_hands => if standing > own { :call(:plain) } else { :bid(bidding.least_bid()) }
    :reads_hands => {
      expected = own + read_hands(scene)
      if standing > expected + 30 { return :call(:utter) }
      if standing > expected { return :call(:plain) }
      :bid((expected - 30).clamp(bidding.least_bid(), bidding.waiting))
    }
  }
}

fn crosses_first(style: Style, seed: Int, is_sharp: Bool) -> Bool {
  var game = Game.new(seed, is_sharp)
  while game.phase is not :over {
    [:red(scene), ..] = game.next_light() else panic("a light starts red")
    while game.phase is :your_turn(bidding) { _ = game.play(choose(style, scene, bidding)) }
  }

  game.queue.order()[0] == :you
}

fn percent_won(style: Style, is_sharp: Bool = false) -> Int {
  List.filled_by(400, seed => crosses_first(style, seed, is_sharp)).count(has_won => has_won) / 4
}

test "learning the habits wins most games, though not all" {
  expect 60 <= percent_won(:reads_hands) <= 90
}

test "your own secret alone gives you about one chance in four" {
  expect 15 <= percent_won(:ignores_hands) <= 35
}

test "always raising, or always making a plain call, seldom wins" {
  expect percent_won(each(Style.always_calls, :always_raises)) <= 20
}

test "a sharp game is much harder, but reading hands still pays" {
  expect 25 <= percent_won(:reads_hands, is_sharp: true) <= 50
  expect percent_won(each(Style.always_calls, :always_raises, :ignores_hands), is_sharp: true) <= 10
}
