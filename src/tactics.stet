// How the regulars bid. Each is given only their own news, what has been said aloud and, in a sharp
// game, what they've read from people's hands.
import random
import ./bidding { Bidding, Move, least_raise }
import ./habits { Outlook, Reading }
import ./mishaps { Effect }
import ./people { Person, Regular }
import ./traffic { usual_flow }

// `trust` is the percentage of other people's hints that a regular believes. `patience` is how far
// past their own estimate they'll let a bid go, and past `outrage` they call it utter nonsense.
data Temper { trust: Int, patience: Int, outrage: Int }

table temper(regular: Regular) -> Temper {
  :nurse   => Temper { trust: 55, patience: 10, outrage: 80 }
  :courier => Temper { trust: 35, patience: 15, outrage: 60 }
  :actuary => Temper { trust: 40, patience: 0, outrage: 100 }
}

// In a sharp game, this takes the place of each regular's own `outrage`.
const sharp_outrage = 30

// What the regulars take news to be worth, when they read it from someone's hands.
table worth(outlook: Outlook) -> Int {
  :dire     => -85
  :poor     => -33
  :fair     => 33
  :splendid => 85
}

// Bids below this are so safe that they say nothing, so raises are measured from here.
const safe_bid = usual_flow - 150

// An honest raise goes halfway to this much below the bidder's estimate.
const caution = 40

// This takes a seed, and not the game's generator, because how much is drawn depends on the news.
// With a shared generator, one regular's secret would sway what the others say.
// `readings` is none in an ordinary game.
pub fn choose(
  regular: Regular,
  effect: Effect,
  bidding: Bidding,
  seed: i128,
  readings: List<Reading>? = none,
) -> Move {
  require bidding.waiting > usual_flow
  require bidding.has_bid(:you) or bidding.least_bid() <= highest_bid(bidding)

  // A regular only makes moves that the rules allow.
  claim match result {
    :bid(number) => bidding.least_bid() <= number <= highest_bid(bidding)
    :call(_) => bidding.bids.size > 0
  }

  // You get a say at every light.
  claim if result is :call(_) { bidding.spec_has_bid(:you) }

  // With bad news, which is when his lunch is out, the courier's bids are bold, even his opening
  // one. There's always room for 540, since more than 600 are waiting.
  claim if regular is :courier and effect < 0 and result is :bid(number) {
    number >= 540 and number >= min(bidding.spec_standing_bid() + 50, highest_bid(bidding))
  }

  var rng = random.new(seed)
  expected = estimate(regular, effect, bidding, readings else []) + rng.between(-15, 15)
  standing = bidding.standing_bid()
  is_bluffing = regular is :courier and effect < 0

  if not bidding.bids.is_empty() {
    excess = standing - expected

    // The courier will swallow a good deal to get his first bluff in.
    nerve = if is_bluffing and not bidding.has_bid(regular.person) { 60 } else { 0 }
    is_doubtful = excess > temper(regular).patience + nerve

    // Waiting for your first bid gives you a say at every light.
    if not bidding.can_raise() or (is_doubtful and bidding.has_bid(:you)) {
      outrage = if readings is none { temper(regular).outrage } else { sharp_outrage }
      return :call(if excess > outrage { :utter } else { :plain })
    }
  }

  from = max(standing, safe_bid)
  number = if is_bluffing {
    max(from, safe_bid + 40) + 50 + 10 * rng.below(3)
  } else {
    (from + expected - caution) / 2 / 10 * 10
  }

  :bid(number.clamp(bidding.least_bid(), highest_bid(bidding)))
}

// Until you've bid, a regular leaves a raise for each person still to speak, up to and including
// you. After that, they may bid all who are left.
fn highest_bid(bidding: Bidding) -> Int {
  claim if bidding.spec_has_bid(:you) { result == bidding.waiting }
  claim every seat, person in bidding.players {
    if person == :you and not bidding.spec_has_bid(:you) {
      result == bidding.waiting - 10 * (seat - bidding.bids.size)
    }
  }

  your_seat = bidding.players.find(:you) else panic("there's only a bet while you're waiting")
  bidding.waiting - least_raise * max(your_seat - bidding.bids.size, 0)
}

// News that's been read counts in full, and takes the place of a guess from that person's bids.
fn estimate(regular: Regular, effect: Effect, bidding: Bidding, readings: [Reading] = []) -> Int {
  var known = 0, guessed = 0
  for person in bidding.players {
    if person == regular.person { continue }
    match readings.first_where(reading => reading.person == person) {
      some(reading) => known += worth(reading.outlook)
      none => guessed += hint(bidding, person)
    }
  }

  usual_flow + effect + known + guessed * temper(regular).trust / 100
}

// The news that would explain this person's most hopeful bid, if it was honest. Believing this is
// what lets a regular be bluffed.
fn hint(bidding: Bidding, person: Person) -> Int {
  claim -100 <= result <= 100

  var hints = List<Int>(), from = safe_bid
  for bid in bidding.bids {
    if bid.bidder == person {
      implied = 2 * bid.number - from + caution - usual_flow

      // The least raise may only mean that they didn't dare to call.
      is_grudging = bid.number < from + 2 * least_raise
      hints.push(implied.clamp(-100, if is_grudging { -20 } else { 100 }))
    }

    from = max(bid.number, safe_bid)
  }

  hints.max() else 0
}
