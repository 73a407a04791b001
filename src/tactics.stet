// How the regulars bid. Each is given only their own news, what has been said aloud and, in a sharp
// game, what they've read from people's hands.
import random { Rng }
import ./bidding { Bidding, Move, Scorn, least_raise }
import ./habits { Outlook, Reading }
import ./mishaps { Effect }
import ./people { Person, Regular }
import ./traffic { usual_flow }

// The kind of game. Only in a sharp one have the regulars read anybody's hands.
pub type Mode = ordinary | sharp(List<Reading>)

fn Mode.reading_of(self, person: Person) -> Outlook? {
  :sharp(readings) = self else return none
  readings.first_where(reading => reading.person == person)?.outlook
}

// `trust` is the percentage of other people's hints that a regular believes. `patience` is how far
// past their own estimate they'll let a bid go, and past `outrage` they call it utter nonsense.
data Temper { trust: Int, patience: Int, outrage: Int }

table temper(regular: Regular) -> Temper {
  :nurse   => Temper { trust: 55, patience: 10, outrage: 80 }
  :courier => Temper { trust: 35, patience: 15, outrage: 60 }
  :actuary => Temper { trust: 40, patience: 0, outrage: 100 }
}

// In a sharp game, this takes the place of each regular's own `outrage`.
const sharp_outrage = 30

// What the regulars take news to be worth, when they read it from someone's hands.
table worth(outlook: Outlook) -> Int {
  :dire     => -85
  :poor     => -33
  :fair     => 33
  :splendid => 85
}

// Bids below this are so safe that they say nothing, so raises are measured from here.
const safe_bid = usual_flow - 150

// An honest raise goes halfway to this much below the bidder's estimate.
const caution = 40

// An honest bid is rounded down to a multiple of this.
const round_figure = 10

// At each move, a regular's estimate is out by up to this much either way.
const luck = 15

// The extra patience that the courier finds, to get his first bluff in.
const bluffing_nerve = 60

// A bluff raises by one of these, from the standing bid or from `bluff_floor` if that's higher.
const bluff_raises = [50, 60, 70]
const bluff_floor = 490

// This takes a seed, and not the game's generator, because how much is drawn depends on the news.
// With a shared generator, one regular's secret would sway what the others say.
pub fn choose(regular: Regular, effect: Effect, bidding: Bidding, seed: i128, mode: Mode) -> Move {
  require bidding.waiting > usual_flow
  require bidding.has_bid(:you) or bidding.least_bid() <= highest_bid(bidding)

  // A regular only makes moves that the rules allow.
  claim match result {
    :bid(number) => bidding.least_bid() <= number <= highest_bid(bidding)
    :call(_) => bidding.bids.size > 0
  }

  // You get a say at every light.
  claim if result is :call(_) { bidding.spec_has_bid(:you) }

  // With bad news, which is when his lunch is out, the courier's bids are bold, even his opening
  // one. There's always room for 540, since more than 600 are waiting.
  claim if regular is :courier and effect < 0 and result is :bid(number) {
    number >= 540 and number >= min(bidding.spec_standing_bid() + 50, highest_bid(bidding))
  }

  var rng = random.new(seed)
  expected = estimate(regular, effect, bidding, mode) + rng.between(-luck, luck)
  excess = bidding.standing_bid() - expected
  is_bluffing = regular is :courier and effect < 0
  if will_call(regular, bidding, excess, is_bluffing) { return :call(scorn(regular, excess, mode)) }

  number = if is_bluffing { bluff(bidding, edit rng) } else { honest_bid(bidding, expected) }
  :bid(number.clamp(bidding.least_bid(), highest_bid(bidding)))
}

// `excess` is how far the standing bid is over the regular's estimate.
fn will_call(regular: Regular, bidding: Bidding, excess: Int, is_bluffing: Bool) -> Bool {
  // Waiting for your first bid gives you a say at every light. Until then there's room to raise.
  if not bidding.has_bid(:you) { return false }
  if not bidding.can_raise() { return true }

  nerve = if is_bluffing and not bidding.has_bid(regular.person) { bluffing_nerve } else { 0 }
  excess > temper(regular).patience + nerve
}

fn scorn(regular: Regular, excess: Int, mode: Mode) -> Scorn {
  outrage = match mode {
    :ordinary => temper(regular).outrage
    :sharp(_) => sharp_outrage
  }

  if excess > outrage { :utter } else { :plain }
}

fn bluff(bidding: Bidding, edit rng: Rng) -> Int {
  max(bidding.standing_bid(), bluff_floor) + bluff_raises[rng.below(bluff_raises.size)]
}

fn honest_bid(bidding: Bidding, expected: Int) -> Int {
  halfway = (max(bidding.standing_bid(), safe_bid) + expected - caution) / 2
  halfway / round_figure * round_figure
}

// Until you've bid, a regular leaves a raise for each person still to speak, up to and including
// you. After that, they may bid all who are left.
fn highest_bid(bidding: Bidding) -> Int {
  claim if bidding.spec_has_bid(:you) { result == bidding.waiting }
  claim every seat, person in bidding.players {
    if person == :you and not bidding.spec_has_bid(:you) {
      result == bidding.waiting - 10 * (seat - bidding.bids.size)
    }
  }

  if bidding.has_bid(:you) { return bidding.waiting }

  // It's still the first round, so the number of bids so far is the speaker's seat.
  your_seat = bidding.players.find(:you) else panic("there's only a bet while you're waiting")
  still_to_speak = your_seat - bidding.bids.size
  bidding.waiting - least_raise * still_to_speak
}

// News that's been read counts in full, and takes the place of a guess from that person's bids.
fn estimate(regular: Regular, effect: Effect, bidding: Bidding, mode: Mode) -> Int {
  var known = 0, guessed = 0
  for person in bidding.players {
    if person == regular.person { continue }
    match mode.reading_of(person) {
      some(outlook) => known += worth(outlook)
      none => guessed += hint(bidding, person)
    }
  }

  usual_flow + effect + known + guessed * temper(regular).trust / 100
}

// The news that would explain this person's most hopeful bid, if it was honest. Believing this is
// what lets a regular be bluffed.
fn hint(bidding: Bidding, person: Person) -> Int {
  claim -100 <= result <= 100

  var hints = List<Int>(), from = safe_bid
  for bid in bidding.bids {
    if bid.bidder == person {
      implied = 2 * bid.number - from + caution - usual_flow

      // The least raise may only mean that they didn't dare to call.
      is_grudging = bid.number < from + 2 * least_raise
      hints.push(implied.clamp(-100, if is_grudging { -20 } else { 100 }))
    }

    from = max(bid.number, safe_bid)
  }

  hints.max() else 0
}
