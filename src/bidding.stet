// One light's bidding, and how the bet is judged. Everything here is said aloud, so any player may
// be shown it.
import ./people { Person }
import ./queue { Count }

pub const least_raise = 10

// "At least this many will make the green."
pub data Bid { bidder: Person, number: Count }

// "Utter nonsense" doubles the stake.
pub table Scorn | multiplier: Int {
  plain         | 1
  utter         | 2
}

pub type Move = bid(Int) | call(Scorn)

pub type Refusal =
  | too_low(least: Int)
  | too_high(most: Count)
  | no_room(least: Int, most: Count)
  | nothing_to_call

pub data Bet { bid: Bid, caller: Person, scorn: Scorn }

pub type Players = List<Person> where 2 <= it.size <= 4

pub type Bidding {
  pub readonly players: Players,  // In the order in which they speak.
  pub readonly waiting: Count,
  pub readonly bids: List<Bid> = [],
}
  // The number only goes up, and never past the size of the queue, so the bidding has to end.
  claim every i in 1..@bids.size { @bids[i].number >= @bids[i - 1].number + least_raise }
  claim every bid in @bids { least_raise <= bid.number <= @waiting }
  // Everyone speaks in turn.
  claim are_different(@players)
  claim every i, bid in @bids { bid.bidder == @players[i % @players.size] }

pub spec fn are_different(players: [Person]) -> Bool {
  every a in 0..players.size {
    every b in 0..a { players[a] != players[b] }
  }
}

pub fn Bidding.new(take players: Players, waiting: Count) -> Bidding {
  proved require are_different(players)

  Bidding { players, waiting }
}

pub fn Bidding.turn(self) -> Person { @players[@bids.size % @players.size] }

// The number to beat, which is 0 until somebody opens.
pub fn Bidding.standing_bid(self) -> Count {
  claim result == @spec_standing_bid()

  @bids.last()?.number else 0
}

pub fn Bidding.has_bid(self, person: Person) -> Bool {
  claim result == @spec_has_bid(person)

  @bids.any(bid => bid.bidder == person)
}

// Claims use these in place of the two above, so that a slip in the code can't change them too.
pub spec fn Bidding.spec_standing_bid(self) -> Int { @bids.last()?.number else 0 }

pub spec fn Bidding.spec_has_bid(self, person: Person) -> Bool {
  any bid in @bids { bid.bidder == person }
}

pub fn Bidding.least_bid(self) -> Int { @standing_bid() + least_raise }

pub fn Bidding.can_raise(self) -> Bool { @least_bid() <= @waiting }

// Why a bid is refused if it, or even the least that could be made, is more than are waiting.
fn Bidding.out_of_reach(self) -> Refusal {
  if @can_raise() { :too_high(@waiting) } else { :no_room(@least_bid(), @waiting) }
}

// The bid that a raise comes to. One that's too large to add up is refused like any that's too
// high.
pub fn Bidding.raise_by(self, step: Int) -> Move {
  :bid(step.checked_add(@standing_bid()) else fail @out_of_reach())
}

// Makes a move for the person whose turn it is. A call ends the bidding, and returns the bet.
pub fn Bidding.play(edit self, move: Move) -> Bet? {
  claim if fails { identical(self, old self) }
  claim match move {
    :bid(number) => succeeds == ((old self).spec_standing_bid() + 10 <= number <= @waiting)
    :call(_) => succeeds == (@bids.size > 0)
  }

  // The reason that's given is true of this move. Too high or too low means that another would do.
  spec next = (old self).spec_standing_bid() + 10
  claim if fails Refusal.too_high(most) {
    move is :bid(number) and most == @waiting and next <= most < number
  }

  claim if fails Refusal.too_low(least) {
    move is :bid(number) and least == next and number < least <= @waiting
  }

  claim if fails Refusal.no_room(least, most) {
    move is :bid(_) and least == next and most == @waiting and least > most
  }

  claim if fails Refusal.nothing_to_call { move is :call(_) }

  claim if succeeds { (result is none) == (move is :bid(_)) }
  claim if succeeds and move is :bid(number) {
    @bids == old @bids + [Bid { bidder: (old self).turn(), number }]
  }

  claim if succeeds and result is some(bet) {
    bet.bid == @bids.last() and bet.caller == @turn() and move == :call(bet.scorn)
  }

  // Nobody bets against themselves, or against somebody who isn't playing.
  claim if succeeds and result is some(bet) {
    bet.caller != bet.bid.bidder and @players.has(bet.caller) and @players.has(bet.bid.bidder)
  }

  match move {
    :bid(number) => {
      if number > @waiting or not @can_raise() { fail @out_of_reach() }
      if number < @least_bid() { fail Refusal.too_low(@least_bid()) }
      @bids.push(Bid { bidder: @turn(), number })
      none
    }
    :call(scorn) => {
      bid = @bids.last() else fail Refusal.nothing_to_call
      Bet { bid, caller: @turn(), scorn }
    }
  }
}

pub data Verdict { winner: Person, loser: Person }

pub fn Bet.judge(self, through: Count) -> Verdict {
  claim result.winner == if through >= @bid.number { @bid.bidder } else { @caller }
  claim result.loser == if through >= @bid.number { @caller } else { @bid.bidder }

  if through < @bid.number { return Verdict { winner: @caller, loser: @bid.bidder } }
  Verdict { winner: @bid.bidder, loser: @caller }
}
