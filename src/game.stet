// A game, light by light. It uses no ports, and tells the outside only what everyone could see, as
// events. The secrets are private to this module until they come out in a traffic report.
import random { Rng }
import ./bidding { Bet, Bid, Bidding, Move, Verdict }
import ./habits { Hands }
import ./mishaps { Deck, Mishap }
import ./people { Person, as_regular }
import ./queue { Count, Queue }
import ./tactics
import ./traffic { Report, Secret, Secrets, usual_flow }

// The stake grows by this at each light, so habits are cheap to learn and pay off later.
pub const stake_step = 20

// What you can see while the light is red. There's no stake if there's no bet.
pub data Scene { light: Int, queue: Queue, spotted: Mishap, hands: List<Hands>, stake: Int? }

pub data Settlement { bet: Bet, verdict: Verdict, through: Count, gained: Int, lost: Int }

pub type Event =
  | red(Scene)
  | bid(Bid)
  | call(Bet)
  | green(Report)
  | settled(Settlement)
  | crossed(Person)

pub type Phase = between_lights | your_turn(Bidding) | over

pub type Game {
  pub readonly queue: Queue = Queue.new(),
  pub readonly phase: Phase = :between_lights,
  light: Int = 0,
  secrets: Secrets = [],
  deck: Deck = Deck.new(),
  rng: Rng,
}

pub fn Game.new(seed: Int) -> Game { Game { rng: random.new(seed) } }

// Starts the next light, and plays until it's your turn or the light has changed.
pub fn Game.next_light(edit self) -> List<Event> {
  require @phase is :between_lights

  @light += 1
  players = @queue.still_waiting()
  @secrets = players.map(holder => Secret { holder, mishap: @deck.draw(edit @rng) })

  // If the usual flow would take everybody, there's nothing to bet on.
  has_bet = players.size >= 2 and @queue.waiting > usual_flow
  hands = if has_bet { @watch_regulars(players) } else { [] }
  stake = if has_bet { some(@stake()) } else { none }
  scene = Scene { light: @light, queue: @queue, spotted: @spotted_by(:you), hands, stake }

  var events: List<Event> = [:red(scene)]
  if has_bet {
    @let_regulars_speak(Bidding.new(players, @queue.waiting), edit events)
  } else {
    @turn_green(none, edit events)
  }

  events
}

// Makes your move, and plays until it's your turn again or the light has changed.
pub fn Game.play(edit self, move: Move) -> List<Event> {
  require @phase is :your_turn(_)

  // A move that's refused costs you nothing, not even your turn.
  claim if fails { identical(self, old self) }

  :your_turn(so_far) = @phase else panic("it's your turn")
  var bidding = so_far, events = List<Event>()
  match speak(edit bidding, move, edit events) {
    some(bet) => @turn_green(bet, edit events)
    none => @let_regulars_speak(bidding, edit events)
  }

  events
}

fn speak(edit bidding: Bidding, move: Move, edit events: List<Event>) -> Bet? {
  bet = bidding.play(move)
  events.push(match bet {
    some(called) => :call(called)
    none => :bid(bidding.bids.last() else panic("a bid was just made"))
  })

  bet
}

fn Game.stake(self) -> Int { stake_step * @light }

fn Game.spotted_by(self, person: Person) -> Mishap {
  claim @secrets.has(Secret { holder: person, mishap: result })

  @secrets.first_where(secret => secret.holder == person)?.mishap
    else panic("everyone who is waiting has a secret")
}

fn Game.watch_regulars(edit self, players: [Person]) -> List<Hands> {
  players
    .filter_map(person => as_regular(person))
    .map(regular => habits.watch(regular, @spotted_by(regular.person).effect, edit @rng))
}

fn Game.let_regulars_speak(edit self, take bidding: Bidding, edit events: List<Event>) {
  while as_regular(bidding.turn()) is some(regular) {
    move = tactics.choose(regular, @spotted_by(regular.person).effect, bidding, edit @rng)
    bet = speak(edit bidding, move, edit events) catch _ { panic("a regular's moves are legal") }
    if bet is not none {
      @turn_green(bet, edit events)
      return
    }
  }

  @phase = :your_turn(bidding)
}

// The bet is settled as the queue rolls forward, so even the last one can decide who crosses first.
fn Game.turn_green(edit self, bet: Bet?, edit events: List<Event>) {
  // The report that goes out is about this light's secrets, and its total is how many cross.
  claim events.get(old events.size) is some(:green(report))
    and report.secrets == old @secrets
    and @queue.crossed == old @queue.crossed + report.through

  report = Report.new(@secrets, @queue.waiting)
  events.push(:green(report))
  if bet is some(made) {
    events.push(:settled(settle(edit @queue, made, report.through, @stake())))
  }

  hopefuls = @queue.still_waiting()
  @queue.let_through(report.through)
  events.append(
    hopefuls.filter(person => not @queue.is_waiting(person)).map(person => Event.crossed(person))
  )
  @phase = if @queue.is_waiting(:you) { :between_lights } else { :over }
}

fn settle(edit queue: Queue, bet: Bet, through: Count, stake: Int) -> Settlement {
  claim result.verdict == bet.judge(through)
  claim result.gained
    == (old queue).position(result.verdict.winner) - queue.position(result.verdict.winner)
  claim result.lost
    == queue.position(result.verdict.loser) - (old queue).position(result.verdict.loser)
  claim result.gained >= 0 and result.lost >= 0
  claim queue.crossed == old queue.crossed

  verdict = bet.judge(through)
  before = queue
  queue.settle(verdict.winner, verdict.loser, stake * bet.scorn.multiplier)
  gained = before.position(verdict.winner) - queue.position(verdict.winner)
  lost = queue.position(verdict.loser) - before.position(verdict.loser)
  Settlement { bet, verdict, through, gained, lost }
}
