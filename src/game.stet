// A game, light by light. It uses no ports, and tells the outside only what everyone could see, as
// events. The secrets are private to this module until they come out in a traffic report.
part game_terms

import random { Rng }
import ./bidding { Bet, Bid, Bidding, Move, Verdict }
import ./habits { Hands, Reading }
import ./mishaps { Deck, Mishap }
import ./people { Person, Regular, as_regular }
import ./queue { Count, Debt, Queue }
import ./tactics { Mode }
import ./traffic { Report, Secret, Secrets, usual_flow }
import ./your_hands { Exposure, Gesture, Habit, PocketRefusal, YourHands, gesture_for }

// The stake grows by this at each light, so habits are cheap to learn and pay off later.
pub const stake_step = 20

// What you can see while the light is red. There's no stake if there's no bet.
pub data Scene {
  light: Int,
  queue: Queue,
  spotted: Mishap,
  hands: List<Hands>,
  stake: Int?,
  warning: Warning? = none,  // Only in a sharp game, and only if there's a bet.
}

// What your hands will do if you bid, and whether the regulars have learned what it means.
pub data Warning { gesture: Gesture, is_known: Bool }

pub data Settlement {
  bet: Bet,
  verdict: Verdict,
  through: Count,
  stake: Int,  // After any doubling.
  paid: Int,   // How much of the stake went on the winner's debt.
  gained: Int,
  lost: Int,
  new_debt: Debt?,  // All that the loser now owes, if that grew.
}

pub type Event =
  | red(Scene)
  | shown(Gesture)
  | bid(Bid)
  | call(Bet)
  | green(Report)
  | settled(Settlement)
  | learned(Habit)
  | crossed(Person)

pub type Phase = between_lights | your_turn(Bidding) | over

pub type Game {
  pub readonly is_sharp: Bool,  // Whether the regulars read hands too.
  pub readonly queue: Queue = Queue.new(),
  pub readonly phase: Phase = :between_lights,
  pub readonly your_hands: YourHands = YourHands.new(),
  light: Int = 1,  // Between lights, this is the next one.
  secrets: Secrets = [],
  deck: Deck = Deck.new(),
  rng: Rng,
}
  claim (@phase is :over) == not @queue.is_waiting(:you)
  claim if @phase is :your_turn(bidding) {
    bidding.turn() == :you and is_among(bidding, @queue) and are_dealt_to(@secrets, @queue)
  }
  // Every green takes at least 120, so there are at most 42 lights.
  claim @light >= 1 and (@phase is :over or @queue.crossed >= 120 * (@light - 1))
  // So no stake reaches 2,000, and a debt can't overflow.
  claim every person: Person { @queue.debt(person) <= 2000 * (@light - 1) }
  // Your hands never lie. They're only seen or hidden during the bidding of a sharp game.
  claim if @your_hands.exposure is :shown(gesture) { @is_your_gesture(gesture) }
  claim @your_hands.exposure is :unseen or (@is_sharp and @phase is :your_turn(_))
  // In a sharp game, you can't have bid without showing them or pocketing them.
  claim if @is_sharp and @phase is :your_turn(bidding) and @your_hands.exposure is :unseen {
    not bidding.spec_has_bid(:you)
  }

pub fn Game.new(seed: Int, is_sharp: Bool = false) -> Game {
  claim result.is_sharp == is_sharp
  claim result.your_hands.pockets_left == 2 and result.your_hands.learned.is_empty()

  Game { is_sharp, rng: random.new(seed) }
}

// Starts the next light, and plays until it's your turn or the light has changed.
pub fn Game.next_light(edit self) -> List<Event> {
  require @phase is :between_lights

  claim terminates
  claim never panics
  claim @light == old @light + if @phase is :your_turn(_) { 0 } else { 1 }
  claim are_dealt_to(@secrets, old @queue)
  claim result.first() is some(:red(scene))
    and scene.light == old @light
    and scene.queue == old @queue
    and @secrets.has(Secret { holder: :you, mishap: scene.spotted })
    and if is_bet_due(old @queue) {
      scene.stake == 20 * old @light
    } else {
      scene.stake is none and @phase is not :your_turn(_)
    }

  // At every light with a bet you get a turn, and that first turn has room to raise.
  claim if result.first() is some(:red(scene)) and scene.stake is not none {
    @phase is :your_turn(bidding) and bidding.spec_standing_bid() + 10 <= @queue.waiting
  }

  claim if result.first() is some(:red(scene)) and scene.stake is not none {
    @are_true_hands(scene.hands, (old @queue).still_waiting())
  }

  claim every event in result { @is_true_event(event, old self) }
  claim @tells_all_bidding(result, [], old @queue)
  claim @ends_light_fairly(result, old @queue)
  claim @keeps_track_of_hands(result, :unseen, old self) and shows_nothing(result)
  claim result.first() is some(:red(scene))
    and (scene.warning is not none) == (@is_sharp and scene.stake is not none)
    and if scene.warning is some(warning) {
      @is_your_gesture(warning.gesture)
        and warning.is_known == (old @your_hands).learned.has(warning.gesture.habit)
    }

  players = @queue.still_waiting()
  @secrets = players.map(holder => Secret { holder, mishap: @deck.draw(edit @rng) })
  prove every person in players {
    any secret in @secrets { secret.holder == person }
  }

  // If the usual flow would take everybody, there's nothing to bet on.
  has_bet = players.size >= 2 and @queue.waiting > usual_flow
  hands = if has_bet { @watch_regulars(players) } else { [] }
  stake = if has_bet { some(@stake()) } else { none }
  spotted = @spotted_by(:you)
  warning = if has_bet and @is_sharp { some(@warning()) } else { none }
  scene = Scene { light: @light, queue: @queue, spotted, hands, stake, warning }

  sequel = if has_bet {
    @let_regulars_speak(Bidding.new(players, @queue.waiting))
  } else {
    @turn_green(none)
  }

  [Event.red(scene)] + sequel
}

// Makes your move, and plays until it's your turn again or the light has changed.
pub fn Game.play(edit self, move: Move) -> List<Event> {
  require @phase is :your_turn(_)

  // A move that's refused costs you nothing, not even your turn.
  claim if fails { identical(self, old self) }
  claim old @phase is :your_turn(bidding)
    and succeeds == match move {
      :bid(number) => bidding.spec_standing_bid() + 10 <= number <= old @queue.waiting
      :call(_) => bidding.bids.size > 0
    }

  // Any other move brings the end nearer, since the number only goes up until the light changes.
  claim terminates
  claim never panics
  claim if succeeds and old @phase is :your_turn(earlier) {
    if @phase is :your_turn(later) {
      @light == old @light and later.bids.size > earlier.bids.size
    } else {
      @light == old @light + 1
    }
  }

  claim @secrets == old @secrets
  claim if succeeds {
    every event in result { @is_true_event(event, old self) }
  }

  claim if succeeds and old @phase is :your_turn(bidding) {
    @tells_all_bidding(result, bidding.bids, old @queue)
  }

  claim if succeeds { @ends_light_fairly(result, old @queue) }

  // Your move is made as you gave it. Only your hands may come before it.
  spec do_hands_show = old @is_sharp and move is :bid(_) and old @your_hands.exposure is :unseen
  claim if succeeds {
    match move {
      :bid(number) => result.get(if do_hands_show { 1 } else { 0 }) is some(:bid(bid))
        and bid.bidder == :you
        and bid.number == number
      :call(scorn) =>
        result.first() is some(:call(bet)) and bet.caller == :you and bet.scorn == scorn
    }
  }

  // Your hands show once, with your first bid that's accepted, unless they're in your pockets.
  claim if succeeds {
    if do_hands_show {
      result.first() is some(:shown(gesture))
        and shows_nothing(result[1..])
        and @keeps_track_of_hands(result, :shown(gesture), old self)
    } else {
      shows_nothing(result) and @keeps_track_of_hands(result, old @your_hands.exposure, old self)
    }
  }

  :your_turn(so_far) = @phase else panic("it's your turn")
  var bidding = so_far, events = List<Event>()
  sequel = match speak(edit bidding, move, edit events) {
    some(bet) => @turn_green(bet)
    none => {
      if @show_your_hands() is some(gesture) { events.insert(0, :shown(gesture)) }
      @let_regulars_speak(bidding)
    }
  }

  events + sequel
}

// Hides your hands until the light changes. It's still your turn.
pub fn Game.pocket_hands(edit self) {
  require @is_sharp and @phase is :your_turn(_)

  claim @is_same_but_for_hands(old self)
  claim if fails { identical(self, old self) }
  claim never panics

  // This alone hides them, and each time uses up one of the two.
  spec hands = old @your_hands
  claim succeeds == (hands.exposure is :unseen and hands.pockets_left > 0)
  claim if succeeds {
    @your_hands.exposure is :pocketed
      and @your_hands.pockets_left == hands.pockets_left - 1
      and @your_hands.learned == hands.learned
  }

  claim if fails PocketRefusal.already_hidden { hands.exposure is :pocketed }
  claim if fails PocketRefusal.already_seen { hands.exposure is :shown(_) }
  claim if fails PocketRefusal.none_left { hands.exposure is :unseen }

  @your_hands.pocket()
}

fn speak(edit bidding: Bidding, move: Move, edit events: List<Event>) -> Bet? {
  bet = bidding.play(move)
  events.push(match bet {
    some(called) => :call(called)
    none => :bid(bidding.bids.last() else panic("a bid was just made"))
  })

  bet
}

fn Game.stake(self) -> Int { stake_step * @light }

fn Game.spotted_by(self, person: Person) -> Mishap {
  claim @secrets.has(Secret { holder: person, mishap: result })

  @secrets.first_where(secret => secret.holder == person)?.mishap
    else panic("everyone who is waiting has a secret")
}

fn Game.watch_regulars(edit self, players: [Person]) -> List<Hands> {
  claim @are_true_hands(result, players)

  players
    .filter_map(person => as_regular(person))
    .map(regular => habits.watch(regular, @spotted_by(regular.person).effect, edit @rng))
}

fn Game.your_gesture(self) -> Gesture { gesture_for(@spotted_by(:you).effect) }

fn Game.warning(self) -> Warning {
  gesture = @your_gesture()
  Warning { gesture, is_known: @your_hands.learned.has(gesture.habit) }
}

// Your bid has been accepted. Returns what your hands are seen to do, if anything.
fn Game.show_your_hands(edit self) -> Gesture? {
  proved require @phase is :your_turn(_)

  gesture = @your_gesture()
  if @is_sharp and @your_hands.show(gesture) { gesture } else { none }
}

// The kind of game, with what the regulars can read from the hands at this light.
fn Game.mode(self) -> Mode {
  claim @reads_fairly(result)

  if not @is_sharp { return :ordinary }
  :sharp(@secrets.filter_map(secret => @read_hands_of(secret)))
}

// The regulars know each other's habits, so they read each other from the first light.
fn Game.read_hands_of(self, secret: Secret) -> Reading? {
  outlook = if secret.holder is :you {
    try @your_hands.reading()
  } else {
    habits.outlook(secret.mishap.effect)
  }

  Reading { person: secret.holder, outlook }
}

fn Game.let_regulars_speak(edit self, take bidding: Bidding) -> List<Event> {
  proved require is_among(bidding, @queue)
    and are_dealt_to(@secrets, @queue)
    and @phase is not :over
  proved require bidding.spec_has_bid(:you) or leaves_you_room(bidding)
  proved require if @is_sharp and @your_hands.exposure is :unseen { not bidding.spec_has_bid(:you) }

  claim @light == old @light + if @phase is :your_turn(_) { 0 } else { 1 }
  claim every event in result { @is_true_event(event, old self) }
  claim if not (old bidding).spec_has_bid(:you) {
    @phase is :your_turn(later) and later.can_raise()
  }

  claim @tells_all_bidding(result, old bidding.bids, old @queue)
  claim @ends_light_fairly(result, old @queue)
  claim @keeps_track_of_hands(result, old @your_hands.exposure, old self) and shows_nothing(result)

  // The regulars don't peek. Each move is chosen from the speaker's own secret, what has been said
  // aloud and what they can read from hands, and is then made as it was chosen.
  claim before tactics.choose(regular, effect, said, _, seen) {
    regular.person == said.turn() and (old self).reads_fairly(seen) and any secret in old @secrets {
      secret.holder == regular.person and secret.mishap.effect == effect
    }
  }

  claim before Bidding.play(said, move) {
    last tactics.choose(_, _, heard, _, _) returned chosen and heard == said and chosen == move
  }

  mode = @mode()
  var events = List<Event>()
  while as_regular(bidding.turn()) is some(regular) {
    decreases bidding.waiting - bidding.spec_standing_bid()
    invariant every event in events { event is :bid(_) }
    invariant bidding.bids == old bidding.bids + bids_in(events)
    invariant bidding.players.has(:you)
    invariant bidding.spec_has_bid(:you) == (old bidding).spec_has_bid(:you)
    invariant bidding.spec_has_bid(:you) or leaves_you_room(bidding)

    effect = @spotted_by(regular.person).effect
    move = tactics.choose(regular, effect, bidding, @rng.next(), mode)
    bet = speak(edit bidding, move, edit events) catch _ { panic("a regular's moves are legal") }
    if bet is some(made) {
      // The call comes last, and is on the last bid that was announced.
      prove every at, event in events {
        if event is :call(called) { at == events.size - 1 and called == made }
      }

      prove made.bid == (old bidding.bids + bids_in(events)).last()
      return events + @turn_green(bet)
    }
  }

  @phase = :your_turn(bidding)
  events
}

// The bet is settled as the queue rolls forward, so even the last one can decide who crosses first.
fn Game.turn_green(edit self, bet: Bet?) -> List<Event> {
  proved require @phase is not :over
  proved require if bet is some(made) {
    made.caller != made.bid.bidder
      and @queue.is_waiting(made.caller)
      and @queue.is_waiting(made.bid.bidder)
  }

  // The report that goes out is about this light's secrets, and its total is how many cross.
  claim result.first() is some(:green(report))
    and report.secrets == old @secrets
    and @queue.crossed == old @queue.crossed + report.through
  claim if bet is some(made) {
    result.get(1) is some(:settled(settlement)) and settlement.bet == made
  }

  claim every event in result { @is_true_event(event, old self) and event is not :call(_) }
  claim bids_in(result).size == 0
  claim every person: Person {
    if (old @queue).is_waiting(person) and not @queue.is_waiting(person) {
      crossings_in(result).has(person)
    }
  }

  claim @phase is not :your_turn(_) and @light == old @light + 1
  claim @keeps_track_of_hands(result, old @your_hands.exposure, old self) and shows_nothing(result)

  report = Report.new(@secrets, @queue.waiting)
  var events: List<Event> = [:green(report)]
  if bet is some(made) {
    events.push(:settled(settle(edit @queue, made, report.through, @stake())))
  }

  if @your_hands.end_light() is some(habit) { events.push(:learned(habit)) }

  // What's learned comes after the outcome. Saying so here spares the prover a long search.
  prove if bet is some(made) {
    events.size >= 2 and events[1] is :settled(settlement) and settlement.bet == made
  }

  hopefuls = @queue.still_waiting()
  @queue.let_through(report.through)
  across = hopefuls.filter(person => not @queue.is_waiting(person))
  events.append(across.map(person => Event.crossed(person)))
  prove crossings_in(events) == across

  @light += 1
  @phase = if @queue.is_waiting(:you) { :between_lights } else { :over }
  events
}

fn settle(edit queue: Queue, bet: Bet, through: Count, plain_stake: Int) -> Settlement {
  claim result.verdict == bet.judge(through)
  claim result.gained
    == (old queue).position(result.verdict.winner) - queue.position(result.verdict.winner)
  claim result.lost
    == queue.position(result.verdict.loser) - (old queue).position(result.verdict.loser)
  claim result.gained >= 0 and result.lost >= 0
  claim queue.crossed == old queue.crossed

  verdict = bet.judge(through)
  before = queue
  stake = plain_stake * bet.scorn.multiplier
  queue.settle(verdict.winner, verdict.loser, stake)
  paid = before.debt(verdict.winner) - queue.debt(verdict.winner)
  gained = before.position(verdict.winner) - queue.position(verdict.winner)
  lost = queue.position(verdict.loser) - before.position(verdict.loser)
  debt = queue.debt(verdict.loser)
  new_debt = if debt > before.debt(verdict.loser) { some(debt) } else { none }
  Settlement { bet, verdict, through, stake, paid, gained, lost, new_debt }
}
