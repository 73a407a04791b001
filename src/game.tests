import ./bidding { Scorn }

type Step = raise(u8) | bid(Int) | call(Scorn)

// Plays these steps, and then calls or bids the least until the game ends.
fn play_out(seed: Int, is_sharp: Bool, steps: [Step], check: fn(Game, Game, [Event])) {
  var game = Game.new(seed, is_sharp), turns = 0
  while game.phase is not :over {
    before = game
    var events = List<Event>()
    if before.phase is :your_turn(bidding) {
      expect bidding.turn() == :you
      move: Move = match steps.get(turns) {
        some(:raise(extra)) => :bid(bidding.least_bid() + Int(extra))
        some(:bid(number)) => :bid(number)
        some(:call(scorn)) => :call(scorn)
        none => if bidding.bids.is_empty() { :bid(500) } else { :call(:plain) }
      }

      turns += 1
      events = game.play(move) catch _ { [] }
    } else {
      events = game.next_light()
    }

    check(before, game, events)
  }

  expect not game.queue.is_waiting(:you)
}

test "in any game, the reports add up and bets go to whoever was right" (
  seed: Int,
  is_sharp: Bool,
  steps: List<Step>,
) {
  var crossed = 0, through = 0, light = 0, across = List<Person>()
  play_out(seed, is_sharp, steps, (before, after, events) => {
    for event in events {
      match event {
        :red(scene) => light = scene.light
        :green(report) => {
          expect report.secrets.map(secret => secret.holder) == before.queue.still_waiting()
          through = min(600 + report.secrets.sum(secret => secret.mishap.effect), 5000 - crossed)
          crossed += through
        }
        :settled(Settlement { bet, .. }) => {
          (winner, loser) = if through >= bet.bid.number {
            (bet.bid.bidder, bet.caller)
          } else {
            (bet.caller, bet.bid.bidder)
          }

          var expected = before.queue
          expected.settle(winner, loser, light * if bet.scorn is :utter { 40 } else { 20 })
          expected.let_through(through)
          expect after.queue == expected
        }
        :crossed(person) => across.push(person)
        :shown(_) | :bid(_) | :call(_) | :learned(_) => {}
      }
    }

    expect (after.queue.crossed, after.queue.waiting) == (crossed, 5000 - crossed)
    expect across == after.queue.order().filter(person => not after.queue.is_waiting(person))
  })
}

test "in any game, you're shown your own secret, and hands that follow the others'" (
  seed: Int,
  is_sharp: Bool,
  steps: List<Step>,
) {
  var scene: Scene? = none
  play_out(seed, is_sharp, steps, (_, _, events) => {
    for event in events {
      if event is :red(shown) { scene = shown }
      :green(report) = event else continue
      seen = scene else panic("red comes before green")
      expect report.secrets.has(Secret { holder: :you, mishap: seen.spotted })
      expect seen.hands.size == if seen.stake is none { 0 } else { report.secrets.size - 1 }
      for hands in seen.hands {
        secret = report.secrets.first_where(secret => secret.holder == hands.regular.person)
          else panic("only those who are waiting have hands on show")
        var rng = random.new(0)
        expect hands.tell == habits.watch(hands.regular, secret.mishap.effect, edit rng).tell
      }
    }
  })
}

// What the regulars say before your turn, if these are the secrets in the order of speaking.
fn opening_bids(seed: Int, spotted: [Mishap; 4], is_sharp: Bool = false) -> List<Event> {
  var game = Game.new(seed, is_sharp)
  players = game.queue.order()
  game.secrets = List.filled_by(4, at => Secret { holder: players[at], mishap: spotted[at] })
  game.let_regulars_speak(Bidding.new(players, 5000))
}

test "no regular's bid depends on the secret of anyone who has yet to speak" (
  seed: Int,
  spotted: [Mishap; 4],
  other: Mishap,
) {
  changed = each(1..4)
  var swapped = spotted
  swapped[changed] = other
  expect opening_bids(seed, spotted)[..changed] == opening_bids(seed, swapped)[..changed]
}

test "the nurse answers the courier's bid in the same way, whether or not it was a bluff" {
  var compared = 0
  for seed in 0..100 {
    [_, bluff, answer] =
      opening_bids(seed, [:oil, :cello, :tailwind, :lace]) else panic("three bid")
    honest = opening_bids(seed, [:oil, :nuns, :tailwind, :lace])
    if honest[1] != bluff { continue }
    expect honest[2] == answer
    compared += 1
  }

  expect compared >= 10
}

test "in a sharp game, the actuary opens on what he reads in the others' hands" (seed: Int) {
  [:bid(high), ..] = opening_bids(seed, [:oil, :nuns, :tailwind, :lace], true) else panic("he bid")
  [:bid(low), ..] = opening_bids(seed, [:oil, :cello, :geese, :lace], true) else panic("he bid")
  expect high.number - low.number >= 160
}

fn is_said_by(person: Person, event: Event) -> Bool {
  match event {
    :bid(bid) => bid.bidder == person
    :call(bet) => bet.caller == person
    else => false
  }
}

// These were told in two games that differ only in this person's secret. They have to agree until
// the light changes, or until that person says something different. Your own moves are chosen by
// the test, so you never do.
fn expect_secret_kept(holder: Person, told: [Event], twin_told: [Event]) {
  for at, event in told {
    twin = twin_told[at]
    if event is :green(_) and twin is :green(_) { return }
    if event != twin and is_said_by(holder, event) and is_said_by(holder, twin) { return }
    expect event == twin
  }

  expect told.size == twin_told.size
}

fn least_move(bidding: Bidding) -> Move {
  if bidding.can_raise() { :bid(bidding.least_bid()) } else { :call(:plain) }
}

// Returns the most bids that had been made at any of your turns.
fn swap_secrets_at_every_turn(seed: Int, steps: [Step]) -> Int {
  var most_bids = 0
  play_out(seed, false, steps, (game, _, _) => {
    :your_turn(bidding) = game.phase else return
    most_bids = max(most_bids, bidding.bids.size)
    move = least_move(bidding)
    for at, secret in game.secrets {
      for other in [Mishap.cello, :racing_club] {
        var original = game, twin = game
        twin.secrets[at].mishap = other
        expect_secret_kept(secret.holder, original.play(move), twin.play(move))
      }
    }
  })

  most_bids
}

test "at any turn of any game, nothing that's said depends on another's secret" (
  seed: Int,
  steps: List<Step>,
) {
  _ = swap_secrets_at_every_turn(seed, steps)
}

test "secrets are still kept when the bidding is long" {
  least_raises = List.filled(100, Step.raise(0))
  longest = List.filled_by(100, seed => swap_secrets_at_every_turn(seed, least_raises))
  expect longest.any(bids => bids >= 16)
}

// Plays the next light with these secrets, in the order of speaking, while you raise by the least.
// It leaves out what may depend on this person's secret: their hands, and the sight that you're
// shown if it's yours.
fn light_apart_from(
  person: Person,
  take game: Game,
  spotted: [Mishap],
  is_hiding: Bool = false,
) -> List<Event> {
  game.deck = Deck.new(spotted.reversed())
  var events = game.next_light()
  if is_hiding and game.phase is :your_turn(_) { game.pocket_hands() }
  while game.phase is :your_turn(bidding) { events += game.play(least_move(bidding)) }

  :red(scene) = edit events[0] else panic("a light starts red")
  scene.hands.retain(hands => hands.regular.person != person)
  if person is :you {
    scene.spotted = :lace
    scene.warning = none
    events.retain(event => event is not :shown(_))
  }

  events
}

test "from the deal onward, a secret changes only what its holder sees, does and says" (
  seed: Int,
  steps: List<Step>,
  spotted: [Mishap; 4],
  other: Mishap,
) {
  play_out(seed, false, steps, (game, _, _) => {
    if game.phase is not :between_lights { return }
    for at, person in game.queue.still_waiting() {
      var swapped = spotted
      swapped[at] = other
      told = light_apart_from(person, game, spotted)
      expect_secret_kept(person, told, light_apart_from(person, game, swapped))
    }
  })
}

// Generated secrets are seldom so alike that their holder says the same for both.
test "a secret is still kept after its holder has spoken, whatever it's swapped for" {
  at = each(0..4)
  for seed in 0..50 {
    var rng = random.new(seed)
    game = Game.new(seed)
    person = game.queue.order()[at]
    spotted = rng.sample(Mishap.all, 4)
    told = light_apart_from(person, game, spotted)
    for other in Mishap.all {
      var swapped = copy spotted
      swapped[at] = other
      expect_secret_kept(person, told, light_apart_from(person, game, swapped))
    }
  }
}

fn look_alike(one: Mishap, other: Mishap) -> Bool {
  (one.effect > 0) == (other.effect > 0) and (one.effect.abs() >= 60) == (other.effect.abs() >= 60)
}

// Calls `check` before each light of a sharp game, with secrets to deal there. It also says whether
// the regulars have yet seen your hands on good news, and on bad.
fn before_sharp_lights(seed: Int, check: fn(Game, [Mishap], Set<Bool>)) {
  var rng = random.new(seed), seen = Set<Bool>(), is_good = false
  least_raises = List.filled(100, Step.raise(0))
  play_out(seed, true, least_raises, (game, _, events) => {
    if game.phase is :between_lights { check(game, rng.sample(Mishap.all, 4), seen) }
    for event in events {
      if event is :red(scene) { is_good = scene.spotted.effect > 0 }
      if event is :bid(bid) and bid.bidder is :you { seen.add(is_good) }
    }
  })
}

test "while the regulars can't read you, your secret makes no difference to their moves" {
  is_hiding = each(false, true)
  var compared = 0
  for seed in 0..30 {
    before_sharp_lights(seed, (game, spotted, seen) => {
      at = game.queue.still_waiting().find(:you) else panic("you're waiting")
      var plays = List<List<Event>>()
      for yours in Mishap.all.filter(mishap => is_hiding or not seen.has(mishap.effect > 0)) {
        var swapped = copy spotted
        swapped[at] = yours
        plays.push(light_apart_from(:you, game, swapped, is_hiding))
        expect_secret_kept(:you, plays[0], plays[plays.size - 1])
        compared += 1
      }
    })
  }

  expect compared >= 1000
}

test "reading anyone tells the regulars only good or bad, and large or small" {
  for seed in 0..30 {
    before_sharp_lights(seed, (game, spotted, _) => {
      for at, person in game.queue.still_waiting() {
        told = light_apart_from(person, game, spotted)
        for other in Mishap.all.filter(mishap => look_alike(mishap, spotted[at])) {
          var swapped = copy spotted
          swapped[at] = other
          expect_secret_kept(person, told, light_apart_from(person, game, swapped))
        }
      }
    })
  }
}

// Whole games seldom have a bet with so few waiting that the regulars could bid them all.
test "however short the queue, and wherever you are in it, you get a turn and may raise" (
  seed: Int,
  is_sharp: Bool,
  spare: u8,
) {
  var game = Game.new(seed, is_sharp)
  for _ in 0..each(0..4) { game.queue.settle(:you, :nurse, 1) }
  game.queue.let_through(5000 - 601 - Int(spare))
  _ = game.next_light()
  expect game.phase is :your_turn(_)
  if game.phase is :your_turn(bidding) { _ = game.play(:bid(bidding.waiting)) }
}

test "nobody bets if the usual flow would take everybody" {
  var game = Game.new(1)
  game.queue.let_through(4400)
  expect game.next_light() is [:red(Scene { stake: none, .. }), :green(_), ..]
}

test "you don't bet against yourself once the regulars have gone" {
  var game = Game.new(1)
  for regular in [Person.nurse, :courier, :actuary] { game.queue.settle(regular, :you, 2000) }
  game.queue.let_through(3500)
  expect game.next_light() is [:red(Scene { stake: none, .. }), :green(_)]
}
