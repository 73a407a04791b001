// A referee follows whole games on the screen, and checks what's printed against the rules in
// SPEC.md, NOTES.md and README.md. It knows only what was typed and printed. It keeps a queue of
// its own, and calls none of the game's rules or wording, so a slip there can't change it too.
import random { Rng }
import ./mishaps { Mishap }
import ./screen { Screen }

table Player | subject: Str {
  you        | "You"
  nurse      | "The nurse"
  courier    | "The courier"
  actuary    | "The actuary"
}

fn Player.does(self, with_you: Str, with_others: Str) -> Text {
  "{@subject} {if self is :you { with_you } else { with_others }}"
}

// What a player who has learned the habits expects to see.
table habit(regular: Player, effect: Int) -> Str? {
  :nurse   | -120..=-60 => "takes her own pulse"
  :nurse   | 1..=59     => "tightens her helmet"
  :nurse   | 60..=120   => "tightens her helmet twice"
  :courier | -120..=-60 => "unwraps a long lunch on a napkin"
  :courier | -59..=-1   => "unwraps a long lunch"
  :courier | 60..=120   => "zips up his bag"
  :actuary | -120..=-60 => "removes and refits his left trouser clip"
  :actuary | -59..=-1   => "adjusts his left trouser clip"
  :actuary | 1..=59     => "adjusts his right trouser clip"
  :actuary | 60..=120   => "removes and refits his right trouser clip"
  :you     | -120..=-60 => "squeeze your brakes hard"
  :you     | -59..=-1   => "squeeze your brakes"
  :you     | 1..=59     => "flex your fingers"
  :you     | 60..=120   => "flex your fingers twice"
  _        | _          => none
}

fn is_habit(gesture: Str) -> Bool {
  Player.all.any(player => [-60, -1, 1, 60].any(effect => habit(player, effect) == gesture))
}

data Note { regular: Player, effect: Int, gestures: List<Text> }
data Bid { bidder: Player, number: Int }
data Call { caller: Player, is_utter: Bool }

// What you do at a turn. A negative step makes a bid that's too low, or one that's too high.
type Action =
  | raise_least
  | raise_beyond_least(i8)
  | raise_too_far_to_add
  | raise_to_beyond_least(i8)
  | raise_by(u8)
  | bare_raise_beyond_bid(i8)
  | bid_short_of_limit(i8)
  | bid(u16)
  | call(is_utter: Bool)
  | pockets
  | mumble
  | ask_queue
  | ask_notes
  | ask_count

// Some things are rare, so the referee records them for a test to check that they came up.
type Rarity =
  | long_bidding
  | no_room_to_raise
  | bid_with_no_room
  | bare_raise_questioned
  | bare_raise_refused_first
  | bare_raise_of_whole_bid
  | call_before_any_bid
  | exact_bid
  | regular_gone
  | queue_ran_out
  | debt_lapsed
  | win_all_paid_out
  | gain_only_from_being_passed
  | pockets_again
  | pockets_too_late
  | pockets_used_up
  | known_habit_hidden

const only_when_sharp: List<Rarity> = [
  :pockets_again,
  :pockets_too_late,
  :pockets_used_up,
  :known_habit_hidden,
]

type Referee {
  screen: Screen,
  is_sharp: Bool,
  actions: Deque<Action>,
  row: List<Player?>,  // All five thousand, with none for a stranger.
  crossed: Int = 0,
  debts: Map<Player, Int> = Map(),
  light: Int = 0,
  bids: List<Bid> = [],
  hands: Map<Player, List<Text>> = Map(),  // The gestures at this light, until it changes.
  news: Int = 0,                           // Your own, at this light.
  are_yours_shown: Bool = false,
  pocketed_at: List<Int> = [],  // The lights at which you hid your hands.
  learned: Set<Text> = Set(),
  notes: List<Note> = [],
  drawn: Set<Mishap> = Set(),
  remarks: Set<Text> = Set(),
  rarities: Set<Rarity> = Set(),
}

// You take these actions in turn, and after that you open with the least bid or call.
fn follow_game(seed: Int, is_sharp: Bool, actions: [Action]) -> Set<Rarity> {
  var row = List<Player?>(), planned = Deque<Action>()
  row.grow_by(4996, none)
  for player in [Player.actuary, :courier, :nurse, :you] { row.push(player) }
  for action in actions { planned.push_back(action) }

  var referee = Referee { screen: Screen.new(seed, is_sharp), is_sharp, actions: planned, row }
  while referee.players().has(:you) { referee.follow_light() }
  referee.read_ending()
  referee.rarities
}

fn Referee.waiting(self) -> Int { 5000 - @crossed }

fn Referee.position(self, player: Player) -> Int { 1 + (@row.find(player) else panic("lost")) }

fn Referee.order(self) -> List<Player> { @row.filter_map(cyclist => cyclist) }

fn Referee.players(self) -> List<Player> { @row[@crossed..].filter_map(cyclist => cyclist) }

fn Referee.debt(self, player: Player) -> Int { @debts.get(player) else 0 }

fn Referee.least_bid(self) -> Int { (@bids.last()?.number else 0) + 10 }

fn Referee.have_you_bid(self) -> Bool { @bids.any(bid => bid.bidder is :you) }

// The most that a regular may bid after these bids.
fn Referee.highest_bid(self, earlier: [Bid]) -> Int {
  if earlier.any(bid => bid.bidder is :you) { return @waiting() }
  still_to_speak =
    @players()[earlier.size + 1..].count(player => @position(player) <= @position(:you))
  @waiting() - 10 * still_to_speak
}

fn Referee.your_gesture(self) -> Str { habit(:you, @news) else panic("{@news} is no news") }

fn Referee.your_habit(self) -> Str {
  if @news > 0 { "flex your fingers" } else { "squeeze your brakes" }
}

fn Referee.is_habit_known(self) -> Bool { @learned.has(@your_habit()) }

fn Referee.follow_light(edit self) {
  expect not @screen.has_ended()
  @screen.read("> Press Enter to wait at the red light.")
  @screen.type_line("notes")
  @read_notes()
  @screen.read("> Press Enter to wait at the red light.")
  @screen.type_line("count")
  @read_count()
  @screen.read("> Press Enter to wait at the red light.")
  @screen.type_line("")
  @light += 1
  @bids.clear()
  @are_yours_shown = false
  players = @players()
  if players.size < 4 { @rarities.add(:regular_gone) }

  @screen.read("--- RED LIGHT {@light} -")
  _ = @screen.read_word()
  @screen.read("The usual flow is 600. You alone have spotted")
  sighting = @screen.read_until("(")
  figure = @screen.read_until(").")
  @news = figure.to_int() else panic("{figure} is no figure")
  call = if @read_offer(players) { some(@follow_bidding(players)) } else { none }

  (secrets, through) = @read_report(players)
  yours = secrets[:you]
  expect sighting == yours.sighting and figure == with_sign(yours.effect)
  for regular, gestures in replace(edit @hands, Map()) {
    @check_habit(Note { regular, effect: secrets[regular].effect, gestures })
  }

  if call is some(made) {
    if @is_sharp { @check_sharp_call(made, secrets) }
    @read_outcome(made, through)
  }

  if @are_yours_shown and not @is_habit_known() {
    @screen.read("The regulars now know what it means when you {@your_habit()}.")
    @learned.add(copy @your_habit())
  }

  @read_crossings(through)
  @read_standings()
  @read_small_talk()
}

// Returns whether there's a bet at this light.
fn Referee.read_offer(edit self, players: [Player]) -> Bool {
  if players.size == 1 {
    @screen.read("There is nobody left to bet with. You think of a number anyway.")
    return false
  }

  if @waiting() <= 600 {
    @screen.read("With only {@waiting()} left, nobody will take a bet.")
    @screen.read("The talking stops, and everyone finds their pedals.")
    return false
  }

  for regular in players.filter(player => player is not :you) {
    @screen.read(regular.subject)
    (first, some(second)) = @screen.read_until(".").cut_text(", then ") else panic("one gesture")
    @hands[regular] = [first, second]
  }

  if @is_sharp {
    @screen.read("If you bid, you will {@your_gesture()}.")
    @screen.read(
      if @is_habit_known() { "They know that one." } else { "They don't know that one yet." }
    )
  }

  @screen.read("The stake is {20 * @light} places.")
  @screen.read("Bidding order: {players.map(player => player.name).join(", ")}.")
  true
}

fn Referee.follow_bidding(edit self, players: [Player]) -> Call {
  loop {
    if @bids.size >= 12 { @rarities.add(:long_bidding) }
    player = players[@bids.size % players.size]
    call = if player is :you { @take_turn() } else { @hear(player) }
    if call is some(made) { return made }
  }
}

fn Referee.hear(edit self, regular: Player) -> Call? {
  @screen.read("{regular.subject}: \"")
  speech = @screen.read_until("\"")
  is_utter = speech.starts_with("Utter nonsense.")
  if is_utter or speech.starts_with("Nonsense.") {
    expect @have_you_bid()
    if is_utter { @screen.read("(Stake doubled.)") }
    return Call { caller: regular, is_utter }
  }

  number = speech.bytes.filter(byte => byte.is_digit()).to_int() else panic("no bid in: {speech}")
  expect @least_bid() <= number <= @highest_bid(@bids)
  @bids.push(Bid { bidder: regular, number })
  none
}

// Unless you make a legal move, it's still your turn afterward.
fn Referee.take_turn(edit self) -> Call? {
  least = @least_bid()
  if @bids.is_empty() {
    @screen.read("> You open. At least how many will make the green?")
  } else if least > @waiting() {
    expect @have_you_bid()
    @rarities.add(:no_room_to_raise)
    @screen.read(`> There's no room to raise. Say "nonsense" or "utter nonsense".`)
  } else {
    @screen.read("> Say {least.with_commas()} or more, \"nonsense\" or \"utter nonsense\".")
  }

  last_resort: Action = if @bids.is_empty() { :raise_least } else { :call(false) }
  match @actions.pop_front() else last_resort {
    :raise_least => @bid("raise", least)
    :raise_beyond_least(step) => @bid("+{max(10 + Int(step), 0)}", least + max(Int(step), -10))
    :raise_too_far_to_add => @bid("raise {Int.max_value()}", Int.max_value())
    :raise_to_beyond_least(step) => @bid("raise to {max(least + step, 0)}", max(least + step, 0))
    :raise_by(step) => @bid("r by {step}", least - 10 + step)
    :bare_raise_beyond_bid(step) => @bare_raise(max(least - 10 + step, 0))
    :bid_short_of_limit(step) => @bid((@waiting() - step).with_commas(), @waiting() - step)
    :bid(number) => @bid("{number}", number)
    :call(is_utter) => return @call(is_utter)
    :pockets => @pocket_hands()
    :mumble => {
      @screen.type_line("")
      @screen.read(`Nobody caught that over the traffic. Type "help" for what you can say.`)
    }
    :ask_queue => {
      @screen.type_line("queue")
      @read_standings()
    }
    :ask_notes => {
      @screen.type_line("notes")
      @read_notes()
    }
    :ask_count => {
      @screen.type_line("count")
      @read_count()
    }
  }

  none
}

fn Referee.pocket_hands(edit self) {
  @screen.type_line("pockets")
  if not @is_sharp {
    @screen.read(`Nobody caught that over the traffic. Type "help" for what you can say.`)
  } else if @pocketed_at.has(@light) {
    @rarities.add(:pockets_again)
    @screen.read("Your hands are already in your pockets.")
  } else if @have_you_bid() {
    @rarities.add(:pockets_too_late)
    @screen.read("Too late. They have seen your hands.")
  } else if @pocketed_at.size == 2 {
    @rarities.add(:pockets_used_up)
    @screen.read("You have done that twice. Somebody has to hold the bicycle.")
  } else {
    if @is_habit_known() { @rarities.add(:known_habit_hidden) }
    @screen.read("You put your hands in your pockets.")
    @screen.read(
      if @pocketed_at.is_empty() { "You can do that once more." } else { "That was the last time." }
    )
    @pocketed_at.push(@light)
  }
}

fn Referee.bid(edit self, line: Str, number: Int) {
  @screen.type_line(line)
  if @least_bid() > @waiting() {
    @rarities.add(:bid_with_no_room)
    @screen.read("The next bid would be at least {@least_bid().with_commas()},")
    @screen.read("and only {@waiting().with_commas()} are left.")
  } else if number > @waiting() {
    @screen.read("There are only {@waiting().with_commas()} cyclists left. People have counted.")
  } else if number < @least_bid() {
    @screen.read("You have to say at least {@least_bid().with_commas()}.")
  } else {
    if @is_sharp and not @are_yours_shown and not @pocketed_at.has(@light) {
      @screen.read("You {@your_gesture()}.")
      @are_yours_shown = true
    }

    @screen.read("You: \"{number.with_commas()}.\"")
    @bids.push(Bid { bidder: :you, number })
  }
}

// You say neither "by" nor "to". Any other refusal comes before the question.
fn Referee.bare_raise(edit self, number: Int) {
  standing = @bids.last()?.number else 0
  is_doubtful = not @bids.is_empty() and number > standing
  is_allowed = @least_bid() <= standing + number <= @waiting()
  if is_doubtful and is_allowed {
    @rarities.add(:bare_raise_questioned)
    @screen.type_line("raise {number}")
    figure = number.with_commas()
    @screen.read("By {figure}, or to {figure}? Say \"raise by {figure}\" or \"raise to {figure}\".")
    return
  }

  if is_doubtful { @rarities.add(:bare_raise_refused_first) }
  if is_allowed and number == standing { @rarities.add(:bare_raise_of_whole_bid) }
  @bid("raise {number}", standing + number)
}

fn Referee.call(edit self, is_utter: Bool) -> Call? {
  @screen.type_line(if is_utter { "utter nonsense" } else { "nonsense" })
  if @bids.is_empty() {
    @rarities.add(:call_before_any_bid)
    @screen.read("Nobody has said anything yet, so it can't be nonsense.")
    return none
  }

  @screen.read(
    if is_utter { `You: "Utter nonsense." (Stake doubled.)` } else { `You: "Nonsense."` }
  )
  Call { caller: :you, is_utter }
}

// Returns what each player had spotted, and how many get through.
fn Referee.read_report(edit self, players: [Player]) -> (Map<Player, Mishap>, Int) {
  @screen.read("The light turns green. TRAFFIC REPORT: 600 The usual flow.")
  var secrets = Map<Player, Mishap>(), room = 600
  for player in players {
    figure = @screen.read_word()
    mishap = Mishap.all.first_where(mishap => with_sign(mishap.effect) == figure)
      else panic("no mishap is worth {figure}")
    @screen.read("{player.name} {mishap.finding}")
    expect not @drawn.has(mishap)
    @drawn.add(mishap)
    secrets[player] = mishap
    room += mishap.effect
  }

  through = min(room, @waiting())
  if through < room {
    @rarities.add(:queue_ran_out)
    @screen.read("{through - room} The supply of cyclists ran out.")
  }

  @screen.read("= {through} Made the green.")
  (secrets, through)
}

// The habit for this news was on show, and no other. A long lunch also means bold bids.
fn Referee.check_habit(edit self, take note: Note) {
  shown = note.gestures.filter(gesture => is_habit(gesture))
  expect shown.size <= 1 and shown.first() == habit(note.regular, note.effect)

  if shown.any(gesture => gesture.contains("long lunch")) {
    var standing = 0
    for at, bid in @bids {
      if bid.bidder is :courier {
        expect bid.number >= min(max(standing + 50, 540), @highest_bid(@bids[..at]))
      }

      standing = bid.number
    }
  }

  @notes.push(note)
}

// A regular who can read everyone has an estimate that's known, but for 15 of luck either way.
fn Referee.check_sharp_call(self, call: Call, secrets: Map<Player, Mishap>) {
  if call.caller is :you or not (@are_yours_shown and @is_habit_known()) { return }
  var estimate = 600
  for player, mishap in secrets {
    as_read = mishap.effect.sign() * if mishap.effect.abs() >= 60 { 85 } else { 33 }
    estimate += if player == call.caller { mishap.effect } else { as_read }
  }

  excess = (@bids.last()?.number else panic("there was nothing to call")) - estimate
  expect if call.is_utter { excess > 30 - 15 } else { excess <= 30 + 15 }
  expect excess > -15 or @least_bid() > @waiting()
}

// The notebook has figures only for lights that have changed.
fn Referee.read_notes(edit self) {
  if @notes.is_empty() {
    @screen.read("Your notebook is blank until a light has changed.")
    return
  }

  for regular in [Player.nurse, :courier, :actuary] {
    @screen.read("{regular.subject}:")
    for note in @notes.sorted_by(note => -note.effect) {
      if note.regular != regular { continue }
      @screen.read("{with_sign(note.effect)} {note.gestures.join(", ")}")
    }

    if @hands.get(regular) is some(gestures) { @screen.read("now {gestures.join(", ")}") }
  }
}

// The count has every figure that no traffic report has had yet.
fn Referee.read_count(edit self) {
  @screen.read("Mishaps that haven't come up yet: {40 - @drawn.size} of 40.")
  for (label, worst, best) in [
    ("Very good", 60, 120),
    ("Good", 1, 59),
    ("Bad", -59, -1),
    ("Very bad", -120, -60),
  ] {
    var figures = List<Text>()
    for effect in reverse worst..=best {
      if Mishap.all.any(mishap => mishap.effect == effect and not @drawn.has(mishap)) {
        figures.push(with_sign(effect))
      }
    }

    @screen.read("{label} {if figures.is_empty() { "none" } else { figures.join(", ") }}")
  }
}

fn Referee.read_outcome(edit self, call: Call, through: Int) {
  Bid { bidder, number } = @bids.last() else panic("there was nothing to call")
  @screen.read("The bid of {number.with_commas()} was")
  if through == number {
    @rarities.add(:exact_bid)
    @screen.read("exactly right, which is considered showing off.")
  } else if through > number {
    @screen.read("good, with {(through - number).with_commas()} to spare.")
  } else {
    @screen.read("nonsense, by {(number - through).with_commas()}.")
  }

  (winner, loser) = if through >= number { (bidder, call.caller) } else { (call.caller, bidder) }
  @read_settlement(winner, loser, @light * if call.is_utter { 40 } else { 20 })
}

fn Referee.read_settlement(edit self, winner: Player, loser: Player, stake: Int) {
  (winner_was, loser_was) = (@position(winner), @position(loser))
  paid = min(@debt(winner), stake)
  @debts[winner] = @debt(winner) - paid
  @move(winner, paid - stake)
  @move(loser, stake)

  if paid > 0 {
    @screen.read("{winner.does("pay", "pays")} off {paid.with_noun("place")}.")
  }

  match winner_was - @position(winner) {
    0 if paid == stake => @rarities.add(:win_all_paid_out)
    0 => @screen.read("{winner.does("win", "wins")}, but can get no nearer the line.")
    gained => {
      if paid == stake { @rarities.add(:gain_only_from_being_passed) }
      @screen.read("{winner.does("are", "is")} waved forward {gained.with_noun("place")}.")
    }
  }

  lost = @position(loser) - loser_was
  @screen.read(match lost {
    0 => "{loser.subject} would slip back, but there is no more back."
    else => "{loser.does("slip", "slips")} back {lost.with_noun("place", "places")}."
  })

  if lost < stake {
    @debts[loser] = @debt(loser) + stake - lost
    @screen.read("{loser.does("now owe", "now owes")} {@debt(loser).with_noun("place")}.")
  }
}

fn Referee.move(edit self, player: Player, places: Int) {
  at = @position(player) - 1
  _ = @row.remove(at)
  @row.insert((at + places).clamp(@crossed, 4999), player)
}

fn Referee.read_crossings(edit self, through: Int) {
  for player in @row[@crossed..@crossed + through].filter_map(cyclist => cyclist) {
    @screen.read("{player.does("cross", "crosses")} the line.")
    if @debt(player) > 0 { @rarities.add(:debt_lapsed) }
    @debts[player] = 0
  }

  @crossed += through
}

fn Referee.read_standings(edit self) {
  @screen.read("{@crossed.with_commas()} have crossed and {@waiting().with_commas()}")
  @screen.read(if @waiting() == 1 { "is waiting." } else { "are waiting." })
  for player in @order() {
    position = @position(player)
    @screen.read(
      if position > @crossed {
        "{player.subject} {nth(position - @crossed)} in the queue"
      } else {
        "{player.subject} crossed {nth(position)}"
      }
    )
    if @debt(player) > 0 { @screen.read(", owing {@debt(player).with_commas()}") }
  }
}

// Only those who are still waiting talk. They never repeat themselves, and stop once you've
// crossed.
fn Referee.read_small_talk(edit self) {
  players = @players()
  if not players.has(:you) { return }
  while players.first_where(player => @screen.is_at("{player.subject}: ")) is some(speaker) {
    @screen.read("{speaker.subject}: \"")
    remark = @screen.read_until("\"")
    expect not @remarks.has(remark)
    @remarks.add(remark)
  }

  expect not @remarks.is_empty()
}

fn Referee.read_ending(edit self) {
  @screen.read(match @order() {
    [:you, ..] => "YOU WIN."
    [first, :you, ..] => "SECOND OF FOUR. Only the {first.name} crossed before you"
    [_, _, :you, last] => "THIRD OF FOUR. You have beaten the {last.name}"
    else => "LAST OF FOUR."
  })

  rest = @screen.read_rest()
  expect not rest.contains(">") and @screen.has_ended()
  expect rest.ends_with("(They were going easy on you. Try --sharp.)")
    == (@order()[0] is :you and not @is_sharp)
}

fn with_sign(number: Int) -> Text { "{if number < 0 { "-" } else { "+" }}{number.abs()}" }

fn nth(number: Int) -> Text {
  is_plain = 11 <= number % 100 <= 13 or number % 10 > 3
  number.with_commas() + if is_plain { "th" } else { ["th", "st", "nd", "rd"][number % 10] }
}

test "whatever you do, the screen shows a game that keeps the rules" (
  seed: Int,
  is_sharp: Bool,
  actions: List<Action>,
) {
  _ = follow_game(seed, is_sharp, actions)
}

// Mostly the least raise, which makes the bidding last.
fn patient_action(edit rng: Rng) -> Action {
  match rng.below(26) {
    0 | 1 => :call(rng.chance(0.5))
    2 | 3 => :raise_beyond_least(i8(rng.between(-2, 25)))
    4 => :bid_short_of_limit(i8(rng.between(-1, 20)))
    5 => :mumble
    6 => :ask_queue
    7 => :ask_notes
    8 => :raise_too_far_to_add
    9 | 10 => :pockets
    11 => :ask_count
    12 => :raise_to_beyond_least(i8(rng.between(-2, 10)))
    13 => :raise_by(u8(rng.between(8, 20)))
    14 => :bare_raise_beyond_bid(i8(rng.between(-1, 12)))
    else => :raise_least
  }
}

// Generated lists are short, and seldom last until the end of the queue.
test "the rules are kept in long games, and in the rare cases that they reach" {
  is_sharp = each(false, true)
  var rarities = Set<Rarity>()
  for seed in 0..200 {
    var rng = random.new(seed)
    actions = List.filled_by(100, _ => patient_action(edit rng))
    rarities.add_all(follow_game(seed, is_sharp, actions))
  }

  expect Rarity.all.filter(rarity => not rarities.has(rarity))
    == if is_sharp { [] } else { copy only_when_sharp }
}
