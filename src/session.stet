// The conversation with the player: a line comes in, and lines go out.
import ./bidding { Bidding, Move, Refusal, least_raise }
import ./commands { Command }
import ./game { Event, Game, stake_step }
import ./mishaps { Mishap }
import ./narration { hanging, paragraph }
import ./notebook { Notebook }
import ./small_talk { SmallTalk }
import ./tally { Tally, is_reported }
import ./your_hands { PocketRefusal }

pub type Session {
  game: Game,
  small_talk: SmallTalk,
  notebook: Notebook = Notebook.new(),
  tally: Tally = Tally.new(),
  has_quit: Bool = false,
}

pub fn Session.new(seed: Int, is_sharp: Bool = false) -> Session {
  Session { game: Game.new(seed, is_sharp), small_talk: SmallTalk.new(seed) }
}

pub fn Session.is_over(self) -> Bool { @has_quit or @game.phase is :over }

pub fn Session.opening(self) -> List<Text> {
  introduction = paragraph(
    "You are last of five thousand cyclists, and the light is red. Just ahead are three regulars: "
      + "a nurse, a courier and an actuary. They have a way of passing the time, and you would "
      + "like to cross before they do."
  )
  ["HOW MANY MAKE THE GREEN", ""] + introduction + [""] + help(@game.is_sharp) + @prompt()
}

pub fn Session.respond(edit self, line: Str) -> List<Text> {
  require not @is_over()

  // At your turn, a legal move is made. Any other line leaves the game as it was, except that
  // pockets may hide your hands in a sharp game.
  claim if old @game.phase is :your_turn(bidding) {
    if is_legal(commands.parse(line), bidding) {
      Game.play returned _ and has_moved_on(old @game, @game, bidding)
    } else if commands.parse(line) is :pockets and old @game.is_sharp {
      Game.pocket_hands called and @game.is_same_but_for_hands(old @game)
    } else {
      identical(@game, old @game)
    }
  }

  // The only move that's made for you is the one that you typed.
  claim Game.play.calls.size <= 1
  claim before Game.play(game, move) {
    game.phase is :your_turn(bidding) and means(commands.parse(line), move, bidding)
  }

  // A bare "raise 620" never bids more than 620 when 620 itself could have been bid.
  claim if old @game.phase is :your_turn(bidding) and commands.parse(line) is :bare_raise(number) {
    bidding.bids.is_empty() or not is_legal(:bid(number), bidding) or identical(@game, old @game)
  }

  claim before Game.pocket_hands(_) { commands.parse(line) is :pockets }

  // Asking for the count changes nothing at all, at your turn or between lights.
  claim if commands.parse(line) is :show_count { identical(self, old self) }

  // The count gives no secret away, since nothing is struck off while the light is red.
  claim if @game.phase is :your_turn(_) { @tally.reported == old @tally.reported }

  claim @has_quit == (commands.parse(line) is :quit)

  reply = match commands.parse(line) {
    :quit => @quit()
    :help => help(@game.is_sharp)
    :show_queue => narration.standings(@game.queue)
    :show_notes => @notebook.page()
    :show_count => @tally.page()
    command => @advance(command)
  }

  reply + @prompt()
}

spec fn is_legal(command: Command, bidding: Bidding) -> Bool {
  standing = bidding.spec_standing_bid()
  match command {
    :bid(number) => standing + 10 <= number <= bidding.waiting
    :raise(step) => 10 <= step <= bidding.waiting - standing
    :bare_raise(step) =>
      10 <= step <= bidding.waiting - standing and (bidding.bids.is_empty() or step <= standing)
    :call(_) => bidding.bids.size > 0
    else => false
  }
}

// The bidding has gone further at the same light, or else the light has changed.
spec fn has_moved_on(before: Game, after: Game, earlier: Bidding) -> Bool {
  if after.phase is :your_turn(later) {
    later.bids.size > earlier.bids.size and after.queue == before.queue
  } else {
    after.queue.crossed > before.queue.crossed
  }
}

spec fn means(command: Command, move: Move, bidding: Bidding) -> Bool {
  standing = bidding.spec_standing_bid()
  match move {
    :bid(number) => command == :bid(number)
      or (command is :raise(step) | :bare_raise(step) and number == standing + step)
    :call(scorn) => command == :call(scorn)
  }
}

pub fn Session.quit(edit self) -> List<Text> {
  @has_quit = true
  ["You get off and walk. It is much quicker."]
}

fn Session.advance(edit self, command: Command) -> List<Text> {
  claim if @game.phase is :your_turn(_) { @tally.reported == old @tally.reported }

  :your_turn(bidding) = @game.phase else return @tell(@game.next_light())
  move: Move = match command {
    :bid(number) => :bid(number)
    :bare_raise(number) if is_doubtful(number, bidding) => return [ask_by_or_to(number)]
    :raise(step) | :bare_raise(step) =>
      :bid(step.checked_add(bidding.standing_bid()) else return [explain(bidding.out_of_reach())])
    :call(scorn) => :call(scorn)
    :pockets if @game.is_sharp => return [@pocket_hands()]
    else => return ["Nobody caught that over the traffic. Type \"help\" for what you can say."]
  }

  events = @game.play(move) catch refusal { return [explain(refusal)] }
  @tell(events)
}

// A number that's above the standing bid may be meant as the new bid. If it's too much to raise by,
// that's refused in the usual way.
fn is_doubtful(number: Int, bidding: Bidding) -> Bool {
  standing = bidding.standing_bid()
  not bidding.bids.is_empty() and standing < number <= bidding.waiting - standing
}

fn ask_by_or_to(number: Int) -> Text {
  figure = number.with_commas()
  "By {figure}, or to {figure}? Say \"raise by {figure}\" or \"raise to {figure}\"."
}

fn Session.pocket_hands(edit self) -> Text {
  @game.pocket_hands() catch refusal { return explain_pockets(refusal) }
  is_last = @game.your_hands.pockets_left == 0
  "You put your hands in your pockets. "
    + if is_last { "That was the last time." } else { "You can do that once more." }
}

fn Session.tell(edit self, events: [Event]) -> List<Text> {
  claim every mishap: Mishap {
    @tally.reported.has(mishap)
      == ((old @tally.reported).has(mishap) or any event in events { is_reported(mishap, event) })
  }

  claim if events.all(event => event is not :green(_)) { @tally.reported == old @tally.reported }

  for event in events {
    @notebook.observe(event)
    @tally.observe(event)
  }

  lines = events.flat_map(event => narration.describe(event))
  if @game.phase is :your_turn(_) { return lines }
  chat = if @game.phase is :over { [] } else { @small_talk.next(@game.queue.still_waiting()) }
  lines + [""] + narration.standings(@game.queue) + chat
}

fn explain(refusal: Refusal) -> Text {
  match refusal {
    :too_low(least) => "You have to say at least {least.with_commas()}."
    :too_high(most) => "There are only {most.with_commas()} cyclists left. People have counted."
    :no_room(least, most) => "The next bid would be at least {least.with_commas()}, and only "
      + "{most.with_commas()} are left."
    :nothing_to_call => "Nobody has said anything yet, so it can't be nonsense."
  }
}

table explain_pockets(refusal: PocketRefusal) -> Str {
  :already_hidden => "Your hands are already in your pockets."
  :already_seen   => "Too late. They have seen your hands."
  :none_left      => "You have done that twice. Somebody has to hold the bicycle."
}

fn Session.prompt(self) -> List<Text> {
  if @has_quit { return [] }
  match @game.phase {
    :between_lights => ["", "> Press Enter to wait at the red light."]
    :your_turn(bidding) => [your_options(bidding)]
    :over => [""] + narration.ending(@game.queue) + @challenge()
  }
}

fn Session.challenge(self) -> List<Text> {
  has_won = @game.queue.order()[0] is :you
  if has_won and not @game.is_sharp { ["(They were going easy on you. Try --sharp.)"] } else { [] }
}

fn your_options(bidding: Bidding) -> Text {
  if bidding.bids.is_empty() { return "> You open. At least how many will make the green?" }
  if not bidding.can_raise() {
    return "> There's no room to raise. Say \"nonsense\" or \"utter nonsense\"."
  }

  "> Say {bidding.least_bid().with_commas()} or more, \"nonsense\" or \"utter nonsense\"."
}

fn help(is_sharp: Bool) -> List<Text> {
  var lines = paragraph(
    "Everyone knows how many usually get through a green, but each of you has spotted one thing "
      + "ahead that changes it. Take turns raising the number until somebody calls it nonsense. "
      + "If at least that many get through, the bidder wins. If not, the caller does. The winner "
      + "is waved forward and the loser slips back, by {stake_step} more places at each light. "
      + "A loser with no room to slip back owes the rest, and pays it out of later wins. "
      + "Mouths may lie. Watch their hands."
      + if is_sharp { " Today they are watching each other's, and yours." } else { "" }
  )
  lines.push("")
  for (words, meaning) in [
    ("620", "bid that at least 620 will make it"),
    ("+30, raise (r)", "raise by 30, or by the least allowed, which is {least_raise}"),
    ("nonsense (n)", "call the last bid"),
    ("utter nonsense (u)", "call it, and double the stake"),
    ("pockets (p)", "hide your hands before you bid, at two lights a game"),
    ("notes", "compare what their hands did with what they knew"),
    ("count", "list the mishaps that haven't come up yet"),
    ("queue", "see where everyone stands"),
    ("help, quit", "read this again, or get off and walk"),
  ] {
    if words.starts_with("pockets") and not is_sharp { continue }
    lines += hanging("  {words.pad_end(21)}", meaning)
  }

  lines
}
