// The conversation with the player: a line comes in, and lines go out. This decides what's done and
// what's told, and leaves the words to narration.
import ./bidding { Bidding, Move }
import ./commands { Command }
import ./game { Event, Game }
import ./mishaps { Mishap }
import ./narration
import ./notebook { Notebook }
import ./small_talk { SmallTalk }
import ./tally { Tally, is_reported }

pub type Session {
  game: Game,
  small_talk: SmallTalk,
  notebook: Notebook = Notebook.new(),
  tally: Tally = Tally.new(),
  has_quit: Bool = false,
}

pub fn Session.new(seed: Int, is_sharp: Bool = false) -> Session {
  Session { game: Game.new(seed, is_sharp), small_talk: SmallTalk.new(seed) }
}

pub fn Session.is_over(self) -> Bool { @has_quit or @game.phase is :over }

pub fn Session.opening(self) -> List<Text> { narration.opening(@game.is_sharp) + @prompt() }

pub fn Session.respond(edit self, line: Str) -> List<Text> {
  require not @is_over()

  // At your turn, a legal move is made. Any other line leaves the game as it was, except that
  // pockets may hide your hands in a sharp game.
  claim if old @game.phase is :your_turn(bidding) {
    if is_legal(commands.parse(line), bidding) {
      Game.play returned _ and has_moved_on(old @game, @game, bidding)
    } else if commands.parse(line) is :pockets and old @game.is_sharp {
      Game.pocket_hands called and @game.is_same_but_for_hands(old @game)
    } else {
      identical(@game, old @game)
    }
  }

  // The only move that's made for you is the one that you typed.
  claim Game.play.calls.size <= 1
  claim before Game.play(game, move) {
    game.phase is :your_turn(bidding) and means(commands.parse(line), move, bidding)
  }

  // A bare "raise 620" never bids more than 620 when 620 itself could have been bid.
  claim if old @game.phase is :your_turn(bidding) and commands.parse(line) is :bare_raise(number) {
    bidding.bids.is_empty() or not is_legal(:bid(number), bidding) or identical(@game, old @game)
  }

  claim before Game.pocket_hands(_) { commands.parse(line) is :pockets }

  // Asking for the count changes nothing at all, at your turn or between lights.
  claim if commands.parse(line) is :show_count { identical(self, old self) }

  // The count gives no secret away, since nothing is struck off while the light is red.
  claim if @game.phase is :your_turn(_) { @tally.reported == old @tally.reported }

  claim @has_quit == (commands.parse(line) is :quit)

  reply = match commands.parse(line) {
    :quit => @quit()
    :help => narration.help(@game.is_sharp)
    :show_queue => narration.standings(@game.queue)
    :show_notes => @notebook.page()
    :show_count => @tally.page()
    command => if @game.phase is :between_lights {
      @start_light()
    } else {
      @take_turn(command) catch refusal { [narration.explain(refusal)] }
    }
  }

  reply + @prompt()
}

pub fn Session.quit(edit self) -> List<Text> {
  @has_quit = true
  [narration.farewell]
}

fn Session.start_light(edit self) -> List<Text> { @tell(@game.next_light()) }

// Fails if the rules refuse the move.
fn Session.take_turn(edit self, command: Command) -> List<Text> {
  proved require @game.phase is :your_turn(_)

  claim if @game.phase is :your_turn(_) { @tally.reported == old @tally.reported }

  :your_turn(bidding) = @game.phase else panic("it's your turn")
  match command {
    :bid(number) => @play(:bid(number))
    :call(scorn) => @play(:call(scorn))
    :bare_raise(number) if is_ambiguous(number, bidding) => [narration.ask_by_or_to(number)]
    :raise(step) | :bare_raise(step) => @play(bidding.raise_by(step))
    :pockets if @game.is_sharp => [@pocket_hands()]
    else => [narration.not_understood]
  }
}

fn Session.play(edit self, move: Move) -> List<Text> { @tell(@game.play(move)) }

// A number that's above the standing bid may be meant as the new bid. If it's too much to raise by,
// that's refused in the usual way.
fn is_ambiguous(number: Int, bidding: Bidding) -> Bool {
  standing = bidding.standing_bid()
  not bidding.bids.is_empty() and standing < number <= bidding.waiting - standing
}

fn Session.pocket_hands(edit self) -> Text {
  @game.pocket_hands() catch refusal { return narration.explain_pockets(refusal) }
  narration.hands_pocketed(@game.your_hands.pockets_left)
}

fn Session.tell(edit self, events: [Event]) -> List<Text> {
  claim every mishap: Mishap {
    @tally.reported.has(mishap)
      == ((old @tally.reported).has(mishap) or any event in events { is_reported(mishap, event) })
  }

  claim if events.all(event => event is not :green(_)) { @tally.reported == old @tally.reported }

  for event in events {
    @notebook.observe(event)
    @tally.observe(event)
  }

  lines = events.flat_map(event => narration.describe(event))
  if @game.phase is :your_turn(_) { return lines }
  chat = if @game.phase is :over { [] } else { @small_talk.next(@game.queue.still_waiting()) }
  lines + [""] + narration.standings(@game.queue) + chat
}

fn Session.prompt(self) -> List<Text> {
  if @has_quit { return [] }
  match @game.phase {
    :between_lights => ["", narration.wait_prompt]
    :your_turn(bidding) => [narration.turn_prompt(bidding)]
    :over => [""] + narration.ending(@game.queue, @game.is_sharp)
  }
}

// The rest of this file defines the terms that the claims use.

spec fn is_legal(command: Command, bidding: Bidding) -> Bool {
  standing = bidding.spec_standing_bid()
  match command {
    :bid(number) => standing + 10 <= number <= bidding.waiting
    :raise(step) => 10 <= step <= bidding.waiting - standing
    :bare_raise(step) =>
      10 <= step <= bidding.waiting - standing and (bidding.bids.is_empty() or step <= standing)
    :call(_) => bidding.bids.size > 0
    else => false
  }
}

// The bidding has gone further at the same light, or else the light has changed.
spec fn has_moved_on(before: Game, after: Game, earlier: Bidding) -> Bool {
  if after.phase is :your_turn(later) {
    later.bids.size > earlier.bids.size and after.queue == before.queue
  } else {
    after.queue.crossed > before.queue.crossed
  }
}

spec fn means(command: Command, move: Move, bidding: Bidding) -> Bool {
  standing = bidding.spec_standing_bid()
  match move {
    :bid(number) => command == :bid(number)
      or (command is :raise(step) | :bare_raise(step) and number == standing + step)
    :call(scorn) => command == :call(scorn)
  }
}
