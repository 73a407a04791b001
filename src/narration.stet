// The game's words: its events, standings and ending, and then its help, prompts and replies. It's
// given only what the player may see, and never the Game, so it has no secret to let slip.
import unicode/wrapping
import ./bidding { Bet, Bid, Bidding, Refusal, least_raise }
import ./game { Event, Scene, Settlement, stake_step }
import ./people { Person }
import ./queue { Queue }
import ./traffic { Report, usual_flow }
import ./your_hands { PocketRefusal }

const width = 78

pub fn describe(event: Event) -> List<Text> {
  match event {
    :red(scene) => red_light(scene)
    :shown(gesture) => ["  You {gesture.text}."]
    :bid(bid) => [bid_line(bid)]
    :call(bet) => [call_line(bet)]
    :green(report) => traffic_report(report)
    :settled(settlement) => outcome(settlement)
    :learned(habit) => ["The regulars now know what it means when you {habit.text}."]
    :crossed(person) => ["{does(person, "cross", "crosses")} the line."]
  }
}

fn paragraph(text: Str) -> List<Text> { hanging("", text) }

// Wraps the text in a column to the right of the label.
pub fn hanging(label: Str, text: Str) -> List<Text> {
  rows = wrapping.at_spaces(text, F64(width - label.size), word => F64(word.char_count()))
  indent = " ".repeat(label.size)
  List.filled_by(rows.size, at => if at == 0 { label + rows[at] } else { indent + rows[at] })
}

pub fn signed(number: Int) -> Text {
  if number > 0 { "+{number}" } else { "{number}" }
}

fn does(person: Person, with_you: Str, with_others: Str) -> Text {
  "{person.subject} {if person is :you { with_you } else { with_others }}"
}

fn red_light(scene: Scene) -> List<Text> {
  var lines: List<Text> = ["", "--- RED LIGHT {scene.light} ".pad_end(width, '-'), ""]
  lines += paragraph(
    "The usual flow is {usual_flow}. You alone have spotted {scene.spotted.sighting} "
      + "({signed(scene.spotted.effect)})."
  )
  lines.push("")

  stake = scene.stake else return lines + paragraph(why_no_bet(scene.queue))
  for hands in scene.hands {
    lines += paragraph("{hands.regular.person.subject} {hands.gestures.join(", then ")}.")
  }

  if scene.warning is some(warning) {
    known = if warning.is_known { "They know that one." } else { "They don't know that one yet." }
    lines.push("If you bid, you will {warning.gesture.text}. {known}")
  }

  order = scene.queue.still_waiting().map(person => person.name).join(", ")
  lines + ["", "The stake is {stake} places. Bidding order: {order}."]
}

fn why_no_bet(queue: Queue) -> Text {
  if queue.still_waiting() == [:you] {
    return "There is nobody left to bet with. You think of a number anyway."
  }

  "With only {queue.waiting} left, nobody will take a bet. The talking stops, and everyone finds "
    + "their pedals."
}

// The wording goes by the number alone, so it gives nothing away.
fn bid_line(bid: Bid) -> Text {
  number = bid.number.with_commas()
  wordings: [Text; 3] = match bid.bidder {
    :you => return "  You: \"{number}.\""
    :nurse => ["{number}, my love.", "{number}. This won't hurt.", "Let's try {number}, shall we?"]
    :courier => ["{number}. Easy.", "{number}, mate.", "{number}. Sign here."]
    :actuary => ["{number}, on balance.", "I make it {number}.", "{number}, all else being equal."]
  }

  "  {bid.bidder.subject}: \"{wordings[bid.number / 10 % 3]}\""
}

fn call_line(bet: Bet) -> Text {
  nonsense = if bet.scorn is :utter { "Utter nonsense" } else { "Nonsense" }
  remark = match bet.caller {
    :you => ""
    :nurse => " Have you hit your head?"
    :courier => " Return to sender."
    :actuary => " I say so professionally."
  }

  doubled = if bet.scorn is :utter { " (Stake doubled.)" } else { "" }
  "  {bet.caller.subject}: \"{nonsense}.{remark}\"{doubled}"
}

fn traffic_report(report: Report) -> List<Text> {
  var lines: List<Text> = ["", "The light turns green. TRAFFIC REPORT:"]
  lines += report_row("{usual_flow}", "", "The usual flow.")
  for secret in report.secrets {
    lines += report_row(signed(secret.mishap.effect), secret.holder.name, secret.mishap.finding)
  }

  if report.spare_room > 0 {
    lines += report_row(signed(-report.spare_room), "", "The supply of cyclists ran out.")
  }

  lines + report_row("= {report.through}", "", "Made the green.") + [""]
}

fn report_row(figure: Str, witness: Str, text: Str) -> List<Text> {
  hanging("{figure.pad_start(7)}  {witness.pad_end(7)}  ", text)
}

fn places(count: Int) -> Text { count.with_noun("place", "places") }

fn outcome(settlement: Settlement) -> List<Text> {
  Settlement { bet, verdict, through, stake, paid, gained, lost, new_debt } = settlement
  margin = through - bet.bid.number
  ruling = if margin == 0 {
    "was exactly right, which is considered showing off"
  } else if margin > 0 {
    "was good, with {margin.with_commas()} to spare"
  } else {
    "was nonsense, by {(-margin).with_commas()}"
  }

  reward = if gained == 0 {
    "{does(verdict.winner, "win", "wins")}, but can get no nearer the line."
  } else {
    "{does(verdict.winner, "are", "is")} waved forward {places(gained)}."
  }

  penalty = if lost == 0 {
    "{verdict.loser.subject} would slip back, but there is no more back."
  } else {
    "{does(verdict.loser, "slip", "slips")} back {places(lost)}."
  }

  var lines: List<Text> = ["The bid of {bet.bid.number.with_commas()} {ruling}."]
  if paid > 0 {
    lines.push("{does(verdict.winner, "pay", "pays")} off {places(paid)}.")
  }

  if gained > 0 or paid < stake { lines.push(reward) }
  lines.push(penalty)
  if new_debt is some(debt) {
    lines.push("{does(verdict.loser, "now owe", "now owes")} {places(debt)}.")
  }

  lines
}

pub fn standings(queue: Queue) -> List<Text> {
  still_here = queue.waiting.with_noun("is", "are")
  var lines: List<Text> = ["{queue.crossed.with_commas()} have crossed and {still_here} waiting."]
  for person in queue.order() {
    place = if queue.is_waiting(person) {
      "{ordinal(queue.position(person) - queue.crossed)} in the queue"
    } else {
      "crossed {ordinal(queue.position(person))}"
    }

    debt = queue.debt(person)
    owing = if debt > 0 { ", owing {debt.with_commas()}" } else { "" }
    lines.push("  {person.subject.pad_end(13)}{place}{owing}")
  }

  lines
}

fn ordinal(number: Int) -> Text {
  suffix = match (number / 10 % 10, number % 10) {
    (1, _) => "th"
    (_, 1) => "st"
    (_, 2) => "nd"
    (_, 3) => "rd"
    else => "th"
  }

  "{number.with_commas()}{suffix}"
}

// Those who cross on the same green do so in the order of the queue.
pub fn ending(queue: Queue, is_sharp: Bool) -> List<Text> {
  order = queue.order()
  ahead = order.count(person => queue.position(person) < queue.position(:you))
  var lines = paragraph(match ahead {
    0 => "YOU WIN. You cross before all three regulars, and decline to look back. Forty yards on "
      + "there is another light. It is red, and for one moment it is all yours."
    1 => "SECOND OF FOUR. Only {order[0].title} crossed before you, and is being gracious about "
      + "it, at length."
    2 => "THIRD OF FOUR. You have beaten {order[3].title}, who says that it was never a race."
    else => "LAST OF FOUR. The regulars agree that you were a pleasure to play with, and ask "
      + "whether you come this way every day."
  })

  if ahead == 0 and not is_sharp { lines.push("(They were going easy on you. Try --sharp.)") }
  lines
}

pub fn opening(is_sharp: Bool) -> List<Text> {
  introduction = paragraph(
    "You are last of five thousand cyclists, and the light is red. Just ahead are three regulars: "
      + "a nurse, a courier and an actuary. They have a way of passing the time, and you would "
      + "like to cross before they do."
  )
  ["HOW MANY MAKE THE GREEN", ""] + introduction + [""] + help(is_sharp)
}

table HelpRow | is_sharp_only: Bool | words: Str           | meaning: Text {
  bid         | false               | "620"                | "bid that at least 620 will make it"
  raise       | false               | "+30, raise (r)"     | "raise by 30, or by the least allowed, which is {least_raise}"
  call        | false               | "nonsense (n)"       | "call the last bid"
  utter       | false               | "utter nonsense (u)" | "call it, and double the stake"
  pockets     | true                | "pockets (p)"        | "hide your hands before you bid, at two lights a game"
  notes       | false               | "notes"              | "compare what their hands did with what they knew"
  count       | false               | "count"              | "list the mishaps that haven't come up yet"
  queue       | false               | "queue"              | "see where everyone stands"
  help        | false               | "help, quit"         | "read this again, or get off and walk"
}

pub fn help(is_sharp: Bool) -> List<Text> {
  var lines = paragraph(
    "Everyone knows how many usually get through a green, but each of you has spotted one thing "
      + "ahead that changes it. Take turns raising the number until somebody calls it nonsense. "
      + "If at least that many get through, the bidder wins. If not, the caller does. The winner "
      + "is waved forward and the loser slips back, by {stake_step} more places at each light. "
      + "A loser with no room to slip back owes the rest, and pays it out of later wins. "
      + "Mouths may lie. Watch their hands."
      + if is_sharp { " Today they are watching each other's, and yours." } else { "" }
  )
  lines.push("")
  for row in HelpRow.all {
    if is_sharp or not row.is_sharp_only {
      lines += hanging("  {row.words.pad_end(21)}", row.meaning)
    }
  }

  lines
}

pub const wait_prompt = "> Press Enter to wait at the red light."

pub fn turn_prompt(bidding: Bidding) -> Text {
  if bidding.bids.is_empty() { return "> You open. At least how many will make the green?" }
  if not bidding.can_raise() {
    return "> There's no room to raise. Say \"nonsense\" or \"utter nonsense\"."
  }

  "> Say {bidding.least_bid().with_commas()} or more, \"nonsense\" or \"utter nonsense\"."
}

pub const not_understood = `Nobody caught that over the traffic. Type "help" for what you can say.`

pub fn ask_by_or_to(number: Int) -> Text {
  figure = number.with_commas()
  "By {figure}, or to {figure}? Say \"raise by {figure}\" or \"raise to {figure}\"."
}

pub fn explain(refusal: Refusal) -> Text {
  match refusal {
    :too_low(least) => "You have to say at least {least.with_commas()}."
    :too_high(most) => "There are only {most.with_commas()} cyclists left. People have counted."
    :no_room(least, most) => "The next bid would be at least {least.with_commas()}, and only "
      + "{most.with_commas()} are left."
    :nothing_to_call => "Nobody has said anything yet, so it can't be nonsense."
  }
}

pub table explain_pockets(refusal: PocketRefusal) -> Str {
  :already_hidden => "Your hands are already in your pockets."
  :already_seen   => "Too late. They have seen your hands."
  :none_left      => "You have done that twice. Somebody has to hold the bicycle."
}

pub fn hands_pocketed(pockets_left: Int) -> Text {
  "You put your hands in your pockets. "
    + if pockets_left == 0 { "That was the last time." } else { "You can do that once more." }
}

pub const farewell = "You get off and walk. It is much quicker."
