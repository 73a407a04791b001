import ./screen { flatten }

// The first light, at your first turn. You speak last, so there's a bid to answer.
fn at_your_turn(seed: Int, is_sharp: Bool = false) -> Session {
  var session = Session.new(seed, is_sharp)
  _ = session.respond("")
  session
}

test "a line that isn't a legal move changes nothing, and you're asked again" (seed: Int) {
  var session = at_your_turn(seed)
  before = session
  questions: List<Str> = ["help", "queue", "notes", "count"]
  for line in ["", "eh?", "0", "+9", "5001", "+9223372036854775807"] + questions {
    reply = session.respond(line)
    expect reply.size >= 2 and reply.last() == before.prompt().last()
    expect session.game.phase == before.game.phase
  }

  var untouched = at_your_turn(seed)
  for line in ["r", "n", ""] { expect session.respond(line) == untouched.respond(line) }
}

test "between lights, a question is answered, and any other line goes on to the next light" {
  var session = Session.new(1), untouched = Session.new(1)
  for line in ["notes", "count", "queue", "help"] {
    expect session.respond(line).last() == "> Press Enter to wait at the red light."
  }

  expect session.respond(each("620", "+30", "n", "utter nonsense", "eh?", "c", "count 3"))
    == untouched.respond("")
}

test "the help gives the stake and the least raise, and is shown at the start" {
  shown = flatten(at_your_turn(1).respond("help"))
  expect shown.contains("If at least that many get through, the bidder wins.")
  expect shown.contains("by 20 more places at each light.")
  expect shown.contains(
    "A loser with no room to slip back owes the rest, and pays it out of later wins. Mouths may"
  )
  expect shown.contains("the least allowed, which is 10 ")
  expect flatten(Session.new(1).opening()).contains(shown.cut_text(" > ").0)
}

test "the sharp help says who is watching, and lists pockets above notes" {
  shown = at_your_turn(1, is_sharp: true).respond("help").join("\n")
  expect shown.contains("Watch their hands.\nToday they are watching each other's, and yours.\n\n")
  expect shown.contains(
    "\n  pockets (p)          hide your hands before you bid, at two lights a game\n  notes "
  )
  expect Session.new(1, is_sharp: true).opening().join("\n").contains(shown.cut_text("\n> ").0)

  ordinary = flatten(at_your_turn(1).respond("help"))
  expect not ordinary.contains("Today") and not ordinary.contains("pockets")
}

test "the help lists count just below notes" {
  expect at_your_turn(1, each(false, true))
    .respond("help")
    .join("\n")
    .contains(
      "what they knew\n  count                list the mishaps that haven't come up yet\n  queue "
    )
}

test "while the light is red, the count is as it was before the secrets were dealt" (
  seed: Int,
  is_sharp: Bool,
) {
  var session = Session.new(seed, is_sharp)
  while not session.is_over() {
    before = session.respond("count")[..5]
    _ = session.respond("")
    for line in ["p", "r", "r", "n"] {
      if session.game.phase is not :your_turn(_) { break }
      expect session.respond("count") == before + session.prompt()
      _ = session.respond(line)
    }
  }
}

test "between lights, pockets only goes on to the next light" (seed: Int, is_sharp: Bool) {
  var session = Session.new(seed, is_sharp), untouched = Session.new(seed, is_sharp)
  expect session.respond(each("pockets", "p")) == untouched.respond("")
  for line in ["p", "r"] { expect session.respond(line) == untouched.respond(line) }
}

test "a raise that's too large to add up is refused like any other that's too high" {
  var session = at_your_turn(1)
  _ = session.respond("n")
  _ = session.respond("")
  expect session.respond("+9223372036854775807")[0] == session.respond("5000")[0]
}

test "you can quit at any prompt, and aren't asked again" {
  var session = each(Session.new(1), at_your_turn(1))
  expect session.respond("quit") == ["You get off and walk. It is much quicker."]
  expect session.is_over()
}

test "a raise is counted from the last bid" (seed: Int) {
  var session = at_your_turn(seed)
  :your_turn(bidding) = session.game.phase else panic("it's your turn")
  expected = bidding.least_bid() + 20
  expect session.respond("+30")[0] == "  You: \"{expected}.\""
}

// Each way to put a number, and the bids that a player might mean by it.
fn wordings(number: Int, standing: Int) -> List<(Text, List<Int>)> {
  (to, by) = (number, standing + number)
  var lines: List<(Text, List<Int>)> = [
    ("{number}", [to]),
    ("bid {number}", [to]),
    ("+{number}", [by]),
  ]
  for verb in ["raise", "r"] {
    lines.push(("{verb} to {number}", [to]))
    lines.push(("{verb} by {number}", [by]))
    lines.push(("{verb} {number}", [to, by]))
  }

  lines
}

// A bid that's made is the only legal one that the line could mean. A line is only refused if it
// means no legal bid or has two meanings, and then nothing changes.
fn expect_taken_at_word(session: Session, bidding: Bidding, number: Int) {
  standing = bidding.bids.last()?.number else 0
  for (line, meanings) in wordings(number, standing) {
    var tried = copy session
    said = tried.respond(line).first_where(reply => reply.starts_with("  You: "))
    legal = meanings.filter(bid => standing + 10 <= bid <= bidding.waiting)
    if said is none {
      expect legal.is_empty() or meanings.size > 1
      expect tried.game.phase == session.game.phase
    } else {
      expect not legal.is_empty()
      for bid in legal { expect said == "  You: \"{bid.with_commas()}.\"" }
    }
  }
}

test "however you put a number, you never make one bid when you may have meant another" (
  seed: Int,
  is_sharp: Bool,
  drawn: u16,
) {
  var session = Session.new(seed, is_sharp), lines = 0
  while not session.is_over() {
    if session.game.phase is :your_turn(bidding) {
      for number in [Int(drawn) % 5100, bidding.least_bid(), bidding.waiting] {
        expect_taken_at_word(session, bidding, number)
      }
    }

    _ = session.respond(["r", "r", "n"][lines % 3])
    lines += 1
  }
}

// What these lines tell you to say or type, with its quotes.
fn suggestions(lines: [Text]) -> List<Text> {
  var found = List<Text>()
  for line in lines.filter(line => line.contains("Say ") or line.contains("Type ")) {
    if line.starts_with("  ") { continue }  // That's somebody talking.
    for at, part in line.split('"').list() {
      if at % 2 == 1 { found.push("\"{part}\"") }
    }
  }

  found
}

test "whatever the game tells you to say is understood, just as it's printed" (
  seed: Int,
  is_sharp: Bool,
) {
  ending = each("", ".")
  var session = Session.new(seed, is_sharp), lines = 0, tried = Set<Text>()
  while not session.is_over() {
    reply = session.respond(["r", "eh?", "raise 1000", "r", "n"][lines % 5])
    lines += 1
    for quoted in suggestions(reply) {
      var as_printed = copy session, unquoted = copy session
      answer = as_printed.respond(quoted + ending)
      expect not answer[0].starts_with("Nobody caught")
      expect answer == unquoted.respond(quoted.replace("\"", ""))
      tried.add(quoted)
    }
  }

  expect tried.has(`"nonsense"`)
}

test "whatever is typed, the game can be finished, and every line fits a terminal" (
  seed: Int,
  is_sharp: Bool,
  typed: List<Text>,
) {
  var session = Session.new(seed, is_sharp), lines = session.opening()
  for line in typed + List.filled_by(200, at => ["r", "u"][at % 2]) {
    if not session.is_over() { lines += session.respond(line) }
  }

  expect session.is_over()
  expect lines.filter(line => line.size > 80 or line.has('\n')) == []
}

test "nothing you can ask for names another's secret before the light changes" (seed: Int) {
  var session = Session.new(seed, each(false, true)), seen = List<Text>()
  while not session.is_over() {
    for line in ["notes", "count", "queue", "help", "r", "n"] {
      if session.is_over() { break }
      (red, green) = flatten(session.respond(line)).cut_text("TRAFFIC REPORT:")
      seen.push(red)
      report = green else continue
      shown = seen.join(" ")
      expect Mishap.all.count(mishap => shown.contains(mishap.sighting)) == 1
      expect not Mishap.all.any(mishap => shown.contains(mishap.finding))
      yours =
        Mishap.all.first_where(mishap => shown.contains(mishap.sighting)) else panic("there's one")
      expect report.contains("{narration.signed(yours.effect)} you {yours.finding}")
      seen.clear()
    }
  }
}
