import ./mishaps { Mishap }

// The first light, at your first turn. You speak last, so there's a bid to answer.
fn at_your_turn(seed: Int) -> Session {
  var session = Session.new(seed)
  _ = session.respond("")
  session
}

test "a line that isn't a legal move changes nothing, and you're asked again" (seed: Int) {
  var session = at_your_turn(seed)
  before = session
  for line in ["", "eh?", "0", "+9", "5001", "+9223372036854775807", "help", "queue", "notes"] {
    reply = session.respond(line)
    expect reply.size >= 2 and reply.last() == before.prompt().last()
    expect session.game.phase == before.game.phase
  }

  var untouched = at_your_turn(seed)
  for line in ["r", "n", ""] { expect session.respond(line) == untouched.respond(line) }
}

test "a raise is counted from the last bid" (seed: Int) {
  var session = at_your_turn(seed)
  :your_turn(bidding) = session.game.phase else panic("it's your turn")
  expected = bidding.least_bid() + 20
  expect session.respond("+30")[0] == "  You: \"{expected}.\""
}

test "whatever is typed, the game can be finished, and every line fits a terminal" (
  seed: Int,
  typed: List<Text>,
) {
  var session = Session.new(seed), lines = session.opening()
  for line in typed + List.filled_by(200, at => ["r", "u"][at % 2]) {
    if not session.is_over() { lines += session.respond(line) }
  }

  expect session.is_over()
  expect lines.filter(line => line.size > 80 or line.has('\n')) == []
}

test "nothing you can ask for names another's secret before the light changes" (seed: Int) {
  var session = Session.new(seed), seen = List<Text>()
  while not session.is_over() {
    for line in ["notes", "queue", "help", "r", "n"] {
      if session.is_over() { break }
      (red, green) = flatten(session.respond(line)).cut_text("TRAFFIC REPORT:")
      seen.push(red)
      report = green else continue
      shown = seen.join(" ")
      expect Mishap.all.count(mishap => shown.contains(mishap.sighting)) == 1
      expect not Mishap.all.any(mishap => shown.contains(mishap.finding))
      yours =
        Mishap.all.first_where(mishap => shown.contains(mishap.sighting)) else panic("there's one")
      expect report.contains("{narration.signed(yours.effect)} you {yours.finding}")
      seen.clear()
    }
  }
}

fn flatten(lines: [Text]) -> Text { lines.join(" ").words().list().join(" ") }
