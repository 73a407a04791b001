// Replays a particular game, so that the tests in this folder can check passages word for word.
import /src/session { Session }

// The reply to each line that was typed.
pub type Replay { replies: List<List<Text>> }

// An empty line is Enter, which goes on to the next light.
pub fn replay(seed: Int, typed: [Str], is_sharp: Bool = false) -> Replay {
  var session = Session.new(seed, is_sharp), replies = List<List<Text>>()
  for line in typed { replies.push(session.respond(line)) }
  Replay { replies }
}

// All that's printed in reply to the last line.
pub fn Replay.last_reply(self) -> Text {
  (@replies.last() else panic("nothing was typed")).join("\n")
}

// The outcome of the bet that the last line ends, and the standings after it.
pub fn Replay.last_outcome(self) -> Text {
  @last_reply()
    .split_text("\n\n")
    .list()
    .filter(paragraph => {
      paragraph.starts_with("The bid of") or paragraph.contains("have crossed")
    })
    .join("\n\n")
}

// What's said and done in the bidding at each light, and what's told about your hands.
pub fn Replay.table_talk(self) -> Text {
  var kept = List<Text>(), is_bidding = false
  for reply in @replies {
    for line in reply {
      if line.is_empty() { is_bidding = false }
      is_about_hands = line.starts_with("If you bid") or line.starts_with("The regulars now")
      if is_about_hands or (is_bidding and not line.starts_with(">")) { kept.push(line) }
      if line.starts_with("The stake is") { is_bidding = true }
    }
  }

  kept.join("\n")
}
