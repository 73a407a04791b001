// A helper for tests that play as a person does, by typing lines and reading what's printed.
import ./session { Session }

// Line breaks and indentation are read as single spaces. Nothing can be typed until every word has
// been read, so a test notices anything extra that's printed.
pub type Screen { session: Session, unread: Text }

// A new game, at the first prompt.
pub fn Screen.new(seed: Int, is_sharp: Bool) -> Screen {
  session = Session.new(seed, is_sharp)
  Screen { session, unread: flatten(session.opening().last_items(1)) }
}

pub fn Screen.type_line(edit self, line: Str) {
  expect @unread == ""
  @unread = flatten(@session.respond(line))
}

pub fn Screen.has_ended(self) -> Bool { @session.is_over() }

pub fn Screen.is_at(self, words: Str) -> Bool { @unread.starts_with(words) }

// Expects these words to come next.
pub fn Screen.read(edit self, words: Str) {
  expect @unread.first_bytes(words.size) == words
  @unread = copy @unread[words.size..].trim_start()
}

// Returns what comes before the next `end`, and reads past both.
pub fn Screen.read_until(edit self, end: Str) -> Text {
  (before, some(after)) = @unread.cut_text(end) else panic("no {end} in: {@unread}")
  found = copy before.trim()
  @unread = copy after.trim_start()
  found
}

pub fn Screen.read_word(edit self) -> Text { @read_until(" ") }

pub fn Screen.read_rest(edit self) -> Text { replace(edit @unread, "") }

// The words of these lines, with one space between each.
pub fn flatten(lines: [Text]) -> Text { lines.join(" ").words().list().join(" ") }
