// Which mishaps haven't come up yet. It's kept from the traffic reports and not from the deck,
// since the cards that are missing from that would give away the regulars' secrets while the light
// is red.
import ./game { Event }
import ./habits { Outlook }
import ./mishaps { Mishap }
import ./narration { hanging, signed }

// A game is over before the deck runs out, so the tally never has to start again.
pub type Tally { pub readonly reported: Set<Mishap> = Set() }

pub fn Tally.new() -> Tally {
  claim result.reported.is_empty()

  Tally {}
}

pub fn Tally.observe(edit self, event: Event) {
  claim every mishap: Mishap {
    @reported.has(mishap) == ((old @reported).has(mishap) or is_reported(mishap, event))
  }

  :green(report) = event else return
  for secret in report.secrets { @reported.add(secret.mishap) }
}

pub spec fn is_reported(mishap: Mishap, event: Event) -> Bool {
  event is :green(report) and any secret in report.secrets { secret.mishap == mishap }
}

// From the best news to the worst.
fn Tally.remaining(self) -> List<Mishap> {
  claim every mishap: Mishap { result.has(mishap) == not @reported.has(mishap) }
  claim every at in 1..result.size { result[at - 1].effect >= result[at].effect }

  Mishap.all.filter(mishap => not @reported.has(mishap)).sorted_by(mishap => -mishap.effect)
}

pub fn Tally.page(self) -> List<Text> {
  remaining = @remaining()
  var lines: List<Text> = [
    "Mishaps that haven't come up yet: {remaining.size} of {Mishap.all.size}.",
  ]
  for outlook in [Outlook.splendid, :fair, :poor, :dire] {
    figures = remaining
      .filter(mishap => habits.outlook(mishap.effect) == outlook)
      .map(mishap => signed(mishap.effect))
    row = if figures.is_empty() { "none" } else { figures.join(", ") }
    lines += hanging("  {label(outlook).pad_end(11)}", row)
  }

  lines
}

table label(outlook: Outlook) -> Str {
  :splendid => "Very good"
  :fair     => "Good"
  :poor     => "Bad"
  :dire     => "Very bad"
}
