// What each regular's hands did, beside what they turned out to know. It's written only from
// traffic reports, so it holds nothing that's still secret.
import ./game { Event }
import ./habits { Hands }
import ./mishaps { Effect }
import ./narration { hanging, signed }
import ./people { Regular }

data Note { hands: Hands, effect: Effect }

pub type Notebook { notes: List<Note> = [], unexplained: List<Hands> = [] }

pub fn Notebook.new() -> Notebook { Notebook {} }

pub fn Notebook.observe(edit self, event: Event) {
  if event is :red(scene) { @unexplained = scene.hands }
  :green(report) = event else return
  for hands in replace(edit @unexplained, []) {
    secret = report.secrets.first_where(secret => secret.holder == hands.regular.person)
      else panic("a report has every player's secret")
    @notes.push(Note { hands, effect: secret.mishap.effect })
  }
}

// Each regular's notes go from the best news to the worst, so that habits line up.
pub fn Notebook.page(self) -> List<Text> {
  if @notes.is_empty() { return ["Your notebook is blank until a light has changed."] }

  var lines = List<Text>()
  for regular in Regular.all {
    lines.push("{regular.person.subject}:")
    for note in @notes
        .filter(note => note.hands.regular == regular)
        .sorted_by(note => -note.effect) {
      lines += row(signed(note.effect), note.hands)
    }

    for hands in @unexplained.filter(hands => hands.regular == regular) {
      lines += row("now", hands)
    }
  }

  lines
}

fn row(label: Str, hands: Hands) -> List<Text> {
  hanging("{label.pad_start(6)}  ", hands.gestures.join(", "))
}
