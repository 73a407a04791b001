import ./game { Scene }
import ./mishaps { Mishap }
import ./queue { Queue }
import ./traffic { Report, Secret }

fn red(gesture: Str) -> Event {
  hands = Hands { regular: :nurse, tell: none, gestures: [gesture, "clicks a pen"] }
  :red(Scene { light: 1, queue: Queue.new(), spotted: :lace, hands: [hands], stake: 20 })
}

fn green(mishap: Mishap) -> Event {
  :green(
    Report.new([Secret { holder: :you, mishap: :lace }, Secret { holder: :nurse, mishap }], 5000)
  )
}

test "past gestures are sorted by the news, and the present ones have no number" {
  var notebook = Notebook.new()
  notebook.observe(red("takes her own pulse"))
  expect notebook.page() == ["Your notebook is blank until a light has changed."]

  for event in [green(:cello), red("tightens her helmet"), green(:van), red("rings her bell")] {
    notebook.observe(event)
  }

  expect notebook.page()[..4] == [
    "The nurse:",
    "   +52  tightens her helmet, clicks a pen",
    "  -118  takes her own pulse, clicks a pen",
    "   now  rings her bell, clicks a pen",
  ]
}
