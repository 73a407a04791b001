// What's said between lights. It's never given a secret, so it means nothing.
import random
import ./narration { hanging }
import ./people { Person }

table Topic | speaker: Person | remark: Str                                        | listener: Person | answer: Str {
  shift     | :nurse          | "I'm on at seven."                                 | :actuary         | "Which day?"
  parcel    | :courier        | "This one's marked urgent."                        | :nurse           | "It's stopped scratching, at least."
  odds      | :actuary        | "Statistically, one of us enjoys this."            | :courier         | "Don't look at me."
  knees     | :nurse          | "How's the knee?"                                  | :courier         | "Left it with a neighbor."
  wife      | :actuary        | "I met my wife in this queue. She made the green." | :nurse           | "Oh, love."
  bridge    | :courier        | "They say there's a bridge."                       | :actuary         | "People need to believe in something."
  color     | :nurse          | "You're a bad color."                              | :you             | "It's the light."
  newcomer  | :courier        | "First time? I only came out for milk."            | :you             | "How is the milk?"
  lifespan  | :actuary        | "Cycling adds four years to your life. These are they." | :you        | "Ah."
  amber     | :courier        | "I saw amber once."                                | :nurse           | "We know, dear."
  pension   | :actuary        | "Have you thought about a pension?"                | :you             | "Since joining the queue, yes."
  birth     | :nurse          | "I delivered a baby here once. That's him, on the racer." | :you      | "He's ahead of us."
  window    | :courier        | "I told them between nine and five."               | :actuary         | "Wisely omitting the year."
  button    | :you            | "Has anybody pressed the button?"                  | :actuary         | "We don't discuss the button."
}

pub type SmallTalk { unused: List<Topic> }

pub fn SmallTalk.new(seed: Int) -> SmallTalk {
  var rng = random.stream(seed, 1), unused = List<Topic>()
  unused.extend(Topic.all)
  rng.shuffle(edit unused)
  SmallTalk { unused }
}

// Nothing is said twice, so people fall silent when they run out.
pub fn SmallTalk.next(edit self, present: [Person]) -> List<Text> {
  at = @unused.find_where(topic => present.has(topic.speaker) and present.has(topic.listener))
    else return []
  topic = @unused.remove(at)
  [""] + quote(topic.speaker, topic.remark) + quote(topic.listener, topic.answer)
}

fn quote(person: Person, words: Str) -> List<Text> {
  hanging("  {person.subject}: ", "\"{words}\"")
}

test "only those who are present talk, and never twice about the same thing" (seed: Int) {
  var talk = SmallTalk.new(seed), said = List<Text>()
  for _ in Topic.all {
    said += talk.next([:you, :nurse]).filter(line => not line.is_empty())
  }

  expect said.size == 4 and Set.of(said).size == 4
  expect said.all(line => line.starts_with("  You: ") or line.starts_with("  The nurse: "))
}
