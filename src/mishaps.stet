// The things that can be spotted up ahead, and the deck that they're drawn from.
import random { Rng }

// How many more cyclists than usual make the green. Nothing is spotted that makes no difference.
pub type Effect = Int where -120 <= it <= 120 and it != 0

pub table Mishap | effect: Effect | sighting: Str                                     | finding: Str {
  cello          | -118           | "a man transporting a cello"                      | "A cello was transported. It was transported sideways."
  oranges        | -107           | "a crate of oranges, held on by one bungee"       | "Oranges. All have now been traced."
  geese          | -96            | "eleven geese approaching the crossing"           | "Geese crossed, reconsidered, and crossed back."
  ladder         | -89            | "a window cleaner with a very long ladder"        | "A man with a ladder turned to see who had shouted."
  proposal       | -83            | "a nervous man on a tandem, holding a ring"       | "A proposal was made in the cycle lane. She is thinking about it."
  wardrobe       | -77            | "a student moving a wardrobe by cargo bike"       | "A wardrobe came open. There was a second student in it."
  cement         | -71            | "wet cement, guarded by one small cone"           | "Cement was ridden into. Those affected are now a monument."
  tour           | -66            | "a guided tour on identical hire bikes"           | "A tour stopped to be told about the traffic light."
  tramline       | -62            | "some thin tires lined up with the tram rails"    | "Several riders entered the tram rails and are expected at the depot."
  chain          | -57            | "a slipped chain"                                 | "A chain slipped. Nine people stopped to explain why."
  manners        | -52            | "two extremely polite men, side by side"          | "Two men each insisted that the other go first. Talks continue."
  scarf          | -47            | "a long scarf, close to a back wheel"             | "A scarf was wound in. Its owner followed."
  cleats         | -43            | "a beginner in clip-in pedals"                    | "A beginner remained attached to his bicycle throughout."
  coin           | -38            | "a coin lying in the road"                        | "A coin was stopped for. It was a washer."
  penny_farthing | -34            | "a penny-farthing whose rider has got off"        | "A penny-farthing was remounted at the fourth attempt."
  baguette       | -29            | "a baguette carried crosswise"                    | "A baguette closed one lane."
  dachshund      | -24            | "a dachshund in a basket, wearing goggles"        | "A dachshund was admired."
  survey         | -19            | "a council officer with a clipboard"              | "Cyclists were stopped and asked what causes delays."
  philosopher    | -14            | "a philosopher in the front row"                  | "A philosopher asked whether we all see the same green."
  lace           | -9             | "an untied shoelace"                              | "A shoelace was tied. Then, for symmetry, the other."
  oil            | 9              | "a woman oiling other people's chains"            | "Chains were oiled without consent."
  unicycles      | 14             | "a party of unicyclists"                          | "Unicyclists took up half the room. They are counted in full."
  sneeze         | 19             | "a man about to sneeze"                           | "A sneeze was taken for a starting pistol."
  folding        | 24             | "a row of folding bicycles"                       | "Folding bicycles got through a gap by folding."
  former_spouse  | 29             | "a woman who has just noticed her ex-husband"     | "A woman avoided a conversation. Others used her slipstream."
  pothole        | 34             | "a road crew looking at the pothole"              | "The pothole was filled. Flowers have been left."
  quintuplets    | 38             | "a cargo bike full of children on balance bikes"  | "A box of small children was ruled to be cyclists."
  bakery         | 43             | "a bakery across the road, opening its door"      | "Buns were smelled."
  parents        | 47             | "some parents who are late for the nursery"       | "The nursery charges by the minute."
  van            | 52             | "a driver returning to the van in the cycle lane" | "The van was moved. It had been on maps since 2009."
  cloud          | 57             | "one small, very black cloud"                     | "It looked like rain. It was not rain."
  nuns           | 62             | "forty nuns in close formation"                   | "Nuns went through. It was felt best to keep up."
  wasp           | 66             | "a wasp, working its way up the queue"            | "A wasp attended."
  tandems        | 71             | "a convention of tandems"                         | "Tandems crossed. Those at the back say that they pedaled."
  teacher        | 77             | "a retired gym teacher with her whistle out"      | "A whistle was blown. Grown adults formed pairs."
  bagpipes       | 83             | "a man inflating a set of bagpipes"               | "Bagpipes began. The area cleared."
  tailwind       | 89             | "all the flags turning to point our way"          | "There was a tailwind. Everyone has put it down to fitness."
  engineer       | 96             | "an engineer leaning on the signal box"           | "An engineer leaned on something. The green was longer."
  grandmother    | 107            | "a grandmother on an electric bike"               | "A grandmother overtook. Nobody was prepared to allow it."
  racing_club    | 118            | "a racing club"                                   | "A racing club went through as a single object."
}

// No mishap is drawn twice until they've all been drawn.
pub type Deck { cards: List<Mishap> = [] }

// Any cards that are given are drawn first, starting with the last. That lets a test choose the
// secrets.
pub fn Deck.new(take cards: List<Mishap> = []) -> Deck { Deck { cards } }

pub fn Deck.draw(edit self, edit rng: Rng) -> Mishap {
  if @cards.is_empty() {
    @cards.extend(Mishap.all)
    rng.shuffle(edit @cards)
  }

  @cards.pop() else panic("the deck was just refilled")
}
