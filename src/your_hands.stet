// Your own hands, in a sharp game. They hold only what the regulars have seen, and never a secret.
import ./habits { Outlook }
import ./mishaps { Effect }

// The regulars learn a habit in both of its strengths at once.
pub table Habit | text: Str {
  flexing       | "flex your fingers"
  squeezing     | "squeeze your brakes"
}

pub table Gesture | habit: Habit | meaning: Outlook | text: Str {
  flex            | :flexing     | :fair            | "flex your fingers"
  flex_twice      | :flexing     | :splendid        | "flex your fingers twice"
  squeeze         | :squeezing   | :poor            | "squeeze your brakes"
  squeeze_hard    | :squeezing   | :dire            | "squeeze your brakes hard"
}

// This is stated apart from `gesture_for` and the table, so that a slip there can't change it too.
pub spec fn Gesture.gives_away(self, effect: Int) -> Bool {
  (self is :flex | :flex_twice) == (effect > 0)
    and (self is :flex_twice | :squeeze_hard) == (effect.abs() >= 60)
    and (@habit is :flexing) == (effect > 0)
    and @meaning.describes(effect)
}

pub fn gesture_for(effect: Effect) -> Gesture {
  claim result.gives_away(effect)

  match habits.outlook(effect) {
    :dire => :squeeze_hard
    :poor => :squeeze
    :fair => :flex
    :splendid => :flex_twice
  }
}

pub type Exposure = unseen | pocketed | shown(Gesture)

pub type PocketRefusal = already_hidden | already_seen | none_left

pub type YourHands {
  pub readonly exposure: Exposure = :unseen,  // At this light.
  pub readonly learned: List<Habit> = [],     // From lights that have changed.
  pub readonly pockets_left: Int = 2,
}
  claim 0 <= @pockets_left <= 2

pub fn YourHands.new() -> YourHands { YourHands {} }

// Hides your hands until the light changes.
pub fn YourHands.pocket(edit self) {
  if @exposure is :pocketed { fail PocketRefusal.already_hidden }
  if @exposure is :shown(_) { fail PocketRefusal.already_seen }
  if @pockets_left == 0 { fail PocketRefusal.none_left }
  @exposure = :pocketed
  @pockets_left -= 1
}

// You've just bid. Returns whether the gesture is seen, which it is at most once at a light.
pub fn YourHands.show(edit self, gesture: Gesture) -> Bool {
  if @exposure is not :unseen { return false }
  @exposure = :shown(gesture)
  true
}

// What the regulars can tell from your hands, if they've seen them and know the habit.
pub fn YourHands.reading(self) -> Outlook? {
  :shown(gesture) = @exposure else return none
  if @learned.has(gesture.habit) { gesture.meaning } else { none }
}

// The light has turned green. Returns the habit that the regulars learn by it, if it's new to them.
pub fn YourHands.end_light(edit self) -> Habit? {
  :shown(gesture) = replace(edit @exposure, :unseen) else return none
  if @learned.has(gesture.habit) { return none }
  @learned.push(gesture.habit)
  gesture.habit
}

test "a habit can be read from the light after it was first seen, in either strength" {
  var hands = YourHands.new()
  expect hands.show(:flex) and hands.reading() is none
  expect hands.end_light() == :flexing and hands.reading() is none

  expect hands.show(:flex_twice) and hands.reading() == :splendid
  expect hands.end_light() is none

  expect hands.show(:squeeze_hard) and hands.reading() is none
  expect hands.end_light() == :squeezing
  expect hands.show(:squeeze) and hands.reading() == :poor
}

test "pocketed hands aren't seen, read or learned, and come out when the light changes" {
  var hands = YourHands { learned: [:flexing] }
  hands.pocket()
  expect not hands.show(each(Gesture.all)) and hands.reading() is none
  expect hands.end_light() is none and hands.show(:flex)
}

test gesture_for {
  -120 => :squeeze_hard
  -60  => :squeeze_hard
  -59  => :squeeze
  -1   => :squeeze
  1    => :flex
  59   => :flex
  60   => :flex_twice
  120  => :flex_twice
}
