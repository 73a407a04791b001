// Your own hands, in a sharp game. They hold only what the regulars have seen, and never a secret.
import ./habits
import ./mishaps { Effect }

pub table Gesture | text: Str {
  flex            | "flex your fingers"
  flex_twice      | "flex your fingers twice"
  squeeze         | "squeeze your brakes"
  squeeze_hard    | "squeeze your brakes hard"
}

pub fn gesture_for(effect: Effect) -> Gesture {
  match habits.outlook(effect) {
    :dire => :squeeze_hard
    :poor => :squeeze
    :fair => :flex
    :splendid => :flex_twice
  }
}

pub type Exposure = unseen | shown(Gesture)

pub type YourHands {
  pub readonly exposure: Exposure = :unseen,  // At this light.
}

pub fn YourHands.new() -> YourHands { YourHands {} }

// You've just bid. Returns whether the gesture is seen, which it is only once at a light.
pub fn YourHands.show(edit self, gesture: Gesture) -> Bool {
  if @exposure is not :unseen { return false }
  @exposure = :shown(gesture)
  true
}

pub fn YourHands.end_light(edit self) { @exposure = :unseen }

test gesture_for {
  -120 => :squeeze_hard
  -60  => :squeeze_hard
  -59  => :squeeze
  -1   => :squeeze
  1    => :flex
  59   => :flex
  60   => :flex_twice
  120  => :flex_twice
}
