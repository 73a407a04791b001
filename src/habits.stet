// What the regulars do with their hands. A tell never lies, but it's mixed with idle fidgets.
import random { Rng }
import ./mishaps { Effect }
import ./people { Person, Regular }

pub table Tell              | text: Str {
  tightens_helmet           | "tightens her helmet"
  tightens_helmet_twice     | "tightens her helmet twice"
  takes_pulse               | "takes her own pulse"
  unwraps_lunch             | "unwraps a long lunch"
  unwraps_lunch_with_napkin | "unwraps a long lunch on a napkin"
  zips_bag                  | "zips up his bag"
  adjusts_left_clip         | "adjusts his left trouser clip"
  refits_left_clip          | "removes and refits his left trouser clip"
  adjusts_right_clip        | "adjusts his right trouser clip"
  refits_right_clip         | "removes and refits his right trouser clip"
}

// All that hands can give away: whether the news is good or bad, and large or small.
pub type Outlook = dire | poor | fair | splendid

// What the regulars have read from one person's hands, in a sharp game.
pub data Reading { person: Person, outlook: Outlook }

pub spec fn Outlook.describes(self, effect: Int) -> Bool {
  (self is :fair | :splendid) == (effect > 0)
    and (self is :dire | :splendid) == (effect.abs() >= 60)
}

pub fn outlook(effect: Effect) -> Outlook {
  claim result.describes(effect)

  if effect <= -60 { return :dire }
  if effect < 0 { return :poor }
  if effect < 60 { :fair } else { :splendid }
}

table tell_for(regular: Regular, outlook: Outlook) -> Tell? {
  :nurse   | :dire     => :takes_pulse
  :nurse   | :poor     => none
  :nurse   | :fair     => :tightens_helmet
  :nurse   | :splendid => :tightens_helmet_twice
  :courier | :dire     => :unwraps_lunch_with_napkin
  :courier | :poor     => :unwraps_lunch
  :courier | :fair     => none
  :courier | :splendid => :zips_bag
  :actuary | :dire     => :refits_left_clip
  :actuary | :poor     => :adjusts_left_clip
  :actuary | :fair     => :adjusts_right_clip
  :actuary | :splendid => :refits_right_clip
}

// These mean nothing.
table fidgets(regular: Regular) -> [Str; 4] {
  :nurse   => ["checks her fob watch", "sanitizes her hands", "rings her bell", "clicks a pen"]
  :courier => ["drums on his handlebars", "thumps his radio", "shakes a parcel", "cracks his knuckles"]
  :actuary => ["polishes his spectacles", "squeezes a tire", "angles his mirror", "winds his watch"]
}

// What everyone can see a regular doing at one light.
pub data Hands { regular: Regular, tell: Tell?, gestures: [Text; 2] }

// These hands show the regular's habit for this news, and no other. It's the same in every game,
// and is stated apart from `outlook` and `tell_for`, so that a slip there can't change it too.
pub spec fn Hands.give_away(self, effect: Int) -> Bool {
  is_good = effect > 0
  is_large = effect.abs() >= 60
  habit: Tell? = match (@regular, is_good, is_large) {
    (:nurse, true, true) => :tightens_helmet_twice
    (:nurse, true, false) => :tightens_helmet
    (:nurse, false, true) => :takes_pulse
    (:courier, true, true) => :zips_bag
    (:courier, false, false) => :unwraps_lunch
    (:courier, false, true) => :unwraps_lunch_with_napkin
    (:actuary, true, true) => :refits_right_clip
    (:actuary, true, false) => :adjusts_right_clip
    (:actuary, false, false) => :adjusts_left_clip
    (:actuary, false, true) => :refits_left_clip
    (:nurse, false, false) | (:courier, true, false) => none
  }

  @tell == habit and every tell: Tell {
    (@gestures[0] == tell.text or @gestures[1] == tell.text) == (habit == tell)
  }
}

// So a regular who is told another's outlook knows no more than their hands show.
pub proof fn hands_show_outlook(hands: Hands, one: Effect, other: Effect) {
  require hands.give_away(one) and hands.give_away(other)

  claim outlook(one) == outlook(other)
}

// There are always two gestures, in either order, so that a tell doesn't stand out until it's been
// learned.
pub fn watch(regular: Regular, effect: Effect, edit rng: Rng) -> Hands {
  claim result.regular == regular and result.give_away(effect)

  tell = tell_for(regular, outlook(effect))
  idle = rng.sample(fidgets(regular), 2)
  var gestures: [Text; 2] = [idle[0], idle[1]]
  at = rng.below(2)
  if tell is some(shown) { gestures[at] = shown.text }
  Hands { regular, tell, gestures }
}
