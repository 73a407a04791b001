// The four cyclists who bet.

pub table Person | title: Str    | subject: Str {
  you            | "you"         | "You"
  nurse          | "the nurse"   | "The nurse"
  courier        | "the courier" | "The courier"
  actuary        | "the actuary" | "The actuary"
}

// The three whom the program plays.
pub table Regular | person: Person {
  nurse           | :nurse
  courier         | :courier
  actuary         | :actuary
}

pub table as_regular(person: Person) -> Regular? {
  :you     => none
  :nurse   => :nurse
  :courier => :courier
  :actuary => :actuary
}

// The program plays each regular as themselves, and never plays you.
claim every person: Person {
  if as_regular(person) is some(regular) { regular.person == person } else { person == :you }
}

claim as_regular(:you) is none
