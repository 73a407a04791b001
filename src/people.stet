// The four cyclists who bet.

pub table Person | title: Str    | subject: Str {
  you            | "you"         | "You"
  nurse          | "the nurse"   | "The nurse"
  courier        | "the courier" | "The courier"
  actuary        | "the actuary" | "The actuary"
}
