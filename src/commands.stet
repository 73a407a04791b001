// What you can type.
import ./bidding { Scorn, least_raise }

pub type Command =
  | bid(Int)
  | raise(Int)
  | bare_raise(Int)  // With a number, but with neither "by" nor "to".
  | call(Scorn)
  | pockets
  | show_queue
  | show_notes
  | show_count
  | help
  | quit
  | unknown

pub fn parse(line: Str) -> Command {
  plain = line.lower_ascii().replace("!", " ").replace("\"", " ")
  words = plain.trim().trim_suffix(".").words().list()
  match words {
    ["n" | "nonsense" | "call"] => :call(:plain)
    ["u" | "utter"] | ["utter", "nonsense"] => :call(:utter)
    ["r" | "raise"] => :raise(least_raise)
    ["r" | "raise", word] => :bare_raise(parse_number(word) else return :unknown)
    ["r" | "raise", "by", word] => :raise(parse_number(word) else return :unknown)
    ["r" | "raise", "to", word] => :bid(parse_number(word) else return :unknown)
    ["p" | "pockets"] => :pockets
    ["queue"] => :show_queue
    ["notes"] => :show_notes
    ["count"] => :show_count
    ["help" | "?"] => :help
    ["quit" | "exit"] => :quit
    ["bid", word] | [word] => {
      number = parse_number(word.trim_prefix("+")) else return :unknown
      if word.starts_with("+") { :raise(number) } else { :bid(number) }
    }
    else => :unknown
  }
}

// Commas are allowed only where the game itself would print them.
fn parse_number(word: Str) -> Int? {
  number = try Int.of(try word.replace(",", "").parse_digits(10))
  if word.has(',') and word != number.with_commas() { none } else { number }
}

test parse {
  "620"                  => :bid(620)
  " Bid  1,200. "        => :bid(1200)
  "+30"                  => :raise(30)
  "r"                    => :raise(10)
  "raise"                => :raise(10)
  "r 1,000"              => :bare_raise(1000)
  "raise 30"             => :bare_raise(30)
  "raise by 30"          => :raise(30)
  "R to 1,200!"          => :bid(1200)
  "raise by"             => :unknown
  "raise to"             => :unknown
  "raise to +30"         => :unknown
  "to 620"               => :unknown
  "n"                    => :call(:plain)
  "call"                 => :call(:plain)
  "Nonsense!"            => :call(:plain)
  "utter nonsense"       => :call(:utter)
  "u"                    => :call(:utter)
  "UTTER"                => :call(:utter)
  "p"                    => :pockets
  "Pockets!"             => :pockets
  "queue"                => :show_queue
  "notes"                => :show_notes
  "count"                => :show_count
  " Count! "             => :show_count
  "c"                    => :unknown
  "count 3"              => :unknown
  "help"                 => :help
  "?"                    => :help
  "quit"                 => :quit
  "exit"                 => :quit
  "q"                    => :unknown
  ""                     => :unknown
  "-5"                   => :unknown
  "++5"                  => :unknown
  "61,5"                 => :unknown
  "6.5"                  => :unknown
  "not nonsense"         => :unknown
  "99999999999999999999" => :unknown
}

test "any number is read as it was typed" (number: u32) {
  for text in ["{number}", Int(number).with_commas()] {
    expect parse(text) == :bid(number) and parse("+{text}") == :raise(number)
  }
}

test "every way to write a raise reads its amount alike, even one that's no number" (
  number: u64,
  letter: Char,
) {
  digits = "{number}"
  odd = "{number}{letter}0"
  amount = each(digits, digits.with_commas(), "-{number}", "+{number}", odd)
  verb = each("raise", "r", " Raise ")
  plus = parse("+{amount}")
  expect parse("{verb} by {amount}") == plus
  expect parse("{verb} {amount}") == if plus is :raise(step) { :bare_raise(step) } else { plus }
  expect parse("{verb} to {amount}") == if plus is :raise(step) { :bid(step) } else { plus }
}

test "a double quote is read as an exclamation mark is, anywhere in a line" (picks: List<u8>) {
  pieces = ["!", "!", " ", ".", "+", "30", "r", "to", "utter", "nonsense", "quit"]
  line = picks.first_items(6).map(pick => pieces[Int(pick) % pieces.size]).join("")
  expect parse(line.replace("!", "\"")) == parse(line)
}
