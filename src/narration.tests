import ./queue { Count }
import ./traffic { Secret, Secrets }

test ordinal {
  1    => "1st"
  12   => "12th"
  23   => "23rd"
  111  => "111th"
  4992 => "4,992nd"
  5000 => "5,000th"
}

test "every bid that could be made is printed with its own number, and no other" {
  bidder = each(Person.all)
  for number in 10..=5000 {
    [line] = describe(:bid(Bid { bidder, number })) else panic("a bid takes one line")
    expect line.starts_with("  {bidder.subject}: ")
    expect line.bytes.filter(byte => byte.is_digit()).to_int() == number
  }
}

test "you're told when there's nobody left to bet with" {
  var queue = Queue.new()
  for regular in [Person.nurse, :courier, :actuary] { queue.settle(regular, :you, 2000) }
  queue.let_through(3500)
  scene = Scene { light: 7, queue, spotted: :wasp, hands: [], stake: none }
  expect describe(:red(scene)).last()
    == "There is nobody left to bet with. You think of a number anyway."
}

test "a traffic report names each cause and who had spotted it" {
  secrets: Secrets = [
    Secret { holder: :nurse, mishap: :tramline },
    Secret { holder: :you, mishap: :wasp },
  ]
  expect describe(:green(Report.new(secrets, 590))).join("\n").trim() == """
    The light turns green. TRAFFIC REPORT:
        600           The usual flow.
        -62  nurse    Several riders entered the tram rails and are expected at
                      the depot.
        +66  you      A wasp attended.
        -14           The supply of cyclists ran out.
      = 590           Made the green.
    """
}

test "the printed figures add up to the printed total" (secrets: Secrets, waiting: Count) {
  report = Report.new(secrets, waiting)
  lines = describe(:green(report))
  expect lines.filter_map(line => line.first_bytes(7).trim().to_int()).sum() == report.through
  expect lines.any(line => line.trim().starts_with("= {report.through} "))
}

fn outcome_of(
  through: Int,
  gained: Int,
  lost: Int,
  paid: Int = 0,
  new_debt: Int? = none,
) -> List<Text> {
  bet = Bet { bid: Bid { bidder: :you, number: 600 }, caller: :nurse, scorn: :plain }
  verdict = bet.judge(through)
  outcome(Settlement { bet, verdict, through, stake: 20, paid, gained, lost, new_debt })
}

test "a bet's outcome says who moved, and how far" {
  expect outcome_of(612, 20, 1) == [
    "The bid of 600 was good, with 12 to spare.",
    "You are waved forward 20 places.",
    "The nurse slips back 1 place.",
  ]
  expect outcome_of(599, 0, 0) == [
    "The bid of 600 was nonsense, by 1.",
    "The nurse wins, but can get no nearer the line.",
    "You would slip back, but there is no more back.",
  ]
  expect outcome_of(600, 20, 20)[0].contains("exactly right")
  expect outcome_of(1600, 20, 20)[0] == "The bid of 600 was good, with 1,000 to spare."
}

test "a winner's gain is left out only if the whole stake went on their debt and there was none" {
  slip = "The nurse slips back 20 places."
  expect outcome_of(612, 0, 20, paid: 20)[1..] == ["You pay off 20 places.", slip]
  expect outcome_of(612, 1, 20, paid: 20)[1..]
    == ["You pay off 20 places.", "You are waved forward 1 place.", slip]
  expect outcome_of(612, 0, 20, paid: 1)[1..]
    == ["You pay off 1 place.", "You win, but can get no nearer the line.", slip]
}

test "a loser whose debt grew is told all that they now owe" {
  expect outcome_of(612, 20, 19, new_debt: 1).last() == "The nurse now owes 1 place."
  expect outcome_of(599, 20, 0, new_debt: 1200).last() == "You now owe 1,200 places."
}

test "the standings show what's owed, until its owner crosses" {
  var queue = Queue.new()
  queue.settle(:nurse, :you, 1200)
  expect standings(queue).last() == "  You          5,000th in the queue, owing 1,200"
  queue.let_through(5000)
  expect standings(queue).last() == "  You          crossed 5,000th"
}

test "the standings count from the line for those who are waiting" {
  var queue = Queue.new()
  queue.let_through(4997)
  expect standings(queue) == [
    "4,997 have crossed and 3 are waiting.",
    "  The actuary  crossed 4,997th",
    "  The courier  1st in the queue",
    "  The nurse    2nd in the queue",
    "  You          3rd in the queue",
  ]
}

test "the ending goes by how many regulars crossed before you" (is_sharp: Bool) {
  var queue = Queue.new()
  expect ending(queue, is_sharp)[0].starts_with("LAST OF FOUR.")
  queue.settle(:you, :nurse, 1)
  expect ending(queue, is_sharp)[0].starts_with("THIRD OF FOUR. You have beaten the nurse,")
  queue.settle(:you, :nurse, 1)
  expect ending(queue, is_sharp)[0].starts_with("SECOND OF FOUR. Only the actuary ")
  queue.settle(:you, :nurse, 1)
  expect ending(queue, is_sharp)[0].starts_with("YOU WIN.")
  expect (ending(queue, is_sharp).last() == "(They were going easy on you. Try --sharp.)")
    == not is_sharp
}
