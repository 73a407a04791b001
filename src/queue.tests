test "you start last, behind the three regulars" {
  queue = Queue.new()
  expect queue.position(:you) == 5000
  expect queue.still_waiting() == [:actuary, :courier, :nurse, :you]
}

test "a winner is waved forward, and a loser slips no further than the back" {
  var queue = Queue.new()
  queue.settle(:you, :actuary, 20)
  expect queue.position(:you) == 4980
  expect queue.position(:actuary) == 5000
}

test "a loser owes the places that they couldn't slip, and being passed counts as one" {
  var queue = Queue.new()
  queue.settle(:you, :nurse, 20)
  expect (queue.position(:nurse), queue.debt(:nurse)) == (5000, 19)
  queue.settle(:courier, :nurse, 40)
  expect (queue.position(:nurse), queue.debt(:nurse)) == (5000, 59)
}

test "a winner pays off what they owe before they're waved forward" {
  var queue = Queue.new()
  queue.settle(:nurse, :you, 60)
  queue.settle(:you, :nurse, 40)
  expect (queue.position(:you), queue.debt(:you)) == (5000, 20)
  queue.settle(:you, :nurse, 50)
  expect (queue.position(:you), queue.debt(:you)) == (4970, 0)
}

test "a winner is waved as far as the line, and no further" {
  var queue = Queue.new()
  queue.let_through(4990)
  queue.settle(:you, :nurse, 100)
  expect queue.position(:you) == 4991
  queue.let_through(1)
  expect queue.still_waiting() == [:actuary, :courier, :nurse]
}

type Flow = Int where 0 <= it <= 2500
type Step = green(Flow) | bet(Person, Person, u8)

// The model has an entry for every cyclist, which is none for a stranger.
test "agrees with a row of five thousand cyclists" (steps: List<Step>) {
  var queue = Queue.new(), across = List<Person?>(), row = List<Person?>()
  var debts = Map<Person, Int>()
  row.grow_by(4996, none)
  for person in [Person.actuary, :courier, :nurse, :you] { row.push(person) }

  for step in steps {
    match step {
      :green(flow) => {
        count = min(flow, row.size)
        queue.let_through(count)
        across.extend(row[..count])
        row.remove_range(0, count)
        debts.retain((person, _) => row.has(person))
      }
      :bet(winner, loser, stake) => {
        if winner == loser or not row.has(winner) or not row.has(loser) { continue }
        queue.settle(winner, loser, Int(stake))
        loser_was = row.find(loser) else panic("both are waiting")
        paid = min(Int(stake), debts.get(winner) else 0)
        debts.get_or_insert(winner, 0) -= paid
        for (person, change) in [(winner, paid - stake), (loser, Int(stake))] {
          at = row.find(person) else panic("both are waiting")
          _ = row.remove(at)
          row.insert((at + change).clamp(0, row.size), person)
        }

        slipped = (row.find(loser) else panic("both are waiting")) - loser_was
        if slipped < stake { debts.get_or_insert(loser, 0) += stake - slipped }
      }
    }

    expect (queue.crossed, queue.waiting) == (across.size, row.size)
    everyone = across + row
    for person in Person.all {
      expect everyone[queue.position(person) - 1] == person
      expect queue.is_waiting(person) == row.has(person)
      expect queue.debt(person) == (debts.get(person) else 0)
    }
  }
}
