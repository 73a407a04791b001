// The five thousand cyclists, where the four who bet are among them, and what those four owe.
import ./people { Person }

pub const cyclists = 5000

pub type Count = Int where 0 <= it <= cyclists

// A position among all five thousand, including those who have crossed. The first to cross is 1.
pub type Position = Int where 1 <= it <= cyclists

// Places that were lost with no room to slip back.
pub type Debt = Int where it >= 0

pub type Queue {
  pub readonly crossed: Count = 0,
  pub readonly waiting: Count = cyclists,
  positions: [Position; 4] = [5000, 4999, 4998, 4997],  // In the order of Person.
  debts: [Debt; 4] = [0; 4],                            // In the same order.
}
  claim @crossed + @waiting == 5000
  // Nobody shares a place.
  claim every a in 0..4 {
    every b in 0..4 { a == b or @positions[a] != @positions[b] }
  }

pub fn Queue.new() -> Queue {
  claim every person: Person { result.debt(person) == 0 }

  Queue {}
}

pub fn Queue.position(self, person: Person) -> Position { @positions[Int(person)] }

pub fn Queue.is_waiting(self, person: Person) -> Bool { @position(person) > @crossed }

// A debt lapses when its owner crosses.
pub fn Queue.debt(self, person: Person) -> Debt {
  if @is_waiting(person) { @debts[Int(person)] } else { 0 }
}

// All four, from the front to the back.
pub fn Queue.order(self) -> List<Person> {
  claim result.size == 4 and every person: Person { result.has(person) }
  claim every a in 0..result.size {
    every b in 0..a { @position(result[b]) < @position(result[a]) }
  }

  Person.all.sorted_by(person => @position(person))
}

pub fn Queue.still_waiting(self) -> List<Person> {
  claim result.size <= 4
  claim every person: Person { result.has(person) == (@position(person) > @crossed) }
  claim every a in 0..result.size {
    every b in 0..a { @position(result[b]) < @position(result[a]) }
  }

  @order().filter(person => @is_waiting(person))
}

pub fn Queue.let_through(edit self, count: Count) {
  require count <= @waiting

  claim @crossed == old @crossed + count
  claim @positions == old @positions
  claim every person: Person {
    @debt(person) == if @is_waiting(person) { (old self).debt(person) } else { 0 }
  }

  @crossed += count
  @waiting -= count
}

// The winner pays off what they owe and is waved forward by the rest of the stake. Then the loser
// slips back by all of it. Each stops at the end of the queue, and the loser owes what's left over.
pub fn Queue.settle(edit self, winner: Person, loser: Person, stake: Count) {
  require winner != loser and @is_waiting(winner) and @is_waiting(loser)

  spec unspent = max(stake - (old self).debt(winner), 0)
  claim @position(winner) <= max((old self).position(winner) - unspent, @crossed + 1)
  claim @position(loser) >= min((old self).position(loser) + stake, 5000)

  // Nobody is moved further than that, except by one place when somebody passes them.
  claim @position(winner) >= max((old self).position(winner) - unspent, @crossed + 1) - 1
  claim @position(loser) <= min((old self).position(loser) + stake, 5000) + 1
  claim every person: Person {
    person == winner
      or person == loser
      or -1 <= @position(person) - (old self).position(person) <= 1
  }

  // Every place of the stake is either slipped or owed. Only the winner's debt goes down.
  claim @debt(loser) - (old self).debt(loser)
    == max(stake - (@position(loser) - (old self).position(loser)), 0)
  claim @debt(winner) == max((old self).debt(winner) - stake, 0)
  claim every person: Person {
    person == winner or person == loser or @debt(person) == (old self).debt(person)
  }

  // Winning never costs a place or adds to a debt, and losing never gains a place.
  claim @position(winner) <= (old self).position(winner)
  claim @debt(winner) <= (old self).debt(winner)
  claim @position(loser) >= (old self).position(loser)

  // A bet takes nobody over the line, and brings nobody back.
  claim @crossed == old @crossed
  claim every person: Person {
    if (old self).is_waiting(person) {
      @is_waiting(person)
    } else {
      @position(person) == (old self).position(person)
    }
  }

  paid = min(stake, @debt(winner))
  @debts[Int(winner)] -= paid

  // This comes before the winner moves, since being passed counts as slipping a place.
  room_behind = cyclists - @position(loser)
  @debts[Int(loser)] += max(stake - room_behind, 0)

  @move(winner, max(@position(winner) - (stake - paid), @crossed + 1))
  @move(loser, min(@position(loser) + stake, cyclists))
}

// Everyone who is passed shifts by one, to close the gap.
fn Queue.move(edit self, person: Person, to: Position) {
  from = @position(person)
  [a, b, c, d] = @positions
  @positions = [shift(a, from, to), shift(b, from, to), shift(c, from, to), shift(d, from, to)]
}

// Where the cyclist at `position` ends up when the one at `from` moves to `to`.
fn shift(position: Position, from: Position, to: Position) -> Position {
  if position == from { return to }
  if to <= position < from { return position + 1 }
  if from < position <= to { return position - 1 }
  position
}
