// The terms that the claims in game.stet use, by subject. They restate the rules on purpose, so
// never merge one with the code that it checks.
part of game

// ---- Bidding ----

// A light has a bet when more than the usual flow are waiting, and there's somebody to bet with.
spec fn is_bet_due(queue: Queue) -> Bool { queue.waiting > 600 and queue.still_waiting().size >= 2 }

// The bidding is between those who are waiting, and can go as high as the queue is long.
spec fn is_among(bidding: Bidding, queue: Queue) -> Bool {
  bidding.players == queue.still_waiting()
    and bidding.waiting == queue.waiting
    and queue.waiting > 600
}

// Your first turn is still to come, and everyone up to and including you could raise by 10.
spec fn leaves_you_room(bidding: Bidding) -> Bool {
  every seat, person in bidding.players {
    if person == :you {
      bidding.bids.size <= seat
        and bidding.spec_standing_bid() + 10 * (seat + 1 - bidding.bids.size) <= bidding.waiting
    }
  }
}

// ---- Secrets ----

// Everyone who is waiting has one secret, and nobody else has any.
spec fn are_dealt_to(secrets: [Secret], queue: Queue) -> Bool {
  secrets.map(secret => secret.holder) == queue.still_waiting()
}

// ---- Hands ----

// Every regular who is playing shows their hands, which give away their own secret.
spec fn Game.are_true_hands(self, shown: [Hands], players: [Person]) -> Bool {
  (every regular: Regular {
    players.has(regular.person) == any hands in shown { hands.regular == regular }
  })
    and every hands in shown {
      any secret in @secrets {
        secret.holder == hands.regular.person and hands.give_away(secret.mishap.effect)
      }
    }
}

spec fn Game.is_your_gesture(self, gesture: Gesture) -> Bool {
  any secret in @secrets {
    secret.holder == :you and gesture.gives_away(secret.mishap.effect)
  }
}

// In a sharp game, the regulars read everyone whom they can, truly, and nobody else.
spec fn Game.reads_fairly(self, mode: Mode) -> Bool {
  :sharp(readings) = mode else return not @is_sharp
  @is_sharp
    and (every secret in @secrets {
      @can_be_read(secret) == any reading in readings { reading.person == secret.holder }
    })
    and every reading in readings {
      any secret in @secrets {
        secret.holder == reading.person and reading.outlook.describes(secret.mishap.effect)
      }
    }
}

// They can read you once your hands have shown, if they know your habit for that kind of news.
spec fn Game.can_be_read(self, secret: Secret) -> Bool {
  habit: Habit = if secret.mishap.effect > 0 { :flexing } else { :squeezing }
  secret.holder != :you or (@your_hands.exposure is :shown(_) and @your_hands.learned.has(habit))
}

// Your hands stay as `exposure` until the light changes. Then the regulars learn the habit that
// showed, if any, and it's announced if it's new. They forget nothing, and no pocket is given back.
spec fn Game.keeps_track_of_hands(self, events: [Event], exposure: Exposure, before: Game) -> Bool {
  known = before.your_hands.learned
  @is_sharp == before.is_sharp
    and @your_hands.pockets_left == before.your_hands.pockets_left
    and if @phase is :your_turn(_) {
      @your_hands.exposure == exposure and @your_hands.learned == known
    } else if exposure is :shown(gesture) and not known.has(gesture.habit) {
      @your_hands.learned == known + [gesture.habit] and events.has(:learned(gesture.habit))
    } else {
      @your_hands.learned == known
    }
}

pub spec fn Game.is_same_but_for_hands(self, other: Game) -> Bool {
  identical(self, Game { ..other, your_hands: @your_hands })
}

// ---- Events ----

// Nothing false is told: this one event agrees with how the game has gone on from `before`. Telling
// nothing would meet that, so the `tells_all` terms below say what can't be left out.
spec fn Game.is_true_event(self, event: Event, before: Game) -> Bool {
  match event {
    :green(report) => report.secrets == @secrets
      and report.through
        == min(600 + @secrets.sum(secret => secret.mishap.effect), before.queue.waiting)
      and @queue.crossed == before.queue.crossed + report.through
    :settled(settlement) => is_settled_fairly(settlement, 20 * before.light, before.queue, @queue)
    :crossed(person) => before.queue.is_waiting(person) and not @queue.is_waiting(person)
    :red(scene) => @secrets.has(Secret { holder: :you, mishap: scene.spotted })
    :shown(gesture) => @is_your_gesture(gesture)
    :learned(habit) => @your_hands.learned.has(habit) and not before.your_hands.learned.has(habit)
    :bid(_) | :call(_) => true
  }
}

// While it's your turn, the bids that count are those that were announced, the queue stays put and
// no report goes out. Otherwise one does, and a call is on the last bid announced, and is settled.
spec fn Game.tells_all_bidding(self, events: [Event], earlier: [Bid], before: Queue) -> Bool {
  announced = earlier + bids_in(events)
  if @phase is :your_turn(bidding) {
    return bidding.bids == announced and @queue == before and is_still_red(events)
  }

  (any event in events { event is :green(_) }) and every at, event in events {
    if event is :call(bet) {
      bet.bid == announced.last()
        and events.get(at + 2) is some(:settled(settlement))
        and settlement.bet == bet
    }
  }
}

spec fn tells_all_crossings(events: [Event], before: Queue, after: Queue) -> Bool {
  every person: Person {
    if before.is_waiting(person) and not after.is_waiting(person) {
      crossings_in(events).has(person)
    }
  }
}

// If the light has changed, there was a call exactly if a bet was due. Only a bet changes anyone's
// place or debt, and whoever crosses is announced.
spec fn Game.ends_light_fairly(self, events: [Event], before: Queue) -> Bool {
  if @phase is :your_turn(_) { return true }

  (is_bet_due(before) == any event in events { event is :call(_) })
    and (is_bet_due(before) or keeps_places_and_debts(before, @queue))
    and tells_all_crossings(events, before, @queue)
}

spec fn bids_in(events: [Event]) -> [Bid] {
  events.flat_map(event => if event is :bid(bid) { [bid] } else { [] })
}

spec fn crossings_in(events: [Event]) -> [Person] {
  events.flat_map(event => if event is :crossed(person) { [person] } else { [] })
}

spec fn is_still_red(events: [Event]) -> Bool {
  every event in events { event is :red(_) | :shown(_) | :bid(_) }
}

spec fn shows_nothing(events: [Event]) -> Bool {
  every event in events { event is not :shown(_) }
}

// ---- Settling ----

spec fn is_settled_fairly(
  settlement: Settlement,
  plain_stake: Int,
  before: Queue,
  after: Queue,
) -> Bool {
  settlement.stake == (if settlement.bet.scorn is :utter { 2 * plain_stake } else { plain_stake })
    and is_judged_fairly(settlement, before, after)
    and are_places_settled(settlement, before, after)
    and are_debts_settled(settlement, before, after)
}

// The bet is judged by how many really crossed.
spec fn is_judged_fairly(settlement: Settlement, before: Queue, after: Queue) -> Bool {
  Settlement { bet, verdict, through, .. } = settlement
  through == after.crossed - before.crossed
    and verdict.winner == (if through >= bet.bid.number { bet.bid.bidder } else { bet.caller })
    and verdict.loser == (if through >= bet.bid.number { bet.caller } else { bet.bid.bidder })
}

// The winner gains what their debt leaves of the stake and the loser loses all of it, as far as the
// ends of the queue allow, with one place more at the most for passing each other.
spec fn are_places_settled(settlement: Settlement, before: Queue, after: Queue) -> Bool {
  Settlement { verdict, stake, paid, gained, lost, .. } = settlement
  Verdict { winner, loser } = verdict
  gained == before.position(winner) - after.position(winner)
    and lost == after.position(loser) - before.position(loser)
    and 0 <= gained - min(stake - paid, before.position(winner) - before.crossed - 1) <= 1
    and 0 <= lost - min(stake, 5000 - before.position(loser)) <= 1
    and spares_others(verdict, before, after)
}

// Anyone else who was waiting shifts by one place at the most, and stays behind those who had
// already crossed. Those stay where they are.
spec fn spares_others(verdict: Verdict, before: Queue, after: Queue) -> Bool {
  every person: Person {
    shift = after.position(person) - before.position(person)
    if before.is_waiting(person) {
      after.position(person) > before.crossed
        and (person == verdict.winner or person == verdict.loser or -1 <= shift <= 1)
    } else {
      shift == 0
    }
  }
}

// The winner pays off their debt as far as the stake goes. Whatever the loser didn't slip is added
// to theirs, and is announced. Nobody else's changes, and those who cross owe nothing.
spec fn are_debts_settled(settlement: Settlement, before: Queue, after: Queue) -> Bool {
  Settlement { verdict, stake, paid, lost, new_debt, .. } = settlement
  owed = before.debt(verdict.loser) + max(stake - lost, 0)
  paid == min(stake, before.debt(verdict.winner))
    and (if new_debt is some(debt) { lost < stake and debt == owed } else { lost >= stake })
    and every person: Person {
      after.debt(person)
        == if not after.is_waiting(person) {
          0
        } else if person == verdict.loser {
          owed
        } else if person == verdict.winner {
          before.debt(person) - paid
        } else {
          before.debt(person)
        }
    }
}

// With nothing to settle, everyone keeps their place, and their debt until they cross.
spec fn keeps_places_and_debts(before: Queue, after: Queue) -> Bool {
  every person: Person {
    after.position(person) == before.position(person)
      and if after.is_waiting(person) { after.debt(person) == before.debt(person) }
  }
}
