// Works out which journey a trainee had in mind, and what happens to a traveler who tries it.
part proofs/tracing

import ./clock { ClockTime, Minute, clock_time, shows }
import ./journey {
  Journey, Leg, Trip, connects, fastest, fastest_on, full_changing_time, is_as_early, is_as_good,
  is_best_left, is_journey, is_ride, ride,
}
import ./plan { Breakdown, follow, is_first_snag, stages }
import ./question { Answer, Question, describes, makes_changes }
import ./timetable { Timetable, TrainId, station_count }

// The traveler can't board the leg at this position, since she isn't on its platform until `ready`.
pub data Miss { leg: Size, ready: Minute }

pub data Attempt {
  route: Journey,
  miss: Miss?,
  // The best that the traveler can still do after a miss, if anything is left from there.
  recovery: Journey?,
  // If nothing is, the best journey on her first train. The route is only a guess, so she's
  // stranded only if this is none too.
  at_best: Journey?,
}

pub type Trace =
  | not_from_here  // The train doesn't stop where the traveler is.
  | dead_end       // No chain of trains leads from it to where she's going.
  | attempted(Attempt)
  | broke_down(Breakdown)  // She gave the whole journey, and it doesn't work.

// Whether these legs lead from this train to the end of the trip, whether or not they connect.
spec fn is_chain(timetable: Timetable, trip: Trip, train: TrainId, legs: [Leg]) -> Bool {
  legs.size > 0
    and legs[0].train == train
    and legs[0].from == trip.from
    and legs[legs.size - 1].to == trip.to
    and (every leg in legs { is_ride(timetable, leg) })
    and (every i in 1..legs.size { legs[i - 1].to == legs[i].from })
}

// Whether this is what really happens to a traveler who tries the route. She catches every train up
// to the miss and can't catch that one, and is then given the best that's left, if there is any.
spec fn is_what_happens(attempt: Attempt, timetable: Timetable, trip: Trip) -> Bool {
  legs = attempt.route.legs
  miss = attempt.miss else return is_journey(timetable, trip, legs) and attempt.recovery is none

  miss.leg < legs.size
    and (every i in 0..miss.leg { can_board(timetable, trip, legs, i) })
    and not can_board(timetable, trip, legs, miss.leg)
    and miss.ready == on_platform(timetable, trip, legs, miss.leg)
    and is_best_left(attempt.recovery, timetable, Trip {
      ..trip,
      from: legs[miss.leg].from,
      ready: miss.ready,
    })
}

// When the traveler is ready for the leg at this position.
spec fn on_platform(timetable: Timetable, trip: Trip, legs: [Leg], i: Int) -> Int {
  before = legs.get(i - 1) else return trip.ready
  before.arrives + full_changing_time(timetable, trip, before.to)
}

// Whether the typed time is when these legs arrive, or when their last train is printed to.
spec fn explains(timetable: Timetable, legs: [Leg], typed: ClockTime) -> Bool {
  last = legs.last() else return false
  shows(typed, last.arrives)
    or (timetable.trains.get(last.train) is some(train)
      and train.printed[last.to] is some(due)
      and shows(typed, due))
}

// Whether each train is in before the next one leaves, even if there's no time to change.
spec fn trains_meet(legs: [Leg]) -> Bool {
  every i in 1..legs.size { legs[i - 1].arrives <= legs[i].departs }
}

pub fn trace_answer(question: Question, answer: Answer) -> Trace {
  require question.can_mark(answer)

  // If she gave her changes, nothing is guessed.
  claim if answer.changes is some(changes) {
    match result {
      :attempted(attempt) => attempt.miss is none
        and is_journey(question.timetable, question.trip, attempt.route.legs)
        and attempt.route.legs[0].train == answer.train
        and makes_changes(attempt.route.legs, changes)
      :broke_down(found) => is_first_snag(
        question.timetable,
        question.trip,
        stages(question.trip, answer.train, changes),
        found,
      )
      :not_from_here | :dead_end => false
    }
  } else {
    result == guess_journey(question, answer)
  }

  changes = answer.changes else return guess_journey(question, answer)
  match follow(question.timetable, question.trip, stages(question.trip, answer.train, changes)) {
    :arrived(route) => :attempted(Attempt { route, miss: none, recovery: none, at_best: none })
    :broke_down(found) => :broke_down(found)
  }
}

// Traces an answer that has only the first train and the time.
fn guess_journey(question: Question, answer: Answer) -> Trace {
  require answer.train < question.timetable.trains.size, answer.changes is none
  claim if result is :attempted(attempt) {
    is_chain(question.timetable, question.trip, answer.train, attempt.route.legs)
      and is_what_happens(attempt, question.timetable, question.trip)
  }

  // A traveler who takes the advice after a miss isn't left on a platform again.
  claim if result is :attempted(attempt)
      and attempt.miss is some(miss)
      and attempt.recovery is some(rest) {
    is_journey(question.timetable, question.trip, attempt.route.legs[..miss.leg] + rest.legs)
  }

  // A guess never strands a traveler whose train starts a journey that works. She's given the
  // earliest of them, with its fewest changes.
  claim if result is :attempted(attempt) and attempt.miss is not none and attempt.recovery is none {
    every legs: List<Leg> {
      if is_journey(question.timetable, question.trip, legs) and legs[0].train == answer.train {
        is_as_good(attempt.at_best, legs)
      }
    }
  }

  // That journey works too, and is never given in place of advice from where she's left.
  claim if result is :attempted(attempt) and attempt.at_best is some(best) {
    is_journey(question.timetable, question.trip, best.legs)
      and best.legs[0].train == answer.train
      and attempt.miss is not none
      and attempt.recovery is none
  }

  // She's told that her train is no use exactly when it isn't.
  claim (result is :not_from_here)
    == (question.timetable.trains[answer.train].printed[question.trip.from] is none)
  claim every legs: List<Leg> {
    if is_chain(question.timetable, question.trip, answer.train, legs) { result is :attempted(_) }
  }

  // If any journey that works gives her answer, she's never blamed for a miss.
  claim every legs: List<Leg> {
    if is_journey(question.timetable, question.trip, legs) and describes(answer, legs) {
      result is :attempted(attempt)
        and attempt.miss is none
        and describes(answer, attempt.route.legs)
    }
  }

  // The chain that's shown accounts for her time if any does. So a miss that her answer depends on
  // isn't hidden behind some other way of getting there.
  claim every legs: List<Leg> {
    if is_chain(question.timetable, question.trip, answer.train, legs)
        and explains(question.timetable, legs, answer.time) {
      result is :attempted(attempt)
        and explains(question.timetable, attempt.route.legs, answer.time)
    }
  }

  // And a change that's merely too short is never passed over for a printed time.
  claim every legs: List<Leg> {
    if is_chain(question.timetable, question.trip, answer.train, legs)
        and describes(answer, legs)
        and trains_meet(legs) {
      result is :attempted(attempt) and describes(answer, attempt.route.legs)
    }
  }

  // If no chain accounts for her time, she's shown the best journey on her train.
  claim if result is :attempted(attempt)
      and not explains(question.timetable, attempt.route.legs, answer.time) {
    every legs: List<Leg> {
      if is_journey(question.timetable, question.trip, legs) and legs[0].train == answer.train {
        attempt.miss is none and is_as_early(attempt.route, legs)
      }
    }
  }

  (timetable, trip) = (question.timetable, question.trip)
  if timetable.trains[answer.train].time_at(trip.from) is none { return :not_from_here }

  candidates = routes(timetable, trip, answer.train)
  prove every legs: List<Leg> {
    if is_chain(timetable, trip, answer.train, legs) {
      any candidate in candidates { stands_for(timetable, trip, candidate.legs, legs) }
    }
  } by {
    staying_aboard_loses_nothing(timetable, trip, answer.train, legs)
    prove lists(candidates, staying_aboard(legs))
  }

  route = candidates.min_by(route => unlikeliness(timetable, trip, route, answer.time))
    else return :dead_end
  miss = first_miss(timetable, trip, route.legs)
    else return :attempted(Attempt { route, miss: none, recovery: none, at_best: none })
  recovery = fastest(timetable, Trip { ..trip, from: route.legs[miss.leg].from, ready: miss.ready })
  at_best = if recovery is none { fastest_on(timetable, trip, answer.train) } else { none }
  :attempted(Attempt { route, miss, recovery, at_best })
}

spec fn can_board(timetable: Timetable, trip: Trip, legs: [Leg], i: Int) -> Bool {
  0 <= i < legs.size
    and if i == 0 {
      legs[0].departs >= trip.ready
    } else {
      connects(timetable, trip, legs[i - 1], legs[i])
    }
}

pub fn first_miss(timetable: Timetable, trip: Trip, legs: [Leg]) -> Miss? {
  // The train that's reported is the first that can't be caught, and none is overlooked.
  claim if every i in 1..legs.size { legs[i - 1].to == legs[i].from } {
    caught = result?.leg else legs.size
    (every i in 0..caught { can_board(timetable, trip, legs, i) })
      and not can_board(timetable, trip, legs, caught)
  }

  claim if result is some(miss) {
    miss.leg < legs.size
      and legs[miss.leg].departs < miss.ready
      and miss.ready == on_platform(timetable, trip, legs, miss.leg)
  }

  for i, leg in legs {
    ready = if i == 0 { trip.ready } else { trip.after(timetable, legs[i - 1]).ready }
    if leg.departs < ready { return Miss { leg: i, ready } }
  }

  none
}

// Every chain of trains that starts with this one and covers the trip, whether or not they connect.
fn routes(timetable: Timetable, trip: Trip, train: TrainId) -> List<Journey> {
  claim every route in result { is_chain(timetable, trip, train, route.legs) }
  claim every legs: List<Leg> {
    if is_route(timetable, trip, train, legs) { lists(result, legs) }
  }

  decreases station_count - trip.from

  var found = List<Journey>()
  for stop in trip.from + 1..=trip.to {
    invariant every legs: List<Leg> {
      if is_route(timetable, trip, train, legs) and legs[0].to < stop { lists(found, legs) }
    }

    leg = ride(timetable, train, trip.from, stop) else continue
    if stop == trip.to { found.push(Journey { legs: [leg] }) }

    for next in 0..timetable.trains.size {
      invariant every legs: List<Leg> {
        if is_route(timetable, trip, train, legs)
            and (legs[0].to < stop
              or (legs[0].to == stop and (legs.size == 1 or legs[1].train < next))) {
          lists(found, legs)
        }
      }

      if next == train { continue }
      onward = routes(timetable, trip.after(timetable, leg), next)
      prove every legs: List<Leg> {
        if is_route(timetable, trip, train, legs)
            and legs[0].to == stop
            and legs.size > 1
            and legs[1].train == next {
          is_route(timetable, trip.after(timetable, leg), next, legs[1..])
            and legs == [leg] + legs[1..]
        }
      }

      for at, rest in onward {
        invariant every done in 0..at { lists(found, [leg] + onward[done].legs) }

        found.push(Journey { legs: [leg] + rest.legs })
      }
    }
  }

  found
}

// How well a route explains the time that she typed, with the best first.
type Fit =
  | plausible  // It arrives then, and each train is in before the next one leaves.
  | possible   // It arrives then, or would without its delay.
  | unrelated

fn fit(timetable: Timetable, route: Journey, typed: ClockTime) -> Fit {
  proved require is_ride(timetable, route.legs[route.legs.size - 1])
  claim (result is :plausible) == (shows(typed, route.arrival()) and trains_meet(route.legs))
  claim (result is :unrelated) == not explains(timetable, route.legs, typed)

  is_in_order = every i in 1..route.legs.size { route.legs[i - 1].arrives <= route.legs[i].departs }
  if clock_time(route.arrival()) == typed {
    return if is_in_order { :plausible } else { :possible }
  }

  if clock_time(printed_arrival(timetable, route.last_leg())) == typed {
    :possible
  } else {
    :unrelated
  }
}

// Of the routes that fit equally well, we give her the benefit of the doubt, and take the one
// that's nearest to working.
fn unlikeliness(
  timetable: Timetable,
  trip: Trip,
  route: Journey,
  typed: ClockTime,
) -> (Int, Int, Minute, Int) {
  proved require is_ride(timetable, route.legs[route.legs.size - 1])

  (
    Int(fit(timetable, route, typed)),
    minutes_short(timetable, trip, route),
    route.arrival(),
    route.legs.size,
  )
}

// How many more minutes the route's connections would need, in all.
fn minutes_short(timetable: Timetable, trip: Trip, route: Journey) -> Int {
  claim result >= 0 and (result == 0) == has_time_to_change(timetable, trip, route.legs)

  var total = 0
  for i in 1..route.legs.size {
    total += max(-minutes_to_spare(timetable, trip, route.legs[i - 1], route.legs[i]), 0)
  }

  total
}

// This is negative if the connection is missed.
fn minutes_to_spare(timetable: Timetable, trip: Trip, before: Leg, after: Leg) -> Int {
  after.departs - before.arrives - trip.minutes_to_change(timetable, before.to)
}

pub fn printed_arrival(timetable: Timetable, leg: Leg) -> Minute {
  leg.arrives - timetable.trains[leg.train].minutes_late(leg.to)
}

pub fn printed_departure(timetable: Timetable, leg: Leg) -> Minute {
  leg.departs - timetable.trains[leg.train].minutes_late(leg.from)
}
