// Works out which journey a trainee had in mind, and what happens to a traveler who tries it.
part proofs/tracing

import ./clock { ClockTime, Minute, clock_time, shows }
import ./journey {
  Journey, Leg, Trip, fastest_on, full_changing_time, is_as_early, is_as_good, is_journey, is_ride,
  printed_arrival, ride,
}
import ./plan { Breakdown, MissedTrain, follow, is_first_snag, stages, stages_of }
import ./question { Answer, Question, describes, makes_changes }
import ./timetable { Timetable, TrainId, station_count }

pub type Trace =
  | not_from_here          // The train doesn't stop where the traveler is.
  | dead_end               // No chain of trains leads from it to where she's going.
  | arrived(Journey)       // The journey that was typed or guessed works.
  | broke_down(Breakdown)  // It doesn't.

// Whether these legs lead from this train to the end of the trip, whether or not they connect.
spec fn is_chain(timetable: Timetable, trip: Trip, train: TrainId, legs: [Leg]) -> Bool {
  legs.size > 0
    and legs[0].train == train
    and legs[0].from == trip.from
    and legs[legs.size - 1].to == trip.to
    and (every leg in legs { is_ride(timetable, leg) })
    and (every i in 1..legs.size { legs[i - 1].to == legs[i].from })
}

// Whether this is what really happens to a traveler who tries the route. If it doesn't work, she
// catches every train up to the miss and can't catch that one.
spec fn is_what_happens(trace: Trace, timetable: Timetable, trip: Trip, route: Journey) -> Bool {
  match trace {
    :arrived(hers) => hers == route and is_journey(timetable, trip, route.legs)
    :broke_down(found) =>
      found.snag is :missed(_) and is_first_snag(timetable, trip, stages_of(route.legs), found)
    :not_from_here | :dead_end => false
  }
}

// Whether the typed time is when these legs arrive, or when their last train is printed to.
spec fn explains(timetable: Timetable, legs: [Leg], typed: ClockTime) -> Bool {
  last = legs.last() else return false
  shows(typed, last.arrives)
    or (timetable.trains.get(last.train) is some(train)
      and train.printed[last.to] is some(due)
      and shows(typed, due))
}

// Whether each train is in before the next one leaves, even if there's no time to change.
spec fn trains_meet(legs: [Leg]) -> Bool {
  every i in 1..legs.size { legs[i - 1].arrives <= legs[i].departs }
}

pub fn trace_answer(question: Question, answer: Answer) -> Trace {
  require question.can_mark(answer)

  // If she gave her changes, nothing is guessed.
  claim if answer.mode is :whole_journey {
    match result {
      :arrived(hers) => is_journey(question.timetable, question.trip, hers.legs)
        and hers.legs[0].train == answer.train
        and makes_changes(hers.legs, answer.changes)
      :broke_down(found) => is_first_snag(
        question.timetable,
        question.trip,
        stages(question.trip, answer.train, answer.changes),
        found,
      ) and if found.snag is :missed(missed) { missed.way_on is not :at_best(_) }
      :not_from_here | :dead_end => false
    }
  } else {
    result == trace_guess(question, answer)
  }

  if answer.mode is :first_train { return trace_guess(question, answer) }
  plan = stages(question.trip, answer.train, answer.changes)
  match follow(question.timetable, question.trip, plan) {
    :arrived(hers) => :arrived(hers)
    :broke_down(found) => :broke_down(found)
  }
}

// Traces an answer that has only the first train and the time.
fn trace_guess(question: Question, answer: Answer) -> Trace {
  require answer.train < question.timetable.trains.size, answer.mode is :first_train
  claim if guess_route(question, answer) is some(route) {
    is_what_happens(result, question.timetable, question.trip, route)
  } else {
    result is :not_from_here | :dead_end
  }

  // She's told that her train doesn't stop there exactly when it doesn't.
  claim (result is :not_from_here)
    == (question.timetable.trains[answer.train].printed[question.trip.from] is none)

  // If any journey that works gives her answer, she's never blamed for a miss.
  claim every legs: List<Leg> {
    if is_journey(question.timetable, question.trip, legs) and describes(answer, legs) {
      result is :arrived(hers) and describes(answer, hers.legs)
    }
  }

  // If the guess doesn't account for her time, she's shown the best journey on her train.
  claim if guess_route(question, answer) is some(route)
      and not explains(question.timetable, route.legs, answer.time) {
    every legs: List<Leg> {
      if is_journey(question.timetable, question.trip, legs) and legs[0].train == answer.train {
        result is :arrived(hers) and is_as_early(hers, legs)
      }
    }
  }

  claim if result is :broke_down(found) and found.snag is :missed(missed) {
    match missed.way_on {
      // A traveler who takes the advice after a miss isn't left on a platform again.
      :from_there(onward) =>
        is_journey(question.timetable, question.trip, found.ridden + onward.legs)
      // Failing that, she's given the earliest journey on her train, with its fewest changes.
      :at_best(best) => is_journey(question.timetable, question.trip, best.legs)
        and best.legs[0].train == answer.train
        and every legs: List<Leg> {
          if is_journey(question.timetable, question.trip, legs) and legs[0].train == answer.train {
            is_as_good(best, legs)
          }
        }
      // A guess never strands a traveler whose train starts a journey that works.
      :stranded => every legs: List<Leg> {
        if is_journey(question.timetable, question.trip, legs) { legs[0].train != answer.train }
      }
    }
  }

  (timetable, trip) = (question.timetable, question.trip)
  if timetable.trains[answer.train].time_at(trip.from) is none { return :not_from_here }

  route = guess_route(question, answer) else return :dead_end
  match follow(timetable, trip, stages_of(route.legs)) {
    :arrived(hers) => :arrived(hers)
    :broke_down(found) => :broke_down(with_last_resort(found, timetable, trip, answer.train))
  }
}

// The route is only a guess, so it strands the traveler only if her first train is no use at all.
fn with_last_resort(
  take found: Breakdown,
  timetable: Timetable,
  trip: Trip,
  first: TrainId,
) -> Breakdown {
  if found.snag is :missed(missed)
      and missed.way_on is :stranded
      and fastest_on(timetable, trip, first) is some(best) {
    found.snag = :missed(MissedTrain { ..missed, way_on: :at_best(best) })
  }

  found
}

// The chain of trains that she most likely had in mind, or none if her train starts none.
fn guess_route(question: Question, answer: Answer) -> Journey? {
  require answer.train < question.timetable.trains.size, answer.mode is :first_train
  claim if result is some(route) {
    is_chain(question.timetable, question.trip, answer.train, route.legs)
  }

  claim every legs: List<Leg> {
    if is_chain(question.timetable, question.trip, answer.train, legs) { result is not none }
  }

  // If any journey that works gives her answer, the guess is such a journey.
  claim every legs: List<Leg> {
    if is_journey(question.timetable, question.trip, legs) and describes(answer, legs) {
      result is some(route)
        and is_journey(question.timetable, question.trip, route.legs)
        and describes(answer, route.legs)
    }
  }

  // The guess accounts for her time if any chain does. So a miss that her answer depends on isn't
  // hidden behind some other way of getting there.
  claim every legs: List<Leg> {
    if is_chain(question.timetable, question.trip, answer.train, legs)
        and explains(question.timetable, legs, answer.time) {
      result is some(route) and explains(question.timetable, route.legs, answer.time)
    }
  }

  // And a change that's merely too short is never passed over for a printed time.
  claim every legs: List<Leg> {
    if is_chain(question.timetable, question.trip, answer.train, legs)
        and describes(answer, legs)
        and trains_meet(legs) {
      result is some(route) and describes(answer, route.legs)
    }
  }

  // If no chain accounts for her time, the guess is the best journey on her train.
  claim if result is some(route) and not explains(question.timetable, route.legs, answer.time) {
    every legs: List<Leg> {
      if is_journey(question.timetable, question.trip, legs) and legs[0].train == answer.train {
        is_journey(question.timetable, question.trip, route.legs) and is_as_early(route, legs)
      }
    }
  }

  (timetable, trip) = (question.timetable, question.trip)
  candidates = routes(timetable, trip, answer.train)
  prove every legs: List<Leg> {
    if is_chain(timetable, trip, answer.train, legs) {
      any candidate in candidates { stands_for(timetable, trip, candidate.legs, legs) }
    }
  } by {
    staying_aboard_loses_nothing(timetable, trip, answer.train, legs)
    prove lists(candidates, staying_aboard(legs))
  }

  candidates.min_by(route => unlikeliness(timetable, trip, route, answer.time))
}

// Every chain of trains that starts with this one and covers the trip, whether or not they connect.
fn routes(timetable: Timetable, trip: Trip, train: TrainId) -> List<Journey> {
  claim every route in result { is_chain(timetable, trip, train, route.legs) }
  claim every legs: List<Leg> {
    if is_route(timetable, trip, train, legs) { lists(result, legs) }
  }

  decreases station_count - trip.from

  var found = List<Journey>()
  for stop in trip.from + 1..=trip.to {
    invariant every legs: List<Leg> {
      if is_route(timetable, trip, train, legs) and legs[0].to < stop { lists(found, legs) }
    }

    leg = ride(timetable, train, trip.from, stop) else continue
    if stop == trip.to { found.push(Journey { legs: [leg] }) }

    for next in 0..timetable.trains.size {
      invariant every legs: List<Leg> {
        if is_route(timetable, trip, train, legs)
            and (legs[0].to < stop
              or (legs[0].to == stop and (legs.size == 1 or legs[1].train < next))) {
          lists(found, legs)
        }
      }

      if next == train { continue }
      onward = routes(timetable, trip.after(timetable, leg), next)
      prove every legs: List<Leg> {
        if is_route(timetable, trip, train, legs)
            and legs[0].to == stop
            and legs.size > 1
            and legs[1].train == next {
          is_route(timetable, trip.after(timetable, leg), next, legs[1..])
            and legs == [leg] + legs[1..]
        }
      }

      for at, rest in onward {
        invariant every done in 0..at { lists(found, [leg] + onward[done].legs) }

        found.push(Journey { legs: [leg] + rest.legs })
      }
    }
  }

  found
}

// How well a route explains the time that she typed, with the best first.
type Fit =
  | plausible  // It arrives then, and each train is in before the next one leaves.
  | possible   // It arrives then, or would without its delay.
  | unrelated

fn fit(timetable: Timetable, route: Journey, typed: ClockTime) -> Fit {
  proved require is_ride(timetable, route.legs[route.legs.size - 1])
  claim (result is :plausible) == (shows(typed, route.arrival()) and trains_meet(route.legs))
  claim (result is :unrelated) == not explains(timetable, route.legs, typed)

  is_in_order = every i in 1..route.legs.size { route.legs[i - 1].arrives <= route.legs[i].departs }
  if clock_time(route.arrival()) == typed {
    return if is_in_order { :plausible } else { :possible }
  }

  if clock_time(printed_arrival(timetable, route.last_leg())) == typed {
    :possible
  } else {
    :unrelated
  }
}

// Of the routes that fit equally well, we give her the benefit of the doubt, and take the one
// that's nearest to working.
fn unlikeliness(
  timetable: Timetable,
  trip: Trip,
  route: Journey,
  typed: ClockTime,
) -> (Int, Int, Minute, Int) {
  proved require is_ride(timetable, route.legs[route.legs.size - 1])

  (
    Int(fit(timetable, route, typed)),
    minutes_short(timetable, trip, route),
    route.arrival(),
    route.legs.size,
  )
}

// How many more minutes the route's connections would need, in all.
fn minutes_short(timetable: Timetable, trip: Trip, route: Journey) -> Int {
  claim result >= 0 and (result == 0) == has_time_to_change(timetable, trip, route.legs)

  var total = 0
  for i in 1..route.legs.size {
    total += max(-minutes_to_spare(timetable, trip, route.legs[i - 1], route.legs[i]), 0)
  }

  total
}

// This is negative if the connection is missed.
fn minutes_to_spare(timetable: Timetable, trip: Trip, before: Leg, after: Leg) -> Int {
  after.departs - before.arrives - trip.minutes_to_change(timetable, before.to)
}
