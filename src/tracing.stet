// Works out which journey a trainee had in mind, and what happens to a traveler who tries it.
import ./clock { ClockTime, Minute, clock_time }
import ./journey { Journey, Leg, Trip, connects, fastest, is_journey, is_ride, ride }
import ./question { Answer, Question, is_earliest }
import ./timetable { Timetable, TrainId }

// The traveler can't board the leg at this position, since she isn't on its platform until `ready`.
pub data Miss { leg: Size, ready: Minute }

pub data Attempt {
  route: Journey,
  miss: Miss?,
  // The best that the traveler can still do after a miss. It's none if she's stranded.
  recovery: Journey?,
}

pub type Trace =
  | not_from_here  // The train doesn't stop where the traveler is.
  | dead_end       // No chain of trains leads from it to where she's going.
  | attempted(Attempt)

// Whether these legs lead from this train to the end of the trip, whether or not they connect.
spec fn is_chain(timetable: Timetable, trip: Trip, train: TrainId, legs: [Leg]) -> Bool {
  legs.size > 0
    and legs[0].train == train
    and legs[0].from == trip.from
    and legs[legs.size - 1].to == trip.to
    and (every leg in legs { is_ride(timetable, leg) })
    and (every i in 1..legs.size { legs[i - 1].to == legs[i].from })
}

// Whether this is what really happens to a traveler who tries the route. She catches every train up
// to the miss and can't catch that one, and is then given the best that's left, if there is any.
spec fn is_what_happens(attempt: Attempt, timetable: Timetable, trip: Trip) -> Bool {
  legs = attempt.route.legs
  miss = attempt.miss else return is_journey(timetable, trip, legs) and attempt.recovery is none

  miss.leg < legs.size
    and (every i in 0..miss.leg { can_board(timetable, trip, legs, i) })
    and not can_board(timetable, trip, legs, miss.leg)
    and miss.ready == on_platform(timetable, trip, legs, miss.leg)
    and is_best_left(attempt.recovery, timetable, Trip {
      from: legs[miss.leg].from,
      ready: miss.ready,
      to: trip.to,
    })
}

// When the traveler is ready for the leg at this position.
spec fn on_platform(timetable: Timetable, trip: Trip, legs: [Leg], i: Int) -> Int {
  before = legs.get(i - 1) else return trip.ready
  before.arrives + timetable.stops[before.to].minutes_to_change
}

spec fn is_best_left(recovery: Journey?, timetable: Timetable, rest: Trip) -> Bool {
  if recovery is some(journey) {
    is_earliest(timetable, rest, journey.legs)
  } else {
    every legs: List<Leg> { not is_journey(timetable, rest, legs) }
  }
}

pub fn trace_answer(question: Question, answer: Answer) -> Trace {
  require answer.train < question.timetable.trains.size
  claim if result is :attempted(attempt) {
    is_chain(question.timetable, question.trip, answer.train, attempt.route.legs)
      and is_what_happens(attempt, question.timetable, question.trip)
  }

  // A traveler who takes the advice after a miss isn't left on a platform again.
  claim if result is :attempted(attempt)
      and attempt.miss is some(miss)
      and attempt.recovery is some(rest) {
    is_journey(question.timetable, question.trip, attempt.route.legs[..miss.leg] + rest.legs)
  }

  (timetable, trip) = (question.timetable, question.trip)
  if timetable.trains[answer.train].time_at(trip.from) is none { return :not_from_here }

  candidates = routes(timetable, trip, answer.train)
  route =
    candidates.min_by(route => unlikeliness(timetable, route, answer.time)) else return :dead_end
  miss = first_miss(timetable, trip, route.legs)
  recovery = if miss is some(missed) {
    fastest(timetable, Trip { from: route.legs[missed.leg].from, ready: missed.ready, to: trip.to })
  } else {
    none
  }

  :attempted(Attempt { route, miss, recovery })
}

spec fn can_board(timetable: Timetable, trip: Trip, legs: [Leg], i: Int) -> Bool {
  0 <= i < legs.size
    and if i == 0 {
      legs[0].departs >= trip.ready
    } else {
      connects(timetable, legs[i - 1], legs[i])
    }
}

pub fn first_miss(timetable: Timetable, trip: Trip, legs: [Leg]) -> Miss? {
  // The train that's reported is the first that can't be caught, and none is overlooked.
  claim if every i in 1..legs.size { legs[i - 1].to == legs[i].from } {
    caught = result?.leg else legs.size
    (every i in 0..caught { can_board(timetable, trip, legs, i) })
      and not can_board(timetable, trip, legs, caught)
  }

  claim if result is some(miss) {
    miss.leg < legs.size
      and legs[miss.leg].departs < miss.ready
      and miss.ready == on_platform(timetable, trip, legs, miss.leg)
  }

  for i, leg in legs {
    ready = if i == 0 { trip.ready } else { trip.after(timetable, legs[i - 1]).ready }
    if leg.departs < ready { return Miss { leg: i, ready } }
  }

  none
}

// Every chain of trains that starts with this one and covers the trip, whether or not they connect.
fn routes(timetable: Timetable, trip: Trip, train: TrainId) -> List<Journey> {
  claim every route in result { is_chain(timetable, trip, train, route.legs) }

  var found = List<Journey>()
  for stop in trip.from + 1..=trip.to {
    leg = ride(timetable, train, trip.from, stop) else continue
    if stop == trip.to { found.push(Journey { legs: [leg] }) }

    for next in 0..timetable.trains.size {
      if next == train { continue }
      for rest in routes(timetable, trip.after(timetable, leg), next) {
        found.push(Journey { legs: [leg] + rest.legs })
      }
    }
  }

  found
}

// How well a route explains the time that she typed, with the best first.
type Fit =
  | plausible  // It arrives then, and each train is in before the next one leaves.
  | possible   // It arrives then, or would without its delay.
  | unrelated

fn fit(timetable: Timetable, route: Journey, typed: ClockTime) -> Fit {
  trains_meet = every i in 1..route.legs.size { route.legs[i - 1].arrives <= route.legs[i].departs }
  if clock_time(route.arrival()) == typed {
    return if trains_meet { :plausible } else { :possible }
  }

  if clock_time(printed_arrival(timetable, route.last_leg())) == typed {
    :possible
  } else {
    :unrelated
  }
}

// Of the routes that fit equally well, we give her the benefit of the doubt, and take the one
// that's nearest to working.
fn unlikeliness(timetable: Timetable, route: Journey, typed: ClockTime) -> (Int, Int, Minute, Int) {
  (
    Int(fit(timetable, route, typed)),
    minutes_short(timetable, route),
    route.arrival(),
    route.legs.size,
  )
}

// How many more minutes the route's connections would need, in all.
fn minutes_short(timetable: Timetable, route: Journey) -> Int {
  var total = 0
  for i in 1..route.legs.size {
    total += max(-minutes_to_spare(timetable, route.legs[i - 1], route.legs[i]), 0)
  }

  total
}

// This is negative if the connection is missed.
fn minutes_to_spare(timetable: Timetable, before: Leg, after: Leg) -> Int {
  after.departs - before.arrives - timetable.stops[before.to].minutes_to_change
}

pub fn printed_arrival(timetable: Timetable, leg: Leg) -> Minute {
  leg.arrives - timetable.trains[leg.train].minutes_late(leg.to)
}

pub fn printed_departure(timetable: Timetable, leg: Leg) -> Minute {
  leg.departs - timetable.trains[leg.train].minutes_late(leg.from)
}
