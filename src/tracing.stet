// Works out which journey a trainee had in mind, and what happens to a traveler who tries it.
import ./clock { ClockTime, Minute, clock_time }
import ./journey { Journey, Leg, Trip, connects, fastest, ride }
import ./question { Answer, Question }
import ./timetable { Timetable, TrainId }

// The traveler can't board the leg at this position, since she isn't on its platform until `ready`.
pub data Miss { leg: Size, ready: Minute }

pub data Attempt {
  route: Journey,
  miss: Miss?,
  // The best that the traveler can still do after a miss. It's none if she's stranded.
  recovery: Journey?,
}

pub type Trace =
  | not_from_here  // The train doesn't stop where the traveler is.
  | dead_end       // No chain of trains leads from it to where she's going.
  | attempted(Attempt)

pub fn trace_answer(question: Question, answer: Answer) -> Trace {
  (timetable, trip) = (question.timetable, question.trip)
  if timetable.trains[answer.train].time_at(trip.from) is none { return :not_from_here }

  candidates = routes(timetable, trip, answer.train)
  route =
    candidates.min_by(route => unlikeliness(timetable, route, answer.time)) else return :dead_end
  miss = first_miss(timetable, trip, route.legs)
  recovery = if miss is some(missed) {
    fastest(timetable, Trip { from: route.legs[missed.leg].from, ready: missed.ready, to: trip.to })
  } else {
    none
  }

  :attempted(Attempt { route, miss, recovery })
}

spec fn can_board(timetable: Timetable, trip: Trip, legs: [Leg], i: Int) -> Bool {
  0 <= i < legs.size
    and if i == 0 {
      legs[0].departs >= trip.ready
    } else {
      connects(timetable, legs[i - 1], legs[i])
    }
}

pub fn first_miss(timetable: Timetable, trip: Trip, legs: [Leg]) -> Miss? {
  // The train that's reported is the first that can't be caught, and none is overlooked.
  claim if every i in 1..legs.size { legs[i - 1].to == legs[i].from } {
    caught = result?.leg else legs.size
    (every i in 0..caught { can_board(timetable, trip, legs, i) })
      and not can_board(timetable, trip, legs, caught)
  }

  claim if result is some(miss) { miss.leg < legs.size and legs[miss.leg].departs < miss.ready }

  for i, leg in legs {
    ready = if i == 0 { trip.ready } else { trip.after(timetable, legs[i - 1]).ready }
    if leg.departs < ready { return Miss { leg: i, ready } }
  }

  none
}

// Every chain of trains that starts with this one and covers the trip, whether or not they connect.
fn routes(timetable: Timetable, trip: Trip, train: TrainId) -> List<Journey> {
  var found = List<Journey>()
  for stop in trip.from + 1..=trip.to {
    leg = ride(timetable, train, trip.from, stop) else continue
    if stop == trip.to { found.push(Journey { legs: [leg] }) }

    for next in 0..timetable.trains.size {
      if next == train { continue }
      for rest in routes(timetable, trip.after(timetable, leg), next) {
        found.push(Journey { legs: [leg] + rest.legs })
      }
    }
  }

  found
}

// How well a route explains the time that she typed, with the best first.
type Fit =
  | plausible  // It arrives then, and each train is in before the next one leaves.
  | possible   // It arrives then, or would without its delay.
  | unrelated

fn fit(timetable: Timetable, route: Journey, typed: ClockTime) -> Fit {
  trains_meet = every i in 1..route.legs.size { route.legs[i - 1].arrives <= route.legs[i].departs }
  if clock_time(route.arrival()) == typed {
    return if trains_meet { :plausible } else { :possible }
  }

  if clock_time(printed_arrival(timetable, route.last_leg())) == typed {
    :possible
  } else {
    :unrelated
  }
}

// Of the routes that fit equally well, we give her the benefit of the doubt, and take the one
// that's nearest to working.
fn unlikeliness(timetable: Timetable, route: Journey, typed: ClockTime) -> (Int, Int, Minute, Int) {
  (
    Int(fit(timetable, route, typed)),
    minutes_short(timetable, route),
    route.arrival(),
    route.legs.size,
  )
}

// How many more minutes the route's connections would need, in all.
fn minutes_short(timetable: Timetable, route: Journey) -> Int {
  var total = 0
  for i in 1..route.legs.size {
    total += max(-minutes_to_spare(timetable, route.legs[i - 1], route.legs[i]), 0)
  }

  total
}

// This is negative if the connection is missed.
fn minutes_to_spare(timetable: Timetable, before: Leg, after: Leg) -> Int {
  after.departs - before.arrives - timetable.stops[before.to].minutes_to_change
}

pub fn printed_arrival(timetable: Timetable, leg: Leg) -> Minute {
  leg.arrives - timetable.trains[leg.train].minutes_late(leg.to)
}

pub fn printed_departure(timetable: Timetable, leg: Leg) -> Minute {
  leg.departs - timetable.trains[leg.train].minutes_late(leg.from)
}
