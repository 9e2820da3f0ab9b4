// Judges whether a slip matters in a question, which is what makes the question practice for it.
import ./clock { Minute, is_same_day }
import ./journey { Leg, Trip, fastest_on, is_journey }
import ./question { Question }
import ./readings {
  arrival, seems_to_work, with_a_minute_to_spare, with_changing_times, without_delays,
}
import ./slip { Slip }
import ./timetable { TrainId }

// A train that left within this many minutes of the traveler being ready still looks tempting.
const just_gone = 5

// What it means for a sort of slip to matter in a question.
pub spec fn matters_in(question: Question, slip: Slip) -> Bool {
  trains = question.timetable.trains
  match slip {
    :delay | :short_change | :departed | :close_call => not gets_away_with(question, slip)
    :slower => any id in 0..trains.size {
      is_next_train(question, id) and is_slow_way(question, id)
    }
    :midnight => question.trip.ready.floor_div(1440) != question.best.arrival().floor_div(1440)
    :misreading => any id, train in trains {
      is_next_train(question, id) and train.printed[question.trip.to] is none
    }
    :luggage => question.trip.has_luggage and any legs: List<Leg> {
      seems_to_work(question.timetable, question.trip, legs, slip)
        and legs[legs.size - 1].arrives < question.best.arrival()
    }
  }
}

// Whether she'd still come to the right time, in spite of the slip.
spec fn gets_away_with(question: Question, slip: Slip) -> Bool {
  (timetable, trip, earliest) = (question.timetable, question.trip, question.best.arrival())
  (any legs: List<Leg> {
    seems_to_work(timetable, trip, legs, slip) and legs[legs.size - 1].arrives == earliest
  })
    and every legs: List<Leg> {
      if seems_to_work(timetable, trip, legs, slip) { legs[legs.size - 1].arrives >= earliest }
    }
}

// When the traveler could board this train, or none if it has gone or doesn't stop there.
spec fn boards_at(question: Question, id: Int) -> Int? {
  train = try question.timetable.trains.get(id)
  departs = (try train.printed[question.trip.from]) + train.minutes_late(question.trip.from)
  if departs >= question.trip.ready { departs } else { none }
}

// Whether it's the first train that she could board. Of two that leave together, that's the one
// further left on the page.
spec fn is_next_train(question: Question, id: Int) -> Bool {
  departs = boards_at(question, id) else return false
  every other in 0..question.timetable.trains.size {
    if boards_at(question, other) is some(theirs) {
      departs < theirs or (departs == theirs and id <= other)
    }
  }
}

// Whether this train gets the traveler there, but only later than she could arrive.
spec fn is_slow_way(question: Question, id: Int) -> Bool {
  (timetable, trip, earliest) = (question.timetable, question.trip, question.best.arrival())
  (any legs: List<Leg> { is_journey(timetable, trip, legs) and legs[0].train == id })
    and every legs: List<Leg> {
      if is_journey(timetable, trip, legs) and legs[0].train == id {
        legs[legs.size - 1].arrives > earliest
      }
    }
}

// Whether a trainee who is prone to this slip could be caught out by this question.
pub fn invites(question: Question, slip: Slip) -> Bool {
  claim result == matters_in(question, slip)

  (timetable, trip, earliest) = (question.timetable, question.trip, question.best.arrival())
  match slip {
    :delay => {
      printed = without_delays(timetable)
      prove every legs: List<Leg> {
        seems_to_work(timetable, trip, legs, :delay) == is_journey(printed, trip, legs)
      }

      arrival(printed, trip) != earliest
    }
    :short_change => {
      arrival(with_changing_times(timetable, _ => 0), Trip { ..trip, has_luggage: false })
        != earliest
    }
    :departed => arrival(timetable, Trip { ..trip, ready: trip.ready - just_gone }) != earliest
    :close_call => arrival(with_a_minute_to_spare(timetable), trip) != earliest
    :slower => {
      next_train(question) is some(train)
        and fastest_on(timetable, trip, train) is some(obvious)
        and obvious.arrival() > earliest
    }
    :midnight => not is_same_day(trip.ready, earliest)
    :misreading => {
      next_train(question) is some(train) and timetable.trains[train].time_at(trip.to) is none
    }
    :luggage => {
      arrival(timetable, Trip { ..trip, has_luggage: false }) is some(unburdened)
        and unburdened < earliest
    }
  }
}

// The first train that the traveler could board, wherever it goes.
fn next_train(question: Question) -> TrainId? {
  claim every id: Int { is_next_train(question, id) == (result == id) }

  var next: (Minute, TrainId)? = none
  for id, train in question.timetable.trains {
    invariant if next is some((leaves, first)) {
      first < id and boards_at(question, first) == leaves
    }

    invariant every other in 0..id {
      if boards_at(question, other) is some(theirs) {
        next is some((leaves, first)) and (leaves < theirs or (leaves == theirs and first <= other))
      }
    }

    departs = train.time_at(question.trip.from) else continue
    is_first = if next is some((earlier, _)) { departs < earlier } else { true }
    if departs >= question.trip.ready and is_first { next = (departs, id) }
  }

  (try next).1
}
