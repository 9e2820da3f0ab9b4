// A traveler's question, and which answers to it are right.
import ./clock { ClockTime, clock_time, shows }
import ./journey { Journey, Leg, Trip, fastest, fastest_on, is_earliest, is_journey }
import ./timetable { Timetable, TrainId }

// The first train to take, and the time of arrival at the end of the trip.
pub data Answer { train: TrainId, time: ClockTime }

pub spec fn describes(answer: Answer, legs: [Leg]) -> Bool {
  legs.size > 0
    and legs[0].train == answer.train
    and shows(answer.time, legs[legs.size - 1].arrives)
}

pub type Question {
  pub readonly timetable: Timetable,
  pub readonly trip: Trip,
  pub readonly best: Journey,
}
  // Every traveler can get there, and no journey beats the one that's shown as the best.
  claim is_earliest(@timetable, @trip, @best.legs)

// Returns none if the trip can't be made.
pub fn Question.of(timetable: Timetable, trip: Trip) -> Question? {
  claim if result is some(made) { made.timetable == timetable and made.trip == trip }
  claim every legs: List<Leg> {
    if is_journey(timetable, trip, legs) { result is not none }
  }

  Question { timetable, trip, best: try fastest(timetable, trip) }
}

// Returns the journey that the answer describes, if the answer is right.
pub fn Question.accept(self, answer: Answer) -> Journey? {
  require answer.train < @timetable.trains.size

  // Any journey that arrives at the earliest possible time is accepted, and nothing else is.
  claim every legs: List<Leg> {
    if is_earliest(@timetable, @trip, legs) and describes(answer, legs) { result is not none }
  }

  claim if result is some(hers) {
    is_earliest(@timetable, @trip, hers.legs) and describes(answer, hers.legs)
  }

  // A traveler who follows an accepted answer is never left on a platform.
  claim if result is some(hers) {
    every i in 1..hers.legs.size {
      hers.legs[i - 1].arrives + @timetable.stops[hers.legs[i].from].minutes_to_change
        <= hers.legs[i].departs
    }
  }

  hers = try fastest_on(@timetable, @trip, answer.train)
  is_right = hers.arrival() == @best.arrival() and clock_time(hers.arrival()) == answer.time
  if is_right { hers } else { none }
}
