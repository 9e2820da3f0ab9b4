// A traveler's question, and which answers to it are right.
import ./clock { ClockTime, clock_time, shows }
import ./journey { Journey, Leg, Trip, fastest, fastest_on, is_earliest, is_journey }
import ./plan { Change, covers, follow, stages }
import ./timetable { Timetable, TrainId }

// How much of the journey the trainee is asked for.
pub type Mode = first_train | whole_journey

// The first train to take, any changes that she's asked for, and the time of arrival at the end of
// the trip.
pub data Answer { mode: Mode, train: TrainId, changes: List<Change> = [], time: ClockTime }
  where mode is :whole_journey or changes.is_empty()

pub spec fn describes(answer: Answer, legs: [Leg]) -> Bool {
  legs.size > 0
    and legs[0].train == answer.train
    and shows(answer.time, legs[legs.size - 1].arrives)
    and if answer.mode is :whole_journey { makes_changes(legs, answer.changes) }
}

pub spec fn makes_changes(legs: [Leg], changes: [Change]) -> Bool {
  legs.size == changes.size + 1 and every i in 1..legs.size {
    legs[i].from == changes[i - 1].station and legs[i].train == changes[i - 1].train
  }
}

pub type Question {
  pub readonly timetable: Timetable,
  pub readonly trip: Trip,
  pub readonly best: Journey,
}
  // Every traveler can get there, and no journey beats the one that's shown as the best.
  claim is_earliest(@timetable, @trip, @best.legs)
  // Nor does any arrive as soon with fewer changes.
  claim every legs: List<Leg> {
    if is_earliest(@timetable, @trip, legs) { @best.legs.size <= legs.size }
  }

// Returns none if the trip can't be made.
pub fn Question.of(timetable: Timetable, trip: Trip) -> Question? {
  claim if result is some(made) { made.timetable == timetable and made.trip == trip }
  claim every legs: List<Leg> {
    if is_journey(timetable, trip, legs) { result is not none }
  }

  Question { timetable, trip, best: try fastest(timetable, trip) }
}

// Whether the answer's trains exist, and its changes come in order between the ends of the trip.
pub fn Question.can_mark(self, answer: Answer) -> Bool {
  if answer.mode is :first_train { return answer.train < @timetable.trains.size }
  covers(@timetable, @trip, stages(@trip, answer.train, answer.changes))
}

// Returns the journey that the answer describes, if the answer is right.
pub fn Question.accept(self, answer: Answer) -> Journey? {
  require @can_mark(answer)

  // Any journey that arrives at the earliest possible time is accepted, and nothing else is.
  claim every legs: List<Leg> {
    if is_earliest(@timetable, @trip, legs) and describes(answer, legs) { result is not none }
  }

  claim if result is some(hers) {
    is_earliest(@timetable, @trip, hers.legs) and describes(answer, hers.legs)
  }

  // A traveler who follows an accepted answer is never left on a platform, even with luggage.
  claim if result is some(hers) {
    every i in 1..hers.legs.size {
      hers.legs[i - 1].arrives
          + @timetable.stops[hers.legs[i].from].minutes_to_change
          + (if @trip.has_luggage { 3 } else { 0 })
        <= hers.legs[i].departs
    }
  }

  hers = try @journey_for(answer)
  is_right = hers.arrival() == @best.arrival() and clock_time(hers.arrival()) == answer.time
  if is_right { hers } else { none }
}

// The journey that she gave, if it works. If she gave only a train, it's the best on that train.
fn Question.journey_for(self, answer: Answer) -> Journey? {
  if answer.mode is :first_train { return fastest_on(@timetable, @trip, answer.train) }
  plan = stages(@trip, answer.train, answer.changes)
  :arrived(hers) = follow(@timetable, @trip, plan) else return none
  hers
}
