// Names the slip that explains a wrong answer.
import ./clock { ClockTime, clock_time, is_same_day }
import ./journey { Journey, Leg, Trip, fastest_on, printed_arrival, printed_departure }
import ./plan { Breakdown, MissedTrain }
import ./question { Answer, Question, describes }
import ./readings { arrival, seems_to_work, with_a_minute_to_spare, without_delays }
import ./slip { Slip }
import ./timetable { Station, Timetable, Train }
import ./tracing { Trace }

// Whether a trainee who makes this slip would see any way to arrive so soon on that first train.
spec fn could_have_planned(question: Question, route: Journey, slip: Slip) -> Bool {
  any legs: List<Leg> {
    seems_to_work(question.timetable, question.trip, legs, slip)
      and legs[0].train == route.legs[0].train
      and legs[legs.size - 1].arrives <= route.arrival()
  }
}

// Names the likeliest reason for a wrong answer.
pub fn diagnose(question: Question, answer: Answer, trace: Trace) -> Slip {
  // A slow answer isn't blamed on delays or tight connections if it shows that she coped with them.
  claim if trace is :arrived(route)
      and describes(answer, route.legs)
      and result is :delay | :close_call {
    could_have_planned(question, route, result)
  }

  match trace {
    :not_from_here | :dead_end => :misreading
    :arrived(route) => reason_for_arrival(question, route, answer.time)
    :broke_down(found) => reason_for_breakdown(question.timetable, found, answer.time)
  }
}

// Her journey works, so it's either slow or doesn't arrive when she says.
fn reason_for_arrival(question: Question, route: Journey, typed: ClockTime) -> Slip {
  if clock_time(route.arrival()) == typed { return reason_for_slowness(question, route) }

  last = route.last_leg()
  if leaves_out_delay(question.timetable.trains[last.train], last.to, typed) { return :delay }
  reason_for_time(question, route, typed)
}

fn reason_for_breakdown(timetable: Timetable, found: Breakdown, typed: ClockTime) -> Slip {
  :missed(missed) = found.snag else return :misreading
  last = found.unreached.last() else found.failed
  if leaves_out_delay(timetable.trains[last.train], last.to, typed) { return :delay }
  reason_for_miss(timetable, found.ridden, missed)
}

// Whether she typed the printed time of a train that's late at this station.
fn leaves_out_delay(train: Train, station: Station, typed: ClockTime) -> Bool {
  due = train.printed[station] else return false
  clock_time(due) == typed and clock_time(due + train.minutes_late(station)) != typed
}

// After the legs in `ridden`, the traveler isn't ready until her next train has departed.
fn reason_for_miss(timetable: Timetable, ridden: [Leg], missed: MissedTrain) -> Slip {
  departs = missed.departs
  before = ridden.last() else {
    return if is_same_day(departs, missed.ready) { :departed } else { :midnight }
  }

  // If the station's own minutes are there, only her luggage can have kept her.
  if departs - before.arrives >= timetable.stops[before.to].minutes_to_change { return :luggage }
  if before.arrives <= departs { return :short_change }

  // The two trains don't even meet. Either 00:03 looked earlier than 23:59, or they would on time.
  if not is_same_day(before.arrives, departs) { return :midnight }
  if printed_arrival(timetable, before) <= departs { :delay } else { :short_change }
}

// Her journey works and her time is right for it, but there's an earlier one.
fn reason_for_slowness(question: Question, route: Journey) -> Slip {
  (cautious, printed) =
    (with_a_minute_to_spare(question.timetable), without_delays(question.timetable))
  if arrival(cautious, question.trip) == route.arrival()
      and allows(cautious, question.trip, route) {
    return :close_call
  }

  if needs_a_late_train(question) and allows(printed, question.trip, route) { return :delay }
  if is_same_day(question.best.arrival(), route.arrival()) { :slower } else { :midnight }
}

// Whether this reading of the table has a way to arrive as soon as her route does, on her train.
fn allows(reading: Timetable, trip: Trip, route: Journey) -> Bool {
  fastest_on(reading, trip, route.legs[0].train) is some(seen) and seen.arrival() <= route.arrival()
}

// Her journey works, but doesn't arrive when she says.
fn reason_for_time(question: Question, route: Journey, typed: ClockTime) -> Slip {
  has_wrong_hour = typed.hour != clock_time(route.arrival()).hour
  if has_wrong_hour and not is_same_day(question.trip.ready, route.arrival()) { return :midnight }
  if printed_arrival(question.timetable, route.last_leg()) != route.arrival() { return :delay }
  :misreading
}

// Whether the best journey boards a train that would have gone, had it been on time.
fn needs_a_late_train(question: Question) -> Bool {
  var rest = question.trip
  for leg in question.best.legs {
    if printed_departure(question.timetable, leg) < rest.ready { return true }
    rest = rest.after(question.timetable, leg)
  }

  false
}
