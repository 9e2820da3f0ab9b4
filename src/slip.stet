// The sorts of slip: which one explains a wrong answer, and which questions invite each of them.
import ./clock { ClockTime, Minute, clock_time, is_same_day }
import ./journey {
  Journey, Leg, Trip, fastest, fastest_on, full_changing_time, is_journey, is_ride,
}
import ./plan { Breakdown, MissedTrain }
import ./question { Answer, Question, describes }
import ./timetable { Station, Timetable, Train, TrainId, station_count }
import ./tracing { Trace, printed_arrival, printed_departure }

pub table Slip | topic: Str              | advice: Str {
  delay        | "delays"                | "Add the delay to every time with a *."
  short_change | "changing time"         | "A change needs the full minutes."
  departed     | "trains that have gone" | "Check the boarding time."
  close_call   | "tight connections"     | "Exactly enough time is enough."
  slower       | "the fastest way"       | "Look for a later train, or a change."
  midnight     | "midnight"              | "After 23:59 comes 00:00, which is later."
  misreading   | "reading the table"     | "Check where each train stops."
  luggage      | "heavy luggage"         | "Add 3 minutes at every change."
}

// Whether there's any question on this slip for such a traveler.
pub fn Slip.applies(self, has_luggage: Bool) -> Bool { has_luggage or self is not :luggage }

// A train that left within this many minutes of the traveler being ready still looks tempting.
const just_gone = 5

// Names the likeliest reason for a wrong answer.
pub fn diagnose(question: Question, answer: Answer, trace: Trace) -> Slip {
  // A slow answer isn't blamed on delays or tight connections if it shows that she coped with them.
  claim if trace is :arrived(route)
      and describes(answer, route.legs)
      and result is :delay | :close_call {
    could_have_planned(question, route, result)
  }

  match trace {
    :not_from_here | :dead_end => :misreading
    :arrived(route) => reason_for_arrival(question, route, answer.time)
    :broke_down(found) => reason_for_breakdown(question.timetable, found, answer.time)
  }
}

// Her journey works, so it's either slow or doesn't arrive when she says.
fn reason_for_arrival(question: Question, route: Journey, typed: ClockTime) -> Slip {
  if clock_time(route.arrival()) == typed { return reason_for_slowness(question, route) }

  last = route.last_leg()
  if leaves_out_delay(question.timetable.trains[last.train], last.to, typed) { return :delay }
  reason_for_time(question, route, typed)
}

fn reason_for_breakdown(timetable: Timetable, found: Breakdown, typed: ClockTime) -> Slip {
  :missed(missed) = found.snag else return :misreading
  last = found.unreached.last() else found.failed
  if leaves_out_delay(timetable.trains[last.train], last.to, typed) { return :delay }
  reason_for_miss(timetable, found.ridden, missed)
}

// Whether she typed the printed time of a train that's late at this station.
fn leaves_out_delay(train: Train, station: Station, typed: ClockTime) -> Bool {
  due = train.printed[station] else return false
  clock_time(due) == typed and clock_time(due + train.minutes_late(station)) != typed
}

// After the legs in `ridden`, the traveler isn't ready until her next train has departed.
fn reason_for_miss(timetable: Timetable, ridden: [Leg], missed: MissedTrain) -> Slip {
  departs = missed.departs
  before = ridden.last() else {
    return if is_same_day(departs, missed.ready) { :departed } else { :midnight }
  }

  // If the station's own minutes are there, only her luggage can have kept her.
  if departs - before.arrives >= timetable.stops[before.to].minutes_to_change { return :luggage }
  if before.arrives <= departs { return :short_change }

  // The two trains don't even meet. Either 00:03 looked earlier than 23:59, or they would on time.
  if not is_same_day(before.arrives, departs) { return :midnight }
  if printed_arrival(timetable, before) <= departs { :delay } else { :short_change }
}

// Her journey works and her time is right for it, but there's an earlier one.
fn reason_for_slowness(question: Question, route: Journey) -> Slip {
  (cautious, printed) =
    (with_a_minute_to_spare(question.timetable), without_delays(question.timetable))
  if arrival(cautious, question.trip) == route.arrival()
      and allows(cautious, question.trip, route) {
    return :close_call
  }

  if needs_a_late_train(question) and allows(printed, question.trip, route) { return :delay }
  if is_same_day(question.best.arrival(), route.arrival()) { :slower } else { :midnight }
}

// Whether this reading of the table has a way to arrive as soon as her route does, on her train.
fn allows(reading: Timetable, trip: Trip, route: Journey) -> Bool {
  fastest_on(reading, trip, route.legs[0].train) is some(seen) and seen.arrival() <= route.arrival()
}

// Her journey works, but doesn't arrive when she says.
fn reason_for_time(question: Question, route: Journey, typed: ClockTime) -> Slip {
  has_wrong_hour = typed.hour != clock_time(route.arrival()).hour
  if has_wrong_hour and not is_same_day(question.trip.ready, route.arrival()) { return :midnight }
  if printed_arrival(question.timetable, route.last_leg()) != route.arrival() { return :delay }
  :misreading
}

// Whether the best journey boards a train that would have gone, had it been on time.
fn needs_a_late_train(question: Question) -> Bool {
  var rest = question.trip
  for leg in question.best.legs {
    if printed_departure(question.timetable, leg) < rest.ready { return true }
    rest = rest.after(question.timetable, leg)
  }

  false
}

// Whether these legs look like a journey to a trainee who makes this slip.
spec fn seems_to_work(timetable: Timetable, trip: Trip, legs: [Leg], slip: Slip) -> Bool {
  legs.size > 0
    and legs[0].from == trip.from
    and legs[0].departs >= trip.ready - (if slip is :departed { 5 } else { 0 })
    and legs[legs.size - 1].to == trip.to
    and (every leg in legs { seems_to_run(timetable, leg, slip) })
    and (every i in 1..legs.size {
      seems_to_connect(timetable, trip, legs[i - 1], legs[i], slip)
    })
}

spec fn seems_to_run(timetable: Timetable, leg: Leg, slip: Slip) -> Bool {
  if slip is not :delay { return is_ride(timetable, leg) }
  timetable.trains.get(leg.train) is some(train)
    and leg.from < leg.to
    and train.printed[leg.from] == leg.departs
    and train.printed[leg.to] == leg.arrives
}

spec fn seems_to_connect(
  timetable: Timetable,
  trip: Trip,
  before: Leg,
  after: Leg,
  slip: Slip,
) -> Bool {
  gap = after.departs - before.arrives
  needed = full_changing_time(timetable, trip, before.to)
  before.to == after.from and match slip {
    :short_change => gap >= 0
    :close_call => gap > needed
    :luggage => gap >= timetable.stops[before.to].minutes_to_change
    else => gap >= needed
  }
}

// Whether a trainee who makes this slip would see any way to arrive so soon on that first train.
spec fn could_have_planned(question: Question, route: Journey, slip: Slip) -> Bool {
  any legs: List<Leg> {
    seems_to_work(question.timetable, question.trip, legs, slip)
      and legs[0].train == route.legs[0].train
      and legs[legs.size - 1].arrives <= route.arrival()
  }
}

// Whether she'd still come to the right time, in spite of the slip.
spec fn gets_away_with(question: Question, slip: Slip) -> Bool {
  (timetable, trip, earliest) = (question.timetable, question.trip, question.best.arrival())
  (any legs: List<Leg> {
    seems_to_work(timetable, trip, legs, slip) and legs[legs.size - 1].arrives == earliest
  })
    and every legs: List<Leg> {
      if seems_to_work(timetable, trip, legs, slip) { legs[legs.size - 1].arrives >= earliest }
    }
}

// When the traveler could board this train, or none if it has gone or doesn't stop there.
spec fn boards_at(question: Question, id: Int) -> Int? {
  train = try question.timetable.trains.get(id)
  departs = (try train.printed[question.trip.from]) + train.minutes_late(question.trip.from)
  if departs >= question.trip.ready { departs } else { none }
}

// Whether it's the first train that she could board. Of two that leave together, that's the one
// further left on the page.
spec fn is_next_train(question: Question, id: Int) -> Bool {
  departs = boards_at(question, id) else return false
  every other in 0..question.timetable.trains.size {
    if boards_at(question, other) is some(theirs) {
      departs < theirs or (departs == theirs and id <= other)
    }
  }
}

// Whether this train gets the traveler there, but only later than she could arrive.
spec fn is_slow_way(question: Question, id: Int) -> Bool {
  (timetable, trip, earliest) = (question.timetable, question.trip, question.best.arrival())
  (any legs: List<Leg> { is_journey(timetable, trip, legs) and legs[0].train == id })
    and every legs: List<Leg> {
      if is_journey(timetable, trip, legs) and legs[0].train == id {
        legs[legs.size - 1].arrives > earliest
      }
    }
}

// What it means for a sort of slip to matter in a question.
pub spec fn matters_in(question: Question, slip: Slip) -> Bool {
  trains = question.timetable.trains
  match slip {
    :delay | :short_change | :departed | :close_call => not gets_away_with(question, slip)
    :slower => any id in 0..trains.size {
      is_next_train(question, id) and is_slow_way(question, id)
    }
    :midnight => question.trip.ready.floor_div(1440) != question.best.arrival().floor_div(1440)
    :misreading => any id, train in trains {
      is_next_train(question, id) and train.printed[question.trip.to] is none
    }
    :luggage => question.trip.has_luggage and any legs: List<Leg> {
      seems_to_work(question.timetable, question.trip, legs, slip)
        and legs[legs.size - 1].arrives < question.best.arrival()
    }
  }
}

// Whether a trainee who is prone to this slip could be caught out by this question.
pub fn invites(question: Question, slip: Slip) -> Bool {
  claim result == matters_in(question, slip)

  (timetable, trip, earliest) = (question.timetable, question.trip, question.best.arrival())
  match slip {
    :delay => {
      printed = without_delays(timetable)
      prove every legs: List<Leg> {
        seems_to_work(timetable, trip, legs, :delay) == is_journey(printed, trip, legs)
      }

      arrival(printed, trip) != earliest
    }
    :short_change => {
      arrival(with_changes(timetable, _ => 0), Trip { ..trip, has_luggage: false }) != earliest
    }
    :departed => arrival(timetable, Trip { ..trip, ready: trip.ready - just_gone }) != earliest
    :close_call => arrival(with_a_minute_to_spare(timetable), trip) != earliest
    :slower => {
      next_train(question) is some(train)
        and fastest_on(timetable, trip, train) is some(obvious)
        and obvious.arrival() > earliest
    }
    :midnight => not is_same_day(trip.ready, earliest)
    :misreading => {
      next_train(question) is some(train) and timetable.trains[train].time_at(trip.to) is none
    }
    :luggage => is_slowed_by_luggage(question)
  }
}

fn is_slowed_by_luggage(question: Question) -> Bool {
  claim result == matters_in(question, :luggage)

  arrival(question.timetable, Trip { ..question.trip, has_luggage: false }) is some(unburdened)
    and unburdened < question.best.arrival()
}

fn arrival(timetable: Timetable, trip: Trip) -> Minute? { (try fastest(timetable, trip)).arrival() }

// The first train that the traveler could board, wherever it goes.
fn next_train(question: Question) -> TrainId? {
  claim every id: Int { is_next_train(question, id) == (result == id) }

  var next: (Minute, TrainId)? = none
  for id, train in question.timetable.trains {
    invariant if next is some((leaves, first)) {
      first < id and boards_at(question, first) == leaves
    }

    invariant every other in 0..id {
      if boards_at(question, other) is some(theirs) {
        next is some((leaves, first)) and (leaves < theirs or (leaves == theirs and first <= other))
      }
    }

    departs = train.time_at(question.trip.from) else continue
    is_first = if next is some((earlier, _)) { departs < earlier } else { true }
    if departs >= question.trip.ready and is_first { next = (departs, id) }
  }

  (try next).1
}

fn without_delays(take timetable: Timetable) -> Timetable {
  for edit train in timetable.trains { train.delay = none }
  timetable
}

fn with_a_minute_to_spare(timetable: Timetable) -> Timetable {
  with_changes(timetable, minutes => minutes + 1)
}

fn with_changes(take timetable: Timetable, minutes: fn(Size) -> Size) -> Timetable {
  for edit stop in timetable.stops { stop.minutes_to_change = minutes(stop.minutes_to_change) }
  timetable
}
