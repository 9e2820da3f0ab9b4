// The timetable as it looks to a trainee who makes a slip.
import ./clock { Minute }
import ./journey { Leg, Trip, fastest, full_changing_time, is_ride }
import ./slip { Slip }
import ./timetable { Timetable }

// Whether these legs look like a journey to a trainee who makes this slip.
pub spec fn seems_to_work(timetable: Timetable, trip: Trip, legs: [Leg], slip: Slip) -> Bool {
  legs.size > 0
    and legs[0].from == trip.from
    and legs[0].departs >= trip.ready - (if slip is :departed { 5 } else { 0 })
    and legs[legs.size - 1].to == trip.to
    and (every leg in legs { seems_to_run(timetable, leg, slip) })
    and (every i in 1..legs.size {
      seems_to_connect(timetable, trip, legs[i - 1], legs[i], slip)
    })
}

spec fn seems_to_run(timetable: Timetable, leg: Leg, slip: Slip) -> Bool {
  if slip is not :delay { return is_ride(timetable, leg) }
  timetable.trains.get(leg.train) is some(train)
    and leg.from < leg.to
    and train.printed[leg.from] == leg.departs
    and train.printed[leg.to] == leg.arrives
}

spec fn seems_to_connect(
  timetable: Timetable,
  trip: Trip,
  before: Leg,
  after: Leg,
  slip: Slip,
) -> Bool {
  gap = after.departs - before.arrives
  needed = full_changing_time(timetable, trip, before.to)
  before.to == after.from and match slip {
    :short_change => gap >= 0
    :close_call => gap > needed
    :luggage => gap >= timetable.stops[before.to].minutes_to_change
    else => gap >= needed
  }
}

pub fn without_delays(take timetable: Timetable) -> Timetable {
  for edit train in timetable.trains { train.delay = none }
  timetable
}

pub fn with_a_minute_to_spare(timetable: Timetable) -> Timetable {
  with_changing_times(timetable, minutes => minutes + 1)
}

pub fn with_changing_times(take timetable: Timetable, minutes: fn(Size) -> Size) -> Timetable {
  for edit stop in timetable.stops { stop.minutes_to_change = minutes(stop.minutes_to_change) }
  timetable
}

// The earliest arrival by this reading of the table, or none if it shows no way there.
pub fn arrival(timetable: Timetable, trip: Trip) -> Minute? {
  (try fastest(timetable, trip)).arrival()
}
