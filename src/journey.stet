// What counts as a journey, and how to find one that arrives first.
import ./clock { Minute }
import ./timetable { Station, Timetable, TrainId, calls_at, station_count }

// Heavy luggage adds this to every change. The option's comment in main.stet gives it by hand,
// since that becomes --help.
pub const luggage_minutes = 3

// What a traveler wants. She can board any train that leaves at `ready` or later.
pub data Trip { from: Station, ready: Minute, to: Station, has_luggage: Bool }

// A ride on one train, with the times at which it really runs.
pub data Leg { train: TrainId, from: Station, departs: Minute, to: Station, arrives: Minute }

pub data Journey { legs: List<Leg> } where legs.size > 0

pub fn Journey.last_leg(self) -> Leg { @legs[@legs.size - 1] }

pub fn Journey.arrival(self) -> Minute { @last_leg().arrives }

pub spec fn is_ride(timetable: Timetable, leg: Leg) -> Bool {
  leg.train < timetable.trains.size
    and leg.from < leg.to
    and calls_at(timetable.trains[leg.train], leg.from, leg.departs)
    and calls_at(timetable.trains[leg.train], leg.to, leg.arrives)
}

// A traveler with luggage needs exactly 3 minutes more at every change, and nobody else does.
pub spec fn full_changing_time(timetable: Timetable, trip: Trip, station: Station) -> Int {
  posted = timetable.stops[station].minutes_to_change
  if trip.has_luggage { posted + 3 } else { posted }
}

// A connection counts only if the full changing time is available.
pub spec fn connects(timetable: Timetable, trip: Trip, before: Leg, after: Leg) -> Bool {
  before.to == after.from
    and after.departs - before.arrives >= full_changing_time(timetable, trip, before.to)
}

// Whether a traveler could really make this trip by these legs.
pub spec fn is_journey(timetable: Timetable, trip: Trip, legs: [Leg]) -> Bool {
  legs.size > 0
    and legs[0].from == trip.from
    and legs[0].departs >= trip.ready
    and legs[legs.size - 1].to == trip.to
    and (every leg in legs { is_ride(timetable, leg) })
    and (every i in 1..legs.size { connects(timetable, trip, legs[i - 1], legs[i]) })
}

pub spec fn is_earliest(timetable: Timetable, trip: Trip, legs: [Leg]) -> Bool {
  is_journey(timetable, trip, legs) and every other: List<Leg> {
    if is_journey(timetable, trip, other) {
      legs[legs.size - 1].arrives <= other[other.size - 1].arrives
    }
  }
}

// Whether a journey was found, and it arrives no later than these legs do.
pub spec fn is_as_early(found: Journey?, legs: [Leg]) -> Bool {
  found is some(journey)
    and legs.size > 0
    and journey.legs[journey.legs.size - 1].arrives <= legs[legs.size - 1].arrives
}

// The same, and if it arrives with them, it has no more changes.
pub spec fn is_as_good(found: Journey?, legs: [Leg]) -> Bool {
  is_as_early(found, legs)
    and found is some(journey)
    and if journey.legs[journey.legs.size - 1].arrives == legs[legs.size - 1].arrives {
      journey.legs.size <= legs.size
    }
}

// The ride on this train between two stations, if it stops at both.
pub fn ride(timetable: Timetable, train: TrainId, from: Station, to: Station) -> Leg? {
  require train < timetable.trains.size, from < to

  departs = try timetable.trains[train].time_at(from)
  arrives = try timetable.trains[train].time_at(to)
  Leg { train, from, departs, to, arrives }
}

// When the leg is printed to arrive, with no delay added.
pub fn printed_arrival(timetable: Timetable, leg: Leg) -> Minute {
  leg.arrives - timetable.trains[leg.train].minutes_late(leg.to)
}

pub fn printed_departure(timetable: Timetable, leg: Leg) -> Minute {
  leg.departs - timetable.trains[leg.train].minutes_late(leg.from)
}

// How long this traveler takes to change platforms at a station.
pub fn Trip.minutes_to_change(self, timetable: Timetable, station: Station) -> Int {
  claim result == full_changing_time(timetable, self, station)

  timetable.stops[station].minutes_to_change + (if @has_luggage { luggage_minutes } else { 0 })
}

// What's left of a trip after this leg, and after changing platforms.
pub fn Trip.after(self, timetable: Timetable, leg: Leg) -> Trip {
  Trip { ..self, from: leg.to, ready: leg.arrives + @minutes_to_change(timetable, leg.to) }
}

// Returns a journey that arrives first, with the fewest changes, or none if the trip can't be made.
// It tries every journey, and a page only has a few hundred.
pub fn fastest(timetable: Timetable, trip: Trip) -> Journey? {
  claim if result is some(found) { is_journey(timetable, trip, found.legs) }
  claim every legs: List<Leg> {
    if is_journey(timetable, trip, legs) { is_as_good(result, legs) }
  }

  decreases (station_count - trip.from, 2)

  var best: Journey? = none
  for train in 0..timetable.trains.size {
    invariant every legs: List<Leg> {
      if is_journey(timetable, trip, legs) and legs[0].train < train { is_as_good(best, legs) }
    }

    best = better(best, fastest_on(timetable, trip, train))
  }

  best
}

// The same, of the journeys that start on this train.
pub fn fastest_on(timetable: Timetable, trip: Trip, train: TrainId) -> Journey? {
  require train < timetable.trains.size
  claim if result is some(found) {
    is_journey(timetable, trip, found.legs) and found.legs[0].train == train
  }

  claim every legs: List<Leg> {
    if is_journey(timetable, trip, legs) and legs[0].train == train { is_as_good(result, legs) }
  }

  decreases (station_count - trip.from, 1)

  var best: Journey? = none
  for stop in trip.from + 1..station_count {
    invariant every legs: List<Leg> {
      if is_journey(timetable, trip, legs) and legs[0].train == train and legs[0].to < stop {
        is_as_good(best, legs)
      }
    }

    if ride(timetable, train, trip.from, stop) is some(leg) and leg.departs >= trip.ready {
      best = better(best, fastest_starting(timetable, trip, leg))
    }
  }

  best
}

// The same, of the journeys that start with this leg.
fn fastest_starting(timetable: Timetable, trip: Trip, first: Leg) -> Journey? {
  proved require is_ride(timetable, first), first.from == trip.from, first.departs >= trip.ready
  claim if result is some(found) {
    is_journey(timetable, trip, found.legs) and found.legs[0] == first
  }

  claim every legs: List<Leg> {
    if is_journey(timetable, trip, legs) and legs[0] == first { is_as_good(result, legs) }
  }

  decreases (station_count - trip.from, 0)

  // A journey that goes on after `first` is one of those that the search below covers.
  prove every legs: List<Leg> {
    if is_journey(timetable, trip, legs) and legs[0] == first and legs.size > 1 {
      first.to < trip.to and is_journey(timetable, trip.after(timetable, first), legs[1..])
    }
  }

  if first.to == trip.to { return Journey { legs: [first] } }
  rest = try fastest(timetable, trip.after(timetable, first))
  Journey { legs: [first] + rest.legs }
}

// Of two that arrive together, the one with fewer changes is better. So nobody is told to get off
// a train and back on.
fn better(take best: Journey?, take other: Journey?) -> Journey? {
  rival = other else return best
  holder = best else return rival
  is_better = (rival.arrival(), rival.legs.size) < (holder.arrival(), holder.legs.size)
  if is_better { rival } else { holder }
}
