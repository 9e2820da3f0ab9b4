// Why the chains that `routes` lists are enough. It leaves out those that get off a train and back
// on, and each of these is matched by the chain that stays aboard.
part of tracing

// A chain in which every change is to another train.
spec fn is_route(timetable: Timetable, trip: Trip, train: TrainId, legs: [Leg]) -> Bool {
  is_chain(timetable, trip, train, legs)
    and every i in 1..legs.size { legs[i - 1].train != legs[i].train }
}

spec fn lists(found: [Journey], legs: [Leg]) -> Bool {
  any route in found { route.legs == legs }
}

spec fn has_time_to_change(timetable: Timetable, trip: Trip, legs: [Leg]) -> Bool {
  every i in 1..legs.size {
    legs[i - 1].arrives + full_changing_time(timetable, trip, legs[i - 1].to) <= legs[i].departs
  }
}

// Whether a route starts and ends as these legs do, and its changes are no worse.
spec fn stands_for(timetable: Timetable, trip: Trip, route: [Leg], legs: [Leg]) -> Bool {
  last = legs.last() else return false
  end = route.last() else return false
  route[0].departs == legs[0].departs
    and (end.train == last.train and end.to == last.to and end.arrives == last.arrives)
    and (if trains_meet(legs) { trains_meet(route) })
    and (if has_time_to_change(timetable, trip, legs) {
      has_time_to_change(timetable, trip, route)
    })
}

spec fn staying_aboard(legs: [Leg]) -> [Leg] {
  claim (result.size > 0) == (legs.size > 0)

  if legs.size < 2 { return legs }
  rest = staying_aboard(legs[1..])
  if rest[0].train != legs[0].train { return [legs[0]] + rest }
  [Leg { ..legs[0], to: rest[0].to, arrives: rest[0].arrives }] + rest[1..]
}

proof fn staying_aboard_loses_nothing(
  timetable: Timetable,
  trip: Trip,
  train: TrainId,
  legs: [Leg],
) {
  require is_chain(timetable, trip, train, legs)
  claim is_route(timetable, trip, train, staying_aboard(legs))
  claim stands_for(timetable, trip, staying_aboard(legs), legs)

  if legs.size > 1 {
    staying_aboard_loses_nothing(
      timetable,
      Trip { ..trip, from: legs[1].from },
      legs[1].train,
      legs[1..],
    )
  }
}
