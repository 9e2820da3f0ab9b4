// A journey as the trainee gives it, and what happens to a traveler who follows it.
import ./clock { Minute }
import ./journey {
  Journey, Leg, Trip, connects, fastest, full_changing_time, is_earliest, is_journey, is_ride,
}
import ./timetable { Station, Timetable, TrainId, calls_at }

// Get off at this station, and board this train.
pub data Change { station: Station, train: TrainId }

// A ride that's only planned. Unlike a Leg, its train may not stop at either end.
pub data Stage { train: TrainId, from: Station, to: Station }

pub type Snag = no_stop(Station) | missed(MissedTrain)

pub data MissedTrain {
  departs: Minute,
  // When the traveler is on its platform.
  ready: Minute,
  way_on: WayOn,
}

// What a traveler can still do after a miss.
pub type WayOn =
  | from_there(Journey)  // The best journey from where she's left.
  | at_best(Journey)  // There's none, but her route was a guess, and her first train starts this.
  | stranded

// A plan, split at the first stage that goes wrong.
pub data Breakdown { ridden: List<Leg>, failed: Stage, snag: Snag, unreached: List<Stage> }

pub type Outcome = arrived(Journey) | broke_down(Breakdown)

// The stages of a trip that starts on `first` and makes these changes.
pub fn stages(trip: Trip, first: TrainId, changes: [Change]) -> List<Stage> {
  claim result.size == changes.size + 1 and result[0].train == first
  claim every i, change in changes {
    result[i].to == change.station and result[i + 1].train == change.train
  }

  List.filled_by(changes.size + 1, i => Stage {
    train: if i == 0 { first } else { changes[i - 1].train },
    from: if i == 0 { trip.from } else { changes[i - 1].station },
    to: if i == changes.size { trip.to } else { changes[i].station },
  })
}

// The plan that these legs carry out.
pub fn stages_of(legs: [Leg]) -> List<Stage> {
  claim carries_out(result, legs)

  legs.map(leg => Stage { train: leg.train, from: leg.from, to: leg.to })
}

// Whether the stages lead down the line from one end of the trip to the other, on trains that
// exist.
pub fn covers(timetable: Timetable, trip: Trip, plan: [Stage]) -> Bool {
  plan.size > 0
    and plan[0].from == trip.from
    and plan[plan.size - 1].to == trip.to
    and plan.all(stage => stage.train < timetable.trains.size and stage.from < stage.to)
    and (every i in 1..plan.size { plan[i - 1].to == plan[i].from })
}

// Whether these legs are the first stages of the plan.
spec fn begins(plan: [Stage], legs: [Leg]) -> Bool {
  legs.size <= plan.size and every i, leg in legs {
    leg.train == plan[i].train and leg.from == plan[i].from and leg.to == plan[i].to
  }
}

pub spec fn carries_out(plan: [Stage], legs: [Leg]) -> Bool {
  legs.size == plan.size and begins(plan, legs)
}

// Whether the traveler can catch each of these trains in turn, and ride it as far as the leg says.
spec fn works_so_far(timetable: Timetable, trip: Trip, legs: [Leg]) -> Bool {
  (if legs.size > 0 { legs[0].departs >= trip.ready })
    and (every leg in legs { is_ride(timetable, leg) })
    and (every i in 1..legs.size { connects(timetable, trip, legs[i - 1], legs[i]) })
}

// When the traveler can board another train, after these legs.
spec fn free_after(timetable: Timetable, trip: Trip, legs: [Leg]) -> Int {
  last = legs.last() else return trip.ready
  last.arrives + full_changing_time(timetable, trip, last.to)
}

// Whether she's given the best journey from where she's left, if there is any. `rest` is what's
// left of her trip.
spec fn is_best_left(way_on: WayOn, timetable: Timetable, rest: Trip) -> Bool {
  match way_on {
    :from_there(onward) => is_earliest(timetable, rest, onward.legs)
    :at_best(_) | :stranded => every legs: List<Leg> { not is_journey(timetable, rest, legs) }
  }
}

// Whether the breakdown is of this plan, and blames the first thing in it that goes wrong.
pub spec fn is_first_snag(
  timetable: Timetable,
  trip: Trip,
  plan: [Stage],
  found: Breakdown,
) -> Bool {
  (at, stage, ready) = (found.ridden.size, found.failed, free_after(timetable, trip, found.ridden))
  train = timetable.trains.get(stage.train) else return false

  at < plan.size
    and begins(plan, found.ridden)
    and stage == plan[at]
    and found.unreached == plan[at + 1..]
    and works_so_far(timetable, trip, found.ridden)
    and match found.snag {
      :no_stop(station) => train.printed[station] is none
        and (station == stage.from
          or (station == stage.to
            and train.time_at(stage.from) is some(departs)
            and departs >= ready))
      :missed(missed) => calls_at(train, stage.from, missed.departs)
        and missed.departs < ready
        and missed.ready == ready
        and is_best_left(missed.way_on, timetable, Trip {
          ..trip,
          from: stage.from,
          ready: missed.ready,
        })
    }
}

pub fn follow(timetable: Timetable, trip: Trip, plan: [Stage]) -> Outcome {
  require covers(timetable, trip, plan)
  claim match result {
    :arrived(hers) => is_journey(timetable, trip, hers.legs) and carries_out(plan, hers.legs)
    :broke_down(found) => is_first_snag(timetable, trip, plan, found)
  }

  // No fault is ever found with a plan that a traveler could carry out.
  claim every legs: List<Leg> {
    if is_journey(timetable, trip, legs) and carries_out(plan, legs) {
      result is :arrived(hers) and hers.arrival() == legs[legs.size - 1].arrives
    }
  }

  // A traveler who takes the advice after a miss isn't left on a platform again.
  claim if result is :broke_down(found)
      and found.snag is :missed(missed)
      and missed.way_on is :from_there(onward) {
    is_journey(timetable, trip, found.ridden + onward.legs)
  }

  // She's never offered a fresh start, which is only for a route that was guessed.
  claim if result is :broke_down(found) and found.snag is :missed(missed) {
    missed.way_on is not :at_best(_)
  }

  var ridden = List<Leg>(), rest = trip
  for at, stage in plan {
    invariant ridden.size == at and begins(plan, ridden) and works_so_far(timetable, trip, ridden)
    invariant rest.from == (ridden.last()?.to else trip.from)
      and rest.ready == free_after(timetable, trip, ridden)
      and rest.to == trip.to
      and rest.has_luggage == trip.has_luggage

    leg = take_train(timetable, rest, stage) catch snag {
      return :broke_down(Breakdown { ridden, failed: stage, snag, unreached: plan[at + 1..] })
    }

    ridden.push(leg)
    rest = trip.after(timetable, leg)
  }

  :arrived(Journey { legs: ridden })
}

// Fails with the first snag that the traveler meets on this stage. `rest` is what's left of her
// trip.
fn take_train(timetable: Timetable, rest: Trip, stage: Stage) -> Leg {
  train = timetable.trains[stage.train]
  departs = train.time_at(stage.from) else fail Snag.no_stop(stage.from)
  if departs < rest.ready {
    way_on: WayOn = if fastest(timetable, rest) is some(onward) {
      :from_there(onward)
    } else {
      :stranded
    }

    fail Snag.missed(MissedTrain { departs, ready: rest.ready, way_on })
  }

  arrives = train.time_at(stage.to) else fail Snag.no_stop(stage.to)
  Leg { train: stage.train, from: stage.from, departs, to: stage.to, arrives }
}
