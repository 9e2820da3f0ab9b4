import random
import ./clock { Minute }
import ./samples {
  a_minute_apart, all_changes, answer, ask, at, morning, night, side_by_side, timetable_of, train,
  whole_answer,
}
import ./timetable { Delay, Train, station_count }

test "only the earliest arrival is accepted, to the minute" {
  asked = ask(morning(), 0, 7_30, 3)
  expect asked.accept(answer('B', 8_19)) is not none
  expect asked.accept(answer('B', 8_17)) is none  // The change to D is a minute short.
  expect asked.accept(answer('B', 8_18)) is none
  expect asked.accept(answer('A', 8_20)) is none  // That's a real journey, but a later one.
  expect asked.accept(answer('A', 8_19)) is none
  expect asked.accept(answer('E', 8_19)) is none  // E is the last train, and not the first.
}

test "either of two trains that make the same connection is accepted" {
  var page = morning()
  page.trains[0].printed[2] = at(8_01)
  expect ask(page, 0, 7_30, 3).accept(answer('A', 8_17)) is not none
  page.trains[0].printed[2] = at(8_06)
  expect ask(page, 0, 7_30, 3).accept(answer(each('A', 'B'), 8_19)) is not none
}

test "an arrival after midnight is given as the clock shows it" {
  asked = ask(night(), 0, 23_30, 1)
  expect asked.accept(answer('D', 24_04)) is not none
  expect asked.accept(answer('D', each(23_04, 12_04, 23_55))) is none
}

test "a whole journey is accepted only if its own changes work" {
  asked = ask(side_by_side(), 0, 23_40, 5)
  for route in ["C", "A1B", "A2B"] {
    expect asked.accept(whole_answer(route, 24_25)) is not none
    expect asked.accept(whole_answer(route, 23_25)) is none
  }

  expect asked.accept(whole_answer("A3B", 24_25)) is none  // That change is a minute short.
  expect asked.accept(whole_answer("A", 24_25)) is none    // A doesn't go all the way.
  expect asked.accept(answer('A', 24_25)) is not none
}

test "luggage needs exactly 3 minutes more, across midnight too" {
  has_luggage = each(false, true)
  asked = ask(a_minute_apart(), 0, 23_40, 5, has_luggage)
  expect (asked.accept(answer('A', 24_25)) is not none) == has_luggage
  expect (asked.accept(answer('A', 24_20)) is none) == has_luggage
}

// A crowded page around midnight, full of ties and of connections that barely work.
fn crowded_page(seed: u32) -> Timetable {
  var rng = random.new(seed), trains = List<Train>()
  for _ in 0..5 {
    var printed: [Minute?; station_count] = [none; station_count]
    var time = rng.between(1420, 1440)
    for station in 0..station_count {
      time += rng.between(1, 5)
      if rng.chance(0.6) { printed[station] = time }
    }

    delay = Delay { minutes: rng.below(8), from: rng.below(station_count) }
    trains.push(Train { service: :local, printed, delay })
  }

  timetable_of(trains)
}

fn minutes_on_foot(page: Timetable, trip: Trip, station: Int) -> Int {
  page.stops[station].minutes_to_change + (if trip.has_luggage { 3 } else { 0 })
}

// A model that shares nothing with the planner. It lets the minutes go by, and keeps track of every
// train and platform that a traveler who starts on `first` could have reached.
fn first_arrival(page: Timetable, trip: Trip, first: Int) -> Int? {
  var aboard = Set<Int>(), platforms = Map<Int, Int>()
  for minute in trip.ready..1500 {
    for id, running in page.trains {
      for station, printed in running.printed {
        late = if running.delay is some(delay) and station >= delay.from {
          delay.minutes
        } else {
          0
        }

        if printed != minute - late { continue }
        if aboard.has(id) {
          if station == trip.to { return minute }
          _ = platforms.get_or_insert(station, minute + minutes_on_foot(page, trip, station))
        }

        if station == trip.from and id == first { aboard.add(id) }
        if platforms.get(station) is some(free) and free <= minute { aboard.add(id) }
      }
    }
  }

  none
}

test "marking agrees with a minute-by-minute model" (seed: u32) {
  page = crowded_page(seed)
  trip = Trip { from: seed % 2, ready: 1425, to: 3 + seed % 3, has_luggage: each(false, true) }
  arrivals = List.filled_by(page.trains.size, first => first_arrival(page, trip, first))
  earliest = arrivals.filter_map(arrival => arrival).min()
  expect Question.of(page, trip).map(made => made.best.arrival()) == earliest

  asked = Question.of(page, trip) else return
  for first, arrival in arrivals {
    for minute in 1425..1480 {
      time = ClockTime { hour: minute / 60 % 24, minute: minute % 60 }
      given = Answer { mode: :first_train, train: first, time }
      is_accepted = asked.accept(given) is not none
      expect is_accepted == (arrival == minute and earliest == minute)
    }
  }
}

fn is_calling(running: Train, station: Int, minute: Int) -> Bool {
  late = if running.delay is some(delay) and station >= delay.from { delay.minutes } else { 0 }
  running.printed[station] == minute - late
}

// The same sort of model, for a traveler who does just as she's told.
fn told_arrival(page: Timetable, trip: Trip, first: Int, changes: [Change]) -> Int? {
  var wanted = first, platform: Int? = trip.from, free = trip.ready, made = 0
  for minute in trip.ready..1500 {
    if platform is some(station) {
      if minute >= free and is_calling(page.trains[wanted], station, minute) { platform = none }
    } else if is_calling(page.trains[wanted], changes.get(made)?.station else trip.to, minute) {
      change = changes.get(made) else return minute
      (wanted, platform, made) = (change.train, change.station, made + 1)
      free = minute + minutes_on_foot(page, trip, change.station)
    }
  }

  none
}

test "marking agrees with the model on every whole journey" (seed: u32) {
  page = crowded_page(seed)
  trip = Trip { from: seed % 2, ready: 1425, to: 3 + seed % 3, has_luggage: each(false, true) }
  asked = Question.of(page, trip) else return
  arrivals = List.filled_by(page.trains.size, first => first_arrival(page, trip, first))
  earliest = arrivals.filter_map(arrival => arrival).min() else panic("the trip can be made")

  for first in 0..page.trains.size {
    for changes in all_changes(page.trains.size, first, trip.from, trip.to) {
      arrival = told_arrival(page, trip, first, changes)
      for minute in [earliest, earliest + 1, arrival else (earliest - 60)] {
        time = ClockTime { hour: minute / 60 % 24, minute: minute % 60 }
        given = Answer { mode: :whole_journey, train: first, changes, time }
        is_accepted = asked.accept(given) is not none
        expect is_accepted == (arrival == minute and earliest == minute)
      }
    }
  }
}
