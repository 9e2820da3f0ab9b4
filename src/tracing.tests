import ./drill { Drill }
import ./samples { answer, ask, at, morning, night, side_by_side }
import ./timetable { Delay, letter }

fn trains(route: Journey) -> Text { route.legs.map(leg => "{letter(leg.train)}").join("") }

fn attempt(question: Question, train: Char, time: Int) -> Attempt {
  :attempted(found) = trace_answer(question, answer(train, time)) else panic("it has no route")
  found
}

test "her time shows which connection she counted on" {
  found = attempt(ask(morning(), 0, 7_30, 3), 'B', 8_17)
  expect trains(found.route) == "BD" and found.miss == Miss { leg: 1, ready: at(8_11) }
  expect found.recovery is some(rest) and trains(rest) == "E" and rest.arrival() == at(8_19)
}

test "a connection is missed across midnight" {
  found = attempt(ask(night(), 0, 23_30, 3), 'A', 24_06)
  expect trains(found.route) == "AB" and found.miss == Miss { leg: 1, ready: at(24_08) }
}

test "a journey that works has no miss, even if it's slow" {
  found = attempt(ask(morning(), 0, 7_30, 3), 'A', 8_20)
  expect trains(found.route) == "A" and found.miss is none
}

test "a time that matches nothing is traced along the best journey on her train" {
  found = attempt(ask(morning(), 0, 7_30, 3), 'B', 12_00)
  expect trains(found.route) == "BE" and found.miss is none
}

test "a printed time finds its train" {
  found = attempt(ask(morning(), 0, 7_30, 5), 'B', 8_20)
  expect trains(found.route) == "B" and found.route.arrival() == at(8_31)
}

test "a missed connection isn't hidden by a late train that was due at the same time" {
  var page = morning()
  page.trains.push(samples.train(:local, [0, 0, 8_09, 8_17, 0, 0], Delay { minutes: 4, from: 2 }))
  found = attempt(ask(page, 0, 7_36, 3), 'B', 8_17)
  expect trains(found.route) == "BD" and found.miss is not none
}

test "the first train can be missed too" {
  expect attempt(ask(morning(), 0, 7_36, 3), 'A', 8_20).miss == Miss { leg: 0, ready: at(7_36) }
}

test "a traveler can be stranded" {
  var page = night()
  page.trains.remove(2)
  page.trains.push(samples.train(:stopper, [23_50, 24_00, 24_01, 24_30, 0, 0]))
  found = attempt(ask(page, 0, 23_30, 3), 'A', 24_06)
  expect found.miss is not none and found.recovery is none and found.at_best is none
}

test "a traveler with luggage is traced through the change that she has time for" {
  var page = side_by_side()
  page.trains[1].printed[3] = at(24_16)
  found = attempt(ask(page, 0, 23_40, 5, has_luggage: true), 'A', 24_25)
  expect found.miss is none and found.route.legs[0].to == 3
}

test "some trains are no use at all" {
  expect trace_answer(ask(morning(), 0, 7_30, 3), answer('C', 8_09)) is :not_from_here
  expect trace_answer(ask(night(), 0, 23_30, 3), answer('D', 24_06)) is :dead_end
}

test "a trace is a real chain of trains, and it's missed only if time is short" (
  seed: u64,
  train: u8,
  minutes: u8,
) {
  asked = Drill.new(seed).question
  (page, trip) = (asked.timetable, asked.trip)
  given = Answer { train: train % 8, time: clock_time(asked.best.arrival() - 10 + minutes % 30) }
  :attempted(found) = trace_answer(asked, given) else return
  expect found.route.legs[0].train == given.train and found.route.last_leg().to == trip.to

  var station = trip.from, ready = trip.ready, missed = List<Size>()
  for i, leg in found.route.legs {
    expect leg.from == station and page.trains[leg.train].time_at(leg.from) == leg.departs
    expect page.trains[leg.train].time_at(leg.to) == leg.arrives
    if leg.departs < ready { missed.push(i) }
    (station, ready) = (leg.to, leg.arrives + page.stops[leg.to].minutes_to_change)
  }

  expect found.miss?.leg == missed.first()

  // If a journey that works gives her answer, she isn't blamed for one that doesn't.
  if journey.fastest_on(page, trip, given.train) is some(works)
      and clock_time(works.arrival()) == given.time {
    expect found.miss is none
  }
}
