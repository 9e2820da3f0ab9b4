import ./drill { Drill }
import ./samples { answer, ask, at, morning, night, side_by_side }
import ./timetable { Delay, letter }

// For other modules' tests, which compare a verdict with the route behind it.
pub fn guessed_route(question: Question, given: Answer) -> Journey? { guess_route(question, given) }

fn trains(route: Journey) -> Text { route.legs.map(leg => "{letter(leg.train)}").join("") }

// The journey that's traced, for an answer with no miss.
fn arrived(question: Question, train: Char, time: Int) -> Journey {
  :arrived(hers) = trace_answer(question, answer(train, time)) else panic("it doesn't arrive")
  hers
}

// The trains that are traced, with the missed one in brackets, and the facts of that miss.
fn missed(question: Question, train: Char, time: Int) -> (Text, MissedTrain) {
  :broke_down(found) = trace_answer(question, answer(train, time)) else panic("it has no miss")
  :missed(miss) = found.snag else panic("a guessed train doesn't stop")
  before = found.ridden.map(leg => "{letter(leg.train)}").join("")
  after = found.unreached.map(stage => "{letter(stage.train)}").join("")
  ("{before}[{letter(found.failed.train)}]{after}", miss)
}

test "her time shows which connection she counted on" {
  (route, miss) = missed(ask(morning(), 0, 7_30, 3), 'B', 8_17)
  expect route == "B[D]" and miss.ready == at(8_11)
  expect miss.way_on is :from_there(rest) and trains(rest) == "E" and rest.arrival() == at(8_19)
}

test "a connection is missed across midnight" {
  (route, miss) = missed(ask(night(), 0, 23_30, 3), 'A', 24_06)
  expect route == "A[B]" and miss.ready == at(24_08)
}

test "a journey that works has no miss, even if it's slow" {
  expect trains(arrived(ask(morning(), 0, 7_30, 3), 'A', 8_20)) == "A"
}

test "a time that matches nothing is traced along the best journey on her train" {
  expect trains(arrived(ask(morning(), 0, 7_30, 3), 'B', 12_00)) == "BE"
}

test "a printed time finds its train" {
  hers = arrived(ask(morning(), 0, 7_30, 5), 'B', 8_20)
  expect trains(hers) == "B" and hers.arrival() == at(8_31)
}

test "a missed connection isn't hidden by a late train that was due at the same time" {
  var page = morning()
  page.trains.push(samples.train(:local, [0, 0, 8_09, 8_17, 0, 0], Delay { minutes: 4, from: 2 }))
  expect missed(ask(page, 0, 7_36, 3), 'B', 8_17).0 == "B[D]"
}

test "the first train can be missed too" {
  (route, miss) = missed(ask(morning(), 0, 7_36, 3), 'A', 8_20)
  expect route == "[A]" and miss.ready == at(7_36)
}

test "a traveler can be stranded" {
  var page = night()
  page.trains.remove(2)
  page.trains.push(samples.train(:stopper, [23_50, 24_00, 24_01, 24_30, 0, 0]))
  (_, miss) = missed(ask(page, 0, 23_30, 3), 'A', 24_06)
  expect miss.way_on is :stranded
}

test "a traveler with luggage is traced through the change that she has time for" {
  var page = side_by_side()
  page.trains[1].printed[3] = at(24_16)
  expect arrived(ask(page, 0, 23_40, 5, has_luggage: true), 'A', 24_25).legs[0].to == 3
}

test "some trains are no use at all" {
  expect trace_answer(ask(morning(), 0, 7_30, 3), answer('C', 8_09)) is :not_from_here
  expect trace_answer(ask(night(), 0, 23_30, 3), answer('D', 24_06)) is :dead_end
}

test "a trace is a real chain of trains, and it's missed only if time is short" (
  seed: u64,
  train: u8,
  minutes: u8,
) {
  asked = Drill.new(seed).question
  (page, trip) = (asked.timetable, asked.trip)
  time = clock_time(asked.best.arrival() - 10 + minutes % 30)
  given = Answer { mode: :first_train, train: train % 8, time }
  route = guess_route(asked, given) else return
  expect route.legs[0].train == given.train and route.last_leg().to == trip.to

  var station = trip.from, ready = trip.ready, too_late = List<Size>()
  for i, leg in route.legs {
    expect leg.from == station and page.trains[leg.train].time_at(leg.from) == leg.departs
    expect page.trains[leg.train].time_at(leg.to) == leg.arrives
    if leg.departs < ready { too_late.push(i) }
    (station, ready) = (leg.to, leg.arrives + page.stops[leg.to].minutes_to_change)
  }

  traced = trace_answer(asked, given)
  if too_late.first() is some(i) {
    expect traced is :broke_down(found)
      and found.snag is :missed(_)
      and found.ridden == route.legs[..i]
      and [found.failed] + found.unreached == stages_of(route.legs[i..])
  } else {
    expect traced == :arrived(route)
  }

  // If a journey that works gives her answer, she isn't blamed for one that doesn't.
  if journey.fastest_on(page, trip, given.train) is some(works)
      and clock_time(works.arrival()) == given.time {
    expect traced is :arrived(_)
  }
}
