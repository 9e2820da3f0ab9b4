import ./samples {
  a_minute_apart, answer, ask, at, morning, night, race, timetable_of, train, whole_answer,
}
import ./timetable { Delay }
import ./tracing { trace_answer }

fn slip_in(question: Question, letter: Char, time: Int) -> Slip {
  slip_of(question, answer(letter, time))
}

fn slip_of(question: Question, given: Answer) -> Slip {
  expect question.accept(given) is none
  diagnose(question, given, trace_answer(question, given))
}

test "a delay that's left out, or added wrongly" {
  expect slip_in(ask(morning(), 0, 7_30, 5), 'B', each(8_20, 8_30)) == :delay
  expect slip_in(ask(morning(), 0, 7_30, 3), 'B', 8_09) == :delay
}

test "a late train that was given up for gone" {
  page = timetable_of([
    train(:express, [9_00, 0, 0, 0, 0, 9_30], Delay { minutes: 9, from: 0 }),
    train(:stopper, [9_10, 9_20, 9_30, 9_40, 9_50, 10_00]),
  ])
  expect slip_in(ask(page, 0, 9_05, 5), 'B', 10_00) == :delay
}

test "a change that's too short" {
  expect slip_in(ask(morning(), 0, 7_30, 3), 'B', 8_17) == :short_change
}

test "a change that's too short is still that, just before midnight" {
  var page = night()
  page.trains[0].delay = none
  expect slip_in(ask(page, 0, 23_30, 3), 'A', 24_06) == :short_change
}

test "a train that has gone" {
  expect slip_in(ask(morning(), 0, 7_36, 3), 'A', 8_20) == :departed
}

test "a connection with no time to spare that's passed up" {
  expect slip_in(ask(morning(), 0, 7_30, 3), 'A', 8_20) == :close_call
}

test "a slow train" {
  expect slip_in(ask(race(none), 0, 9_00, 5), 'A', 9_50) == :slower
}

test "a slow train that could only be caught by adding its delay" {
  page = timetable_of([
    train(:express, [7_58, 0, 0, 0, 0, 8_32], Delay { minutes: 11, from: 0 }),
    train(:stopper, [7_57, 8_06, 8_19, 8_31, 8_43, 8_56], Delay { minutes: 11, from: 0 }),
  ])
  expect slip_in(ask(page, 0, 8_02, 5), 'B', 9_07) == :slower
}

// A to D and B to E both have exactly the changing time, and C arrives with D.
test "a slow journey that has a tight connection of its own" {
  page = timetable_of([
    train(:local, [9_00, 9_10, 0, 0, 0, 0]),
    train(:express, [9_05, 0, 9_15, 0, 0, 0]),
    train(:local, [9_06, 0, 0, 0, 0, 9_50]),
    train(:local, [0, 9_12, 0, 0, 0, 9_50]),
    train(:express, [0, 0, 9_20, 0, 0, 9_40]),
  ])
  expect slip_in(ask(page, 0, 9_00, 5), 'C', 9_50) == :close_call
  expect slip_in(ask(page, 0, 9_00, 5), 'A', 9_50) == :slower
}

test "midnight, in a connection, a first train or a sum" {
  expect slip_in(ask(night(), 2, 24_01, 3), 'B', 24_06) == :midnight
  expect slip_in(ask(night(), 0, 23_30, 3), 'A', 24_06) == :midnight
  expect slip_in(ask(night(), 0, 23_30, 1), 'D', each(23_04, 12_04)) == :midnight
}

test "the wrong row or column" {
  expect slip_in(ask(morning(), 0, 7_30, 3), 'C', 8_09) == :misreading
  expect slip_in(ask(race(none), 0, 9_00, 4), 'A', 9_30) == :misreading
}

test "with the whole journey, the slip is named from the one that she gave" {
  asked = ask(morning(), 0, 7_30, 3)
  expect slip_of(asked, whole_answer("B2D", 8_19)) == :short_change
  expect slip_of(asked, whole_answer("B2C", 8_19)) == :delay
  expect slip_of(asked, whole_answer("A", 8_20)) == :close_call
  expect slip_of(asked, whole_answer(each("B", "A1E"), 8_19)) == :misreading
  expect slip_of(ask(morning(), 0, 7_36, 3), whole_answer("A1E", 8_19)) == :departed
  expect slip_of(ask(night(), 0, 23_30, 3), whole_answer("A2B", 24_15)) == :midnight
}

test "a printed time makes a miss a slip on delays, whether or not she gives her changes" {
  var page = morning()
  page.trains[3].delay = Delay { minutes: 1, from: 3 }
  asked = ask(page, 0, 7_30, 3)
  expect slip_of(asked, each(answer('B', 8_17), whole_answer("B2D", 8_17))) == :delay
  expect slip_of(asked, whole_answer("B2D", 8_18)) == :short_change
  expect slip_of(asked, whole_answer("B1D", 8_17)) == :misreading
}

// A is in at 23:55, and the station's own changing time is 5 minutes.
test "a miss is a slip on luggage from the station's own minutes up, and on changing time below" {
  (leaves, slip) = each((23_59, Slip.short_change), (24_00, Slip.luggage), (24_02, Slip.luggage))
  var page = a_minute_apart()
  page.trains[1].printed[1] = at(leaves)
  asked = ask(page, 0, 23_40, 5, has_luggage: true)
  expect slip_of(asked, each(answer('A', 24_20), whole_answer("A1B", 24_20))) == slip
}

test "a printed time is still a slip on delays, though the luggage was forgotten too" {
  var page = a_minute_apart()
  page.trains[1].delay = Delay { minutes: 1, from: 5 }
  asked = ask(page, 0, 23_40, 5, has_luggage: true)
  expect slip_of(asked, each(answer('A', 24_20), whole_answer("A1B", 24_20))) == :delay
}

test "a connection that's tight only with luggage can be passed up too" {
  var page = a_minute_apart()
  page.trains.push(train(:local, [0, 24_04, 0, 0, 0, 24_30]))
  expect slip_in(ask(page, 0, 23_40, 5, has_luggage: true), 'A', 24_30) == :close_call
}
