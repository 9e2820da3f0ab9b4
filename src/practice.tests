import ./samples { a_minute_apart, ask, at, morning, night, race, train }
import ./timetable { Delay }

fn invited(question: Question) -> List<Slip> { Slip.all.filter(slip => invites(question, slip)) }

test "a question invites just the slips that would matter in it" {
  expect invited(ask(race(none), 0, 8_50, 4)) == []
  expect invited(ask(race(none), 0, 8_50, 5)) == [:slower]
  expect invited(ask(race(Delay { minutes: 3, from: 5 }), 0, 9_01, 5)) == [:delay]
  expect invited(ask(morning(), 0, 7_30, 3)) == [:delay, :short_change, :close_call, :slower]

  // C has just gone, and the next train is the express, which doesn't stop at Damson.
  expect invited(ask(morning(), 2, 8_03, 3)) == [:departed, :misreading]
  expect invited(ask(night(), 0, 23_30, 3)) == [:close_call, :midnight, :misreading]
}

test "luggage doesn't matter if the train that it makes her miss arrives no sooner" {
  var page = a_minute_apart()
  page.trains[1].printed[5] = at(24_25)
  expect not invites(ask(page, 0, 23_40, 5, has_luggage: true), :luggage)
}

test "a connection is short or tight by the time that the traveler needs" {
  var page = a_minute_apart()
  page.trains.push(train(:local, [0, 24_04, 0, 0, 0, 24_30]))
  expect invited(ask(page, 0, 23_40, 5)) == [:midnight, :misreading]

  laden = ask(page, 0, 23_40, 5, has_luggage: true)
  expect invited(laden) == [:short_change, :close_call, :midnight, :misreading, :luggage]
}

test "a trainee who allows no time to change allows none for luggage either" {
  var page = a_minute_apart()
  page.trains[1].printed[1] = at(23_55)
  expect invites(ask(page, 0, 23_40, 5, has_luggage: true), :short_change)
}
