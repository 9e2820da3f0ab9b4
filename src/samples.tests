// Timetables for the other tests, written as they'd be printed.
import ./clock { Minute, clock_time }
import ./journey { Journey, Trip }
import ./plan { Change }
import ./question { Answer, Mode, Question }
import ./timetable { Delay, Service, Station, Stop, Timetable, Train, station_count }

// Reads a time such as 7_42. Hours go on past 23, so 24_06 is six minutes past midnight.
pub fn at(time: Int) -> Minute { time / 100 * 60 + time % 100 }

// A time of 0 means that the train doesn't stop.
pub fn train(service: Service, times: [Int; station_count], delay: Delay? = none) -> Train {
  var printed: [Minute?; station_count] = [none; station_count]
  for station, time in times {
    if time != 0 { printed[station] = at(time) }
  }

  Train { service, printed, delay }
}

pub fn timetable_of(take trains: List<Train>) -> Timetable {
  Timetable {
    stops: [
      Stop { name: "Ash", minutes_to_change: 3 },
      Stop { name: "Birch", minutes_to_change: 2 },
      Stop { name: "Cedar", minutes_to_change: 5 },
      Stop { name: "Damson", minutes_to_change: 4 },
      Stop { name: "Elm", minutes_to_change: 3 },
      Stop { name: "Fir", minutes_to_change: 6 },
    ],
    trains,
  }
}

// The express reaches Cedar at 08:06. That's too late for C, a minute short for D, and just enough
// for E.
pub fn morning() -> Timetable {
  timetable_of([
    train(:stopper, [7_35, 7_48, 8_08, 8_20, 8_32, 8_50]),
    train(:express, [7_40, 0, 7_55, 0, 0, 8_20], Delay { minutes: 11, from: 2 }),
    train(:local, [0, 0, 8_02, 8_09, 8_16, 0]),
    train(:local, [0, 0, 8_10, 8_17, 8_24, 0]),
    train(:local, [0, 0, 8_11, 8_19, 8_27, 0]),
  ])
}

// The express reaches Cedar at 00:03, after B has left at 23:59.
pub fn night() -> Timetable {
  timetable_of([
    train(:express, [23_40, 0, 23_56, 0, 0, 24_20], Delay { minutes: 7, from: 0 }),
    train(:local, [0, 0, 23_59, 24_06, 24_13, 0]),
    train(:local, [0, 0, 24_08, 24_15, 24_22, 0]),
    train(:local, [23_42, 23_55, 0, 0, 0, 0], Delay { minutes: 9, from: 1 }),
  ])
}

// The stopper leaves first, and the express overtakes it.
pub fn race(delay: Delay?) -> Timetable {
  timetable_of([
    train(:stopper, [9_00, 9_10, 9_20, 9_30, 9_40, 9_50]),
    train(:express, [9_05, 0, 0, 0, 0, 9_30], delay),
  ])
}

// A and B run side by side across midnight, and C arrives with B.
pub fn side_by_side() -> Timetable {
  valley_timetable([
    train(:local, [23_40, 23_48, 23_58, 24_08, 0, 0]),
    train(:local, [0, 23_55, 24_03, 24_12, 0, 24_25]),
    train(:express, [23_50, 0, 0, 0, 0, 24_25]),
  ])
}

// At Marl Cross, there are 7 minutes from A to B, and 8 from A to C.
pub fn a_minute_apart() -> Timetable {
  valley_timetable([
    train(:local, [23_40, 23_55, 0, 0, 0, 0]),
    train(:local, [0, 24_02, 0, 0, 0, 24_20]),
    train(:local, [0, 24_03, 0, 0, 0, 24_25]),
  ])
}

// Every station's changing time is 5 minutes.
fn valley_timetable(take trains: List<Train>) -> Timetable {
  var page = timetable_of(trains)
  names = ["Pimlow", "Marl Cross", "Thistle Jn", "Oxcombe", "Nether Sop", "Wend Quay"]
  for station, name in names { page.stops[station] = Stop { name, minutes_to_change: 5 } }
  page
}

pub fn ask(
  page: Timetable,
  from: Station,
  ready: Int,
  to: Station,
  has_luggage: Bool = false,
) -> Question {
  Question.of(page, Trip { from, ready: at(ready), to, has_luggage })
    else panic("the trip can't be made")
}

pub fn answer(letter: Char, time: Int) -> Answer {
  Answer { mode: :first_train, train: Int(letter) - Int('A'), time: clock_time(at(time)) }
}

// The changes in a route such as B2E, which takes B and changes at station 2 to E.
pub fn changes_in(route: Str) -> List<Change> {
  route.bytes[1..].chunks(2).map(pair => Change { station: pair[0] - '0', train: pair[1] - 'A' })
}

pub fn whole_answer(route: Str, time: Int) -> Answer {
  Answer { ..answer(Char(route[0]), time), mode: :whole_journey, changes: changes_in(route) }
}

// Every list of changes between these stations, among this many trains, for a traveler who's
// `aboard` one.
pub fn all_changes(
  train_count: Size,
  aboard: Size,
  from: Station,
  to: Station,
) -> List<List<Change>> {
  var found: List<List<Change>> = [[]]
  for station in from + 1..to {
    for next in 0..train_count {
      if next == aboard { continue }
      for rest in all_changes(train_count, next, station, to) {
        found.push([Change { station, train: next }] + rest)
      }
    }
  }

  found
}

pub fn answer_for(journey: Journey, mode: Mode = :first_train) -> Answer {
  changes = journey.legs[1..].map(leg => Change { station: leg.from, train: leg.train })
  Answer {
    mode,
    train: journey.legs[0].train,
    changes: if mode is :whole_journey { changes } else { [] },
    time: clock_time(journey.arrival()),
  }
}

pub fn right_answer(question: Question, mode: Mode = :first_train) -> Answer {
  answer_for(question.best, mode)
}
