import ./clock { clock_time }
import ./samples { at, morning, night }
import ./timetable { letter }

fn plan(
  page: Timetable,
  from: Station,
  ready: Int,
  to: Station,
  has_luggage: Bool = false,
) -> Text {
  found = fastest(page, Trip { from, ready: at(ready), to, has_luggage }) else return "no way"
  trains = found.legs.map(leg => "{letter(leg.train)}").join("")
  "{trains} {clock_time(found.arrival())}"
}

test "exactly the changing time is enough, and a minute less isn't" {
  expect plan(morning(), 0, 7_30, 3) == "BE 08:19"
}

test "a train can be boarded in the minute that it leaves" {
  expect plan(morning(), 0, 7_40, 5) == "B 08:31"
  expect plan(morning(), 0, 7_41, 5) == "no way"
}

test "staying aboard takes no changing time" { expect plan(morning(), 1, 7_30, 3) == "A 08:20" }

test "luggage adds nothing to boarding the first train, or to staying aboard" {
  expect plan(morning(), 0, 7_35, 3, has_luggage: true) == "A 08:20"
}

test "23:59 is before 00:03" { expect plan(night(), 0, 23_30, 4) == "AC 00:22" }

test "a late train can be caught after its printed time" {
  expect plan(night(), 0, 23_45, 2) == "A 00:03"
}

test "there's no journey back up the page, or with no trains" {
  expect plan(morning(), 3, 7_00, 1) == "no way" and plan(morning(), 3, 7_00, 3) == "no way"
  expect plan(samples.timetable_of([]), 0, 7_00, 1) == "no way"
}
