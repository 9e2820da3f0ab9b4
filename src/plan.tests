import ./clock { clock_time }
import ./samples { a_minute_apart, at, changes_in, morning, night, train }
import ./timetable { letter }

// Follows a route such as B2E, and says how it ends.
fn ending(page: Timetable, ready: Int, to: Station, route: Str, has_luggage: Bool = false) -> Text {
  trip = Trip { from: 0, ready: at(ready), to, has_luggage }
  found = match follow(page, trip, stages(trip, route[0] - 'A', changes_in(route))) {
    :arrived(hers) => return "arrives at {clock_time(hers.arrival())}"
    :broke_down(breakdown) => breakdown
  }

  snag = match found.snag {
    :no_stop(station) => "skips {page.name(station)}"
    :missed(missed) => {
      onward = match missed.way_on {
        :from_there(rest) => "{clock_time(rest.arrival())}"
        :at_best(_) => panic("the route wasn't guessed")
        :stranded => "stranded"
      }

      "missed by {missed.ready - missed.departs}, {onward}"
    }
  }

  "{letter(found.failed.train)} {snag}, {found.unreached.size} unreached"
}

test "a plan works with exactly the changing time, and not with a minute less" {
  expect ending(morning(), 7_40, 3, "B2E") == "arrives at 08:19"
  expect ending(morning(), 7_40, 3, "B2D") == "D missed by 1, 08:19, 0 unreached"
  expect ending(morning(), 7_41, 3, "B2E") == "B missed by 1, stranded, 1 unreached"
}

test "a plan is followed across midnight" {
  expect ending(night(), 23_30, 3, "A2C") == "arrives at 00:15"
  expect ending(night(), 23_30, 3, "A2B") == "B missed by 9, 00:15, 0 unreached"
}

test "a train has to stop where she boards, then be caught, then stop where she gets off" {
  expect ending(morning(), 7_30, 5, "A1C") == "C skips Birch, 0 unreached"
  expect ending(morning(), 7_30, 5, "B2C") == "C missed by 9, 08:50, 0 unreached"
  expect ending(morning(), 7_30, 5, "B2E") == "E skips Fir, 0 unreached"
}

test "only the first stage that goes wrong is blamed" {
  expect ending(morning(), 7_30, 5, "B1C2D3E") == "B skips Birch, 3 unreached"
}

test "luggage counts at a second change too, and in the advice after a miss" {
  var page = a_minute_apart()
  page.trains[2].printed[2] = at(24_06)
  page.trains.push(train(:express, [0, 0, 24_13, 0, 0, 24_22]))
  page.trains.push(train(:express, [0, 0, 24_14, 0, 0, 24_23]))
  expect ending(page, 23_40, 5, "A1C2D") == "arrives at 00:22"
  expect ending(page, 23_40, 5, "A1C2D", has_luggage: true) == "D missed by 1, 00:23, 0 unreached"
  expect ending(page, 23_40, 5, "A1C2E", has_luggage: true) == "arrives at 00:23"
  expect ending(page, 23_40, 5, "A1B", has_luggage: true) == "B missed by 1, 00:23, 0 unreached"
}
