// The slip that's named after a wrong answer, and the practice that follows.
import ../app { App }
import ../question { Mode }
import ../summary
import ../timetable { letter }
import ./trainee { first_verdict, line_with, right_keys, screen_after, trains_marked }

// Answers rightly, and returns what the screen said that each traveler was practice on.
fn practice_shown(edit app: App, travelers: Size) -> List<Text> {
  var topics = List<Text>()
  for _ in 0..travelers {
    (_, rest) = screen_after(edit app, "").cut_text("Practice on ")
    topics.push(rest.map(words => "{words.cut('.').0}") else "nothing")
    _ = screen_after(edit app, right_keys(app) + "\r")
  }

  topics
}

test "a slip is followed by a practice question" {
  var app = App.new(1)
  expect screen_after(edit app, "a0000\r ").contains("Practice on ")
}

test "forgotten luggage is named as a slip on heavy luggage" {
  (mode, keys) = each((Mode.first_train, "d0825\r"), (Mode.whole_journey, "dtg0825\r"))
  var app = App.new(47, mode, with_luggage: true)
  screen = screen_after(edit app, keys)
  expect trains_marked(screen, "MISSED: has 6 min, needs 7") == "G"
  expect screen.contains("More questions on heavy luggage next. Add 3 minutes at every change.")
}

test "a miss is put down to luggage only if the station's own minutes are there" {
  (seed, keys, train, place, note, topic) = each(
    (41, "a0832\r", "F", "Thistle Jn", "has 6 min, needs 9", "heavy luggage"),
    (7, "e0839\r", "D", "Marl Cross", "has 3 min, needs 10", "changing time"),
  )
  var app = App.new(u64(seed), with_luggage: true)
  screen = screen_after(edit app, keys)
  expect line_with(screen, "MISSED: {note}").trim().starts_with("{train} {place}")
  expect screen.contains("More questions on {topic} next.")
}

// She means to change twice, with just the stations' own minutes. One shorter change fits too.
test "forgotten luggage is named as changing time if the guessed change is too short for anyone" {
  guessed = first_verdict(4189, "b0841", with_luggage: true)
  expect guessed.contains("MISSED: has 2 min, needs 7") and guessed.contains("on changing time")

  typed = first_verdict(4189, "bmcod0841", :whole_journey, with_luggage: true)
  expect typed.contains("MISSED: has 3 min, needs 5") and typed.contains("on heavy luggage")
}

test "luggage is practiced on the next two travelers who have it" {
  (mode, keys) = each((Mode.first_train, "d0825\r\r"), (Mode.whole_journey, "dtg0825\r\r"))
  var app = App.new(47, mode, with_luggage: true)
  _ = screen_after(edit app, keys)
  expect practice_shown(edit app, 6)
    == ["nothing", "heavy luggage", "nothing", "heavy luggage", "nothing", "nothing"]
  expect summary.lines(app.drill)[1..]
    == ["  1 slip on heavy luggage. Add 3 minutes at every change."]
}

test "a newer slip is practiced before the luggage, which is still owed twice" {
  var app = App.new(47, with_luggage: true)
  _ = screen_after(edit app, "d0825\r\r")
  asked = app.drill.question
  elsewhere = asked.timetable.trains.find_where(train => train.printed[asked.trip.from] is none)
    else panic("every train stops there")
  _ = screen_after(edit app, "{letter(elsewhere)}0825\r\r")
  expect practice_shown(edit app, 5)
    == ["reading the table", "reading the table", "heavy luggage", "nothing", "heavy luggage"]
  expect app.drill.owed.is_empty()
}
