// What's on the screen while a traveler waits for her answer.
import ../app { App }
import ../clock { clock_time }
import ../question { Mode }
import ../timetable { letter, station_count }
import ./trainee { line_with, right_keys, screen_after }

const luggage_warning = "has heavy luggage and needs 3 min more to change."

// Reads the screen as a trainee would, and expects it to give the facts that she's marked against.
pub fn expect_all_the_facts(screen: Str, app: App) {
  (timetable, trip) = (app.drill.question.timetable, app.drill.question.trip)
  expect screen.contains("at {timetable.name(trip.from)} from {clock_time(trip.ready)}.")
  expect screen.contains("be at {timetable.name(trip.to)}?") and not screen.contains("…")
  expect screen.contains(luggage_warning) == trip.has_luggage
  expect_the_notices(screen, app)

  for station in 0..station_count {
    row = line_with(screen, "│ {timetable.name(station)}")
    expect row.contains(" {timetable.stops[station].minutes_to_change} min")
    for id, train in timetable.trains {
      printed = cell_in(row, id)
      really = train.time_at(station) else {
        expect printed == "" or printed == "|"
        continue
      }

      late = if printed.ends_with("*") {
        cell_in(line_with(screen, "Minutes late"), id).to_int() else panic("no delay is shown")
      } else {
        0
      }

      expect (minutes_in(printed) + late) % 1440 == really % 1440
    }
  }
}

// Expects each notice to be on the screen, with its own train, minutes, station and reason.
fn expect_the_notices(screen: Str, app: App) {
  (timetable, notices) = (app.drill.question.timetable, app.drill.shift.notices)
  expect screen.count(" min late from ") == notices.size
  for notice in notices {
    delay = timetable.trains[notice.train].delay else panic("a train with a notice is late")
    reason = match notice.cause {
      :mishap(mishap) => "{mishap.story}"
      :waiting_for(feeder) => "held for passengers off {letter(feeder)}"
      :stuck_behind(ahead) => "stuck behind {letter(ahead)}"
    }

    late = "{delay.minutes} min late from {timetable.name(delay.from)}"
    expect screen.contains(" {letter(notice.train)} is {late}: {reason}.")
  }
}

// What's under a train's letter in this row of the timetable.
fn cell_in(row: Str, train: Size) -> Text {
  start = "│ Minutes late       ".size + 7 * train
  row[start..start + 7].trim()
}

fn minutes_in(time: Str) -> Int {
  (time[0..2].to_int() else panic("no hour")) * 60 + (time[3..5].to_int() else panic("no minute"))
}

fn notices_on(screen: Str) -> List<Text> {
  screen.lines().filter(row => row.contains(" min late from ")).map(row => "{row.trim()}")
}

test "the drill opens with the goats" {
  var app = App.new(1)
  screen = screen_after(edit app, "")
  expect screen.contains("is 11 min late from Pimlow: goats on the line.")
}

test "a mishap's notices are marked as new for one traveler, and stay for the next" {
  var app = App.new(7)
  mishap = "Express A is 11 min late from Pimlow: goats on the line."
  knock_ons: List<Text> = [
    "└─ Stopper E is 4 min late from Oxcombe: held for passengers off A.",
    "└─ Local F is 6 min late from Oxcombe: stuck behind E.",
  ]
  first = notices_on(screen_after(edit app, ""))
  expect first[0] == "NEW {mishap}" and first[1..] == knock_ons

  second = notices_on(screen_after(edit app, "b0827\r\r"))
  expect second[0] == mishap and second[1..] == knock_ons
}

test "a timetable is marked as new for its first traveler only" {
  var app = App.new(1)
  expect screen_after(edit app, "").contains("NEW TIMETABLE")
  expect not screen_after(edit app, right_keys(app) + "\r").contains("NEW TIMETABLE")
}

test "the title bar has the shift and its queue, and a traveler away from the desk calls it" {
  var app = App.new(7)
  var screen = screen_after(edit app, "")
  expect screen.lines()[0].contains("Morning 07:37")
  for (queue, arrival, station, keys) in [
    (4, "steps up", "Pimlow", "b0827"),
    (3, "steps up", "Pimlow", "a0831"),
    (2, "steps up", "Pimlow", "b0820"),
    (1, "steps up", "Pimlow", "a0836"),
    (0, "calls the desk", "Marl Cross", "h0853"),
  ] {
    expect screen.lines()[0].contains("Queue {queue} ")
    expect screen.contains(" {arrival}:") and screen.contains("I can board at {station} from")
    screen = screen_after(edit app, "{keys}\r\r")
  }

  expect screen.lines()[0].contains("Night 23:28") and screen.lines()[0].contains("Queue 4 ")
}

test "a window that's too small says so, and shows no half timetable" {
  var app = App.new(1)
  screen = screen_after(edit app, "", each((79, 24), (80, 23)))
  expect screen.contains("at least 80 by 24") and not screen.contains("Pimlow")
}

test "through three shifts, the screen has all that's needed for each question" (seed: u64) {
  var app = App.new(seed, each(Mode.all), with_luggage: each(false, true))
  var screen = screen_after(edit app, "")
  for _ in 0..11 {
    expect_all_the_facts(screen, app)
    screen = screen_after(edit app, right_keys(app) + "\r")
  }

  expect screen.contains("Right 11 of 11")
}

test "four changes fit beside the question and a hint" {
  var app = App.new(7, :whole_journey, with_luggage: each(false, true))
  screen = screen_after(edit app, "bmethognd0827w")
  expect screen.contains("Take train  B , change at  Marl Cross  to  E , at  Thistle Jn  to  H ,")
  expect screen.contains("at  Oxcombe  to  G , at  Nether Sop  to  D , and you'll arrive at  08:27")
  expect screen.contains("between the last boarding and the destination.")
  expect_all_the_facts(screen, app)
}

test "luggage changes neither the Change column nor how long a train waits" {
  var usual = App.new(7), laden = App.new(7, with_luggage: true)
  screen = screen_after(edit laden, "")
  expect screen.contains("Pimlow from 07:50") and screen.contains(luggage_warning)
  expect line_with(screen, "│ Marl Cross").contains(" 7 min")
  expect screen.contains("E is 4 min late from Oxcombe")
  expect screen.lines()[..18] == screen_after(edit usual, "").lines()[..18]
  expect screen_after(edit laden, "a0831\r").contains("Right!")
}

test "--seed 7 has these travelers through three shifts" {
  var app = App.new(7)
  for keys in "b0827 a0831 b0820 a0836 h0853 a0013 b0025 b0017 b0001 a0013 b1630 b1633".words() {
    _ = screen_after(edit app, "{keys}\r\r")
  }

  expect app.drill.right_count == 12
}

test "--seed 7 --changes has these travelers through three shifts" {
  var app = App.new(7, :whole_journey)
  answers = """
    bmd0827 aoe0836 bmd0824 h0830 b0815
    bmdoe0003 ctfng0019 bmdoe0009 atfng0023 atf0005
    ctf1627 ctfng1644
    """
  for keys in answers.words() { _ = screen_after(edit app, "{keys}\r\r") }

  expect app.drill.right_count == 12
}
