// Presses keys and reads the screen, for the tests in this folder. A Session runs the view with no
// terminal.
import extra/term_ui as ui
import ../app { App }
import ../question { Answer, Mode, Question }
import ../samples { right_answer }
import ../timetable { letter }
import ../view

pub const down = "\x1b[B"

pub fn press(edit session: ui.Session, edit app: App, keys: Str) -> Text {
  session.send_keys(keys)
  session.render((edit provider) => with ui.View = edit provider { view.show(edit app) }).text()
}

pub fn screen_after(edit app: App, keys: Str, size: (Int, Int) = (80, 24)) -> Text {
  var session = ui.Session.new(size)
  press(edit session, edit app, keys)
}

pub fn keys_for(asked: Question, given: Answer) -> Text {
  changes =
    given.changes.map(change => "{asked.timetable.name(change.station)[..1]}{letter(change.train)}")
  "{letter(given.train)}{changes.join("")}{given.time}"
}

pub fn right_keys(app: App) -> Text {
  keys_for(app.drill.question, right_answer(app.drill.question, app.drill.mode)) + "\r"
}

// Gives an answer, and reads all of its verdict with the Down key. Expects the bottom line to name
// that key exactly when it's needed.
pub fn read_verdict(edit session: ui.Session, edit app: App, keys: Str) -> Text {
  var screen = press(edit session, edit app, keys), rows = verdict_rows(screen)
  loop {
    next = press(edit session, edit app, down)
    if verdict_rows(next) == verdict_rows(screen) { break }
    expect offers_to_scroll(screen)
    rows.push(verdict_rows(next)[10])
    screen = next
  }

  expect offers_to_scroll(screen) == (rows.size > 11)
  rows.join("\n")
}

// All of the verdict on a seed's first traveler.
pub fn first_verdict(
  seed: u64,
  keys: Str,
  mode: Mode = :first_train,
  with_luggage: Bool = false,
) -> Text {
  var session = ui.Session.new((80, 24)), app = App.new(seed, mode, with_luggage)
  read_verdict(edit session, edit app, "{keys}\r")
}

pub fn offers_to_scroll(screen: Str) -> Bool { screen.lines()[23].contains("Up/Down scroll") }

// The rows below the timetable, without the scroll bar's column.
fn verdict_rows(screen: Str) -> List<Text> {
  screen.lines()[12..23]
    .map(row => "{row.char_list().first_items(78).map(c => "{c}").join("").trim()}")
}

pub fn line_with(screen: Str, words: Str) -> Text {
  screen.lines().first_where(line => line.contains(words)) else panic("no line has {words}")
}

pub fn rows_below(screen: Str, words: Str) -> List<Str> {
  rows = screen.lines()
  at = rows.find_where(row => row.contains(words)) else panic("no line has {words}")
  copy rows[at + 1..]
}

pub fn trains_marked(screen: Str, remark: Str) -> Text {
  screen.lines().filter(row => row.contains(remark)).map(row => "{row.trim()[..1]}").join("")
}

// The words on these rows, as one line.
pub fn prose(rows: Str) -> Text { rows.words().list().join(" ") }
