// Quitting, and what a single q leaves alone.
import extra/term_ui as ui
import ../app { App }
import ../question { Mode }
import ./trainee { press }

// Anything but a q that she might type, whether or not the drill has a use for it.
table Stroke | bytes: Str {
  train      | "a"
  station    | "t"
  digit      | "1"
  answer     | "b0827\r"
  journey    | "bmethognd0827\r"
  enter      | "\r"
  space      | " "
  backspace  | "\x7f"
  help       | "?"
  arrow      | "\x1b[B"
  tab        | "\t"
  escape     | "\x1b"
  f5         | "\x1b[15~"
  keypad_5   | "\x1b[E"
  ctrl_q     | "\x11"
  redraw     | "\x0c"
  paste      | "\x1b[200~q\x1b[201~"
}

type Strokes = List<Stroke> where it.size <= 12

fn asks_to_quit(screen: Str) -> Bool { screen.lines()[23].trim() == "Press q again to quit." }

test "a q in the middle of an answer only asks for another, and the answer can be finished" {
  var session = ui.Session.new((80, 24)), app = App.new(7)
  asking = press(edit session, edit app, "b08q")
  expect not session.has_quit() and asks_to_quit(asking)
  expect asking.contains("train  B  first, and you'll arrive at  08:__")

  marked = press(edit session, edit app, "2q7\r")
  expect not session.has_quit() and not asks_to_quit(marked)
  expect marked.contains("Right!") and marked.contains("Right 1 of 1")
}

test "a second q quits, at a question, a verdict or the help" {
  var session = ui.Session.new((80, 24)), app = App.new(7)
  _ = press(edit session, edit app, each("", "b0827\r", "?") + each("qq", "qQ", "Qq", "QQ"))
  expect session.has_quit()
}

test "one q quits in a window that's too small" {
  var session = ui.Session.new(each((79, 24), (80, 23))), app = App.new(7)
  _ = press(edit session, edit app, each("q", "Q"))
  expect session.has_quit()
}

test "a key that's pressed while the window is too small still comes between two q's" {
  var session = ui.Session.new((80, 24)), app = App.new(7)
  _ = press(edit session, edit app, "q")
  session.resize((40, 10))
  _ = press(edit session, edit app, "a")
  session.resize((80, 24))
  expect asks_to_quit(press(edit session, edit app, "q")) and not session.has_quit()
}

test "any other key takes the message away, at a question, a verdict or the help" {
  var session = ui.Session.new((80, 24)), app = App.new(7)
  expect asks_to_quit(press(edit session, edit app, each("b08", "b0827\r", "?") + "q"))
  expect not asks_to_quit(press(edit session, edit app, each(Stroke.all).bytes))
  expect asks_to_quit(press(edit session, edit app, "q")) and not session.has_quit()
}

test "a single q, before any other key on any screen, only asks and then loses nothing" (
  seed: u64,
  strokes: Strokes,
) {
  var careful = ui.Session.new((80, 24)), careful_app = App.new(seed, each(Mode.all))
  var clumsy = ui.Session.new((80, 24)), clumsy_app = copy careful_app
  var screen = press(edit careful, edit careful_app, "")
  stray = each("q", "Q")
  for stroke in strokes {
    asking = press(edit clumsy, edit clumsy_app, stray)
    expect not clumsy.has_quit() and asks_to_quit(asking)
    expect asking.lines()[..23] == screen.lines()[..23]

    screen = press(edit careful, edit careful_app, stroke.bytes)
    expect press(edit clumsy, edit clumsy_app, stroke.bytes) == screen
    expect not clumsy.has_quit() and clumsy_app.entry == careful_app.entry
    expect clumsy_app.drill.owed == careful_app.drill.owed
    expect clumsy_app.drill.slips == careful_app.drill.slips
  }
}
