// Opening, scrolling and closing the help.
import extra/term_ui as ui
import ../app { App }
import ../question { Mode }
import ./trainee { down, offers_to_scroll, press, screen_after }

test "help fits the screen, and the key that closes it does nothing else" {
  var app = App.new(1)
  expect screen_after(edit app, "b8?").contains("two of them are right.")
  expect screen_after(edit app, "1").contains("train  B  first, and you'll arrive at  08:__")
}

test "the help without --changes doesn't scroll, so an arrow closes it" {
  var app = App.new(7)
  expect not offers_to_scroll(screen_after(edit app, "?"))
  expect not screen_after(edit app, down).contains("How it works")
}

test "the help with --changes explains it, and scrolls" {
  var session = ui.Session.new((80, 24)), app = App.new(7, :whole_journey)
  before = press(edit session, edit app, each("bm", "bmethognd0827\r"))
  top = press(edit session, edit app, "?")
  expect top.contains("With --changes") and top.contains("bmd0827") and offers_to_scroll(top)
  expect press(edit session, edit app, down.repeat(12)).contains("two of them are right.")
  expect press(edit session, edit app, "\x1b[A".repeat(12)) == top
  expect press(edit session, edit app, "d") == before
  expect (press(edit session, edit app, down) != before) == offers_to_scroll(before)
}

test "the help with --luggage explains it, and scrolls" {
  var session = ui.Session.new((80, 24)), app = App.new(7, each(Mode.all), with_luggage: true)
  before = press(edit session, edit app, "b08")
  top = press(edit session, edit app, "?")
  expect top.contains("With --luggage") and top.contains("3 minutes") and offers_to_scroll(top)
  expect press(edit session, edit app, down.repeat(16)).contains("two of them are right.")
  expect press(edit session, edit app, "\r") == before
}

test "the help without --luggage doesn't mention it" {
  var app = App.new(7, each(Mode.all))
  expect not screen_after(edit app, "?").contains("luggage")
}

test "End or Page Down shows the end of a long help, and Home or Page Up brings back its top" {
  var session = ui.Session.new((80, 24)), app = App.new(7, :whole_journey, with_luggage: true)
  (end, page_down, home, page_up) = ("\x1b[F", "\x1b[6~", "\x1b[H", "\x1b[5~")
  top = press(edit session, edit app, "?")
  expect top.contains("How it works") and not top.contains("two of them are right.")

  bottom = press(edit session, edit app, each(end, page_down))
  expect bottom.contains("How it works") and bottom.contains("two of them are right.")
  expect press(edit session, edit app, each(home, page_up)) == top
}
