// Typing an answer, correcting it and handing it in.
import ../app { App }
import ./trainee { screen_after }

type Typing = answer | digit | help | backspace | enter
type Typings = List<Typing> where it.size <= 12

fn bytes_of(typing: Typing, backspace: Str, enter: Str) -> Text {
  match typing {
    :answer => "b0827"
    :digit => "1"
    :help => "?"
    :backspace => backspace
    :enter => enter
  }
}

test "the answer appears as it's typed, and can be corrected" {
  var app = App.new(1)
  expect screen_after(edit app, "b 81").contains("train  B  first, and you'll arrive at  08:1_")
  expect screen_after(edit app, "C\x7f2").contains("train  C  first, and you'll arrive at  08:2_")
}

test "a first digit that's typed by mistake and taken back leaves the answer right" {
  var app = App.new(7)
  expect screen_after(edit app, "b{each("9", "1:\x7f")}\x7f0827\r").contains("Right!")
}

test "a full stop does for a colon" {
  var app = App.new(7)
  expect screen_after(edit app, "b8.27\r").contains("Right!")

  // An hour below 3 is the only one that needs either.
  expect screen_after(edit app, "\r0{each(".", ":")}05").contains("arrive at  00:05")
}

test "Backspace works where it sends Ctrl-H, and Enter where it sends Ctrl-J" {
  var app = App.new(7)
  expect screen_after(edit app, each("b0828\x087\r", "b0827\n")).contains("Right!")
}

test "every screen is the same, whichever bytes a terminal sends for a key" (typings: Typings) {
  (backspace, enter) = each(("\x08", "\r"), ("\x7f", "\n"))
  var usual = App.new(7), other = App.new(7)
  for typing in typings {
    expect screen_after(edit other, bytes_of(typing, backspace, enter))
      == screen_after(edit usual, bytes_of(typing, "\x7f", "\r"))
  }
}

test "an answer that can't be marked is explained, and isn't counted" {
  var app = App.new(1)
  expect screen_after(edit app, "\r").contains("Type the letter")
  expect screen_after(edit app, "x").contains("No train has that letter")
  expect screen_after(edit app, "a2405\r").contains("After 23:59 comes 00:00")
  expect app.drill.answered_count() == 0
}

test "a time that's unfinished, or has 60 minutes, is explained and isn't counted" {
  var app = App.new(7)
  expect screen_after(edit app, "b08\r").contains("Type all four digits of the time.")

  screen = screen_after(edit app, "60\r")
  expect screen.contains("Minutes stop at 59. Carry the rest into the hour.")
  expect screen.contains("Right 0 of 0")
}

test "typing at a verdict changes nothing, and Space calls the next traveler" {
  var app = App.new(7)
  verdict = screen_after(edit app, "b8.27\r")
  for key in ["a", "1", "x", "\x7f"] { expect screen_after(edit app, key) == verdict }

  next = screen_after(edit app, " ")
  expect next.contains("Queue 3") and next.contains("train  _  first, and you'll arrive at  __:__")
  expect not next.contains("No train has that letter")
}

test "without --changes, a station's initial is a letter that no train has" {
  var app = App.new(7)
  expect screen_after(edit app, "bm").contains("No train has that letter.")
  expect screen_after(edit app, "0827\r").contains("Right! You said B, 08:27, and nothing")
}

test "with --changes, the journey is spelled out as it's typed and taken back" {
  var app = App.new(7, :whole_journey)
  screen = screen_after(edit app, "bmd08\x7f\x7f\x7f")
  expect screen.contains("train  B , change at  Marl Cross  to  _ , and you'll arrive at  __:__")
  expect screen.contains("MTON change") and screen.contains("q quit")
}

test "with --changes, a key that's refused gives a hint, and changes nothing" {
  var app = App.new(7, :whole_journey)
  for (accepted, refused, hint) in [
    ("", "m", "Type the first train before a station."),
    ("b", "w", "between the last boarding and the destination."),
    ("om", "b", "That's the train that's being left."),
    ("0827", "\r", "Type the letter of the train to change to."),
    ("f", "x", "No train or station has that letter."),
  ] {
    _ = screen_after(edit app, accepted)
    before = app.entry
    expect screen_after(edit app, refused).contains(hint) and app.entry == before
  }

  expect screen_after(edit app, "d\r").contains("Right 1 of 1")
}

test "nothing is answered while the window is too small to see it" {
  var app = App.new(1)
  _ = screen_after(edit app, "a0000\r", (40, 10))
  expect app.drill.answered_count() == 0
}
