// What the verdict says about particular answers.
import extra/term_ui as ui
import extra/tui
import ../app { App }
import ../question { Mode }
import ../timetable { letter, station_count }
import ../view
import ./trainee { first_verdict, press, prose, read_verdict, screen_after, trains_marked }

// Each call that stands out in the timetable, such as "D at Marl Cross", with its color.
fn picked_out(edit app: App, keys: Str) -> List<(Text, tui.Color)> {
  var session = ui.Session.new((80, 24)), calls = List<(Text, tui.Color)>()
  session.send_keys(keys)
  frame = session.render((edit provider) => with ui.View = edit provider { view.show(edit app) })
  for station, runs in frame.runs()[3..3 + station_count] {
    var column = 0
    for run in runs {
      if run.style.reverse {
        train = (column - "│ Minutes late       ".char_count()) / 7
        place = app.drill.question.timetable.name(station)
        calls.push(("{letter(train)} at {place}", run.style.color))
      }

      column += run.text.char_count()
    }
  }

  calls
}

test "--seed 7 opens with its notices, and traces the README's wrong answer as shown" {
  var app = App.new(7)
  opening = screen_after(edit app, "")
  expect opening.contains("Stopper E is 4 min late from Oxcombe: held for passengers off A.")
  expect opening.contains("Local F is 6 min late from Oxcombe: stuck behind E.")
  expect not opening.contains("Local B is")

  shown = """
    Not quite. You said E, 08:39. A right answer is B, 08:27.
    More questions on changing time next. A change needs the full minutes.
    Your way (the changes are a guess)
      E  Pimlow     07:52      → Marl Cross 08:01      ready at 07:50
      D  Marl Cross 08:04      → Nether Sop 08:20      MISSED: has 3 min, needs 7
      G  Nether Sop 08:30      → Wend Quay  08:39      never reached
      Left at Marl Cross, the traveler takes H and arrives at 08:53.
    The fastest way
      B  Pimlow     07:50      → Marl Cross 07:56      ready at 07:50
      D  Marl Cross 08:04      → Wend Quay  08:27      has 8 min, needs 7
    """
  screen = screen_after(edit app, "e0839\r")
  for line in shown.lines() { expect screen.contains(line) }
}

test "with --changes, an answer has to give its change" {
  right = first_verdict(7, each("bmd0827", "BMD0827"), :whole_journey)
  expect right.contains("Right! You said B, change at Marl Cross to D, 08:27,")
  expect not right.contains("A simpler way")

  wrong = first_verdict(7, "b0827", :whole_journey)
  expect wrong.contains("A right answer is B, change at Marl Cross to D, 08:27.")
  expect wrong.contains("B doesn't stop at Wend Quay.") and wrong.contains("on reading the table")
}

test "with --changes, a change that's too short is blamed" {
  verdict = first_verdict(7, "emd0827", :whole_journey)
  expect verdict.contains("E  Pimlow     07:52      → Marl Cross 08:01")
  expect trains_marked(verdict, "MISSED: has 3 min, needs 7") == "D"
  expect verdict.contains("takes H and arrives at 08:53.") and verdict.contains("on changing time")
}

test "with --changes, two answers with the same first train and time are traced apart" {
  missed = first_verdict(7, "bocng0839", :whole_journey)
  expect missed.contains("B  Pimlow     07:50      → Oxcombe    08:10")
  expect trains_marked(missed, "MISSED: has 4 min, needs 7") == "C"
  expect trains_marked(missed, "never reached") == "G"
  expect missed.contains("takes A and arrives at 08:31.")

  slow = first_verdict(7, "bog0839", :whole_journey)
  expect not slow.contains("MISSED") and slow.contains("That works, but it's 12 min slower")
}

test "with --changes, a printed time is a slip on delays" {
  verdict = first_verdict(7, "a0820", :whole_journey)
  expect verdict.contains("That arrives at 08:31, not 08:20.") and verdict.contains("on delays")
}

test "with --changes, a train that doesn't stop is blamed unless it's missed first" {
  skipped = first_verdict(7, "btd0827", :whole_journey)
  expect skipped.contains("B  Pimlow     07:50      → Thistle Jn 08:04")
  expect skipped.contains("D doesn't stop at Thistle Jn.")
    and skipped.contains("on reading the table")

  missed = first_verdict(7, "emdog0839", :whole_journey)
  expect trains_marked(missed, "MISSED") == "D" and trains_marked(missed, "never reached") == "G"
  expect missed.contains("Left at Marl Cross") and missed.contains("on changing time")
  expect not missed.contains("at Oxcombe.") and not missed.contains("NO STOP")
}

test "without --changes, the advice after a miss names its changes" {
  expect prose(first_verdict(184, "c0822", with_luggage: true)).contains(
    "Left at Marl Cross, the traveler takes F, changes at Thistle Jn to G, and arrives at 08:32."
  )
  expect prose(first_verdict(35, "e0827")).contains(
    "Left at Pimlow, the traveler takes A, changes at Thistle Jn to E, and arrives at 08:27."
  )
}

test "a traveler isn't called stranded if the train that was typed can get her there" {
  verdict = first_verdict(7, "h0844")
  expect verdict.contains("Your way (the changes are a guess)\nH  Pimlow")
  expect verdict.contains("E  Nether Sop") and verdict.count("MISSED") == 1
  expect verdict.contains("At best, the traveler takes H and arrives at 08:53.")
  expect verdict.contains("on delays") and not verdict.contains("stranded")

  changing = first_verdict(12, "e0830")
  expect prose(changing)
    .contains("At best, the traveler takes E, changes at Thistle Jn to G, and arrives at 08:33.")
  expect not changing.contains("stranded")
}

test "a trace is headed as a guess only if it has changes that weren't typed" {
  guessed = first_verdict(7, "e0839")
  expect guessed.contains("Your way (the changes are a guess)\nE  Pimlow")
  expect guessed.contains("Left at Marl Cross, the traveler takes H and arrives at 08:53.")
  expect guessed.contains("on changing time") and not guessed.contains("At best")

  expect first_verdict(35, "e0827").contains("Your way\nE  Pimlow")

  typed = first_verdict(7, "hne0848", :whole_journey)
  expect typed.contains("Your way\nH  Pimlow")
  expect typed.contains("The traveler is stranded at Nether Sop.") and not typed.contains("At best")
}

test "a missed call is picked out in red, even if it's on the fastest way" {
  (mode, keys) = each((Mode.whole_journey, "emd0827\r"), (Mode.first_train, "e0839\r"))
  var app = App.new(7, mode)
  expect picked_out(edit app, keys) == [
    ("B at Pimlow", :green),
    ("B at Marl Cross", :green),
    ("D at Marl Cross", :red),
    ("D at Wend Quay", :green),
  ]
}

test "all of the verdict on four changes can be read" {
  var session = ui.Session.new((80, 24)), app = App.new(7, :whole_journey)
  expect read_verdict(edit session, edit app, "bmethognd0827\r") == """
    Not quite. You said B, change at Marl Cross to E, at Thistle Jn to H,
    at Oxcombe to G, at Nether Sop to D, 08:27.
    A right answer is B, change at Marl Cross to D, 08:27.
    More questions on changing time next. A change needs the full minutes.
    Your way
    B  Pimlow     07:50      → Marl Cross 07:56      ready at 07:50
    E  Marl Cross 08:01      → Thistle Jn 08:12      MISSED: has 5 min, needs 7
    H  Thistle Jn 08:30      → Oxcombe    08:36      never reached
    G  Oxcombe    08:22      → Nether Sop 08:30      never reached
    D  Nether Sop 08:20      → Wend Quay  08:27      never reached
    Left at Marl Cross, the traveler takes D and arrives at 08:27.
    The fastest way
    B  Pimlow     07:50      → Marl Cross 07:56      ready at 07:50
    D  Marl Cross 08:04      → Wend Quay  08:27      has 8 min, needs 7
    """

  // The next verdict starts from its top, even if she types too fast to see the question.
  expect press(edit session, edit app, "\rambtcod0000\r").contains("Not quite. You said A,")
}

test "a miss that needs 10 minutes stays on one row, with a scroll bar or without" {
  var session = ui.Session.new((80, 24)), app = App.new(7, :whole_journey, with_luggage: true)
  (keys, minutes) = each(("bmd0827\r", 8), ("bmethognd0827\r", 5))
  expect read_verdict(edit session, edit app, keys).contains("MISSED: has {minutes} min, needs 10")
}
