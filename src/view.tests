// A Session runs the view with no terminal.
import ./journey { Journey, Leg }
import ./plan { Breakdown, Change }
import ./question { Answer, Mode, Question }
import ./samples { all_changes, right_answer }
import ./screens/desk { expect_all_the_facts }
import ./screens/trainee {
  first_verdict, keys_for, offers_to_scroll, press, prose, read_verdict, right_keys, rows_below,
  screen_after, trains_marked,
}
import ./timetable { station_count }
import ./tracing { guess_route, trace_answer }

test "--seed 7 opens with B on time, and traces the README's wrong answer as shown" {
  var app = App.new(7)
  opening = screen_after(edit app, "")
  expect opening.contains("Stopper E is 4 min late from Oxcombe: held for passengers off A.")
  expect opening.contains("Local F is 6 min late from Oxcombe: stuck behind E.")
  expect not opening.contains("Local B is")

  shown = """
    Not quite. You said E, 08:39. A right answer is B, 08:27.
    More questions on changing time next. A change needs the full minutes.
    Your way (the changes are a guess)
      E  Pimlow     07:52      → Marl Cross 08:01      ready at 07:50
      D  Marl Cross 08:04      → Nether Sop 08:20      MISSED: has 3 min, needs 7
      G  Nether Sop 08:30      → Wend Quay  08:39      never reached
      Left at Marl Cross, the traveler takes H and arrives at 08:53.
    The fastest way
      B  Pimlow     07:50      → Marl Cross 07:56      ready at 07:50
      D  Marl Cross 08:04      → Wend Quay  08:27      has 8 min, needs 7
    """
  screen = screen_after(edit app, "e0839\r")
  for line in shown.lines() { expect screen.contains(line) }
}

const luggage_note = "\"needs\" includes the 3 min"

// Each step picks a train, and a time that's printed for the destination or that some train is
// really there, since those are the answers that people give.
type Guess { train: u8, last_train: u8, adds_delay: Bool, goes_on_by_space: Bool }
type Guesses = List<Guess> where it.size <= 12

fn Guess.answer_to(self, asked: Question) -> Answer {
  arriving = asked.timetable.trains.filter(train => train.printed[asked.trip.to] is not none)
  last = arriving[@last_train % arriving.size]
  time = if @adds_delay { last.time_at(asked.trip.to) } else { last.printed[asked.trip.to] }
  Answer { train: @train % 8, time: clock_time(time else panic("it calls there")) }
}

// Expects a row for each leg, and the word MISSED only on the one at the position `missed`.
fn expect_legs(rows: [Str], asked: Question, legs: [Leg], missed: Size?) {
  spacing = if asked.trip.has_luggage { " " } else { "  " }
  for i, leg in legs {
    row = rows[i]
    expect row.trim().starts_with("{letter(leg.train)}{spacing}{asked.timetable.name(leg.from)} ")
    (leaving, some(arriving)) = row.cut_text("→") else panic("{row} isn't a leg")
    expect leaving.contains("{clock_time(leg.departs)}")
    expect arriving.contains("{asked.timetable.name(leg.to).pad_end(10)} {clock_time(leg.arrives)}")
    expect row.contains("MISSED") == (missed == i)

    if missed is some(at) and i > at {
      expect row.contains("never reached")
    } else if i == 0 {
      expect row.contains("ready at {clock_time(asked.trip.ready)}")
    } else {
      gap = leg.departs - legs[i - 1].arrives
      needed = asked.timetable.stops[leg.from].minutes_to_change
        + (if asked.trip.has_luggage { 3 } else { 0 })
      note = if gap < 0 { "left {-gap} min before" } else { "has {gap} min, needs {needed}" }
      expect row.contains(note) and row.contains("MISSED") == (gap < needed)
    }
  }
}

// Expects a verdict to show the trace that the claims are about, and the fastest way in full.
fn expect_the_trace(verdict: Str, asked: Question, given: Answer) {
  (best, is_typed) = (asked.best.legs, given.changes is not none)
  expect not verdict.contains("…")
  expect verdict.count(luggage_note) == if asked.trip.has_luggage { 1 } else { 0 }
  expect verdict.contains("Right!") == (asked.accept(given) is not none)
  if asked.accept(given) is some(hers) {
    expect_legs(rows_below(verdict, "sooner.")[1..], asked, hers.legs, none)
    expect verdict.contains("A simpler way") == (is_typed and best.size < hers.legs.size)
    expect not verdict.contains("MISSED")
    return
  }

  way = legs_in_words(asked, if is_typed { best } else { best[..1] })
  expect prose(verdict).contains("A right answer is {way} {right_answer(asked).time}.")
  expect_her_way(verdict, asked, given)
  if trace_answer(asked, given) != :arrived(asked.best) {
    expect_legs(rows_below(verdict, "The fastest way"), asked, best, none)
  }
}

// The same, for the part that traces a wrong answer.
fn expect_her_way(verdict: Str, asked: Question, given: Answer) {
  (rows, traced) = (rows_below(verdict, "Your way"), trace_answer(asked, given))
  guessed = if given.changes is none { guess_route(asked, given) } else { none }
  has_guessed_changes = guessed is some(route) and route.legs.size > 1
  expect verdict.contains("a guess") == has_guessed_changes
  expect verdict.contains("Your way (the changes are a guess)") == has_guessed_changes
  if guessed is none { expect not verdict.contains("At best") }

  :broke_down(found) = traced else {
    expect not verdict.contains("MISSED")
    if traced is :arrived(hers) { return expect_legs(rows, asked, hers.legs, none) }
    expect given.changes is none and guessed is none
    return
  }

  // A typed train may not stop where she says, so only a guessed route has legs all the way.
  expect_legs(rows, asked, guessed?.legs else found.ridden, missed: found.ridden.size)
  expect trains_marked(verdict, "MISSED")
    == if found.snag is :missed(_) { "{letter(found.failed.train)}" } else { "" }
  expect trains_marked(verdict, "never reached")
    == found.unreached.map(stage => "{letter(stage.train)}").join("")

  below_the_legs = rows[found.ridden.size + 1 + found.unreached.size..]
  expect below_the_legs.join(" ").starts_with(ending_in_words(asked, found))
}

// What a verdict says below a journey that doesn't work.
fn ending_in_words(asked: Question, found: Breakdown) -> Text {
  left_at = asked.timetable.name(found.failed.from)
  match found.snag {
    :no_stop(station) =>
      "{letter(found.failed.train)} doesn't stop at {asked.timetable.name(station)}."
    :missed(missed) => match missed.way_on {
      :from_there(rest) => "Left at {left_at}, the traveler {advice_in_words(asked, rest)}"
      :at_best(best) => "At best, the traveler {advice_in_words(asked, best)}"
      :stranded => "The traveler is stranded at {left_at}."
    }
  }
}

test "any answer is traced in full, and a miss is shown only for a wrong one" (
  seed: u64,
  guesses: Guesses,
) {
  var session = ui.Session.new((80, 24)), app = App.new(seed, with_luggage: each(false, true))
  for guess in guesses {
    asked = app.drill.question
    given = guess.answer_to(asked)

    screen = press(edit session, edit app, keys_for(asked, given) + "\r")
    expect not screen.contains("…")
    expect_the_trace(read_verdict(edit session, edit app, ""), asked, given)

    go_on = if guess.goes_on_by_space { " " } else { "\r" }
    expect_all_the_facts(press(edit session, edit app, go_on), app)
  }
}

test "with --changes, the first train alone is no longer enough" {
  right = first_verdict(7, each("bmd0827", "BMD0827"), :whole_journey)
  expect right.contains("Right! You said B, change at Marl Cross to D, 08:27,")
  expect not right.contains("A simpler way")

  wrong = first_verdict(7, "b0827", :whole_journey)
  expect wrong.contains("A right answer is B, change at Marl Cross to D, 08:27.")
  expect wrong.contains("B doesn't stop at Wend Quay.") and wrong.contains("on reading the table")
}

test "with --changes, a change that's too short is blamed" {
  verdict = first_verdict(7, "emd0827", :whole_journey)
  expect verdict.contains("E  Pimlow     07:52      → Marl Cross 08:01")
  expect trains_marked(verdict, "MISSED: has 3 min, needs 7") == "D"
  expect verdict.contains("takes H and arrives at 08:53.") and verdict.contains("on changing time")
}

test "with --changes, two answers with the same first train and time are traced apart" {
  missed = first_verdict(7, "bocng0839", :whole_journey)
  expect missed.contains("B  Pimlow     07:50      → Oxcombe    08:10")
  expect trains_marked(missed, "MISSED: has 4 min, needs 7") == "C"
  expect trains_marked(missed, "never reached") == "G"
  expect missed.contains("takes A and arrives at 08:31.")

  slow = first_verdict(7, "bog0839", :whole_journey)
  expect not slow.contains("MISSED") and slow.contains("That works, but it's 12 min slower")
}

test "with --changes, a printed time is still a slip on delays" {
  verdict = first_verdict(7, "a0820", :whole_journey)
  expect verdict.contains("That arrives at 08:31, not 08:20.") and verdict.contains("on delays")
}

test "with --changes, a train that doesn't stop is blamed unless it's missed first" {
  skipped = first_verdict(7, "btd0827", :whole_journey)
  expect skipped.contains("B  Pimlow     07:50      → Thistle Jn 08:04")
  expect skipped.contains("D doesn't stop at Thistle Jn.")
    and skipped.contains("on reading the table")

  missed = first_verdict(7, "emdog0839", :whole_journey)
  expect trains_marked(missed, "MISSED") == "D" and trains_marked(missed, "never reached") == "G"
  expect missed.contains("Left at Marl Cross") and missed.contains("on changing time")
  expect not missed.contains("at Oxcombe.") and not missed.contains("NO STOP")
}

test "all of the verdict on four changes can be read" {
  var session = ui.Session.new((80, 24)), app = App.new(7, :whole_journey)
  expect read_verdict(edit session, edit app, "bmethognd0827\r") == """
    Not quite. You said B, change at Marl Cross to E, at Thistle Jn to H,
    at Oxcombe to G, at Nether Sop to D, 08:27.
    A right answer is B, change at Marl Cross to D, 08:27.
    More questions on changing time next. A change needs the full minutes.
    Your way
    B  Pimlow     07:50      → Marl Cross 07:56      ready at 07:50
    E  Marl Cross 08:01      → Thistle Jn 08:12      MISSED: has 5 min, needs 7
    H  Thistle Jn 08:30      → Oxcombe    08:36      never reached
    G  Oxcombe    08:22      → Nether Sop 08:30      never reached
    D  Nether Sop 08:20      → Wend Quay  08:27      never reached
    Left at Marl Cross, the traveler takes D and arrives at 08:27.
    The fastest way
    B  Pimlow     07:50      → Marl Cross 07:56      ready at 07:50
    D  Marl Cross 08:04      → Wend Quay  08:27      has 8 min, needs 7
    """

  // The next verdict starts from its top, even if she types too fast to see the question.
  expect press(edit session, edit app, "\rambtcod0000\r").contains("Not quite. You said A,")
}

// Its journey is one of all those that can be typed.
type WholeGuess { train: u8, change_count: u8, journey: u16, minutes_late: Int where 0 <= it <= 1 }
type WholeGuesses = List<WholeGuess> where it.size <= 6

// Such as "B, change at Marl Cross to D,".
fn in_words(asked: Question, first: Size, changes: [Change], verb: Str = "change") -> Text {
  places =
    changes.map(change => " at {asked.timetable.name(change.station)} to {letter(change.train)},")
  if changes.is_empty() { "{letter(first)}," } else { "{letter(first)}, {verb}{places.join("")}" }
}

fn legs_in_words(asked: Question, legs: [Leg], verb: Str = "change") -> Text {
  in_words(
    asked,
    legs[0].train,
    legs[1..].map(leg => Change { station: leg.from, train: leg.train }),
    verb,
  )
}

fn advice_in_words(asked: Question, journey: Journey) -> Text {
  way = if journey.legs.size == 1 {
    "{letter(journey.legs[0].train)}"
  } else {
    legs_in_words(asked, journey.legs, "changes")
  }

  "takes {way} and arrives at {clock_time(journey.arrival())}."
}

test "any whole journey can be read before Enter, and all of its verdict after" (
  seed: u64,
  guesses: WholeGuesses,
) {
  var session = ui.Session.new((80, 24))
  var app = App.new(seed, :whole_journey, with_luggage: each(false, true))

  // Start near the end of the first shift, so as to meet both sorts of timetable.
  for _ in 0..4 { _ = press(edit session, edit app, right_keys(app) + "\r") }

  for guess in guesses {
    asked = app.drill.question
    train = Int(guess.train % 8)
    count = guess.change_count % (asked.trip.to - asked.trip.from)
    choices =
      all_changes(8, train, asked.trip.from, asked.trip.to).filter(list => list.size == count)
    changes = choices[guess.journey % choices.size]
    given = Answer { train, changes, time: clock_time(asked.best.arrival() + guess.minutes_late) }

    typing = press(edit session, edit app, keys_for(asked, given))
    expect_all_the_facts(typing, app)
    said = in_words(asked, train, changes)
    expect prose(typing)
      .replace(" ,", ",")
      .contains("Take train {said} and you'll arrive at {given.time}")
    expect not offers_to_scroll(typing)

    verdict = read_verdict(edit session, edit app, "\r")
    expect prose(verdict).contains("You said {said} {given.time}")
    expect_the_trace(verdict, asked, given)
    _ = press(edit session, edit app, "\r")
  }
}

test "a miss that needs 10 minutes stays on one row, with a scroll bar or without" {
  var session = ui.Session.new((80, 24)), app = App.new(7, :whole_journey, with_luggage: true)
  (keys, minutes) = each(("bmd0827\r", 8), ("bmethognd0827\r", 5))
  expect read_verdict(edit session, edit app, keys).contains("MISSED: has {minutes} min, needs 10")
}

test "of seven travelers, the odd ones are said to have luggage, and only with --luggage" {
  with_luggage = each(false, true)
  var app = App.new(7, :first_train, with_luggage), laden = List<Int>()
  for number in 1..=7 {
    asked = app.drill.question
    if screen_after(edit app, "").contains("luggage") { laden.push(number) }
    verdict = screen_after(edit app, right_keys(app))
    expect verdict.count("luggage") == if laden.has(number) { 1 } else { 0 }
    expect_the_trace(verdict, asked, right_answer(asked))
    _ = screen_after(edit app, "\r")
  }

  expect app.drill.right_count == 7
  expect if with_luggage { laden == [1, 3, 5, 7] } else { laden.is_empty() }
}

test "a long verdict names the keys that scroll it without --changes too" {
  var session = ui.Session.new((80, 24)), app = App.new(239, with_luggage: true)
  for _ in 0..6 { _ = press(edit session, edit app, right_keys(app) + "\r") }

  verdict = read_verdict(edit session, edit app, "h0037\r")
  expect verdict.lines().size > 11 and offers_to_scroll(press(edit session, edit app, ""))
  expect_legs(
    rows_below(verdict, "The fastest way"),
    app.drill.question,
    app.drill.question.best.legs,
    none,
  )
}

test "the advice after a miss names its changes without --changes too" {
  expect prose(first_verdict(184, "c0822", with_luggage: true)).contains(
    "Left at Marl Cross, the traveler takes F, changes at Thistle Jn to G, and arrives at 08:32."
  )
  expect prose(first_verdict(35, "e0827")).contains(
    "Left at Pimlow, the traveler takes A, changes at Thistle Jn to E, and arrives at 08:27."
  )
}

test "a traveler isn't called stranded if the train that was typed can get her there" {
  verdict = first_verdict(7, "h0844")
  expect verdict.contains("Your way (the changes are a guess)\nH  Pimlow")
  expect verdict.contains("E  Nether Sop") and verdict.count("MISSED") == 1
  expect verdict.contains("At best, the traveler takes H and arrives at 08:53.")
  expect verdict.contains("on delays") and not verdict.contains("stranded")

  changing = first_verdict(12, "e0830")
  expect prose(changing)
    .contains("At best, the traveler takes E, changes at Thistle Jn to G, and arrives at 08:33.")
  expect not changing.contains("stranded")
}

test "a trace is headed as a guess only if it has changes that weren't typed" {
  guessed = first_verdict(7, "e0839")
  expect guessed.contains("Your way (the changes are a guess)\nE  Pimlow")
  expect guessed.contains("Left at Marl Cross, the traveler takes H and arrives at 08:53.")
  expect guessed.contains("on changing time") and not guessed.contains("At best")

  expect first_verdict(35, "e0827").contains("Your way\nE  Pimlow")

  typed = first_verdict(7, "hne0848", :whole_journey)
  expect typed.contains("Your way\nH  Pimlow")
  expect typed.contains("The traveler is stranded at Nether Sop.") and not typed.contains("At best")
}

// Each call that stands out in the timetable, such as "D at Marl Cross", with its color.
fn picked_out(edit app: App, keys: Str) -> List<(Text, tui.Color)> {
  var session = ui.Session.new((80, 24)), calls = List<(Text, tui.Color)>()
  session.send_keys(keys)
  frame = session.render((edit provider) => with ui.View = edit provider { show(edit app) })
  for station, runs in frame.runs()[3..3 + station_count] {
    var column = 0
    for run in runs {
      if run.style.reverse {
        train = (column - "│ Minutes late       ".char_count()) / 7
        place = app.drill.question.timetable.name(station)
        calls.push(("{letter(train)} at {place}", run.style.color))
      }

      column += run.text.char_count()
    }
  }

  calls
}

test "a missed call is picked out in red, even if it's on the fastest way" {
  (mode, keys) = each((Mode.whole_journey, "emd0827\r"), (Mode.first_train, "e0839\r"))
  var app = App.new(7, mode)
  expect picked_out(edit app, keys) == [
    ("B at Pimlow", :green),
    ("B at Marl Cross", :green),
    ("D at Marl Cross", :red),
    ("D at Wend Quay", :green),
  ]
}
