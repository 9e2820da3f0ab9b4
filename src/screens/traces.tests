// Reads any verdict back off the screen, and compares it with the trace that's proved.
import extra/term_ui as ui
import ../app { App }
import ../clock { clock_time }
import ../journey { Journey, Leg }
import ../plan { Breakdown, Change }
import ../question { Answer, Question }
import ../samples { all_changes, right_answer }
import ../timetable { letter }
import ../tracing { guessed_route, trace_answer }
import ./desk { expect_all_the_facts }
import ./trainee {
  keys_for, offers_to_scroll, press, prose, read_verdict, right_keys, rows_below, screen_after,
  trains_marked,
}

const luggage_note = "\"needs\" includes the 3 min"

// Each step picks a train, and a time that's printed for the destination or that some train is
// really there, since those are the answers that people give.
type Guess { train: u8, last_train: u8, adds_delay: Bool, goes_on_by_space: Bool }
type Guesses = List<Guess> where it.size <= 12

fn Guess.answer_to(self, asked: Question) -> Answer {
  arriving = asked.timetable.trains.filter(train => train.printed[asked.trip.to] is not none)
  last = arriving[@last_train % arriving.size]
  time = if @adds_delay { last.time_at(asked.trip.to) } else { last.printed[asked.trip.to] }
  Answer {
    mode: :first_train,
    train: @train % 8,
    time: clock_time(time else panic("it calls there")),
  }
}

// Its journey is one of all those that can be typed.
type WholeGuess { train: u8, change_count: u8, journey: u16, minutes_late: Int where 0 <= it <= 1 }
type WholeGuesses = List<WholeGuess> where it.size <= 6

// Expects a verdict to show the trace that the claims are about, and the fastest way in full.
fn expect_the_trace(verdict: Str, asked: Question, given: Answer) {
  (best, is_typed) = (asked.best.legs, given.mode is :whole_journey)
  expect not verdict.contains("…")
  expect verdict.count(luggage_note) == if asked.trip.has_luggage { 1 } else { 0 }
  expect verdict.contains("Right!") == (asked.accept(given) is not none)
  if asked.accept(given) is some(hers) {
    expect_legs(rows_below(verdict, "sooner.")[1..], asked, hers.legs, none)
    expect verdict.contains("A simpler way") == (is_typed and best.size < hers.legs.size)
    expect not verdict.contains("MISSED")
    return
  }

  way = legs_in_words(asked, if is_typed { best } else { best[..1] })
  expect prose(verdict).contains("A right answer is {way} {right_answer(asked).time}.")
  expect_her_way(verdict, asked, given)
  if trace_answer(asked, given) != :arrived(asked.best) {
    expect_legs(rows_below(verdict, "The fastest way"), asked, best, none)
  }
}

// The same, for the part that traces a wrong answer.
fn expect_her_way(verdict: Str, asked: Question, given: Answer) {
  (rows, traced) = (rows_below(verdict, "Your way"), trace_answer(asked, given))
  guessed = if given.mode is :first_train { guessed_route(asked, given) } else { none }
  has_guessed_changes = guessed is some(route) and route.legs.size > 1
  expect verdict.contains("a guess") == has_guessed_changes
  expect verdict.contains("Your way (the changes are a guess)") == has_guessed_changes
  if guessed is none { expect not verdict.contains("At best") }

  :broke_down(found) = traced else {
    expect not verdict.contains("MISSED")
    if traced is :arrived(hers) { return expect_legs(rows, asked, hers.legs, none) }
    expect given.mode is :first_train and guessed is none
    return
  }

  // A typed train may not stop where she says, so only a guessed route has legs all the way.
  expect_legs(rows, asked, guessed?.legs else found.ridden, missed: found.ridden.size)
  expect trains_marked(verdict, "MISSED")
    == if found.snag is :missed(_) { "{letter(found.failed.train)}" } else { "" }
  expect trains_marked(verdict, "never reached")
    == found.unreached.map(stage => "{letter(stage.train)}").join("")

  below_the_legs = rows[found.ridden.size + 1 + found.unreached.size..]
  expect below_the_legs.join(" ").starts_with(ending_in_words(asked, found))
}

// Expects a row for each leg, and the word MISSED only on the one at the position `missed`.
fn expect_legs(rows: [Str], asked: Question, legs: [Leg], missed: Size?) {
  spacing = if asked.trip.has_luggage { " " } else { "  " }
  for i, leg in legs {
    row = rows[i]
    expect row.trim().starts_with("{letter(leg.train)}{spacing}{asked.timetable.name(leg.from)} ")
    (leaving, some(arriving)) = row.cut_text("→") else panic("{row} isn't a leg")
    expect leaving.contains("{clock_time(leg.departs)}")
    expect arriving.contains("{asked.timetable.name(leg.to).pad_end(10)} {clock_time(leg.arrives)}")
    expect row.contains("MISSED") == (missed == i)

    if missed is some(at) and i > at {
      expect row.contains("never reached")
    } else if i == 0 {
      expect row.contains("ready at {clock_time(asked.trip.ready)}")
    } else {
      gap = leg.departs - legs[i - 1].arrives
      needed = asked.timetable.stops[leg.from].minutes_to_change
        + (if asked.trip.has_luggage { 3 } else { 0 })
      note = if gap < 0 { "left {-gap} min before" } else { "has {gap} min, needs {needed}" }
      expect row.contains(note) and row.contains("MISSED") == (gap < needed)
    }
  }
}

// What a verdict says below a journey that doesn't work.
fn ending_in_words(asked: Question, found: Breakdown) -> Text {
  left_at = asked.timetable.name(found.failed.from)
  match found.snag {
    :no_stop(station) =>
      "{letter(found.failed.train)} doesn't stop at {asked.timetable.name(station)}."
    :missed(missed) => match missed.way_on {
      :from_there(rest) => "Left at {left_at}, the traveler {advice_in_words(asked, rest)}"
      :at_best(best) => "At best, the traveler {advice_in_words(asked, best)}"
      :stranded => "The traveler is stranded at {left_at}."
    }
  }
}

// Such as "B, change at Marl Cross to D,".
fn in_words(asked: Question, first: Size, changes: [Change], verb: Str = "change") -> Text {
  places =
    changes.map(change => " at {asked.timetable.name(change.station)} to {letter(change.train)},")
  if changes.is_empty() { "{letter(first)}," } else { "{letter(first)}, {verb}{places.join("")}" }
}

fn legs_in_words(asked: Question, legs: [Leg], verb: Str = "change") -> Text {
  in_words(
    asked,
    legs[0].train,
    legs[1..].map(leg => Change { station: leg.from, train: leg.train }),
    verb,
  )
}

fn advice_in_words(asked: Question, journey: Journey) -> Text {
  way = if journey.legs.size == 1 {
    "{letter(journey.legs[0].train)}"
  } else {
    legs_in_words(asked, journey.legs, "changes")
  }

  "takes {way} and arrives at {clock_time(journey.arrival())}."
}

test "any answer is traced in full, and a miss is shown only for a wrong one" (
  seed: u64,
  guesses: Guesses,
) {
  var session = ui.Session.new((80, 24)), app = App.new(seed, with_luggage: each(false, true))
  for guess in guesses {
    asked = app.drill.question
    given = guess.answer_to(asked)

    screen = press(edit session, edit app, keys_for(asked, given) + "\r")
    expect not screen.contains("…")
    expect_the_trace(read_verdict(edit session, edit app, ""), asked, given)

    go_on = if guess.goes_on_by_space { " " } else { "\r" }
    expect_all_the_facts(press(edit session, edit app, go_on), app)
  }
}

test "any whole journey can be read before Enter, and all of its verdict after" (
  seed: u64,
  guesses: WholeGuesses,
) {
  var session = ui.Session.new((80, 24))
  var app = App.new(seed, :whole_journey, with_luggage: each(false, true))

  // Start near the end of the first shift, so as to meet both sorts of timetable.
  for _ in 0..4 { _ = press(edit session, edit app, right_keys(app) + "\r") }

  for guess in guesses {
    asked = app.drill.question
    train = Int(guess.train % 8)
    count = guess.change_count % (asked.trip.to - asked.trip.from)
    choices =
      all_changes(8, train, asked.trip.from, asked.trip.to).filter(list => list.size == count)
    changes = choices[guess.journey % choices.size]
    time = clock_time(asked.best.arrival() + guess.minutes_late)
    given = Answer { mode: :whole_journey, train, changes, time }

    typing = press(edit session, edit app, keys_for(asked, given))
    expect_all_the_facts(typing, app)
    said = in_words(asked, train, changes)
    expect prose(typing)
      .replace(" ,", ",")
      .contains("Take train {said} and you'll arrive at {given.time}")
    expect not offers_to_scroll(typing)

    verdict = read_verdict(edit session, edit app, "\r")
    expect prose(verdict).contains("You said {said} {given.time}")
    expect_the_trace(verdict, asked, given)
    _ = press(edit session, edit app, "\r")
  }
}

test "of seven travelers, the odd ones are said to have luggage, and only with --luggage" {
  with_luggage = each(false, true)
  var app = App.new(7, :first_train, with_luggage), laden = List<Int>()
  for number in 1..=7 {
    asked = app.drill.question
    if screen_after(edit app, "").contains("luggage") { laden.push(number) }
    verdict = screen_after(edit app, right_keys(app))
    expect verdict.count("luggage") == if laden.has(number) { 1 } else { 0 }
    expect_the_trace(verdict, asked, right_answer(asked))
    _ = screen_after(edit app, "\r")
  }

  expect app.drill.right_count == 7
  expect if with_luggage { laden == [1, 3, 5, 7] } else { laden.is_empty() }
}

test "without --changes, a long verdict names the keys that scroll it" {
  var session = ui.Session.new((80, 24)), app = App.new(239, with_luggage: true)
  for _ in 0..6 { _ = press(edit session, edit app, right_keys(app) + "\r") }

  verdict = read_verdict(edit session, edit app, "h0037\r")
  expect verdict.lines().size > 11 and offers_to_scroll(press(edit session, edit app, ""))
  expect_legs(
    rows_below(verdict, "The fastest way"),
    app.drill.question,
    app.drill.question.best.legs,
    none,
  )
}
