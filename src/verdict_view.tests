import ./diagnosis { diagnose }
import ./drill { Drill }
import ./journey { Trip, fastest_on }
import ./plan { follow, stages }
import ./samples {
  a_minute_apart, answer, ask, morning, night, right_answer, side_by_side, whole_answer,
}
import ./tracing { trace_answer }

// Marks an answer as the drill would.
fn mark(question: Question, given: Answer) -> Marked {
  if question.accept(given) is some(hers) { return Marked { answer: given, verdict: :right(hers) } }
  traced = trace_answer(question, given)
  Marked { answer: given, verdict: :wrong(traced, diagnose(question, given, traced)) }
}

fn verdict_on(question: Question, given: Answer) -> Text {
  marked = mark(question, given)
  var session = ui.Session.new((78, 20))
  frame = session.render((edit provider) => with ui.View = edit provider { show(question, marked) })
  frame.text().lines().map(line => "{line.trim_end()}").join("\n").trim_end()
}

test "a missed connection is shown beside the fastest way" {
  expect verdict_on(ask(morning(), 0, 7_30, 3), answer('B', 8_17)) == """
    Not quite. You said B, 08:17. A right answer is B, 08:19.
    More questions on changing time next. A change needs the full minutes.
    Your way (the changes are a guess)
      B  Ash        07:40      → Cedar      08:06(+11) ready at 07:30
      D  Cedar      08:10      → Damson     08:17      MISSED: has 4 min, needs 5
      Left at Cedar, the traveler takes E and arrives at 08:19.
    The fastest way
      B  Ash        07:40      → Cedar      08:06(+11) ready at 07:30
      E  Cedar      08:11      → Damson     08:19      has 5 min, needs 5
    """
}

test "a connection that's missed across midnight is counted in minutes" {
  expect verdict_on(ask(night(), 0, 23_30, 3), answer('A', 24_06))
    .contains("MISSED: left 4 min before")
}

test "the legs after a miss are shown too, since they explain her time" {
  var page = morning()
  page.trains.push(samples.train(:local, [0, 0, 0, 8_21, 0, 8_29]))
  screen = verdict_on(ask(page, 0, 7_36, 5), answer('B', 8_29))
  expect screen.contains("MISSED: has 4 min, needs 5")
    and screen.contains("08:29      never reached")
}

test "each other way of being wrong is explained" {
  asked = ask(morning(), 0, 7_30, 3)
  expect verdict_on(asked, answer('A', 8_20)).contains("That works, but it's 1 min slower")
  expect verdict_on(asked, answer('B', 8_18)).contains("That arrives at 08:19, not 08:18.")
  expect verdict_on(asked, answer('C', 8_09)).contains("C doesn't stop at Ash.")
  expect verdict_on(ask(morning(), 0, 7_36, 3), answer('A', 8_20))
    .contains("MISSED: ready at 07:36")
  expect verdict_on(ask(night(), 0, 23_30, 3), answer('D', 24_06))
    .contains("Nothing leads from D to Damson.")
}

test "the timetable picks out the fastest way in green, and the missed train in red" {
  asked = ask(morning(), 0, 7_30, 3)
  styles = highlights(asked, mark(asked, answer('B', 8_17)))
  expect styles.keys() == [(1, 0), (1, 2), (4, 2), (4, 3), (3, 2)]
  expect styles.values().map(style => style.color) == [:green, :green, :green, :green, :red]
}

test "her own change is shown to be missed, though another between those trains would work" {
  screen = verdict_on(ask(side_by_side(), 0, 23_40, 5), whole_answer("A3B", 24_25))
  expect screen.contains("""
    Your way
      A  Pimlow     23:40      → Oxcombe    00:08      ready at 23:40
      B  Oxcombe    00:12      → Wend Quay  00:25      MISSED: has 4 min, needs 5
      The traveler is stranded at Oxcombe.
    """)
}

test "a train that doesn't stop is named with the station, and picked out in red" {
  asked = ask(morning(), 0, 7_30, 3)
  expect verdict_on(asked, whole_answer("B1C2E", 8_19)).contains("""
    More questions on reading the table next. Check where each train stops.
    Your way
      B  Ash        07:40      → Birch                 NO STOP at Birch
      C  Birch                 → Cedar      08:02      never reached
      E  Cedar      08:11      → Damson     08:19      never reached
      B doesn't stop at Birch.
    """)

  styles = highlights(asked, mark(asked, whole_answer("B1C2E", 8_19)))
  expect styles.filter((_, style) => style.color == :red).keys() == [(1, 1)]
}

test "a needless change is right, and a simpler way is shown" {
  asked = ask(side_by_side(), 0, 23_40, 5)
  expect verdict_on(asked, whole_answer("A1B", 24_25)) == """
    Right! You said A, change at Marl Cross to B, 00:25,
    and nothing gets there sooner.

      A  Pimlow     23:40      → Marl Cross 23:48      ready at 23:40
      B  Marl Cross 23:55      → Wend Quay  00:25      has 7 min, needs 5
    A simpler way
      C  Pimlow     23:50      → Wend Quay  00:25      ready at 23:40
    """
  expect verdict_on(asked, whole_answer("A2B", 24_25))
    .contains("needs 5\nA simpler way\n  C  Pimlow")
  expect verdict_on(asked, whole_answer("C", 24_25)) == """
    Right! You said C, 00:25, and nothing gets there sooner.

      C  Pimlow     23:50      → Wend Quay  00:25      ready at 23:40
    """
}

test "the answers and the advice after a miss have their changes" {
  expect verdict_on(ask(morning(), 0, 7_36, 3), whole_answer("A2D", 8_17)) == """
    Not quite. You said A, change at Cedar to D, 08:17.
    A right answer is B, change at Cedar to E, 08:19.
    More questions on trains that have gone next. Check the boarding time.
    Your way
      A  Ash        07:35      → Cedar      08:08      MISSED: ready at 07:36
      D  Cedar      08:10      → Damson     08:17      never reached
      Left at Ash, the traveler takes B, changes at Cedar to E,
      and arrives at 08:19.
    The fastest way
      B  Ash        07:40      → Cedar      08:06(+11) ready at 07:36
      E  Cedar      08:11      → Damson     08:19      has 5 min, needs 5
    """
}

test "if she isn't asked for changes, there's no simpler way, but the advice has its changes" {
  right = verdict_on(ask(side_by_side(), 0, 23_40, 5), answer('A', 24_25))
  expect right.starts_with("Right!") and not right.contains("simpler")
  expect verdict_on(ask(morning(), 0, 7_36, 3), answer('A', 8_20))
    .contains("takes B, changes at Cedar to E,\n  and arrives at 08:19.")
}

// From Pimlow at 07:50 to Wend Quay, on the first timetable of --seed 7.
fn laden_traveler() -> Question {
  ask(Drill.new(7).question.timetable, 0, 7_50, 5, has_luggage: true)
}

test "with luggage, the late express beats a change that others can make" {
  expect verdict_on(laden_traveler(), each(answer('A', 8_31), whole_answer("A", 8_31))) == """
    Right! You said A, 08:31, and nothing gets there sooner.
    Heavy luggage: at any change, "needs" includes the 3 min more.
      A Pimlow     08:04(+11) → Wend Quay  08:31(+11) ready at 07:50
    """
}

test "with luggage, that change is shown to be missed" {
  (given, caveat) =
    each((answer('B', 8_27), " (the changes are a guess)"), (whole_answer("B1D", 8_27), ""))
  expect verdict_on(laden_traveler(), given).ends_with("""
    More questions on heavy luggage next. Add 3 minutes at every change.
    Heavy luggage: at any change, "needs" includes the 3 min more.
    Your way{caveat}
      B Pimlow     07:50      → Marl Cross 07:56      ready at 07:50
      D Marl Cross 08:04      → Wend Quay  08:27      MISSED: has 8 min, needs 10
      Left at Marl Cross, the traveler takes F and arrives at 08:44.
    The fastest way
      A Pimlow     08:04(+11) → Wend Quay  08:31(+11) ready at 07:50
    """)
}

test "with luggage, one change at Oxcombe works and another is missed" {
  slow = verdict_on(laden_traveler(), whole_answer("B3G", 8_39))
  expect slow.contains("has 12 min, needs 10") and not slow.contains("MISSED")
  expect slow.contains("That works, but it's 8 min slower than it need be.")

  missed = verdict_on(laden_traveler(), whole_answer("B3A", 8_31))
  expect missed.contains(
    "A Oxcombe    08:18(+11) → Wend Quay  08:31(+11) MISSED: has 8 min, needs 10"
  )
  expect missed.contains("Left at Oxcombe, the traveler takes G and arrives at 08:39.")
}

test "a verdict gives the time that this traveler needs, and says once if luggage adds to it" {
  laden = ask(a_minute_apart(), 0, 23_40, 5, has_luggage: true)
  (right, wrong) = (verdict_on(laden, answer('A', 24_25)), verdict_on(laden, answer('A', 24_20)))
  expect right.starts_with("Right!") and right.contains("has 8 min, needs 8")
  expect wrong.contains(
    "B Marl Cross 00:02      → Wend Quay  00:20      MISSED: has 7 min, needs 8"
  )
  expect right.count("luggage") == 1
  expect wrong.count("luggage") == 2 and wrong.contains("More questions on heavy luggage next.")

  light = verdict_on(ask(a_minute_apart(), 0, 23_40, 5), answer('A', 24_20))
  expect light.starts_with("Right!") and light.contains("has 7 min, needs 5")
  expect not light.contains("luggage")
}

// One of a seed's first seven travelers, so as to meet the night too.
fn drawn_question(seed: u64, with_luggage: Bool) -> Question {
  var drill = Drill.new(seed, with_luggage: with_luggage)
  for _ in 0..seed % 7 {
    drill.submit(right_answer(drill.question))
    drill.call_next()
  }

  drill.question
}

// Each train, with each time at which any train reaches the destination.
fn likely_answers(asked: Question) -> List<Answer> {
  var answers = List<Answer>()
  for train in 0..asked.timetable.trains.size {
    for last in asked.timetable.trains {
      time = clock_time(last.time_at(asked.trip.to) else continue)
      answers.push(Answer { mode: :first_train, train, time })
    }
  }

  answers
}

// Sends a traveler by the trains and changes that a verdict gives after `opening`, and no others.
// Expects her to arrive when it says, and returns her journey.
fn ride_as_worded(verdict: Str, opening: Str, page: Timetable, trip: Trip) -> Journey {
  prose = verdict.words().list().join(" ")
  (_, some(advice)) =
    prose.cut_text("{opening}, the traveler takes ") else panic("there's no way on in {verdict}")
  (way, some(time)) = advice.cut_text(" and arrives at ") else panic("{advice} has no time")

  var changes = List<Change>()
  for words in way.split_text(" at ")[1..] {
    (name, some(train)) = words.cut_text(" to ") else panic("{words} isn't a change")
    station = page.stops.find_where(stop => stop.name == name) else panic("{name} isn't a station")
    changes.push(Change { station, train: train[0] - 'A' })
  }

  :arrived(hers) = follow(page, trip, stages(trip, way[0] - 'A', changes))
    else panic("it doesn't work to take {way}")
  expect time.starts_with("{clock_time(hers.arrival())}.")
  hers
}

test "a traveler who does just what the advice says arrives when it says" (seed: u64) {
  asked = drawn_question(seed, with_luggage: each(false, true))
  for given in likely_answers(asked) {
    :broke_down(found) = trace_answer(asked, given) else continue
    :missed(missed) = found.snag else continue
    if missed.way_on is not :from_there(_) { continue }

    rest = Trip { ..asked.trip, from: found.failed.from, ready: missed.ready }
    opening = "Left at {asked.timetable.name(rest.from)}"
    _ = ride_as_worded(verdict_on(asked, given), opening, asked.timetable, rest)
  }
}

test "nobody is called stranded if the train that was typed starts a journey that works" (
  seed: u64,
) {
  asked = drawn_question(seed, with_luggage: each(false, true))
  for given in likely_answers(asked) {
    verdict = verdict_on(asked, given)
    best = fastest_on(asked.timetable, asked.trip, given.train)
    if best is not none { expect not verdict.contains("stranded") }

    // A miss is followed by just one line on what becomes of the traveler.
    endings = ["Left at", "At best", "stranded"].sum(words => verdict.count(words))
    expect endings == verdict.count("MISSED")
    if verdict.contains("At best") {
      expect ride_as_worded(verdict, "At best", asked.timetable, asked.trip) == best
    }
  }
}
