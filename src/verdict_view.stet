// Shows how an answer turned out, leg by leg.
import extra/term_ui as ui
import extra/tui { Run, Style }
import ./clock { Minute, clock_time }
import ./drill { Marked }
import ./journey { Journey, Leg }
import ./question { Answer, Question }
import ./timetable { Station, Timetable, TrainId, letter }
import ./tracing { Attempt, Miss, Trace }

const good = Style { color: :green, bold: true }
const bad = Style { color: :red, bold: true }
const heading = Style { bold: true }

pub fn show(question: Question, marked: Marked) {
  said = "{letter(marked.answer.train)}, {marked.answer.time}"
  match marked.verdict {
    :right(journey) => {
      headline("Right!", good, "You said {said}, and nothing gets there sooner.")
      ui.label("")
      show_legs(question, journey, none)
    }
    :wrong(trace, slip) => {
      best = "{letter(question.best.legs[0].train)}, {clock_time(question.best.arrival())}"
      headline("Not quite.", bad, "You said {said}. A right answer is {best}.")
      ui.label("More questions on {slip.topic} next. {slip.advice}", style: Style {
        color: :magenta,
      })

      show_trace(question, marked.answer, trace)
      if not (trace is :attempted(attempt) and attempt.route == question.best) {
        ui.label("The fastest way", style: heading)
        show_legs(question, question.best, none)
      }
    }
  }
}

// The calls to pick out in the timetable: those of a fastest journey, and any that was missed.
pub fn highlights(question: Question, marked: Marked) -> Map<(TrainId, Station), Style> {
  var styles = Map<(TrainId, Station), Style>()
  journey = if marked.verdict is :right(hers) { hers } else { question.best }
  for leg in journey.legs {
    for station in [leg.from, leg.to] {
      styles[(leg.train, station)] = Style { ..good, reverse: true }
    }
  }

  if marked.verdict is :wrong(:attempted(attempt), _) and attempt.miss is some(miss) {
    missed = attempt.route.legs[miss.leg]
    styles[(missed.train, missed.from)] = Style { ..bad, reverse: true }
  }

  styles
}

fn headline(verdict: Str, style: Style, rest: Str) {
  ui.styled_text([Run { text: verdict, style }, Run { text: " {rest}" }])
}

fn show_trace(question: Question, answer: Answer, trace: Trace) {
  (timetable, trip, train) = (question.timetable, question.trip, letter(answer.train))
  ui.label("Your way", style: heading)
  match trace {
    :not_from_here => ui.label("  {train} doesn't stop at {timetable.name(trip.from)}.", style: bad)
    :dead_end => ui.label("  Nothing leads from {train} to {timetable.name(trip.to)}.", style: bad)
    :attempted(attempt) => {
      show_legs(question, attempt.route, attempt.miss)
      ui.label("  {outcome(question, answer, attempt)}")
    }
  }
}

fn outcome(question: Question, answer: Answer, attempt: Attempt) -> Text {
  if attempt.miss is some(miss) {
    station = question.timetable.name(attempt.route.legs[miss.leg].from)
    rest = attempt.recovery else return "The traveler is stranded at {station}."
    train = letter(rest.legs[0].train)
    return "Left at {station}, the traveler takes {train} and arrives at {clock_time(rest.arrival())}."
  }

  arrival = attempt.route.arrival()
  if clock_time(arrival) != answer.time {
    return "That arrives at {clock_time(arrival)}, not {answer.time}."
  }

  "That works, but it's {arrival - question.best.arrival()} min slower than it need be."
}

fn show_legs(question: Question, journey: Journey, miss: Miss?) {
  for i, leg in journey.legs {
    ride = "  {leg_text(question.timetable, leg)}"
    if miss is some(missed) and i > missed.leg {
      ui.label("{ride}never reached", style: Style { dim: true })
      continue
    }

    note = if i == 0 {
      "ready at {clock_time(question.trip.ready)}"
    } else {
      change_note(question.timetable, journey.legs[i - 1], leg)
    }

    remark = if miss?.leg == i {
      Run { text: "MISSED: {note}", style: bad }
    } else {
      Run { text: note, style: Style { color: :green } }
    }

    ui.styled_text([Run { text: ride }, remark])
  }
}

fn leg_text(timetable: Timetable, leg: Leg) -> Text {
  departure = call_text(timetable, leg.train, leg.from, leg.departs)
  arrival = call_text(timetable, leg.train, leg.to, leg.arrives)
  "{letter(leg.train)}  {departure} → {arrival} "
}

// Such as "Oxcombe    08:25 (+11)". The time includes the delay.
fn call_text(timetable: Timetable, train: TrainId, station: Station, at: Minute) -> Text {
  late = timetable.trains[train].minutes_late(station)
  delay = if late > 0 { "(+{late})" } else { "" }
  "{timetable.name(station).pad_end(10)} {clock_time(at)}{delay.pad_end(5)}"
}

fn change_note(timetable: Timetable, before: Leg, after: Leg) -> Text {
  gap = after.departs - before.arrives
  if gap < 0 { return "left {-gap} min before" }
  "has {gap} min, needs {timetable.stops[after.from].minutes_to_change}"
}
