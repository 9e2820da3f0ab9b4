// Shows how an answer turned out, leg by leg.
import extra/term_ui as ui
import extra/tui { Run, Style }
import ./clock { Minute, clock_time }
import ./drill { Marked }
import ./journey { Journey, Leg, luggage_minutes }
import ./phrase_view { Phrase, fits_one_row, plain, show_phrases }
import ./plan { Breakdown, Change, Stage, WayOn, stages_of }
import ./question { Answer, Mode, Question }
import ./timetable { Station, Timetable, TrainId, letter }
import ./tracing { Trace }

const good = Style { color: :green, bold: true }
const bad = Style { color: :red, bold: true }
const heading = Style { bold: true }

pub fn show(question: Question, marked: Marked) {
  answer = marked.answer
  match marked.verdict {
    :right(journey) => {
      said = answer_phrases(question.timetable, "You said", answer, ",")
      show_phrases(headline("Right!", good) + said + [plain("and nothing gets there sooner.")])
      if question.trip.has_luggage { show_luggage_note() } else { ui.label("") }
      show_legs(question, journey.legs)
      if answer.mode is :whole_journey and question.best.legs.size < journey.legs.size {
        ui.label("A simpler way", style: heading)
        show_legs(question, question.best.legs)
      }
    }
    :wrong(trace, slip) => {
      show_correction(question, answer)
      ui.label("More questions on {slip.topic} next. {slip.advice}", style: Style {
        color: :magenta,
      })

      if question.trip.has_luggage { show_luggage_note() }
      show_trace(question, marked.answer, trace)
      if trace != :arrived(question.best) {
        ui.label("The fastest way", style: heading)
        show_legs(question, question.best.legs)
      }
    }
  }
}

// The calls to pick out in the timetable: those of a fastest journey, and any that went wrong.
pub fn highlights(question: Question, marked: Marked) -> Map<(TrainId, Station), Style> {
  var styles = Map<(TrainId, Station), Style>()
  journey = if marked.verdict is :right(hers) { hers } else { question.best }
  for leg in journey.legs {
    for station in [leg.from, leg.to] {
      styles[(leg.train, station)] = Style { ..good, reverse: true }
    }
  }

  if marked.verdict is :wrong(:broke_down(found), _) {
    station = if found.snag is :no_stop(skipped) { skipped } else { found.failed.from }
    styles[(found.failed.train, station)] = Style { ..bad, reverse: true }
  }

  styles
}

fn headline(verdict: Str, style: Style) -> List<Phrase> { [[Run { text: verdict, style }]] }

fn show_luggage_note() {
  note = "Heavy luggage: at any change, \"needs\" includes the {luggage_minutes} min more."
  ui.label(note, style: Style { color: :cyan })
}

fn show_correction(question: Question, answer: Answer) {
  said = headline("Not quite.", bad) + answer_phrases(question.timetable, "You said", answer, ".")
  best = as_answer(question.best, answer.mode)
  right = answer_phrases(question.timetable, "A right answer is", best, ".")
  if fits_one_row(said + right) { return show_phrases(said + right) }
  show_phrases(said)
  show_phrases(right)
}

fn as_answer(journey: Journey, mode: Mode) -> Answer {
  Answer {
    mode,
    train: journey.legs[0].train,
    changes: if mode is :whole_journey { changes_of(journey) } else { [] },
    time: clock_time(journey.arrival()),
  }
}

fn changes_of(journey: Journey) -> List<Change> {
  journey.legs[1..].map(leg => Change { station: leg.from, train: leg.train })
}

// Such as "You said B, change at Marl Cross to D, 08:27."
fn answer_phrases(timetable: Timetable, opening: Str, answer: Answer, ending: Str) -> List<Phrase> {
  var phrases: List<Phrase> = [plain("{opening} {letter(answer.train)},")]
  phrases += change_phrases(timetable, "change", answer.changes)
  phrases + [plain("{answer.time}{ending}")]
}

fn change_phrases(timetable: Timetable, verb: Str, changes: [Change]) -> List<Phrase> {
  List.filled_by(changes.size, i => {
    lead: Text = if i == 0 { "{verb} at" } else { "at" }
    plain("{lead} {timetable.name(changes[i].station)} to {letter(changes[i].train)},")
  })
}

fn show_trace(question: Question, answer: Answer, trace: Trace) {
  (timetable, trip, train) = (question.timetable, question.trip, letter(answer.train))
  is_a_guess = answer.mode is :first_train and has_changes(trace)
  ui.label(
    if is_a_guess { "Your way (the changes are a guess)" } else { "Your way" },
    style: heading,
  )
  match trace {
    :not_from_here => show_no_stop(timetable, answer.train, trip.from)
    :dead_end => ui.label("  Nothing leads from {train} to {timetable.name(trip.to)}.", style: bad)
    :arrived(hers) => {
      show_legs(question, hers.legs)
      ui.label("  {shortfall(question, answer, hers.arrival())}")
    }
    :broke_down(found) => show_breakdown(question, found)
  }
}

fn has_changes(trace: Trace) -> Bool {
  match trace {
    :not_from_here | :dead_end => false
    :arrived(hers) => hers.legs.size > 1
    :broke_down(found) => not (found.ridden.is_empty() and found.unreached.is_empty())
  }
}

// What's wrong with an answer whose journey works.
fn shortfall(question: Question, answer: Answer, arrival: Minute) -> Text {
  if clock_time(arrival) != answer.time {
    return "That arrives at {clock_time(arrival)}, not {answer.time}."
  }

  "That works, but it's {arrival - question.best.arrival()} min slower than it need be."
}

fn show_advice(timetable: Timetable, left_at: Station, way_on: WayOn) {
  station = timetable.name(left_at)
  match way_on {
    :from_there(journey) => show_way_on(timetable, "Left at {station}", journey)
    :at_best(journey) => show_way_on(timetable, "At best", journey)
    :stranded => ui.label("  The traveler is stranded at {station}.")
  }
}

// Such as "At best, the traveler takes E, changes at Thistle Jn to G, and arrives at 08:33."
fn show_way_on(timetable: Timetable, opening: Str, journey: Journey) {
  changes = change_phrases(timetable, "changes", changes_of(journey))
  comma = if changes.is_empty() { "" } else { "," }
  takes: List<Phrase> = [
    plain("{opening}, the traveler takes {letter(journey.legs[0].train)}{comma}"),
  ]
  arrives = plain("and arrives at {clock_time(journey.arrival())}.")
  show_phrases(takes + changes + [arrives], indent: "  ")
}

fn show_breakdown(question: Question, found: Breakdown) {
  (timetable, failed) = (question.timetable, found.failed)
  show_legs(question, found.ridden)
  remark = match found.snag {
    :no_stop(station) => "NO STOP at {timetable.name(station)}"
    :missed(missed) => "MISSED: {boarding_note(question, found.ridden, missed.departs)}"
  }

  show_stage(question, failed, remark, bad)
  for stage in found.unreached { show_unreached(question, stage) }

  match found.snag {
    :no_stop(station) => show_no_stop(timetable, failed.train, station)
    :missed(missed) => show_advice(timetable, failed.from, missed.way_on)
  }
}

fn show_no_stop(timetable: Timetable, train: TrainId, station: Station) {
  ui.label("  {letter(train)} doesn't stop at {timetable.name(station)}.", style: bad)
}

fn show_legs(question: Question, legs: [Leg]) {
  for i, stage in stages_of(legs) {
    note = boarding_note(question, legs[..i], legs[i].departs)
    show_stage(question, stage, note, Style { color: :green })
  }
}

fn show_stage(question: Question, stage: Stage, remark: Str, style: Style) {
  ui.styled_text([Run { text: stage_text(question, stage) }, Run { text: remark, style }])
}

fn show_unreached(question: Question, stage: Stage) {
  ui.label("{stage_text(question, stage)}never reached", style: Style { dim: true })
}

fn stage_text(question: Question, stage: Stage) -> Text {
  departure = call_text(question.timetable, stage.train, stage.from)
  arrival = call_text(question.timetable, stage.train, stage.to)

  // With luggage, "needs" can have two digits, and the row has no column to spare for the second.
  gap = if question.trip.has_luggage { " " } else { "  " }
  "  {letter(stage.train)}{gap}{departure} → {arrival} "
}

// Such as "Oxcombe    08:25 (+11)". The time includes the delay, and is blank if there's no stop.
fn call_text(timetable: Timetable, train: TrainId, station: Station) -> Text {
  late = timetable.trains[train].minutes_late(station)
  delay = if late > 0 { "(+{late})" } else { "" }
  time = timetable.trains[train].time_at(station).map(at => "{clock_time(at)}{delay}") else ""
  "{timetable.name(station).pad_end(10)} {time.pad_end(10)}"
}

// How the traveler stands for a train that departs then, after the legs in `ridden`.
fn boarding_note(question: Question, ridden: [Leg], departs: Minute) -> Text {
  before = ridden.last() else return "ready at {clock_time(question.trip.ready)}"
  gap = departs - before.arrives
  if gap < 0 { return "left {-gap} min before" }
  "has {gap} min, needs {question.trip.minutes_to_change(question.timetable, before.to)}"
}
