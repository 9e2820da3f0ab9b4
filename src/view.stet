// Lays out the screen, and passes keys to the app.
import extra/term_ui as ui
import extra/tui { Run, Style }
import ./app { App }
import ./board_view
import ./clock { clock_time }
import ./delays { max_notices }
import ./drill { Drill }
import ./journey { luggage_minutes }
import ./phrase_view { Phrase, plain, show_phrases }
import ./shift { desk }
import ./timetable { Station, TrainId, letter, station_count }
import ./verdict_view

// With less room than this, part of the timetable or the question would be cut off.
const min_columns = 80
const min_rows = 24

const muted = Style { dim: true }

pub fn show(edit app: App) {
  ui.with_size((columns, rows) => {
    is_too_small = columns < min_columns or rows < min_rows
    handle_quitting(edit app, at_once: is_too_small)
    if is_too_small {
      ui.text("Please make the window at least {min_columns} by {min_rows}, or press q to quit.")
    } else {
      handle_keys(edit app)
      ui.column(width: :fixed(min_columns), height: :fixed(min_rows), () => {
        if app.is_help_open { help_screen(app) } else { desk_screen(app) }
      })
    }
  })
}

// The q key is next to a, so it takes two in a row to quit. This has to see every key first, since
// any other withdraws the question, and then goes on to do what it usually does.
fn handle_quitting(edit app: App, at_once: Bool) {
  ui.intercept_keys(event => {
    is_q = plain_key(event) is some(:char('q' | 'Q'))
    if is_q and (at_once or app.is_asking_to_quit) { ui.quit() }
    app.is_asking_to_quit = is_q
    is_q
  })

  // A key that has no name, such as the keypad's 5 without Num Lock, is never intercepted.
  ui.on_event(event => {
    if event is :unknown(_) { app.is_asking_to_quit = false }
    false
  })
}

fn handle_keys(edit app: App) {
  ui.intercept_keys(event => {
    pressed = plain_key(event) else return false
    match pressed {
      // These keys scroll a long help. Any other key closes it.
      :up | :down | :page_up | :page_down | :home | :end if has_long_help(app.drill) => return false
      _ if app.is_help_open => app.is_help_open = false
      :char('?') => app.is_help_open = true
      :char(key) => app.type_char(key)
      :backspace => app.erase()
      :enter => app.enter()
      else => return false
    }

    true
  })
}

// The key, if it was pressed by itself. Some terminals send Ctrl-H for Backspace, and tmux sends
// Ctrl-J for the keypad's Enter.
fn plain_key(event: tui.Event) -> tui.Key? {
  match event {
    :key(key, :plain) => key
    :key(:char('h'), :ctrl) => :backspace
    :key(:char('j'), :ctrl) => :enter
    else => none
  }
}

const first_train_help = """
  You're at the information desk at Pimlow. Tell each traveler which train to take first, and the earliest time that they can arrive. Type the train's letter, then the time, then Enter. For train C and 08:25, that's c0825.
  """

const whole_journey_help = """
  You're at the information desk at Pimlow. With --changes, you tell each traveler the whole journey, and the earliest time that they can arrive.

  Type the first train's letter, then a station's initial and a train for each change, then the time, then Enter. So bmd0827 means: take B, change at Marl Cross to D, arrive at 08:27.

  Another train or station replaces the one that ends the journey. Backspace undoes the time, and then the journey from its end.

  Every train has to stop where you say, and every change has to work. A needless change is still right.
  """

const general_help = """
  Read each train down its column. It arrives and leaves in the same minute, and can be boarded in that minute.

  A time with a * is running late. Add the minutes at the foot of its column.

  Changing trains takes the minutes beside the station's name. Exactly that many is enough. Staying aboard takes none, and nor does boarding the first train.

  The clock has 24 hours, so 23:58 and 7 minutes make 00:05.

  Any journey that arrives at the earliest possible time is right. After a slip, you'll get questions of the same sort until two of them are right.
  """

const luggage_help = """
  With --luggage, every other traveler has heavy luggage. At every change, she needs {luggage_minutes} minutes more. Add them to the minutes in the Change column. No train waits any longer for her.
  """

fn help_text(drill: Drill) -> Text {
  opening = if drill.mode is :first_train { first_train_help } else { whole_journey_help }
  luggage: Text = if drill.with_luggage { "{luggage_help}\n\n" } else { "" }
  "{opening}\n\n{luggage}{general_help}"
}

// The help fits the screen only if it has no option to explain.
fn has_long_help(drill: Drill) -> Bool { drill.mode is :whole_journey or drill.with_luggage }

fn help_screen(app: App) {
  var has_more = false
  ui.panel("How it works", height: :fill, padding: (2, 1), () => {
    if has_long_help(app.drill) {
      has_more = scrolling("help", () => ui.text(help_text(app.drill)))
    } else {
      ui.text(help_text(app.drill))
    }
  })

  bottom_line(app, "Enter back to the desk", has_more)
}

fn desk_screen(app: App) {
  title_bar(app.drill)
  question = app.drill.question
  highlights = app.drill.marked.map(marked => verdict_view.highlights(question, marked)) else Map()
  board_view.show_timetable(app.drill.shift, question.trip, highlights)
  var has_more = false
  ui.column(height: :fill, padding: (1, 0), () => {
    if app.drill.marked is some(marked) {
      // Only a verdict with several changes in it is long enough to need scrolling.
      has_more = scrolling("verdict", () => verdict_view.show(question, marked))
    } else {
      ui.column(height: :fixed(max_notices + 1), () => board_view.show_notices(app.drill.shift))
      traveler(app)
      answer_box(app)
    }
  })

  bottom_line(app, "{key_hints(app)}   ? help", has_more)
}

// Draws something that scrolls, and returns whether it has more than fits.
fn scrolling(name: Str, content: fn()) -> Bool {
  var has_more = false
  ui.component(name, () => ui.with_size((_, room) => {
    ui.scroll(name, () => ui.with_size(height: :fit, (_, rows) => {
      has_more = rows > room
      content()
    }))
  }))

  has_more
}

fn bottom_line(app: App, hints: Str, has_more: Bool) {
  if app.is_asking_to_quit {
    ui.label(" Press q again to quit.", style: Style { bold: true })
  } else {
    scroll_hint = Run {
      text: if has_more { " Up/Down scroll  " } else { "" },
      style: Style { bold: true },
    }

    ui.styled_text([scroll_hint, Run { text: " {hints}   q quit", style: muted }], wraps: false)
  }
}

fn key_hints(app: App) -> Text {
  if app.drill.marked is not none { return "Enter next traveler" }
  timetable = app.drill.question.timetable
  last = letter(timetable.trains.size - 1)
  if app.drill.mode is :first_train {
    return "A-{last} train   0-9 time   Backspace undo   Enter answer"
  }

  var initials = ""
  for station in 1..station_count - 1 { initials.push_char(timetable.initial(station)) }
  "A-{last} train   {initials} change   0-9 time   Bksp undo   Enter answer"
}

fn title_bar(drill: Drill) {
  ui.row(gap: 3, padding: (1, 0), style: Style { reverse: true }, () => {
    ui.label("Will I Make My Connection", style: Style { bold: true })
    ui.label("{drill.shift.period.title} {clock_time(drill.shift.now)}")
    ui.spacer()
    ui.label("Queue {drill.shift.travelers_waiting()}")
    ui.label("Right {drill.right_count} of {drill.answered_count()}")
  })
}

fn traveler(app: App) {
  (timetable, trip) = (app.drill.question.timetable, app.drill.question.trip)
  ui.label("{app.traveler()} {if trip.from == desk { "steps up" } else { "calls the desk" }}:")
  fact = Style { color: :cyan, bold: true }
  ui.styled_text([
    Run { text: "  \"I can board at " },
    Run { text: timetable.name(trip.from), style: fact },
    Run { text: " from " },
    Run { text: "{clock_time(trip.ready)}", style: fact },
    Run { text: ". How soon can I be at " },
    Run { text: timetable.name(trip.to), style: fact },
    Run { text: "?\"" },
  ])

  if trip.has_luggage {
    note = "  This traveler has heavy luggage and needs {luggage_minutes} min more to change."
    ui.label(note, style: fact)
  }
}

fn answer_box(app: App) {
  ui.label("")
  show_phrases(entry_phrases(app))
  if app.problem is some(problem) {
    ui.label(problem.message, style: Style { color: :red, bold: true })
  } else if app.drill.practicing is some(slip) {
    ui.label("Practice on {slip.topic}. {slip.advice}", style: Style { color: :magenta })
  }
}

// The answer so far, as a sentence.
fn entry_phrases(app: App) -> List<Phrase> {
  (entry, timetable) = (app.entry, app.drill.question.timetable)
  after_train = if app.drill.mode is :first_train { " first," } else { "," }
  var phrases: List<Phrase> = [plain("Take train ") + train_field(entry.train) + plain(after_train)]

  var changes: List<(Station, TrainId?)> =
    entry.changes.map(change => (change.station, some(change.train)))
  if entry.changing_at is some(station) { changes.push((station, none)) }
  for i, (station, train) in changes {
    place = plain(if i == 0 { "change at " } else { "at " }) + field(timetable.name(station))
    phrases.push(place + plain(" to ") + train_field(train) + plain(","))
  }

  phrases + [plain("and you'll arrive at ") + field(entry.time_text())]
}

fn train_field(train: TrainId?) -> Phrase {
  field("{if train is some(chosen) { letter(chosen) } else { '_' }}")
}

fn field(text: Str) -> Phrase {
  [Run { text: " {text} ", style: Style { reverse: true, bold: true } }]
}
