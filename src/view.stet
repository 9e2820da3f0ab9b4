// Lays out the screen, and passes keys to the app.
import extra/term_ui as ui
import extra/tui { Run, Style }
import ./app { App }
import ./board_view
import ./clock { clock_time }
import ./drill { Drill }
import ./shift { desk }

// With less room than this, part of the timetable or the question would be cut off.
const min_columns = 80
const min_rows = 24

pub fn show(edit app: App) {
  ui.with_size((columns, rows) => {
    if columns < min_columns or rows < min_rows {
      ui.text("Please make the window at least {min_columns} by {min_rows}, or press q to quit.")
    } else {
      ui.column(width: :fixed(min_columns), height: :fixed(min_rows), () => desk_screen(app))
    }
  })

  if ui.is_pressed(:char('q')) or ui.is_pressed(:char('Q')) { ui.quit() }
}

fn desk_screen(app: App) {
  title_bar(app.drill)
  board_view.show_timetable(app.drill.question.timetable, app.drill.question.trip)
  ui.column(height: :fill, padding: (1, 0), () => {
    ui.column(height: :fixed(4), () => board_view.show_notices(app.drill.shift))
    traveler(app)
  })

  ui.label(" q quit", style: Style { dim: true })
}

fn title_bar(drill: Drill) {
  ui.row(gap: 3, padding: (1, 0), style: Style { reverse: true }, () => {
    ui.label("Will I Make My Connection", style: Style { bold: true })
    ui.label("{drill.shift.period.title} {clock_time(drill.shift.now)}")
    ui.spacer()
    ui.label("Queue {drill.shift.travelers_waiting()}")
    ui.label("Right {drill.right_count} of {drill.answered_count()}")
  })
}

fn traveler(app: App) {
  (timetable, trip) = (app.drill.question.timetable, app.drill.question.trip)
  ui.label("{app.traveler()} {if trip.from == desk { "steps up" } else { "calls the desk" }}:")
  fact = Style { color: :cyan, bold: true }
  ui.styled_text([
    Run { text: "  \"I can board at " },
    Run { text: timetable.name(trip.from), style: fact },
    Run { text: " from " },
    Run { text: "{clock_time(trip.ready)}", style: fact },
    Run { text: ". How soon can I be at " },
    Run { text: timetable.name(trip.to), style: fact },
    Run { text: "?\"" },
  ])
}
