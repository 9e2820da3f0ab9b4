// Draws the timetable and the delay notices.
import extra/term_ui as ui
import extra/tui { Run, Style }
import ./clock { clock_time }
import ./delays { Notice }
import ./journey { Trip }
import ./shift { Shift }
import ./timetable { Station, Timetable, Train, TrainId, letter, station_count }

const name_width = 11
const change_width = 8
const cell_width = 7

const late_style = Style { color: :yellow }

// The two ends of the trip stand out, and so does each call in `highlights`.
pub fn show_timetable(shift: Shift, trip: Trip, highlights: Map<(TrainId, Station), Style>) {
  timetable = shift.timetable
  title = if shift.travelers_seen() == 1 {
    "Down the valley: NEW TIMETABLE"
  } else {
    "Down the valley"
  }

  ui.panel(title, width: :fit, padding: (1, 0), () => {
    heading_row(timetable)
    for station in 0..station_count { station_row(timetable, station, trip, highlights) }
    delay_row(timetable)
  })

  ui.label("  * add the train's delay to this time     | doesn't stop", style: Style { dim: true })
}

fn heading_row(timetable: Timetable) {
  var heading = "".pad_end(name_width) + "Change".pad_end(change_width)
  for train in 0..timetable.trains.size { heading.add("  {letter(train)}".pad_end(cell_width)) }
  ui.label(heading, style: Style { bold: true })
}

fn station_row(
  timetable: Timetable,
  station: Station,
  trip: Trip,
  highlights: Map<(TrainId, Station), Style>,
) {
  stop = timetable.stops[station]
  is_an_end = station == trip.from or station == trip.to
  name_style = if is_an_end { Style { color: :cyan, bold: true } } else { Style {} }
  var runs: List<Run> = [
    Run { text: stop.name.pad_end(name_width), style: name_style },
    Run { text: " {stop.minutes_to_change} min".pad_end(change_width) },
  ]

  for id, train in timetable.trains {
    call = cell(train, station)
    runs.push(Run { text: call.text, style: highlights.get((id, station)) else call.style })
    runs.push(Run { text: " ".repeat(cell_width - call.text.size) })
  }

  ui.styled_text(runs, wraps: false)
}

fn cell(train: Train, station: Station) -> Run {
  printed = train.printed[station] else {
    is_passing = train.calls_before(station) and train.calls_after(station)
    return Run { text: if is_passing { "  |" } else { "" }, style: Style { dim: true } }
  }

  if train.minutes_late(station) == 0 { return Run { text: "{clock_time(printed)}" } }
  Run { text: "{clock_time(printed)}*", style: late_style }
}

fn delay_row(timetable: Timetable) {
  var row = "Minutes late".pad_end(name_width + change_width)
  for train in timetable.trains {
    minutes = if train.delay is some(delay) { "+{delay.minutes}" } else { "" }
    row.add(minutes.pad_start(5).pad_end(cell_width))
  }

  ui.label(row, style: Style { ..late_style, bold: true })
}

pub fn show_notices(shift: Shift) {
  (tag, style) = if shift.has_news { ("NEW", late_style) } else { ("", Style { dim: true }) }
  for at, notice in shift.notices {
    margin = (if at == 0 { tag } else { " └─" }).pad_end(4)
    ui.label("{margin}{notice_text(shift.timetable, notice)}", style: style)
  }
}

fn notice_text(timetable: Timetable, notice: Notice) -> Text {
  reason = match notice.cause {
    :mishap(mishap) => "{mishap.story}"
    :waiting_for(other) => "held for passengers off {letter(other)}"
    :stuck_behind(other) => "stuck behind {letter(other)}"
  }

  train = "{timetable.trains[notice.train].service.title} {letter(notice.train)}"
  "{train} is {notice.delay.minutes} min late from {timetable.name(notice.delay.from)}: {reason}."
}
