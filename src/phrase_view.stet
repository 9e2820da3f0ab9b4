// Draws a sentence that may be too long for one row.
import extra/term_ui as ui
import extra/tui { Run }

// The room below the timetable, less a column for a scroll bar.
const row_width = 77

// Words that stay on one row, such as "at Marl Cross to D,". They have to be ASCII.
pub type Phrase = List<Run>

pub fn plain(text: Str) -> Phrase { [Run { text }] }

// Puts a space between phrases, or starts a new row if the next one doesn't fit.
pub fn show_phrases(phrases: [Phrase], indent: Str = "") {
  var row = plain(indent)
  for at, phrase in phrases {
    if width(row) + 1 + width(phrase) > row_width {
      ui.styled_text(replace(edit row, plain(indent)))
    } else if at > 0 {
      row.push(Run { text: " " })
    }

    row.extend(phrase)
  }

  ui.styled_text(row)
}

pub fn fits_one_row(phrases: [Phrase]) -> Bool {
  phrases.sum(phrase => width(phrase)) + phrases.size - 1 <= row_width
}

fn width(runs: [Run]) -> Int { runs.sum(run => run.text.size) }
