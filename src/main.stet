// connection
//
// Runs the timetable drill on the terminal until the trainee quits.
import cli
import io
import screen_io { ScreenIo }
import terminal
import extra/term_ui as ui
import ./app { App }
import ./question { Mode }
import ./summary
import ./view

// A timetable drill for station staff.
data Options {
  seed: u64?,  // the same number gives the same drill
  // give the whole journey: bmd0827 is B, change at Marl Cross to D, arrive at 08:27
  changes: Bool,
  luggage: Bool,  // every other traveler has heavy luggage, and needs 3 min more to change
}

Options is cli.Cli { seed as "--seed N" }

// How long the program has to finish after a signal such as SIGTERM.
const time_to_stop = 5s

// Takes over the terminal, runs the view until it ends, and then puts the terminal back.
fn run_on_screen(edit app: App) -> ui.Ending {
  options = ui.Options { uses_mouse: false, uses_alt: false }
  (ending, received) = terminal.full_screen(time_to_stop, screen => with ScreenIo = screen.io() {
    ui.run(edit app, options, (edit draft, edit provider) => with ui.View = edit provider {
      view.show(edit draft)
    })
  })

  // If a signal stopped the program, it exits by that signal once main has returned.
  if received is some(signal) { Signals.exit_with_signal(signal) }
  ending
}

fn main() -> u8 {
  options = cli.read<Options>("connection") catch e { return cli.report(e) }
  seed = options.seed else Random.bytes(8).load_le64(0)
  mode: Mode = if options.changes { :whole_journey } else { :first_train }
  var app = App.new(seed, mode, with_luggage: options.luggage)
  ending = run_on_screen(edit app) catch e {
    return io.report(1, "connection: can't use the terminal: {e}")
  }

  for line in summary.lines(app.drill) { Console.print(line) }

  match ending {
    :quit => 0
    :interrupted => 130  // as a shell reports Ctrl-C
  }
}
