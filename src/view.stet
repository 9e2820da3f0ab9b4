// What the screen shows, and what each key does.
import extra/term_ui as ui
import ./clock { Minute, clock_time }

pub fn show(now: Minute) {
  ui.label("Will I Make My Connection  {clock_time(now)}")
  if ui.is_pressed(:char('q'), help: "quit") { ui.quit() }
  ui.key_help()
}
