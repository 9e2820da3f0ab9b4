// Types into the built program, PROGRAM, on a terminal of its own, and checks what it draws.
//
// Keep this to starting, a key or two and quitting. Test whole screens with a ui.Session.
import exec
import net
import tasks
import extra/tui

// Plays the program's output on `screen`, which is a terminal emulator, until that shows `text`.
fn wait_for(terminal: net.Conn, edit screen: tui.Pane, text: Str) {
  while not screen.frame(0).text().contains(text) {
    output = tasks.limit_waits(10s, () => terminal.next()) catch _ { none }
    _ = screen.push(output else panic("it didn't show {text}, but {screen.frame(0).text()}"))
  }
}

// Each step has some keys, and the text to wait for after them. The last step quits.
fn play(program: exec.Command, steps: [(Str, Str)]) {
  options = exec.Start {
    input: :terminal,
    output: :terminal,
    rows: 24,
    columns: 80,
    input_permit: exec.any_input(),
  }

  :started(child) = exec.start(program, options) else panic("it didn't start")
  terminal = Exec.stream(child, :input) else panic("it has no terminal")
  var screen = tui.Pane.new(80, 24, 0)
  wait_for(terminal, edit screen, "goats on the line")
  for (keys, text) in steps {
    terminal.add(keys.bytes)
    wait_for(terminal, edit screen, text)
  }

  // Read to the end, since it can't end while the terminal's buffer is full.
  while tasks.limit_waits(10s, () => terminal.next()) is not none {}
  if not exec.wait_for_end(child) is :exited(0) { panic("it didn't end cleanly") }
}

fn main() {
  program = Env.get("PROGRAM") else panic("PROGRAM isn't set")
  play("{program}", [
    ("a1200", "arrive at  12:00"),
    ("\r", "Not quite. You said A, 12:00."),
    ("\r", "Practice on"),
    ("q", "Press q again to quit."),
    ("q", "You sent 0 of 1 traveler"),
  ])

  // The longest answer that there is.
  play("{program} --seed 7 --changes", [
    ("bmethognd0827", "Nether Sop  to  D , and you'll arrive at  08:27"),
    ("\r", "Up/Down scroll"),
    ("\x1b[B\x1b[B\x1b[B", "has 8 min, needs 7"),
    ("qq", "1 slip on changing time"),
  ])

  // The same, with the row that luggage adds to the question and to the verdict.
  play("{program} --seed 7 --changes --luggage", [
    ("bmethognd0827", "has heavy luggage"),
    ("\r", "MISSED: has 5 min, needs 10"),
    ("\x1b[B\x1b[B\x1b[B", "Wend Quay  08:31(+11)"),
    ("qq", "1 slip on changing time"),
  ])

  // Forgotten luggage, with advice that takes a second row.
  play("{program} --seed 184 --luggage", [
    ("c0822\r", "takes F, changes at Thistle Jn to G,"),
    ("qq", "1 slip on heavy luggage"),
  ])
}
