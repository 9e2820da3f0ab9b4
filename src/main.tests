// These tests run the real main on a fake terminal. Time is simulated, so waiting takes no time.
import sockets { FakeSignals }
import system { FakeEnv, FakeLog, FakeStdin, FakeStdout }
import unix { FakeTerminal }

with Env = FakeEnv.new(),
  Log = FakeLog.new(),
  Signals = FakeSignals.new(),
  Stdin = FakeStdin { input: [], stays_open: true },
  Stdout, Console = FakeStdout.new(),
  Terminal = FakeTerminal.new()

test "q twice quits, and the terminal is put back" {
  // If a q were lost, the program would rightly keep running.
  run_as_written()
  Stdin.after(2s, "qq")
  expect main() == 0 and Terminal.mode is :normal
  expect Stdout.out.contains("Connection")
}

test "the score is printed at the end" {
  run_as_written()
  Stdin.after(1s, "a1200\r")
  Stdin.after(2s, "qq")
  expect main() == 0 and Stdout.out.contains("You sent 0 of 1 traveler the fastest way.")
}

test "no score is printed if no answer was counted" {
  run_as_written()
  Env.arguments = ["--seed", "7"]
  Stdin.after(1s, "b08\r60\r")
  Stdin.after(2s, "qq")
  expect main() == 0 and not Stdout.out.contains("You sent")
}

test "the summary has the commonest slip first, and ties in the order of the table of slips" {
  run_as_written()
  Env.arguments = ["--seed", "7"]
  Stdin.after(1s, "e0839\r\re0832\r\rc0800\r\rc0800\r")
  Stdin.after(2s, "qq")
  expect main() == 0 and Stdout.out.ends_with("""
    You sent 0 of 4 travelers the fastest way.
      2 slips on reading the table. Check where each train stops.
      1 slip on delays. Add the delay to every time with a *.
      1 slip on changing time. A change needs the full minutes.

    """)
}

test "the README's answer for --seed 7 is right" {
  run_as_written()
  Env.arguments = ["--seed", "7"]
  Stdin.after(1s, "b0827\r")
  Stdin.after(2s, "qq")
  expect main() == 0 and Stdout.out.contains("You sent 1 of 1 traveler")
}

test "with --changes, an answer is right only with its change" {
  run_as_written()
  Env.arguments = ["--seed", "7", "--changes"]
  (keys, right) = each(("bmd0827\r", 1), ("b0827\r", 0))
  Stdin.after(1s, keys)
  Stdin.after(2s, "qq")
  expect main() == 0 and Stdout.out.contains("You sent {right} of 1 traveler")
}

test "--luggage changes the right answer, with --changes or without" {
  run_as_written()
  (with_changes, keys, right) =
    each((false, "a0831\r", 1), (false, "b0827\r", 0), (true, "a0831\r", 1), (true, "bmd0827\r", 0))
  Env.arguments = ["--seed", "7", "--luggage"]
  if with_changes { Env.arguments.push("--changes") }
  Stdin.after(1s, keys)
  Stdin.after(2s, "qq")
  expect main() == 0 and Stdout.out.contains("You sent {right} of 1 traveler")
}

test "a q in the middle of an answer loses none of it" {
  run_as_written()
  Env.arguments = ["--seed", "7"]
  Stdin.after(1s, "b08q")
  Stdin.after(2s, "2q7\r")
  Stdin.after(3s, "qq")
  expect main() == 0 and Stdout.out.contains("You sent 1 of 1 traveler")
}

test "a q at a verdict loses no practice, and q and Q quit with the score" {
  run_as_written()
  Env.arguments = ["--seed", "7"]
  Stdin.after(1s, "e0839\rq\r")
  Stdin.after(2s, "qQ")
  expect main() == 0 and Stdout.out.contains("Practice on changing time")
  expect Stdout.out.ends_with("""
    You sent 0 of 1 traveler the fastest way.
      1 slip on changing time. A change needs the full minutes.

    """)
}

test "Ctrl-C quits at once, and isn't a success" {
  run_as_written()
  Stdin.after(1s, each("\x03", "q\x03"))
  expect main() == 130
}

test "the terminal is put back after SIGTERM" {
  run_as_written()  // If the signal were lost, the program would rightly keep running.
  Signals.after(1s, :term)
  _ = main()
  expect Terminal.mode is :normal and Signals.exit_signal == :term
}

test "it says so if there's no terminal" {
  Terminal.attached = false
  expect main() == 1 and Log.lines.any(line => line.contains("can't use the terminal"))
}

test "a wrong option is reported on standard error, with exit status 2" {
  (arguments, message) = each(
    ("--seed x", "connection: --seed has to be an integer (see --help)"),
    ("--bogus", "connection: unknown option --bogus (see --help)"),
  )
  for word in arguments.words() { Env.arguments.push(word) }
  expect main() == 2 and Log.lines == [message] and Stdout.out.is_empty()
}
