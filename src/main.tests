// These tests run the real main on a fake terminal. Time is simulated, so waiting takes no time.
import sockets { FakeSignals }
import system { FakeEnv, FakeLog, FakeStdin, FakeStdout }
import unix { FakeTerminal }

with Env = FakeEnv.new(),
  Log = FakeLog.new(),
  Signals = FakeSignals.new(),
  Stdin = FakeStdin { input: [], stays_open: true },
  Stdout, Console = FakeStdout.new(),
  Terminal = FakeTerminal.new()

fn deal_on_screen() -> Text {
  output = Stdout.out.utf8_lossy()
  rest = output.cut_text("Deal ").1 else panic("no deal is shown")
  rest[..rest.skip(0, ascii_set("0123456789"))]
}

test "q and then y quits, and the terminal is put back" {
  // If the q were lost, the program would rightly keep running.
  run_as_written()
  Stdin.after(1s, "d")
  Stdin.after(2s, "q")
  Stdin.after(3s, "y")
  expect main() == 0 and Terminal.mode is :normal
  expect Stdout.out.contains("The Wrong Century Patience")
}

test "Ctrl-C never asks, and isn't a success, even during the question" {
  run_as_written()
  Stdin.after(1s, "{each("", "d", "dq")}\x03")
  expect main() == 130 and Terminal.mode is :normal
}

test "the terminal is put back after SIGTERM" {
  run_as_written()  // If the signal were lost, the program would rightly keep running.
  Signals.after(1s, :term)
  _ = main()
  expect Terminal.mode is :normal and Signals.exit_signal == :term
}

test "it says so if there's no terminal" {
  Terminal.attached = false
  expect main() == 1 and Log.lines.any(line => line.contains("can't use the terminal"))
}

test "a bad deal number exits with 2, and no game starts" {
  Env.arguments = each("0", "1000000", "-1", "1.5", "one", "1 2").words().map(word => copy word)
  expect main() == 2 and Log.lines.any(line => line.starts_with("wrong_century: "))
  expect Stdout.out.is_empty()
}

test "an empty argument is a bad deal number, and doesn't start a random deal" {
  Env.arguments = [""]
  expect main() == 2 and Stdout.out.is_empty()
}

test "the first and the last deal numbers are played" {
  run_as_written()
  number = each("1", "999999")
  Env.arguments = [number]
  Stdin.after(1s, "q")
  expect main() == 0 and deal_on_screen() == number
}

test "with no number, each run gets a deal of its own" {
  run_as_written()
  var numbers = Set<Text>()
  for _ in 0..3 {
    Stdout.out = []
    Stdin.after(1s, "q")
    expect main() == 0 and numbers.add(deal_on_screen())
  }
}

test "Esc and a quick second key are two keys" {
  run_as_written()
  Stdin.after(1s, "\x1bq")
  Stdin.after(2s, "\x03")
  expect main() == 0
}
