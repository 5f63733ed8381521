// These tests run the real main on a fake terminal. Time is simulated, so waiting takes no time.
import sockets { FakeSignals }
import system { FakeEnv, FakeLog, FakeStdin, FakeStdout }
import tasks
import unix { FakeTerminal }
import extra/tui
import ./cards { Suit }
import ./screens { Screen }

with Env = FakeEnv.new(),
  Log = FakeLog.new(),
  Signals = FakeSignals.new(),
  Stdin = FakeStdin { input: [], stays_open: true },
  Stdout, Console = FakeStdout.new(),
  Terminal = FakeTerminal.new()

// An empty line is one empty argument.
fn set_arguments(line: Str) { Env.arguments = line.split(' ').map(word => copy word) }

fn deal_on_screen() -> Text {
  output = Stdout.out.utf8_lossy()
  rest = output.cut_text("Deal ").1 else panic("no deal is shown")
  rest[..rest.skip(0, ascii_set("0123456789"))]
}

const leave_full_screen = "\x1b[?1049l"

// What was printed once the shell's screen was back.
fn parting_line() -> Text {
  Stdout.out.utf8_lossy().cut_text(leave_full_screen).1 else panic("the screen wasn't restored")
}

// The game's screen when it was left for good. Ctrl-Z leaves it too, but only for a while.
fn last_screen() -> tui.Frame {
  output = Stdout.out.utf8_lossy()
  stretches = output.split_text(leave_full_screen).list()
  var pane = tui.Pane.new(80, 24, 0)
  _ = pane.push(stretches[..stretches.size - 1].join(leave_full_screen).bytes)
  pane.frame(0)
}

test "q and then y quits, and the terminal is put back" {
  // If the q were lost, the program would rightly keep running.
  run_as_written()
  Stdin.after(1s, "d")
  Stdin.after(2s, "q")
  Stdin.after(3s, "y")
  expect main() == 0 and Terminal.mode is :normal
  expect Stdout.out.contains("The Wrong Century Patience")
}

test "Ctrl-C never asks, and isn't a success, even during the question" {
  run_as_written()
  set_arguments("1")
  Stdin.after(1s, "{each("", "d", "dq")}\x03")
  expect main() == 130 and Terminal.mode is :normal
  expect parting_line() == "That was deal 1.\n"
}

test "with nothing to undo, q quits at once and names the deal" {
  run_as_written()
  set_arguments("1")
  Stdin.after(1s, each("q", "duq", "\x04\x06\x0e\x14DFNTQq"))
  expect main() == 0 and parting_line() == "That was deal 1.\n"
}

test "asking for a tip leaves nothing to undo, so q still quits at once" {
  run_as_written()
  set_arguments("20")
  Stdin.after(1s, "t")
  Stdin.after(2s, "q")
  expect main() == 0 and parting_line() == "That was deal 20.\n"
  expect last_screen().text().contains("Deal 20, 1 tip\n")
}

test "Ctrl-C doesn't wait for t's answer, or for the keys behind it" {
  run_as_written()
  set_arguments("15")
  Stdin.after(1s, "ddddddd tn\x03")
  expect main() == 130 and Terminal.mode is :normal
  expect parting_line() == "That was deal 15.\n" and not Stdout.out.contains("No win found")
}

test "quitting waits for t's answer, and no key acts after it" {
  run_as_written()
  set_arguments("15")
  Stdin.after(1s, "ddddddd t{each("qy", "\ruuuuq")}nn")
  expect main() == 0 and parting_line() == "That was deal 15.\n"
}

test "after a new deal, the parting line names the one that the title bar last showed" {
  run_as_written()
  set_arguments("1")
  (key, code) = each(("y", 0), ("\x03", 130))
  Stdin.after(1s, "dnq")
  Stdin.after(2s, key)
  expect main() == code
  screen = last_screen().text()
  number = screen.lines()[0].cut_text("Deal ").1 else panic("no deal is shown")
  expect screen.contains("Quit this game?") and number != "1"
  expect parting_line() == "That was deal {number}.\n"
}

test "after a new deal is undone, the parting line names the first" {
  run_as_written()
  set_arguments("1")
  Stdin.after(1s, "dnuqy")
  expect main() == 0 and parting_line() == "That was deal 1.\n"
}

test "q asks in a window that has shrunk over the rules, and Ctrl-C then names the deal" {
  run_as_written()
  set_arguments("1")
  (Terminal.columns, Terminal.rows) = (79, 22)
  Stdin.after(1s, "d?q\x1b")
  Terminal.after(2s, 70, 10)
  Signals.after(2s, :winch)
  Stdin.after(3s, "q")
  Stdin.after(4s, "\x03")
  expect main() == 130 and parting_line() == "That was deal 1.\n"
  expect last_screen().text().trim_end()
    == "Quit this game? Press y to quit, or any other key to play on."
}

test "the terminal is put back after SIGTERM" {
  run_as_written()  // If the signal were lost, the program would rightly keep running.
  Signals.after(1s, :term)
  _ = main()
  expect Terminal.mode is :normal and Signals.exit_signal == :term
  expect parting_line() == ""
}

test "it says so if there's no terminal" {
  Terminal.attached = false
  expect main() == 1 and Log.lines.any(line => line.contains("can't use the terminal"))
}

test "a bad deal number exits with 2, and no game starts" {
  set_arguments(each("0", "1000000", "-1", "1.5", "one", "1 2"))
  expect main() == 2 and Log.lines.any(line => line.starts_with("wrong_century: "))
  expect Stdout.out.is_empty()
}

test "an empty argument is a bad deal number, and doesn't start a random deal" {
  set_arguments("")
  expect main() == 2 and Stdout.out.is_empty()
}

test "the first and the last deal numbers are played" {
  run_as_written()
  number = each("1", "999999")
  set_arguments(number)
  Stdin.after(1s, "q")
  expect main() == 0 and deal_on_screen() == number
}

test "with no number, each run gets a deal of its own" {
  run_as_written()
  var numbers = Set<Text>()
  for _ in 0..3 {
    Stdout.out = []
    Stdin.after(1s, "q")
    expect main() == 0 and numbers.add(deal_on_screen())
  }
}

test "Esc and a quick second key are two keys" {
  run_as_written()
  Stdin.after(1s, "\x1bq")
  Stdin.after(2s, "\x03")
  expect main() == 0
}

// Draws once in deal 1, and checks the colors that reach the terminal. These are for ♠, ♥, ♣ and ♦.
fn expect_suit_colors(expected: [tui.Color; 4]) {
  set_arguments("1")
  Stdin.after(1s, "d")
  Stdin.after(2s, "\x03")
  expect main() == 130
  screen = Screen.of(last_screen())
  var shown = deals.opening_of(1)
  shown.play(:draw)
  for column, pile in shown.columns {
    for at, card in pile {
      face = screen.cells(12 * column + 2, 3 + at, 6)
      expect face.all(cell => cell.style.color == expected[Int(card.suit)])
    }
  }

  for at, suit in Suit.all {
    file = screen.cells(48, 15 + at, 31).filter(cell => cell.char is not ' ' | '▸')
    expect "{file[0].char}" == suit.symbol and file.all(cell => cell.style.color == expected[at])
  }
}

test "with 16 colors, the suits are bright blue, red, green and yellow" {
  run_as_written()
  Env.vars["TERM"] = each("xterm", "linux")
  expect_suit_colors([:numbered(12), :red, :green, :yellow])
}

test "with more colors, the suits have their hues from the palette of 256" {
  run_as_written()
  Env.vars["TERM"] = "xterm"
  (name, value) = each(("TERM", "xterm-256color"), ("COLORTERM", "truecolor"))
  Env.vars[name] = value
  expect_suit_colors([:numbered(33), :numbered(197), :numbered(35), :numbered(172)])
}

test "with fewer than three holds, the parting line says how many the deal began with" {
  run_as_written()
  (arguments, keys, expected) = each(
    ("--holds 1 20", "hhuq", "That was deal 20, with 1 hold.\n"),
    ("20 --holds 2", "hhrnuuqy", "That was deal 20, with 2 holds.\n"),
    ("--holds 3 20", "hhhtqy", "That was deal 20.\n"),
  )
  set_arguments(arguments)
  Stdin.after(1s, keys)
  expect main() == 0 and parting_line() == expected
}

test "with no holds, Ctrl-C says so too" {
  run_as_written()
  set_arguments("--holds 0 1")
  Stdin.after(1s, "hddddddd\x03")
  expect main() == 130 and parting_line() == "That was deal 1, with 0 holds.\n"
}

test "--holds applies to a random deal" {
  run_as_written()
  set_arguments("--holds 1")
  Stdin.after(1s, "q")
  expect main() == 0 and last_screen().text().contains("HOLDS  1 ●\n")
  expect parting_line() == "That was deal {deal_on_screen()}, with 1 hold.\n"
}

test "a bad or missing number of holds exits with 2, and no game starts" {
  set_arguments(each("--holds 4 20", "--holds -1 20", "--holds two 20", "20 --holds", "--holds 20"))
  expect main() == 2 and Stdout.out.is_empty()
  expect Log.lines[0].starts_with("wrong_century: ") and Log.lines[0].contains("--holds")
}

test "a deal that can't be won with so few holds is refused, and no game starts" {
  holds = each(0..=2)
  set_arguments("--holds {holds} 8511")
  expect main() == 2 and Stdout.out.is_empty()
  expect Log.lines == [
    "wrong_century: no win found for deal 8511 with --holds {holds}. Try more holds, or another deal.",
  ]
}

test "--help tells of --holds" {
  var help = List<LogLine>()
  _ = cli.parse<Options>("wrong_century", ["--help"]) catch e { help = e.help }
  expect help.any(line => "{line}".contains("--holds N  how many holds each deal begins with"))
}

// Plays deal 1, and returns its last screen. Something else wipes the terminal between the two
// lots of keys.
fn screen_after_wipe(before: Str, after: Str) -> Screen {
  set_arguments("1")
  Stdin.after(1s, before)
  Stdin.after(3s, after)
  Stdin.after(4s, "\x03")
  (code, _) = tasks.all(
    () => main(),
    () => {
      _ = tasks.sleep(2s)
      Stdout.out = []
    },
  )

  expect code == 130
  Screen.of(last_screen())
}

test "Ctrl-L draws the whole screen again, and so does resuming after Ctrl-Z" {
  run_as_written()
  set_arguments("1")
  Stdin.after(1s, "d3")
  Stdin.after(2s, "\x03")
  expect main() == 130 and last_screen().text().contains("\n1 card lifted.")
  whole = Screen.of(last_screen())
  expect screen_after_wipe("d3", "x") != whole
  expect screen_after_wipe("d3", each("\x0c", "\x1a")) == whole
}

test "Ctrl-L withdraws the question, and leaves the cards lifted" {
  run_as_written()
  set_arguments("1")
  Stdin.after(1s, "d3q")
  Stdin.after(2s, "\x0c")
  Stdin.after(3s, "\x03")
  expect main() == 130 and last_screen().text().contains("\n1 card lifted.")
}
