// Wins deal 1 in the built program, PROGRAM, on a terminal of its own. Then it retries the deal,
// loses it, and wins by the way back and the tips. It wins hard deals with fewer holds too, and
// times t and Ctrl-C where the way back is long.
import exec
import net
import tasks
import extra/tui

// A line for the opening and for each draw or hold. A v is the down arrow, and spaces do nothing.
const winning_keys = """
  1f 32 3f 43 24 2v3 3v2 23 12 41 34
  d 34 13 1f 1f 1v4 4v1 14 21 21 32
  h 32 4f 4f 43 41 34 13 21
  h 1f 4f 1vv3 31 3f 3f 3f
  d 23 12 24 1f 1f 1f 1v3 3v1 13 31 32
  d 41 41 2f 2f 2f 2f 12 1v3 31 23 42
  h 1f 1f 2f 2f 2f 3f 2f 3vvv4 43 32
  d 32 42 1f 1f 1f 1f 1f 21 2f 2f 2f 2f 2f 1f 2f 1f 1f 1f
  """

// In deal 126, these reach a large dead end and play on in it, so t has 52 moves to look through.
const lost_keys = """
  43 h 42 31 32 23 h 34 31 32 13 3vv1 1vv3 d 42 24 h 21 1v2 d d 23 23 14 34 43 21 12 12 41 d
  42 41 41 41 43 42 24 3vv1 1vvv3 3v1 1v3 3vv1 1vv3 2vvv4 4v2 24 3vv1 1v3 3v1 1vv3
  3vv1 1vvv3 3vvv1 1vvvv3 4vvvvvv2 2v4 42 1v4 3v1 43 1v4 3v1 4v3 1vv4 41 1v4 3v1 43 1v4 3v1
  """

// Plays the program's output on `screen`, which is a terminal emulator, until that shows `text`.
fn wait_for(terminal: net.Conn, edit screen: tui.Pane, text: Str) {
  while not screen.frame(0).text().contains(text) {
    output = tasks.limit_waits(10s, () => terminal.next()) catch _ { none }
    _ = screen.push(output else panic("it didn't show {text}, but {screen.frame(0).text()}"))
  }
}

fn run_game<E>(command: Command, exit_code: Int = 0, play: fn(net.Conn, edit tui.Pane) fails E) {
  options = exec.Start {
    input: :terminal,
    output: :terminal,
    rows: 24,
    columns: 80,
    input_permit: exec.any_input(),
  }

  :started(child) = exec.start(command, options) else panic("it didn't start")
  terminal = Exec.stream(child, :input) else panic("it has no terminal")
  var screen = tui.Pane.new(80, 24, 0)
  play(terminal, edit screen)

  // Read to the end, since it can't end while the terminal's buffer is full.
  while tasks.limit_waits(10s, () => terminal.next()) is not none {}
  if not (exec.wait_for_end(child) is :exited(code) and code == exit_code) {
    panic("it didn't exit with {exit_code}")
  }
}

fn win_twice(terminal: net.Conn, edit screen: tui.Pane) {
  wait_for(terminal, edit screen, "♦ 1958")
  terminal.add("d".bytes)
  wait_for(terminal, edit screen, "♦ 2058")
  terminal.add("u".bytes)
  wait_for(terminal, edit screen, "♦ 1958")
  terminal.add(winning_keys.replace("v", "\x1b[B").bytes)
  wait_for(terminal, edit screen, "The whole deck is filed, in 2030")
  terminal.add("rdddddddt".bytes)
  wait_for(terminal, edit screen, "Press Enter to undo 2 moves")
  terminal.add("\rt".repeat(100).bytes)
  wait_for(terminal, edit screen, "The whole deck is filed")
  terminal.add("q".bytes)
  wait_for(terminal, edit screen, "That was deal 1.")
}

fn win_without_holds(terminal: net.Conn, edit screen: tui.Pane) {
  wait_for(terminal, edit screen, "HOLDS  0\n")
  terminal.add("h".bytes)
  wait_for(terminal, edit screen, "You have no holds left.")
  terminal.add("nurdddddddt".bytes)
  wait_for(terminal, edit screen, "Press Enter to undo")
  terminal.add("\rt".repeat(300).bytes)
  wait_for(terminal, edit screen, "The whole deck is filed, in 2090, with 0 holds to spare.")
  terminal.add("q".bytes)
  wait_for(terminal, edit screen, "That was deal 949, with 0 holds.")
}

fn win_by_tips(terminal: net.Conn, edit screen: tui.Pane) {
  wait_for(terminal, edit screen, "HOLDS  2 ●●\n")
  terminal.add("t\r".repeat(200).bytes)
  wait_for(terminal, edit screen, "The whole deck is filed")
  terminal.add("q".bytes)
}

fn expect_promptly(terminal: net.Conn, edit screen: tui.Pane, keys: Str, text: Str) {
  start = Clock.monotonic()
  terminal.add(keys.bytes)
  wait_for(terminal, edit screen, text)
  taken = Clock.monotonic() - start
  if taken > 500ms { panic("it took {taken} to show {text}") }
}

// The last d is refused, which shows that the moves have all been played.
fn ask_when_lost(terminal: net.Conn, edit screen: tui.Pane, keys: Str) {
  wait_for(terminal, edit screen, "Deal 126")
  terminal.add("{lost_keys.replace("v", "\x1b[B")}d".bytes)
  wait_for(terminal, edit screen, "The stock is empty")
  expect_promptly(terminal, edit screen, keys, "Looking for a win…")
}

fn wait_while_looking(terminal: net.Conn, edit screen: tui.Pane) {
  ask_when_lost(terminal, edit screen, "t")
  wait_for(terminal, edit screen, "No win found from here. Press Enter to undo 52 moves,")
  terminal.add("qy".bytes)
}

fn type_while_looking(terminal: net.Conn, edit screen: tui.Pane) {
  ask_when_lost(terminal, edit screen, "t\rt")
  wait_for(terminal, edit screen, "Deal 126, 2 tips")
  for text in ["70–99 are 19xx", "DRAWS  3", "Tip: "] { wait_for(terminal, edit screen, text) }
  terminal.add("qy".bytes)
}

fn interrupt_while_looking(terminal: net.Conn, edit screen: tui.Pane) {
  ask_when_lost(terminal, edit screen, "t")
  expect_promptly(terminal, edit screen, "n\x03", "That was deal 126.")
}

fn main() {
  program = Env.get("PROGRAM") else panic("PROGRAM isn't set")
  run_game("{program} 1", (terminal, edit screen) => win_twice(terminal, edit screen))
  run_game(
    "{program} --holds 0 949",
    (terminal, edit screen) => win_without_holds(terminal, edit screen),
  )
  for deal in [29199, 6254] {
    run_game(
      "{program} --holds 2 {deal}",
      (terminal, edit screen) => win_by_tips(terminal, edit screen),
    )
  }

  run_game("{program} 126", (terminal, edit screen) => wait_while_looking(terminal, edit screen))
  run_game("{program} 126", (terminal, edit screen) => type_while_looking(terminal, edit screen))
  run_game(
    "{program} 126",
    exit_code: 130,
    (terminal, edit screen) => interrupt_while_looking(terminal, edit screen),
  )
}
