// Plays the built program, PROGRAM, on a terminal of its own. The scripts share this.
import exec
import net
import tasks
import extra/tui

// In deal 126, these reach a large dead end and play on in it, so t has 52 moves to look through.
const lost_keys = """
  43 h 42 31 32 23 h 34 31 32 13 3vv1 1vv3 d 42 24 h 21 1v2 d d 23 23 14 34 43 21 12 12 41 d
  42 41 41 41 43 42 24 3vv1 1vvv3 3v1 1v3 3vv1 1vv3 2vvv4 4v2 24 3vv1 1v3 3v1 1vv3
  3vv1 1vvv3 3vvv1 1vvvv3 4vvvvvv2 2v4 42 1v4 3v1 43 1v4 3v1 4v3 1vv4 41 1v4 3v1 43 1v4 3v1
  """

// This only catches a game that has hung, so it's far more than a slow machine needs.
const longest_silence = 3m

// `screen` is a terminal emulator, which is given the program's output.
pub type Player { terminal: net.ConnId, screen: tui.Pane }

// A v is the down arrow. Spaces and line breaks do nothing in the game.
pub fn Player.press(self, keys: Str) { @terminal.add(keys.replace("v", "\x1b[B").bytes) }

fn Player.sees(self, text: Str) -> Bool { @screen.frame(0).text().contains(text) }

pub fn Player.wait_for(edit self, text: Str) {
  while not @sees(text) {
    output = tasks.limit_waits(longest_silence, () => @terminal.next()) catch _ { none }
    _ = @screen.push(output else panic("it didn't show {text}, but {@screen.frame(0).text()}"))
  }
}

// Starts the game for `play`, which has to end it.
pub fn run_game<E>(deal: Int, holds: Int = 3, exit_code: Int = 0, play: fn(edit Player) fails E) {
  program = Env.get("PROGRAM") else panic("PROGRAM isn't set")
  options = exec.Start {
    input: :terminal,
    output: :terminal,
    rows: 24,
    columns: 80,
    input_permit: exec.any_input(),
  }

  :started(child) =
    exec.start("{program} --holds {holds} {deal}", options) else panic("it didn't start")
  terminal = Exec.stream(child, :input) else panic("it has no terminal")
  var player = Player { terminal, screen: tui.Pane.new(80, 24, 0) }
  player.wait_for("Deal {deal}")
  play(edit player)

  // Read to the end, since it can't end while the terminal's buffer is full.
  while tasks.limit_waits(longest_silence, () => player.terminal.next()) is not none {}
  if not (exec.wait_for_end(child) is :exited(code) and code == exit_code) {
    panic("it didn't exit with {exit_code}")
  }
}

// The last d is refused, which shows that the moves have all been played.
pub fn Player.lose_deal_126(edit self) {
  @press("{lost_keys}d")
  @wait_for("The stock is empty")
}
