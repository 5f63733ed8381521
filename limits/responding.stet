// Times t's message and Ctrl-C in PROGRAM where the way back is long, for test/limits.sh.
import /test/player { Player, run_game }

const time_to_respond = 500ms

fn expect_promptly(edit player: Player, keys: Str, text: Str) {
  start = Clock.monotonic()
  player.press(keys)
  player.wait_for(text)
  taken = Clock.monotonic() - start
  if taken > time_to_respond { panic("it took {taken} to show {text}") }
}

fn interrupt_while_looking(edit player: Player, keys: Str) {
  player.lose_deal_126()
  expect_promptly(edit player, keys, "Looking for a win…")
  expect_promptly(edit player, "n\x03", "That was deal 126.")
}

// Each u takes a search for a dead end, so the n is still waiting when the count of tips is drawn.
fn interrupt_keys_that_waited(edit player: Player) {
  player.lose_deal_126()
  player.press("t{"ru".repeat(300)}n")
  player.wait_for("Deal 126, 1 tip")
  expect_promptly(edit player, "\x03", "That was deal 126.")
}

fn main() {
  for keys in ["t", "t\rt"] {
    run_game(deal: 126, exit_code: 130, (edit player) => interrupt_while_looking(edit player, keys))
  }

  run_game(deal: 126, exit_code: 130, play: interrupt_keys_that_waited)
}
