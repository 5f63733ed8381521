// In the built program, a key that's pressed after t's answer acts after those that waited for it.
// A test can't show that, since no time passes there while they act.
import ./player { Player, run_game }

// Each u takes a search for a dead end, so these are still acting when the count of tips is drawn.
fn type_behind_keys_that_waited(edit player: Player) {
  player.lose_deal_126()
  player.press("t{"ru".repeat(100)}r")
  player.wait_for("Deal 126, 1 tip")
  player.press("d")
  for text in ["1950–1969 rolled over", "70–99 are 19xx", "DRAWS  6"] { player.wait_for(text) }
  player.press("q")
  for text in ["Quit this game?", "DRAWS  6"] { player.wait_for(text) }
  player.press("y")
}

fn main() { run_game(deal: 126, play: type_behind_keys_that_waited) }
