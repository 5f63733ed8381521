// Asks for a way back that takes seconds to find, in the built program, and types while t is
// looking. Nothing here depends on how fast that runs.
import ./player { Player, run_game }

fn wait_while_looking(edit player: Player) {
  player.lose_deal_126()
  player.press("t")
  player.wait_for("Looking for a win…")
  player.wait_for("No win found from here. Press Enter to undo 52 moves,")
  player.press("qy")
}

fn type_while_looking(edit player: Player) {
  player.lose_deal_126()
  player.press("t\rt")
  for text in ["Looking for a win…", "Deal 126, 2 tips", "70–99 are 19xx", "DRAWS  3", "Tip: "] {
    player.wait_for(text)
  }

  player.press("qy")
}

fn main() {
  run_game(deal: 126, play: wait_while_looking)
  run_game(deal: 126, play: type_while_looking)
}
