// Plays whole games in the built program. Nothing here depends on how fast that runs.
import ./player { Player, run_game }

// These win deal 1, with a line for the opening and for each draw or hold.
const winning_keys = """
  1f 32 3f 43 24 2v3 3v2 23 12 41 34
  d 34 13 1f 1f 1v4 4v1 14 21 21 32
  h 32 4f 4f 43 41 34 13 21
  h 1f 4f 1vv3 31 3f 3f 3f
  d 23 12 24 1f 1f 1f 1v3 3v1 13 31 32
  d 41 41 2f 2f 2f 2f 12 1v3 31 23 42
  h 1f 1f 2f 2f 2f 3f 2f 3vvv4 43 32
  d 32 42 1f 1f 1f 1f 1f 21 2f 2f 2f 2f 2f 1f 2f 1f 1f 1f
  """

fn win_by_hand_and_then_by_the_way_back(edit player: Player) {
  player.wait_for("♦ 1958")
  player.press("d")
  player.wait_for("♦ 2058")
  player.press("u")
  player.wait_for("♦ 1958")
  player.press(winning_keys)
  player.wait_for("The whole deck is filed, in 2030")
  player.press("rdddddddt")
  player.wait_for("Press Enter to undo 2 moves")
  player.press("\rt".repeat(100))
  player.wait_for("The whole deck is filed")
  player.press("q")
  player.wait_for("That was deal 1.")
}

fn win_without_holds(edit player: Player) {
  player.wait_for("HOLDS  0\n")
  player.press("h")
  player.wait_for("You have no holds left.")
  player.press("nurdddddddt")
  player.wait_for("Press Enter to undo")
  player.press("\rt".repeat(300))
  player.wait_for("The whole deck is filed, in 2090, with 0 holds to spare.")
  player.press("q")
  player.wait_for("That was deal 949, with 0 holds.")
}

fn win_by_tips(edit player: Player) {
  player.wait_for("HOLDS  2 ●●\n")
  player.press("t\r".repeat(200))
  player.wait_for("The whole deck is filed")
  player.press("q")
}

fn main() {
  run_game(deal: 1, play: win_by_hand_and_then_by_the_way_back)
  run_game(deal: 949, holds: 0, play: win_without_holds)
  for deal in [29199, 6254] { run_game(deal, holds: 2, play: win_by_tips) }
}
