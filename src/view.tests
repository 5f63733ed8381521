// What the screen shows, on examples and through whole games.
import ./app { dealt, expect_tips_to_win, playing }
import ./deals
import ./game { long_column, position }
import ./quick_search { quick_win }
import ./screens {
  Screen, counted_name, down, enter, faces_on_screen, key_list, keys_for, press, press_t_and_enter,
  question_line, quits, status_after, stuck_line, tall_window, up, with_arrows,
}

fn screen_after(start: Game, keys: Str) -> Text {
  var state = playing(start)
  press(edit state, keys).text()
}

fn expect_true_faces(screen: Str, shown: Game) {
  for column, pile in shown.columns {
    expected = pile.map(card => counted_name(card, shown))
    expect faces_on_screen(screen, column) == expected
  }
}

// The cards and the sidebar

test "a draw shows the new years, and an edge where the run broke" {
  start = position("81 61 |||", stock: "53 56 58 63")
  before = screen_after(start, "")
  expect before.contains("╭─♠ 2081 ─╮") and before.contains("│▸♠ 2061 ↻│")
  drawn = screen_after(start, "d")
  expect drawn.contains("╭▸♠ 2081 ─╮") and drawn.contains("╭─♠ 2161 ─╮")
  expect screen_after(start, "h").contains("│▸♠ 2061  │")
}

test "the sidebar shows the calendar, and what the next draw will do" {
  start = position("81 61 |||", stock: "53 56 58 63")
  before = screen_after(start, "")
  expect before.contains("50–99 are 20xx") and before.contains("00–49 are 21xx")
  expect before.contains("↻ 2050–2069 become 2150–2169") and before.contains("DRAWS  1 ▮")
  expect screen_after(start, "d").contains("70–99 are 20xx")
  expect screen_after(start, "d").contains("The calendar has stopped.")
  expect screen_after(start, "h").contains("HOLDS  1 ●○○")
}

test "a rollover sends the oldest cards to the end of their file" {
  start = position("81 61 |||", stock: "53 56 58 63")
  expect screen_after(start, "").contains("♠ ··▸61 ·· 81 ·· ·· ·· ·· ·· ··")
  expect screen_after(start, "d").contains("♠ ··▸81 ·· ·· ·· ·· ·· ·· ·· 61")
  expect screen_after(start, "f").contains("FILED  35 of 40")
}

test "a win is stamped with the year" {
  expect screen_after(position("61 |||", cutoff: 2030), "f").contains("RECORDS OFFICE  ·  2030")
  expect not screen_after(position("81 61 |||"), "f").contains("RECORDS OFFICE")
}

test "a deal can be won by keys, with every card showing its year" (number: deals.DealNumber) {
  set_time_limit(120s)
  var state = dealt(number), expected = deals.opening_of(number)
  for move in quick_win(state.game) else panic("every deal is solved") {
    screen = press(edit state, keys_for(expected, move).join(""), tall_window).text()
    expected.play(move)
    expect state.game == expected
    expect_true_faces(screen, expected)
  }

  expect press(edit state, "").text().contains("The whole deck is filed")
}

test "whatever keys are pressed, each card shows its year and no message is cut" (
  choices: List<u8>,
) {
  set_time_limit(120s)
  keys = key_list("1 2 3 4 1 2 3 4 f d d h u r n t {up} {down} \x1b") + [enter]
  var state = dealt(1)
  for choice in choices {
    screen = press(edit state, keys[choice % keys.size], tall_window).text()
    expect_true_faces(screen, state.game)
    expect not screen.contains("…")
  }
}

test "README.md's first game runs as shown" {
  var state = dealt(1)
  expect status_after(edit state, "f") == "Filed ♦ 1958."
  expect status_after(edit state, "3").starts_with("1 card lifted.")
  expect faces_on_screen(press(edit state, "2").text(), 1)[2..].join(" ") == "♠ 1981 ♠ 1971"
  expect status_after(edit state, "d") == "1950–1969 rolled over to 2050–2069. 1 run broke."
  expect faces_on_screen(press(edit state, "").text(), 2).join(" ") == "♦ 2038 ♦ 2068 ♠ 2031"
  expect status_after(edit state, "uf") == "Filed ♦ 1968."
  expect status_after(edit state, "t")
    == "Tip: move 2 cards from column 4 to column 3. Press Enter to play it."
  expect_tips_to_win(edit state, press_t_and_enter)
  expect quits(state, "q")
}

// The status line

test "a refused move puts the lifted cards back, and says why in red" {
  var state = playing(position("51 | 53 ||"))
  screen = Screen.of(press(edit state, "12"))
  expect state.hand is none and screen.text(0, 22, 80).starts_with("♠ 2051 can't go on ♥ 2053.")
  expect screen.rows[22][0].style.color == :red
  expect Screen.of(press(edit state, "f")).rows[22][0].style.color == :usual
  expect Screen.of(press(edit state, "f")).rows[22][0].style.color == :green
}

test "the status line counts the lifted cards" {
  start = position("53 01 91 61 |||")
  expect screen_after(start, "1").contains("\n3 cards lifted.")
  expect screen_after(start, "1{down}{down}").contains("\n1 card lifted.")
}

test "a real game's dead end of 3,089 positions is announced, before and after the question" {
  keys = "34 13 14 13 h 13 23 d 14 23 4v2 24 h 42 4v3 34 2v1 12 h 24 2vv4 4v2 24 4vvv2 24"
    + " d 41 13 d 32 d 24 21 24"
  var state = dealt(19635)
  expect status_after(edit state, with_arrows(keys)) == stuck_line
  expect status_after(edit state, "q") == question_line
  expect status_after(edit state, "u") == stuck_line
}

// Long columns

test "even a column of the whole deck shows its uncovered end, and scrolls to its buried one" {
  start = long_column(40)
  bottom = screen_after(start, "")
  expect bottom.contains("♦ 2098") and bottom.contains("↑23") and not bottom.contains("♠ 2101")
  top = screen_after(start, up.repeat(50))
  expect top.contains("♠ 2101") and top.contains("↓ more") and not top.contains("♦ 2098")
  expect screen_after(start, up.repeat(50) + down.repeat(23)) == bottom
  expect screen_after(start, "{up.repeat(50)}1").contains("♦ 2098")
}

test "a lift, a move, undo, a fresh start or t brings the uncovered ends back into view" {
  var state = playing(long_column(30, in_stock: 4))
  expect press(edit state, up.repeat(5)).text().contains("\n  ↓ more")
  expect not press(edit state, each("1", "d", "h", "u", "r", "n", "t"))
    .text()
    .contains("\n  ↓ more")
  expect state.scroll == 0
}

test "after the window grows, the first press of ↓ scrolls" {
  var state = playing(long_column(40))
  _ = press(edit state, up.repeat(50))
  expect press(edit state, down, size: (80, 30)).text().contains("↑1 ")
}

// Small windows and the rules page

test "a window that's too small says so, and takes no moves that couldn't be seen" {
  var state = dealt(1)
  expect press(edit state, "d", size: each((78, 24), (80, 21))).text().contains("79 by 22")
  expect state.game == deals.opening_of(1)
  expect press(edit state, "", size: (79, 22)).text().contains("dim in stock")
}

test "? shows all of the rules in the smallest window, and the game waits behind them" {
  var state = dealt(1)
  screen = press(edit state, "?d", size: (79, 22)).text()
  expect help.page(3).lines().all(line => screen.contains(line))
    and state.game == deals.opening_of(1)
  expect press(edit state, each("?", "\x1b")).text().contains("CUTOFF")
}

test "the key line and the rules tell of t in the smallest window" {
  var state = dealt(1)
  expect press(edit state, "", size: (79, 22)).text().lines()[21]
    == "1-4 move  f file  d draw  h hold  t tip  u undo  r retry  n new  ? help  q quit"
  rules = press(edit state, "d?q", size: (79, 22)).text()
  expect rules.contains("\nt      get a tip") and rules.lines()[21] == question_line
}
