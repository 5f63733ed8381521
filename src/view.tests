// A Session runs the view with no terminal.
import ./app { playing }
import ./cards
import ./game { position }
import ./screens { Screen, Tour, counted_year, down, keys_for, press, tall_window, up }
import ./solver

fn after(start: game.Game, keys: Str) -> game.Game {
  var state = playing(start)
  _ = press(edit state, keys)
  state.game
}

fn screen_after(start: game.Game, keys: Str) -> Text {
  var state = playing(start)
  press(edit state, keys).text()
}

test "two keys move as much of a run as fits" {
  start = position("01 91 61 | 81 | | 53")
  expect after(start, "12") == position("01 91 | 81 61 | | 53")
  expect after(start, "13") == position("| 81 | 01 91 61 | 53")
  expect after(start, each("14", "11", "3")) == start
}

const play_key_names = ["1", "2", "3", "4", "f", "d", "h", "u", "r", "\x1b", up, down]

// What README.md's table says that a key does. The actions themselves have claims.
fn act(edit state: App, key: Str) {
  match key {
    "1" => state.choose(0)
    "2" => state.choose(1)
    "3" => state.choose(2)
    "4" => state.choose(3)
    "f" => state.file()
    "d" => state.play(:draw)
    "h" => state.play(:hold)
    "u" => state.undo()
    "r" => state.start(state.number)
    "\x1b" => state.put_back()
    "\x1b[A" => state.lift_more()
    "\x1b[B" => state.lift_fewer()
    else => {}
  }
}

test "each key does its own action and no other, with or without cards lifted" {
  for at, shot in each(Tour.all).shots() {
    if at % 7 != 0 { continue }
    for key in play_key_names[..] + ["0", "5", "x", " "] {
      var pressed = copy shot.state, expected = copy shot.state
      _ = press(edit pressed, key, tall_window)
      act(edit expected, key)
      expect pressed == expected
    }
  }
}

test "the arrows choose how much to lift, within the run" {
  start = position("53 01 91 61 |||")
  expect after(start, "1{down}2") == position("53 01 | 91 61 ||")
  expect after(start, "1{down.repeat(5)}2") == position("53 01 91 | 61 ||")
  expect after(start, "1{down}{up.repeat(5)}2") == position("53 | 01 91 61 ||")
}

test "Esc puts the lifted cards back" {
  var state = playing(position("61 |||"))
  expect press(edit state, "1").text().contains("▼ 2 ▼")
  expect not press(edit state, "\x1b").text().contains("▼") and state.hand is none
}

test "f files from the lifted column, or else from the first that can" {
  start = position("71 | 61 | 53 |")
  expect after(start, "f") == after(start, "2f") and after(start, "f").columns[1].is_empty()
  expect after(start, "3f").columns[2].is_empty()
  expect after(start, "1f") == start
}

test "a draw shows the new years, and an edge where the run broke" {
  start = position("81 61 |||", stock: "53 56 58 63")
  before = screen_after(start, "")
  expect before.contains("╭─♠ 2081 ─╮") and before.contains("│▸♠ 2061 ↻│")
  drawn = screen_after(start, "d")
  expect drawn.contains("╭▸♠ 2081 ─╮") and drawn.contains("╭─♠ 2161 ─╮")
  expect screen_after(start, "h").contains("│▸♠ 2061  │")
}

test "the sidebar shows the calendar, and what the next draw will do" {
  start = position("81 61 |||", stock: "53 56 58 63")
  before = screen_after(start, "")
  expect before.contains("50–99 are 20xx") and before.contains("00–49 are 21xx")
  expect before.contains("↻ 2050–2069 become 2150–2169") and before.contains("DRAWS  1 ▮")
  expect screen_after(start, "d").contains("70–99 are 20xx")
  expect screen_after(start, "d").contains("The calendar has stopped.")
  expect screen_after(start, "h").contains("HOLDS  1 ●○○")
}

test "a rollover sends the oldest cards to the end of their file" {
  start = position("81 61 |||", stock: "53 56 58 63")
  expect screen_after(start, "").contains("♠ ··▸61 ·· 81 ·· ·· ·· ·· ·· ··")
  expect screen_after(start, "d").contains("♠ ··▸81 ·· ·· ·· ·· ·· ·· ·· 61")
  expect screen_after(start, "f").contains("FILED  35 of 40")
}

test "r retries the deal and n starts another, and u brings back the game that was left" {
  var state = App.new(1)
  _ = press(edit state, "dh")
  left = copy state.game
  _ = press(edit state, "1r")
  expect state.game == deals.deal(1) and state.hand is none
  _ = press(edit state, "n")
  expect state.game == deals.deal(state.number)
  expect press(edit state, "uu").text().contains("Deal 1\n") and state.game == left
}

test "n gives a different deal each time, whose number is shown and is kept by r" {
  var state = App.new(999_999), numbers = Set.of([999_999])
  for _ in 0..5 {
    screen = press(edit state, "n").text()
    number = state.number
    expect numbers.add(number) and screen.contains("Deal {number}\n")
    expect press(edit state, "dr").text().contains("Deal {number}, from the start.")
    expect state.game == deals.deal(number)
  }
}

test "a refused move puts the lifted cards back, and says why in red" {
  var state = playing(position("51 | 53 ||"))
  screen = Screen.of(press(edit state, "12"))
  expect state.hand is none and screen.text(0, 22, 80).starts_with("♠ 2051 can't go on ♥ 2053.")
  expect screen.rows[22][0].style.color == :red
  expect Screen.of(press(edit state, "f")).rows[22][0].style.color == :usual
  expect Screen.of(press(edit state, "f")).rows[22][0].style.color == :green
}

test "the status line counts the lifted cards" {
  start = position("53 01 91 61 |||")
  expect screen_after(start, "1").contains("\n3 cards lifted.")
  expect screen_after(start, "1{down}{down}").contains("\n1 card lifted.")
}

test "even a column of the whole deck shows its uncovered end, and scrolls to its buried one" {
  start = position("{cards.deck().map(card => "{card.digits}").join(" ")} |||")
  bottom = screen_after(start, "")
  expect bottom.contains("♦ 2098") and bottom.contains("↑23") and not bottom.contains("♠ 2101")
  top = screen_after(start, up.repeat(50))
  expect top.contains("♠ 2101") and top.contains("↓ more") and not top.contains("♦ 2098")
  expect screen_after(start, up.repeat(50) + down.repeat(23)) == bottom
  expect screen_after(start, "{up.repeat(50)}1").contains("♦ 2098")
}

test "a lift, a move, undo or a fresh start brings the uncovered ends back into view" {
  years = cards.deck().map(card => "{card.digits}")
  var state = playing(position("{years[..30].join(" ")} |||", stock: years[30..34].join(" ")))
  expect press(edit state, up.repeat(5)).text().contains("\n  ↓ more")
  expect not press(edit state, each("1", "d", "h", "u", "r", "n")).text().contains("\n  ↓ more")
  expect state.scroll == 0
}

test "after the window grows, the first press of ↓ scrolls" {
  var state = playing(position("{cards.deck().map(card => "{card.digits}").join(" ")} |||"))
  _ = press(edit state, up.repeat(50))
  expect press(edit state, down, size: (80, 30)).text().contains("↑1 ")
}

test "a window that's too small says so, and takes no moves that couldn't be seen" {
  var state = App.new(1)
  expect press(edit state, "d", size: each((78, 24), (80, 21))).text().contains("79 by 22")
  expect state.game == deals.deal(1)
  expect press(edit state, "", size: (79, 22)).text().contains("dim in stock")
}

test "? shows all of the rules in the smallest window, and the game waits behind them" {
  var state = App.new(1)
  screen = press(edit state, "?d", size: (79, 22)).text()
  expect help.page.lines().all(line => screen.contains(line)) and state.game == deals.deal(1)
  expect press(edit state, each("?", "\x1b")).text().contains("CUTOFF")
}

test "only q gets past the rules page or a window that's too small" {
  var state = App.new(1)
  (opening_keys, size) = each(("d1?", (80, 24)), ("d1", (78, 24)), ("d1", (80, 21)))
  _ = press(edit state, opening_keys)
  before = copy state
  for key in play_key_names.filter(name => name != "\x1b") + ["n"] {
    _ = press(edit state, key, size)
    expect state == before
  }

  var session = ui.Session.new(size)
  session.send_keys("q")
  _ = session.render((edit provider) => with ui.View = edit provider { show(edit state) })
  expect session.has_quit()
}

test "a win is stamped with the year" {
  expect screen_after(position("61 |||", cutoff: 2030), "f").contains("RECORDS OFFICE  ·  2030")
  expect not screen_after(position("81 61 |||"), "f").contains("RECORDS OFFICE")
}

// The cards that the screen shows in a column, as in "♠ 1961".
fn faces_on_screen(screen: Str, column: Int) -> List<Text> {
  screen.lines().filter_map(line => {
    chars = line.char_list()
    left = column * 12 + 2
    if chars.size < left + 6 or not "│╭".char_list().has(chars[left - 2]) { return none }
    if not "♠♥♣♦".char_list().has(chars[left]) { return none }
    chars[left..left + 6].map(char => "{char}").join("")
  })
}

fn expect_true_faces(screen: Str, shown: game.Game) {
  for column, pile in shown.columns {
    expected = pile.map(card => "{card.suit.symbol} {counted_year(card, shown.cutoff)}")
    expect faces_on_screen(screen, column) == expected
  }
}

test "a deal can be won by keys, with every card showing its year" (number: deals.DealNumber) {
  set_time_limit(120s)
  var state = App.new(number), expected = deals.deal(number)
  for move in solver.solve(state.game) else panic("every deal is solved") {
    screen = press(edit state, keys_for(expected, move).join(""), tall_window).text()
    expected.play(move)
    expect state.game == expected
    expect_true_faces(screen, expected)
  }

  expect press(edit state, "").text().contains("The whole deck is filed")
}

test "whatever keys are pressed, each card shows its year and no message is cut" (
  choices: List<u8>,
) {
  set_time_limit(120s)
  keys = [
    "1",
    "2",
    "3",
    "4",
    "1",
    "2",
    "3",
    "4",
    "f",
    "d",
    "d",
    "h",
    "u",
    "r",
    "n",
    up,
    down,
    "\x1b",
  ]
  var state = App.new(1)
  for choice in choices {
    screen = press(edit state, keys[choice % keys.size], tall_window).text()
    expect_true_faces(screen, state.game)
    expect not screen.contains("…")
  }
}
