// A Session runs the view with no terminal.
import screen_io { ScreenIo }
import ./app { after_asking, dealt, playing }
import ./deals
import ./game { long_column, position }
import ./quick_search { quick_win }
import ./screens {
  Screen, Session, Tour, counted_name, down, enter, faces_on_screen, game_after, key_list, keys_for,
  offer, press, question_line, quits, status_after, status_of, stuck_line, tall_window, title_after,
  title_of, up, with_arrows,
}

fn screen_after(start: Game, keys: Str) -> Text {
  var state = playing(start)
  press(edit state, keys).text()
}

test "two keys move as much of a run as fits" {
  start = position("01 91 61 | 81 | | 53")
  expect game_after(start, "12") == position("01 91 | 81 61 | | 53")
  expect game_after(start, "13") == position("| 81 | 01 91 61 | 53")
  expect game_after(start, each("14", "11", "3")) == start
}

const play_key_names = ["1", "2", "3", "4", "f", "d", "h", "u", "r", "t", enter, "\x1b", up, down]

// What README.md's table says that a key does. The actions themselves have claims.
fn act(edit state: App, key: Str) {
  match key {
    "1" => state.choose(0)
    "2" => state.choose(1)
    "3" => state.choose(2)
    "4" => state.choose(3)
    "f" => state.file()
    "d" => state.play(:draw)
    "h" => state.play(:hold)
    "u" => state.undo()
    "r" => state.start(state.deal)
    "t" => state = after_asking(state)
    "\r" => state.accept()
    "\x1b" => state.put_back()
    "\x1b[A" => state.lift_more()
    "\x1b[B" => state.lift_fewer()
    else => {}
  }
}

test "each key does its own action and no other, with or without cards lifted" {
  for at, shot in each(Tour.all).shots() {
    if at % 7 != 0 { continue }
    for key in play_key_names[..] + ["0", "5", "x", "y", "Y", " "] {
      var pressed = copy shot.state, expected = copy shot.state
      _ = press(edit pressed, key, tall_window)
      act(edit expected, key)
      expect pressed == expected
    }
  }
}

test "the arrows choose how much to lift, within the run" {
  start = position("53 01 91 61 |||")
  expect game_after(start, "1{down}2") == position("53 01 | 91 61 ||")
  expect game_after(start, "1{down.repeat(5)}2") == position("53 01 91 | 61 ||")
  expect game_after(start, "1{down}{up.repeat(5)}2") == position("53 | 01 91 61 ||")
}

test "Esc puts the lifted cards back" {
  var state = playing(position("61 |||"))
  expect press(edit state, "1").text().contains("▼ 2 ▼")
  expect not press(edit state, "\x1b").text().contains("▼") and state.hand is none
}

test "f files from the lifted column, or else from the first that can" {
  start = position("71 | 61 | 53 |")
  expect game_after(start, "f") == game_after(start, "2f")
    and game_after(start, "f").columns[1].is_empty()
  expect game_after(start, "3f").columns[2].is_empty()
  expect game_after(start, "1f") == start
}

test "a draw shows the new years, and an edge where the run broke" {
  start = position("81 61 |||", stock: "53 56 58 63")
  before = screen_after(start, "")
  expect before.contains("╭─♠ 2081 ─╮") and before.contains("│▸♠ 2061 ↻│")
  drawn = screen_after(start, "d")
  expect drawn.contains("╭▸♠ 2081 ─╮") and drawn.contains("╭─♠ 2161 ─╮")
  expect screen_after(start, "h").contains("│▸♠ 2061  │")
}

test "the sidebar shows the calendar, and what the next draw will do" {
  start = position("81 61 |||", stock: "53 56 58 63")
  before = screen_after(start, "")
  expect before.contains("50–99 are 20xx") and before.contains("00–49 are 21xx")
  expect before.contains("↻ 2050–2069 become 2150–2169") and before.contains("DRAWS  1 ▮")
  expect screen_after(start, "d").contains("70–99 are 20xx")
  expect screen_after(start, "d").contains("The calendar has stopped.")
  expect screen_after(start, "h").contains("HOLDS  1 ●○○")
}

test "a rollover sends the oldest cards to the end of their file" {
  start = position("81 61 |||", stock: "53 56 58 63")
  expect screen_after(start, "").contains("♠ ··▸61 ·· 81 ·· ·· ·· ·· ·· ··")
  expect screen_after(start, "d").contains("♠ ··▸81 ·· ·· ·· ·· ·· ·· ·· 61")
  expect screen_after(start, "f").contains("FILED  35 of 40")
}

test "r retries the deal and n starts another, and u brings back the game that was left" {
  var state = dealt(1)
  _ = press(edit state, "dh")
  left = copy state.game
  _ = press(edit state, "1r")
  expect state.game == deals.opening_of(1) and state.hand is none
  _ = press(edit state, "n")
  expect state.game == deals.opening_of(state.deal.number)
  expect press(edit state, "uu").text().contains("Deal 1\n") and state.game == left
}

test "n gives a different deal each time, whose number is shown and is kept by r" {
  var state = dealt(999_999), numbers = Set.of([999_999])
  for _ in 0..5 {
    screen = press(edit state, "n").text()
    number = state.deal.number
    expect numbers.add(number) and screen.contains("Deal {number}\n")
    expect press(edit state, "dr").text().contains("Deal {number}, from the start.")
    expect state.game == deals.opening_of(number)
  }
}

test "a refused move puts the lifted cards back, and says why in red" {
  var state = playing(position("51 | 53 ||"))
  screen = Screen.of(press(edit state, "12"))
  expect state.hand is none and screen.text(0, 22, 80).starts_with("♠ 2051 can't go on ♥ 2053.")
  expect screen.rows[22][0].style.color == :red
  expect Screen.of(press(edit state, "f")).rows[22][0].style.color == :usual
  expect Screen.of(press(edit state, "f")).rows[22][0].style.color == :green
}

test "the status line counts the lifted cards" {
  start = position("53 01 91 61 |||")
  expect screen_after(start, "1").contains("\n3 cards lifted.")
  expect screen_after(start, "1{down}{down}").contains("\n1 card lifted.")
}

test "even a column of the whole deck shows its uncovered end, and scrolls to its buried one" {
  start = long_column(40)
  bottom = screen_after(start, "")
  expect bottom.contains("♦ 2098") and bottom.contains("↑23") and not bottom.contains("♠ 2101")
  top = screen_after(start, up.repeat(50))
  expect top.contains("♠ 2101") and top.contains("↓ more") and not top.contains("♦ 2098")
  expect screen_after(start, up.repeat(50) + down.repeat(23)) == bottom
  expect screen_after(start, "{up.repeat(50)}1").contains("♦ 2098")
}

test "a lift, a move, undo, a fresh start or t brings the uncovered ends back into view" {
  var state = playing(long_column(30, in_stock: 4))
  expect press(edit state, up.repeat(5)).text().contains("\n  ↓ more")
  expect not press(edit state, each("1", "d", "h", "u", "r", "n", "t"))
    .text()
    .contains("\n  ↓ more")
  expect state.scroll == 0
}

test "after the window grows, the first press of ↓ scrolls" {
  var state = playing(long_column(40))
  _ = press(edit state, up.repeat(50))
  expect press(edit state, down, size: (80, 30)).text().contains("↑1 ")
}

test "a window that's too small says so, and takes no moves that couldn't be seen" {
  var state = dealt(1)
  expect press(edit state, "d", size: each((78, 24), (80, 21))).text().contains("79 by 22")
  expect state.game == deals.opening_of(1)
  expect press(edit state, "", size: (79, 22)).text().contains("dim in stock")
}

test "? shows all of the rules in the smallest window, and the game waits behind them" {
  var state = dealt(1)
  screen = press(edit state, "?d", size: (79, 22)).text()
  expect help.page(3).lines().all(line => screen.contains(line))
    and state.game == deals.opening_of(1)
  expect press(edit state, each("?", "\x1b")).text().contains("CUTOFF")
}

test "only q gets past the rules page or a window that's too small" {
  var state = dealt(1)
  (opening_keys, size) = each(("d1?", (80, 24)), ("d1", (78, 24)), ("d1", (80, 21)))
  _ = press(edit state, opening_keys)
  before = copy state
  for key in play_key_names.filter(name => name != "\x1b") + ["n"] {
    _ = press(edit state, key, size)
    expect state == before
  }

  var session = Session.new(size)
  _ = session.press(edit state, "qy")
  expect session.has_quit()
}

test "a real game's dead end of 3,089 positions is announced, before and after the question" {
  keys = "34 13 14 13 h 13 23 d 14 23 4v2 24 h 42 4v3 34 2v1 12 h 24 2vv4 4v2 24 4vvv2 24"
    + " d 41 13 d 32 d 24 21 24"
  var state = dealt(19635)
  expect status_after(edit state, with_arrows(keys)) == stuck_line
  expect status_after(edit state, "q") == question_line
  expect status_after(edit state, "u") == stuck_line
}

test "a win is stamped with the year" {
  expect screen_after(position("61 |||", cutoff: 2030), "f").contains("RECORDS OFFICE  ·  2030")
  expect not screen_after(position("81 61 |||"), "f").contains("RECORDS OFFICE")
}

fn expect_true_faces(screen: Str, shown: Game) {
  for column, pile in shown.columns {
    expected = pile.map(card => counted_name(card, shown))
    expect faces_on_screen(screen, column) == expected
  }
}

test "a deal can be won by keys, with every card showing its year" (number: deals.DealNumber) {
  set_time_limit(120s)
  var state = dealt(number), expected = deals.opening_of(number)
  for move in quick_win(state.game) else panic("every deal is solved") {
    screen = press(edit state, keys_for(expected, move).join(""), tall_window).text()
    expected.play(move)
    expect state.game == expected
    expect_true_faces(screen, expected)
  }

  expect press(edit state, "").text().contains("The whole deck is filed")
}

test "whatever keys are pressed, each card shows its year and no message is cut" (
  choices: List<u8>,
) {
  set_time_limit(120s)
  keys = key_list("1 2 3 4 1 2 3 4 f d d h u r n t {up} {down} \x1b") + [enter]
  var state = dealt(1)
  for choice in choices {
    screen = press(edit state, keys[choice % keys.size], tall_window).text()
    expect_true_faces(screen, state.game)
    expect not screen.contains("…")
  }
}

test "the key line and the rules tell of t in the smallest window" {
  var state = dealt(1)
  expect press(edit state, "", size: (79, 22)).text().lines()[21]
    == "1-4 move  f file  d draw  h hold  t tip  u undo  r retry  n new  ? help  q quit"
  rules = press(edit state, "d?q", size: (79, 22)).text()
  expect rules.contains("\nt      get a tip") and rules.lines()[21] == question_line
}

test "t says that it's looking, even when stuck, and counts the tip once it has answered" {
  var session = Session.new(), state = dealt(15)
  frame = session.type_in(edit state, "ddddddd1t")
  expect status_of(frame) == "Looking for a win…" and title_of(frame) == "Deal 15"
  expect status_of(session.press(edit state, "")) == offer("3 moves")
  expect title_after(edit state, "") == "Deal 15, 1 tip" and session.window.next_timeout() is none
}

// A key or a resize, and how many times t gets to look further before the next.
data Keystroke { choice: u8, pause: u8 }
type Typing = List<Keystroke> where it.size <= 40

test "how fast keys are typed while t is looking never changes the game" (typing: Typing) {
  set_time_limit(120s)
  keys = play_key_names[..] + ["t", enter, "ddddddd t", "?", "q", "y", "shrink", "grow"]
  var patient = dealt(15), patient_session = Session.new()
  var hasty = dealt(15), hasty_session = Session.new()
  _ = patient_session.press(edit patient, "ddddddd t")
  _ = hasty_session.type_in(edit hasty, "ddddddd t")
  expect hasty.is_looking
  for stroke in typing {
    key = keys[stroke.choice % keys.size]
    if key == "shrink" or key == "grow" {
      size = if key == "shrink" { (70, 10) } else { (80, 24) }
      patient_session.resize(size)
      hasty_session.resize(size)
    } else {
      if not patient_session.has_quit() { _ = patient_session.press(edit patient, key) }
      if not hasty_session.has_quit() { _ = hasty_session.type_in(edit hasty, key) }
    }

    for _ in 0..stroke.pause % 3 { _ = hasty_session.tick(edit hasty) }
  }

  _ = hasty_session.press(edit hasty, "")
  expect hasty == patient and hasty_session.has_quit() == patient_session.has_quit()
}

test "a key that waits goes by the window that it was pressed in" {
  var session = Session.new(), state = dealt(15)
  _ = session.type_in(edit state, "ddddddd t{enter}")
  session.resize((70, 10))
  _ = session.type_in(edit state, "r")
  session.resize(each((70, 10), (80, 24)))
  _ = session.press(edit state, "")
  expect state.game.draws_left() == 3
}

test "Ctrl-Z waits for the answer too, and doesn't suspend if it withdraws the question" {
  var session = Session.new(), state = dealt(15)
  ScreenIo.suspend.answer_next(:resumed)
  _ = session.type_in(edit state, "ddddddd t q\x1a \x1a")
  expect ScreenIo.suspend never called
  expect status_of(session.press(edit state, "")) == offer("3 moves")
  expect ScreenIo.suspend.calls.size == 1
}

test "a game's key does nothing with Ctrl, or as a capital" {
  var session = Session.new(), state = dealt(1)
  expect status_after(edit state, "")
    == "Build each suit from late to early, and file its earliest year ▸ first."
  screen = Screen.of(session.press(edit state, ""))

  // These begin with Ctrl-D, Ctrl-F, Ctrl-N and Ctrl-T.
  for key in ["\x04", "\x06", "\x0e", "\x14", "D", "F", "N", "T", "Q"] {
    expect Screen.of(session.press(edit state, key)) == screen and not session.has_quit()
  }

  expect quits(state, "q")
}
