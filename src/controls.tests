// Which action each key takes, and when. q is in quitting.tests, and t's answers in asking.tests.
import ./app { after_asking, dealt, playing }
import ./game { position }
import ./screens {
  Screen, Session, Tour, down, enter, game_after, offer, press, quits, status_after, status_of,
  tall_window, title_after, title_of, up,
}

const play_key_names = ["1", "2", "3", "4", "f", "d", "h", "u", "r", "t", enter, "\x1b", up, down]

// What README.md's table says that a key does. The actions themselves have claims.
fn act(edit state: App, key: Str) {
  match key {
    "1" => state.choose(0)
    "2" => state.choose(1)
    "3" => state.choose(2)
    "4" => state.choose(3)
    "f" => state.file()
    "d" => state.play(:draw)
    "h" => state.play(:hold)
    "u" => state.undo()
    "r" => state.start(state.deal)
    "t" => state = after_asking(state)
    "\r" => state.accept()
    "\x1b" => state.put_back()
    "\x1b[A" => state.lift_more()
    "\x1b[B" => state.lift_fewer()
    else => {}
  }
}

// A key or a resize, and how many times t gets to look further before the next.
data Keystroke { choice: u8, pause: u8 }
type Typing = List<Keystroke> where it.size <= 40

// What the keys do

test "each key does its own action and no other, with or without cards lifted" {
  for at, shot in each(Tour.all).shots() {
    if at % 7 != 0 { continue }
    for key in play_key_names[..] + ["0", "5", "x", "y", "Y", " "] {
      var pressed = copy shot.state, expected = copy shot.state
      _ = press(edit pressed, key, tall_window)
      act(edit expected, key)
      expect pressed == expected
    }
  }
}

test "a game's key does nothing with Ctrl, or as a capital" {
  var session = Session.new(), state = dealt(1)
  expect status_after(edit state, "")
    == "Build each suit from late to early, and file its earliest year ▸ first."
  screen = Screen.of(session.press(edit state, ""))

  // These begin with Ctrl-D, Ctrl-F, Ctrl-N and Ctrl-T.
  for key in ["\x04", "\x06", "\x0e", "\x14", "D", "F", "N", "T", "Q"] {
    expect Screen.of(session.press(edit state, key)) == screen and not session.has_quit()
  }

  expect quits(state, "q")
}

test "two keys move as much of a run as fits" {
  start = position("01 91 61 | 81 | | 53")
  expect game_after(start, "12") == position("01 91 | 81 61 | | 53")
  expect game_after(start, "13") == position("| 81 | 01 91 61 | 53")
  expect game_after(start, each("14", "11", "3")) == start
}

test "the arrows choose how much to lift, within the run" {
  start = position("53 01 91 61 |||")
  expect game_after(start, "1{down}2") == position("53 01 | 91 61 ||")
  expect game_after(start, "1{down.repeat(5)}2") == position("53 01 91 | 61 ||")
  expect game_after(start, "1{down}{up.repeat(5)}2") == position("53 | 01 91 61 ||")
}

test "Esc puts the lifted cards back" {
  var state = playing(position("61 |||"))
  expect press(edit state, "1").text().contains("▼ 2 ▼")
  expect not press(edit state, "\x1b").text().contains("▼") and state.hand is none
}

test "f files from the lifted column, or else from the first that can" {
  start = position("71 | 61 | 53 |")
  expect game_after(start, "f") == game_after(start, "2f")
    and game_after(start, "f").columns[1].is_empty()
  expect game_after(start, "3f").columns[2].is_empty()
  expect game_after(start, "1f") == start
}

test "r retries the deal and n starts another, and u brings back the game that was left" {
  var state = dealt(1)
  _ = press(edit state, "dh")
  left = copy state.game
  _ = press(edit state, "1r")
  expect state.game == deals.opening_of(1) and state.hand is none
  _ = press(edit state, "n")
  expect state.game == deals.opening_of(state.deal.number)
  expect press(edit state, "uu").text().contains("Deal 1\n") and state.game == left
}

test "n gives a different deal each time, whose number is shown and is kept by r" {
  var state = dealt(999_999), numbers = Set.of([999_999])
  for _ in 0..5 {
    screen = press(edit state, "n").text()
    number = state.deal.number
    expect numbers.add(number) and screen.contains("Deal {number}\n")
    expect press(edit state, "dr").text().contains("Deal {number}, from the start.")
    expect state.game == deals.opening_of(number)
  }
}

test "only q gets past the rules page or a window that's too small" {
  var state = dealt(1)
  (opening_keys, size) = each(("d1?", (80, 24)), ("d1", (78, 24)), ("d1", (80, 21)))
  _ = press(edit state, opening_keys)
  before = copy state
  for key in play_key_names.filter(name => name != "\x1b") + ["n"] {
    _ = press(edit state, key, size)
    expect state == before
  }

  var session = Session.new(size)
  _ = session.press(edit state, "qy")
  expect session.has_quit()
}

// Keys that wait while t is looking

test "t says that it's looking, even when stuck, and counts the tip once it has answered" {
  var session = Session.new(), state = dealt(15)
  frame = session.type_in(edit state, "ddddddd1t")
  expect status_of(frame) == "Looking for a win…" and title_of(frame) == "Deal 15"
  expect status_of(session.press(edit state, "")) == offer("3 moves")
  expect title_after(edit state, "") == "Deal 15, 1 tip" and session.window.next_timeout() is none
}

test "how fast keys are typed while t is looking never changes the game" (typing: Typing) {
  set_time_limit(120s)
  keys = play_key_names[..] + ["t", enter, "ddddddd t", "?", "q", "y", "shrink", "grow"]
  var patient = dealt(15), patient_session = Session.new()
  var hasty = dealt(15), hasty_session = Session.new()
  _ = patient_session.press(edit patient, "ddddddd t")
  _ = hasty_session.type_in(edit hasty, "ddddddd t")
  expect hasty.is_looking
  for stroke in typing {
    key = keys[stroke.choice % keys.size]
    if key == "shrink" or key == "grow" {
      size = if key == "shrink" { (70, 10) } else { (80, 24) }
      patient_session.resize(size)
      hasty_session.resize(size)
    } else {
      if not patient_session.has_quit() { _ = patient_session.press(edit patient, key) }
      if not hasty_session.has_quit() { _ = hasty_session.type_in(edit hasty, key) }
    }

    for _ in 0..stroke.pause % 3 { _ = hasty_session.tick(edit hasty) }
  }

  _ = hasty_session.press(edit hasty, "")
  expect hasty == patient and hasty_session.has_quit() == patient_session.has_quit()
}

test "a key that waits goes by the window that it was pressed in" {
  var session = Session.new(), state = dealt(15)
  _ = session.type_in(edit state, "ddddddd t{enter}")
  session.resize((70, 10))
  _ = session.type_in(edit state, "r")
  session.resize(each((70, 10), (80, 24)))
  _ = session.press(edit state, "")
  expect state.game.draws_left() == 3
}

test "Ctrl-Z waits for the answer too, and doesn't suspend if it withdraws the question" {
  var session = Session.new(), state = dealt(15)
  ScreenIo.suspend.answer_next(:resumed)
  _ = session.type_in(edit state, "ddddddd t q\x1a \x1a")
  expect ScreenIo.suspend never called
  expect status_of(session.press(edit state, "")) == offer("3 moves")
  expect ScreenIo.suspend.calls.size == 1
}
