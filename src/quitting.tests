// q, and the question that it asks.
import ./app { App, dealt, playing }
import ./game { long_column, position }
import ./help
import ./screens {
  Screen, Session, down, faces_on_screen, press, question_line, quits, status_of, up,
}

// Each ASCII key but Ctrl-C, and then the arrows, é, F1, Delete, Shift-Tab and Ctrl-Up.
fn keyboard() -> List<Text> {
  ascii = List.filled_by(128, code => "{Char(u8(code))}").filter(key => key != "\x03")
  ascii + [up, down, "\x1b[C", "\x1b[D", "é", "\x1bOP", "\x1b[3~", "\x1b[Z", "\x1b[1;5A"]
}

// A game with a rollover, lifted cards, a refusal, a scrolled column or the rules on the screen.
fn each_game_in_progress() -> App {
  var state = playing(long_column(30, in_stock: 4))
  _ = press(edit state, each("d", "d1", "dd", "d{up.repeat(5)}", "d1?"))
  state
}

test "q quits at once if there's nothing to undo, or the game is won" {
  expect quits(dealt(1), each("q", "duq", "1q", "12q", "?q"))
  expect quits(playing(position("61 |||")), "fq")
}

test "otherwise q asks, and y or Y quits" {
  keys = each("f", "12", "r", "n", "f?", "ffu", "ffn")
  start = playing(position("81 61 |||"))
  expect not quits(start, "{keys}q") and quits(start, "{keys}q{each("y", "Y")}")
}

test "no single key but Ctrl-C ends a game in progress" {
  start = each_game_in_progress()
  size = each((79, 22), (70, 10))
  ScreenIo.suspend.answer_next(:resumed)  // This is for Ctrl-Z.
  for key in keyboard() { expect not quits(start, key, size) }
}

test "after q, any key but y leaves the game and the screen just as they were" {
  before = each_game_in_progress()
  var session = Session.new(each((79, 22), (70, 10))), state = copy before
  screen = Screen.of(session.press(edit state, ""))
  for key in keyboard().filter(name => name != "y" and name != "Y") {
    expect session.press(edit state, "q").text().contains(question_line)
    expect Screen.of(session.press(edit state, key)) == screen
    expect state == before and not session.has_quit()
  }
}

test "the key that withdraws the question doesn't make its move, and y alone does nothing" {
  var session = Session.new(), state = dealt(1)
  expect status_of(session.press(edit state, "dq")) == question_line
  frame = session.press(edit state, "d")
  screen = frame.text()
  expect state.game.cutoff == 1970 and screen.contains("DRAWS  6")
  expect status_of(frame) == "1950–1969 rolled over to 2050–2069. 1 run broke."
  expect session.press(edit state, "qqy").text() == screen and not session.has_quit()
  _ = session.press(edit state, "qy")
  expect session.has_quit()
}

test "Esc withdraws the question, and leaves the cards lifted" {
  var state = dealt(1)
  expect press(edit state, "d3q\x1b").text().contains("\n1 card lifted.")
  faces = faces_on_screen(press(edit state, "4").text(), 3)
  expect faces.last_items(2).join(" ") == "♠ 2061 ♠ 2031"
}

test "a pasted y isn't an answer" {
  var session = Session.new(), state = dealt(1)
  expect session.press(edit state, "dq\x1b[200~y\x1b[201~").text().contains(question_line)
  expect not session.has_quit()
}

test "the question takes the place of the status line's message, and of nothing else" {
  var state = dealt(1)
  before = Screen.of(press(edit state, each("d", "d3", "d12")))
  asking = Screen.of(press(edit state, "q"))
  expect asking.text(0, 22, 80).trim_end() == question_line
    and asking.rows[22][0].style.color == :usual
  expect asking.rows[..22] == before.rows[..22] and asking.rows[23] == before.rows[23]
}

test "the question fits below the rules, which are still open after Esc" {
  var state = dealt(1)
  rules = press(edit state, "d?", size: (79, 22)).text()
  expect press(edit state, "q", size: (79, 22)).text().trim_end()
    == "{help.page(3)}\n{question_line}"
  expect press(edit state, "\x1b", size: (79, 22)).text() == rules
}

test "resizing leaves the question standing, and a small window shows as much of it as fits" {
  var session = Session.new(), state = dealt(1)
  _ = session.press(edit state, each("dq", "d?q"))
  for size in [(70, 10), (61, 1), (20, 4), (200, 60), (79, 22)] {
    session.resize(size)
    expect session.press(edit state, "").text().replace("\n", " ").contains(question_line)
  }

  session.resize((20, 1))
  expect session.press(edit state, "").text().starts_with("Quit this game?")
  _ = session.press(edit state, "y")
  expect session.has_quit()
}
