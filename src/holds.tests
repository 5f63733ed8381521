// Playing with fewer than three holds.
import ./app { dealt, expect_tips_to_win, playing }
import ./screens {
  enter, faces_on_screen, move_in, press, press_t_and_enter, quits, status_after, status_of,
}
import ./tips { search_for_tip }

test "with one hold, a second is refused, and u brings the first back" {
  var state = dealt(20, holds: 1)
  opening = press(edit state, "").text()
  expect faces_on_screen(opening, 0).join(" ") == "♦ 1998 ♠ 1991 ♠ 2041"
  expect opening.contains("HOLDS  1 ●\n")
  held = press(edit state, "h").text()
  for column, face in ["♣ 2046", "♥ 2023", "♥ 2003", "♣ 1986"] {
    expect faces_on_screen(held, column).last() == face
  }

  expect state.game.cutoff == 1950 and held.contains("DRAWS  6") and held.contains("HOLDS  0 ○\n")
  before = copy state.game
  expect status_after(edit state, "h") == "You have no holds left." and state.game == before
  expect press(edit state, "u\x1b").text() == opening and quits(state, "q")
}

test "the number of holds lasts through a retry, a new deal and undo" {
  var state = dealt(20, holds: 2)
  opening = copy state.game
  expect press(edit state, "hh").text().contains("HOLDS  0 ○○\n")
  expect press(edit state, "r").text().contains("HOLDS  2 ●●\n") and state.game == opening
  expect press(edit state, "n").text().contains("HOLDS  2 ●●\n") and state.deal.number != 20
  screen = press(edit state, "uu").text()
  expect ["Deal 20\n", "DRAWS  5", "HOLDS  0 ○○\n"].all(text => screen.contains(text))
}

test "with no holds, every draw moves the cutoff" {
  var state = dealt(1, holds: 0)
  opening = press(edit state, "").text()
  expect faces_on_screen(opening, 0).join(" ") == "♠ 2041 ♥ 2033 ♦ 1958"
  expect opening.contains("HOLDS  0\n")
  expect status_after(edit state, "h") == "You have no holds left."
  _ = press(edit state, "ddddddd")
  expect state.game.cutoff == 2090
}

test "the rules page gives the number of holds, and its other lines stay the same" {
  (holds, rule) = each(
    (3, "HOLD   Three times a deal, you can draw without moving the cutoff."),
    (2, "HOLD   Twice a deal, you can draw without moving the cutoff."),
    (1, "HOLD   Once a deal, you can draw without moving the cutoff."),
    (0, "HOLD   You're playing without holds, so every draw moves the cutoff."),
  )
  var usual = dealt(20), state = dealt(20, holds)
  usual_page = press(edit usual, "?", size: (79, 22)).text()
  expect press(edit state, "?", size: (79, 22)).text()
    == usual_page.replace(usual_page.lines()[12], rule)
}

test "the rules page gives the holds that the deal began with, even once they're spent" {
  var state = dealt(20, holds: 2)
  expect press(edit state, "hh?")
    .text()
    .contains("HOLD   Twice a deal, you can draw without moving the cutoff.")
}

test "with no holds, t and Enter in turn win, and no tip is a hold" {
  var state = dealt(each(1, 20, 33), holds: 0)
  expect_tips_to_win(edit state, (edit now) => {
    expect move_in(status_after(edit now, "t"), now.game) != :hold
    _ = press(edit now, enter)
  })

  expect status_of(press(edit state, "", size: (79, 22)))
    == "The whole deck is filed, in 2090, with 0 holds to spare. Press n to deal again."
}

test "an opening whose win is too hard for t's search still has tips, and a way back to them" {
  set_time_limit(120s)
  (number, holds) = each((571, 0), (742, 1), (1123, 2))
  start = dealt(number, holds)
  expect search_for_tip(start.game) is none
  for keys in ["", "dnur", "drd"] {
    var state = copy start
    expect status_after(edit state, keys + "t{enter}".repeat(300))
      .starts_with("The whole deck is filed")
    expect state.deal == start.deal
  }
}

test "a deal that starts with fewer holds starts with more, and its tips win" {
  set_time_limit(120s)
  (number, holds) = each((239, 1), (648, 2), (8779, 1), (8779, 2))
  var state = dealt(number, holds)
  opening = press(edit state, "").text()
  expect opening.contains("HOLDS  {holds} {"●".repeat(holds)}\n")
  if number == 239 {
    expect faces_on_screen(opening, 0).join(" ") == "♣ 1966 ♥ 1973 ♣ 1976"
  }

  expect_tips_to_win(edit state, press_t_and_enter)
}
