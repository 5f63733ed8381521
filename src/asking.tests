// t and Enter, as a player sees them.
import ./app { dealt, expect_tips_to_win, playing }
import ./deals
import ./game { position }
import ./quick_search { quick_win }
import ./screens {
  Screen, Session, down, enter, faces_on_screen, game_after, keys_for, move_in, offer, press,
  press_t_and_enter, status_after, stuck_line, title_after, up, with_arrows,
}

// In deal 20 after three holds, where the other two legal moves lose.
const only_good_move = "Tip: move 1 card from column 2 to column 4. Press Enter to play it."

// In deal 949 with no holds, t's search finds a win after these, but not a move further on.
const edge_of_the_search = "32 43 42 43"

// Tips

test "t and Enter in turn win a deal, by the moves that the tips name" {
  var state = dealt(each(1, 19635, 999_999))
  taken = expect_tips_to_win(edit state, (edit now) => {
    move = move_in(status_after(edit now, "t"), now.game)
    var by_hand = copy now
    screen = press(edit by_hand, keys_for(now.game, move).join("")).text()
    expect press(edit now, enter).text() == screen and now == by_hand
  })

  expect title_after(edit state, "") == "Deal {state.deal.number}, {taken} tips"
  won = copy state
  for key in ["t", enter] {
    expect status_after(edit state, key).starts_with("The whole deck is filed") and state == won
  }
}

test "Enter plays a tip once, and after u the same tip is given" {
  var state = dealt(20)
  expect status_after(edit state, "hhht") == only_good_move
  faces = faces_on_screen(press(edit state, enter).text(), 3)
  expect faces.last_items(2).join(" ") == "♦ 2008 ♦ 1968"
  played = copy state
  _ = press(edit state, enter)
  expect state == played and status_after(edit state, "ut") == only_good_move
  expect title_after(edit state, "") == "Deal 20, 1 tip"
}

test "Enter moves just the cards that the tip names, even if more would fit" {
  var state = dealt(590)
  expect status_after(edit state, "t{enter}t{enter}t")
    == "Tip: move 1 card from column 3 to column 1. Press Enter to play it."
  before = copy state.game
  _ = press(edit state, enter)
  expect state.game.columns[0].size == before.columns[0].size + 1
  expect game_after(before, "31").columns[0].size > state.game.columns[0].size
}

test "t puts lifted cards back, and a draw by Enter reports its rollover" {
  var state = dealt(33)
  expect status_after(edit state, "dddd1t") == "Tip: draw. Press Enter to play it."
  expect state.hand is none
  expect status_after(edit state, enter).starts_with("2030–2049 rolled over to 2130–2149.")
  expect state.game.cutoff == 2050 and state.game.draws_left() == 2 and state.game.holds_left == 3
}

test "a win stays on the screen whatever move is tried, and after u there's a tip again" {
  set_time_limit(120s)
  var state = dealt(239, holds: 1)
  expect_tips_to_win(edit state, press_t_and_enter)
  expect status_after(edit state, "")
    == "The whole deck is filed, in 2090, with 1 hold to spare. Press n to deal again."
  won = Screen.of(press(edit state, ""))
  for key in ["d", "h", "f", "1"] { expect Screen.of(press(edit state, key)) == won }
  expect status_after(edit state, "u") == "Undone."
  expect press(edit state, "").text().contains("FILED  39 of 40")
  expect status_after(edit state, "t") == "Tip: file ♣ 2146 from column 1. Press Enter to play it."
}

// The way back

test "after a losing move, t offers to undo it, and then gives a tip" {
  var state = dealt(20)
  expect status_after(edit state, "hhh13t") == offer("1 move") and state.game.draws_left() == 4
  expect faces_on_screen(press(edit state, enter).text(), 0).last() == "♣ 1966"
  expect status_after(edit state, "t") == only_good_move
  expect title_after(edit state, "") == "Deal 20, 2 tips"
}

test "Stuck gives way to the way back, which is the same as pressing u that often" {
  var state = dealt(15)
  expect status_after(edit state, "ddddddd") == stuck_line
  expect status_after(edit state, "t") == offer("3 moves")
  var by_hand = copy state
  expect status_after(edit state, "\x1b") == stuck_line
  expect status_after(edit state, enter) == stuck_line and state.game == by_hand.game
  expect Screen.of(press(edit state, "t{enter}")) == Screen.of(press(edit by_hand, "uuu"))
  expect state.game.cutoff == 2030 and state.game.draws_left() == 3
  expect status_after(edit state, "uuuu") == "Undone." and state.game == deals.opening_of(15)
  expect status_after(edit state, "u") == "There's nothing to undo."
}

test "the way back stops at a win that the quick search misses" {
  var state = dealt(1)
  expect status_after(edit state, "dddddddt") == offer("2 moves")
  expect status_after(edit state, "{enter}t").starts_with("Tip: ") and state.game.cutoff == 2050
  expect quick_win(state.game) is none

  win = "41 h 3f 31 4f 4f 42 42 4f 1vv3 31 23 42 3vvv4 43 14 1f d 4f 32 41 1f 1f 1f 14 1f 21 1f 1f"
    + " 1f 1f 21 42 24 2f 2f 42 2f 2f 14 1f 41 14 1f 31 3f 43 2f 2f 2f 2f 1f 1f 1f 1f 1f 1f 2f 3f"
    + " 3f 3f 2f 31 3f 1f 1f 1f"
  keys = each(with_arrows(win), "{enter}t".repeat(100))
  expect status_after(edit state, keys).starts_with("The whole deck is filed")
}

test "the way back stays on this side of a retry or a new deal" {
  var state = dealt(each(15, 20))
  _ = press(edit state, "tdddddddt")
  state.start(deals.numbered(15))
  expect status_after(edit state, "t").starts_with("Tip: ")
  expect status_after(edit state, "dddddddt") == offer("3 moves")
}

// Moves that can be moved back

test "after moves that can be moved back, t gives a tip, and the tips win" {
  set_time_limit(120s)
  var state = dealt(949, holds: 0)
  keys = edge_of_the_search + with_arrows(each("2v4", "3v4", "2v4 4v2"))
  expect status_after(edit state, "{keys}t").starts_with("Tip: ")
  expect title_after(edit state, "") == "Deal 949, 1 tip"
  expect_tips_to_win(edit state, press_t_and_enter)
}

test "moving cards there and back brings the same tip again, and counts each position once" {
  set_time_limit(120s)
  var state = dealt(949, holds: 0)
  expect status_after(edit state, "{edge_of_the_search}t") == "Tip: draw. Press Enter to play it."
  expect status_after(edit state, "2{down}4t").starts_with("Tip: ")
  expect title_after(edit state, "") == "Deal 949, 2 tips"
  expect status_after(edit state, "42t") == "Tip: draw. Press Enter to play it."
  expect title_after(edit state, "") == "Deal 949, 2 tips"
}

test "the way back can end after a move that can be moved back, where the tip is to do that" {
  set_time_limit(120s)
  var state = dealt(949, holds: 0)
  expect status_after(edit state, "{edge_of_the_search} 2{down}4 d t") == offer("1 move")
  expect status_after(edit state, "{enter}t")
    == "Tip: move 2 cards from column 4 to column 2. Press Enter to play it."
  expect title_after(edit state, "") == "Deal 949, 2 tips"
}

// What leaves an answer standing, and what withdraws it

test "the question and the rules page leave a tip standing, and don't pass on t or Enter" {
  var session = Session.new((79, 22)), state = dealt(20)
  screen = Screen.of(session.press(edit state, "hhht"))
  before = copy state
  for keys in ["q{enter}", "?{enter}t\x1b"] {
    expect Screen.of(session.press(edit state, keys)) == screen and state == before
  }

  _ = session.press(edit state, enter)
  expect state.game == game_after(before.game, "24")
}

test "scrolling, resizing, the rules and the question leave either answer standing" {
  var session = Session.new(), state = dealt(20)
  screen = Screen.of(session.press(edit state, each("hhht", "hhh13t")))
  for keys in [up, down, "??", "qx", "x", "t"] {
    expect Screen.of(session.press(edit state, keys)) == screen
  }

  session.resize((70, 10))
  _ = session.press(edit state, enter)
  session.resize((80, 24))
  expect Screen.of(session.press(edit state, "")) == screen
}

test "a refused move withdraws a tip" {
  var state = dealt(20)
  expect status_after(edit state, "hhhth{enter}") == "You have no holds left."
  expect state.game == game_after(deals.opening_of(20), "hhh")
}

test "Esc, lifting, any move, u, r and n withdraw either answer, and Enter then does nothing" {
  var state = dealt(20)
  _ = press(edit state, each("hhht", "hhh13t"))
  keys = each("\x1b", "1", "11", "12", "24", "f", "d", "h", "u", "r", "n", "du", "ru", "nu")
  expect not status_after(edit state, keys).contains("Enter")
  before = copy state
  _ = press(edit state, enter)
  expect state == before
}

// The count in the title bar

test "each deal keeps its own count of tips, through a retry, a new deal and undo" {
  var state = dealt(20)
  expect title_after(edit state, "hhh") == "Deal 20"
  expect title_after(edit state, "t") == "Deal 20, 1 tip"
  expect title_after(edit state, "r") == "Deal 20, 1 tip"
  fresh = title_after(edit state, "n")
  expect fresh == "Deal {state.deal.number}" and title_after(edit state, "u") == "Deal 20, 1 tip"
  state.start(deals.numbered(15))
  expect title_after(edit state, "tdt") == "Deal 15, 2 tips"
  expect title_after(edit state, "uu") == "Deal 20, 1 tip"
  state.start(deals.numbered(15))
  expect title_after(edit state, "") == "Deal 15, 2 tips"
}

test "a position counts once however it was reached, and those that t looks back through don't" {
  var state = playing(position("61 | 63 | 66 |"))
  expect title_after(edit state, "1f 2f tt uu 2f 1f t 31 13 t") == "Deal 1, 1 tip"
  state.start(deals.numbered(15))
  expect title_after(edit state, "dddddddtt{enter}") == "Deal 15, 1 tip"
  expect title_after(edit state, "r dht r hdt") == "Deal 15, 2 tips"
  expect title_after(edit state, "r hht") == "Deal 15, 3 tips"
}
