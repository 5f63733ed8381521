import ./app { playing }
import ./game { Shift, position }

fn message_after(start: Game, move: Move) -> Text {
  var state = playing(start)
  state.play(move)
  message(state)
}

test "a refusal names the cards by their full years" {
  start = position("01 | 91 | 73 |", stock: "53 56 58 63")
  expect message_after(start, :shift(Shift { from: 0, count: 1, to: 1 }))
    == "♠ 2001 can't go on ♠ 1991. It needs a later year of its own suit."
  expect message_after(start, :file(0)) == "♠ 1991 has to be filed before ♠ 2001."
  expect message_after(start, :file(2))
    == "♥ 1953 has to be filed before ♥ 1973, and it's still in the stock."
  expect message_after(start, :file(3)) == "That column is empty."
}

test "a draw reports the runs that it broke and made" {
  start = position("81 61 | 66 86 | 73 | 68 88", stock: "51 56 63 58 01 03 06 08")
  expect message_after(start, :draw)
    == "1950–1969 rolled over to 2050–2069. 1 run broke. 2 pairs fell into order."
  expect message_after(start, :hold) == "You hold the calendar at 1950. Nothing rolls over."
}

test "filing the last card is announced as a win" {
  expect message_after(position("81 61 |||"), :file(0)) == "Filed ♠ 1961."
  expect message_after(position("61 |||"), :file(0))
    == "The whole deck is filed, in 1950, with 3 holds to spare. Press n to deal again."
}

test "a player who's stuck is told so" {
  start = position("51 | 53 | 56 | 58", stock: "63 66 68 61")
  expect message_after(start, :hold).starts_with("Stuck")
}
