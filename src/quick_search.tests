import ./game { files_the_deck, position }

test "it digs out a buried card" {
  start = position("51 91 61 | 53 71 | 56 63 | 58 66")
  expect quick_win(start) is some(moves) and files_the_deck(start, moves)
}

test "it finds nothing where no card can move" {
  expect quick_win(position("51 63 | 53 66 | 56 68 | 58 61")) is none
}

test "it holds the calendar back when a draw would lose" {
  // The sixties can be filed only while they're earlier than the cards beneath them.
  start = position("81 | 83 | 86 | 88", stock: "63 66 68 61")
  expect quick_win(start)?.first() == :hold
}
