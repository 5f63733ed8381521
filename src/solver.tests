import ./game { position }

test "it digs out a buried card" {
  var played = position("51 91 61 | 53 71 | 56 63 | 58 66")
  moves = solve(played) else panic("it's solvable")
  for move in moves { played.play(move) }
  expect played.is_won()
}

test "it finds nothing where no card can move" {
  expect solve(position("51 63 | 53 66 | 56 68 | 58 61")) is none
}

test "it holds the calendar back when a draw would lose" {
  // The sixties can be filed only while they're earlier than the cards beneath them.
  start = position("81 | 83 | 86 | 88", stock: "63 66 68 61")
  expect solve(start)?.first() == :hold
}

test "a game is at a dead end even if cards can still be shifted to and fro" {
  expect is_dead_end(position("51 63 | 53 66 | 56 68 | 58 61"))
  expect is_dead_end(position("51 93 63 | 56 76 83 | 53 68 | 58 61"))
}

test "a game isn't at a dead end while there's a draw, a card to dig out, or a win" {
  expect not is_dead_end(position("51 63 | 53 66 | 56 68 | 58 61", stock: "71 73 76 78"))
  expect not is_dead_end(position("51 63 | 53 73 | 56 68 | 58 61"))
  expect not is_dead_end(position("|||"))
}
