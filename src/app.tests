pub fn playing(position: Game) -> App { App { number: 1, game: position } }

test "undo takes back each move in turn, with its cutoff and its hold" (moves: List<Move>) {
  var state = App.new(1), earlier = List<Game>()
  for move in moves {
    if state.game.refusal(move) is none { earlier.push(state.game) }
    state.play(move)
  }

  while earlier.pop() is some(expected) {
    state.undo()
    expect state.game == expected
  }

  state.undo()
  expect state.notice == :nothing_to_undo and state.game == deals.deal(1)
}
