pub fn playing(position: Game) -> App {
  App { number: 1, game: position, is_stuck: solver.is_dead_end(position) }
}

test "undo takes back each move in turn, with its cutoff and its hold" (moves: List<Move>) {
  var state = App.new(1), earlier = List<Game>()
  for move in moves {
    if state.game.refusal(move) is none { earlier.push(state.game) }
    state.play(move)
  }

  while earlier.pop() is some(expected) {
    state.undo()
    expect state.game == expected
  }

  state.undo()
  expect state.notice == :nothing_to_undo and state.game == deals.deal(1)
}

test "undo goes back through a long sitting, with its retries and new deals" {
  var state = App.new(1), earlier = List<(DealNumber, Game)>()
  for step in 0..120 {
    earlier.push((state.number, state.game))
    match step % 12 {
      3 => state.start(state.number)
      11 => state.start(state.number + 1)
      1 | 5 => state.play(:hold)
      else => state.play(:draw)
    }
  }

  while earlier.pop() is some(expected) {
    state.undo()
    expect (state.number, state.game) == expected
  }

  state.undo()
  expect state.notice == :nothing_to_undo
}
